// The files that a scene is written in, and the mistakes that can be found in them.

pub data Source { name: Text, text: Text }

pub data Location { file: Text, line: Int }

pub Location is Shown {
  fn text(self) -> Text { "{@file}:{@line}" }
}

// A mistake in the input. Each note is one more line of the report.
pub data Mistake { location: Location, message: Text, notes: List<Text> = [] }

pub fn Mistake.report(self) -> Text {
  var report = "{@location}: {@message}"
  for note in @notes { report.add("\n  {note}") }
  report
}

// Nesting is handled by recursion, so something has to stop it before the stack runs out.
pub const max_nesting = 1000
