import ./helpers { flat_text }
import ./samples

// Adds `count` patterns that do nothing to the scene and to each template, and moves no line.
fn padded(text: Str, count: Int) -> Text {
  padding = "\{ object pad; " + "remove pad*; ".repeat(count)
  lines = text.lines().map(line => {
    is_heading = line.starts_with("scene ") or line.starts_with("template ")
    if is_heading { line.replace("\{", padding) } else { Text(line) }
  })

  lines.join("\n")
}

fn outcome(text: Str) -> Text {
  flat_text(text) catch mistake { mistake.report() }
}

// Hardly any block of a random scene has enough patterns by itself.
test "filing a block's patterns by their clues changes no flat scene and no mistake" (seed: u64) {
  text = samples.sample(seed).written()
  expect outcome(padded(text, few + 1)) == outcome(padded(text, 1))
}

test "a pattern acts once on a path that has its clue twice" {
  text = `
    scene s {
      object a { use t as a }; add **/a.x = 1; select **/a.v = d
    } template t { variant v default c { c; d } }
    `
  expect flat_text(padded(text, few)) == flat_text(text)
}
