// Helpers for tests that compile a scene from text.
import json
import ./compose
import ./excerpt
import ./explain
import ./flat { Flat }
import ./library
import ./output
import ./source { Source }
import ./stage { Stage }

// Returns a file that has the templates, and on the next line the scene `s` with this body.
pub fn scene(templates: Str, body: Str) -> Text { "{templates}\nscene s \{ {body} }" }

pub fn stage_of(text: Str) -> Stage {
  definitions = library.load([Source { name: "in", text }])
  compose.compose(definitions, definitions.scenes.value_at(0))
}

pub fn flat_text(text: Str) -> Text { printed(flat.flatten(stage_of(text))) }

pub fn excerpt_text(text: Str, only: [Text]) -> Text {
  stage = stage_of(text)
  printed(excerpt.cut(stage, flat.flatten(stage), only))
}

fn printed(entries: Flat) -> Text {
  var written = ""
  output.write("s", entries, piece => written.add(piece))
  written
}

pub fn mistake_in(text: Str) -> Text {
  _ = flat_text(text) catch mistake { return mistake.report() }
  "no mistake"
}

pub fn paths_in(text: Str) -> List<Text> {
  json.parse(flat_text(text)).at("objects").items().map(object => object.at("path").text())
}

// Returns the JSON at `keys` in the flat scene's entry for `path`.
pub fn field_in(text: Str, path: Str, keys: [Str]) -> Text {
  whole = json.parse(flat_text(text))
  entries = whole.at("objects").items().list() + whole.at("joints").items().list()
  var field =
    entries.first_where(entry => entry.at("path").as_text() == path) else panic("there's no {path}")
  for key in keys { field = field.at(key) }
  field.json()
}

pub fn value_in(text: Str, path: Str, property: Str) -> Text {
  field_in(text, path, ["properties", property, "value"])
}

// Returns the numbered lines of `explain`'s answer, without their numbers.
pub fn history_in(text: Str, question: Str) -> List<Text> {
  stage = stage_of(text)
  answer = explain.explain(stage, flat.flatten(stage), question)
  answer.lines().filter_map(line => line.cut_text(". ").1.map(step => Text(step)))
}
