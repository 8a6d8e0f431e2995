// Helpers for tests that compile a scene from text.
import json
import ./compose
import ./excerpt
import ./explain
import ./flat
import ./library
import ./output
import ./source { Source }
import ./stage { Stage }

pub fn stage_of(text: Str) -> Stage {
  definitions = library.load([Source { name: "in", text }])
  compose.compose(definitions, definitions.scenes.value_at(0))
}

pub fn flat_text(text: Str) -> Text {
  stage = stage_of(text)
  var written = ""
  output.write("s", flat.flatten(stage), piece => written.add(piece))
  written
}

pub fn excerpt_text(text: Str, only: [Text]) -> Text {
  stage = stage_of(text)
  whole = flat.flatten(stage)
  var written = ""
  output.write("s", excerpt.cut(stage, whole, only), piece => written.add(piece))
  written
}

pub fn mistake_in(text: Str) -> Text {
  _ = flat_text(text) catch mistake { return mistake.report() }
  "no mistake"
}

pub fn paths_in(text: Str) -> List<Text> {
  json.parse(flat_text(text)).at("objects").items().map(object => object.at("path").text())
}

// Returns the JSON at `keys` in the flat scene's entry for `path`.
pub fn field_in(text: Str, path: Str, keys: [Str]) -> Text {
  scene = json.parse(flat_text(text))
  entries = scene.at("objects").items().list() + scene.at("joints").items().list()
  var field =
    entries.first_where(entry => entry.at("path").as_text() == path) else panic("there's no {path}")
  for key in keys { field = field.at(key) }
  field.json()
}

pub fn value_in(text: Str, path: Str, property: Str) -> Text {
  field_in(text, path, ["properties", property, "value"])
}

// Returns the numbered lines of `explain`'s answer, without their numbers.
pub fn history_in(text: Str, question: Str) -> List<Text> {
  stage = stage_of(text)
  answer = explain.explain(stage, flat.flatten(stage), question)
  answer.lines().filter_map(line => line.cut_text(". ").1.map(step => Text(step)))
}
