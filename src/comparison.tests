// Compares all that the compiler prints with the model, on random scenes.
import json
import random
import vectors { vec3 }
import extra/space
import ./excerpt { NotAnObject }
import ./explain
import ./flat
import ./helpers { excerpt_text, flat_text, mistake_in, stage_of }
import ./model { Invalid, Names, Source, Thing }
import ./samples

fn absolute(path: [Text]) -> Text { "/s" + path.map(name => "/{name}").join("") }

// Where each of a sample's statements is.
type Places { lines: Map<Int, Int> }

fn Places.of(self, id: Int) -> Text { "in:{@lines[id]}" }

fn Places.describe(self, source: Source) -> Text {
  chosen = if source.layer.chosen_by is some(id) { ", chosen at {@of(id)}" } else { "" }
  "{@of(source.id)}, in {source.layer.name}{chosen}"
}

// Returns whether the scene is valid.
fn check_against_model(seed: u64) -> Bool {
  sample = samples.sample(seed)
  text = sample.written()
  things = model.expand_scene(sample.templates, sample.scene) catch Invalid(_) {
    expect mistake_in(text) != "no mistake"
    return false
  }

  places = Places { lines: samples.line_numbers(text) }
  scene = json.parse(flat_text(text))
  for (list, end_count) in [("objects", 0), ("joints", 2)] {
    expected = things.filter(thing => thing.removed is none and thing.ends.size == end_count)
    entries = scene.at(list).items().list()
    expect entries.map(entry => entry.at("path").text())
      == expected.map(thing => absolute(thing.path))
    for index, thing in expected {
      check_entry(entries[index], thing, places)
      check_pose(entries[index].at("world"), things, thing.path)
    }
  }

  check_histories(text, things, places)
  true
}

fn check_entry(entry: json.Node, thing: Thing, places: Places) {
  if not thing.path.is_empty() {
    expect entry.at("parent").text() == absolute(thing.path[..thing.path.size - 1])
  }

  if thing.ends is [from, to] {
    expect entry.at("from").text() == absolute(from) and entry.at("to").text() == absolute(to)
  }

  expect entry.at("template").as_text() == thing.template.map(number => "t{number}")
  variant_count = if entry.at("variants").has_value() {
    entry.at("variants").entries().count()
  } else {
    0
  }

  expect variant_count == thing.choices.size
  for variant, history in thing.choices {
    (written, winner) = (entry.at("variants").at("v{variant}"), history[history.size - 1])
    expect written.at("value").text() == "c{winner.choice}"
    check_source(written, winner.source, places)
  }

  expect entry.at("properties").entries().count() == thing.histories.size
  for name, history in thing.histories {
    (written, winner) = (entry.at("properties").at(name), history[history.size - 1])
    expect written.at("value").decode<[Int; 3]>() == winner.numbers
    check_source(written, winner.source, places)
  }
}

fn check_source(written: json.Node, source: Source, places: Places) {
  expect written.at("source").text() == places.of(source.id)
  expect written.at("layer").text() == source.layer.name
}

// Three points that aren't in a line settle both the position and the orientation.
fn check_pose(world: json.Node, things: [Thing], path: Names) {
  at = world.at("position").decode<[F64; 3]>()
  turn = space.Quat { parts: world.at("orientation").decode<[F64; 4]>() }
  for point in [[0, 0, 0], [1, 0, 0], [0, 1, 0]] {
    actual = vec3(at[0], at[1], at[2]) + turn.rotate(to_vector(point))
    expect (actual - to_vector(model.to_world(things, path, point))).length() < 1e-9
  }
}

fn to_vector(point: [Int; 3]) -> vectors.Vec3<F64> {
  vec3(F64(point[0]), F64(point[1]), F64(point[2]))
}

// An answer is an introduction, a paragraph for each variant and property, and one for the pose.
fn check_histories(text: Str, things: [Thing], places: Places) {
  stage = stage_of(text)
  scene = flat.flatten(stage)
  for thing in things {
    opening = introduction(thing, places)
    var whole = copy opening
    for name, paragraph in paragraphs(thing, places) {
      whole.add(paragraph)
      answer = explain.explain(stage, scene, "{absolute(thing.path)}.{name}")
      has_pose = name == "position" or name == "rotation"
      expect without_world(answer)
        == opening + paragraph + if has_pose { pose_paragraph(things, thing, places) } else { "" }
    }

    expect without_world(explain.explain(stage, scene, absolute(thing.path)))
      == whole + pose_paragraph(things, thing, places)
  }
}

fn introduction(thing: Thing, places: Places) -> Text {
  var text = "{absolute(thing.path)}\n  declared at {places.of(thing.declared.id)}\n"
  for (name, id) in thing.declared.layer.uses { text.add("  in {name}, used at {places.of(id)}\n") }
  if thing.removed is some(source) {
    text.add("  removed at {places.describe(source)}, so it isn't in the flat scene\n")
  } else if thing.ends is [from, to] {
    text.add("  connects {absolute(from)} to {absolute(to)}\n")
  }

  text
}

// Returns the history of each variant and property, by its name.
fn paragraphs(thing: Thing, places: Places) -> Map<Text, Text> {
  var texts = Map<Text, Text>()
  for variant, history in thing.choices {
    steps = history.map(step => ("c{step.choice}", step.source))
    texts["v{variant}"] = numbered("select v{variant}", steps, places)
  }

  for name, history in thing.histories {
    texts[name] = numbered(name, history.map(step => ("{step.numbers}", step.source)), places)
  }

  texts
}

fn numbered(heading: Str, steps: [(Text, Source)], places: Places) -> Text {
  var text = "\n{heading} = {steps[steps.size - 1].0}\n"
  for index, (value, source) in steps {
    text.add("  {index + 1}. {value} from {places.describe(source)}\n")
  }

  text
}

fn pose_paragraph(things: [Thing], thing: Thing, places: Places) -> Text {
  if thing.removed is not none { return "" }
  var text = "\nworld\n"
  for size in 0..thing.path.size + 1 {
    outer = things[model.find(things, copy thing.path[..size])]
    for name in ["position", "rotation"] {
      step = outer.histories.get(name)?.last() else continue
      text.add(
        "  {absolute(outer.path)}.{name} = {step.numbers} from {places.describe(step.source)}\n"
      )
    }
  }

  text
}

// The model has no quaternions, so the numbers of a pose are left to `check_pose`.
fn without_world(answer: Str) -> Text {
  answer.lines()
    .map(line => if line.starts_with("world position ") { "world\n" } else { "{line}\n" })
    .join("")
}

test "the flat scene and every history match the model" (seed: u64) {
  _ = check_against_model(seed)
}

test "the random scenes include many valid ones, and many that aren't" {
  var valid = 0
  for seed in 0..300 {
    if check_against_model(u64(seed)) { valid += 1 }
  }

  expect 100 <= valid <= 270
}

test "the random scenes make each mistake that expanding one can find" {
  reports = List.filled_by(300, seed => mistake_in(samples.sample(u64(seed)).written()))
  mistakes: List<Text> = [
    "can't set",
    "can't override",
    "nothing to remove",
    "can't select",
    "has no variant",
    "has no choice",
    "is already declared",
    "is missing a part",
    "which is a joint",
    "the pattern matches nothing",
    "already sets",
    "already selects",
  ]

  expect mistakes.filter(words => not reports.any(report => report.contains(words))) == []
}

test "many of the valid random scenes have rows, and patterns of each kind" {
  texts = List
    .filled_by(300, seed => samples.sample(u64(seed)).written())
    .filter(text => mistake_in(text) == "no mistake")
  scenes = texts.map(text => text.cut_text("template").0.lines())
  expect scenes.count(lines => lines.any(line => line.contains(" count "))) >= 20
  for word in ["remove ", "select ", "add "] {
    expect scenes.count(lines => lines.any(line => line.starts_with(word) and line.has('*'))) >= 20
  }
}

type Cut = invalid_scene | refused | self_contained | bolted_to_outside

// Asks for a few of a scene's things, which may be joints or removed.
fn check_excerpt(seed: u64) -> Cut {
  sample = samples.sample(seed)
  text = sample.written()
  things = model.expand_scene(sample.templates, sample.scene) catch _ { return :invalid_scene }
  var rng = random.new(seed)
  parts = List.filled_by(1 + rng.below(3), _ => things[rng.below(things.size)].path)
  only = parts.map(path => absolute(path))
  expected = model.only(things, parts) catch _ {
    expect excerpt_text(text, only) fails NotAnObject { .. }
    return :refused
  }

  paths = Set.of(expected.map(thing => absolute(thing.path)))
  expect lines_in(excerpt_text(text, only)) == lines_in(flat_text(text)).filter(
    line => not line.starts_with(`{"path"`) or paths.has(json.parse(line).at("path").text())
  )

  leads_out = expected.any(
    thing => thing.ends.any(end => not parts.any(path => end.first_items(path.size) == path))
  )
  if leads_out { :bolted_to_outside } else { :self_contained }
}

fn lines_in(printed: Str) -> List<Text> { printed.lines().map(line => Text(line.trim_suffix(","))) }

test "an excerpt has the whole scene's lines for just the things that the model keeps" (seed: u64) {
  _ = check_excerpt(seed)
}

test "the random excerpts include many of each kind" {
  cuts = List.filled_by(300, seed => check_excerpt(u64(seed)))
  for kind in Cut.all { expect cuts.count(cut => cut == kind) >= 15 }
}
