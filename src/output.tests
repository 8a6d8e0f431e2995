// Compares all that the compiler prints with the model, on random scenes.
import vectors { vec3 }
import extra/space
import ./explain
import ./helpers { flat_text, mistake_in, stage_of }
import ./model { Invalid, Names, Thing }
import ./samples

fn absolute(path: [Text]) -> Text { "/s" + path.map(name => "/{name}").join("") }

// Returns whether the scene is valid.
fn check_against_model(seed: u64) -> Bool {
  sample = samples.sample(seed)
  text = sample.written()
  things = model.expand_scene(sample.templates, sample.scene) catch Invalid(_) {
    expect mistake_in(text) != "no mistake"
    return false
  }

  scene = json.parse(flat_text(text))
  for (list, end_count) in [("objects", 0), ("joints", 2)] {
    expected = things.filter(thing => not thing.is_removed and thing.ends.size == end_count)
    entries = scene.at(list).items().list()
    expect entries.map(entry => entry.at("path").text())
      == expected.map(thing => absolute(thing.path))
    for index, thing in expected {
      check_entry(entries[index], thing)
      check_pose(entries[index].at("world"), things, thing.path)
    }
  }

  check_histories(text, things)
  true
}

fn check_entry(entry: json.Node, thing: Thing) {
  if not thing.path.is_empty() {
    expect entry.at("parent").text() == absolute(thing.path[..thing.path.size - 1])
  }

  if thing.ends is [from, to] {
    expect entry.at("from").text() == absolute(from) and entry.at("to").text() == absolute(to)
  }

  for variant, choice in thing.choices {
    expect entry.at("variants").at("v{variant}").at("value").text() == "c{choice}"
  }

  expect entry.at("properties").entries().count() == thing.histories.size
  for name, history in thing.histories {
    expect entry.at("properties").at(name).at("value").decode<[Int; 3]>() == history.last()
  }
}

// Three points that aren't in a line settle both the position and the orientation.
fn check_pose(world: json.Node, things: [Thing], path: Names) {
  at = world.at("position").decode<[F64; 3]>()
  turn = space.Quat { parts: world.at("orientation").decode<[F64; 4]>() }
  for point in [[0, 0, 0], [1, 0, 0], [0, 1, 0]] {
    actual = vec3(at[0], at[1], at[2]) + turn.rotate(to_vector(point))
    expect (actual - to_vector(model.to_world(things, path, point))).length() < 1e-9
  }
}

fn to_vector(point: [Int; 3]) -> vectors.Vec3<F64> {
  vec3(F64(point[0]), F64(point[1]), F64(point[2]))
}

fn check_histories(text: Str, things: [Thing]) {
  stage = stage_of(text)
  scene = flat.flatten(stage)
  for thing in things {
    for name, history in thing.histories {
      answer = explain.explain(stage, scene, "{absolute(thing.path)}.{name}")
      steps = answer.lines().filter(line => line.get(2) is some(c) and c.is_digit())
      expect steps.size == history.size
      for index, numbers in history {
        expect steps[index].starts_with("  {index + 1}. {numbers} from ")
      }
    }
  }
}

test "the flat scene and every history match the model" (seed: u64) {
  _ = check_against_model(seed)
}

test "the random scenes include many valid ones, and many that aren't" {
  var valid = 0
  for seed in 0..300 {
    if check_against_model(u64(seed)) { valid += 1 }
  }

  expect 100 <= valid <= 270
}
