import json
import random
import ./helpers { field_in, mistake_in, value_in }

fn world_of(body: Str, path: Str) -> Text { field_in("scene s \{ {body} }", path, ["world"]) }

fn tip_after(rotation: Str) -> Text {
  text = "scene s \{ rotation = {rotation}; object tip \{ position = [1, 2, 3] } }"
  field_in(text, "/s/tip", ["world", "position"])
}

test "an object moves and turns with everything that it's inside" {
  body = `
    position = [10, 0, 0]
    object a { position = [0, 1, 0]; rotation = [0, 0, 90]
      object b { position = [2, 0, 0.1]; rotation = [0, 0, 90]; object c { position = [1, 0, 0.2] } }
    }
    `
  expect world_of(body, "/s/a/b/c") == `{"position":[9,3,0.3],"orientation":[0,0,1,0]}`
}

test "roll is applied first, then pitch and then yaw, about the parent's axes" {
  expect tip_after("[90, 0, 0]") == "[1,-3,2]"
  expect tip_after("[0, 90, 0]") == "[3,2,-1]"
  expect tip_after("[0, 0, 90]") == "[-2,1,3]"
  expect tip_after("[90, 90, 0]") == "[2,-3,-1]"
  expect tip_after("[0, 90, 90]") == "[-2,3,-1]"
}

test "equal rotations are written alike" {
  expect world_of("rotation = [0, 0, {each("270", "-90", "3600000000000270")}]", "/s")
    == `{"position":[0,0,0],"orientation":[0,0,-0.707106781187,0.707106781187]}`
  expect world_of("rotation = {each("[0, 0, 180]", "[0, 0, -180]", "[180, 180, 0]")}", "/s")
    == `{"position":[0,0,0],"orientation":[0,0,1,0]}`
}

test "a use's position replaces its template's, and moves the whole copy" {
  text = `
    template t { position = [5, 5, 5]; object o { position = [0, 0, 1] } }
    scene s { use t as a { position = [1, 0, 0] } }
    `
  expect field_in(text, "/s/a/o", ["world", "position"]) == "[1,0,1]"
}

test "a position or a rotation is three numbers" {
  name = each("position", "rotation")
  expect mistake_in("scene s \{ a.{name} = {each("1", "[1, 2]", "[1, 2, 3, 4]", "[1, 2, true]")} }")
    == "in:1: `{name}` has to be a list of three numbers"
}

test "a position that overflows is an error" {
  expect mistake_in(`scene s { position = [1e308, 0, 0]; object a { position = [1e308, 0, 0] } }`)
    == "in:1: /s/a is too far away for a 64-bit float"
}

test "a position may overflow on any axis" {
  far = each("[0, 1e308, 0]", "[0, 0, -1e308]")
  expect mistake_in("scene s \{ position = {far}; object a \{ position = {far} } }")
    == "in:1: /s/a is too far away for a 64-bit float"
}

test "a world position has 9 decimal places, and the property keeps all of its own" {
  text = `scene s { position = [0.1234567894, 0.1234567896, -0.0000000004] }`
  expect field_in(text, "/s", ["world", "position"]) == "[0.123456789,0.12345679,0]"
  expect value_in(text, "/s", "position") == "[0.1234567894,0.1234567896,-0.0000000004]"
}

// Turns a point about one axis, as in a textbook, without the library's quaternions.
fn turned(point: [F64; 3], axis: Int, degrees: F64) -> [F64; 3] {
  (a, b) = ((axis + 1) % 3, (axis + 2) % 3)
  (sine, cosine) = (degrees.to_radians().sin(), degrees.to_radians().cos())
  var moved = point
  moved[a] = point[a] * cosine - point[b] * sine
  moved[b] = point[a] * sine + point[b] * cosine
  moved
}

// The model of whole scenes only knows quarter turns.
test "nested poses are right at any angle" (seed: u64) {
  var rng = random.new(seed), body = "", path = "/s", expected: [F64; 3] = [0.0, 0.0, 0.0]
  for _ in 0..5 {  // From the innermost object outward.
    degrees = List.filled_by(3, _ => rng.float() * 2000.0 - 1000.0)
    offset = List.filled_by(3, _ => rng.float() * 200.0 - 100.0)
    body = "object o \{ rotation = {degrees}; position = {offset}; {body} }"
    path.add("/o")
    for axis in 0..3 { expected = turned(expected, axis, degrees[axis]) }
    for axis in 0..3 { expected[axis] += offset[axis] }
  }

  actual = json.decode<[F64; 3]>(field_in("scene s \{ {body} }", path, ["world", "position"]))
  for axis in 0..3 { expect (actual[axis] - expected[axis]).abs() < 1e-9 }
}
