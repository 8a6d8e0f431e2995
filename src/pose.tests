import ./helpers { field_in, mistake_in }

fn world_of(body: Str, path: Str) -> Text { field_in("scene s \{ {body} }", path, ["world"]) }

fn tip_after(rotation: Str) -> Text {
  text = "scene s \{ rotation = {rotation}; object tip \{ position = [1, 2, 3] } }"
  field_in(text, "/s/tip", ["world", "position"])
}

test "an object moves and turns with everything that it's inside" {
  body = `
    position = [10, 0, 0]
    object a { position = [0, 1, 0]; rotation = [0, 0, 90]
      object b { position = [2, 0, 0.1]; rotation = [0, 0, 90]; object c { position = [1, 0, 0.2] } }
    }
    `
  expect world_of(body, "/s/a/b/c") == `{"position":[9,3,0.3],"orientation":[0,0,1,0]}`
}

test "roll is applied first, then pitch and then yaw, about the parent's axes" {
  expect tip_after("[90, 0, 0]") == "[1,-3,2]"
  expect tip_after("[0, 90, 0]") == "[3,2,-1]"
  expect tip_after("[0, 0, 90]") == "[-2,1,3]"
  expect tip_after("[90, 90, 0]") == "[2,-3,-1]"
  expect tip_after("[0, 90, 90]") == "[-2,3,-1]"
}

test "equal rotations are written alike" {
  expect world_of("rotation = [0, 0, {each("270", "-90", "3600000000000270")}]", "/s")
    == `{"position":[0,0,0],"orientation":[0,0,-0.707106781187,0.707106781187]}`
  expect world_of("rotation = {each("[0, 0, 180]", "[0, 0, -180]", "[180, 180, 0]")}", "/s")
    == `{"position":[0,0,0],"orientation":[0,0,1,0]}`
}

test "a use's position replaces its template's, and moves the whole copy" {
  text = `
    template t { position = [5, 5, 5]; object o { position = [0, 0, 1] } }
    scene s { use t as a { position = [1, 0, 0] } }
    `
  expect field_in(text, "/s/a/o", ["world", "position"]) == "[1,0,1]"
}

test "a position or a rotation is three numbers" {
  name = each("position", "rotation")
  expect mistake_in("scene s \{ a.{name} = {each("1", "[1, 2]", "[1, 2, 3, 4]", "[1, 2, true]")} }")
    == "in:1: `{name}` has to be a list of three numbers"
}

test "a position that overflows is an error" {
  expect mistake_in(`scene s { position = [1e308, 0, 0]; object a { position = [1e308, 0, 0] } }`)
    == "in:1: /s/a is too far away for a 64-bit float"
}
