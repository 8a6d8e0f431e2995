import ./helpers { field_in, mistake_in, scene, stage_of, value_in }

// A test's own scene is on line 5.
const bin = `
  template bin {
    joint hinge from . to lid { limit = 90; position = [0, 1, 0] }
    variant top default plain { plain { object lid } glass { object lid { clear = true } } open }
  }
  `

fn joints_in(body: Str) -> List<Text> {
  stage = stage_of(scene(bin, body))
  flatten(stage).joints.map((path, joint) => "{path}: {joint.from} {joint.to}")
}

test "each copy's joint connects that copy's own parts" {
  expect joints_in(`object lid; use bin as b; use bin as b1 { select top = glass }`)
    == ["/s/b/hinge: /s/b /s/b/lid", "/s/b1/hinge: /s/b1 /s/b1/lid"]
}

test "a joint further out can connect two copies" {
  expect joints_in(`joint tie from a/lid to b; use bin as a; use bin as b`)[0]
    == "/s/tie: /s/a/lid /s/b"
}

test "a joint has a pose, and properties that can be overridden" {
  text = scene(bin, `use bin as a { position = [2, 0, 0]; hinge.limit = 45 }`)
  expect value_in(text, "/s/a/hinge", "limit") == "45"
  expect field_in(text, "/s/a/hinge", ["world", "position"]) == "[2,1,0]"
  expect field_in(text, "/s/a/hinge", ["from"]) == `"/s/a"`
  expect field_in(text, "/s/a/hinge", ["to"]) == `"/s/a/lid"`
}

test "a joint never borrows a missing part from outside its copy" {
  expect mistake_in(scene(bin, `object lid; use bin as a; use bin as b { select top = open }`))
    == "in:2: joint /s/b/hinge is missing a part: there's no /s/b/lid\n"
      + "  in template bin as /s/b, used at in:5"
  expect mistake_in(scene(bin, `object a { joint j from . to ../b }; object b`))
    == "in:5: expected the path of a part inside this block, or `.`, but found `../b`"
}

test "a part can only be removed along with its joints" {
  expect mistake_in(scene(bin, `use bin as a { remove lid }`))
    .starts_with("in:2: joint /s/a/hinge is missing a part: /s/a/lid is removed at in:5")
  expect joints_in(each(`use bin as a { remove lid; remove hinge }`, `use bin as a; remove a`))
    == []
}

test "a joint connects two different objects, and has no children" {
  expect mistake_in(scene(bin, `use bin as a; joint j from a to a`))
    == "in:5: joint `j` connects a part to itself"
  expect mistake_in(scene(bin, `use bin as a; joint j from . to a/hinge`))
    == "in:5: joint /s/j can't connect /s/a/hinge, which is a joint"
  expect mistake_in(scene(bin, `object a; joint j from . to a { object b }`))
    == "in:5: a joint can't have children"
}

test "a joint and an object can't share a path" {
  expect mistake_in(scene(bin, `use bin as a { object hinge }`))
    == "in:5: /s/a/hinge is already declared at in:2"
}
