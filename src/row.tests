import ./helpers { field_in, flat_text, mistake_in, paths_in, scene, value_in }

// Lines 1 to 3. A test's own scene is on line 4.
const bin = `
  template bin { position = [9, 9, 9]; object lid { color = "gray" }
    joint hinge from . to lid
    variant size default small { small { mass = 1 } large { mass = 2 } } }
  `

fn positions_in(text: Str, count: Int) -> List<Text> {
  List.filled_by(count, index => value_in(text, "/s/b-{index + 1}", "position"))
}

test "a row is its uses written out" {
  block = `rotation = [0, 0, 90]; select size = large; lid.color = 1; object tag { x = 1 }`
  row = "use bin as b count 2 step [0.4, 0, -1] \{ position = [1, 2, 3]; {block} }"
  uses = "use bin as b-1 \{ position = [1, 2, 3]; {block} }"
    + "use bin as b-2 \{ position = [1.4, 2, 2]; {block} }"
  around = `object last; joint tie from b-1/tag to b-2/lid; b-2.mass = 5`
  expect flat_text(scene(bin, "object first; {row}; {around}"))
    == flat_text(scene(bin, "object first; {uses}; {around}"))
}

test "a row starts at its block's position, or else at its template's, or else at zero" {
  expect positions_in(scene(bin, `use bin as b count 2 step [1, 0, 0]`), 2)
    == ["[9,9,9]", "[10,9,9]"]
  expect positions_in(`template t {} scene s { use t as b count 2 step [1, 0, 0] }`, 2)
    == ["[0,0,0]", "[1,0,0]"]
  expect positions_in(
    scene(bin, `use bin as b count 2 step [1, 0, 0] { add position = [0, 5, 0] }`),
    2,
  ) == ["[0,5,0]", "[1,5,0]"]
}

test "a row's positions are rounded and printed as world positions are" {
  text = scene(bin, `use bin as b count 3 step [0.1, -4e-10, 1e2] { position = [0.1, -0.0, 1.50] }`)
  expect positions_in(text, 3) == ["[0.1,0,1.5]", "[0.2,0,101.5]", "[0.3,-0.000000001,201.5]"]
}

test "a row steps along its parent's axes, and not along its own" {
  text = scene(
    bin,
    `object o { rotation = [0, 0, 90]; use bin as b count 2 step [1, 0, 0] { rotation = [0, 0, 90] } }`,
  )
  expect field_in(text, "/s/o/b-2", ["world", "position"]) == "[-9,10,9]"
}

test "a row's position has the line of the use, and a stronger block replaces it" {
  text = scene(
    bin,
    "use bin as b\ncount 2 step [1, 0, 0] \{\nposition = [0, 0, 1] }\nb-2.position = [5, 0, 0]",
  )
  expect field_in(text, "/s/b-1", ["properties", "position"])
    == `{"value":[0,0,1],"source":"in:4","layer":"scene s"}`
  stage = helpers.stage_of(text)
  history = stage.nodes["/s/b-2"].properties["position"]
  expect (history.beaten + [history.winner]).map(
    write => "{write.json()} {write.origin().location}"
  ) == ["[9, 9, 9] in:1", "[1, 0, 1] in:4", "[5, 0, 0] in:7"]
}

test "a row's names clash as any do, and its own name is free" {
  row = `use bin as b count 3 step [1, 0, 0]`
  expect mistake_in(scene(bin, "object b-2\n{row}")) == "in:5: /s/b-2 is already declared at in:4"
  expect mistake_in(scene(bin, "{row}; b.mass = 1")) == "in:4: can't set `mass`: there's no /s/b"
  expect mistake_in(scene(bin, "{row}; object b; object b-0; object b-4")) == "no mistake"
}

test "a count is digits, from 1 to 10000" {
  count = each("0", "10001", "-1", "+1", "1.0", "1e1", "1_0", "many", "99999999999999999999")
  expect mistake_in(scene(bin, "use bin as b count {count} step [1, 0, 0]"))
    == "in:4: expected a count from 1 to 10000, but found `{count}`"
}

test "a row can have one copy, or 10000" {
  (written, count) = each(("1", 1), ("007", 7), ("10000", 10000))
  paths = paths_in("template t \{} scene s \{ use t as b count {written} step [1, 0, 0] }")
  expect paths[1..] == List.filled_by(count, index => "/s/b-{index + 1}")
}

test "a count needs a step of three numbers" {
  step = each("1", "[1, 0]", "[1, 0, 0, 0]", `[1, 0, "0"]`, "[[1, 0, 0]]")
  expect mistake_in(scene(bin, "use bin as b count 2 step {step}"))
    == "in:4: `step` has to be a list of three numbers"
  expect mistake_in(scene(bin, "use bin as b count 2")) == "in:4: expected `step`, but found `}`"
  (misplaced, found) = each(
    ("use bin as b step [1, 0, 0]", "step"),
    ("use bin as b step [1, 0, 0] count 2", "step"),
    ("object b count 2 step [1, 0, 0]", "count"),
  )
  expect mistake_in(scene(bin, misplaced))
    == "in:4: expected `;`, a new line or a block in braces for `b`, but found `{found}`"
  expect mistake_in(scene(bin, "use bin as b \{} count 2 step [1, 0, 0]"))
    .starts_with("in:4: expected `object`, `use`, ")
}

test "a row that leaves the range of a float is refused" {
  expect mistake_in(scene(bin, "use bin as b count 3 step [0, 1e308, 0]"))
    == "in:4: `b-3` is too far away for a 64-bit float"
}

test "a row that its template's position puts out of range is refused at its use" {
  text = `
    template t { variant v default near { near; far { position = [0, 1e308, 0] } } }
    template rack { use t as b count 2 step [0, 1e308, 0] }
    scene s { use rack as r { HERE } }
    `
  expect mistake_in(text.replace("HERE", "select b-1.v = far")) == "no mistake"
  stronger = each("", "b-2.position = [0, 0, 0]", "remove b-2")
  expect mistake_in(text.replace("HERE", "select b-2.v = far; {stronger}"))
    == "in:2: `b-2` is too far away for a 64-bit float\n  in template rack as /s/r, used at in:3"
}

test "a template's position is rounded only after the steps are added" {
  text =
    `template t { position = [4e-10, 1.50, 0] } scene s { use t as b count 2 step [4e-10, 0, 0] }`
  expect positions_in(text, 2) == ["[0,1.5,0]", "[0.000000001,1.5,0]"]
}

test "`count` and `step` are still names" {
  text = `
    template count { step = 1 }
    scene s {
      use count as a
        count = 2 step = [3]
      use count as count
        count.step = 4
      use count as step count 1 step [0, 0, 0]; step-1.step = 5
    }
    `
  expect value_in(text, "/s", "count") == "2" and value_in(text, "/s", "step") == "[3]"
  expect value_in(text, "/s/count", "step") == "4" and value_in(text, "/s/step-1", "step") == "5"
}

test "rows within rows aren't multiplied out unless the scene uses them" {
  row = "use t as b count 10000 step [1, 0, 0]"
  unused = "template t \{} template huge \{ {row} \{ {row} \{ {row} \{ INNER } } } } scene s \{}"
  expect paths_in(unused.replace("INNER", "")) == ["/s"]
  expect mistake_in(unused.replace("INNER", "use u as x")) == "in:1: there's no template `u`"
}

test "a row's mistakes are reported even if the scene doesn't use it" {
  holder = each(
    `scene other { ROW }`,
    `template t { object o { ROW } }`,
    `template t { variant v default a { a; b { ROW } } }`,
    `template t { use bin as outer count 9 step [1, 0, 0] { ROW } }`,
  )
  (row, message) = each(
    (`use bin as b count 10000 step [0, 1e305, 0]`, "`b-1799` is too far away for a 64-bit float"),
    (
      `use bin as b count 2 step [0, 0, -1e308] { position = [0, 0, -1e308] }`,
      "`b-2` is too far away for a 64-bit float",
    ),
    (
      `use bin as b count 10001 step [1, 0, 0]`,
      "expected a count from 1 to 10000, but found `10001`",
    ),
    (`use box as b count 2 step [1, 0, 0]`, "there's no template `box`"),
    (`joint j from . to a { use bin as b count 2 step [1, 0, 0] }`, "a joint can't have children"),
  )
  expect mistake_in(scene(bin, "") + holder.replace("ROW", row)) == "in:4: {message}"
}

// Eighths need no rounding.
fn setting(target: Str, eighths: [i16; 3]?) -> Text {
  numbers = eighths else return ""
  "{target} = {numbers.map(number => F64(number) / 8.0)}"
}

// Every layer that can give a copy a position.
data Positions { template: [i16; 3]?, choices: [[i16; 3]?; 4], block: [i16; 3]?, scene: [i16; 3]? }

test "a row's first copy stands where a single use would" (positions: Positions, step: [i8; 3]) {
  choices = positions.choices.map(position => setting("position", position))
  text = """
    template t \{
      {setting("position", positions.template)}
      object part \{ position = [7, 7, 7] }
      variant v default a \{ a \{ {choices[0]} } b \{ {choices[1]} } }
      variant w default a \{ a \{ {choices[2]} } b \{ {choices[3]} } }
    }
    scene s \{
      object o \{ rotation = [0, 0, 90]; USE \{ INNER; {setting("position", positions.block)} } }
      OUTER; {setting("o/r-1.position", positions.scene)}
    }
    """
  for inner in ["", "select v = b", "select w = b"] {
    for outer in ["", "select o/r-1.w = a", "select **.v = b"] {
      chosen = text.replace("INNER", inner).replace("OUTER", outer)
      row = chosen.replace("USE", "use t as r count 2 step {step}")
      single = chosen.replace("USE", "use t as r-1")
      expect field_in(row, "/s/o/r-1", ["world"]) == field_in(single, "/s/o/r-1", ["world"])
    }
  }
}
