import ./helpers {
  field_in, flat_text, history_in, mistake_in, paths_in, scene, stage_of, value_in,
}

// Lines 1 to 4. A test's own scene is on line 5.
const templates = `
  template bin { object lid { color = "gray" }; object base
    joint hinge from . to lid
    variant size default small { small { mass = 1 } large { mass = 2; add lid.vents = 4 } } }
  template shelf { use bin as b count 2 step [1, 0, 0]; object board { color = "oak" } }
  `

// Two scenes' blocks, on the same line, give the same flat scene.
fn are_same(a: Str, b: Str) -> Bool {
  flat_text(scene(templates, a)) == flat_text(scene(templates, b))
}

test "an override acts on the matches that have its property, and skips the rest" {
  uses = `use shelf as x { select b-2.size = large }; use shelf as y;`
  expect are_same(
    "{uses} x/**.color = 1",
    "{uses} x/b-1/lid.color = 1; x/b-2/lid.color = 1; x/board.color = 1",
  )
  expect are_same("{uses} **.vents = 6", "{uses} x/b-2/lid.vents = 6")
}

test "an `add`, a position and a rotation act on every match, joints included" {
  (add, name) = each(("add", "color"), ("", "position"), ("", "rotation"))
  written = ["lid", "base", "hinge"].map(part => "{add} b/{part}.{name} = [1, 0, 0]").join(";")
  expect are_same("use bin as b; {add} b/*.{name} = [1, 0, 0]", "use bin as b; {written}")
}

test "a position that a pattern sets at each depth adds up" {
  text = scene(templates, `use bin as b; b/**.position = [1, 0, 0]`)
  expect ["b", "b/lid", "b/hinge"].map(path => field_in(text, "/s/{path}", ["world", "position"]))
    == ["[1,0,0]", "[2,0,0]", "[2,0,0]"]
}

test "a pattern never matches its block's own object" {
  expect are_same(`use bin as b { add **.x = 1 }`, `use bin as b { add *.x = 1 }`)
  expect mistake_in(scene(templates, `use bin as b { **.mass = 5 }`))
    .starts_with("in:5: can't override `**.mass`")
  expect value_in(scene(templates, `use bin as b; b/**.mass = 5`), "/s/b", "mass") == "5"
}

test "a pattern is weaker than its block's plain statements, and stronger than all before those" {
  (plain, pattern) = (`b-2/lid.color = "blue"`, `b-*/lid.color = "red"`)
  both = each("{plain}; {pattern}", "{pattern}; {plain}")
  text = scene(templates, "use shelf as x \{ {both} }\n**/**/lid.color = \"green\"")
  expect history_in(text, "/s/x/b-2/lid.color") == [
    `"gray" from in:1, in template bin as /s/x/b-2`,
    `"red" from in:5, in scene s`,
    `"blue" from in:5, in scene s`,
    `"green" from in:6, in scene s`,
  ]
}

test "a template's pattern has that copy's layer, and misses what a stronger block adds" {
  text = templates + `
     template t { use bin as own; add **/lid.tag = 1
      variant v default a { a { use bin as chosen } } }
    scene s { use t as x { use bin as extra }; use bin as other }
    `
  expect field_in(text, "/s/x/own/lid", ["properties", "tag", "layer"]) == `"template t as /s/x"`
  expect flat_text(text).count(`"tag"`) == 1
}

test "a pattern skips what its block or a weaker one removes" {
  uses = each(`use shelf as x { remove b-1 };`, `use shelf as x; remove x/b-1;`)
  expect are_same("{uses} **/lid.color = 1", "{uses} x/b-2/lid.color = 1")
  expect history_in(scene(templates, "{uses} **/lid.color = 1"), "/s/x/b-1/lid.color").size == 1
}

test "a target counts even if a stronger block removes it" {
  text = scene(templates, `use shelf as x { b-1/*.color = 1 }; remove x/b-1`)
  expect history_in(text, "/s/x/b-1/lid.color").size == 2
}

test "a pattern with no target is a mistake" {
  expect mistake_in(scene(templates, "use shelf as x\n**/lid.colour = 1"))
    == "in:6: can't override `**/lid.colour`: the pattern matches nothing that has that property; "
      + "to make a new property, use `add`"
  expect mistake_in(scene(templates, `use shelf as x; add y/*.color = 1`))
    == "in:5: can't set `y/*.color`: the pattern matches nothing"
  expect mistake_in(`template t { *.position = [0, 0, 0] } scene s { use t as x { object o } }`)
    == "in:1: can't set `*.position`: the pattern matches nothing\n"
      + "  in template t as /s/x, used at in:1"
}

test "only a weaker block gives a pattern's override its property" {
  add = each("add b/base.color = 1", "add b/ba*.color = 1")
  expect history_in(scene(templates, "use bin as b; {add}; b/*.color = 2"), "/s/b/base.color")
    == ["1 from in:5, in scene s"]
  expect mistake_in(scene(templates, "use bin as b; {add}; */base.color = 2"))
    .contains("matches nothing")
}

test "a plain override can rely on its own block's pattern, which is weaker" {
  expect value_in(scene(templates, `use bin as b; b/lid.x = 2; add b/*.x = 1`), "/s/b/lid", "x")
    == "2"
}

test "two patterns in a block can't set the same property of one target" {
  second = each(`**/b-2/*.color = 2`, `add x/b-2/l*.color = 1`)
  expect mistake_in(scene(templates, "use shelf as x; x/b-*/lid.color = 1\n{second}"))
    == "in:6: this block's pattern at in:5 already sets `color` of /s/x/b-2/lid"
  expect mistake_in(scene(templates, `use bin as b; *.mass = 1; *.mass = 1`))
    .ends_with("`mass` of /s/b")
  expect mistake_in(scene(templates, `use bin as b; **.mass = 1; **.color = 1`)) == "no mistake"
}

test "a removal's pattern takes each match, with all that's inside it" {
  expect are_same(`use shelf as x; remove x/b-*`, `use shelf as x; remove x/b-1; remove x/b-2`)
  expect paths_in(scene(templates, `use shelf as x { remove ** }; object y`))
    == ["/s", "/s/x", "/s/y"]
}

test "a removal's pattern misses what a stronger block adds" {
  text = templates + `
     template t { object a; remove * }
    scene s { use t as x { object b } }
    `
  expect paths_in(text) == ["/s", "/s/x", "/s/x/b"]
}

test "a block's removal patterns are matched first, and may overlap" {
  (first, second) = (each("**/lid", "x/b-*", "x/*"), each("**/lid", "x/b-*/*", "x/b-1/l*"))
  text = scene(templates, "use shelf as x; remove {first}; remove {second}; remove **/hinge")
  expect not paths_in(text).any(path => path.ends_with("lid"))
}

test "the first pattern that takes an object is blamed for it" {
  stage = stage_of(scene(templates, "use shelf as x\nremove **/lid\nremove x/b-*"))
  expect ["/s/x/b-1/lid", "/s/x/b-1/base"].map(path => stage.why_missing(path))
    == ["/s/x/b-1/lid is removed at in:6", "/s/x/b-1/base is removed at in:7"]
}

test "a plain removal comes after the patterns, wherever it stands" {
  taken = each("x/b-1", "x/b-1/lid")
  expect mistake_in(scene(templates, "use shelf as x; remove {taken}\nremove x/b-*"))
    == "in:5: nothing to remove: /s/{taken} is removed at in:6"
  expect are_same(`use shelf as x; remove x/b-1; remove x/b-1/*`, `use shelf as x; remove x/b-1`)
}

test "a removal's pattern needs a match that's still there" {
  expect mistake_in(
    scene(templates, each(`use bin as b; remove c*/*`, `use bin as c { remove * }; remove c*/*`))
  ) == "in:5: can't remove `c*/*`: the pattern matches nothing"
}

test "a pattern can't take a joint's part and leave the joint" {
  expect mistake_in(scene(templates, `use bin as b; remove **/lid`))
    .starts_with("in:2: joint /s/b/hinge is missing a part: /s/b/lid is removed at in:5")
}

test "a setting doesn't reach what a pattern in its block removes" {
  expect mistake_in(scene(templates, `use bin as b; *.mass = 1; remove b*`))
    .contains("matches nothing")
  expect mistake_in(scene(templates, `use bin as b; b.mass = 1; remove b*`))
    == "in:5: can't set `mass`: /s/b is removed at in:5"
}
