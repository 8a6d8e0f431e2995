import ./helpers { field_in, history_in, mistake_in, paths_in, scene, value_in }

// A test's own scene is on line 6.
const templates = `
  template bin { mass = 1
    variant size default small { small { object lid } large { mass = 2; object tray } }
    variant make default plastic { plastic; steel { mass = 9 } } }
  template shelf { use bin as a { select size = large }
    variant duty default heavy { heavy; light { select a.size = small } } }
  `

test "a copy gets the default choice unless another is selected" {
  text = scene(templates, `use bin as x; use bin as y { select size = large }`)
  expect paths_in(text) == ["/s", "/s/x", "/s/x/lid", "/s/y", "/s/y/tray"]
  expect field_in(text, "/s/x", ["variants", "size"])
    == `{"value":"small","source":"in:2","layer":"template bin as /s/x"}`
  expect field_in(text, "/s/y", ["properties", "mass"])
    == `{"value":2,"source":"in:2","layer":"template bin (size = large) as /s/y"}`
}

test "a later variant beats an earlier one, and the use beats both" {
  both = "select make = steel; select size = large"
  expect value_in(scene(templates, "use bin as x \{ {both} }"), "/s/x", "mass") == "9"
  expect value_in(scene(templates, "use bin as x \{ mass = 5; {both} }"), "/s/x", "mass") == "5"
}

fn size_in(body: Str) -> Text {
  field_in(scene(templates, body), "/s/x/a", ["variants", "size", "value"])
}

test "the outermost selection wins" {
  expect size_in(`use shelf as x`) == `"large"`
  expect size_in(`use shelf as x { select duty = light }`) == `"small"`
  expect size_in(`use shelf as x { select duty = light; select a.size = large }`) == `"large"`
  expect size_in(`use shelf as x { select a.size = large }; select x/a.size = small`) == `"small"`
}

test "an `add` with a variant's name makes a property, and selects nothing" {
  text = scene(templates, `use bin as x { add size = "large" }`)
  expect value_in(text, "/s/x", "size") == `"large"`
  expect field_in(text, "/s/x", ["variants", "size", "value"]) == `"small"`
}

test "a choice that lost leaves nothing behind" {
  expect mistake_in(scene(templates, `use shelf as x { select a.size = small; a/tray.mass = 1 }`))
    == "in:6: can't set `mass`: there's no /s/x/a/tray"
}

test "a selection has to name an object, a variant and a choice that exist" {
  expect mistake_in(scene(templates, `use shelf as x { select b.size = small }`))
    == "in:6: can't select `size`: there's no /s/x/b"
  expect mistake_in(scene(templates, `use shelf as x { remove a }; select x/a.size = small`))
    == "in:6: can't select `size`: /s/x/a is removed at in:6"
  expect mistake_in(scene(templates, `use bin as x { select sise = small }`))
    == "in:6: /s/x has no variant `sise`"
  expect mistake_in(scene(templates, `use bin as x { select size = huge }; select x.size = small`))
    == "in:6: `size` of /s/x has no choice `huge`, only: small, large"
}

test "a template can't contain itself through a choice" {
  expect mistake_in(`template t { variant v default a { a; b { use t as x } } } scene s {}`)
    == "in:1: template `t` contains itself: t uses t"
}

test "an unknown template is refused even in a choice that isn't chosen" {
  expect mistake_in(
    `template t { variant v default a { a; b { use u as x } } } scene s { use t as y }`
  ) == "in:1: there's no template `u`"
}

fn sizes_in(body: Str, path: Str) -> List<Text> {
  history_in(scene(templates, body), "{path}.size").map(step => Text(step.cut(',').0))
}

test "a pattern selects in each copy that has the variant, even one that its own choice brings" {
  text = templates + `
     template crate { variant size default small { small; large { use bin as inner } } }
    scene s { object floor; use crate as c; use shelf as x { select duty = light }; select **.size = large }
    `
  expect paths_in(text)
    == ["/s", "/s/floor", "/s/c", "/s/c/inner", "/s/c/inner/tray", "/s/x", "/s/x/a", "/s/x/a/tray"]
}

test "a pattern's selection is weaker than its block's plain one, and a stronger block's beats both" {
  (plain, pattern) = ("select a.size = large", "select *.size = small")
  (both, lines) = each(("{plain}\n{pattern}", (7, 6)), ("{pattern}\n{plain}", (6, 7)))
  expect sizes_in("use shelf as x \{ {both} }\nselect **/a.size = small", "/s/x/a") == [
    "small from in:2",
    "large from in:4",
    "small from in:{lines.0}",
    "large from in:{lines.1}",
    "small from in:8",
  ]
}

test "a pattern doesn't select in its own copy, or in one that a stronger block adds" {
  text = templates + `
     template t { use bin as own; select **.size = large
      variant size default small { small { use bin as chosen } large } }
    scene s { use t as x { use bin as extra } }
    `
  expect ["x", "x/own", "x/chosen", "x/extra"].map(path => history_in(text, "/s/{path}.size").size)
    == [1, 2, 1, 1]
}

test "a pattern doesn't select in a copy that its block or a weaker one removes" {
  body = each(
    `use shelf as x { remove a }`,
    `use shelf as x { remove * }`,
    `use shelf as x; remove x/a`,
    `use shelf as x; remove x`,
    `use shelf as x; remove x*`,
  )
  expect sizes_in("{body}; use bin as y; select **.size = small", "/s/x/a")
    == ["small from in:2", "large from in:4"]
}

test "removing a copy can break its row's override of what a pattern would have chosen" {
  row = `use bin as r count 3 step [1, 0, 0] { add tray.mass = 5 }; select r-*.size = large`
  expect mistake_in(scene(templates, row)) == "no mistake"
  expect mistake_in(scene(templates, "{row}; remove r-2"))
    == "in:6: can't set `mass`: there's no /s/r-2/tray"
}

test "a removed copy needn't have the choice, and two patterns can't clash over it" {
  odd = `template odd { variant size default one { one } }`
  text = templates + odd + `scene s { use bin as b; use odd as o; select *.size = large; REST }`
  expect mistake_in(text.replace("REST", "remove o")) == "no mistake"
  expect mistake_in(text.replace("REST", ""))
    == "in:5: `size` of /s/o has no choice `large`, only: one"
  both = "object x \{ use bin as b; use bin as c }; object y \{ use bin as b }; "
    + "select x/*.size = large; select */b.size = small"
  expect mistake_in(scene(templates, "{both}; remove x/b")) == "no mistake"
  expect mistake_in(scene(templates, both)).ends_with("already selects `size` of /s/x/b")
}

test "a removal doesn't hide a copy from a weaker block's pattern, or one that's added later" {
  expect sizes_in(`use shelf as x { select *.size = small }; remove x/a`, "/s/x/a").size == 3
  text = templates + `
     template t { object o; remove * }
    scene s { use t as x { use bin as later }; select **.size = large }
    `
  expect paths_in(text) == ["/s", "/s/x", "/s/x/later", "/s/x/later/tray"]
}

test "a selection's pattern needs a target" {
  body = each("object o", "use bin as b; remove b", "use shelf as x")
  expect mistake_in(scene(templates, "{body}; select *.size = large"))
    == "in:6: can't select `*.size`: the pattern matches nothing that has that variant"
}

test "two patterns in a block can't select the same variant of one target" {
  second = each("large", "small")
  expect mistake_in(
    scene(templates, "use shelf as x; select **.size = large\nselect x/*.size = {second}")
  ) == "in:7: this block's pattern at in:6 already selects `size` of /s/x/a"
}

test "a name that's used twice is reported, and not a selection that only suits the first" {
  text = templates + `
     template odd { variant size default one { one } }
    scene s { use bin as x; use odd as x; select x.size = large }
    `
  expect mistake_in(text) == "in:6: /s/x is already declared at in:6"
}
