import ./helpers { field_in, mistake_in, paths_in, scene, value_in }

// Lines 1 and 2. A test's own scene is on line 3.
const shelves = `
  template bin { mass = 1; object lid { color = 1 } }
  template shelf { use bin as a; use bin as b { lid.color = 2 } }
  `

test "each use makes a copy of its own" {
  text = scene(shelves, `use shelf as x { a/lid.color = 3; object tag }; use bin as y`)
  expect paths_in(text) == [
    "/s", "/s/x", "/s/x/a", "/s/x/a/lid", "/s/x/b", "/s/x/b/lid", "/s/x/tag", "/s/y", "/s/y/lid",
  ]
  expect ["x/a", "x/b", "y"].map(bin => value_in(text, "/s/{bin}/lid", "color")) == ["3", "2", "1"]
  expect field_in(text, "/s/x/a", ["template"]) == `"bin"`
}

test "the outermost override wins, wherever it's written in its block" {
  text = scene(
    shelves,
    each(
      `use shelf as x { b/lid.color = 3 }; x/b/lid.color = 4`,
      `x/b/lid.color = 4; use shelf as x { b/lid.color = 3 }`,
      `use shelf as x { b/lid.color = 4 }`,
    ),
  )
  expect field_in(text, "/s/x/b/lid", ["properties", "color"])
    == `{"value":4,"source":"in:3","layer":"scene s"}`
}

test "a property's source names the copy that set it" {
  expect field_in(scene(shelves, "use shelf as x"), "/s/x/b/lid", ["properties", "color"])
    == `{"value":2,"source":"in:2","layer":"template shelf as /s/x"}`
}

test "an override aimed at a missing object is an error" {
  expect mistake_in(scene(shelves, `use shelf as x { a/lit.color = 3 }`))
    == "in:3: can't set `color`: there's no /s/x/a/lit"
  expect mistake_in(
    shelves + "\n" + `template t { use bin as a { b.mass = 2 } } scene s { use t as x }`
  ) == "in:3: can't set `mass`: there's no /s/x/a/b\n  in template t as /s/x, used at in:3"
}

test "`add` sets a property whether or not it's there, but needs its object" {
  name = each("color", "label")
  text = scene(
    shelves,
    each("use bin as x \{ add lid.{name} = 3 }", "use bin as x; add x/lid.{name} = 3"),
  )
  expect field_in(text, "/s/x/lid", ["properties", name])
    == `{"value":3,"source":"in:3","layer":"scene s"}`
  expect mistake_in(scene(shelves, "use bin as x \{ add lit.{name} = 3 }"))
    == "in:3: can't set `{name}`: there's no /s/x/lit"
}

// Lines 1 to 7. A test's own scene is on line 8.
const hinged_bin = `
  template bin {
    object lid { color = "gray" }
    joint hinge from . to lid { type = "revolute" }
    variant size default small {
      small { mass = 0.4 }
      large { mass = 0.9; add lid.vents = 4 } }
  }
  `

fn mistake_with_bin(body: Str) -> Text { mistake_in(scene(hinged_bin, body)) }

test "a misspelled override is refused, with the properties that its object has" {
  expect mistake_with_bin(`use bin as b { postion = [1, 0, 0] }`)
    == "in:8: can't override `postion`: /s/b has no such property, "
      + "only: mass, position, rotation; to make a new property, use `add`"
  expect mistake_with_bin(`use bin as b { lid.position = [0, 0, 1] }; b/lid.colour = "red"`)
    == "in:8: can't override `colour`: /s/b/lid has no such property, "
      + "only: color, position, rotation; to make a new property, use `add`"
  expect mistake_in("template t \{ object o\no.x = 1 }\nscene s \{ use t as a }")
    == "in:2: can't override `x`: /s/a/o has no such property, only: position, rotation; "
      + "to make a new property, use `add`\n  in template t as /s/a, used at in:3"
}

test "an override of a variant or of a joint's end says what to write" {
  expect mistake_with_bin(each(`use bin as b { size = "large" }`, `use bin as b; b.size = "large"`))
    == "in:8: can't override `size`: /s/b has no such property, only: mass, position, rotation; "
      + "to choose a variant, use `select` instead; to make a new property, use `add`"
  end = each("from", "to")
  expect mistake_with_bin("use bin as b \{ hinge.{end} = \"door\" }")
    == "in:8: can't override `{end}`: /s/b/hinge has no such property, "
      + "only: type, position, rotation; "
      + "to change a joint's ends, `remove` the joint and declare another; "
      + "to make a new property, use `add`"
}

test "that advice is only for the object's own variants, and for a joint's ends" {
  expect mistake_with_bin("use bin as b \{ {each("lid.size", "lid.to", "from", "hinge.top")} = 1 }")
    .ends_with("rotation; to make a new property, use `add`")
}

test "a property can be overridden even if it has the name of a variant or of a joint's end" {
  text = `use bin as b { add size = 1; add hinge.to = 1 }; b.size = 2; b/hinge.to = 2`
  expect mistake_with_bin(text) == "no mistake"
}

test "only a weaker statement, in that copy as it's built, gives an override its property" {
  other_copy = `use bin as big { select size = large; lid.vents = 6 }`
  expect mistake_with_bin(other_copy) == "no mistake"
  expect mistake_with_bin(`use bin as b { lid.vents = 2 }; select b.size = large`) == "no mistake"
  stronger = each("", "add b/lid.vents = 3", "b/lid.vents = 3", "remove b")
  expect mistake_with_bin("{other_copy}\nuse bin as b \{ lid.vents = 2 }\n{stronger}")
    .starts_with("in:9: can't override `vents`: /s/b/lid has no such property")
}

test "a choice can override what an earlier variant adds, but not a later one" {
  adds = `variant v default a { a { add o.x = 1 } }`
  overrides = `variant w default a { a { o.x = 2 } }`
  user = `scene s { use t as a }`
  expect value_in("template t \{ {adds} {overrides} object o } {user}", "/s/a/o", "x") == "2"
  expect mistake_in("template t \{ {each(overrides, "o.x = 2")} {adds} object o } {user}")
    .starts_with("in:1: can't override `x`: /s/a/o has no such property")
}

test "a setting with no path declares its property, unless it's directly in a use" {
  text = `
    template t { a = 1; variant v default c { c { b = 1 } } }
    scene s { c = 1; use t as x { object o { d = 1 }; joint j from . to o { e = 1 } } }
    `
  declared = [("/s/x", "a"), ("/s/x", "b"), ("/s", "c"), ("/s/x/o", "d"), ("/s/x/j", "e")]
  for (path, name) in declared { expect value_in(text, path, name) == "1" }
}

test "a position and a rotation are always there to be overridden" {
  name = each("position", "rotation")
  text = "template post \{ object cap } scene s \{ use post as p \{ "
    + "{name} = [1, 0, 0]; cap.{name} = [0, 0, 2]; add label = \"P\" } }"
  expect value_in(text, "/s/p", name) == "[1,0,0]" and value_in(text, "/s/p/cap", name) == "[0,0,2]"
  expect value_in(text, "/s/p", "label") == `"P"`
}

test "`add` can name anything" {
  text = `
    template add { variant add default add { add { object add { add = 1 } } } }
    scene add {
      use add as add { select add = add; add.add = 2; add add = 3 }
      object o { object add; joint j from . to add { add add = 4 } }
      object p { joint add from . to a; object a; remove add }
    }
    `
  expect ["add/add", "add", "o/j"].map(path => value_in(text, "/add/{path}", "add"))
    == ["2", "3", "4"]
}

test "a template can't override what only its user adds" {
  expect mistake_in(`template t { tag.x = 1 } scene s { use t as a { object tag } }`)
    .starts_with("in:1: can't set `x`: there's no /s/a/tag")
}

test "a use can't add a child that its template has" {
  expect mistake_in(scene(shelves, `use bin as a { object lid }`))
    == "in:3: /s/a/lid is already declared at in:1"
}

test "unknown and circular templates are refused, even if the scene doesn't use them" {
  expect mistake_in(scene(shelves, "use crate as c")) == "in:3: there's no template `crate`"
  expect mistake_in(`template t { object o { use u as x } } scene s {}`)
    == "in:1: there's no template `u`"
  expect mistake_in(`template t { use t as x } scene s {}`)
    == "in:1: template `t` contains itself: t uses t"
  expect mistake_in(`template a { use b as x } template b { use c as x } template c { use a as x }`)
    == "in:1: template `a` contains itself: a uses b uses c uses a"
}

test "a removal takes all that's inside the child, and nothing else" {
  expect paths_in(scene(shelves, `use shelf as x { remove b; object b2 }; object y`))
    == ["/s", "/s/x", "/s/x/a", "/s/x/a/lid", "/s/x/b2", "/s/y"]
  expect paths_in(scene(shelves, `use bin as x { remove lid }; use bin as y`))
    == ["/s", "/s/x", "/s/y", "/s/y/lid"]
}

test "a removed object is missing for its own block and those further out" {
  text = scene(
    shelves,
    each(
      `use shelf as x { remove a }; x/a/lid.color = 3`,
      `use shelf as x { a/lid.color = 3; remove a }`,
    ),
  )
  expect mistake_in(text) == "in:3: can't set `color`: /s/x/a/lid is removed at in:3"
}

test "only what's there can be removed" {
  expect mistake_in(scene(shelves, `use bin as x { remove lit }`))
    == "in:3: nothing to remove: there's no /s/x/lit"
  twice = each("remove a; remove a/lid", "remove a/lid; remove a", "remove a/lid; remove a/lid")
  expect mistake_in(scene(shelves, "use shelf as x \{ {twice} }"))
    == "in:3: nothing to remove: /s/x/a/lid is removed at in:3"
  expect mistake_in(scene(shelves, "remove ."))
    == "in:3: expected the path of a child, but found `.`"
}

test "the order of a scene's own removals doesn't matter either" {
  twice = each("remove x; remove x/lid", "remove x/lid; remove x")
  expect mistake_in(scene(shelves, "use bin as x; {twice}"))
    == "in:3: nothing to remove: /s/x/lid is removed at in:3"
}

test "a removed child's name isn't free again" {
  expect mistake_in(scene(shelves, `use bin as x { remove lid; object lid }`))
    == "in:3: /s/x/lid is already declared at in:1"
}
