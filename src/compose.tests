import ./helpers { field_in, mistake_in, paths_in, value_in }

// Lines 1 and 2. A test's own scene is on line 3.
const shelves = `
  template bin { mass = 1; object lid { color = 1 } }
  template shelf { use bin as a; use bin as b { lid.color = 2 } }

  `

fn scene(body: Str) -> Text { "{shelves}scene s \{ {body} }" }

test "each use makes a copy of its own" {
  text = scene(`use shelf as x { a/lid.color = 3; object tag }; use bin as y`)
  expect paths_in(text) == [
    "/s", "/s/x", "/s/x/a", "/s/x/a/lid", "/s/x/b", "/s/x/b/lid", "/s/x/tag", "/s/y", "/s/y/lid",
  ]
  expect ["x/a", "x/b", "y"].map(bin => value_in(text, "/s/{bin}/lid", "color")) == ["3", "2", "1"]
  expect field_in(text, "/s/x/a", ["template"]) == `"bin"`
}

test "the outermost override wins, wherever it's written in its block" {
  text = scene(
    each(
      `use shelf as x { b/lid.color = 3 }; x/b/lid.color = 4`,
      `x/b/lid.color = 4; use shelf as x { b/lid.color = 3 }`,
      `use shelf as x { b/lid.color = 4 }`,
    )
  )
  expect field_in(text, "/s/x/b/lid", ["properties", "color"])
    == `{"value":4,"source":"in:3","layer":"scene s"}`
}

test "a property's source names the copy that set it" {
  expect field_in(scene("use shelf as x"), "/s/x/b/lid", ["properties", "color"])
    == `{"value":2,"source":"in:2","layer":"template shelf as /s/x"}`
}

test "an override aimed at a missing object is an error" {
  expect mistake_in(scene(`use shelf as x { a/lit.color = 3 }`))
    == "in:3: can't set `color`: there's no /s/x/a/lit"
  expect mistake_in(shelves + `template t { use bin as a { b.mass = 2 } } scene s { use t as x }`)
    == "in:3: can't set `mass`: there's no /s/x/a/b\n  in template t as /s/x, used at in:3"
}

test "`add` sets a property whether or not it's there, but needs its object" {
  name = each("color", "label")
  text = scene(each("use bin as x \{ add lid.{name} = 3 }", "use bin as x; add x/lid.{name} = 3"))
  expect field_in(text, "/s/x/lid", ["properties", name])
    == `{"value":3,"source":"in:3","layer":"scene s"}`
  expect mistake_in(scene("use bin as x \{ add lit.{name} = 3 }"))
    == "in:3: can't set `{name}`: there's no /s/x/lit"
}

test "`add` can name anything" {
  text = `
    template add { variant add default add { add { object add { add = 1 } } } }
    scene add {
      use add as add { select add = add; add.add = 2; add add = 3 }
      object o { object add; joint j from . to add { add add = 4 } }
      object p { joint add from . to a; object a; remove add }
    }
    `
  expect ["add/add", "add", "o/j"].map(path => value_in(text, "/add/{path}", "add"))
    == ["2", "3", "4"]
}

test "a template can't override what only its user adds" {
  expect mistake_in(`template t { tag.x = 1 } scene s { use t as a { object tag } }`)
    .starts_with("in:1: can't set `x`: there's no /s/a/tag")
}

test "a use can't add a child that its template has" {
  expect mistake_in(scene(`use bin as a { object lid }`))
    == "in:3: /s/a/lid is already declared at in:1"
}

test "unknown and circular templates are refused, even if the scene doesn't use them" {
  expect mistake_in(scene("use crate as c")) == "in:3: there's no template `crate`"
  expect mistake_in(`template t { object o { use u as x } } scene s {}`)
    == "in:1: there's no template `u`"
  expect mistake_in(`template t { use t as x } scene s {}`)
    == "in:1: template `t` contains itself: t uses t"
  expect mistake_in(`template a { use b as x } template b { use c as x } template c { use a as x }`)
    == "in:1: template `a` contains itself: a uses b uses c uses a"
}

test "a chain of templates that would overflow the stack is refused" {
  var text = `scene s { use t0 as x } template t1000 {}`
  for n in 0..1000 { text.add(" template t{n} \{ use t{n + 1} as x }") }
  expect mistake_in(text) == "in:1: this scene's objects are nested more than 1000 deep"
}

test "a removal takes all that's inside the child, and nothing else" {
  expect paths_in(scene(`use shelf as x { remove b; object b2 }; object y`))
    == ["/s", "/s/x", "/s/x/a", "/s/x/a/lid", "/s/x/b2", "/s/y"]
  expect paths_in(scene(`use bin as x { remove lid }; use bin as y`))
    == ["/s", "/s/x", "/s/y", "/s/y/lid"]
}

test "a removed object is missing for its own block and those further out" {
  text = scene(
    each(
      `use shelf as x { remove a }; x/a/lid.color = 3`,
      `use shelf as x { a/lid.color = 3; remove a }`,
    )
  )
  expect mistake_in(text) == "in:3: can't set `color`: /s/x/a/lid is removed at in:3"
}

test "only what's there can be removed" {
  expect mistake_in(scene(`use bin as x { remove lit }`))
    == "in:3: nothing to remove: there's no /s/x/lit"
  twice = each("remove a; remove a/lid", "remove a/lid; remove a", "remove a/lid; remove a/lid")
  expect mistake_in(scene("use shelf as x \{ {twice} }"))
    == "in:3: nothing to remove: /s/x/a/lid is removed at in:3"
  expect mistake_in(scene("remove .")) == "in:3: expected the path of a child, but found `.`"
}

test "the order of a scene's own removals doesn't matter either" {
  twice = each("remove x; remove x/lid", "remove x/lid; remove x")
  expect mistake_in(scene("use bin as x; {twice}"))
    == "in:3: nothing to remove: /s/x/lid is removed at in:3"
}

test "a removed child's name isn't free again" {
  expect mistake_in(scene(`use bin as x { remove lid; object lid }`))
    == "in:3: /s/x/lid is already declared at in:1"
}
