import ./helpers { field_in, mistake_in, paths_in, value_in }

// A test's own scene is on line 6.
const templates = `
  template bin { mass = 1
    variant size default small { small { object lid } large { mass = 2; object tray } }
    variant make default plastic { plastic; steel { mass = 9 } } }
  template shelf { use bin as a { select size = large }
    variant duty default heavy { heavy; light { select a.size = small } } }
  `

fn scene(body: Str) -> Text { "{templates}\nscene s \{ {body} }" }

test "a copy gets the default choice unless another is selected" {
  text = scene(`use bin as x; use bin as y { select size = large }`)
  expect paths_in(text) == ["/s", "/s/x", "/s/x/lid", "/s/y", "/s/y/tray"]
  expect field_in(text, "/s/x", ["variants", "size"])
    == `{"value":"small","source":"in:2","layer":"template bin as /s/x"}`
  expect field_in(text, "/s/y", ["properties", "mass"])
    == `{"value":2,"source":"in:2","layer":"template bin (size = large) as /s/y"}`
}

test "a later variant beats an earlier one, and the use beats both" {
  both = "select make = steel; select size = large"
  expect value_in(scene("use bin as x \{ {both} }"), "/s/x", "mass") == "9"
  expect value_in(scene("use bin as x \{ mass = 5; {both} }"), "/s/x", "mass") == "5"
}

fn size_in(body: Str) -> Text {
  field_in(scene(body), "/s/x/a", ["variants", "size", "value"])
}

test "the outermost selection wins" {
  expect size_in(`use shelf as x`) == `"large"`
  expect size_in(`use shelf as x { select duty = light }`) == `"small"`
  expect size_in(`use shelf as x { select duty = light; select a.size = large }`) == `"large"`
  expect size_in(`use shelf as x { select a.size = large }; select x/a.size = small`) == `"small"`
}

test "a choice that lost leaves nothing behind" {
  expect mistake_in(scene(`use shelf as x { select a.size = small; a/tray.mass = 1 }`))
    == "in:6: can't set `mass`: there's no /s/x/a/tray"
}

test "a selection has to name an object, a variant and a choice that exist" {
  expect mistake_in(scene(`use shelf as x { select b.size = small }`))
    == "in:6: can't select `size`: there's no /s/x/b"
  expect mistake_in(scene(`use shelf as x { remove a }; select x/a.size = small`))
    == "in:6: can't select `size`: /s/x/a is removed at in:6"
  expect mistake_in(scene(`use bin as x { select sise = small }`))
    == "in:6: /s/x has no variant `sise`"
  expect mistake_in(scene(`use bin as x { select size = huge }; select x.size = small`))
    == "in:6: `size` of /s/x has no choice `huge`, only: small, large"
}

test "a template can't contain itself through a choice" {
  expect mistake_in(`template t { variant v default a { a; b { use t as x } } } scene s {}`)
    == "in:1: template `t` contains itself: t uses t"
}

test "an unknown template is refused even in a choice that isn't chosen" {
  expect mistake_in(
    `template t { variant v default a { a; b { use u as x } } } scene s { use t as y }`
  ) == "in:1: there's no template `u`"
}
