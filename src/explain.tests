import ./helpers { stage_of }

const stockroom = `
  template bin {
    object lid { color = "gray"; position = [0, 0, 1] }
    joint hinge from . to lid
    variant size default small { small; large { lid.color = "blue" } }
  }
  template shelf {
    use bin as a { select size = large; lid.color = "green"; position = [1, 0, 0] }
    use bin as b
  }
  scene s {
    use shelf as x { a/lid.color = "red"; rotation = [0, 0, 90]; remove b }
  }
  `

fn answer(question: Str) -> Text {
  stage = stage_of(stockroom)
  explain(stage, flat.flatten(stage), question)
}

test "a property's history has every value that it was given, and ends with the final one" {
  expect answer("/s/x/a/lid.color") == `
    /s/x/a/lid
      declared at in:2
      in template bin as /s/x/a, used at in:7
      in template shelf as /s/x, used at in:11

    color = "red"
      1. "gray" from in:2, in template bin as /s/x/a
      2. "blue" from in:4, in template bin (size = large) as /s/x/a, chosen at in:7
      3. "green" from in:7, in template shelf as /s/x
      4. "red" from in:11, in scene s

    `
}

test "a whole object's history has its variants, its properties and its pose" {
  expect answer("/s/x/a") == `
    /s/x/a
      declared at in:7
      in template shelf as /s/x, used at in:11

    select size = large
      1. small from in:4, in template bin as /s/x/a
      2. large from in:7, in template shelf as /s/x

    position = [1, 0, 0]
      1. [1, 0, 0] from in:7, in template shelf as /s/x

    world position [0, 1, 0], orientation [0, 0, 0.707106781187, 0.707106781187]
      /s/x.rotation = [0, 0, 90] from in:11, in scene s
      /s/x/a.position = [1, 0, 0] from in:7, in template shelf as /s/x

    `
}

test "a position is explained even if only the objects around it set one" {
  text = answer("/s/x/a/hinge.position")
  expect text.contains("  connects /s/x/a to /s/x/a/lid\n\nworld position [0, 1, 0],")
}

test "a removed object keeps its history, and has no pose" {
  text = answer("/s/x/b/lid")
  expect text.contains("  removed at in:11, in scene s, so it isn't in the flat scene\n")
  expect text.contains(`1. "gray" from in:2`) and not text.contains("world")
}

test "an `add` has a setting's strength, and looks like one" {
  stage = stage_of(`
    template bin {
      object lid { color = "gray" }
      variant size default small { small; large { add lid.vents = 4 } }
    }
    scene room {
      use bin as b {
        select size = large
        add lid.label = "A1"
        add lid.color = "red"
        lid.vents = 6
      }
      b/lid.label = "B2"
    }
    `)
  expect explain(stage, flat.flatten(stage), "/room/b/lid") == `
    /room/b/lid
      declared at in:2
      in template bin as /room/b, used at in:6

    color = "red"
      1. "gray" from in:2, in template bin as /room/b
      2. "red" from in:9, in scene room

    vents = 6
      1. 4 from in:3, in template bin (size = large) as /room/b, chosen at in:7
      2. 6 from in:10, in scene room

    label = "B2"
      1. "A1" from in:8, in scene room
      2. "B2" from in:12, in scene room

    world position [0, 0, 0], orientation [0, 0, 0, 1]

    `
}

test "keywords that name choices and properties are explained like any name" {
  stage = stage_of(`
    template arm {
      variant mount default use {
        use;
        joint { add = 1 }
        remove
      }
    }
    scene room {
      use arm as a { select mount = joint; add = 2 }
      add a.add = 3
    }
    `)
  expect explain(stage, flat.flatten(stage), "/room/a.add") == `
    /room/a
      declared at in:9

    add = 3
      1. 1 from in:4, in template arm (mount = joint) as /room/a, chosen at in:9
      2. 2 from in:9, in scene room
      3. 3 from in:10, in scene room

    `
}

test "a question about something that isn't there is refused" {
  expect answer("x/a.size") fails NotFound { message: "there's no x/a; every path starts with /s" }
  expect answer("/s/*") fails NotFound { message: "there's no /s/*" }
  expect answer("/s/x/a.mass") fails NotFound {
    message: "/s/x/a has no property or variant `mass`",
  }
}
