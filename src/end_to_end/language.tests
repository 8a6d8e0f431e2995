// All that's printed for scenes that use the language's syntax, rows and patterns, in that order.
import server/scenarios { CommandResult, run_command, write_file }
import /src/main { bin, run_on, with_tool }

test "a semicolon or a new line ends a child, though its block can still follow" with scenarios {
  text = `
    scene room {
      object floor; friction = 1
      object wall  # No block.
      lit = true
      object post
      { position = [1, 0, 0]; object cap }
    }
    `
  printed = `
    {"scene":"room",
    "objects":[
    {"path":"/room","parent":null,"world":{"position":[0,0,0],"orientation":[0,0,0,1]},"properties":{"friction":{"value":1,"source":"room.scene:2","layer":"scene room"},"lit":{"value":true,"source":"room.scene:4","layer":"scene room"}}},
    {"path":"/room/floor","parent":"/room","world":{"position":[0,0,0],"orientation":[0,0,0,1]},"properties":{}},
    {"path":"/room/wall","parent":"/room","world":{"position":[0,0,0],"orientation":[0,0,0,1]},"properties":{}},
    {"path":"/room/post","parent":"/room","world":{"position":[1,0,0],"orientation":[0,0,0,1]},"properties":{"position":{"value":[1,0,0],"source":"room.scene:6","layer":"scene room"}}},
    {"path":"/room/post/cap","parent":"/room/post","world":{"position":[1,0,0],"orientation":[0,0,0,1]},"properties":{}}
    ],
    "joints":[
    ]}

    `
  with_tool(() => {
    expect run_on("build", text) == CommandResult { stdout: printed }
  })
}

test "forgetting a child's braces is a mistake" with scenarios {
  (body, line) = each(
    ("object floor; use bin as b position = [5, 0, 0]", 2),
    ("object floor\nuse bin as b position = [5, 0, 0]", 3),
    ("use bin as b count = 3 step = [1, 0, 0]", 2),
    ("object floor\nuse bin as b\njoint bolt from floor\n  to b type = \"fixed\"", 5),
  )
  with_tool(() => {
    outcome = run_on("build", "scene room \{\n{body}\n}\n")
    expect outcome.exit_code == 1 and outcome.stdout == ""
    expect outcome.stderr.starts_with("room.scene:{line}: ") and outcome.stderr.contains("braces")
  })
}

test "a row's copies are placed a step apart" with scenarios {
  text = `
    scene room {
      use bin as b count 3 step [0.1, 0, 0] {
        position = [0.1, 0, 1.50]
        rotation = [0, 0, 180]
      }
      b-2.position = [5, 0, 0]
    }
    `
  printed = `
    {"scene":"room",
    "objects":[
    {"path":"/room","parent":null,"world":{"position":[0,0,0],"orientation":[0,0,0,1]},"properties":{}},
    {"path":"/room/b-1","parent":"/room","template":"bin","variants":{"size":{"value":"small","source":"bin.scene:5","layer":"template bin as /room/b-1"}},"world":{"position":[0.1,0,1.5],"orientation":[0,0,1,0]},"properties":{"position":{"value":[0.1,0,1.5],"source":"room.scene:2","layer":"scene room"},"mass":{"value":1,"source":"bin.scene:6","layer":"template bin (size = small) as /room/b-1"},"rotation":{"value":[0,0,180],"source":"room.scene:4","layer":"scene room"}}},
    {"path":"/room/b-1/lid","parent":"/room/b-1","world":{"position":[0.1,0,1.5],"orientation":[0,0,1,0]},"properties":{"color":{"value":"gray","source":"bin.scene:3","layer":"template bin as /room/b-1"}}},
    {"path":"/room/b-2","parent":"/room","template":"bin","variants":{"size":{"value":"small","source":"bin.scene:5","layer":"template bin as /room/b-2"}},"world":{"position":[5,0,0],"orientation":[0,0,1,0]},"properties":{"position":{"value":[5,0,0],"source":"room.scene:6","layer":"scene room"},"mass":{"value":1,"source":"bin.scene:6","layer":"template bin (size = small) as /room/b-2"},"rotation":{"value":[0,0,180],"source":"room.scene:4","layer":"scene room"}}},
    {"path":"/room/b-2/lid","parent":"/room/b-2","world":{"position":[5,0,0],"orientation":[0,0,1,0]},"properties":{"color":{"value":"gray","source":"bin.scene:3","layer":"template bin as /room/b-2"}}},
    {"path":"/room/b-3","parent":"/room","template":"bin","variants":{"size":{"value":"small","source":"bin.scene:5","layer":"template bin as /room/b-3"}},"world":{"position":[0.3,0,1.5],"orientation":[0,0,1,0]},"properties":{"position":{"value":[0.3,0,1.5],"source":"room.scene:2","layer":"scene room"},"mass":{"value":1,"source":"bin.scene:6","layer":"template bin (size = small) as /room/b-3"},"rotation":{"value":[0,0,180],"source":"room.scene:4","layer":"scene room"}}},
    {"path":"/room/b-3/lid","parent":"/room/b-3","world":{"position":[0.3,0,1.5],"orientation":[0,0,1,0]},"properties":{"color":{"value":"gray","source":"bin.scene:3","layer":"template bin as /room/b-3"}}}
    ],
    "joints":[
    {"path":"/room/b-1/hinge","parent":"/room/b-1","from":"/room/b-1","to":"/room/b-1/lid","world":{"position":[0.1,0,1.5],"orientation":[0,0,1,0]},"properties":{}},
    {"path":"/room/b-2/hinge","parent":"/room/b-2","from":"/room/b-2","to":"/room/b-2/lid","world":{"position":[5,0,0],"orientation":[0,0,1,0]},"properties":{}},
    {"path":"/room/b-3/hinge","parent":"/room/b-3","from":"/room/b-3","to":"/room/b-3/lid","world":{"position":[0.3,0,1.5],"orientation":[0,0,1,0]},"properties":{}}
    ]}

    `
  with_tool(() => {
    write_file("bin.scene", bin.replace("object lid", "position = [9, 9, 9]\nobject lid"))
    expect run_on("build", text) == CommandResult { stdout: printed }
  })
}

test "a row of lamps hangs where each lamp's template and variant put it" with scenarios {
  lamp = `
    template lamp {
      position = [0, 0, 2]
      variant mount default wall {
        wall
        ceiling { position = [0, 0.5, 3] }
      }
    }
    `
  text = `
    scene room {
      use lamp as r count 4 step [1, 0, 0]
      select r-2.mount = ceiling
      r-4.position = [9, 0, 0]
      use lamp as low count 2 step [1, 0, 0] { position = [0, 0, 1] }
    }
    `
  printed = `
    {"scene":"room",
    "objects":[
    {"path":"/room","parent":null,"world":{"position":[0,0,0],"orientation":[0,0,0,1]},"properties":{}},
    {"path":"/room/r-1","parent":"/room","template":"lamp","variants":{"mount":{"value":"wall","source":"lamp.scene:3","layer":"template lamp as /room/r-1"}},"world":{"position":[0,0,2],"orientation":[0,0,0,1]},"properties":{"position":{"value":[0,0,2],"source":"room.scene:2","layer":"scene room"}}},
    {"path":"/room/r-2","parent":"/room","template":"lamp","variants":{"mount":{"value":"ceiling","source":"room.scene:3","layer":"scene room"}},"world":{"position":[1,0.5,3],"orientation":[0,0,0,1]},"properties":{"position":{"value":[1,0.5,3],"source":"room.scene:2","layer":"scene room"}}},
    {"path":"/room/r-3","parent":"/room","template":"lamp","variants":{"mount":{"value":"wall","source":"lamp.scene:3","layer":"template lamp as /room/r-3"}},"world":{"position":[2,0,2],"orientation":[0,0,0,1]},"properties":{"position":{"value":[2,0,2],"source":"room.scene:2","layer":"scene room"}}},
    {"path":"/room/r-4","parent":"/room","template":"lamp","variants":{"mount":{"value":"wall","source":"lamp.scene:3","layer":"template lamp as /room/r-4"}},"world":{"position":[9,0,0],"orientation":[0,0,0,1]},"properties":{"position":{"value":[9,0,0],"source":"room.scene:4","layer":"scene room"}}},
    {"path":"/room/low-1","parent":"/room","template":"lamp","variants":{"mount":{"value":"wall","source":"lamp.scene:3","layer":"template lamp as /room/low-1"}},"world":{"position":[0,0,1],"orientation":[0,0,0,1]},"properties":{"position":{"value":[0,0,1],"source":"room.scene:5","layer":"scene room"}}},
    {"path":"/room/low-2","parent":"/room","template":"lamp","variants":{"mount":{"value":"wall","source":"lamp.scene:3","layer":"template lamp as /room/low-2"}},"world":{"position":[1,0,1],"orientation":[0,0,0,1]},"properties":{"position":{"value":[1,0,1],"source":"room.scene:5","layer":"scene room"}}}
    ],
    "joints":[
    ]}

    `
  explained = `
    /room/r-2
      declared at room.scene:2

    position = [1, 0.5, 3]
      1. [0, 0, 2] from lamp.scene:2, in template lamp as /room/r-2
      2. [0, 0.5, 3] from lamp.scene:5, in template lamp (mount = ceiling) as /room/r-2, chosen at room.scene:3
      3. [1, 0.5, 3] from room.scene:2, in scene room

    world position [1, 0.5, 3], orientation [0, 0, 0, 1]
      /room/r-2.position = [1, 0.5, 3] from room.scene:2, in scene room

    `
  with_tool(() => {
    write_file("lamp.scene", lamp)
    write_file("room.scene", text)
    expect run_command("build lamp.scene room.scene") == CommandResult { stdout: printed }
    expect run_command("explain /room/r-2.position lamp.scene room.scene")
      == CommandResult { stdout: explained }
  })
}

test "a row that's too far away exits with 1, even if the copy is removed or unused"
    with scenarios {
  removed = `
    template beacon { position = [1e308, 0, 0] }
    scene room {
      use beacon as b count 2 step [1e308, 0, 0]
      remove b-2
    }
    `
  unused = `
    template bin {}
    scene room { use bin as b }
    scene other { use bin as far count 10000 step [0, 1e305, 0] }
    `
  (text, name) = each((removed, "b-2"), (unused, "far-1799"))
  with_tool(() => {
    write_file("room.scene", text)
    expect run_command("build room.scene --scene room") == CommandResult {
      exit_code: 1,
      stderr: "room.scene:3: `{name}` is too far away for a 64-bit float\n",
    }
  })
}

test "a plain statement makes an exception to a pattern" with scenarios {
  text = `
    template shelf {
      use bin as b count 3 step [1, 0, 0]
      b-2/lid.color = "blue"
      b-*/lid.color = "red"
    }
    scene room {
      use shelf as s
      **/**/lid.color = "green"
    }
    `
  printed = `
    /room/s/b-2/lid
      declared at bin.scene:2
      in template bin as /room/s/b-2, used at room.scene:2
      in template shelf as /room/s, used at room.scene:7

    color = "green"
      1. "gray" from bin.scene:2, in template bin as /room/s/b-2
      2. "red" from room.scene:4, in template shelf as /room/s
      3. "blue" from room.scene:3, in template shelf as /room/s
      4. "green" from room.scene:8, in scene room

    `
  with_tool(() => {
    expect run_on("explain /room/s/b-2/lid.color", text) == CommandResult { stdout: printed }
  })
}

test "patterns select, remove and set in one block" with scenarios {
  text = `
    scene room {
      object floor
      use bin as b count 3 step [1, 0, 0]
      select b-1.size = small
      select **.size = large
      remove **/lid
      remove b-*/*
      remove b-3
      *.mass = 7
    }
    `
  printed = `
    {"scene":"room",
    "objects":[
    {"path":"/room","parent":null,"world":{"position":[0,0,0],"orientation":[0,0,0,1]},"properties":{}},
    {"path":"/room/floor","parent":"/room","world":{"position":[0,0,0],"orientation":[0,0,0,1]},"properties":{}},
    {"path":"/room/b-1","parent":"/room","template":"bin","variants":{"size":{"value":"small","source":"room.scene:4","layer":"scene room"}},"world":{"position":[0,0,0],"orientation":[0,0,0,1]},"properties":{"mass":{"value":7,"source":"room.scene:9","layer":"scene room"},"position":{"value":[0,0,0],"source":"room.scene:3","layer":"scene room"}}},
    {"path":"/room/b-2","parent":"/room","template":"bin","variants":{"size":{"value":"large","source":"room.scene:5","layer":"scene room"}},"world":{"position":[1,0,0],"orientation":[0,0,0,1]},"properties":{"mass":{"value":7,"source":"room.scene:9","layer":"scene room"},"position":{"value":[1,0,0],"source":"room.scene:3","layer":"scene room"}}}
    ],
    "joints":[
    ]}

    `
  with_tool(() => {
    expect run_on("build", text) == CommandResult { stdout: printed }
  })
}

test "removing `b/**` takes `b` too, and removing `b/*` empties it" with scenarios {
  text = `
    template bin { object lid; joint hinge from . to lid }
    scene room {
      use bin as gone
      use bin as empty
      remove gone/**
      remove empty/*
    }
    `
  printed = `
    {"scene":"room",
    "objects":[
    {"path":"/room","parent":null,"world":{"position":[0,0,0],"orientation":[0,0,0,1]},"properties":{}},
    {"path":"/room/empty","parent":"/room","template":"bin","world":{"position":[0,0,0],"orientation":[0,0,0,1]},"properties":{}}
    ],
    "joints":[
    ]}

    `
  with_tool(() => {
    write_file("room.scene", text)
    expect run_command("build room.scene") == CommandResult { stdout: printed }
  })
}

test "a template's patterns miss what its user adds" with scenarios {
  text = `
    template shelf {
      use bin as own
      select *.size = large
      add **/lid.vents = 4
    }
    scene room {
      use shelf as s { use bin as extra }
    }
    `
  printed = `
    {"scene":"room",
    "objects":[
    {"path":"/room","parent":null,"world":{"position":[0,0,0],"orientation":[0,0,0,1]},"properties":{}},
    {"path":"/room/s","parent":"/room","template":"shelf","world":{"position":[0,0,0],"orientation":[0,0,0,1]},"properties":{}},
    {"path":"/room/s/own","parent":"/room/s","template":"bin","variants":{"size":{"value":"large","source":"room.scene:3","layer":"template shelf as /room/s"}},"world":{"position":[0,0,0],"orientation":[0,0,0,1]},"properties":{"mass":{"value":2,"source":"bin.scene:6","layer":"template bin (size = large) as /room/s/own"}}},
    {"path":"/room/s/own/lid","parent":"/room/s/own","world":{"position":[0,0,0],"orientation":[0,0,0,1]},"properties":{"color":{"value":"gray","source":"bin.scene:2","layer":"template bin as /room/s/own"},"vents":{"value":4,"source":"room.scene:4","layer":"template shelf as /room/s"}}},
    {"path":"/room/s/extra","parent":"/room/s","template":"bin","variants":{"size":{"value":"small","source":"bin.scene:4","layer":"template bin as /room/s/extra"}},"world":{"position":[0,0,0],"orientation":[0,0,0,1]},"properties":{"mass":{"value":1,"source":"bin.scene:5","layer":"template bin (size = small) as /room/s/extra"}}},
    {"path":"/room/s/extra/lid","parent":"/room/s/extra","world":{"position":[0,0,0],"orientation":[0,0,0,1]},"properties":{"color":{"value":"gray","source":"bin.scene:2","layer":"template bin as /room/s/extra"}}}
    ],
    "joints":[
    {"path":"/room/s/own/hinge","parent":"/room/s/own","from":"/room/s/own","to":"/room/s/own/lid","world":{"position":[0,0,0],"orientation":[0,0,0,1]},"properties":{}},
    {"path":"/room/s/extra/hinge","parent":"/room/s/extra","from":"/room/s/extra","to":"/room/s/extra/lid","world":{"position":[0,0,0],"orientation":[0,0,0,1]},"properties":{}}
    ]}

    `
  with_tool(() => {
    expect run_on("build", text) == CommandResult { stdout: printed }
  })
}

test "a mistake in a row or a pattern exits with 1" with scenarios {
  (body, message) = each(
    (
      "object b-2\nuse bin as b count 3 step [1, 0, 0]",
      "3: /room/b-2 is already declared at room.scene:2",
    ),
    ("use bin as b count 0 step [1, 0, 0]", "2: expected a count from 1 to 10000, but found `0`"),
    (
      "use bin as b count 2 step [1, 0, 0]\n**/lid.colour = \"red\"",
      "3: can't override `**/lid.colour`: the pattern matches nothing that has that property; "
        + "to make a new property, use `add`",
    ),
    (
      "use bin as a count 2 step [1, 0, 0]\nuse bin as b count 2 step [0, 1, 0]\n"
        + "a-*/lid.color = \"red\"\n**/a-2/*.color = \"blue\"",
      "5: this block's pattern at room.scene:4 already sets `color` of /room/a-2/lid",
    ),
  )
  with_tool(() => {
    expect run_on("build", "scene room \{\n{body}\n}\n")
      == CommandResult { exit_code: 1, stderr: "room.scene:{message}\n" }
  })
}
