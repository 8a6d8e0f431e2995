// These tests run the real main on a simulated machine.
import server/scenarios { CommandResult, check_all_or_nothing, read_file, run_command, write_file }

const room = """
  scene room \{
    object floor \{ friction = 0.8 }
  }
  """

const origin = `{"position":[0,0,0],"orientation":[0,0,0,1]}`

const flat_room = """
  \{"scene":"room",
  "objects":[
  \{"path":"/room","parent":null,"world":{origin},"properties":\{}},
  \{"path":"/room/floor","parent":"/room","world":{origin},"properties":\{"friction":\{"value":0.8,"source":"room.scene:2","layer":"scene room"}}}
  ],
  "joints":[
  ]}

  """

const bin = `
  template bin {
    object lid { color = "gray" }
    joint hinge from . to lid
    variant size default small {
      small { mass = 1 }
      large { mass = 2 }
    }
  }
  `

fn with_tool(steps: fn()) {
  files = [
    ("room.scene", room),
    ("hall.scene", "scene hall \{}"),
    ("empty.scene", ""),
    ("bin.scene", bin),
  ]
  scenarios.run(main, autostart: false, files: files.map(x => (x.0, x.1.bytes)), steps)
}

// Runs a command on the bin and this text, which becomes room.scene.
fn run_on(command: Str, text: Str) -> CommandResult {
  write_file("room.scene", text)
  run_command("{command} bin.scene room.scene")
}

fn refusal(message: Str) -> CommandResult {
  CommandResult { exit_code: 2, stderr: "flatten: {message}\n" }
}

test "build prints the flat scene, or saves it" with scenarios {
  with_tool(() => {
    expect run_command("build room.scene") == CommandResult { stdout: flat_room }
    expect run_command("build room.scene -o flat.json") == CommandResult {}
    expect read_file("flat.json") == flat_room
  })
}

test "explain prints a property's history" with scenarios {
  with_tool(() => {
    expect run_command("explain /room/floor.friction room.scene") == CommandResult {
      stdout: `
        /room/floor
          declared at room.scene:2

        friction = 0.8
          1. 0.8 from room.scene:2, in scene room

        `,
    }

    expect run_command("explain /room/floor.mass room.scene")
      == refusal("/room/floor has no property or variant `mass`")
  })
}

test "one of several scenes has to be chosen" with scenarios {
  with_tool(() => {
    expect run_command("build hall.scene room.scene --scene room").stdout == flat_room
    expect run_command("build hall.scene room.scene")
      == refusal("choose a scene with --scene: hall, room")
    expect run_command("build room.scene -s hall") == refusal("there's no scene `hall`, only: room")
    expect run_command("build empty.scene") == refusal("these files have no scene")
  })
}

test "explain tells of the scene that's chosen" with scenarios {
  with_tool(() => {
    expect run_command("explain /room/floor.friction hall.scene room.scene -s room").stdout
      .contains("friction = 0.8")
    expect run_command("explain /room/floor hall.scene room.scene -s hall")
      == refusal("there's no /room/floor; every path starts with /hall")
  })
}

test "the files share their templates, and can come in any order" with scenarios {
  with_tool(() => {
    write_file("a", `scene s { use shelf as x }`)
    write_file("b", `template shelf { use bin as y }`)
    write_file("c", `template bin { mass = 1 }`)
    first = run_command("build a b c")
    expect first.stdout.contains(`{"value":1,"source":"c:1","layer":"template bin as /s/x/y"}`)
    for files in ["a c b", "b a c", "b c a", "c a b", "c b a"] {
      expect run_command("build {files}") == first
    }
  })
}

test "a joint's mistake, which is found last, still stops all output" with scenarios {
  with_tool(() => {
    write_file("loose", `scene s { object a; joint j from a to b }`)
    expect run_command(each("build loose", "build loose -o flat.json", "explain /s/a loose"))
      == CommandResult {
        exit_code: 1,
        stderr: "loose:1: joint /s/j is missing a part: there's no /s/b\n",
      }

    expect read_file("flat.json") is none
  })
}

test "a wrong command line exits with 2" with scenarios {
  with_tool(() => {
    outcome = run_command(
      each(
        "",
        "build",
        "explain /room",
        "build room.scene --loud",
        "build room.scene --only",
        "explain /room room.scene --only /room",
      )
    )
    expect outcome.exit_code == 2 and outcome.stdout == ""
  })
}

test "a mistake exits with 1, and leaves the last good output alone" with scenarios {
  with_tool(() => {
    write_file("flat.json", "good")
    write_file("twice.scene", "scene s \{\nobject a\nobject a }")
    expect run_command("build twice.scene -o flat.json") == CommandResult {
      exit_code: 1,
      stderr: "twice.scene:3: /s/a is already declared at twice.scene:2\n",
    }

    expect read_file("flat.json") == "good"
    expect run_command("build room.scene room.scene") == CommandResult {
      exit_code: 1,
      stderr: "room.scene:1: `room` is already defined at room.scene:1\n",
    }
  })
}

test "a file that can't be used exits with 2" with scenarios {
  with_tool(() => {
    expect run_command("build nothing") == refusal("nothing: no such file or folder")
    expect run_command("build room.scene -o ./room.scene")
      == refusal("--out can't name a scene file: ./room.scene")
    expect read_file("room.scene") == room
    write_file("room.txt", room)
    expect run_command("build room.txt -o ./room.txt")
      == refusal("--out names one of the input files")
    expect read_file("room.txt") == room
  })
}

test "whatever fails, the output file is the old one or the new one" with scenarios {
  with_tool(() => {
    write_file("flat.json", "old")
    check_all_or_nothing("build room.scene -o flat.json")
  })
}

test "a row's copies are placed a step apart" with scenarios {
  text = `
    scene room {
      use bin as b count 3 step [0.1, 0, 0] {
        position = [0.1, 0, 1.50]
        rotation = [0, 0, 180]
      }
      b-2.position = [5, 0, 0]
    }
    `
  printed = `
    {"scene":"room",
    "objects":[
    {"path":"/room","parent":null,"world":{"position":[0,0,0],"orientation":[0,0,0,1]},"properties":{}},
    {"path":"/room/b-1","parent":"/room","template":"bin","variants":{"size":{"value":"small","source":"bin.scene:5","layer":"template bin as /room/b-1"}},"world":{"position":[0.1,0,1.5],"orientation":[0,0,1,0]},"properties":{"position":{"value":[0.1,0,1.5],"source":"room.scene:2","layer":"scene room"},"mass":{"value":1,"source":"bin.scene:6","layer":"template bin (size = small) as /room/b-1"},"rotation":{"value":[0,0,180],"source":"room.scene:4","layer":"scene room"}}},
    {"path":"/room/b-1/lid","parent":"/room/b-1","world":{"position":[0.1,0,1.5],"orientation":[0,0,1,0]},"properties":{"color":{"value":"gray","source":"bin.scene:3","layer":"template bin as /room/b-1"}}},
    {"path":"/room/b-2","parent":"/room","template":"bin","variants":{"size":{"value":"small","source":"bin.scene:5","layer":"template bin as /room/b-2"}},"world":{"position":[5,0,0],"orientation":[0,0,1,0]},"properties":{"position":{"value":[5,0,0],"source":"room.scene:6","layer":"scene room"},"mass":{"value":1,"source":"bin.scene:6","layer":"template bin (size = small) as /room/b-2"},"rotation":{"value":[0,0,180],"source":"room.scene:4","layer":"scene room"}}},
    {"path":"/room/b-2/lid","parent":"/room/b-2","world":{"position":[5,0,0],"orientation":[0,0,1,0]},"properties":{"color":{"value":"gray","source":"bin.scene:3","layer":"template bin as /room/b-2"}}},
    {"path":"/room/b-3","parent":"/room","template":"bin","variants":{"size":{"value":"small","source":"bin.scene:5","layer":"template bin as /room/b-3"}},"world":{"position":[0.3,0,1.5],"orientation":[0,0,1,0]},"properties":{"position":{"value":[0.3,0,1.5],"source":"room.scene:2","layer":"scene room"},"mass":{"value":1,"source":"bin.scene:6","layer":"template bin (size = small) as /room/b-3"},"rotation":{"value":[0,0,180],"source":"room.scene:4","layer":"scene room"}}},
    {"path":"/room/b-3/lid","parent":"/room/b-3","world":{"position":[0.3,0,1.5],"orientation":[0,0,1,0]},"properties":{"color":{"value":"gray","source":"bin.scene:3","layer":"template bin as /room/b-3"}}}
    ],
    "joints":[
    {"path":"/room/b-1/hinge","parent":"/room/b-1","from":"/room/b-1","to":"/room/b-1/lid","world":{"position":[0.1,0,1.5],"orientation":[0,0,1,0]},"properties":{}},
    {"path":"/room/b-2/hinge","parent":"/room/b-2","from":"/room/b-2","to":"/room/b-2/lid","world":{"position":[5,0,0],"orientation":[0,0,1,0]},"properties":{}},
    {"path":"/room/b-3/hinge","parent":"/room/b-3","from":"/room/b-3","to":"/room/b-3/lid","world":{"position":[0.3,0,1.5],"orientation":[0,0,1,0]},"properties":{}}
    ]}

    `
  with_tool(() => {
    write_file("bin.scene", bin.replace("object lid", "position = [9, 9, 9]\nobject lid"))
    expect run_on("build", text) == CommandResult { stdout: printed }
  })
}

test "a plain statement makes an exception to a pattern" with scenarios {
  text = `
    template shelf {
      use bin as b count 3 step [1, 0, 0]
      b-2/lid.color = "blue"
      b-*/lid.color = "red"
    }
    scene room {
      use shelf as s
      **/**/lid.color = "green"
    }
    `
  printed = `
    /room/s/b-2/lid
      declared at bin.scene:2
      in template bin as /room/s/b-2, used at room.scene:2
      in template shelf as /room/s, used at room.scene:7

    color = "green"
      1. "gray" from bin.scene:2, in template bin as /room/s/b-2
      2. "red" from room.scene:4, in template shelf as /room/s
      3. "blue" from room.scene:3, in template shelf as /room/s
      4. "green" from room.scene:8, in scene room

    `
  with_tool(() => {
    expect run_on("explain /room/s/b-2/lid.color", text) == CommandResult { stdout: printed }
  })
}

test "patterns select, remove and set in one block" with scenarios {
  text = `
    scene room {
      object floor
      use bin as b count 3 step [1, 0, 0]
      select b-1.size = small
      select **.size = large
      remove **/lid
      remove b-*/*
      remove b-3
      *.mass = 7
    }
    `
  printed = `
    {"scene":"room",
    "objects":[
    {"path":"/room","parent":null,"world":{"position":[0,0,0],"orientation":[0,0,0,1]},"properties":{}},
    {"path":"/room/floor","parent":"/room","world":{"position":[0,0,0],"orientation":[0,0,0,1]},"properties":{}},
    {"path":"/room/b-1","parent":"/room","template":"bin","variants":{"size":{"value":"small","source":"room.scene:4","layer":"scene room"}},"world":{"position":[0,0,0],"orientation":[0,0,0,1]},"properties":{"mass":{"value":7,"source":"room.scene:9","layer":"scene room"},"position":{"value":[0,0,0],"source":"room.scene:3","layer":"scene room"}}},
    {"path":"/room/b-2","parent":"/room","template":"bin","variants":{"size":{"value":"large","source":"room.scene:5","layer":"scene room"}},"world":{"position":[1,0,0],"orientation":[0,0,0,1]},"properties":{"mass":{"value":7,"source":"room.scene:9","layer":"scene room"},"position":{"value":[1,0,0],"source":"room.scene:3","layer":"scene room"}}}
    ],
    "joints":[
    ]}

    `
  with_tool(() => {
    expect run_on("build", text) == CommandResult { stdout: printed }
  })
}

test "a template's patterns miss what its user adds" with scenarios {
  text = `
    template shelf {
      use bin as own
      select *.size = large
      add **/lid.vents = 4
    }
    scene room {
      use shelf as s { use bin as extra }
    }
    `
  printed = `
    {"scene":"room",
    "objects":[
    {"path":"/room","parent":null,"world":{"position":[0,0,0],"orientation":[0,0,0,1]},"properties":{}},
    {"path":"/room/s","parent":"/room","template":"shelf","world":{"position":[0,0,0],"orientation":[0,0,0,1]},"properties":{}},
    {"path":"/room/s/own","parent":"/room/s","template":"bin","variants":{"size":{"value":"large","source":"room.scene:3","layer":"template shelf as /room/s"}},"world":{"position":[0,0,0],"orientation":[0,0,0,1]},"properties":{"mass":{"value":2,"source":"bin.scene:6","layer":"template bin (size = large) as /room/s/own"}}},
    {"path":"/room/s/own/lid","parent":"/room/s/own","world":{"position":[0,0,0],"orientation":[0,0,0,1]},"properties":{"color":{"value":"gray","source":"bin.scene:2","layer":"template bin as /room/s/own"},"vents":{"value":4,"source":"room.scene:4","layer":"template shelf as /room/s"}}},
    {"path":"/room/s/extra","parent":"/room/s","template":"bin","variants":{"size":{"value":"small","source":"bin.scene:4","layer":"template bin as /room/s/extra"}},"world":{"position":[0,0,0],"orientation":[0,0,0,1]},"properties":{"mass":{"value":1,"source":"bin.scene:5","layer":"template bin (size = small) as /room/s/extra"}}},
    {"path":"/room/s/extra/lid","parent":"/room/s/extra","world":{"position":[0,0,0],"orientation":[0,0,0,1]},"properties":{"color":{"value":"gray","source":"bin.scene:2","layer":"template bin as /room/s/extra"}}}
    ],
    "joints":[
    {"path":"/room/s/own/hinge","parent":"/room/s/own","from":"/room/s/own","to":"/room/s/own/lid","world":{"position":[0,0,0],"orientation":[0,0,0,1]},"properties":{}},
    {"path":"/room/s/extra/hinge","parent":"/room/s/extra","from":"/room/s/extra","to":"/room/s/extra/lid","world":{"position":[0,0,0],"orientation":[0,0,0,1]},"properties":{}}
    ]}

    `
  with_tool(() => {
    expect run_on("build", text) == CommandResult { stdout: printed }
  })
}

test "a mistake in a row or a pattern exits with 1" with scenarios {
  (body, message) = each(
    (
      "object b-2\nuse bin as b count 3 step [1, 0, 0]",
      "3: /room/b-2 is already declared at room.scene:2",
    ),
    ("use bin as b count 0 step [1, 0, 0]", "2: expected a count from 1 to 10000, but found `0`"),
    (
      "use bin as b count 2 step [1, 0, 0]\n**/lid.colour = \"red\"",
      "3: can't override `**/lid.colour`: the pattern matches nothing that has that property; "
        + "to make a new property, use `add`",
    ),
    (
      "use bin as a count 2 step [1, 0, 0]\nuse bin as b count 2 step [0, 1, 0]\n"
        + "a-*/lid.color = \"red\"\n**/a-2/*.color = \"blue\"",
      "5: this block's pattern at room.scene:4 already sets `color` of /room/a-2/lid",
    ),
  )
  with_tool(() => {
    expect run_on("build", "scene room \{\n{body}\n}\n")
      == CommandResult { exit_code: 1, stderr: "room.scene:{message}\n" }
  })
}

const racked_room = `
  scene room {
    object floor
    object rack {
      position = [5, 0, 0]
      rotation = [0, 0, 180]
      use bin as b count 10 step [1, 0, 0]
      joint strap from b-2 to b-3
      remove b-4
    }
    joint anchor from floor to rack
    joint bolt from . to rack/b-1
    **/lid.color = "red"
  }
  `

const two_scenes = `
  scene room {
    object floor
    use bin as b
    joint anchor from floor to b
  }
  scene hall {
    object door { position = [0, 2, 0] }
    use bin as b
  }
  `

test "--only prints or saves an object, what's in and around it, and its joints" with scenarios {
  printed = `
    {"scene":"room",
    "objects":[
    {"path":"/room","parent":null,"world":{"position":[0,0,0],"orientation":[0,0,0,1]},"properties":{}},
    {"path":"/room/rack","parent":"/room","world":{"position":[5,0,0],"orientation":[0,0,1,0]},"properties":{"position":{"value":[5,0,0],"source":"room.scene:4","layer":"scene room"},"rotation":{"value":[0,0,180],"source":"room.scene:5","layer":"scene room"}}},
    {"path":"/room/rack/b-1","parent":"/room/rack","template":"bin","variants":{"size":{"value":"small","source":"bin.scene:4","layer":"template bin as /room/rack/b-1"}},"world":{"position":[5,0,0],"orientation":[0,0,1,0]},"properties":{"mass":{"value":1,"source":"bin.scene:5","layer":"template bin (size = small) as /room/rack/b-1"},"position":{"value":[0,0,0],"source":"room.scene:6","layer":"scene room"}}},
    {"path":"/room/rack/b-1/lid","parent":"/room/rack/b-1","world":{"position":[5,0,0],"orientation":[0,0,1,0]},"properties":{"color":{"value":"red","source":"room.scene:12","layer":"scene room"}}}
    ],
    "joints":[
    {"path":"/room/rack/b-1/hinge","parent":"/room/rack/b-1","from":"/room/rack/b-1","to":"/room/rack/b-1/lid","world":{"position":[5,0,0],"orientation":[0,0,1,0]},"properties":{}},
    {"path":"/room/bolt","parent":"/room","from":"/room","to":"/room/rack/b-1","world":{"position":[0,0,0],"orientation":[0,0,0,1]},"properties":{}}
    ]}

    `
  with_tool(() => {
    expect run_on("build --only /room/rack/b-1", racked_room) == CommandResult { stdout: printed }
    expect run_on("build --only /room/rack/b-1 -o flat.json", racked_room) == CommandResult {}
    expect read_file("flat.json") == printed
  })
}

test "--only can be repeated, and its parts can overlap" with scenarios {
  options =
    "--only /room/rack/b-3 --only /room/rack/b-2/lid --only /room/rack/b-2 --only /room/rack/b-3"
  printed = `
    {"scene":"room",
    "objects":[
    {"path":"/room","parent":null,"world":{"position":[0,0,0],"orientation":[0,0,0,1]},"properties":{}},
    {"path":"/room/rack","parent":"/room","world":{"position":[5,0,0],"orientation":[0,0,1,0]},"properties":{"position":{"value":[5,0,0],"source":"room.scene:4","layer":"scene room"},"rotation":{"value":[0,0,180],"source":"room.scene:5","layer":"scene room"}}},
    {"path":"/room/rack/b-2","parent":"/room/rack","template":"bin","variants":{"size":{"value":"small","source":"bin.scene:4","layer":"template bin as /room/rack/b-2"}},"world":{"position":[4,0,0],"orientation":[0,0,1,0]},"properties":{"mass":{"value":1,"source":"bin.scene:5","layer":"template bin (size = small) as /room/rack/b-2"},"position":{"value":[1,0,0],"source":"room.scene:6","layer":"scene room"}}},
    {"path":"/room/rack/b-2/lid","parent":"/room/rack/b-2","world":{"position":[4,0,0],"orientation":[0,0,1,0]},"properties":{"color":{"value":"red","source":"room.scene:12","layer":"scene room"}}},
    {"path":"/room/rack/b-3","parent":"/room/rack","template":"bin","variants":{"size":{"value":"small","source":"bin.scene:4","layer":"template bin as /room/rack/b-3"}},"world":{"position":[3,0,0],"orientation":[0,0,1,0]},"properties":{"mass":{"value":1,"source":"bin.scene:5","layer":"template bin (size = small) as /room/rack/b-3"},"position":{"value":[2,0,0],"source":"room.scene:6","layer":"scene room"}}},
    {"path":"/room/rack/b-3/lid","parent":"/room/rack/b-3","world":{"position":[3,0,0],"orientation":[0,0,1,0]},"properties":{"color":{"value":"red","source":"room.scene:12","layer":"scene room"}}}
    ],
    "joints":[
    {"path":"/room/rack/b-2/hinge","parent":"/room/rack/b-2","from":"/room/rack/b-2","to":"/room/rack/b-2/lid","world":{"position":[4,0,0],"orientation":[0,0,1,0]},"properties":{}},
    {"path":"/room/rack/b-3/hinge","parent":"/room/rack/b-3","from":"/room/rack/b-3","to":"/room/rack/b-3/lid","world":{"position":[3,0,0],"orientation":[0,0,1,0]},"properties":{}},
    {"path":"/room/rack/strap","parent":"/room/rack","from":"/room/rack/b-2","to":"/room/rack/b-3","world":{"position":[5,0,0],"orientation":[0,0,1,0]},"properties":{}}
    ]}

    `
  with_tool(() => {
    expect run_on("build {options}", racked_room) == CommandResult { stdout: printed }
  })
}

test "--only is about the scene that's chosen, and can name all of it" with scenarios {
  door = `
    {"scene":"hall",
    "objects":[
    {"path":"/hall","parent":null,"world":{"position":[0,0,0],"orientation":[0,0,0,1]},"properties":{}},
    {"path":"/hall/door","parent":"/hall","world":{"position":[0,2,0],"orientation":[0,0,0,1]},"properties":{"position":{"value":[0,2,0],"source":"room.scene:7","layer":"scene hall"}}}
    ],
    "joints":[
    ]}

    `
  whole = `
    {"scene":"room",
    "objects":[
    {"path":"/room","parent":null,"world":{"position":[0,0,0],"orientation":[0,0,0,1]},"properties":{}},
    {"path":"/room/floor","parent":"/room","world":{"position":[0,0,0],"orientation":[0,0,0,1]},"properties":{}},
    {"path":"/room/b","parent":"/room","template":"bin","variants":{"size":{"value":"small","source":"bin.scene:4","layer":"template bin as /room/b"}},"world":{"position":[0,0,0],"orientation":[0,0,0,1]},"properties":{"mass":{"value":1,"source":"bin.scene:5","layer":"template bin (size = small) as /room/b"}}},
    {"path":"/room/b/lid","parent":"/room/b","world":{"position":[0,0,0],"orientation":[0,0,0,1]},"properties":{"color":{"value":"gray","source":"bin.scene:2","layer":"template bin as /room/b"}}}
    ],
    "joints":[
    {"path":"/room/b/hinge","parent":"/room/b","from":"/room/b","to":"/room/b/lid","world":{"position":[0,0,0],"orientation":[0,0,0,1]},"properties":{}},
    {"path":"/room/anchor","parent":"/room","from":"/room/floor","to":"/room/b","world":{"position":[0,0,0],"orientation":[0,0,0,1]},"properties":{}}
    ]}

    `
  with_tool(() => {
    expect run_on("build --scene hall --only /hall/door", two_scenes)
      == CommandResult { stdout: door }
    expect run_on("build --scene room --only /room", two_scenes) == CommandResult { stdout: whole }
    expect run_on("build --scene room", two_scenes) == CommandResult { stdout: whole }
    expect run_on("build --scene room --only /hall/door", two_scenes)
      == refusal("--only `/hall/door` names nothing; every path starts with /room")
  })
}

test "--only with no object's path exits with 2, and writes nothing" with scenarios {
  (options, message) = each(
    ("--only /room/rack/b-1 --only /room/rack/b-11", "`/room/rack/b-11` names nothing"),
    (
      "--only /room/rack/b-4/lid",
      "`/room/rack/b-4/lid` names something that was removed at room.scene:8",
    ),
    ("--only /room/anchor", "`/room/anchor` names a joint, and not an object"),
  )
  with_tool(() => {
    write_file("flat.json", "good")
    expect run_on("build {options}", racked_room) == refusal("--only {message}")
    expect run_on("build {options} -o flat.json", racked_room) == refusal("--only {message}")
    expect read_file("flat.json") == "good"
  })
}

test "--only reports a mistake anywhere in the scene first" with scenarios {
  text = `
    scene room {
      use bin as a
      use bin as b { remove lid }
    }
    `
  with_tool(() => {
    expect run_on("build --only {each("/room/a", "/nothing")}", text) == CommandResult {
      exit_code: 1,
      stderr: "bin.scene:3: joint /room/b/hinge is missing a part: "
        + "/room/b/lid is removed at room.scene:3\n"
        + "  in template bin as /room/b, used at room.scene:3\n",
    }
  })
}

test "forgetting a child's braces is a mistake" with scenarios {
  (body, line) = each(
    ("object floor; use bin as b position = [5, 0, 0]", 2),
    ("object floor\nuse bin as b position = [5, 0, 0]", 3),
    ("use bin as b count = 3 step = [1, 0, 0]", 2),
    ("object floor\nuse bin as b\njoint bolt from floor\n  to b type = \"fixed\"", 5),
  )
  with_tool(() => {
    outcome = run_on("build", "scene room \{\n{body}\n}\n")
    expect outcome.exit_code == 1 and outcome.stdout == ""
    expect outcome.stderr.starts_with("room.scene:{line}: ") and outcome.stderr.contains("braces")
  })
}

test "a semicolon or a new line ends a child, though its block can still follow" with scenarios {
  text = `
    scene room {
      object floor; friction = 1
      object wall  # No block.
      lit = true
      object post
      { position = [1, 0, 0]; object cap }
    }
    `
  printed = `
    {"scene":"room",
    "objects":[
    {"path":"/room","parent":null,"world":{"position":[0,0,0],"orientation":[0,0,0,1]},"properties":{"friction":{"value":1,"source":"room.scene:2","layer":"scene room"},"lit":{"value":true,"source":"room.scene:4","layer":"scene room"}}},
    {"path":"/room/floor","parent":"/room","world":{"position":[0,0,0],"orientation":[0,0,0,1]},"properties":{}},
    {"path":"/room/wall","parent":"/room","world":{"position":[0,0,0],"orientation":[0,0,0,1]},"properties":{}},
    {"path":"/room/post","parent":"/room","world":{"position":[1,0,0],"orientation":[0,0,0,1]},"properties":{"position":{"value":[1,0,0],"source":"room.scene:6","layer":"scene room"}}},
    {"path":"/room/post/cap","parent":"/room/post","world":{"position":[1,0,0],"orientation":[0,0,0,1]},"properties":{}}
    ],
    "joints":[
    ]}

    `
  with_tool(() => {
    expect run_on("build", text) == CommandResult { stdout: printed }
  })
}

test "leaving out the output's name doesn't cost a scene file" with scenarios {
  with_tool(() => {
    write_file("day1.scene", `scene day1 { use bin as b }`)
    write_file("day2.scene", `scene day2 { use bin as c }`)
    expect run_command("build -o day1.scene day2.scene bin.scene")
      == refusal("--out can't name a scene file: day1.scene")
    expect run_command("explain /day1/b/lid.color bin.scene day1.scene") == CommandResult {
      stdout: `
        /day1/b/lid
          declared at bin.scene:2
          in template bin as /day1/b, used at day1.scene:1

        color = "gray"
          1. "gray" from bin.scene:2, in template bin as /day1/b

        `,
    }
  })
}

test "--out is refused just if it ends in .scene, before the scenes are checked" with scenarios {
  with_tool(() => {
    write_file("broken", "scene")
    for name in ["new.scene", ".scene", "flat.json.scene"] {
      for input in ["room.scene", "broken", "nothing"] {
        expect run_command("build {input} -o {name}")
          == refusal("--out can't name a scene file: {name}")
        expect read_file(name) is none
      }
    }

    for name in ["room.scene.json", "scene", "room.scenes"] {
      expect run_command("build room.scene -o {name}") == CommandResult {}
      expect read_file(name) == flat_room
    }
  })
}

test "each command says how paths start just if the missing one starts otherwise" with scenarios {
  with_tool(() => {
    for start in ["/room", "room", "/roomy", "/roo", "/Room", "//room", "/hall/room", ""] {
      hint = if start == "/room" { "" } else { "; every path starts with /room" }
      for rest in ["/", "/nope", "/floor/", "/floor/nope", "/*"] {
        path = start + rest
        expect run_command("explain {path} room.scene") == refusal("there's no {path}{hint}")
        expect run_command("explain {path}.mass room.scene") == refusal("there's no {path}{hint}")
        expect run_command("build room.scene --only {path}")
          == refusal("--only `{path}` names nothing{hint}")
      }
    }
  })
}

test "a row of lamps hangs where each lamp's template and variant put it" with scenarios {
  lamp = `
    template lamp {
      position = [0, 0, 2]
      variant mount default wall {
        wall
        ceiling { position = [0, 0.5, 3] }
      }
    }
    `
  text = `
    scene room {
      use lamp as r count 4 step [1, 0, 0]
      select r-2.mount = ceiling
      r-4.position = [9, 0, 0]
      use lamp as low count 2 step [1, 0, 0] { position = [0, 0, 1] }
    }
    `
  printed = `
    {"scene":"room",
    "objects":[
    {"path":"/room","parent":null,"world":{"position":[0,0,0],"orientation":[0,0,0,1]},"properties":{}},
    {"path":"/room/r-1","parent":"/room","template":"lamp","variants":{"mount":{"value":"wall","source":"lamp.scene:3","layer":"template lamp as /room/r-1"}},"world":{"position":[0,0,2],"orientation":[0,0,0,1]},"properties":{"position":{"value":[0,0,2],"source":"room.scene:2","layer":"scene room"}}},
    {"path":"/room/r-2","parent":"/room","template":"lamp","variants":{"mount":{"value":"ceiling","source":"room.scene:3","layer":"scene room"}},"world":{"position":[1,0.5,3],"orientation":[0,0,0,1]},"properties":{"position":{"value":[1,0.5,3],"source":"room.scene:2","layer":"scene room"}}},
    {"path":"/room/r-3","parent":"/room","template":"lamp","variants":{"mount":{"value":"wall","source":"lamp.scene:3","layer":"template lamp as /room/r-3"}},"world":{"position":[2,0,2],"orientation":[0,0,0,1]},"properties":{"position":{"value":[2,0,2],"source":"room.scene:2","layer":"scene room"}}},
    {"path":"/room/r-4","parent":"/room","template":"lamp","variants":{"mount":{"value":"wall","source":"lamp.scene:3","layer":"template lamp as /room/r-4"}},"world":{"position":[9,0,0],"orientation":[0,0,0,1]},"properties":{"position":{"value":[9,0,0],"source":"room.scene:4","layer":"scene room"}}},
    {"path":"/room/low-1","parent":"/room","template":"lamp","variants":{"mount":{"value":"wall","source":"lamp.scene:3","layer":"template lamp as /room/low-1"}},"world":{"position":[0,0,1],"orientation":[0,0,0,1]},"properties":{"position":{"value":[0,0,1],"source":"room.scene:5","layer":"scene room"}}},
    {"path":"/room/low-2","parent":"/room","template":"lamp","variants":{"mount":{"value":"wall","source":"lamp.scene:3","layer":"template lamp as /room/low-2"}},"world":{"position":[1,0,1],"orientation":[0,0,0,1]},"properties":{"position":{"value":[1,0,1],"source":"room.scene:5","layer":"scene room"}}}
    ],
    "joints":[
    ]}

    `
  explained = `
    /room/r-2
      declared at room.scene:2

    position = [1, 0.5, 3]
      1. [0, 0, 2] from lamp.scene:2, in template lamp as /room/r-2
      2. [0, 0.5, 3] from lamp.scene:5, in template lamp (mount = ceiling) as /room/r-2, chosen at room.scene:3
      3. [1, 0.5, 3] from room.scene:2, in scene room

    world position [1, 0.5, 3], orientation [0, 0, 0, 1]
      /room/r-2.position = [1, 0.5, 3] from room.scene:2, in scene room

    `
  with_tool(() => {
    write_file("lamp.scene", lamp)
    write_file("room.scene", text)
    expect run_command("build lamp.scene room.scene") == CommandResult { stdout: printed }
    expect run_command("explain /room/r-2.position lamp.scene room.scene")
      == CommandResult { stdout: explained }
  })
}
