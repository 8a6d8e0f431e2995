// These tests run the real main on a simulated machine. Here are the commands, their files and
// their exit codes. The tests in end_to_end/ share these helpers.
import server/scenarios { CommandResult, read_file, run_command, write_file }

pub const room = """
  scene room \{
    object floor \{ friction = 0.8 }
  }
  """

const origin = `{"position":[0,0,0],"orientation":[0,0,0,1]}`

pub const flat_room = """
  \{"scene":"room",
  "objects":[
  \{"path":"/room","parent":null,"world":{origin},"properties":\{}},
  \{"path":"/room/floor","parent":"/room","world":{origin},"properties":\{"friction":\{"value":0.8,"source":"room.scene:2","layer":"scene room"}}}
  ],
  "joints":[
  ]}

  """

pub const bin = `
  template bin {
    object lid { color = "gray" }
    joint hinge from . to lid
    variant size default small {
      small { mass = 1 }
      large { mass = 2 }
    }
  }
  `

pub fn with_tool(steps: fn()) {
  files = [
    ("room.scene", room),
    ("hall.scene", "scene hall \{}"),
    ("empty.scene", ""),
    ("bin.scene", bin),
  ]
  scenarios.run(main, autostart: false, files: files.map(x => (x.0, x.1.bytes)), steps)
}

// Runs a command on the bin and this text, which becomes room.scene.
pub fn run_on(command: Str, text: Str) -> CommandResult {
  write_file("room.scene", text)
  run_command("{command} bin.scene room.scene")
}

pub fn refusal(message: Str) -> CommandResult {
  CommandResult { exit_code: 2, stderr: "flatten: {message}\n" }
}

test "build prints the flat scene, or saves it" with scenarios {
  with_tool(() => {
    expect run_command("build room.scene") == CommandResult { stdout: flat_room }
    expect run_command("build room.scene -o flat.json") == CommandResult {}
    expect read_file("flat.json") == flat_room
  })
}

test "explain prints a property's history" with scenarios {
  with_tool(() => {
    expect run_command("explain /room/floor.friction room.scene") == CommandResult {
      stdout: `
        /room/floor
          declared at room.scene:2

        friction = 0.8
          1. 0.8 from room.scene:2, in scene room

        `,
    }

    expect run_command("explain /room/floor.mass room.scene")
      == refusal("/room/floor has no property or variant `mass`")
  })
}

test "the files share their templates, and can come in any order" with scenarios {
  with_tool(() => {
    write_file("a", `scene s { use shelf as x }`)
    write_file("b", `template shelf { use bin as y }`)
    write_file("c", `template bin { mass = 1 }`)
    first = run_command("build a b c")
    expect first.stdout.contains(`{"value":1,"source":"c:1","layer":"template bin as /s/x/y"}`)
    for files in ["a c b", "b a c", "b c a", "c a b", "c b a"] {
      expect run_command("build {files}") == first
    }
  })
}

test "one of several scenes has to be chosen" with scenarios {
  with_tool(() => {
    expect run_command("build hall.scene room.scene --scene room").stdout == flat_room
    expect run_command("build hall.scene room.scene")
      == refusal("choose a scene with --scene: hall, room")
    expect run_command("build room.scene -s hall") == refusal("there's no scene `hall`, only: room")
    expect run_command("build empty.scene") == refusal("these files have no scene")
  })
}

test "explain tells of the scene that's chosen" with scenarios {
  with_tool(() => {
    expect run_command("explain /room/floor.friction hall.scene room.scene -s room").stdout
      .contains("friction = 0.8")
    expect run_command("explain /room/floor hall.scene room.scene -s hall")
      == refusal("there's no /room/floor; every path starts with /hall")
  })
}

test "a mistake exits with 1, and leaves the last good output alone" with scenarios {
  with_tool(() => {
    write_file("flat.json", "good")
    write_file("twice.scene", "scene s \{\nobject a\nobject a }")
    expect run_command("build twice.scene -o flat.json") == CommandResult {
      exit_code: 1,
      stderr: "twice.scene:3: /s/a is already declared at twice.scene:2\n",
    }

    expect read_file("flat.json") == "good"
    expect run_command("build room.scene room.scene") == CommandResult {
      exit_code: 1,
      stderr: "room.scene:1: `room` is already defined at room.scene:1\n",
    }
  })
}

test "a joint's mistake, which is found last, still stops all output" with scenarios {
  with_tool(() => {
    write_file("loose", `scene s { object a; joint j from a to b }`)
    expect run_command(each("build loose", "build loose -o flat.json", "explain /s/a loose"))
      == CommandResult {
        exit_code: 1,
        stderr: "loose:1: joint /s/j is missing a part: there's no /s/b\n",
      }

    expect read_file("flat.json") is none
  })
}

test "a wrong command line exits with 2" with scenarios {
  with_tool(() => {
    outcome = run_command(
      each(
        "",
        "build",
        "explain /room",
        "build room.scene --loud",
        "build room.scene --only",
        "explain /room room.scene --only /room",
      )
    )
    expect outcome.exit_code == 2 and outcome.stdout == ""
  })
}

test "a file that can't be read exits with 2" with scenarios {
  with_tool(() => {
    expect run_command("build nothing") == refusal("nothing: no such file or folder")
  })
}

test "each command says how paths start just if the missing one starts otherwise" with scenarios {
  with_tool(() => {
    expect run_command("explain /roomy/floor room.scene")
      == refusal("there's no /roomy/floor; every path starts with /room")
    for start in ["/room", "room", "/roomy", "/roo", "/Room", "//room", "/hall/room", ""] {
      hint = if start == "/room" { "" } else { "; every path starts with /room" }
      for rest in ["/", "/nope", "/floor/", "/floor/nope", "/*"] {
        path = start + rest
        expect run_command("explain {path} room.scene") == refusal("there's no {path}{hint}")
        expect run_command("explain {path}.mass room.scene") == refusal("there's no {path}{hint}")
        expect run_command("build room.scene --only {path}")
          == refusal("--only `{path}` names nothing{hint}")
      }
    }
  })
}
