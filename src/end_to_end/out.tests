// Which files `--out` may replace, and how.
import server/scenarios { CommandResult, check_all_or_nothing, read_file, run_command, write_file }
import /src/main { flat_room, refusal, room, with_tool }

test "--out is refused just if it ends in .scene, before the scenes are checked" with scenarios {
  with_tool(() => {
    write_file("broken", "scene")
    for name in ["new.scene", ".scene", "flat.json.scene"] {
      for input in ["room.scene", "broken", "nothing"] {
        expect run_command("build {input} -o {name}")
          == refusal("--out can't name a scene file: {name}")
        expect read_file(name) is none
      }
    }

    for name in ["room.scene.json", "scene", "room.scenes"] {
      expect run_command("build room.scene -o {name}") == CommandResult {}
      expect read_file(name) == flat_room
    }
  })
}

test "leaving out the output's name doesn't cost a scene file" with scenarios {
  with_tool(() => {
    write_file("day1.scene", `scene day1 { use bin as b }`)
    write_file("day2.scene", `scene day2 { use bin as c }`)
    expect run_command("build -o day1.scene day2.scene bin.scene")
      == refusal("--out can't name a scene file: day1.scene")
    expect run_command("explain /day1/b/lid.color bin.scene day1.scene") == CommandResult {
      stdout: `
        /day1/b/lid
          declared at bin.scene:2
          in template bin as /day1/b, used at day1.scene:1

        color = "gray"
          1. "gray" from bin.scene:2, in template bin as /day1/b

        `,
    }
  })
}

test "--out can't name an input, however it's spelled" with scenarios {
  with_tool(() => {
    expect run_command("build room.scene -o ./room.scene")
      == refusal("--out can't name a scene file: ./room.scene")
    expect read_file("room.scene") == room
    write_file("room.txt", room)
    expect run_command("build room.txt -o ./room.txt")
      == refusal("--out names one of the input files")
    expect read_file("room.txt") == room
  })
}

test "whatever fails, the output file is the old one or the new one" with scenarios {
  with_tool(() => {
    write_file("flat.json", "old")
    check_all_or_nothing("build room.scene -o flat.json")
  })
}
