// What `--only` prints, and what it refuses.
import server/scenarios { CommandResult, read_file, run_command, write_file }
import /src/main { refusal, run_on, with_tool }

const racked_room = `
  scene room {
    object floor
    object rack {
      position = [5, 0, 0]
      rotation = [0, 0, 180]
      use bin as b count 10 step [1, 0, 0]
      joint strap from b-2 to b-3
      remove b-4
    }
    joint anchor from floor to rack
    joint bolt from . to rack/b-1
    **/lid.color = "red"
  }
  `

const two_scenes = `
  scene room {
    object floor
    use bin as b
    joint anchor from floor to b
  }
  scene hall {
    object door { position = [0, 2, 0] }
    use bin as b
  }
  `

test "--only prints or saves an object, what's in and around it, and its joints" with scenarios {
  printed = `
    {"scene":"room",
    "objects":[
    {"path":"/room","parent":null,"world":{"position":[0,0,0],"orientation":[0,0,0,1]},"properties":{}},
    {"path":"/room/rack","parent":"/room","world":{"position":[5,0,0],"orientation":[0,0,1,0]},"properties":{"position":{"value":[5,0,0],"source":"room.scene:4","layer":"scene room"},"rotation":{"value":[0,0,180],"source":"room.scene:5","layer":"scene room"}}},
    {"path":"/room/rack/b-1","parent":"/room/rack","template":"bin","variants":{"size":{"value":"small","source":"bin.scene:4","layer":"template bin as /room/rack/b-1"}},"world":{"position":[5,0,0],"orientation":[0,0,1,0]},"properties":{"mass":{"value":1,"source":"bin.scene:5","layer":"template bin (size = small) as /room/rack/b-1"},"position":{"value":[0,0,0],"source":"room.scene:6","layer":"scene room"}}},
    {"path":"/room/rack/b-1/lid","parent":"/room/rack/b-1","world":{"position":[5,0,0],"orientation":[0,0,1,0]},"properties":{"color":{"value":"red","source":"room.scene:12","layer":"scene room"}}}
    ],
    "joints":[
    {"path":"/room/rack/b-1/hinge","parent":"/room/rack/b-1","from":"/room/rack/b-1","to":"/room/rack/b-1/lid","world":{"position":[5,0,0],"orientation":[0,0,1,0]},"properties":{}},
    {"path":"/room/bolt","parent":"/room","from":"/room","to":"/room/rack/b-1","world":{"position":[0,0,0],"orientation":[0,0,0,1]},"properties":{}}
    ]}

    `
  with_tool(() => {
    expect run_on("build --only /room/rack/b-1", racked_room) == CommandResult { stdout: printed }
    expect run_on("build --only /room/rack/b-1 -o flat.json", racked_room) == CommandResult {}
    expect read_file("flat.json") == printed
  })
}

test "--only writes a joint's far end without its contents" with scenarios {
  text = `
    scene room {
      object ground {
        position = [0, 0, -1]
        object slab { object drain }
        object wall
        joint seam from slab to wall
      }
      object rack { position = [2, 0, 0] }
      joint anchor from ground/slab to rack
    }
    `
  printed = `
    {"scene":"room",
    "objects":[
    {"path":"/room","parent":null,"world":{"position":[0,0,0],"orientation":[0,0,0,1]},"properties":{}},
    {"path":"/room/ground","parent":"/room","world":{"position":[0,0,-1],"orientation":[0,0,0,1]},"properties":{"position":{"value":[0,0,-1],"source":"room.scene:3","layer":"scene room"}}},
    {"path":"/room/ground/slab","parent":"/room/ground","world":{"position":[0,0,-1],"orientation":[0,0,0,1]},"properties":{}},
    {"path":"/room/rack","parent":"/room","world":{"position":[2,0,0],"orientation":[0,0,0,1]},"properties":{"position":{"value":[2,0,0],"source":"room.scene:8","layer":"scene room"}}}
    ],
    "joints":[
    {"path":"/room/anchor","parent":"/room","from":"/room/ground/slab","to":"/room/rack","world":{"position":[0,0,0],"orientation":[0,0,0,1]},"properties":{}}
    ]}

    `
  with_tool(() => {
    write_file("room.scene", text)
    expect run_command("build room.scene --only /room/rack") == CommandResult { stdout: printed }
  })
}

test "--only can be repeated, and its parts can overlap" with scenarios {
  options =
    "--only /room/rack/b-3 --only /room/rack/b-2/lid --only /room/rack/b-2 --only /room/rack/b-3"
  printed = `
    {"scene":"room",
    "objects":[
    {"path":"/room","parent":null,"world":{"position":[0,0,0],"orientation":[0,0,0,1]},"properties":{}},
    {"path":"/room/rack","parent":"/room","world":{"position":[5,0,0],"orientation":[0,0,1,0]},"properties":{"position":{"value":[5,0,0],"source":"room.scene:4","layer":"scene room"},"rotation":{"value":[0,0,180],"source":"room.scene:5","layer":"scene room"}}},
    {"path":"/room/rack/b-2","parent":"/room/rack","template":"bin","variants":{"size":{"value":"small","source":"bin.scene:4","layer":"template bin as /room/rack/b-2"}},"world":{"position":[4,0,0],"orientation":[0,0,1,0]},"properties":{"mass":{"value":1,"source":"bin.scene:5","layer":"template bin (size = small) as /room/rack/b-2"},"position":{"value":[1,0,0],"source":"room.scene:6","layer":"scene room"}}},
    {"path":"/room/rack/b-2/lid","parent":"/room/rack/b-2","world":{"position":[4,0,0],"orientation":[0,0,1,0]},"properties":{"color":{"value":"red","source":"room.scene:12","layer":"scene room"}}},
    {"path":"/room/rack/b-3","parent":"/room/rack","template":"bin","variants":{"size":{"value":"small","source":"bin.scene:4","layer":"template bin as /room/rack/b-3"}},"world":{"position":[3,0,0],"orientation":[0,0,1,0]},"properties":{"mass":{"value":1,"source":"bin.scene:5","layer":"template bin (size = small) as /room/rack/b-3"},"position":{"value":[2,0,0],"source":"room.scene:6","layer":"scene room"}}},
    {"path":"/room/rack/b-3/lid","parent":"/room/rack/b-3","world":{"position":[3,0,0],"orientation":[0,0,1,0]},"properties":{"color":{"value":"red","source":"room.scene:12","layer":"scene room"}}}
    ],
    "joints":[
    {"path":"/room/rack/b-2/hinge","parent":"/room/rack/b-2","from":"/room/rack/b-2","to":"/room/rack/b-2/lid","world":{"position":[4,0,0],"orientation":[0,0,1,0]},"properties":{}},
    {"path":"/room/rack/b-3/hinge","parent":"/room/rack/b-3","from":"/room/rack/b-3","to":"/room/rack/b-3/lid","world":{"position":[3,0,0],"orientation":[0,0,1,0]},"properties":{}},
    {"path":"/room/rack/strap","parent":"/room/rack","from":"/room/rack/b-2","to":"/room/rack/b-3","world":{"position":[5,0,0],"orientation":[0,0,1,0]},"properties":{}}
    ]}

    `
  with_tool(() => {
    expect run_on("build {options}", racked_room) == CommandResult { stdout: printed }
  })
}

test "--only is about the scene that's chosen, and can name all of it" with scenarios {
  door = `
    {"scene":"hall",
    "objects":[
    {"path":"/hall","parent":null,"world":{"position":[0,0,0],"orientation":[0,0,0,1]},"properties":{}},
    {"path":"/hall/door","parent":"/hall","world":{"position":[0,2,0],"orientation":[0,0,0,1]},"properties":{"position":{"value":[0,2,0],"source":"room.scene:7","layer":"scene hall"}}}
    ],
    "joints":[
    ]}

    `
  whole = `
    {"scene":"room",
    "objects":[
    {"path":"/room","parent":null,"world":{"position":[0,0,0],"orientation":[0,0,0,1]},"properties":{}},
    {"path":"/room/floor","parent":"/room","world":{"position":[0,0,0],"orientation":[0,0,0,1]},"properties":{}},
    {"path":"/room/b","parent":"/room","template":"bin","variants":{"size":{"value":"small","source":"bin.scene:4","layer":"template bin as /room/b"}},"world":{"position":[0,0,0],"orientation":[0,0,0,1]},"properties":{"mass":{"value":1,"source":"bin.scene:5","layer":"template bin (size = small) as /room/b"}}},
    {"path":"/room/b/lid","parent":"/room/b","world":{"position":[0,0,0],"orientation":[0,0,0,1]},"properties":{"color":{"value":"gray","source":"bin.scene:2","layer":"template bin as /room/b"}}}
    ],
    "joints":[
    {"path":"/room/b/hinge","parent":"/room/b","from":"/room/b","to":"/room/b/lid","world":{"position":[0,0,0],"orientation":[0,0,0,1]},"properties":{}},
    {"path":"/room/anchor","parent":"/room","from":"/room/floor","to":"/room/b","world":{"position":[0,0,0],"orientation":[0,0,0,1]},"properties":{}}
    ]}

    `
  with_tool(() => {
    expect run_on("build --scene hall --only /hall/door", two_scenes)
      == CommandResult { stdout: door }
    expect run_on("build --scene room --only /room", two_scenes) == CommandResult { stdout: whole }
    expect run_on("build --scene room", two_scenes) == CommandResult { stdout: whole }
    expect run_on("build --scene room --only /hall/door", two_scenes)
      == refusal("--only `/hall/door` names nothing; every path starts with /room")
  })
}

test "--only with no object's path exits with 2, and writes nothing" with scenarios {
  (options, message) = each(
    ("--only /room/rack/b-1 --only /room/rack/b-11", "`/room/rack/b-11` names nothing"),
    (
      "--only /room/rack/b-4/lid",
      "`/room/rack/b-4/lid` names something that was removed at room.scene:8",
    ),
    ("--only /room/anchor", "`/room/anchor` names a joint, and not an object"),
  )
  with_tool(() => {
    write_file("flat.json", "good")
    expect run_on("build {options}", racked_room) == refusal("--only {message}")
    expect run_on("build {options} -o flat.json", racked_room) == refusal("--only {message}")
    expect read_file("flat.json") == "good"
  })
}

test "--only reports a mistake anywhere in the scene first" with scenarios {
  text = `
    scene room {
      use bin as a
      use bin as b { remove lid }
    }
    `
  with_tool(() => {
    expect run_on("build --only {each("/room/a", "/nothing")}", text) == CommandResult {
      exit_code: 1,
      stderr: "bin.scene:3: joint /room/b/hinge is missing a part: "
        + "/room/b/lid is removed at room.scene:3\n"
        + "  in template bin as /room/b, used at room.scene:3\n",
    }
  })
}
