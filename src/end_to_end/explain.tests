// All that `explain` prints for the parts of a row's copies.
import server/scenarios { CommandResult, run_command, write_file }
import /src/main { with_tool }

test "a removed object is blamed on the first pattern that takes it" with scenarios {
  text = `
    template bin { object lid { color = "gray" } }
    scene room {
      use bin as b count 2 step [1, 0, 0] { lid.color = "red" }
      remove **/lid
      remove b-2*
    }
    `
  printed = `
    /room/b-2/lid
      declared at room.scene:1
      in template bin as /room/b-2, used at room.scene:3
      removed at room.scene:4, in scene room, so it isn't in the flat scene

    color = "red"
      1. "gray" from room.scene:1, in template bin as /room/b-2
      2. "red" from room.scene:3, in scene room

    `
  with_tool(() => {
    write_file("room.scene", text)
    expect run_command("explain /room/b-2/lid room.scene") == CommandResult { stdout: printed }
  })
}

test "a joint's pose has its row's position and its block's rotation" with scenarios {
  text = `
    template bin {
      object lid
      joint hinge from . to lid { position = [0, 0.5, 0.25] }
    }
    scene room {
      use bin as b count 2 step [3, 0, 0] { rotation = [0, 0, 90] }
    }
    `
  printed = `
    /room/b-2/hinge
      declared at room.scene:3
      in template bin as /room/b-2, used at room.scene:6
      connects /room/b-2 to /room/b-2/lid

    position = [0, 0.5, 0.25]
      1. [0, 0.5, 0.25] from room.scene:3, in template bin as /room/b-2

    world position [2.5, 0, 0.25], orientation [0, 0, 0.707106781187, 0.707106781187]
      /room/b-2.position = [3, 0, 0] from room.scene:6, in scene room
      /room/b-2.rotation = [0, 0, 90] from room.scene:6, in scene room
      /room/b-2/hinge.position = [0, 0.5, 0.25] from room.scene:3, in template bin as /room/b-2

    `
  with_tool(() => {
    write_file("room.scene", text)
    expect run_command("explain /room/b-2/hinge room.scene") == CommandResult { stdout: printed }
  })
}

test "of many patterns that look alike, an object has just those that match it" with scenarios {
  text = `
    template bin { object lid }
    scene room {
      use bin as a count 12 step [0, 0, 0]
      add a-12/*.slot = 12
      add a-11/*.slot = 11
      add a-10/*.slot = 10
      add a-9/*.slot = 9
      add a-8/*.slot = 8
      add a-7/*.slot = 7
      add a-6/*.slot = 6
      add a-5/*.slot = 5
      add a-4/*.slot = 4
      add a-3/*.slot = 3
      add a-2/*.slot = 2
      add a-1/*.slot = 1
      add a-1*/lid.tag = "x"
      add **/a-10/**.heavy = true
    }
    `
  printed = `
    /room/a-1/lid
      declared at room.scene:1
      in template bin as /room/a-1, used at room.scene:3

    slot = 1
      1. 1 from room.scene:15, in scene room

    tag = "x"
      1. "x" from room.scene:16, in scene room

    world position [0, 0, 0], orientation [0, 0, 0, 1]
      /room/a-1.position = [0, 0, 0] from room.scene:3, in scene room

    `
  with_tool(() => {
    write_file("room.scene", text)
    expect run_command("explain /room/a-1/lid room.scene") == CommandResult { stdout: printed }
  })
}
