import ./helpers { stage_of }

const room = `
  template bin { object lid; joint hinge from . to lid }
  scene s {
    object ground { object slab { object drain }; object wall; joint seam from slab to wall }
    object rack { use bin as b count 10 step [1, 0, 0]; remove b-4 }
    joint anchor from ground/slab to rack/b-2/lid
    joint tie from ground to rack
  }
  `

// Returns the paths of the objects, and then those of the joints.
fn kept_by(only: [Text]) -> Text {
  stage = stage_of(room)
  scene = cut(stage, flat.flatten(stage), only)
  "{scene.objects.keys().join(" ")} | {scene.joints.keys().join(" ")}"
}

test "an object brings what's inside it and what encloses it, but no name that starts alike" {
  expect kept_by(["/s/rack/b-1"]) == "/s /s/rack /s/rack/b-1 /s/rack/b-1/lid | /s/rack/b-1/hinge"
}

test "an object brings a joint that's declared further out" {
  expect kept_by(["/s/rack/b-1/lid"]) == kept_by(["/s/rack/b-1"])
}

test "a joint brings its far end and what encloses that, but not their contents or joints" {
  expect kept_by(["/s/rack/b-2"])
    == "/s /s/ground /s/ground/slab /s/rack /s/rack/b-2 /s/rack/b-2/lid"
      + " | /s/rack/b-2/hinge /s/anchor"
  expect kept_by(["/s/ground/slab"])
    == "/s /s/ground /s/ground/slab /s/ground/slab/drain /s/ground/wall /s/rack /s/rack/b-2"
      + " /s/rack/b-2/lid | /s/ground/seam /s/anchor"
}

test "parts that overlap are kept once, in the scene's order" {
  expect kept_by(["/s/rack/b-3", "/s/rack/b-1/lid", "/s/rack/b-1", "/s/rack/b-3"])
    == "/s /s/rack /s/rack/b-1 /s/rack/b-1/lid /s/rack/b-3 /s/rack/b-3/lid"
      + " | /s/rack/b-1/hinge /s/rack/b-3/hinge"
}

test "a path that names nothing is refused" {
  path = each("/s/rack/b-11", "/s/rack/b-4/handle", "/s/rack/b-*", "/s/rack/", "s/rack", "/", "")
  hint = if path is "s/rack" | "/" | "" { "; every path starts with /s" } else { "" }
  expect kept_by(["/s/rack", path, "/s/tie"]) fails NotAnObject {
    message: "`{path}` names nothing{hint}",
  }
}

test "a path that names something removed is refused" {
  path = each("/s/rack/b-4", "/s/rack/b-4/lid", "/s/rack/b-4/hinge")
  expect kept_by(["/s", path]) fails NotAnObject {
    message: "`{path}` names something that was removed at in:4",
  }
}

test "a path that names a joint is refused" {
  expect kept_by(["/s/anchor"]) fails NotAnObject {
    message: "`/s/anchor` names a joint, and not an object",
  }
}
