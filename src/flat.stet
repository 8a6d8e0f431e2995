// The flat scene: what's left on the stage, placed in the world.
import vectors { Vec3 }
import ./pose { Pose }
import ./source { Mistake }
import ./stage { Node, Stage, is_within }

pub data Placed { node: read Node, world: Pose }
pub data Joint { placed: Placed, from: Text, to: Text }

// Both are by path, and a parent comes before its children.
pub type Flat { pub readonly objects: Map<Str, Placed>, pub readonly joints: Map<Str, Joint> }

// Returns an object or a joint, which has to be in the scene.
pub fn Flat.placed(self, path: Str) -> read Placed {
  if @joints.get(path) is some(joint) { joint.placed } else { @objects[path] }
}

pub fn flatten(stage: Stage) -> Flat fails Mistake {
  // Everything that wasn't removed is there, once, and nothing else is.
  claim if succeeds {
    every path: Text {
      stage.has_object(path) == (result.objects.has(path) or result.joints.has(path))
    }
  }

  claim if succeeds {
    every path, _ in result.joints { not result.objects.has(path) }
  }

  // A joint connects objects of the flat scene, which are inside the one that declares it.
  claim if succeeds {
    every _, joint in result.joints {
      result.objects.has(joint.from) and result.objects.has(joint.to)
    }
  }

  claim if succeeds {
    every _, joint in result.joints {
      joint.placed.node.parent is some(owner)
        and is_within(joint.from, owner)
        and is_within(joint.to, owner)
    }
  }

  var objects = Map<Str, Placed>(), joints = Map<Str, Joint>()
  for path, node in stage.nodes {
    invariant every _, joint in joints { is_part(stage, joint.from) and is_part(stage, joint.to) }
    invariant every done: Text {
      _rest.has(done) or not is_part(stage, done) or objects.has(done)
    }

    if node.removal is not none { continue }
    placed = Placed { node, world: world_pose(objects, path, node) }
    if node.kind is :joint(ends) {
      owner = node.parent else panic("a joint is declared inside an object")
      from = find_part(stage, path, owner + ends.from)
      to = find_part(stage, path, owner + ends.to)
      joints[path] = Joint { placed, from, to }
    } else {
      objects[path] = placed
    }
  }

  Flat { objects, joints }
}

spec fn is_part(stage: Stage, path: Text) -> Bool {
  stage.has_object(path) and stage.nodes[path].kind is not :joint(_)
}

// Joints are connected last, since a variant may supply a part, and any outer layer may remove one.
fn find_part(stage: Stage, joint: Text, take part: Text) -> Text {
  origin = stage.nodes[joint].origin
  if not stage.is_present(part) {
    fail origin.mistake("joint {joint} is missing a part: {stage.why_missing(part)}")
  }

  if stage.nodes[part].kind is :joint(_) {
    fail origin.mistake("joint {joint} can't connect {part}, which is a joint")
  }

  part
}

fn world_pose(objects: Map<Str, Placed>, path: Str, node: Node) -> Pose {
  parent_pose = if node.parent is some(parent) { objects[parent].world } else { Pose.identity() }
  pose.combine(parent_pose, local_pose(node))
    else fail node.origin.mistake("{path} is too far away for a 64-bit float")
}

fn local_pose(node: Node) -> Pose {
  pose.local(vector(node, pose.position_property), vector(node, pose.rotation_property))
}

fn vector(node: Node, name: Str) -> Vec3<F64> {
  property = node.properties.get(name) else return Vec3.zero()
  pose.as_vector(property.winner.assignment.new_value) else panic("the parser checked its form")
}
