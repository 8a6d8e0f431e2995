// The flat scene: what's left on the stage, placed in the world.
import vectors { Vec3 }
import ./pose { Pose }
import ./source { Mistake }
import ./stage { Node, Stage }

pub data Placed { node: read Node, world: Pose }

// The objects are by path, and a parent comes before its children.
pub type Flat { pub readonly objects: Map<Str, Placed> }

pub fn flatten(stage: Stage) -> Flat fails Mistake {
  var objects = Map<Str, Placed>()
  for path, node in stage.nodes {
    if node.removal is not none { continue }
    parent_pose = if node.parent is some(parent) { objects[parent].world } else { Pose.identity() }
    world = pose.combine(parent_pose, local_pose(node))
      else fail node.origin.mistake("{path} is too far away for a 64-bit float")
    objects[path] = Placed { node, world }
  }

  Flat { objects }
}

fn local_pose(node: Node) -> Pose {
  pose.local(vector(node, pose.position_property), vector(node, pose.rotation_property))
}

fn vector(node: Node, name: Str) -> Vec3<F64> {
  property = node.properties.get(name) else return Vec3.zero()
  pose.as_vector(property.winner.assignment.new_value) else panic("the parser checked its form")
}
