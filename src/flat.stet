// The flat scene: what's left on the stage, placed in the world.
import vectors { Vec3 }
import ./pose { Pose }
import ./source { Mistake }
import ./stage { Node, Stage }
import ./tree { is_within }

pub data Placed { node: read Node, world: Pose }
pub data Joint { placed: Placed, from: Text, to: Text }

pub fn Joint.touches(self, objects: Set<Str>) -> Bool { objects.has(@from) or objects.has(@to) }

// Both are by path, and a parent comes before its children.
pub type Flat { pub readonly objects: Map<Str, Placed>, pub readonly joints: Map<Str, Joint> }

// Returns an object or a joint, which has to be in the scene.
pub fn Flat.placed(self, path: Str) -> read Placed {
  if @joints.get(path) is some(joint) { joint.placed } else { @objects[path] }
}

// Returns just these objects, and the joints that have an end among `anchors`.
pub fn Flat.restricted_to(self, objects: Set<Str>, anchors: Set<Str>) -> Flat {
  from self
  claim result.is_excerpt_of(self)
  claim every path: Text {
    identical(result.objects.get(path), if objects.has(path) { @objects.get(path) } else { none })
  }

  claim every path: Text {
    identical(
      result.joints.get(path),
      if @joints.has(path) and @joints[path].touches(anchors) { @joints.get(path) } else { none },
    )
  }

  kept = Flat {
    objects: @objects.filter((path, _) => objects.has(path)),
    joints: @joints.filter((_, joint) => joint.touches(anchors)),
  }

  prove every entry in @joints.entry_list() {
    kept.joints.has(entry.key) == entry.value.touches(anchors)
  }

  proof filter_same(
    @joints.entry_list(),
    entry => entry.value.touches(anchors),
    entry => kept.joints.has(entry.key),
  )
  kept
}

// Each entry is the one in `whole`, and they come in the same order.
pub spec fn Flat.is_excerpt_of(self, whole: Flat) -> Bool {
  opaque
  identical(
    @objects.entry_list(),
    whole.objects.entry_list().filter(entry => @objects.has(entry.key)),
  )
    and identical(
      @joints.entry_list(),
      whole.joints.entry_list().filter(entry => @joints.has(entry.key)),
    )
}

// This is what `flatten` makes of the stage, as far as the paths go.
pub spec fn Flat.is_of(self, stage: Stage) -> Bool {
  every path: Text { @objects.has(path) == is_part(stage, path) }
    and every path, placed in @objects {
      is_object_at(stage, path, placed) and has_parent(@objects, placed)
    }
    and every path, joint in @joints {
      is_joint_at(stage, path, joint)
        and has_parent(@objects, joint.placed)
        and @objects.has(joint.from)
        and @objects.has(joint.to)
        and joint.placed.node.parent is some(owner)
        and is_within(joint.from, owner)
    }
}

pub spec fn has_parent(objects: Map<Str, Placed>, placed: Placed) -> Bool {
  if placed.node.parent is some(parent) { objects.has(parent) }
}

pub fn flatten(stage: Stage) -> Flat fails Mistake {
  // Everything that wasn't removed is there, once, and nothing else is.
  claim if succeeds {
    every path: Text {
      stage.has_object(path) == (result.objects.has(path) or result.joints.has(path))
    }
  }

  claim if succeeds {
    every path, _ in result.joints { not result.objects.has(path) }
  }

  // Each entry has the properties, choices and histories of the node with its path.
  claim if succeeds {
    every path, placed in result.objects { is_object_at(stage, path, placed) }
  }

  claim if succeeds {
    every path, joint in result.joints { is_joint_at(stage, path, joint) }
  }

  // A joint connects two different objects of the flat scene, which are inside the one that
  // declares it.
  claim if succeeds {
    every _, joint in result.joints {
      result.objects.has(joint.from) and result.objects.has(joint.to) and joint.from != joint.to
    }
  }

  claim if succeeds {
    every _, joint in result.joints {
      joint.placed.node.parent is some(owner)
        and is_within(joint.from, owner)
        and is_within(joint.to, owner)
    }
  }

  // Everything moves and turns with its parent, and so with all that it's inside.
  claim if succeeds {
    every _, placed in result.objects { follows_parent(result.objects, placed) }
  }

  claim if succeeds {
    every _, joint in result.joints { follows_parent(result.objects, joint.placed) }
  }

  var objects = Map<Str, Placed>(), joints = Map<Str, Joint>()
  for path, node in stage.nodes {
    invariant every _, joint in joints { is_part(stage, joint.from) and is_part(stage, joint.to) }
    invariant every done: Text {
      _rest.has(done) or not is_part(stage, done) or objects.has(done)
    }

    if node.removal is not none { continue }
    placed = Placed { node, world: world_pose(objects, path, node) }
    if node.kind is :joint(ends) {
      owner = node.parent else panic("a joint is declared inside an object")
      from = find_part(stage, path, owner + ends.from)
      to = find_part(stage, path, owner + ends.to)
      joints[path] = Joint { placed, from, to }
    } else {
      objects[path] = placed
    }
  }

  Flat { objects, joints }
}

spec fn is_object_at(stage: Stage, path: Text, placed: Placed) -> Bool {
  stage.nodes.get(path) is some(node)
    and identical(placed.node, node)
    and node.kind is not :joint(_)
}

// Its ends are the ones that it names, in that order, looked up from its own parent.
spec fn is_joint_at(stage: Stage, path: Text, joint: Joint) -> Bool {
  stage.nodes.get(path) is some(node)
    and identical(joint.placed.node, node)
    and node.kind is :joint(ends)
    and node.parent is some(owner)
    and joint.from == owner + ends.from
    and joint.to == owner + ends.to
}

// Its pose in the world is its own pose, combined with its parent's pose in the world.
spec fn follows_parent(objects: Map<Str, Placed>, placed: Placed) -> Bool {
  parent = placed.node.parent else return is_placed_in(Pose.identity(), placed)
  objects.get(parent) is some(outer) and is_placed_in(outer.world, placed)
}

spec fn is_placed_in(frame: Pose, placed: Placed) -> Bool {
  identical(placed.world, frame.times(local_pose(placed.node)))
}

spec fn is_part(stage: Stage, path: Text) -> Bool {
  stage.has_object(path) and stage.nodes[path].kind is not :joint(_)
}

// Joints are connected last, since a variant may supply a part, and any outer layer may remove one.
fn find_part(stage: Stage, joint: Text, take part: Text) -> Text {
  origin = stage.nodes[joint].origin
  if not stage.is_present(part) {
    fail origin.mistake("joint {joint} is missing a part: {stage.why_missing(part)}")
  }

  if stage.nodes[part].kind is :joint(_) {
    fail origin.mistake("joint {joint} can't connect {part}, which is a joint")
  }

  part
}

fn world_pose(objects: Map<Str, Placed>, path: Str, node: Node) -> Pose {
  parent_pose = if node.parent is some(parent) { objects[parent].world } else { Pose.identity() }
  pose.combine(parent_pose, local_pose(node))
    else fail node.origin.mistake("{path} is too far away for a 64-bit float")
}

fn local_pose(node: Node) -> Pose {
  pose.local(vector(node, pose.position_property), vector(node, pose.rotation_property))
}

fn vector(node: Node, name: Str) -> Vec3<F64> {
  property = node.properties.get(name) else return Vec3.zero()
  pose.as_vector(property.winner.assignment.new_value) else panic("the parser checked its form")
}
