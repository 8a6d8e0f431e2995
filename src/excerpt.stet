// Cuts a flat scene down to the objects that `--only` names, and what they need.
part proofs/excerpt

import ./flat { Flat, has_parent }
import ./stage { Stage, parents_come_first }
import ./tree { is_within }

// A path that isn't an object's.
pub data NotAnObject { message: Text }

pub fn cut(stage: Stage, whole: Flat, only: [Text]) -> Flat fails NotAnObject {
  proved require whole.is_of(stage)
  claim succeeds == every path in only { whole.objects.has(path) }
  claim if succeeds { result.is_excerpt_of(whole) }

  // The joints are those that are in a named object, or have an end in one.
  claim if succeeds {
    every path, joint in whole.joints {
      result.joints.has(path)
        == (is_in_any(path, only) or is_in_any(joint.from, only) or is_in_any(joint.to, only))
    }
  }

  claim if succeeds {
    every path, _ in whole.objects { result.objects.has(path) == is_needed(result, only, path) }
  }

  // The simulator is never told of a parent or a joint's end that it doesn't get.
  claim if succeeds {
    every _, placed in result.objects { has_parent(result.objects, placed) }
  }

  claim if succeeds {
    every _, joint in result.joints {
      has_parent(result.objects, joint.placed)
        and result.objects.has(joint.from)
        and result.objects.has(joint.to)
    }
  }

  for path in only { check_is_object(stage, path) }
  inside = contents(stage, only)
  spec ends = with_far_ends(whole, inside)
  objects = with_enclosing(stage, with_far_ends(whole, inside))
  excerpt = whole.restricted_to(objects, anchors: inside)
  prove every _, joint in whole.joints {
    joint.touches(inside) == (is_in_any(joint.from, only) or is_in_any(joint.to, only))
  }

  prove every path, joint in whole.joints {
    if is_in_any(path, only) { is_in_any(joint.from, only) }
  } by {
    joint_brings_its_end(stage, whole, only, path)
  }

  prove every path, joint in whole.joints { excerpt.joints.has(path) == joint.touches(inside) }
  prove every path, _ in whole.objects { excerpt.objects.has(path) == objects.has(path) }
  prove every path, _ in whole.objects { objects.has(path) == is_needed(excerpt, only, path) } by {
    objects_are_the_needed_ones(stage, only, inside, ends, excerpt, path)
  }

  proof nothing_dangles(stage, whole, only, excerpt)
  excerpt
}

// The object is in or around a named one, or it is or encloses an end of one of the joints.
spec fn is_needed(excerpt: Flat, only: [Text], path: Str) -> Bool {
  is_in_any(path, only)
    or any named in only { is_within(named, path) }
    or any _, joint in excerpt.joints { is_within(joint.from, path) or is_within(joint.to, path) }
}

// A joint brings both of its ends, or it would be bolted to nothing.
fn with_far_ends(whole: Flat, inside: Set<Str>) -> Set<Str> {
  claim every path: Text {
    result.has(path)
      == (inside.has(path) or any _, joint in whole.joints {
        joint.touches(inside) and (joint.from == path or joint.to == path)
      })
  }

  var paths = copy inside
  for _, joint in whole.joints {
    if joint.touches(inside) {
      paths.add(joint.from)
      paths.add(joint.to)
    }
  }

  paths
}

fn check_is_object(stage: Stage, path: Text) {
  claim succeeds == (stage.has_object(path) and stage.nodes[path].kind is not :joint(_))

  node = stage.nodes.get(path)
    else fail NotAnObject { message: "`{path}` names nothing{stage.hint_for(path)}" }

  if node.removal is some(removal) {
    fail NotAnObject { message: "`{path}` names something that was removed at {removal.location}" }
  }

  if node.kind is :joint(_) {
    fail NotAnObject { message: "`{path}` names a joint, and not an object" }
  }
}

// Returns these objects and all that's inside them. A parent comes before its children, so one pass
// is enough.
fn contents(stage: Stage, objects: [Text]) -> Set<Str> {
  proved require every object in objects { stage.nodes.has(object) }
  claim every path: Text {
    result.has(path) == (stage.nodes.has(path) and is_in_any(path, objects))
  }

  proof parents_come_first(stage)
  named = Set.of(objects)
  var inside = Set<Str>()
  for path, node in stage.nodes {
    invariant every done: Text {
      inside.has(done)
        == (stage.nodes.has(done) and not _rest.has(done) and is_in_any(done, objects))
    }

    if named.has(path) or (node.parent is some(parent) and inside.has(parent)) { inside.add(path) }
  }

  inside
}

// Adds each object that encloses one of these, by a pass from children to their parents.
fn with_enclosing(stage: Stage, take paths: Set<Str>) -> Set<Str> {
  claim every outer, _ in stage.nodes {
    result.has(outer)
      == any inner in old paths { stage.nodes.has(inner) and is_within(inner, outer) }
  }

  proof parents_come_first(stage)
  for at in reverse 0..stage.nodes.size {
    invariant every inner in old paths { paths.has(inner) }
    invariant every outer, _ in stage.nodes {
      if paths.has(outer) {
        any inner in old paths { stage.nodes.has(inner) and is_within(inner, outer) }
      }
    }

    invariant has_parents_from(stage, paths, at)

    if paths.has(stage.nodes.key_at(at)) and stage.nodes.value_at(at).parent is some(parent) {
      paths.add(parent)
    }
  }

  prove every inner in old paths {
    every outer, _ in stage.nodes {
      if stage.nodes.has(inner) and is_within(inner, outer) { paths.has(outer) }
    }
  } by {
    if stage.nodes.has(inner) and is_within(inner, outer) {
      has_ancestor(stage, paths, inner, outer)
    }
  }

  paths
}

spec fn is_in_any(path: Str, objects: [Text]) -> Bool {
  any object in objects { is_within(path, object) }
}
