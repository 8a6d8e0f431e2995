// Why an excerpt has just the objects and joints that it needs, and refers to no others.
part of excerpt

// `paths` has the parent of each of its nodes, from this position on.
spec fn has_parents_from(stage: Stage, paths: Set<Str>, first: Int) -> Bool {
  require 0 <= first

  every at in first..stage.nodes.size {
    if paths.has(stage.nodes.key_at(at)) and stage.nodes.value_at(at).parent is some(parent) {
      paths.has(parent)
    }
  }
}

proof fn has_ancestor(stage: Stage, paths: Set<Str>, inner: Text, outer: Text) {
  require has_parents_from(stage, paths, 0), paths.has(inner)
  require stage.nodes.has(inner), stage.nodes.has(outer), is_within(inner, outer)
  decreases inner.size
  claim paths.has(outer)

  parents_come_first(stage)
  if inner != outer and stage.nodes.position(inner) is some(at) {
    if stage.nodes[inner].parent is some(parent) { has_ancestor(stage, paths, parent, outer) }
  }
}

// A joint that's inside an object has its ends there too.
proof fn joint_brings_its_end(stage: Stage, whole: Flat, only: [Text], path: Text) {
  require whole.is_of(stage), whole.joints.has(path)
  require every named in only { whole.objects.has(named) }
  claim every named in only {
    if is_within(path, named) { is_within(whole.joints[path].from, named) }
  }
}

proof fn parent_is_needed(stage: Stage, excerpt: Flat, only: [Text], path: Text, parent: Text) {
  require stage.nodes.get(path) is some(node) and node.parent == parent
  require is_needed(excerpt, only, path)
  claim is_needed(excerpt, only, parent)
}

proof fn objects_are_the_needed_ones(
  stage: Stage,
  only: [Text],
  inside: Set<Str>,
  ends: Set<Str>,
  excerpt: Flat,
  path: Text,
) {
  require stage.nodes.has(path), every named in only { stage.nodes.has(named) }
  require every _, joint in excerpt.joints {
    stage.nodes.has(joint.from) and stage.nodes.has(joint.to)
  }

  require every inner: Text {
    inside.has(inner) == (stage.nodes.has(inner) and is_in_any(inner, only))
  }

  require every inner: Text {
    ends.has(inner)
      == (inside.has(inner)
        or any _, joint in excerpt.joints { joint.from == inner or joint.to == inner })
  }

  claim is_needed(excerpt, only, path)
    == any inner in ends { stage.nodes.has(inner) and is_within(inner, path) }

  prove every _, joint in excerpt.joints { ends.has(joint.from) and ends.has(joint.to) }
}

proof fn nothing_dangles(stage: Stage, whole: Flat, only: [Text], excerpt: Flat) {
  require whole.is_of(stage)
  require every path, placed in excerpt.objects { identical(whole.objects.get(path), placed) }
  require every path, joint in excerpt.joints { identical(whole.joints.get(path), joint) }
  require every path, _ in whole.objects {
    excerpt.objects.has(path) == is_needed(excerpt, only, path)
  }

  claim every path, placed in excerpt.objects { has_parent(excerpt.objects, placed) } by {
    if placed.node.parent is some(parent) { parent_is_needed(stage, excerpt, only, path, parent) }
  }

  claim every _, joint in excerpt.joints {
    has_parent(excerpt.objects, joint.placed)
      and excerpt.objects.has(joint.from)
      and excerpt.objects.has(joint.to)
  } by {
    prove is_needed(excerpt, only, joint.from) and is_needed(excerpt, only, joint.to)
    prove joint.placed.node.parent is some(owner) and is_needed(excerpt, only, owner)
  }
}
