// Why a removal only has to look at the nodes that directly follow its object, and why it
// leaves none behind. Also why one pass over the nodes can find what's in or around some of them.
part of stage

// What's inside a node is one unbroken run, which starts at that node.
pub proof fn contents_follow(stage: Stage, first: Int) {
  require 0 <= first < stage.nodes.size
  claim every last in 0..stage.nodes.size {
    if is_within(stage.nodes.key_at(last), stage.nodes.key_at(first)) {
      first <= last
        and every at in first..last { is_within(stage.nodes.key_at(at), stage.nodes.key_at(first)) }
    }
  } by {
    // The node before any that's inside is inside too, and so on back to the first.
    run_ends_at(stage, first, last)
  }
}

proof fn run_ends_at(stage: Stage, first: Int, last: Int) {
  require 0 <= first < stage.nodes.size, 0 <= last < stage.nodes.size
  require is_within(stage.nodes.key_at(last), stage.nodes.key_at(first))
  decreases last
  claim first <= last
  claim every at in first..last { is_within(stage.nodes.key_at(at), stage.nodes.key_at(first)) }

  if last != first {
    nodes = stage.nodes
    if nodes.value_at(last).parent is some(parent) {
      // The node before is within this one's parent, which is within the first.
      within_is_transitive(nodes.key_at(last - 1), parent, nodes.key_at(first))
      run_ends_at(stage, first, last - 1)
    }
  }
}

pub proof fn ancestors_are_present(stage: Stage, path: Text, ancestor: Text) {
  require stage.has_object(path), is_within(path, ancestor), not ancestor.is_empty()
  decreases path.size
  claim stage.has_object(ancestor)

  if path != ancestor and stage.nodes.position(path) is some(at) {
    if stage.nodes[path].parent is some(parent) { ancestors_are_present(stage, parent, ancestor) }
  }
}

// Every node comes after its parent.
pub proof fn parents_come_first(stage: Stage) {
  claim every at in 0..stage.nodes.size {
    if stage.nodes.value_at(at).parent is some(parent) {
      stage.nodes.position(parent) is some(earlier) and earlier < at
    }
  } by {
    if stage.nodes.value_at(at).parent is some(parent) {
      ancestor_comes_first(stage, at - 1, parent)
    }
  }
}

proof fn ancestor_comes_first(stage: Stage, at: Int, ancestor: Text) {
  require 0 <= at < stage.nodes.size
  require is_within(stage.nodes.key_at(at), ancestor), not ancestor.is_empty()
  decreases at
  claim stage.nodes.position(ancestor) is some(earlier) and earlier <= at

  if stage.nodes.key_at(at) != ancestor and stage.nodes.value_at(at).parent is some(parent) {
    // The node before is within this one's parent, and so within the ancestor too.
    within_is_transitive(stage.nodes.key_at(at - 1), parent, ancestor)
    ancestor_comes_first(stage, at - 1, ancestor)
  }
}

pub proof fn no_path_is_empty(stage: Stage) { claim not stage.nodes.has("") }
