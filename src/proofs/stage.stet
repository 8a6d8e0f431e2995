// Why a removal only has to look at the nodes that directly follow its object.
part of stage

// What's inside a node is one unbroken run, which starts at that node.
proof fn contents_follow(stage: Stage, first: Int) {
  require 0 <= first < stage.nodes.size
  claim every last in 0..stage.nodes.size {
    if is_within(stage.nodes.key_at(last), stage.nodes.key_at(first)) {
      first <= last
        and every at in first..last { is_within(stage.nodes.key_at(at), stage.nodes.key_at(first)) }
    }
  } by {
    // The node before any that's inside is inside too, and so on back to the first.
    run_ends_at(stage, first, last)
  }
}

proof fn run_ends_at(stage: Stage, first: Int, last: Int) {
  require 0 <= first < stage.nodes.size, 0 <= last < stage.nodes.size
  require is_within(stage.nodes.key_at(last), stage.nodes.key_at(first))
  decreases last
  claim first <= last
  claim every at in first..last { is_within(stage.nodes.key_at(at), stage.nodes.key_at(first)) }

  if last != first {
    nodes = stage.nodes
    prove is_in_place(nodes, last) and is_in_place(nodes, first)
    ancestors_of_child(nodes.key_at(last), nodes.value_at(last).parent else "", nodes.key_at(first))
    if nodes.value_at(last).parent is some(parent) {
      within_is_transitive(nodes.key_at(last - 1), parent, nodes.key_at(first))
      run_ends_at(stage, first, last - 1)
    }
  }
}
