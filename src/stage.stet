// The scene while it's being composed: every object by its path, with each property's history.
part proofs/stage

import ./layer { Layer, Origin }
import ./pose
import ./syntax { Assignment, ChildKind }
import ./tree { is_child, is_inside, is_within, within_is_transitive }

pub data Write { assignment: Frozen<Assignment>, layer: Frozen<Layer> }

pub fn Write.json(self) -> Text { @assignment.new_value.json() }
pub fn Write.origin(self) -> Origin { Origin { location: @assignment.location, layer: @layer } }

// `beaten` has the earlier writes, with the weakest first.
pub data Property { winner: Write, beaten: List<Write> = [] }

pub data Pick { choice: Text, origin: Origin }

// Which choice of a variant a copy got. `beaten` has the others that were asked for, with the
// weakest first.
pub data Decision { winner: Pick, beaten: List<Pick> }

pub spec fn Decision.history(self) -> [Pick] { @beaten + [@winner] }

pub data Node {
  parent: Text?,
  kind: ChildKind,
  origin: Origin,
  variants: Map<Text, Decision> = Map(),
  properties: Map<Text, Property> = Map(),
  removal: Origin? = none,
}

// Every write to a property, from the weakest to the winner.
pub spec fn Node.history(self, name: Text) -> [Write] {
  property = @properties.get(name) else return []
  property.beaten + [property.winner]
}

// Every object has a position and a rotation, even if nothing sets them.
pub fn Node.has_property(self, name: Str) -> Bool {
  @properties.has(name) or pose.is_pose_property(name)
}

// The nodes are in the order that they were added. A removed node stays, so that its path isn't
// reused and its history can be explained.
pub type Stage { pub readonly nodes: Map<Text, Node> }
  // Each node is directly followed by all that's inside it, which `remove` relies on.
  claim every at in 0..@nodes.size { is_in_place(@nodes, at) }
  // Nothing is left inside a removed object.
  claim every _, node in @nodes {
    if node.removal is none and node.parent is some(parent) {
      @nodes.get(parent) is some(outer) and outer.removal is none
    }
  }
  // No override has created a property.
  claim every _, node in @nodes { node.has_nothing_invented() }

spec fn Node.has_nothing_invented(self) -> Bool {
  every name, property in @properties {
    (property.beaten.first() else property.winner).assignment.may_be_first(name)
  }
}

// The scene comes first. Any other node comes right after its parent, or after something in that.
spec fn is_in_place(nodes: Map<Text, Node>, at: Int) -> Bool {
  require 0 <= at < nodes.size

  parent = nodes.value_at(at).parent else return at == 0 and is_child(nodes.key_at(at), "")
  at > 0
    and not parent.is_empty()
    and is_child(nodes.key_at(at), parent)
    and is_within(nodes.key_at(at - 1), parent)
}

pub fn Stage.new() -> Stage { Stage { nodes: Map() } }

pub spec fn Stage.paths(self) -> [Text] { @nodes.entry_list().map(entry => entry.key) }

pub spec fn Stage.last_path(self) -> Text? {
  if @nodes.is_empty() { none } else { @nodes.key_at(@nodes.size - 1) }
}

// Nothing has been added after this object's contents, so it can still be given a child.
pub spec fn Stage.is_open(self, path: Text) -> Bool {
  @last_path() is some(last) and is_within(last, path)
}

// A node can be added here without breaking the order, or landing inside a removed object.
pub spec fn Stage.has_room_for(self, path: Text, parent: Text?) -> Bool {
  is_child(path, parent else "")
    and if parent is some(outer) {
      @is_open(outer) and @has_object(outer)
    } else {
      @nodes.is_empty()
    }
}

pub spec fn Stage.has_object(self, path: Text) -> Bool {
  @nodes.has(path) and @nodes[path].removal is none
}

pub fn Stage.is_present(self, path: Text) -> Bool {
  claim result == @has_object(path)

  @nodes.get(path) is some(node) and node.removal is none
}

pub spec fn Stage.history(self, path: Text, name: Text) -> [Write] {
  node = @nodes.get(path) else return []
  node.history(name)
}

// The property has a value already, or this assignment may give it its first.
pub spec fn Stage.admits(self, path: Text, name: Text, assignment: Frozen<Assignment>) -> Bool {
  not @history(path, name).is_empty() or assignment.may_be_first(name)
}

// The object is in the scene, and this assignment gives the property its value.
pub spec fn Stage.obeys(self, path: Text, name: Text, assignment: Frozen<Assignment>) -> Bool {
  @nodes.get(path) is some(node)
    and node.removal is none
    and node.properties.get(name) is some(property)
    and identical(property.winner.assignment, assignment)
}

// Nothing outside `path` has been added, removed or changed since `before`.
pub spec fn Stage.differs_only_within(self, before: Stage, path: Text) -> Bool {
  every other: Text {
    is_within(other, path) or identical(@nodes.get(other), before.nodes.get(other))
  }
}

// Every history that `before` had is still there, at the start of the present one.
pub spec fn Stage.keeps_histories(self, before: Stage) -> Bool {
  every path: Text {
    every name: Text {
      before.history(path, name).is_prefix_of(@history(path, name))
    }
  }
}

// Every node that `before` had is still there, with the same parent, kind and choices.
pub spec fn Stage.keeps_nodes(self, before: Stage) -> Bool {
  every path, was in before.nodes {
    @nodes.get(path) is some(node)
      and node.parent == was.parent
      and node.kind == was.kind
      and node.origin == was.origin
      and identical(node.variants, was.variants)
  }
}

// All that has happened since `before` is within `path`, and has lost nothing.
pub spec fn Stage.only_adds_within(self, before: Stage, path: Text) -> Bool {
  @differs_only_within(before, path) and @keeps_nodes(before) and @keeps_histories(before)
}

pub fn Stage.why_missing(self, path: Text) -> Text {
  if @nodes.get(path) is some(node) and node.removal is some(removal) {
    return "{path} is removed at {removal.location}"
  }

  "there's no {path}"
}

// What to add to the message for an unknown path, if it doesn't lead into the scene at all.
pub fn Stage.hint_for(self, path: Str) -> Text {
  root = @nodes.key_at(0)
  if path.starts_with("{root}/") { "" } else { "; every path starts with {root}" }
}

pub fn Stage.add(edit self, path: Text, take node: Node) {
  proved require not @nodes.has(path)  // No object ever replaces another.
  proved require @has_room_for(path, node.parent)
  proved require node.properties.is_empty()

  @nodes[path] = node
}

// Returns false if there's no such object.
pub fn Stage.set(edit self, path: Text, name: Text, take write: Write) -> Bool {
  proved require not @has_object(path) or @admits(path, name, write.assignment)
  claim result == (old self).has_object(path)

  // The write wins, and goes at the end of the history, which loses nothing.
  claim if result { @obeys(path, name, (old write).assignment) }
  claim if result {
    identical(@history(path, name), (old self).history(path, name) + [old write])
  }

  // No other object changes, and no other property of this one.
  claim every other: Text {
    other == path or identical(@nodes.get(other), (old @nodes).get(other))
  }

  claim @has_object(path) == (old self).has_object(path)
  claim if result {
    every other: Text {
      other == name
        or identical(@nodes[path].properties.get(other), (old @nodes)[path].properties.get(other))
    }
  }

  if not @is_present(path) { return false }
  edit node = @nodes[path]
  if edit node.properties.get(name) is some(property) {
    beaten = replace(edit property.winner, write)
    property.beaten.push(beaten)
  } else {
    node.properties[name] = Property { winner: write }
  }

  true
}

// Removes an object and all that's inside it. Returns false if there's no such object.
pub fn Stage.remove(edit self, path: Text, origin: Origin) -> Bool {
  claim result == (old self).has_object(path)
  claim if result {
    every other: Text {
      @has_object(other) == ((old self).has_object(other) and not is_within(other, path))
    }
  } else {
    identical(self, old self)
  }

  claim every other: Text {
    is_within(other, path) or identical(@nodes.get(other), (old @nodes).get(other))
  }

  if not @is_present(path) { return false }
  first = @nodes.position(path) else panic("the object is present")
  proof contents_follow(self, first)
  for position in first..@nodes.size {
    if not is_inside(@nodes.key_at(position), path) { break }
    edit node = @nodes.value_at(position)
    if node.removal is none { node.removal = origin }
  }

  true
}
