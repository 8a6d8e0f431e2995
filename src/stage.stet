// The scene while it's being composed: every object by its path, with each property's history.
import ./layer { Layer, Origin }
import ./syntax { Assignment, ChildKind }

pub data Write { assignment: Frozen<Assignment>, layer: Frozen<Layer> }

pub fn Write.json(self) -> Text { @assignment.new_value.json() }
pub fn Write.origin(self) -> Origin { Origin { location: @assignment.location, layer: @layer } }

// `beaten` has the earlier writes, with the weakest first.
pub data Property { winner: Write, beaten: List<Write> = [] }

pub data Pick { choice: Text, origin: Origin }

// Which choice of a variant a copy got. `beaten` has the others that were asked for, with the
// weakest first.
pub data Decision { winner: Pick, beaten: List<Pick> }

pub data Node {
  parent: Text?,
  kind: ChildKind,
  origin: Origin,
  variants: Map<Text, Decision> = Map(),
  properties: Map<Text, Property> = Map(),
  removal: Origin? = none,
}

// The nodes are in the order that they were added, and each is directly followed by all that's
// inside it. A removed node stays, so that its path isn't reused and its history can be explained.
pub type Stage { pub readonly nodes: Map<Text, Node> }

pub fn Stage.new() -> Stage { Stage { nodes: Map() } }

// /s/bin/lid is within /s/bin, and /s/bin2 isn't.
pub spec fn is_within(path: Str, ancestor: Str) -> Bool {
  path == ancestor or (path.starts_with(ancestor) and path.get(ancestor.size) == '/')
}

fn is_inside(path: Str, ancestor: Str) -> Bool {
  claim result == is_within(path, ancestor)

  path.strip_prefix(ancestor) is some(rest) and (rest.is_empty() or rest.starts_with("/"))
}

pub spec fn Stage.has_object(self, path: Text) -> Bool {
  @nodes.has(path) and @nodes[path].removal is none
}

pub fn Stage.is_present(self, path: Text) -> Bool {
  claim result == @has_object(path)

  @nodes.get(path) is some(node) and node.removal is none
}

// Every write to a property, from the weakest to the winner.
pub spec fn Stage.history(self, path: Text, name: Text) -> [Write] {
  node = @nodes.get(path) else return []
  property = node.properties.get(name) else return []
  property.beaten + [property.winner]
}

// The object is in the scene, and this assignment gives the property its value.
pub spec fn Stage.obeys(self, path: Text, name: Text, assignment: Frozen<Assignment>) -> Bool {
  @nodes.get(path) is some(node)
    and node.removal is none
    and node.properties.get(name) is some(property)
    and identical(property.winner.assignment, assignment)
}

pub fn Stage.why_missing(self, path: Text) -> Text {
  if @nodes.get(path) is some(node) and node.removal is some(removal) {
    return "{path} is removed at {removal.location}"
  }

  "there's no {path}"
}

pub fn Stage.add(edit self, path: Text, take node: Node) {
  proved require not @nodes.has(path)  // No object ever replaces another.

  @nodes[path] = node
}

// Returns false if there's no such object.
pub fn Stage.set(edit self, path: Text, name: Text, take write: Write) -> Bool {
  claim result == (old self).has_object(path)

  // The write wins, and goes at the end of the history, which loses nothing.
  claim if result { @obeys(path, name, (old write).assignment) }
  claim if result {
    identical(@history(path, name), (old self).history(path, name) + [old write])
  }

  // No other object changes, and no other property of this one.
  claim every other: Text {
    other == path or identical(@nodes.get(other), (old @nodes).get(other))
  }

  claim @has_object(path) == (old self).has_object(path)
  claim if result {
    every other: Text {
      other == name
        or identical(@nodes[path].properties.get(other), (old @nodes)[path].properties.get(other))
    }
  }

  if not @is_present(path) { return false }
  edit node = @nodes[path]
  if edit node.properties.get(name) is some(property) {
    beaten = replace(edit property.winner, write)
    property.beaten.push(beaten)
  } else {
    node.properties[name] = Property { winner: write }
  }

  true
}

// Removes an object and all that's inside it. Returns false if there's no such object.
pub fn Stage.remove(edit self, path: Text, origin: Origin) -> Bool {
  claim result == (old self).has_object(path)
  claim not @has_object(path)
  claim every other: Text {
    if @has_object(other) { (old self).has_object(other) }
  }

  claim every other: Text {
    is_within(other, path) or identical(@nodes.get(other), (old @nodes).get(other))
  }

  if not @is_present(path) { return false }
  first = @nodes.position(path) else panic("the object is present")
  for position in first..@nodes.size {
    if not is_inside(@nodes.key_at(position), path) { break }
    edit node = @nodes.value_at(position)
    if node.removal is none { node.removal = origin }
  }

  true
}
