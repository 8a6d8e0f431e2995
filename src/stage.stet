// The scene while it's being composed: every object by its path, with each property's history.
import ./layer { Layer, Origin }
import ./syntax { Assignment, ChildKind }

pub data Write { assignment: Frozen<Assignment>, layer: Frozen<Layer> }

pub fn Write.json(self) -> Text { @assignment.new_value.json() }
pub fn Write.origin(self) -> Origin { Origin { location: @assignment.location, layer: @layer } }

// `beaten` has the earlier writes, with the weakest first.
pub data Property { winner: Write, beaten: List<Write> = [] }

pub data Pick { choice: Text, origin: Origin }

// Which choice of a variant a copy got. `beaten` has the others that were asked for, with the
// weakest first.
pub data Decision { winner: Pick, beaten: List<Pick> }

pub data Node {
  parent: Text?,
  kind: ChildKind,
  origin: Origin,
  variants: Map<Text, Decision> = Map(),
  properties: Map<Text, Property> = Map(),
  removal: Origin? = none,
}

// The nodes are in the order that they were added, and each is directly followed by all that's
// inside it. A removed node stays, so that its path isn't reused and its history can be explained.
pub type Stage { pub readonly nodes: Map<Text, Node> }

pub fn Stage.new() -> Stage { Stage { nodes: Map() } }

pub fn is_inside(path: Str, ancestor: Str) -> Bool {
  path.strip_prefix(ancestor) is some(rest) and (rest.is_empty() or rest.starts_with("/"))
}

pub fn Stage.is_present(self, path: Text) -> Bool {
  @nodes.get(path) is some(node) and node.removal is none
}

pub fn Stage.why_missing(self, path: Text) -> Text {
  if @nodes.get(path) is some(node) and node.removal is some(removal) {
    return "{path} is removed at {removal.location}"
  }

  "there's no {path}"
}

pub fn Stage.add(edit self, path: Text, take node: Node) {
  require not @nodes.has(path)

  @nodes[path] = node
}

// Returns false if there's no such object.
pub fn Stage.set(edit self, path: Text, name: Text, take write: Write) -> Bool {
  if not @is_present(path) { return false }
  edit node = @nodes[path]
  if edit node.properties.get(name) is some(property) {
    beaten = replace(edit property.winner, write)
    property.beaten.push(beaten)
  } else {
    node.properties[name] = Property { winner: write }
  }

  true
}

// Removes an object and all that's inside it. Returns false if there's no such object.
pub fn Stage.remove(edit self, path: Text, origin: Origin) -> Bool {
  if not @is_present(path) { return false }
  first = @nodes.position(path) else panic("the object is present")
  for position in first..@nodes.size {
    if not is_inside(@nodes.key_at(position), path) { break }
    edit node = @nodes.value_at(position)
    if node.removal is none { node.removal = origin }
  }

  true
}
