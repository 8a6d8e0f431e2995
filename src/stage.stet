// The scene while it's being composed: every object by its path, with each property's history.
import ./layer { Layer, Origin }
import ./syntax { Assignment, ChildKind }

pub data Write { assignment: Frozen<Assignment>, layer: Frozen<Layer> }

// `beaten` has the earlier writes, with the weakest first.
pub data Property { winner: Write, beaten: List<Write> = [] }

pub data Node {
  parent: Text?,
  kind: ChildKind,
  origin: Origin,
  properties: Map<Text, Property> = Map(),
}

// The nodes are in the order that they were added, so a parent comes before its children.
pub type Stage { pub readonly nodes: Map<Text, Node> }

pub fn Stage.new() -> Stage { Stage { nodes: Map() } }

pub fn Stage.why_missing(self, path: Text) -> Text { "there's no {path}" }

pub fn Stage.add(edit self, path: Text, take node: Node) {
  require not @nodes.has(path)

  @nodes[path] = node
}

// Returns false if there's no such object.
pub fn Stage.set(edit self, path: Text, name: Text, take write: Write) -> Bool {
  edit node = @nodes.get(path) else return false
  if edit node.properties.get(name) is some(property) {
    beaten = replace(edit property.winner, write)
    property.beaten.push(beaten)
  } else {
    node.properties[name] = Property { winner: write }
  }

  true
}
