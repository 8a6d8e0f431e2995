// Cuts a flat scene down to the objects that `--only` names, and what they need.
import ./flat { Flat }
import ./stage { Stage }

// A path that isn't an object's.
pub data NotAnObject { message: Text }

// `whole` is the flat scene of `stage`.
pub fn cut(stage: Stage, whole: Flat, only: [Text]) -> Flat fails NotAnObject {
  for path in only {
    if not whole.objects.has(path) { fail NotAnObject { message: why_not(stage, path) } }
  }

  inside = contents(stage, only)
  var kept = copy inside
  for path, joint in whole.joints {
    // A joint brings both of its ends, or it would be bolted to nothing.
    if inside.has(joint.from) or inside.has(joint.to) {
      kept.add(path)
      kept.add(joint.from)
      kept.add(joint.to)
    }
  }

  whole.restricted_to(with_enclosing(stage, kept))
}

fn why_not(stage: Stage, path: Text) -> Text {
  node = stage.nodes.get(path)
    else return "`{path}` names nothing; every path starts with {stage.nodes.key_at(0)}"
  removal = node.removal else return "`{path}` names a joint, and not an object"
  "`{path}` names something that was removed at {removal.location}"
}

// Returns these objects and all that's inside them. A parent comes before its children, so one pass
// is enough.
fn contents(stage: Stage, objects: [Text]) -> Set<Str> {
  named = Set.of(objects)
  var inside = Set<Str>()
  for path, node in stage.nodes {
    if named.has(path) or (node.parent is some(parent) and inside.has(parent)) { inside.add(path) }
  }

  inside
}

fn with_enclosing(stage: Stage, take paths: Set<Str>) -> Set<Str> {
  for at in reverse 0..stage.nodes.size {
    if paths.has(stage.nodes.key_at(at)) and stage.nodes.value_at(at).parent is some(parent) {
      paths.add(parent)
    }
  }

  paths
}
