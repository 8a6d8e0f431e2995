// Tells the history of an object's properties and variants.
import ./flat { Flat }
import ./layer { Origin }
import ./pose
import ./stage { Decision, Node, Property, Stage }

// The question names something that the scene doesn't have.
pub data NotFound { message: Text }

// `question` is an object's path, which asks about all of it, or PATH.NAME.
pub fn explain(stage: Stage, scene: Flat, question: Str) -> Text fails NotFound {
  (path, wanted) = question.cut('.')
  node = stage.nodes.get(path)
    else fail NotFound { message: "there's no {path}{stage.hint_for(path)}" }

  if wanted is some(name) and not knows(node, name) {
    fail NotFound { message: "{path} has no property or variant `{name}`" }
  }

  var lines = introduction(stage, scene, path)
  for name, decision in node.variants {
    if wanted is none or wanted == name { lines.append(decision_history(stage, name, decision)) }
  }

  for name, property in node.properties {
    if wanted is none or wanted == name { lines.append(property_history(stage, name, property)) }
  }

  asks_about_pose = if wanted is some(name) { pose.is_pose_property(name) } else { true }
  if asks_about_pose and node.removal is none { lines.append(pose_history(stage, scene, path)) }
  lines.join("\n") + "\n"
}

fn knows(node: Node, name: Str) -> Bool { node.has_property(name) or node.variants.has(name) }

fn introduction(stage: Stage, scene: Flat, path: Str) -> List<Text> {
  node = stage.nodes[path]
  var lines: List<Text> = [path, "  declared at {node.origin.location}"]
  for use in node.origin.layer.trail() { lines.push("  {use}") }
  if scene.joints.get(path) is some(joint) { lines.push("  connects {joint.from} to {joint.to}") }
  if node.removal is some(removal) {
    lines.push("  removed at {describe(stage, removal)}, so it isn't in the flat scene")
  }

  lines
}

fn decision_history(stage: Stage, name: Str, decision: Decision) -> List<Text> {
  var lines: List<Text> = ["", "select {name} = {decision.winner.choice}"]
  for index, pick in decision.beaten + [decision.winner] {
    lines.push("  {index + 1}. {pick.choice} from {describe(stage, pick.origin)}")
  }

  lines
}

fn property_history(stage: Stage, name: Str, property: Property) -> List<Text> {
  var lines: List<Text> = ["", "{name} = {property.winner.json()}"]
  for index, write in property.beaten + [property.winner] {
    lines.push("  {index + 1}. {write.json()} from {describe(stage, write.origin())}")
  }

  lines
}

// Lists every position and rotation that goes into the object's pose, from the scene inward.
fn pose_history(stage: Stage, scene: Flat, path: Str) -> List<Text> {
  world = scene.placed(path).world
  var lines: List<Text> = [
    "",
    "world position {pose.position_json(world)}, orientation {pose.orientation_json(world)}",
  ]

  for ancestor in lineage(stage, path) {
    for name in [pose.position_property, pose.rotation_property] {
      write = stage.nodes[ancestor].properties.get(name)?.winner else continue
      lines.push("  {ancestor}.{name} = {write.json()} from {describe(stage, write.origin())}")
    }
  }

  lines
}

// Returns the paths from the scene down to this object.
fn lineage(stage: Stage, path: Str) -> List<Text> {
  var paths: List<Text> = [path]
  while stage.nodes[paths[paths.size - 1]].parent is some(parent) { paths.push(parent) }
  paths.reversed()
}

fn describe(stage: Stage, origin: Origin) -> Text {
  place = "{origin.location}, in {origin.layer.describe()}"
  :choice(instance, variant, _) = origin.layer.value else return place
  "{place}, chosen at {stage.nodes[instance.path].variants[variant].winner.origin.location}"
}
