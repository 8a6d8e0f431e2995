// Writes the flat scene as JSON, with one object or joint on each line.
import json
import ./flat { Flat, Joint, Placed }
import ./layer { Origin }
import ./pose
import ./stage { Node }

pub fn write<E>(name: Str, scene: Flat, add: fn(Str) fails E) {
  add("\{\"scene\":{json.quote(name)},\n\"objects\":")
  write_list(scene.objects, (path, placed) => object_json(path, placed), add)
  add(",\n\"joints\":")
  write_list(scene.joints, (path, joint) => joint_json(path, joint), add)
  add("}\n")
}

fn write_list<T: Any, E>(entries: Map<Str, T>, to_json: fn(Str, T) -> Text, add: fn(Str) fails E) {
  add("[")
  var separator = "\n"
  for path, entry in entries {
    add(separator)
    add(to_json(path, entry))
    separator = ",\n"
  }

  add("\n]")
}

fn object_json(path: Str, placed: Placed) -> Text {
  node = placed.node
  var entry = start_entry(path, placed)
  if node.kind is :use(template) { entry = entry.text("template", template) }
  if not node.variants.is_empty() { entry = entry.object("variants", variants_json(node)) }
  finish_entry(entry, placed)
}

fn joint_json(path: Str, joint: Joint) -> Text {
  entry = start_entry(path, joint.placed).text("from", joint.from).text("to", joint.to)
  finish_entry(entry, joint.placed)
}

fn start_entry(path: Str, placed: Placed) -> json.Writer {
  json.object().text("path", path).put("parent", placed.node.parent)
}

fn finish_entry(take entry: json.Writer, placed: Placed) -> Text {
  world = json.object()
    .raw("position", pose.position_json(placed.world))
    .raw("orientation", pose.orientation_json(placed.world))
  entry.object("world", world).object("properties", properties_json(placed.node)).finish()
}

fn properties_json(node: Node) -> json.Writer {
  var properties = json.object()
  for name, property in node.properties {
    properties = properties.object(name, sourced(property.winner.json(), property.winner.origin()))
  }

  properties
}

fn variants_json(node: Node) -> json.Writer {
  var variants = json.object()
  for name, decision in node.variants {
    pick = decision.winner
    variants = variants.object(name, sourced(json.quote(pick.choice), pick.origin))
  }

  variants
}

fn sourced(value_json: Str, origin: Origin) -> json.Writer {
  json.object()
    .raw("value", value_json)
    .text("source", "{origin.location}")
    .text("layer", origin.layer.describe())
}
