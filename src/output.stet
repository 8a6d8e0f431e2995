// Writes the flat scene as JSON, with one object on each line.
import json
import ./flat { Flat, Placed }
import ./layer { Layer }
import ./pose
import ./source { Location }
import ./stage { Node }

pub fn write<E>(name: Str, scene: Flat, add: fn(Str) fails E) {
  add("\{\"scene\":{json.quote(name)},\n\"objects\":[")
  var separator = "\n"
  for path, placed in scene.objects {
    add(separator)
    add(object_json(path, placed))
    separator = ",\n"
  }

  add("\n]}\n")
}

fn object_json(path: Str, placed: Placed) -> Text {
  node = placed.node
  var entry = json.object().text("path", path).put("parent", node.parent)
  if node.kind is :use(template) { entry = entry.text("template", template) }
  if not node.variants.is_empty() { entry = entry.object("variants", variants_json(node)) }
  world = json.object()
    .raw("position", pose.position_json(placed.world))
    .raw("orientation", pose.orientation_json(placed.world))
  entry.object("world", world).object("properties", properties_json(node)).finish()
}

fn properties_json(node: Node) -> json.Writer {
  var properties = json.object()
  for name, property in node.properties {
    assignment = property.winner.assignment
    entry = sourced(assignment.new_value.json(), assignment.location, property.winner.layer.value)
    properties = properties.object(name, entry)
  }

  properties
}

fn variants_json(node: Node) -> json.Writer {
  var variants = json.object()
  for name, decision in node.variants {
    pick = decision.winner
    variants = variants.object(
      name,
      sourced(json.quote(pick.choice), pick.origin.location, pick.origin.layer.value),
    )
  }

  variants
}

fn sourced(value_json: Str, location: Location, layer: Layer) -> json.Writer {
  json.object()
    .raw("value", value_json)
    .text("source", "{location}")
    .text("layer", layer.describe())
}
