// Writes the flat scene as JSON, with one object on each line.
import json
import ./layer { Layer }
import ./source { Location }
import ./stage { Node, Stage }

pub fn write<E>(name: Str, stage: Stage, add: fn(Str) fails E) {
  add("\{\"scene\":{json.quote(name)},\n\"objects\":[")
  var separator = "\n"
  for path, node in stage.nodes {
    if node.removal is not none { continue }
    add(separator)
    add(object_json(path, node))
    separator = ",\n"
  }

  add("\n]}\n")
}

fn object_json(path: Str, node: Node) -> Text {
  var properties = json.object()
  for name, property in node.properties {
    write = property.winner
    value = write.assignment.new_value.json()
    properties =
      properties.object(name, sourced(value, write.assignment.location, write.layer.value))
  }

  var entry = json.object().text("path", path).put("parent", node.parent)
  if node.kind is :use(template) { entry = entry.text("template", template) }
  entry.object("properties", properties).finish()
}

fn sourced(value_json: Str, location: Location, layer: Layer) -> json.Writer {
  json.object()
    .raw("value", value_json)
    .text("source", "{location}")
    .text("layer", layer.describe())
}
