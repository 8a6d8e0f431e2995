// Writes the flat scene as JSON, with one object on each line.
import json
import ./layer { Layer }
import ./source { Location }
import ./stage { Node, Stage }

pub fn write<E>(name: Str, stage: Stage, add: fn(Str) fails E) {
  add("\{\"scene\":{json.quote(name)},\n\"objects\":[")
  var separator = "\n"
  for path, node in stage.nodes {
    if node.removal is not none { continue }
    add(separator)
    add(object_json(path, node))
    separator = ",\n"
  }

  add("\n]}\n")
}

fn object_json(path: Str, node: Node) -> Text {
  var properties = json.object()
  for name, property in node.properties {
    write = property.winner
    value = write.assignment.new_value.json()
    properties =
      properties.object(name, sourced(value, write.assignment.location, write.layer.value))
  }

  var entry = json.object().text("path", path).put("parent", node.parent)
  if node.kind is :use(template) { entry = entry.text("template", template) }
  if not node.variants.is_empty() { entry = entry.object("variants", variants_json(node)) }
  entry.object("properties", properties).finish()
}

fn variants_json(node: Node) -> json.Writer {
  var variants = json.object()
  for name, decision in node.variants {
    pick = decision.winner
    variants = variants.object(
      name,
      sourced(json.quote(pick.choice), pick.origin.location, pick.origin.layer.value),
    )
  }

  variants
}

fn sourced(value_json: Str, location: Location, layer: Layer) -> json.Writer {
  json.object()
    .raw("value", value_json)
    .text("source", "{location}")
    .text("layer", layer.describe())
}
