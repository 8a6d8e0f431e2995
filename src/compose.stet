// Expands a scene onto a stage.
import ./layer { Layer, Origin }
import ./source { Mistake }
import ./stage { Node, Stage, Write }
import ./syntax { Block, Child, Definition }

type Composer { stage: Stage }

pub fn compose(scene: Definition) -> Stage fails Mistake {
  var composer = Composer { stage: Stage.new() }
  root = "/{scene.name}"
  origin = Origin { location: scene.location, layer: Frozen.of(Layer.scene(scene.name)) }
  add_node(edit composer.stage, root, Node { parent: none, origin })
  composer.apply_block(root, scene.body, origin.layer)
  take composer.stage
}

fn Composer.apply_block(edit self, path: Text, block: Block, layer: Frozen<Layer>) {
  for child in block.children { @add_child(path, child, layer) }
  for name, assignment in block.assignments {
    if not @stage.set(path, name, Write { assignment, layer }) { panic("the object was added") }
  }
}

fn Composer.add_child(edit self, parent: Text, child: Child, layer: Frozen<Layer>) {
  path = "{parent}/{child.name}"
  origin = Origin { location: child.location, layer }
  add_node(edit @stage, path, Node { parent, origin })
  @apply_block(path, child.body, layer)
}

fn add_node(edit stage: Stage, path: Text, take node: Node) {
  if stage.nodes.get(path) is some(first) {
    fail Mistake {
      location: node.origin.location,
      message: "{path} is already declared at {first.origin.location}",
    }
  }

  stage.add(path, node)
}
