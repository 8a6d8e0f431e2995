// Expands a scene onto a stage.
//
// A block's children are expanded in full before any of its own statements take effect. So writes
// reach the stage from the innermost layer to the outermost, and the last one wins.
import ./layer { Instance, Layer, Origin }
import ./library { Library }
import ./source { Mistake, max_nesting }
import ./stage { Node, Stage, Write }
import ./syntax { Block, Child, Definition }

type Composer { templates: read Map<Text, Definition>, stage: Stage }

pub fn compose(definitions: Library, scene: Definition) -> Stage fails Mistake {
  var composer = Composer { templates: definitions.templates, stage: Stage.new() }
  root = "/{scene.name}"
  origin = Origin { location: scene.location, layer: Frozen.of(Layer.scene(scene.name)) }
  add_node(edit composer.stage, root, Node { parent: none, kind: :object, origin })
  composer.apply_block(root, scene.body, origin.layer) catch TooDeep(_) {
    fail origin.mistake("this scene's objects are nested more than {max_nesting} deep")
  }

  take composer.stage
}

fn Composer.apply_block(edit self, path: Text, block: Block, layer: Frozen<Layer>) {
  max_depth max_nesting

  for child in block.children { @add_child(path, child, layer) }
  apply_removals(edit @stage, path, block, layer)
  apply_assignments(edit @stage, path, block, layer)
}

fn Composer.add_child(edit self, parent: Text, child: Child, layer: Frozen<Layer>) {
  path = "{parent}/{child.name}"
  origin = Origin { location: child.location, layer }
  add_node(edit @stage, path, Node { parent, kind: child.kind, origin })
  match child.kind {
    :object => @apply_block(path, child.body, layer)
    :use(template) => @apply_use(Instance { template, path, used_at: origin }, child.body)
  }
}

fn Composer.apply_use(edit self, instance: Instance, overrides: Block) {
  templates = @templates
  template = templates.get(instance.template) else panic("the library checked every use")
  @apply_block(instance.path, template.body, Frozen.of(Layer.template(instance)))
  @apply_block(instance.path, overrides, instance.used_at.layer)
}

fn add_node(edit stage: Stage, path: Text, take node: Node) {
  if stage.nodes.get(path) is some(first) {
    fail node.origin.mistake("{path} is already declared at {first.origin.location}")
  }

  stage.add(path, node)
}

fn apply_removals(edit stage: Stage, path: Text, block: Block, layer: Frozen<Layer>) {
  for removal in block.removals {
    object = path + removal.object
    origin = Origin { location: removal.location, layer }
    if not stage.remove(object, origin) {
      fail origin.mistake("nothing to remove: {stage.why_missing(object)}")
    }
  }
}

fn apply_assignments(edit stage: Stage, path: Text, block: Block, layer: Frozen<Layer>) {
  for target, assignment in block.assignments {
    object = path + target.object
    if not stage.set(object, target.name, Write { assignment, layer }) {
      origin = Origin { location: assignment.location, layer }
      fail origin.mistake("can't set `{target.name}`: {stage.why_missing(object)}")
    }
  }
}
