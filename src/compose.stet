// Expands a scene onto a stage.
//
// A block's children are expanded in full before any of its own statements take effect. So writes
// reach the stage from the innermost layer to the outermost, and the last one wins. Selections go
// the other way: a block's are noted before its children are expanded, since they decide what those
// are.
import ./layer { Instance, Layer, Origin }
import ./library { Library }
import ./selections { Requests }
import ./source { Mistake, max_nesting }
import ./stage { Node, Stage, Write }
import ./syntax { Block, Child, Definition }

type Composer { templates: read Map<Text, Definition>, stage: Stage, requests: Requests }

data LayerBlock { layer: Frozen<Layer>, block: read Block }

// Each of the block's overrides is aimed at an object that's there, and gives it its value.
spec fn has_the_last_word(stage: Stage, path: Text, block: Block) -> Bool {
  every target, assignment in block.assignments {
    stage.obeys(path + target.object, target.name, assignment)
  }
}

pub fn compose(definitions: Library, scene: Definition) -> Stage fails Mistake {
  claim if succeeds { has_the_last_word(result, "/{scene.name}", scene.body) }

  var composer = Composer {
    templates: definitions.templates,
    stage: Stage.new(),
    requests: Requests.new(),
  }

  root = "/{scene.name}"
  origin = Origin { location: scene.location, layer: Frozen.of(Layer.scene(scene.name)) }
  add_node(edit composer.stage, root, Node { parent: none, kind: :object, origin })
  composer.requests.add(root, scene.body, origin.layer)
  composer.apply_block(root, scene.body, origin.layer) catch TooDeep(_) {
    fail origin.mistake("this scene's objects are nested more than {max_nesting} deep")
  }

  take composer.stage
}

fn Composer.apply_block(edit self, path: Text, block: Block, layer: Frozen<Layer>) {
  max_depth max_nesting
  proved require @stage.is_open(path)
  claim if succeeds { @stage.is_open(path) }

  claim if succeeds { @stage.differs_only_within(old @stage, path) }
  claim if succeeds { @stage.keeps_histories(old @stage) }

  // This holds whatever the templates inside the block, and their variants, have set.
  claim if succeeds { has_the_last_word(@stage, path, block) }

  for child in block.children {
    invariant @stage.is_open(path)

    @add_child(path, child, layer)
  }

  apply_removals(edit @stage, path, block, layer)
  check_selections(@stage, path, block, layer)
  apply_assignments(edit @stage, path, block, layer)
}

fn Composer.add_child(edit self, parent: Text, child: Child, layer: Frozen<Layer>) {
  proved require @stage.is_open(parent)
  claim if succeeds { @stage.is_open(parent) }

  // Nothing that's said about one copy, by its template or by its use, changes anything else.
  claim if succeeds {
    @stage.differs_only_within(old @stage, "{parent}/{child.name}")
  }

  claim if succeeds { @stage.keeps_histories(old @stage) }

  // The block of a use beats the template that it copies.
  claim if succeeds {
    has_the_last_word(@stage, "{parent}/{child.name}", child.body)
  }

  path = "{parent}/{child.name}"
  origin = Origin { location: child.location, layer }
  @requests.add(path, child.body, layer)
  var node = Node { parent, kind: child.kind, origin }
  match child.kind {
    :object | :joint(_) => add_node(edit @stage, path, node)
    :use(template) => @add_copy(Instance { template, path, used_at: origin }, node)
  }

  @apply_block(path, child.body, layer)
}

// Applies a template's own statements, and then the chosen block of each of its variants.
fn Composer.add_copy(edit self, instance: Instance, take node: Node) {
  proved require @stage.has_room_for(instance.path, node.parent)
  claim if succeeds { @stage.is_open(instance.path) }
  claim if succeeds { @stage.differs_only_within(old @stage, instance.path) }
  claim if succeeds { @stage.keeps_histories(old @stage) }

  templates = @templates
  template = templates.get(instance.template) else panic("the library checked every use")
  var layers: List<LayerBlock> = [
    LayerBlock { layer: Frozen.of(Layer.template(instance)), block: template.body },
  ]

  for name, variant in template.variants {
    decision = @requests.decide(instance.path, name, variant, layers[0].layer)
    choice = decision.winner.choice
    layer = Frozen.of(Layer.choice(instance, name, choice))
    layers.push(LayerBlock { layer, block: variant.choices[choice] })
    node.variants[name] = decision
  }

  add_node(edit @stage, instance.path, node)
  for _, entry in reverse layers { @requests.add(instance.path, entry.block, entry.layer) }
  for entry in layers {
    invariant @stage.is_open(instance.path)

    @apply_block(instance.path, entry.block, entry.layer)
  }
}

fn add_node(edit stage: Stage, path: Text, take node: Node) {
  proved require stage.has_room_for(path, node.parent)

  if stage.nodes.get(path) is some(first) {
    fail node.origin.mistake("{path} is already declared at {first.origin.location}")
  }

  stage.add(path, node)
}

fn apply_removals(edit stage: Stage, path: Text, block: Block, layer: Frozen<Layer>) {
  claim if succeeds {
    every removal in block.removals {
      (old stage).has_object(path + removal.object) and not stage.has_object(path + removal.object)
    }
  }

  claim stage.last_path() == (old stage).last_path()
  claim stage.differs_only_within(old stage, path)
  claim stage.keeps_histories(old stage)

  for removal in block.removals {
    object = path + removal.object
    origin = Origin { location: removal.location, layer }
    if not stage.remove(object, origin) {
      fail origin.mistake("nothing to remove: {stage.why_missing(object)}")
    }
  }
}

fn check_selections(stage: Stage, path: Text, block: Block, layer: Frozen<Layer>) {
  claim succeeds == every target, _ in block.selections {
    stage.has_object(path + target.object)
      and stage.nodes[path + target.object].variants.has(target.name)
  }

  for target, selection in block.selections {
    object = path + target.object
    origin = Origin { location: selection.location, layer }
    if not stage.is_present(object) {
      fail origin.mistake("can't select `{target.name}`: {stage.why_missing(object)}")
    }

    if not stage.nodes[object].variants.has(target.name) {
      fail origin.mistake("{object} has no variant `{target.name}`")
    }
  }
}

fn apply_assignments(edit stage: Stage, path: Text, block: Block, layer: Frozen<Layer>) {
  claim if succeeds { has_the_last_word(stage, path, block) }
  claim stage.last_path() == (old stage).last_path()
  claim stage.differs_only_within(old stage, path)
  claim stage.keeps_histories(old stage)
  claim succeeds
    == every target, _ in block.assignments { (old stage).has_object(path + target.object) }

  for target, assignment in block.assignments {
    invariant every other: Text { stage.has_object(other) == (old stage).has_object(other) }
    invariant every done, written in block.assignments {
      _rest.has(done) or stage.obeys(path + done.object, done.name, written)
    }

    object = path + target.object
    if not stage.set(object, target.name, Write { assignment, layer }) {
      origin = Origin { location: assignment.location, layer }
      fail origin.mistake("can't set `{target.name}`: {stage.why_missing(object)}")
    }
  }
}
