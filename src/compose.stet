// Expands a scene onto a stage.
//
// A block's children are expanded in full before any of its own statements take effect. So writes
// reach the stage from the innermost layer to the outermost, and the last one wins. Selections go
// the other way: a block's are noted before its children are expanded, since they decide what those
// are.
//
// The parameters named `around` and the other proof-only values are explained in meaning.stet.
import ./layer { Instance, Layer, Origin }
import ./library { Library }
import ./meaning {
  Declaration, Scope, Step, after_applying, after_declaring, aims_at_one, block_steps, child_steps,
  children_steps, copied_steps, is_result_of, picks_in, scene_selections, scene_steps,
}
import ./pose
import ./selections { Requests }
import ./source { Mistake, max_nesting }
import ./stage { Node, Stage, Write }
import ./syntax { Block, Child, Definition }
import ./tree { is_child }

type Composer {
  templates: read Map<Text, Definition>,
  stage: Stage,
  requests: Requests,
  steps: ProofOnly<[Step]>,  // The steps of the scene that have been taken so far.
}

data LayerBlock { layer: Frozen<Layer>, block: read Block }

// Each of the block's overrides is aimed at an object that's there, and gives it its value.
spec fn has_the_last_word(stage: Stage, path: Text, block: Block) -> Bool {
  every target, assignment in block.assignments {
    stage.obeys(path + target.object, target.name, assignment)
  }
}

// Each of the block's selections is aimed at an object that's there, and has that variant.
spec fn can_select(stage: Stage, path: Text, block: Block) -> Bool {
  every target, _ in block.selections {
    stage.has_object(path + target.object)
      and stage.nodes[path + target.object].variants.has(target.name)
  }
}

// Each of the block's settings is aimed at an object that's there, and invents no property.
spec fn can_assign(stage: Stage, path: Text, block: Block) -> Bool {
  every target, assignment in block.assignments {
    stage.has_object(path + target.object)
      and stage.admits(path + target.object, target.name, assignment)
  }
}

spec fn Composer.is_in_step(self) -> Bool { is_result_of(@stage, @templates, @steps) }

// The object can be given children, and the selections that wait for those come from `around`.
spec fn Composer.is_ready(self, path: Text, around: [Scope]) -> Bool {
  @is_in_step() and @stage.is_open(path) and @stage.has_object(path) and every child: Text {
    if is_child(child, path) and not @stage.nodes.has(child) { @requests.come_from(around, child) }
  }
}

// All that has happened since `before` is within `path`, and has lost nothing.
spec fn Composer.only_adds_within(self, before: Composer, path: Text) -> Bool {
  @stage.differs_only_within(before.stage, path)
    and @stage.keeps_nodes(before.stage)
    and @stage.keeps_histories(before.stage)
    and @requests.differ_only_within(before.requests, path)
    and identical(@templates, before.templates)
}

pub fn compose(definitions: Library, scene: Definition) -> Stage fails Mistake {
  claim if succeeds { has_the_last_word(result, "/{scene.name}", scene.body) }
  claim if succeeds { can_select(result, "/{scene.name}", scene.body) }

  // The stage starts with the scene itself, and holds just what the scene's steps call for.
  claim if succeeds {
    result.nodes.size > 0
      and result.nodes.key_at(0) == "/{scene.name}"
      and result.nodes.value_at(0).kind is :object
      and result.nodes.value_at(0).variants.is_empty()
  }

  claim if succeeds {
    is_result_of(result, definitions.templates, scene_steps(definitions.templates, scene))
  }

  var composer = Composer {
    templates: definitions.templates,
    stage: Stage.new(),
    requests: Requests.new(),
    steps: proof_only([]),
  }

  root = "/{scene.name}"
  origin = Origin { location: scene.location, layer: Frozen.of(Layer.scene(scene.name)) }
  composer.stage.add(root, Node { parent: none, kind: :object, origin })
  composer.requests.add(root, scene.body, origin.layer)
  spec top = scene_selections(scene)
  composer.apply_block(root, scene.body, origin.layer, proof_only([top])) catch TooDeep(_) {
    fail origin.mistake("this scene's objects are nested more than {max_nesting} deep")
  }

  take composer.stage
}

fn Composer.apply_block(
  edit self,
  path: Text,
  block: Block,
  layer: Frozen<Layer>,
  around: ProofOnly<[Scope]>,
) {
  max_depth max_nesting
  spec scope = Scope { path, block, layer }
  proved require @is_ready(path, around)
  claim if succeeds {
    identical(@steps, old @steps + block_steps(@templates, scope, around))
  }

  claim if succeeds { @is_ready(path, around) }
  claim if succeeds { @only_adds_within(old self, path) }

  // This holds whatever the templates inside the block, and their variants, have set.
  claim if succeeds {
    has_the_last_word(@stage, path, block) and can_select(@stage, path, block)
  }

  for at, child in block.children {
    // The first `at` children are done.
    invariant identical(@steps, old @steps + children_steps(@templates, scope, around, at))
    invariant @is_ready(path, around)  // The next one can follow them.
    invariant @only_adds_within(old self, path)

    @add_child(path, child, layer, around)
  }

  @apply_statements(path, block, layer)
}

// Applies what a block says about objects that are already there.
fn Composer.apply_statements(edit self, path: Text, block: Block, layer: Frozen<Layer>) {
  spec scope = Scope { path, block, layer }
  proved require @is_in_step()
  claim if succeeds {
    identical(@steps, old @steps + [:apply(scope)]) and @is_in_step()
  }

  claim if succeeds { @only_adds_within(old self, path) }
  claim if succeeds {
    has_the_last_word(@stage, path, block) and can_select(@stage, path, block)
  }

  claim if succeeds { @stage.has_object(path) == (old @stage).has_object(path) }
  claim identical(@requests, old @requests) and @stage.last_path() == (old @stage).last_path()

  apply_removals(edit @stage, path, block, layer)
  check_selections(@stage, path, block, layer)
  apply_assignments(edit @stage, path, block, layer)
  proof after_applying(old @stage, @stage, @templates, @steps, scope)
  @steps = proof_only(@steps + [:apply(scope)])
}

fn Composer.add_child(
  edit self,
  parent: Text,
  child: Child,
  layer: Frozen<Layer>,
  around: ProofOnly<[Scope]>,
) {
  proved require @is_ready(parent, around)
  claim if succeeds {
    identical(@steps, old @steps + child_steps(@templates, parent, child, layer, around))
  }

  claim if succeeds { @is_ready(parent, around) }

  // Nothing that's said about one copy, by its template or by its use, changes anything else.
  claim if succeeds { @only_adds_within(old self, "{parent}/{child.name}") }

  // The block of a use beats the template that it copies.
  claim if succeeds {
    has_the_last_word(@stage, "{parent}/{child.name}", child.body)
  }

  path = "{parent}/{child.name}"
  spec declaration = Declaration { path, parent, child, layer, around }
  origin = Origin { location: child.location, layer }
  @requests.add(path, child.body, layer)
  prove is_child(path, parent)
  prove @stage.nodes.has(path) or @requests.come_from([declaration.body()] + around, path)
  var node = Node { parent, kind: child.kind, origin }
  match child.kind {
    :object | :joint(_) => @declare(path, node, proof_only(declaration))
    :use(template) =>
      @add_copy(Instance { template, path, used_at: origin }, node, proof_only(declaration))
  }

  @apply_block(path, child.body, layer, proof_only(declaration.inside(@templates)))
}

// Applies a template's own statements, and then the chosen block of each of its variants.
fn Composer.add_copy(edit self, instance: Instance, take node: Node, use: ProofOnly<Declaration>) {
  proved require use.child.kind == :use(instance.template) and instance == use.instance()
  proved require identical(node, Node {
    parent: use.parent,
    kind: use.child.kind,
    origin: use.origin(),
  })

  proved require @stage.has_room_for(use.path, use.parent) and @is_in_step()
  proved require @stage.nodes.has(use.path)
    or @requests.come_from([use.body()] + use.around, use.path)
  claim if succeeds {
    identical(
      @steps,
      old @steps + [:declare(use)] + copied_steps(@templates, use, use.copied(@templates).size),
    )
  }

  claim if succeeds { @is_ready(use.path, use.inside(@templates)) }
  claim if succeeds { @only_adds_within(old self, use.path) }

  templates = @templates
  template = templates.get(instance.template) else panic("the library checked every use")
  var layers: List<LayerBlock> = [
    LayerBlock { layer: Frozen.of(Layer.template(instance)), block: template.body },
  ]

  spec copied = use.copied(templates)
  spec asked = @requests
  spec is_new = not @stage.nodes.has(use.path)  // Otherwise `declare` fails below.
  for name, variant in template.variants {
    invariant layers.size >= 1 and layers.size + _rest.size() == copied.size
    invariant every at in 0..template.variants.size {
      _rest.has(template.variants.key_at(at)) == (at >= layers.size - 1)
    }

    invariant if is_new {
      every at, entry in layers { entry.is_scope(use.path, copied[at]) }
    }

    invariant every object: Text {
      every other: Text {
        (object == use.path and template.variants.has(other) and not _rest.has(other))
          or @requests.pending(object, other) == asked.pending(object, other)
      }
    }

    invariant every other: Text {
      node.variants.has(other) == (template.variants.has(other) and not _rest.has(other))
    }

    invariant if is_new {
      every other, made in node.variants {
        made.history() == use.picks(other, template.variants[other])
      }
    }

    decision = @requests.decide(instance.path, name, variant, layers[0].layer)
    choice = decision.winner.choice
    layer = Frozen.of(Layer.choice(instance, name, choice))
    layers.push(LayerBlock { layer, block: variant.choices[choice] })
    node.variants[name] = decision
  }

  @declare(instance.path, node, use)
  spec decided = @requests
  for at, entry in reverse layers {
    invariant every object: Text {
      every name: Text {
        @requests.pending(object, name)
          == picks_in(copied[at..], object, name) + decided.pending(object, name)
      }
    }

    invariant @requests.differ_only_within(decided, use.path)

    @requests.add(instance.path, entry.block, entry.layer)
  }

  spec started = self
  for at, entry in layers {
    invariant identical(@steps, started.steps + copied_steps(templates, use, at))
    invariant @is_ready(use.path, use.inside(templates))
    invariant @only_adds_within(started, use.path)

    @apply_block(instance.path, entry.block, entry.layer, proof_only(use.inside(templates)))
  }
}

spec fn LayerBlock.is_scope(self, path: Text, scope: Scope) -> Bool {
  identical(scope, Scope { path, block: @block, layer: @layer })
}

fn Composer.declare(edit self, path: Text, take node: Node, declaration: ProofOnly<Declaration>) {
  proved require @is_in_step() and @stage.has_room_for(path, node.parent)
  proved require path == declaration.path
    and node.parent == declaration.parent
    and node.properties.is_empty()
    and node.removal is none
  proved require @stage.nodes.has(path) or declaration.describes(@templates, node)
  claim succeeds == not (old @stage).nodes.has(path)
  claim if succeeds {
    identical(@steps, old @steps + [:declare(declaration)]) and @is_in_step()
  }

  claim if succeeds {
    @only_adds_within(old self, path) and @stage.last_path() == path and @stage.has_object(path)
  }

  claim identical(@requests, old @requests)

  if @stage.nodes.get(path) is some(first) {
    fail node.origin.mistake("{path} is already declared at {first.origin.location}")
  }

  @stage.add(path, node)
  proof after_declaring(old @stage, @stage, @templates, @steps, declaration)
  @steps = proof_only(@steps + [:declare(declaration)])
}

fn apply_removals(edit stage: Stage, path: Text, block: Block, layer: Frozen<Layer>) {
  claim if succeeds {
    every removal in block.removals {
      (old stage).has_object(path + removal.object) and not stage.has_object(path + removal.object)
    }
  }

  claim if succeeds {
    every object: Text {
      stage.has_object(object)
        == ((old stage).has_object(object) and not Scope { path, block, layer }.removes(object))
    }
  }

  claim stage.last_path() == (old stage).last_path() and stage.paths() == (old stage).paths()
  claim stage.differs_only_within(old stage, path)
  claim every object: Text {
    every name: Text {
      identical(stage.history(object, name), (old stage).history(object, name))
    }
  }

  claim stage.keeps_nodes(old stage)

  for removal in block.removals {
    object = path + removal.object
    origin = Origin { location: removal.location, layer }
    if not stage.remove(object, origin) {
      fail origin.mistake("nothing to remove: {stage.why_missing(object)}")
    }
  }
}

fn check_selections(stage: Stage, path: Text, block: Block, layer: Frozen<Layer>) {
  claim succeeds == can_select(stage, path, block)

  for target, selection in block.selections {
    object = path + target.object
    origin = Origin { location: selection.location, layer }
    if not stage.is_present(object) {
      fail origin.mistake("can't select `{target.name}`: {stage.why_missing(object)}")
    }

    if not stage.nodes[object].variants.has(target.name) {
      fail origin.mistake("{object} has no variant `{target.name}`")
    }
  }
}

fn apply_assignments(edit stage: Stage, path: Text, block: Block, layer: Frozen<Layer>) {
  spec scope = Scope { path, block, layer }
  claim if succeeds { has_the_last_word(stage, path, block) }
  claim stage.last_path() == (old stage).last_path() and stage.paths() == (old stage).paths()
  claim stage.differs_only_within(old stage, path)
  claim if succeeds {
    every object: Text {
      every name: Text {
        identical(
          stage.history(object, name),
          (old stage).history(object, name) + scope.writes(object, name),
        )
      }
    }
  }

  claim stage.keeps_nodes(old stage)
  claim every object: Text { stage.has_object(object) == (old stage).has_object(object) }
  claim succeeds == can_assign(old stage, path, block)

  for target, assignment in block.assignments {
    invariant every other: Text { stage.has_object(other) == (old stage).has_object(other) }
    invariant every done, written in block.assignments {
      _rest.has(done) or stage.obeys(path + done.object, done.name, written)
    }

    invariant every done, written in block.assignments {
      _rest.has(done) or (old stage).admits(path + done.object, done.name, written)
    }

    invariant every object: Text {
      every name: Text {
        identical(
          stage.history(object, name),
          if scope.target(object, name) is some(aim) and _rest.has(aim) {
            (old stage).history(object, name)
          } else {
            (old stage).history(object, name) + scope.writes(object, name)
          },
        )
      }
    }

    proof aims_at_one(scope, target)
    object = path + target.object
    prove identical(stage.history(object, target.name), (old stage).history(object, target.name))
    if not assignment.may_create
        and stage.nodes.get(object) is some(node)
        and node.removal is none
        and not node.has_property(target.name) {
      origin = Origin { location: assignment.location, layer }
      fail origin.mistake(why_not_overridden(object, node, target.name))
    }

    if not stage.set(object, target.name, Write { assignment, layer }) {
      origin = Origin { location: assignment.location, layer }
      fail origin.mistake("can't set `{target.name}`: {stage.why_missing(object)}")
    }
  }
}

// Says that the object has no such property, and what its author may have meant.
fn why_not_overridden(path: Str, node: Node, name: Str) -> Text {
  var names = node.properties.keys()
  names.push_unique(pose.position_property)
  names.push_unique(pose.rotation_property)
  advice = if node.variants.has(name) {
    "to choose a variant, use `select` instead; "
  } else if node.kind is :joint(_) and name is "from" | "to" {
    "to change a joint's ends, `remove` the joint and declare another; "
  } else {
    ""
  }

  "can't override `{name}`: {path} has no such property, only: {names.join(", ")}; "
    + "{advice}to make a new property, use `add`"
}
