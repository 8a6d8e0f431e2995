// Expands a scene onto a stage.
//
// A block's children are expanded in full before any of its own statements take effect. So writes
// reach the stage from the innermost layer to the outermost, and the last one wins. Selections go
// the other way: they decide what a copy's children are, so a copy looks them up in the blocks that
// are still waiting to be applied.
//
// The parameters named `around` and the proof-only values are explained in meaning.stet.
import ./layer { Instance, Layer, Origin }
import ./library { Library }
import ./meaning {
  Declaration, Step, after_applying, after_declaring, aims_at_one, block_steps, child_steps,
  children_steps, copied_steps, is_result_of, path_of, row_steps, scene_steps, size_of,
  strongest_position,
}
import ./pose
import ./row { Index, differs_only_in_position }
import ./scope { Scope }
import ./selections
import ./source { Mistake, max_nesting }
import ./stage { Node, Stage, Write, ancestors_are_present, no_path_is_empty }
import ./syntax { Assignment, Block, Child, Definition, Edits }
import ./targets { has_a_target }
import ./tree { is_child, is_within }

type Composer {
  templates: read Map<Text, Definition>,
  stage: Stage,
  steps: ProofOnly<[Step]>,  // The steps of the scene that have been taken so far.
}

data LayerBlock { layer: Frozen<Layer>, block: read Block }

// Each of the block's overrides is aimed at an object that's there, and gives it its value.
spec fn has_the_last_word(stage: Stage, path: Text, edits: Edits) -> Bool {
  every target, assignment in edits.assignments {
    stage.obeys(path + target.object, target.name, assignment)
  }
}

// Each of the block's selections is aimed at an object that's there, and has that variant.
spec fn can_select(stage: Stage, path: Text, edits: Edits) -> Bool {
  every target, _ in edits.selections {
    stage.has_object(path + target.object)
      and stage.nodes[path + target.object].variants.has(target.name)
  }
}

// Each of the block's settings is aimed at an object that's there, and invents no property.
spec fn can_assign(stage: Stage, path: Text, edits: Edits) -> Bool {
  every target, assignment in edits.assignments {
    stage.has_object(path + target.object)
      and stage.admits(path + target.object, target.name, assignment)
  }
}

spec fn Composer.is_in_step(self) -> Bool { is_result_of(@stage, @templates, @steps) }

// The object can be given children.
spec fn Composer.is_ready(self, path: Text) -> Bool {
  @is_in_step() and @stage.is_open(path) and @stage.has_object(path)
}

// All that has happened since `before` is within `path`, and has lost nothing.
spec fn Composer.only_adds_within(self, before: Composer, path: Text) -> Bool {
  @stage.differs_only_within(before.stage, path)
    and @stage.keeps_nodes(before.stage)
    and @stage.keeps_histories(before.stage)
    and identical(@templates, before.templates)
}

pub fn compose(definitions: Library, scene: Definition) -> Stage fails Mistake {
  claim if succeeds { has_the_last_word(result, "/{scene.name}", scene.body.edits) }
  claim if succeeds { can_select(result, "/{scene.name}", scene.body.edits) }

  // The stage starts with the scene itself, and holds just what the scene's steps call for.
  claim if succeeds {
    result.nodes.size > 0
      and result.nodes.key_at(0) == "/{scene.name}"
      and result.nodes.value_at(0).kind is :object
      and result.nodes.value_at(0).variants.is_empty()
  }

  claim if succeeds {
    is_result_of(result, definitions.templates, scene_steps(definitions.templates, scene))
  }

  var composer = Composer {
    templates: definitions.templates,
    stage: Stage.new(),
    steps: proof_only([]),
  }

  root = "/{scene.name}"
  origin = Origin { location: scene.location, layer: Frozen.of(Layer.scene(scene.name)) }
  composer.stage.add(root, Node { parent: none, kind: :object, origin })
  scope = Scope { path: root, edits: scene.body.edits, layer: origin.layer }
  composer.apply_block(scene.body.children, [scope]) catch TooDeep(_) {
    fail origin.mistake("this scene's objects are nested more than {max_nesting} deep")
  }

  take composer.stage
}

// `around` starts with the block that has these children.
fn Composer.apply_block(edit self, children: [Child], around: [Scope]) {
  require not around.is_empty()
  max_depth max_nesting
  spec path = around[0].path
  proved require @is_ready(path)
  claim if succeeds {
    identical(@steps, old @steps + block_steps(@templates, children, around[0], around[1..]))
  }

  claim if succeeds { @is_ready(path) }
  claim if succeeds { @only_adds_within(old self, path) }

  // This holds whatever the templates inside the block, and their variants, have set.
  claim if succeeds {
    has_the_last_word(@stage, path, around[0].edits) and can_select(@stage, path, around[0].edits)
  }

  scope = around[0]
  for at, child in children {
    // The first `at` children are done.
    invariant identical(
      @steps,
      old @steps + children_steps(@templates, children, scope, around[1..], at),
    )
    invariant @is_ready(path)  // The next one can follow them.
    invariant @only_adds_within(old self, path)

    @add_row(scope.path, child, scope.layer, around)
  }

  @apply_edits(scope)
}

fn Composer.apply_edits(edit self, scope: Scope) {
  spec path = scope.path
  proved require @is_in_step() and @stage.has_object(path)
  claim if succeeds {
    identical(@steps, old @steps + [:apply(scope)]) and @is_in_step()
  }

  claim if succeeds { @only_adds_within(old self, path) }
  claim if succeeds {
    has_the_last_word(@stage, path, scope.edits) and can_select(@stage, path, scope.edits)
  }

  claim if succeeds { @stage.has_object(path) == (old @stage).has_object(path) }
  claim @stage.last_path() == (old @stage).last_path()

  apply_removal_patterns(edit @stage, scope)
  apply_removals(edit @stage, scope)
  spec cleared = @stage
  targets.check_selections(@stage, scope)
  check_selections(@stage, scope)
  if not scope.edits.patterns.all.is_empty() {
    settings = targets.settings(@stage, scope)
    apply_assignments(edit @stage, Scope { ..scope, edits: settings })
  }

  apply_assignments(edit @stage, scope)
  proof no_path_is_empty(old @stage)
  proof after_applying(old @stage, cleared, @stage, @templates, @steps, scope)
  @steps = proof_only(@steps + [:apply(scope)])
}

// Adds each copy in a row, or else the one child.
fn Composer.add_row(edit self, parent: Str, child: Child, layer: Frozen<Layer>, around: [Scope]) {
  proved require @is_ready(parent)
  claim if succeeds {
    identical(
      @steps,
      old @steps + row_steps(@templates, parent, child, layer, around, size_of(child)),
    )
  }

  claim if succeeds { @is_ready(parent) }
  claim if succeeds { @only_adds_within(old self, parent) }

  for index in 0..child.count() {
    // The first `index` copies are done.
    invariant identical(
      @steps,
      old @steps + row_steps(@templates, parent, child, layer, around, index),
    )
    invariant @is_ready(parent)  // The next one can follow them.
    invariant @only_adds_within(old self, parent)

    @add_child(parent, child, index, layer, around)
  }
}

fn Composer.add_child(
  edit self,
  parent: Str,
  child: Child,
  index: Index,
  layer: Frozen<Layer>,
  around: [Scope],
) {
  spec own_path = path_of(parent, child, index)
  proved require @is_ready(parent)
  claim if succeeds {
    identical(@steps, old @steps + child_steps(@templates, parent, child, index, layer, around))
  }

  claim if succeeds { @is_ready(parent) }

  // Nothing that's said about one copy, by its template or by its use, changes anything else.
  claim if succeeds { @only_adds_within(old self, own_path) }

  // The block of a use beats the template that it copies, and in a row it always has a position.
  claim if succeeds {
    declared = Declaration { path: own_path, parent, child, index, layer, around }
    applied = declared.placed_body(@templates).edits
    has_the_last_word(@stage, own_path, applied)
      and (child.row is none or differs_only_in_position(applied, child))
  }

  path = "{parent}/{child.name_at(index)}"
  spec declaration = Declaration { path, parent, child, index, layer, around }
  origin = Origin { location: child.location, layer }
  prove is_child(path, parent)
  var scopes: List<Scope> = [Scope { path, edits: child.body.edits, layer }]
  scopes.extend(around)
  node = Node { parent, kind: child.kind, origin }
  copied_position = match child.kind {
    :object | :joint(_) => {
      @declare(path, node, proof_only(declaration))
      none
    }
    :use(template) =>
      @add_copy(Instance { template, path, used_at: origin }, node, scopes, proof_only(declaration))
  }

  if child.row is some(layout) {
    edits = layout.edits_at(child, index, copied_position)
      else fail origin.mistake(row.why_too_far(child, index))
    @apply_block(child.body.children, [Scope { path, edits, layer }] + around)
  } else {
    @apply_block(child.body.children, scopes)
  }
}

// Applies a template's own statements, and then the chosen block of each of its variants.
// `stronger` has the block of the `use`, and then those around it. Returns the position that the
// copy has by then.
fn Composer.add_copy(
  edit self,
  instance: Instance,
  take node: Node,
  stronger: [Scope],
  use: ProofOnly<Declaration>,
) -> Frozen<Assignment>? {
  proved require use.child.kind == :use(instance.template) and instance == use.instance()
  proved require identical(node, Node {
    parent: use.parent,
    kind: use.child.kind,
    origin: use.origin(),
  })

  proved require @stage.has_room_for(use.path, use.parent) and @is_in_step()
  proved require identical(stronger, [use.body()] + use.around)
  claim if succeeds {
    identical(
      @steps,
      old @steps + [:declare(use)] + copied_steps(@templates, use, use.copied(@templates).size),
    )
  }

  claim if succeeds {
    identical(result, strongest_position(use.copied(@templates)))
  }

  claim if succeeds { @is_ready(use.path) }
  claim if succeeds { @only_adds_within(old self, use.path) }

  // Otherwise a selection that's meant for the first to have this path could be blamed.
  check_is_free(@stage, instance.path, node.origin)

  templates = @templates
  template = templates.get(instance.template) else panic("the library checked every use")
  var layers: List<LayerBlock> = [
    LayerBlock { layer: Frozen.of(Layer.template(instance)), block: template.body },
  ]

  spec copied = use.copied(templates)
  for name, variant in template.variants {
    invariant layers.size >= 1 and layers.size + _rest.size() == copied.size
    invariant every at in 0..template.variants.size {
      _rest.has(template.variants.key_at(at)) == (at >= layers.size - 1)
    }

    invariant every at, entry in layers {
      identical(entry.block, copied[at].block) and identical(entry.layer, copied[at].layer)
    }

    invariant every other: Text {
      node.variants.has(other) == (template.variants.has(other) and not _rest.has(other))
    }

    invariant every other, made in node.variants {
      made.history() == use.picks(other, template.variants[other])
    }

    decision = selections.decide(stronger, instance.path, name, variant, layers[0].layer)
    choice = decision.winner.choice
    layer = Frozen.of(Layer.choice(instance, name, choice))
    layers.push(LayerBlock { layer, block: variant.choices[choice] })
    node.variants[name] = decision
  }

  @declare(instance.path, node, use)
  var scopes =
    layers.map(entry => Scope { path: instance.path, edits: entry.block.edits, layer: entry.layer })
  scopes.extend(stronger)
  spec started = self
  var position: Frozen<Assignment>? = none
  for at, entry in layers {
    invariant identical(@steps, started.steps + copied_steps(templates, use, at))
    invariant @is_ready(use.path)
    invariant @only_adds_within(started, use.path)
    invariant identical(position, strongest_position(copied[..at]))

    @apply_block(entry.block.children, scopes[at..])
    position = row.position_in(entry.block) else position
  }

  position
}

fn Composer.declare(edit self, path: Text, take node: Node, declaration: ProofOnly<Declaration>) {
  proved require @is_in_step() and @stage.has_room_for(path, node.parent)
  proved require path == declaration.path
    and node.parent == declaration.parent
    and node.properties.is_empty()
    and node.removal is none
  proved require @stage.nodes.has(path) or declaration.describes(@templates, node)
  claim succeeds == not (old @stage).nodes.has(path)
  claim if succeeds {
    identical(@steps, old @steps + [:declare(declaration)]) and @is_in_step()
  }

  claim if succeeds {
    @only_adds_within(old self, path) and @stage.last_path() == path and @stage.has_object(path)
  }

  check_is_free(@stage, path, node.origin)
  @stage.add(path, node)
  proof after_declaring(old @stage, @stage, @templates, @steps, declaration)
  @steps = proof_only(@steps + [:declare(declaration)])
}

fn check_is_free(stage: Stage, path: Text, origin: Origin) {
  if stage.nodes.get(path) is some(first) {
    fail origin.mistake("{path} is already declared at {first.origin.location}")
  }
}

fn apply_removal_patterns(edit stage: Stage, scope: Scope) {
  claim succeeds == every statement in scope.edits.patterns.all {
    if statement.action is :remove { has_a_target(old stage, scope, statement) }
  }

  claim if succeeds {
    every object: Text {
      stage.has_object(object)
        == ((old stage).has_object(object) and not scope.removes_by_pattern(object))
    }
  }

  claim stage.last_path() == (old stage).last_path() and stage.paths() == (old stage).paths()
  claim stage.differs_only_within(old stage, scope.path)
  claim every object: Text {
    every name: Text {
      identical(stage.history(object, name), (old stage).history(object, name))
    }
  }

  claim stage.keeps_nodes(old stage)

  removals = targets.removals(stage, scope)
  prove every object: Text {
    every outer: Text {
      if stage.has_object(object)
          and is_within(object, outer)
          and scope.has_removal_pattern_for(outer) {
        stage.has_object(outer)
      }
    }
  } by {
    ancestors_are_present(stage, object, outer)
  }

  for at, removal in removals {
    invariant every object: Text {
      stage.has_object(object)
        == ((old stage).has_object(object)
          and not any done in removals[..at] { is_within(object, scope.path + done.object) })
    }

    invariant every object: Text {
      every name: Text {
        identical(stage.history(object, name), (old stage).history(object, name))
      }
    }

    invariant stage.keeps_nodes(old stage)

    // An earlier one may have taken it, which is allowed.
    _ = stage.remove(scope.path + removal.object, scope.origin(removal.location))
  }
}

fn apply_removals(edit stage: Stage, scope: Scope) {
  spec path = scope.path
  claim if succeeds {
    every removal in scope.edits.removals.sorted {
      (old stage).has_object(path + removal.object) and not stage.has_object(path + removal.object)
    }
  }

  claim if succeeds {
    every object: Text {
      stage.has_object(object) == ((old stage).has_object(object) and not scope.removes(object))
    }
  }

  claim stage.last_path() == (old stage).last_path() and stage.paths() == (old stage).paths()
  claim stage.differs_only_within(old stage, path)
  claim every object: Text {
    every name: Text {
      identical(stage.history(object, name), (old stage).history(object, name))
    }
  }

  claim stage.keeps_nodes(old stage)

  for removal in scope.edits.removals.sorted {
    object = scope.path + removal.object
    origin = scope.origin(removal.location)
    if not stage.remove(object, origin) {
      fail origin.mistake("nothing to remove: {stage.why_missing(object)}")
    }
  }
}

fn check_selections(stage: Stage, scope: Scope) {
  spec path = scope.path
  claim succeeds == can_select(stage, path, scope.edits)

  for target, selection in scope.edits.selections {
    object = scope.path + target.object
    origin = scope.origin(selection.location)
    if not stage.is_present(object) {
      fail origin.mistake("can't select `{target.name}`: {stage.why_missing(object)}")
    }

    if not stage.nodes[object].variants.has(target.name) {
      fail origin.mistake("{object} has no variant `{target.name}`")
    }
  }
}

fn apply_assignments(edit stage: Stage, scope: Scope) {
  spec path = scope.path
  claim if succeeds { has_the_last_word(stage, path, scope.edits) }
  claim stage.last_path() == (old stage).last_path() and stage.paths() == (old stage).paths()
  claim stage.differs_only_within(old stage, path)
  claim if succeeds {
    every object: Text {
      every name: Text {
        identical(
          stage.history(object, name),
          (old stage).history(object, name) + scope.writes(object, name),
        )
      }
    }
  }

  claim stage.keeps_nodes(old stage)
  claim every object: Text { stage.has_object(object) == (old stage).has_object(object) }
  claim succeeds == can_assign(old stage, path, scope.edits)

  for target, assignment in scope.edits.assignments {
    invariant every other: Text { stage.has_object(other) == (old stage).has_object(other) }
    invariant every done, written in scope.edits.assignments {
      _rest.has(done) or stage.obeys(path + done.object, done.name, written)
    }

    invariant every done, written in scope.edits.assignments {
      _rest.has(done) or (old stage).admits(path + done.object, done.name, written)
    }

    invariant every object: Text {
      every name: Text {
        identical(
          stage.history(object, name),
          if scope.target(object, name) is some(aim) and _rest.has(aim) {
            (old stage).history(object, name)
          } else {
            (old stage).history(object, name) + scope.writes(object, name)
          },
        )
      }
    }

    proof aims_at_one(scope, target)
    object = scope.path + target.object
    prove identical(stage.history(object, target.name), (old stage).history(object, target.name))
    if not assignment.may_create
        and stage.nodes.get(object) is some(node)
        and node.removal is none
        and not node.has_property(target.name) {
      origin = scope.origin(assignment.location)
      fail origin.mistake(why_not_overridden(object, node, target.name))
    }

    if not stage.set(object, target.name, Write { assignment, layer: scope.layer }) {
      origin = scope.origin(assignment.location)
      fail origin.mistake("can't set `{target.name}`: {stage.why_missing(object)}")
    }
  }
}

// Says that the object has no such property, and what its author may have meant.
fn why_not_overridden(path: Str, node: Node, name: Str) -> Text {
  var names = node.properties.keys()
  names.push_unique(pose.position_property)
  names.push_unique(pose.rotation_property)
  advice = if node.variants.has(name) {
    "to choose a variant, use `select` instead; "
  } else if node.kind is :joint(_) and name is "from" | "to" {
    "to change a joint's ends, `remove` the joint and declare another; "
  } else {
    ""
  }

  "can't override `{name}`: {path} has no such property, only: {names.join(", ")}; "
    + "{advice}to make a new property, use `add`"
}
