// Expands a scene onto a stage. It adds each block's children, and edits.stet does the rest.
//
// A block's children are expanded in full before any of its own statements take effect. So writes
// reach the stage from the innermost layer to the outermost, and the last one wins. Selections go
// the other way: they decide what a copy's children are, so a copy looks them up in the blocks that
// are still waiting to be applied.
//
// The parameters named `around` and the proof-only values are explained in meaning.stet.
import ./copies { LayerBlock, Settled, are_copied }
import ./edits { can_select, has_the_last_word, obeys_all }
import ./layer { Instance, Layer, Origin }
import ./library { Library }
import ./meaning {
  Declaration, Step, after_declaring, block_steps, child_steps, children_steps, copied_steps,
  is_result_of, node_steps, path_of, scene_steps, size_of,
}
import ./row { Index }
import ./scope { Scope }
import ./source { Mistake, max_nesting }
import ./stage { Node, Stage }
import ./syntax { Assignment, Child, Definition }
import ./tree { is_child }

type Composer {
  templates: read Map<Text, Definition>,
  stage: Stage,
  steps: ProofOnly<[Step]>,  // The steps of the scene that have been taken so far.
}

spec fn Composer.is_in_step(self) -> Bool { is_result_of(@stage, @templates, @steps) }

// The object can be given children.
spec fn Composer.is_ready(self, path: Text) -> Bool {
  @is_in_step() and @stage.is_open(path) and @stage.has_object(path)
}

spec fn Composer.only_adds_within(self, before: Composer, path: Text) -> Bool {
  @stage.only_adds_within(before.stage, path) and identical(@templates, before.templates)
}

pub fn compose(definitions: Library, scene: Definition) -> Stage fails Mistake {
  claim if succeeds {
    obeys_all(result, "/{scene.name}", scene.body.edits.assignments)
  }

  claim if succeeds { can_select(result, "/{scene.name}", scene.body.edits) }

  // The stage starts with the scene itself, and holds just what the scene's steps call for.
  claim if succeeds {
    result.nodes.size > 0
      and result.nodes.key_at(0) == "/{scene.name}"
      and result.nodes.value_at(0).kind is :object
      and result.nodes.value_at(0).variants.is_empty()
  }

  claim if succeeds {
    is_result_of(result, definitions.templates, scene_steps(definitions.templates, scene))
  }

  var composer = Composer {
    templates: definitions.templates,
    stage: Stage.new(),
    steps: proof_only([]),
  }

  root = "/{scene.name}"
  origin = Origin { location: scene.location, layer: Frozen.of(Layer.scene(scene.name)) }
  composer.stage.add(root, Node { parent: none, kind: :object, origin })
  scope = Scope { path: root, edits: scene.body.edits, layer: origin.layer }
  composer.apply_block(scene.body.children, [scope]) catch TooDeep(_) {
    fail origin.mistake("this scene's objects are nested more than {max_nesting} deep")
  }

  take composer.stage
}

// `around` starts with the block that has these children.
fn Composer.apply_block(
  edit self,
  children: [Child],
  around: [Scope],
  row_position: Frozen<Assignment>? = none,
) {
  require not around.is_empty()
  max_depth max_nesting
  spec path = around[0].path
  proved require @is_ready(path) and identical(around[0].row_position, row_position)
  claim if succeeds {
    identical(@steps, old @steps + block_steps(@templates, children, around[0], around[1..]))
  }

  claim if succeeds { @is_ready(path) }
  claim if succeeds { @only_adds_within(old self, path) }

  // This holds whatever the templates inside the block, and their variants, have set.
  claim if succeeds {
    has_the_last_word(@stage, around[0]) and can_select(@stage, path, around[0].edits)
  }

  scope = around[0]
  for at, child in children {
    // The first `at` children are done.
    invariant identical(
      @steps,
      old @steps + children_steps(@templates, children, scope, around[1..], at),
    )
    invariant @is_ready(path)  // The next one can follow them.
    invariant @only_adds_within(old self, path)

    @add_child(scope.path, child, scope.layer, around)
  }

  edits.apply(edit @stage, scope, row_position, proof_only(@templates), @steps)
  @steps = proof_only(@steps + [:apply(scope)])
}

// Adds all that an `object`, a `use` or a `joint` stands for, which is one node unless it's a row.
fn Composer.add_child(edit self, parent: Str, child: Child, layer: Frozen<Layer>, around: [Scope]) {
  proved require @is_ready(parent)
  claim if succeeds {
    identical(
      @steps,
      old @steps + child_steps(@templates, parent, child, layer, around, size_of(child)),
    )
  }

  claim if succeeds { @is_ready(parent) }
  claim if succeeds { @only_adds_within(old self, parent) }

  for index in 0..child.count() {
    // The first `index` nodes are done.
    invariant identical(
      @steps,
      old @steps + child_steps(@templates, parent, child, layer, around, index),
    )
    invariant @is_ready(parent)  // The next one can follow them.
    invariant @only_adds_within(old self, parent)

    @add_node(parent, child, index, layer, around)
  }
}

// Adds one of a child's nodes, and all that's inside it.
fn Composer.add_node(
  edit self,
  parent: Str,
  child: Child,
  index: Index,
  layer: Frozen<Layer>,
  around: [Scope],
) {
  spec own_path = path_of(parent, child, index)
  proved require @is_ready(parent)
  claim if succeeds {
    identical(@steps, old @steps + node_steps(@templates, parent, child, index, layer, around))
  }

  claim if succeeds { @is_ready(parent) }

  // Nothing that's said about one copy, by its template or by its use, changes anything else.
  claim if succeeds { @only_adds_within(old self, own_path) }

  // The block of a use beats the template that it copies, and in a row it always has a position.
  claim if succeeds {
    declared = Declaration { path: own_path, parent, child, index, layer, around }
    applied = declared.placed_body(@templates)
    has_the_last_word(@stage, applied)
      and (child.row is none or applied.row_position?.location == child.location)
  }

  path = "{parent}/{child.name_at(index)}"
  spec declaration = Declaration { path, parent, child, index, layer, around }
  origin = Origin { location: child.location, layer }
  prove is_child(path, parent)
  var scopes: List<Scope> = [Scope { path, edits: child.body.edits, layer }]
  scopes.extend(around)
  templates = @templates
  Settled { variants, layers } = take match child.kind {
    :object | :joint(_) => Settled {}
    :use(template) => {
      // Otherwise a selection that's meant for the first to have this path could be blamed.
      check_is_free(@stage, path, origin)
      instance = Instance { template, path, used_at: origin }
      copies.settle(templates, instance, scopes, proof_only(declaration))
    }
  }

  @declare(path, Node { parent, kind: child.kind, origin, variants }, proof_only(declaration))
  @apply_layers(path, layers, scopes, proof_only(declaration))
  position =
    copies.position_in_row(child, index, origin, layers, proof_only(declaration.copied(templates)))
  scopes[0].row_position = proof_only(position)
  @apply_block(child.body.children, scopes, position)
}

// Applies the blocks that a `use` copies. `stronger` has its own block, and then those around it.
fn Composer.apply_layers(
  edit self,
  path: Str,
  layers: [LayerBlock],
  stronger: [Scope],
  use: ProofOnly<Declaration>,
) {
  proved require path == use.path and @is_ready(path)
  proved require are_copied(layers, use.copied(@templates))
  proved require identical(stronger, [use.body()] + use.around)
  claim if succeeds {
    identical(@steps, old @steps + copied_steps(@templates, use, layers.size))
  }

  claim if succeeds { @is_ready(path) }
  claim if succeeds { @only_adds_within(old self, path) }

  if layers.is_empty() { return }
  var scopes = layers.map(entry => Scope { path, edits: entry.block.edits, layer: entry.layer })
  scopes.extend(stronger)
  for at, entry in layers {
    invariant identical(@steps, old @steps + copied_steps(@templates, use, at))
    invariant @is_ready(path)
    invariant @only_adds_within(old self, path)

    @apply_block(entry.block.children, scopes[at..])
  }
}

fn Composer.declare(edit self, path: Text, take node: Node, declaration: ProofOnly<Declaration>) {
  proved require @is_in_step() and @stage.has_room_for(path, node.parent)
  proved require path == declaration.path
    and node.parent == declaration.parent
    and node.properties.is_empty()
    and node.removal is none
  proved require @stage.nodes.has(path) or declaration.describes(@templates, node)
  claim succeeds == not (old @stage).nodes.has(path)
  claim if succeeds {
    identical(@steps, old @steps + [:declare(declaration)]) and @is_in_step()
  }

  claim if succeeds {
    @only_adds_within(old self, path) and @stage.last_path() == path and @stage.has_object(path)
  }

  check_is_free(@stage, path, node.origin)
  @stage.add(path, node)
  proof after_declaring(old @stage, @stage, @templates, @steps, declaration)
  @steps = proof_only(@steps + [:declare(declaration)])
}

fn check_is_free(stage: Stage, path: Text, origin: Origin) {
  if stage.nodes.get(path) is some(first) {
    fail origin.mistake("{path} is already declared at {first.origin.location}")
  }
}
