// What a scene means, for the claims of the code that expands it. None of this is compiled.
//
// A scene stands for a list of steps, `scene_steps`, which is README.md's "What wins" written out.
// `is_result_of` says what the stage has to hold after them. scope_meaning.stet has what each block
// says by itself.
part proofs/meaning

import ./layer { Instance, Layer, Origin }
import ./row { Index, position_in }
import ./scope { Scope, max_text_size }
import ./stage { Decision, Node, Pick, Stage, Write }
import ./syntax { Assignment, Block, Child, Definition, PatternEdit, Target, Variant }
import ./targets { has_a_target, is_target, writes_on }
import ./tree { is_child, is_within }

pub type Templates = Map<Text, Definition>

pub spec fn default_pick(variant: Variant, layer: Frozen<Layer>) -> Pick {
  Pick { choice: variant.default, origin: Origin { location: variant.location, layer } }
}

// The selections that these blocks make of one variant of one copy. In each block, a pattern's
// comes first. A pattern skips a copy that its own block or a weaker one removes.
pub spec fn picks_in(scopes: [Scope], object: Text, name: Text) -> [Pick] {
  scope = scopes.last() else return []
  picks_in(scopes[..scopes.size - 1], object, name)
    + (if any_removes(scopes, object) { [] } else { scope.pattern_picks(object, name) })
    + scope.picks(object, name)
}

pub spec fn any_removes(scopes: [Scope], object: Text) -> Bool {
  any scope in scopes {
    scope.plain_removal_covers(object) or scope.removal_pattern_covers(object)
  }
}

// Two patterns of one of these blocks select the variant.
pub spec fn has_clash(scopes: [Scope], object: Text, name: Text) -> Bool {
  any at, scope in scopes {
    not any_removes(scopes[..at + 1], object) and scope.pattern_picks(object, name).size > 1
  }
}

// An `object`, a `use` or a `joint`, as it applies to one parent. `around` has the block that it's
// in and then each stronger one, which are all that can reach it. `index` is its place in its row.
pub spec data Declaration {
  path: Text,
  parent: Text,
  child: Child,
  index: Index,
  layer: Frozen<Layer>,
  around: [Scope],
} where path.size <= max_text_size

pub spec fn Declaration.origin(self) -> Origin {
  Origin { location: @child.location, layer: @layer }
}

pub spec fn Declaration.body(self) -> Scope {
  Scope { path: @path, edits: @child.body.edits, layer: @layer }
}

// The block as it's applied, which for a copy in a row has that copy's position.
pub spec fn Declaration.placed_body(self, templates: Templates) -> Scope {
  layout = @child.row else return @body()
  copied_position = strongest_position(@copied(templates))
  Scope { ..@body(), row_position: proof_only(layout.setting_at(@child, @index, copied_position)) }
}

pub spec fn Declaration.instance(self) -> Instance {
  template = if @child.kind is :use(name) { name } else { "" }
  Instance { template, path: @path, used_at: @origin() }
}

// The history of one of a copy's variants: the default, and then each selection, going outward.
pub spec fn Declaration.picks(self, name: Text, variant: Variant) -> [Pick] {
  layer = Frozen.of(Layer.template(@instance()))
  [default_pick(variant, layer)] + picks_in([@body()] + @around, @path, name)
}

// A block that a `use` copies, and the layer that it becomes.
pub spec data Copied { block: Block, layer: Frozen<Layer> }

// The chosen block of one variant. The outermost selection wins.
pub spec fn Declaration.chosen(self, entry: MapEntry<Text, Variant>) -> Copied {
  (name, variant) = (entry.key, entry.value)
  choice = picks_in([@body()] + @around, @path, name).last()?.choice else variant.default
  Copied {
    block: variant.choices.get(choice) else Block {},
    layer: Frozen.of(Layer.choice(@instance(), name, choice)),
  }
}

// The blocks that a `use` copies: its template's, and then the chosen one of each variant.
pub spec fn Declaration.copied(self, templates: Templates) -> [Copied] {
  :use(name) = @child.kind else return []
  template = templates.get(name) else return []
  [Copied { block: template.body, layer: Frozen.of(Layer.template(@instance())) }]
    + template.variants.entry_list().map(entry => @chosen(entry))
}

// The position that these blocks leave their copy with.
pub spec fn strongest_position(blocks: [Copied]) -> Frozen<Assignment>? {
  strongest = blocks.last() else return none
  position_in(strongest.block) else strongest_position(blocks[..blocks.size - 1])
}

// All the blocks that can reach inside this object, from the weakest to the strongest.
pub spec fn Declaration.inside(self, templates: Templates) -> [Scope] {
  @copied(templates)
      .map(copied => Scope { path: @path, edits: copied.block.edits, layer: copied.layer })
    + [@body()]
    + @around
}

pub spec fn Declaration.has_variant(self, templates: Templates, name: Text) -> Bool {
  @child.kind is :use(template)
    and templates.get(template) is some(definition)
    and definition.variants.has(name)
}

// The node is what this statement makes.
pub spec fn Declaration.describes(self, templates: Templates, node: Node) -> Bool {
  node.parent == @parent
    and node.kind == @child.kind
    and node.origin == @origin()
    and @has_decisions(templates, node.variants)
}

// A copy has each of its template's variants and no others, each with its whole history.
pub spec fn Declaration.has_decisions(
  self,
  templates: Templates,
  variants: Map<Text, Decision>,
) -> Bool {
  :use(template) = @child.kind else return variants.is_empty()
  templates.get(template) is some(definition) and every name: Text {
    if definition.variants.get(name) is some(variant) {
      variants.get(name) is some(decision) and decision.history() == @picks(name, variant)
    } else {
      not variants.has(name)
    }
  }
}

// Expanding a scene declares objects and applies blocks, with the weakest block first.
pub spec type Step = declare(Declaration) | apply(Scope)

// A block's children come first, and then its own edits. `stronger` has the blocks that follow it.
pub spec fn block_steps(
  templates: Templates,
  children: [Child],
  scope: Scope,
  stronger: [Scope],
) -> [Step] {
  decreases (room_in(scope.path), 3, 0)
  claim stay_within(result, scope.path, [scope] + stronger)

  children_steps(templates, children, scope, stronger, children.size) + [:apply(scope)]
}

// The steps of the block's first `count` children.
pub spec fn children_steps(
  templates: Templates,
  children: [Child],
  scope: Scope,
  stronger: [Scope],
  count: Int,
) -> [Step] {
  decreases (room_in(scope.path), 2, count)
  claim stay_within(result, scope.path, [scope] + stronger)

  child = children.get(count - 1) else return []
  children_steps(templates, children, scope, stronger, count - 1)
    + child_steps(templates, scope.path, child, scope.layer, [scope] + stronger, size_of(child))
}

// A row stands for `count` uses, numbered from 1. Any other child is like a row of one, with no
// number.
pub spec fn size_of(child: Child) -> Int {
  if child.row is some(layout) { layout.count } else { 1 }
}

pub spec fn path_of(parent: Text, child: Child, index: Int) -> Text {
  if child.row is none { "{parent}/{child.name}" } else { "{parent}/{child.name}-{index + 1}" }
}

// The steps of the first `count` of the nodes that a child stands for.
pub spec fn child_steps(
  templates: Templates,
  parent: Text,
  child: Child,
  layer: Frozen<Layer>,
  around: [Scope],
  count: Int,
) -> [Step] {
  decreases (room_in(parent), 1, count)
  claim stay_within(result, parent, around)

  if not 1 <= count <= size_of(child) { return [] }
  child_steps(templates, parent, child, layer, around, count - 1)
    + node_steps(templates, parent, child, count - 1, layer, around)
}

// A node is declared, then gets the blocks that it copies, and then its own.
pub spec fn node_steps(
  templates: Templates,
  parent: Text,
  child: Child,
  index: Index,
  layer: Frozen<Layer>,
  around: [Scope],
) -> [Step] {
  decreases (room_in(parent), 0, 0)
  claim stay_within(result, path_of(parent, child, index), around)

  path = path_of(parent, child, index)
  if path.size > max_text_size { return [] }
  declaration = Declaration { path, parent, child, index, layer, around }
  [:declare(declaration)]
    + copied_steps(templates, declaration, declaration.copied(templates).size)
    + block_steps(templates, child.body.children, declaration.placed_body(templates), around)
}

// The steps of the first `count` blocks that a `use` copies.
pub spec fn copied_steps(templates: Templates, use: Declaration, count: Int) -> [Step] {
  decreases (room_in(use.path), 4, count)
  claim stay_within(result, use.path, use.around)

  copied = use.copied(templates).get(count - 1) else return []
  scope = Scope { path: use.path, edits: copied.block.edits, layer: copied.layer }
  copied_steps(templates, use, count - 1)
    + block_steps(templates, copied.block.children, scope, use.inside(templates)[count..])
}

// No step reaches outside `path`, and the strongest block in `around` is the strongest for them
// all.
pub spec fn stay_within(steps: [Step], path: Text, around: [Scope]) -> Bool {
  every step in steps {
    match step {
      :apply(scope) => is_within(scope.path, path)
      :declare(declaration) => is_within(declaration.path, path)
        and (around.is_empty() or identical(declaration.around.last(), around.last()))
    }
  }
}

spec fn room_in(path: Text) -> Int { max(max_text_size - path.size, 0) }

pub spec fn scene_scope(scene: Definition) -> Scope {
  require "/{scene.name}".size <= max_text_size

  Scope {
    path: "/{scene.name}",
    edits: scene.body.edits,
    layer: Frozen.of(Layer.scene(scene.name)),
  }
}

pub spec fn scene_steps(templates: Templates, scene: Definition) -> [Step] {
  if "/{scene.name}".size > max_text_size { return [] }
  block_steps(templates, scene.body.children, scene_scope(scene), [])
}

// Every setting of one property, from the weakest to the strongest. In each block, a pattern's
// comes first, if the object is there for that block.
pub spec fn writes_in(steps: [Step], object: Text, name: Text) -> [Write] {
  step = steps.last() else return []
  weaker = writes_in(steps[..steps.size - 1], object, name)
  :apply(scope) = step else return weaker
  by_pattern = scope.pattern_writes(object, name, is_given: not weaker.is_empty())
  weaker + (if is_there(steps, object) { by_pattern } else { [] }) + scope.writes(object, name)
}

// These steps declare the object, and don't remove it.
pub spec fn is_there(steps: [Step], object: Text) -> Bool {
  paths_in(steps).has(object) and not is_removed_in(steps, object)
}

// Each history has every override that was aimed at it, in order, and nothing else.
pub spec fn has_histories_of(stage: Stage, steps: [Step]) -> Bool {
  opaque
  every object: Text {
    every name: Text {
      identical(stage.history(object, name), writes_in(steps, object, name))
    }
  }
}

pub spec fn paths_in(steps: [Step]) -> [Text] {
  steps.flat_map(step => if step is :declare(declaration) { [declaration.path] } else { [] })
}

// After the scene itself, there's one node for each declaration, in order, and it's as declared.
pub spec fn has_nodes_of(stage: Stage, templates: Templates, steps: [Step]) -> Bool {
  opaque
  stage.nodes.size > 0 and stage.paths()[1..] == paths_in(steps) and every step in steps {
    if step is :declare(declaration) {
      stage.nodes.get(declaration.path) is some(node) and declaration.describes(templates, node)
    }
  }
}

// No statement of any block, however deep, is aimed at nothing.
pub spec fn has_targets_of(stage: Stage, steps: [Step]) -> Bool {
  opaque
  every step in steps {
    if step is :apply(scope) { scope.has_its_targets(stage) }
  }
}

// The object is a target of one of the patterns in a block, which follows the `earlier` steps.
pub spec fn is_target_in(
  templates: Templates,
  earlier: [Step],
  scope: Scope,
  statement: PatternEdit,
  object: Text,
) -> Bool {
  is_kept = is_there(earlier + [:apply(scope)], object)
  scope.is_matched(statement.pattern, object) and match statement.action {
    :remove => is_there(earlier, object)
    :set(name, assignment) =>
      is_kept and (assignment.may_be_first(name) or not writes_in(earlier, object, name).is_empty())
    :select(name, _) => is_kept and any step in earlier {
      step is :declare(use) and use.path == object and use.has_variant(templates, name)
    }
  }
}

// No pattern of any block, however deep, is without a target.
pub spec fn patterns_have_targets(templates: Templates, steps: [Step]) -> Bool {
  opaque
  every at, step in steps {
    if step is :apply(scope) { each_has_a_target(templates, steps[..at], scope) }
  }
}

pub spec fn each_has_a_target(templates: Templates, earlier: [Step], scope: Scope) -> Bool {
  opaque
  every statement in scope.edits.patterns.all {
    any object: Text { is_target_in(templates, earlier, scope, statement, object) }
  }
}

pub spec fn is_removed_in(steps: [Step], object: Text) -> Bool {
  (any step in steps { step is :apply(scope) and scope.plain_removal_covers(object) })
    or is_removed_by_pattern_in(steps, object)
}

// A pattern only takes what was declared before its block was applied.
pub spec fn is_removed_by_pattern_in(steps: [Step], object: Text) -> Bool {
  claim if result { paths_in(steps).has(object) }

  step = steps.last() else return false
  earlier = steps[..steps.size - 1]
  is_removed_by_pattern_in(earlier, object)
    or (step is :apply(scope)
      and scope.removal_pattern_covers(object)
      and paths_in(earlier).has(object))
}

// A node is gone if some block removes it or what it's inside, and for no other reason.
pub spec fn has_removals_of(stage: Stage, steps: [Step]) -> Bool {
  opaque
  every path, _ in stage.nodes { stage.has_object(path) == not is_removed_in(steps, path) }
}

// The stage holds all that the steps call for, and nothing else.
pub spec fn is_result_of(stage: Stage, templates: Templates, steps: [Step]) -> Bool {
  opaque
  has_nodes_of(stage, templates, steps)
    and has_histories_of(stage, steps)
    and has_removals_of(stage, steps)
    and has_targets_of(stage, steps)
    and patterns_have_targets(templates, steps)
}

// The two blocks are the same, except for one child.
pub spec fn differ_only_in(a: Block, b: Block, changed: Int) -> Bool {
  0 <= changed < a.children.size
    and b.children.size == a.children.size
    and identical(a.edits, b.edits)
    and every at, child in a.children { at == changed or identical(b.children[at], child) }
}

// The object isn't one that this child of `parent` adds, and isn't inside one.
pub spec fn is_outside(object: Text, parent: Text, child: Child) -> Bool {
  every index in 0..size_of(child) { not is_within(object, path_of(parent, child, index)) }
}
