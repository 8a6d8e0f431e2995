// Lemmas about a scene's steps: how the stage keeps up with each one, and what follows from them
// all.
part of meaning

// A target stands for one property or variant of one object, and no other target does.
pub proof fn aims_at_one(scope: Scope, target: Target) {
  claim every object: Text {
    every name: Text {
      (scope.target(object, name) == target)
        == (object == scope.path + target.object and name == target.name)
    }
  }
}

pub proof fn after_declaring(
  before: Stage,
  after: Stage,
  templates: Templates,
  steps: [Step],
  declaration: Declaration,
) {
  spec path = declaration.path

  require is_result_of(before, templates, steps)
  require is_child(path, declaration.parent), before.has_object(declaration.parent)
  require not before.nodes.has(path), after.paths() == before.paths() + [path]
  require after.has_object(path), after.nodes[path].properties.is_empty()
  require declaration.describes(templates, after.nodes[path])
  require every other: Text {
    other == path or identical(after.nodes.get(other), before.nodes.get(other))
  }

  claim is_result_of(after, templates, steps + [:declare(declaration)])

  more = steps + [Step.declare(declaration)]

  // `is_result_of` has five parts, which are taken in turn.
  prove has_nodes_of(after, templates, more)

  prove has_histories_of(after, more) by { unfold has_histories_of(before, steps) }

  prove has_targets_of(after, more) by { unfold has_targets_of(before, steps) }

  prove not paths_in(steps).has(path)
  starts_present(before, steps, path, declaration.parent)
  prove has_removals_of(after, more)

  keeps_targets(templates, steps, :declare(declaration))
}

proof fn keeps_targets(templates: Templates, steps: [Step], step: Step) {
  require patterns_have_targets(templates, steps)
  require if step is :apply(scope) { each_has_a_target(templates, steps, scope) }
  claim patterns_have_targets(templates, steps + [step])
}

// An earlier removal can't cover a new child, since it would have taken the parent too.
proof fn starts_present(stage: Stage, steps: [Step], path: Text, parent: Text) {
  require has_removals_of(stage, steps), has_targets_of(stage, steps)
  require is_child(path, parent), stage.has_object(parent), not stage.nodes.has(path)
  require not paths_in(steps).has(path)
  claim not is_removed_in(steps, path)

  prove not is_removed_in(steps, parent)
}

// `cleared` is the stage after the block's removals, and before its settings.
spec fn is_cleared(before: Stage, cleared: Stage, scope: Scope) -> Bool {
  cleared.keeps_nodes(before) and every object: Text {
    cleared.has_object(object)
        == (before.has_object(object)
          and not scope.plain_removal_covers(object)
          and not scope.removal_pattern_covers(object))
      and every name: Text {
        identical(cleared.history(object, name), before.history(object, name))
      }
  }
}

pub proof fn after_applying(
  before: Stage,
  cleared: Stage,
  after: Stage,
  templates: Templates,
  steps: [Step],
  scope: Scope,
) {
  require is_result_of(before, templates, steps), scope.has_its_targets(before)
  require after.paths() == before.paths(), after.keeps_nodes(before)
  require not scope.path.is_empty()
  require every statement in scope.edits.patterns.all {
    has_a_target(if statement.action is :remove { before } else { cleared }, scope, statement)
  }

  require is_cleared(before, cleared, scope)
  require every object: Text { after.has_object(object) == cleared.has_object(object) }

  require every object: Text {
    every name: Text {
      identical(
        after.history(object, name),
        before.history(object, name)
          + writes_on(cleared, scope, scope.edits.patterns.all, object, name)
          + scope.writes(object, name),
      )
    }
  }

  claim is_result_of(after, templates, steps + [:apply(scope)])

  more = steps + [Step.apply(scope)]

  prove has_targets_of(after, more)

  prove every object: Text { tracks(before, cleared, steps, scope, object) } by {
    keeps_track(before, cleared, templates, steps, scope, object)
  }

  prove has_histories_of(after, more) by {
    unfold has_histories_of(before, steps)
    prove every object: Text {
      every name: Text {
        identical(after.history(object, name), writes_in(more, object, name))
      }
    } by {
      writes_follow(before, cleared, steps, scope, object, name)
    }
  }

  prove every statement in scope.edits.patterns.all {
    any object: Text { is_target_in(templates, steps, scope, statement, object) }
  } by {
    targets_agree(before, cleared, templates, steps, scope, statement)
  }

  keeps_targets(templates, steps, :apply(scope))
}

// The stage and the steps agree on whether the object is there, before the block and after it.
spec fn tracks(before: Stage, cleared: Stage, steps: [Step], scope: Scope, object: Text) -> Bool {
  more = steps + [Step.apply(scope)]
  (if before.nodes.has(object) {
    cleared.has_object(object) == not is_removed_in(more, object)
  })
    and if is_within(object, scope.path) and object != scope.path {
      before.has_object(object) == is_there(steps, object)
        and cleared.has_object(object) == is_there(more, object)
    }
}

proof fn keeps_track(
  before: Stage,
  cleared: Stage,
  templates: Templates,
  steps: [Step],
  scope: Scope,
  object: Text,
) {
  require is_result_of(before, templates, steps), is_cleared(before, cleared, scope)
  require not scope.path.is_empty()
  claim tracks(before, cleared, steps, scope, object)

  is_present_if_declared(before, templates, steps, object)
  prove before.nodes.has(object)
      == (object == before.nodes.key_at(0) or paths_in(steps).has(object)) by {
    unfold has_nodes_of(before, templates, steps)
  }
}

proof fn writes_follow(
  before: Stage,
  cleared: Stage,
  steps: [Step],
  scope: Scope,
  object: Text,
  name: Text,
) {
  require tracks(before, cleared, steps, scope, object)
  require identical(cleared.history(object, name), writes_in(steps, object, name))
  claim identical(
    writes_in(steps + [:apply(scope)], object, name),
    writes_in(steps, object, name)
      + writes_on(cleared, scope, scope.edits.patterns.all, object, name)
      + scope.writes(object, name),
  )
}

proof fn targets_agree(
  before: Stage,
  cleared: Stage,
  templates: Templates,
  steps: [Step],
  scope: Scope,
  statement: PatternEdit,
) {
  spec stage = if statement.action is :remove { before } else { cleared }

  require is_result_of(before, templates, steps), is_cleared(before, cleared, scope)
  require not scope.path.is_empty(), has_a_target(stage, scope, statement)

  claim any object: Text { is_target_in(templates, steps, scope, statement, object) }

  prove every object: Text {
    if is_target(stage, scope, statement, object) {
      is_target_in(templates, steps, scope, statement, object)
    }
  } by {
    keeps_track(before, cleared, templates, steps, scope, object)
    is_declared(before, templates, steps, object)
  }
}

// An object is present just if it's the scene or is declared, and nothing removes it.
pub proof fn is_present_if_declared(stage: Stage, templates: Templates, steps: [Step], path: Text) {
  require is_result_of(stage, templates, steps), stage.nodes.size > 0
  claim stage.has_object(path)
    == ((path == stage.nodes.key_at(0) or paths_in(steps).has(path))
      and not is_removed_in(steps, path))

  unfold has_nodes_of(stage, templates, steps)
}

pub proof fn has_history(
  stage: Stage,
  templates: Templates,
  scene: Definition,
  path: Text,
  name: Text,
) {
  spec steps = scene_steps(templates, scene)

  require is_result_of(stage, templates, steps)

  claim identical(stage.history(path, name), writes_in(steps, path, name))
}

// Every node but the scene's own is made by one of the steps.
pub proof fn is_declared(stage: Stage, templates: Templates, steps: [Step], path: Text) {
  require is_result_of(stage, templates, steps),
    stage.nodes.has(path),
    path != stage.nodes.key_at(0)
  claim any step in steps {
    step is :declare(declaration)
      and declaration.path == path
      and declaration.describes(templates, stage.nodes[path])
  }

  unfold has_nodes_of(stage, templates, steps)
}

pub proof fn scene_selection_wins(
  stage: Stage,
  templates: Templates,
  scene: Definition,
  target: Target,
) {
  spec path = "/{scene.name}" + target.object
  spec steps = scene_steps(templates, scene)

  require is_result_of(stage, templates, steps), scene.body.edits.selections.has(target)
  require stage.nodes.has(path),
    stage.nodes[path].variants.has(target.name),
    path != stage.nodes.key_at(0)

  claim stage.nodes[path].variants[target.name].winner.choice
    == scene.body.edits.selections[target].choice

  is_declared(stage, templates, steps, path)
  prove every step in steps {
    if step is :declare(declaration)
        and declaration.path == path
        and declaration.describes(templates, stage.nodes[path]) {
      stage.nodes[path].variants[target.name].winner.choice
        == scene.body.edits.selections[target].choice
    }
  } by {
    if step is :declare(declaration) {
      outermost_wins(templates, declaration, stage.nodes[path], scene_scope(scene), target)
    }
  }
}

proof fn outermost_wins(
  templates: Templates,
  declaration: Declaration,
  node: Node,
  scope: Scope,
  target: Target,
) {
  require declaration.describes(templates, node), node.variants.has(target.name)
  require identical(declaration.around.last(), scope), scope.edits.selections.has(target)
  require declaration.path == scope.path + target.object
  claim node.variants[target.name].winner.choice == scope.edits.selections[target].choice
}

// Both have this object or neither does, and they give its property the same history.
pub spec fn agree_on(a: [Step], b: [Step], object: Text, name: Text) -> Bool {
  paths_in(a).has(object) == paths_in(b).has(object)
    and is_removed_in(a, object) == is_removed_in(b, object)
    and identical(writes_in(a, object, name), writes_in(b, object, name))
}

spec fn reaches(step: Step, object: Text) -> Bool {
  match step {
    :declare(declaration) => declaration.path == object
    :apply(scope) => is_within(object, scope.path)
  }
}

spec fn reaching(steps: [Step], object: Text) -> [Step] {
  steps.filter(step => reaches(step, object))
}

// What becomes of an object depends only on the steps that reach it.
proof fn others_dont_matter(steps: [Step], object: Text, name: Text) {
  decreases steps.size
  claim agree_on(steps, reaching(steps, object), object, name)

  if steps.last() is some(step) {
    earlier = steps[..steps.size - 1]
    others_dont_matter(earlier, object, name)
    if not reaches(step, object) { says_nothing(earlier, step, object, name) }
  }
}

proof fn says_nothing(steps: [Step], step: Step, object: Text, name: Text) {
  require not reaches(step, object)
  claim agree_on(steps + [step], steps, object, name)
}

pub proof fn scenes_agree(
  templates: Templates,
  a: Definition,
  b: Definition,
  changed: Int,
  object: Text,
  name: Text,
) {
  require a.name == b.name, differ_only_in(a.body, b.body, changed)
  require is_outside(object, "/{a.name}", a.body.children[changed])
  require is_outside(object, "/{b.name}", b.body.children[changed])
  claim agree_on(scene_steps(templates, a), scene_steps(templates, b), object, name)

  if "/{a.name}".size <= max_text_size {
    children_agree(templates, a.body, b.body, scene_scope(a), a.body.children.size, changed, object)
    prove identical(
      reaching(scene_steps(templates, a), object),
      reaching(scene_steps(templates, b), object),
    )
    others_dont_matter(scene_steps(templates, a), object, name)
    others_dont_matter(scene_steps(templates, b), object, name)
  }
}

proof fn children_agree(
  templates: Templates,
  a: Block,
  b: Block,
  scope: Scope,
  count: Int,
  changed: Int,
  object: Text,
) {
  require differ_only_in(a, b, changed)
  require is_outside(object, scope.path, a.children[changed])
  require is_outside(object, scope.path, b.children[changed])
  require 0 <= count <= a.children.size
  decreases count
  claim identical(
    reaching(children_steps(templates, a.children, scope, [], count), object),
    reaching(children_steps(templates, b.children, scope, [], count), object),
  )

  if count > 0 {
    children_agree(templates, a, b, scope, count - 1, changed, object)
    if count - 1 == changed {
      child_misses(templates, scope, a.children[changed], size_of(a.children[changed]), object)
      child_misses(templates, scope, b.children[changed], size_of(b.children[changed]), object)
    }
  }
}

proof fn child_misses(templates: Templates, scope: Scope, child: Child, count: Int, object: Text) {
  require is_outside(object, scope.path, child), 0 <= count <= size_of(child)
  decreases count
  claim reaching(child_steps(templates, scope.path, child, scope.layer, [scope], count), object)
    .is_empty()

  if count > 0 {
    child_misses(templates, scope, child, count - 1, object)
    steps = node_steps(templates, scope.path, child, count - 1, scope.layer, [scope])
    reaches_nothing_outside(steps, path_of(scope.path, child, count - 1), [scope], object)
  }
}

proof fn reaches_nothing_outside(steps: [Step], path: Text, around: [Scope], object: Text) {
  require stay_within(steps, path, around), not is_within(object, path)
  claim reaching(steps, object).is_empty()
}
