// Lemmas about a scene's steps: how the stage keeps up with each one, and what follows from them
// all.
part of meaning

// A target stands for one property or variant of one object, and no other target does.
pub proof fn aims_at_one(scope: Scope, target: Target) {
  claim every object: Text {
    every name: Text {
      (scope.target(object, name) == target)
        == (object == scope.path + target.object and name == target.name)
    }
  }
}

pub proof fn after_declaring(
  before: Stage,
  after: Stage,
  templates: Templates,
  steps: [Step],
  declaration: Declaration,
) {
  spec path = declaration.path

  require is_result_of(before, templates, steps)
  require is_child(path, declaration.parent), before.has_object(declaration.parent)
  require not before.nodes.has(path), after.paths() == before.paths() + [path]
  require after.has_object(path), after.nodes[path].properties.is_empty()
  require declaration.describes(templates, after.nodes[path])
  require every other: Text {
    other == path or identical(after.nodes.get(other), before.nodes.get(other))
  }

  claim is_result_of(after, templates, steps + [:declare(declaration)])

  more = steps + [Step.declare(declaration)]
  prove has_nodes_of(after, templates, more)

  prove has_histories_of(after, more) by {
    unfold has_histories_of(before, steps)
    unfold has_histories_of(after, more)
  }

  prove has_targets_of(after, more) by { unfold has_targets_of(before, steps) }

  starts_present(before, steps, path, declaration.parent)
  prove has_removals_of(after, more) by { unfold has_removals_of(before, steps) }
}

// An earlier removal can't cover a new child, since it would have taken the parent too.
proof fn starts_present(stage: Stage, steps: [Step], path: Text, parent: Text) {
  require has_removals_of(stage, steps), has_targets_of(stage, steps)
  require is_child(path, parent), stage.has_object(parent), not stage.nodes.has(path)
  claim not is_removed_in(steps, path)

  prove not is_removed_in(steps, parent)
}

pub proof fn after_applying(
  before: Stage,
  after: Stage,
  templates: Templates,
  steps: [Step],
  scope: Scope,
) {
  require is_result_of(before, templates, steps), scope.has_its_targets(before)
  require after.paths() == before.paths(), after.keeps_nodes(before)
  require every object: Text {
    after.has_object(object) == (before.has_object(object) and not scope.removes(object))
  }

  require every object: Text {
    every name: Text {
      identical(
        after.history(object, name),
        before.history(object, name) + scope.writes(object, name),
      )
    }
  }

  claim is_result_of(after, templates, steps + [:apply(scope)])

  more = steps + [Step.apply(scope)]
  prove has_nodes_of(after, templates, more) by { unfold has_nodes_of(after, templates, more) }

  prove has_histories_of(after, more)

  prove has_targets_of(after, more) by { unfold has_targets_of(before, steps) }

  prove every object: Text {
    is_removed_in(more, object) == (is_removed_in(steps, object) or scope.removes(object))
  }
}

// An object is present just if it's the scene or is declared, and nothing removes it.
pub proof fn is_present_if_declared(stage: Stage, templates: Templates, steps: [Step], path: Text) {
  require is_result_of(stage, templates, steps), stage.nodes.size > 0
  claim stage.has_object(path)
    == ((path == stage.nodes.key_at(0) or paths_in(steps).has(path))
      and not is_removed_in(steps, path))

  unfold has_nodes_of(stage, templates, steps)
}

// Every node but the scene's own is made by one of the steps.
pub proof fn is_declared(stage: Stage, templates: Templates, steps: [Step], path: Text) {
  require is_result_of(stage, templates, steps),
    stage.nodes.has(path),
    path != stage.nodes.key_at(0)
  claim any step in steps {
    step is :declare(declaration)
      and declaration.path == path
      and declaration.describes(templates, stage.nodes[path])
  }

  unfold has_nodes_of(stage, templates, steps)
}

pub proof fn scene_selection_wins(
  stage: Stage,
  templates: Templates,
  scene: Definition,
  target: Target,
) {
  spec path = "/{scene.name}" + target.object
  spec steps = scene_steps(templates, scene)

  require is_result_of(stage, templates, steps), scene.body.edits.selections.has(target)
  require stage.nodes.has(path),
    stage.nodes[path].variants.has(target.name),
    path != stage.nodes.key_at(0)

  claim stage.nodes[path].variants[target.name].winner.choice
    == scene.body.edits.selections[target].choice

  is_declared(stage, templates, steps, path)
  prove every step in steps {
    if step is :declare(declaration)
        and declaration.path == path
        and declaration.describes(templates, stage.nodes[path]) {
      stage.nodes[path].variants[target.name].winner.choice
        == scene.body.edits.selections[target].choice
    }
  } by {
    if step is :declare(declaration) {
      outermost_wins(templates, declaration, stage.nodes[path], scene_scope(scene), target)
    }
  }
}

proof fn outermost_wins(
  templates: Templates,
  declaration: Declaration,
  node: Node,
  scope: Scope,
  target: Target,
) {
  require declaration.describes(templates, node), node.variants.has(target.name)
  require identical(declaration.around.last(), scope), scope.edits.selections.has(target)
  require declaration.path == scope.path + target.object
  claim node.variants[target.name].winner.choice == scope.edits.selections[target].choice

  scopes = [declaration.body()] + declaration.around
  prove picks_in(scopes, declaration.path, target.name)
    == picks_in(scopes[..scopes.size - 1], declaration.path, target.name)
      + scope.picks(declaration.path, target.name)
}

// Both have this object or neither does, and they give its property the same history.
pub spec fn agree_on(a: [Step], b: [Step], object: Text, name: Text) -> Bool {
  paths_in(a).has(object) == paths_in(b).has(object)
    and is_removed_in(a, object) == is_removed_in(b, object)
    and identical(writes_in(a, object, name), writes_in(b, object, name))
}

pub proof fn scenes_agree(
  templates: Templates,
  a: Definition,
  b: Definition,
  changed: Int,
  object: Text,
  name: Text,
) {
  require a.name == b.name, differ_only_in(a.body, b.body, changed)
  require not is_within(object, "/{a.name}/{a.body.children[changed].name}")
  claim agree_on(scene_steps(templates, a), scene_steps(templates, b), object, name)

  prove identical(scene_scope(a), scene_scope(b))

  (scope, count) = (scene_scope(a), a.body.children.size)
  children_agree(templates, a.body, b.body, scope, count, changed, object, name)
}

proof fn children_agree(
  templates: Templates,
  a: Block,
  b: Block,
  scope: Scope,
  count: Int,
  changed: Int,
  object: Text,
  name: Text,
) {
  require differ_only_in(a, b, changed)
  require not is_within(object, "{scope.path}/{a.children[changed].name}")
  require 0 <= count <= a.children.size
  decreases count
  claim agree_on(
    children_steps(templates, a.children, scope, [], count),
    children_steps(templates, b.children, scope, [], count),
    object,
    name,
  )

  if count > 0 {
    children_agree(templates, a, b, scope, count - 1, changed, object, name)
    first = child_steps(templates, scope.path, a.children[count - 1], scope.layer, [scope])
    second = child_steps(templates, scope.path, b.children[count - 1], scope.layer, [scope])
    if count - 1 == changed {
      path = "{scope.path}/{a.children[changed].name}"
      says_nothing_outside(first, path, [scope], object, name)
      says_nothing_outside(second, path, [scope], object, name)
    }

    agree_when_joined(
      children_steps(templates, a.children, scope, [], count - 1),
      children_steps(templates, b.children, scope, [], count - 1),
      first,
      second,
      object,
      name,
    )
  }
}

proof fn says_nothing_outside(
  steps: [Step],
  path: Text,
  around: [Scope],
  object: Text,
  name: Text,
) {
  require stay_within(steps, path, around), not is_within(object, path)
  claim not paths_in(steps).has(object), not is_removed_in(steps, object)
  claim writes_in(steps, object, name).is_empty()
}

proof fn agree_when_joined(
  a: [Step],
  b: [Step],
  after_a: [Step],
  after_b: [Step],
  object: Text,
  name: Text,
) {
  require agree_on(a, b, object, name), agree_on(after_a, after_b, object, name)
  claim agree_on(a + after_a, b + after_b, object, name)
}
