// The claims that run from a scene's definitions through to the flat scene that's written out. A
// claim about one stage is beside that stage's code, and README.md says what's proved in all.
//
// Nothing imports this module. `stet prove` proves it along with the rest of the project.
import ./compose { compose }
import ./flat { Flat, flatten }
import ./library { Library }
import ./meaning {
  differ_only_in, has_history, is_declared, is_outside, is_present_if_declared, is_removed_in,
  paths_in, patterns_have_targets, scene_selection_wins, scene_steps, scenes_agree, writes_in,
}
import ./stage { Node }
import ./syntax { Definition, Target }
import ./tree

spec fn entry(scene: Flat, path: Text) -> Node? {
  if scene.joints.get(path) is some(joint) { return joint.placed.node }
  placed = scene.objects.get(path) else return none
  placed.node
}

// The flat scene has each object and joint that's declared and not removed, and nothing else.
pub proof fn has_what_is_declared(definitions: Library, scene: Definition, path: Text) {
  spec steps = scene_steps(definitions.templates, scene)
  claim if compose(definitions, scene) returns stage and flatten(stage) returns written {
    (entry(written, path) is not none)
      == ((path == "/{scene.name}" or paths_in(steps).has(path)) and not is_removed_in(steps, path))
  }

  // Without this step, the proof needs the long search.
  if compose(definitions, scene) returns stage {
    is_present_if_declared(stage, definitions.templates, steps, path)
  }
}

// A property has had each value that was aimed at it, in order, and the simulator gets the last.
pub proof fn histories_are_complete(
  definitions: Library,
  scene: Definition,
  path: Text,
  name: Text,
) {
  spec steps = scene_steps(definitions.templates, scene)
  claim if compose(definitions, scene) returns stage
      and flatten(stage) returns written
      and entry(written, path) is some(node) {
    identical(node.history(name), writes_in(steps, path, name))
  }

  // Without this step, the proof needs the long search.
  if compose(definitions, scene) returns stage {
    has_history(stage, definitions.templates, scene, path, name)
  }
}

// The weakest value that's aimed at a property is from a declaration or an `add`, unless it's a
// position or a rotation. That holds even if a stronger block overrides it, or removes its object.
pub proof fn overrides_invent_nothing(
  definitions: Library,
  scene: Definition,
  path: Text,
  name: Text,
) {
  spec steps = scene_steps(definitions.templates, scene)
  claim if compose(definitions, scene) returns _
      and writes_in(steps, path, name).first() is some(weakest) {
    weakest.assignment.may_create or name == "position" or name == "rotation"
  }

  // Without this step, the proof needs the long search.
  if compose(definitions, scene) returns stage {
    has_history(stage, definitions.templates, scene, path, name)
  }
}

// Every pattern in a block that the scene uses has a target. `writes_in`, `picks_in` and
// `is_removed_in` say what it does to each.
pub proof fn no_pattern_is_ignored(definitions: Library, scene: Definition) {
  claim if compose(definitions, scene) returns _ {
    patterns_have_targets(definitions.templates, scene_steps(definitions.templates, scene))
  }
}

// A joint's parent is the object whose block declares it, and its ends are the ones that it names,
// looked up from there.
pub proof fn joints_connect_their_own_parts(definitions: Library, scene: Definition, path: Text) {
  spec steps = scene_steps(definitions.templates, scene)
  claim if compose(definitions, scene) returns stage
      and flatten(stage) returns written
      and written.joints.get(path) is some(joint) {
    any step in steps {
      step is :declare(declaration)
        and declaration.path == path
        and declaration.child.kind is :joint(ends)
        and joint.placed.node.parent == declaration.parent
        and joint.from == declaration.parent + ends.from
        and joint.to == declaration.parent + ends.to
    }
  }

  if compose(definitions, scene) returns stage
      and stage.nodes.has(path)
      and path != "/{scene.name}" {
    is_declared(stage, definitions.templates, steps, path)
  }
}

// No template, however it's written, can keep a scene's own override from the simulator.
pub proof fn scene_overrides_are_final(definitions: Library, scene: Definition) {
  claim if compose(definitions, scene) returns stage and flatten(stage) returns written {
    every target, assignment in scene.body.edits.assignments {
      entry(written, "/{scene.name}" + target.object) is some(node)
        and node.properties.get(target.name) is some(property)
        and identical(property.winner.assignment, assignment)
    }
  }
}

// Nor can one overrule the scene's own selection.
pub proof fn scene_selections_are_final(definitions: Library, scene: Definition, target: Target) {
  claim if compose(definitions, scene) returns stage
      and flatten(stage) returns written
      and scene.body.edits.selections.get(target) is some(selection) {
    entry(written, "/{scene.name}" + target.object) is some(node)
      and node.variants.get(target.name) is some(decision)
      and decision.winner.choice == selection.choice
  }

  if compose(definitions, scene) returns stage and scene.body.edits.selections.has(target) {
    scene_selection_wins(stage, definitions.templates, scene, target)
  }
}

// Rewriting a child of the scene adds or removes nothing outside it, and changes no history there.
pub proof fn changing_one_copy_changes_no_other(
  definitions: Library,
  a: Definition,
  b: Definition,
  changed: Int,
  path: Text,
  name: Text,
) {
  require a.name == b.name, differ_only_in(a.body, b.body, changed)
  require is_outside(path, "/{a.name}", a.body.children[changed])
  require is_outside(path, "/{b.name}", b.body.children[changed])
  claim if compose(definitions, a) returns stage
      and flatten(stage) returns written
      and compose(definitions, b) returns other_stage
      and flatten(other_stage) returns other {
    if entry(written, path) is some(node) {
      entry(other, path) is some(other_node)
        and identical(node.history(name), other_node.history(name))
    } else {
      entry(other, path) is none
    }
  }

  scenes_agree(definitions.templates, a, b, changed, path, name)
  has_what_is_declared(definitions, a, path)
  has_what_is_declared(definitions, b, path)
  histories_are_complete(definitions, a, path, name)
  histories_are_complete(definitions, b, path, name)
}
