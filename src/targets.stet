// Finds the targets of a block's patterns on the stage, and writes the patterns out.
import ./meaning { aims_at_one }
import ./pose
import ./scope { Scope }
import ./source { Mistake }
import ./stage { Node, Stage, Write, contents_follow }
import ./syntax { Action, Edits, PatternEdit, Removal, Target }

pub spec fn is_target(stage: Stage, scope: Scope, statement: PatternEdit, object: Text) -> Bool {
  scope.is_matched(statement.pattern, object)
    and stage.has_object(object)
    and match statement.action {
      :remove => true
      :set(name, assignment) => stage.admits(object, name, assignment)
      :select(name, _) => stage.nodes[object].variants.has(name)
    }
}

pub spec fn has_a_target(stage: Stage, scope: Scope, statement: PatternEdit) -> Bool {
  any object: Text { is_target(stage, scope, statement, object) }
}

// What these patterns of the block set, on this stage.
pub spec fn writes_on(
  stage: Stage,
  scope: Scope,
  patterns: [PatternEdit],
  object: Text,
  name: Text,
) -> [Write] {
  if not stage.has_object(object) { return [] }
  is_given = not stage.history(object, name).is_empty()
  patterns.flat_map(statement => scope.writes_by(statement, object, name, is_given))
}

// Returns the removals that the block's patterns stand for, which may overlap.
pub fn removals(stage: Stage, scope: Scope) -> List<Removal> fails Mistake {
  claim succeeds == every statement in scope.edits.patterns {
    if statement.action is :remove { has_a_target(stage, scope, statement) }
  }

  claim if succeeds {
    every object: Text {
      names(result, scope, object)
        == (stage.has_object(object) and scope.has_removal_pattern_for(object))
    }
  }

  var written = List<Removal>()
  for at, statement in scope.edits.patterns {
    invariant every object: Text {
      names(written, scope, object) == any done in scope.edits.patterns[..at] {
        done.action is :remove and is_target(stage, scope, done, object)
      }
    }

    if statement.action is not :remove { continue }
    paths = targets_of(stage, scope, statement)
    spec before = written
    for index, path in paths {
      invariant every object: Text {
        names(written, scope, object)
          == (names(before, scope, object) or paths[..index].has(object))
      }

      written.push(Removal { object: path[scope.path.size..], location: statement.location })
    }
  }

  written
}

pub spec fn names(written: [Removal], scope: Scope, object: Text) -> Bool {
  any removal in written { object == scope.path + removal.object }
}

// The block's `select` patterns acted as each copy was made, and had to have a target.
pub fn check_selections(stage: Stage, scope: Scope) fails Mistake {
  claim succeeds == every statement in scope.edits.patterns {
    if statement.action is :select(_, _) { has_a_target(stage, scope, statement) }
  }

  for statement in scope.edits.patterns {
    if statement.action is :select(_, _) { _ = targets_of(stage, scope, statement) }
  }
}

// Returns the settings that the block's patterns stand for.
pub fn settings(stage: Stage, scope: Scope) -> Edits fails Mistake {
  spec patterns = scope.edits.patterns
  claim if succeeds {
    every statement in patterns {
      if statement.action is :set(_, _) { has_a_target(stage, scope, statement) }
    }
  }

  claim if succeeds {
    every object: Text {
      every name: Text {
        identical(
          Scope { ..scope, edits: result }.writes(object, name),
          writes_on(stage, scope, patterns, object, name),
        )
      }
    }
  }

  var written = Edits {}
  for at, statement in scope.edits.patterns {
    invariant every object: Text {
      every other: Text {
        identical(
          Scope { ..scope, edits: written }.writes(object, other),
          writes_on(stage, scope, patterns[..at], object, other),
        )
      }
    }

    :set(name, assignment) = statement.action else continue
    paths = targets_of(stage, scope, statement)
    spec before = Scope { ..scope, edits: written }
    for index, path in paths {
      invariant every object: Text {
        every other: Text {
          identical(
            Scope { ..scope, edits: written }.writes(object, other),
            before.writes(object, other)
              + if other == name and paths[..index].has(object) {
                [Write { assignment, layer: scope.layer }]
              } else {
                []
              },
          )
        }
      }

      target = Target { object: path[scope.path.size..], name }
      proof aims_at_one(scope, target)
      if written.assignments.get(target) is some(first) {
        message = "this block's pattern at {first.location} already sets `{name}` of {path}"
        fail scope.origin(statement.location).mistake(message)
      }

      written.assignments[target] = assignment
    }
  }

  written
}

// Returns the paths of a pattern's targets. It's a mistake if it has none.
fn targets_of(stage: Stage, scope: Scope, statement: PatternEdit) -> List<Text> fails Mistake {
  claim succeeds == has_a_target(stage, scope, statement)
  claim if succeeds {
    every object: Text {
      result.has(object) == is_target(stage, scope, statement, object)
    }
  }

  // The block's object is the one being expanded, so only its contents follow it.
  first = stage.nodes.position(scope.path) else panic("a block's object is declared before it")
  var paths = List<Text>()
  proof contents_follow(stage, first)
  for at in first..stage.nodes.size {
    invariant every object: Text {
      paths.has(object)
        == (is_target(stage, scope, statement, object)
          and stage.nodes.position(object) is some(place)
          and place < at)
    }

    (path, node) = (stage.nodes.key_at(at), stage.nodes.value_at(at))
    if scope.matches(statement.pattern, path)
        and node.removal is none
        and applies_to(statement.action, node) {
      paths.push(path)
    }
  }

  if paths.is_empty() {
    fail scope.origin(statement.location).mistake(why_no_target(statement))
  }

  paths
}

fn applies_to(action: Action, node: Node) -> Bool {
  match action {
    :set(name, assignment) => assignment.may_create or node.has_property(name)
    :remove => true
    :select(name, _) => node.variants.has(name)
  }
}

fn why_no_target(statement: PatternEdit) -> Text {
  pattern = statement.pattern
  match statement.action {
    :set(name, assignment) => if assignment.may_create or pose.is_pose_property(name) {
      "can't set `{pattern}.{name}`: the pattern matches nothing"
    } else {
      "can't override `{pattern}.{name}`: the pattern matches nothing that has that property; "
        + "to make a new property, use `add`"
    }
    :remove => "can't remove `{pattern}`: the pattern matches nothing"
    :select(name, _) =>
      "can't select `{pattern}.{name}`: the pattern matches nothing that has that variant"
  }
}
