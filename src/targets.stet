// Finds the targets of a block's patterns on the stage, and writes the patterns out.
import ./pose
import ./scope { Scope }
import ./source { Mistake }
import ./stage { Node, Stage }
import ./syntax { Action, Edits, PatternEdit, Removal, Target }

// Returns the removals that the block's patterns stand for, which may overlap.
pub fn removals(stage: Stage, scope: Scope) -> List<Removal> fails Mistake {
  var written = List<Removal>()
  for statement in scope.edits.patterns {
    if statement.action is not :remove { continue }
    for path in targets_of(stage, scope, statement) {
      written.push(Removal { object: path[scope.path.size..], location: statement.location })
    }
  }

  written
}

// The block's `select` patterns acted as each copy was made, and had to have a target.
pub fn check_selections(stage: Stage, scope: Scope) fails Mistake {
  for statement in scope.edits.patterns {
    if statement.action is :select(_, _) { _ = targets_of(stage, scope, statement) }
  }
}

// Returns the settings that the block's patterns stand for.
pub fn settings(stage: Stage, scope: Scope) -> Edits fails Mistake {
  var written = Edits {}
  for statement in scope.edits.patterns {
    :set(name, assignment) = statement.action else continue
    for path in targets_of(stage, scope, statement) {
      target = Target { object: path[scope.path.size..], name }
      if written.assignments.get(target) is some(first) {
        message = "this block's pattern at {first.location} already sets `{name}` of {path}"
        fail scope.origin(statement.location).mistake(message)
      }

      written.assignments[target] = assignment
    }
  }

  written
}

// Returns the paths of a pattern's targets. It's a mistake if it has none.
fn targets_of(stage: Stage, scope: Scope, statement: PatternEdit) -> List<Text> fails Mistake {
  // The block's object is the one being expanded, so only its contents follow it.
  first = stage.nodes.position(scope.path) else panic("a block's object is declared before it")
  var paths = List<Text>()
  for at in first..stage.nodes.size {
    (path, node) = (stage.nodes.key_at(at), stage.nodes.value_at(at))
    if scope.matches(statement.pattern, path)
        and node.removal is none
        and applies_to(statement.action, node) {
      paths.push(path)
    }
  }

  if paths.is_empty() {
    fail scope.origin(statement.location).mistake(why_no_target(statement))
  }

  paths
}

fn applies_to(action: Action, node: Node) -> Bool {
  match action {
    :set(name, assignment) => assignment.may_create or node.has_property(name)
    :remove => true
    :select(name, _) => node.variants.has(name)
  }
}

fn why_no_target(statement: PatternEdit) -> Text {
  pattern = statement.pattern
  match statement.action {
    :set(name, assignment) => if assignment.may_create or pose.is_pose_property(name) {
      "can't set `{pattern}.{name}`: the pattern matches nothing"
    } else {
      "can't override `{pattern}.{name}`: the pattern matches nothing that has that property; "
        + "to make a new property, use `add`"
    }
    :remove => "can't remove `{pattern}`: the pattern matches nothing"
    :select(name, _) =>
      "can't select `{pattern}.{name}`: the pattern matches nothing that has that variant"
  }
}
