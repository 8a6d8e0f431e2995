// Finds a pattern's targets on the stage.
import ./clues { Places, has_every_match }
import ./pose
import ./scope { Scope }
import ./source { Mistake }
import ./stage { Node, Stage, Write }
import ./syntax { Action, PatternEdit }

pub spec fn is_target(stage: Stage, scope: Scope, statement: PatternEdit, object: Text) -> Bool {
  scope.is_matched(statement.pattern, object)
    and stage.has_object(object)
    and match statement.action {
      :remove => true
      :set(name, assignment) => stage.admits(object, name, assignment)
      :select(name, _) => stage.nodes[object].variants.has(name)
    }
}

pub spec fn has_a_target(stage: Stage, scope: Scope, statement: PatternEdit) -> Bool {
  any object: Text { is_target(stage, scope, statement, object) }
}

// What these patterns of the block set, on this stage.
pub spec fn writes_on(
  stage: Stage,
  scope: Scope,
  patterns: [PatternEdit],
  object: Text,
  name: Text,
) -> [Write] {
  if not stage.has_object(object) { return [] }
  is_given = not stage.history(object, name).is_empty()
  patterns.flat_map(statement => scope.writes_by(statement, object, name, is_given))
}

// Returns the paths of the targets of one of the block's patterns. It's a mistake if it has none.
pub fn targets_of(stage: Stage, scope: Scope, statement: PatternEdit, places: Places) -> List<Text>
    fails Mistake {
  proved require any own in scope.edits.patterns.all { identical(own, statement) }
  proved require has_every_match(places, stage.paths(), scope)
  claim succeeds == has_a_target(stage, scope, statement)
  claim if succeeds {
    every object: Text {
      result.has(object) == is_target(stage, scope, statement, object)
    }
  }

  positions = places.get(statement.clue) else []
  var paths = List<Text>()
  for count, at in positions {
    invariant every object: Text {
      paths.has(object)
        == (is_target(stage, scope, statement, object)
          and stage.nodes.position(object) is some(place)
          and positions[..count].has(place))
    }

    (path, node) = (stage.nodes.key_at(at), stage.nodes.value_at(at))
    if scope.matches(statement.pattern, path)
        and node.removal is none
        and applies_to(statement.action, node) {
      paths.push(path)
    }
  }

  if paths.is_empty() {
    fail scope.origin(statement.location).mistake(why_no_target(statement))
  }

  paths
}

fn applies_to(action: Action, node: Node) -> Bool {
  match action {
    :set(name, assignment) => assignment.may_create or node.has_property(name)
    :remove => true
    :select(name, _) => node.variants.has(name)
  }
}

fn why_no_target(statement: PatternEdit) -> Text {
  pattern = statement.pattern
  match statement.action {
    :set(name, assignment) => if assignment.may_create or pose.is_pose_property(name) {
      "can't set `{pattern}.{name}`: the pattern matches nothing"
    } else {
      "can't override `{pattern}.{name}`: the pattern matches nothing that has that property; "
        + "to make a new property, use `add`"
    }
    :remove => "can't remove `{pattern}`: the pattern matches nothing"
    :select(name, _) =>
      "can't select `{pattern}.{name}`: the pattern matches nothing that has that variant"
  }
}
