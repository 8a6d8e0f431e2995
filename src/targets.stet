// Finds a pattern's targets on the stage.
import ./pattern { Clue }
import ./pose
import ./scope { Scope }
import ./source { Mistake }
import ./stage { Node, Stage, Write, contents_follow }
import ./syntax { Action, PatternEdit }

pub spec fn is_target(stage: Stage, scope: Scope, statement: PatternEdit, object: Text) -> Bool {
  scope.is_matched(statement.pattern, object)
    and stage.has_object(object)
    and match statement.action {
      :remove => true
      :set(name, assignment) => stage.admits(object, name, assignment)
      :select(name, _) => stage.nodes[object].variants.has(name)
    }
}

pub spec fn has_a_target(stage: Stage, scope: Scope, statement: PatternEdit) -> Bool {
  any object: Text { is_target(stage, scope, statement, object) }
}

// What these patterns of the block set, on this stage.
pub spec fn writes_on(
  stage: Stage,
  scope: Scope,
  patterns: [PatternEdit],
  object: Text,
  name: Text,
) -> [Write] {
  if not stage.has_object(object) { return [] }
  is_given = not stage.history(object, name).is_empty()
  patterns.flat_map(statement => scope.writes_by(statement, object, name, is_given))
}

// For each of a block's clues, the positions on the stage of the paths that have it, in order.
pub type Places = Map<Clue, List<Int>>

pub fn places_of_clues(stage: Stage, scope: Scope) -> Places {
  claim has_every_match(result, stage.paths(), scope)

  if scope.edits.patterns.all.is_empty() { return Map() }

  // The block's object is the one being expanded, so only its contents follow it.
  first = stage.nodes.position(scope.path) else panic("a block's object is declared before it")
  var places: Places = Map()
  proof contents_follow(stage, first)
  for at in first..stage.nodes.size {
    invariant every done in 0..at { is_filed(places, scope, stage.nodes.key_at(done), done) }

    subpath = scope.subpath(stage.nodes.key_at(at)) else continue
    clues = scope.edits.patterns.clues_in(subpath)
    spec before = places
    for count, clue in clues {
      invariant every done in clues[..count] { is_listed(places, done, at) }
      invariant every other: Clue {
        every place: Int {
          if is_listed(before, other, place) { is_listed(places, other, place) }
        }
      }

      edit positions = places.get_or_insert(clue, [])
      if positions.last() != at { positions.push(at) }
    }
  }

  places
}

// Each match of each of the block's patterns is listed under that pattern's clue.
pub spec fn has_every_match(places: Places, paths: [Text], scope: Scope) -> Bool {
  every at, path in paths { is_filed(places, scope, path, at) }
}

spec fn is_filed(places: Places, scope: Scope, path: Text, at: Int) -> Bool {
  every index, statement in scope.edits.patterns.all {
    if scope.is_matched(statement.pattern, path) {
      scope.edits.patterns.clues.get(index) is some(clue) and is_listed(places, clue, at)
    }
  }
}

spec fn is_listed(places: Places, clue: Clue, at: Int) -> Bool {
  places.get(clue) is some(positions) and positions.has(at)
}

// Returns the paths of the targets of the block's pattern at `index`. It's a mistake if it has
// none.
pub fn targets_of(stage: Stage, scope: Scope, index: Int, places: Places) -> List<Text>
    fails Mistake {
  require 0 <= index < scope.edits.patterns.all.size
  proved require has_every_match(places, stage.paths(), scope)
  claim succeeds == has_a_target(stage, scope, scope.edits.patterns.all[index])
  claim if succeeds {
    every object: Text {
      result.has(object) == is_target(stage, scope, scope.edits.patterns.all[index], object)
    }
  }

  statement = scope.edits.patterns.all[index]
  positions = places.get(scope.edits.patterns.clues[index]) else []
  var paths = List<Text>()
  for count, at in positions {
    invariant every object: Text {
      paths.has(object)
        == (is_target(stage, scope, statement, object)
          and stage.nodes.position(object) is some(place)
          and positions[..count].has(place))
    }

    (path, node) = (stage.nodes.key_at(at), stage.nodes.value_at(at))
    if scope.matches(statement.pattern, path)
        and node.removal is none
        and applies_to(statement.action, node) {
      paths.push(path)
    }
  }

  if paths.is_empty() {
    fail scope.origin(statement.location).mistake(why_no_target(statement))
  }

  paths
}

fn applies_to(action: Action, node: Node) -> Bool {
  match action {
    :set(name, assignment) => assignment.may_create or node.has_property(name)
    :remove => true
    :select(name, _) => node.variants.has(name)
  }
}

fn why_no_target(statement: PatternEdit) -> Text {
  pattern = statement.pattern
  match statement.action {
    :set(name, assignment) => if assignment.may_create or pose.is_pose_property(name) {
      "can't set `{pattern}.{name}`: the pattern matches nothing"
    } else {
      "can't override `{pattern}.{name}`: the pattern matches nothing that has that property; "
        + "to make a new property, use `add`"
    }
    :remove => "can't remove `{pattern}`: the pattern matches nothing"
    :select(name, _) =>
      "can't select `{pattern}.{name}`: the pattern matches nothing that has that variant"
  }
}
