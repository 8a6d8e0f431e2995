// Applies a block's edits to the stage, once the block's children are there. Removals come first,
// then selections and then settings, and of each kind, the patterns come before the plain ones.
import ./clues { Places, has_every_match }
import ./meaning { Step, Templates, after_applying, aims_at_one, is_result_of }
import ./pose
import ./row
import ./scope { Scope }
import ./stage { Node, Stage, Write, ancestors_are_present, no_path_is_empty }
import ./syntax { Assignment, Edits, Removal, Settings, Target }
import ./targets { has_a_target, targets_of, writes_on }
import ./tree { is_within }

// Each of the settings is aimed at an object that's there, and gives it its value.
pub spec fn obeys_all(stage: Stage, path: Text, settings: Settings) -> Bool {
  every target, assignment in settings {
    stage.obeys(path + target.object, target.name, assignment)
  }
}

// The same goes for each of the block's plain settings, which in a row include the copy's position.
pub spec fn has_the_last_word(stage: Stage, scope: Scope) -> Bool {
  every target: Target {
    if scope.setting(target) is some(assignment) {
      stage.obeys(scope.path + target.object, target.name, assignment)
    }
  }
}

// Each of the block's selections is aimed at an object that's there, and has that variant.
pub spec fn can_select(stage: Stage, path: Text, edits: Edits) -> Bool {
  every target, _ in edits.selections {
    stage.has_object(path + target.object)
      and stage.nodes[path + target.object].variants.has(target.name)
  }
}

// Each of the settings is aimed at an object that's there, and invents no property.
spec fn can_assign(stage: Stage, path: Text, settings: Settings) -> Bool {
  every target, assignment in settings {
    stage.has_object(path + target.object)
      and stage.admits(path + target.object, target.name, assignment)
  }
}

// `steps` has the steps of the scene that led to this stage.
pub fn apply(
  edit stage: Stage,
  scope: Scope,
  row_position: Frozen<Assignment>?,
  templates: ProofOnly<Templates>,
  steps: ProofOnly<[Step]>,
) {
  spec path = scope.path
  proved require is_result_of(stage, templates, steps) and stage.has_object(path)
  proved require identical(scope.row_position, row_position)
  claim if succeeds { is_result_of(stage, templates, steps + [:apply(scope)]) }
  claim if succeeds { stage.only_adds_within(old stage, path) }
  claim if succeeds {
    has_the_last_word(stage, scope) and can_select(stage, path, scope.edits)
  }

  claim if succeeds { stage.has_object(path) }
  claim stage.last_path() == (old stage).last_path()

  places = clues.places_on(stage, scope)
  apply_removal_patterns(edit stage, scope, places)
  apply_plain_removals(edit stage, scope)
  spec cleared = stage
  check_selection_patterns(stage, scope, places)
  check_plain_selections(stage, scope)
  if not scope.edits.patterns.all.is_empty() {
    by_patterns = settings_of_patterns(stage, scope, places)
    apply_settings(edit stage, scope, by_patterns)
  }

  if row_position is some(position) {
    apply_settings(edit stage, scope, row.with_position(scope.edits.assignments, position))
  } else {
    apply_settings(edit stage, scope, scope.edits.assignments)
  }

  proof no_path_is_empty(old stage)
  proof after_applying(old stage, cleared, stage, templates, steps, scope)
}

fn apply_removal_patterns(edit stage: Stage, scope: Scope, places: Places) {
  proved require has_every_match(places, stage.paths(), scope)
  claim succeeds == every statement in scope.edits.patterns.all {
    if statement.action is :remove { has_a_target(old stage, scope, statement) }
  }

  claim if succeeds {
    every object: Text {
      stage.has_object(object)
        == ((old stage).has_object(object) and not scope.removal_pattern_covers(object))
    }
  }

  claim stage.last_path() == (old stage).last_path() and stage.paths() == (old stage).paths()
  claim stage.differs_only_within(old stage, scope.path)
  claim every object: Text {
    every name: Text {
      identical(stage.history(object, name), (old stage).history(object, name))
    }
  }

  claim stage.keeps_nodes(old stage)

  removals = removals_of_patterns(stage, scope, places)
  prove every object: Text {
    every outer: Text {
      if stage.has_object(object)
          and is_within(object, outer)
          and scope.removal_pattern_matches(outer) {
        stage.has_object(outer)
      }
    }
  } by {
    ancestors_are_present(stage, object, outer)
  }

  for at, removal in removals {
    invariant every object: Text {
      stage.has_object(object)
        == ((old stage).has_object(object)
          and not any done in removals[..at] { is_within(object, scope.path + done.object) })
    }

    invariant every object: Text {
      every name: Text {
        identical(stage.history(object, name), (old stage).history(object, name))
      }
    }

    invariant stage.keeps_nodes(old stage)

    // An earlier one may have taken it, which is allowed.
    _ = stage.remove(scope.path + removal.object, scope.origin(removal.location))
  }
}

// Returns the plain removals that the block's patterns stand for, which may overlap.
fn removals_of_patterns(stage: Stage, scope: Scope, places: Places) -> List<Removal> {
  proved require has_every_match(places, stage.paths(), scope)
  claim succeeds == every statement in scope.edits.patterns.all {
    if statement.action is :remove { has_a_target(stage, scope, statement) }
  }

  claim if succeeds {
    every object: Text {
      names(result, scope, object)
        == (stage.has_object(object) and scope.removal_pattern_matches(object))
    }
  }

  var written = List<Removal>()
  for statement in scope.edits.patterns.all {
    if statement.action is not :remove { continue }
    paths = targets_of(stage, scope, statement, places)
    spec before = written
    for index, path in paths {
      invariant every object: Text {
        names(written, scope, object)
          == (names(before, scope, object) or paths[..index].has(object))
      }

      written.push(Removal { object: path[scope.path.size..], location: statement.location })
    }
  }

  written
}

spec fn names(written: [Removal], scope: Scope, object: Text) -> Bool {
  any removal in written { object == scope.path + removal.object }
}

fn apply_plain_removals(edit stage: Stage, scope: Scope) {
  spec path = scope.path
  claim if succeeds {
    every removal in scope.edits.removals.sorted {
      (old stage).has_object(path + removal.object) and not stage.has_object(path + removal.object)
    }
  }

  claim if succeeds {
    every object: Text {
      stage.has_object(object)
        == ((old stage).has_object(object) and not scope.plain_removal_covers(object))
    }
  }

  claim stage.last_path() == (old stage).last_path() and stage.paths() == (old stage).paths()
  claim stage.differs_only_within(old stage, path)
  claim every object: Text {
    every name: Text {
      identical(stage.history(object, name), (old stage).history(object, name))
    }
  }

  claim stage.keeps_nodes(old stage)

  for removal in scope.edits.removals.sorted {
    object = scope.path + removal.object
    origin = scope.origin(removal.location)
    if not stage.remove(object, origin) {
      fail origin.mistake("nothing to remove: {stage.why_missing(object)}")
    }
  }
}

// The block's `select` patterns acted as each copy was made, and had to have a target.
fn check_selection_patterns(stage: Stage, scope: Scope, places: Places) {
  proved require has_every_match(places, stage.paths(), scope)
  claim succeeds == every statement in scope.edits.patterns.all {
    if statement.action is :select(_, _) { has_a_target(stage, scope, statement) }
  }

  for statement in scope.edits.patterns.all {
    if statement.action is :select(_, _) { _ = targets_of(stage, scope, statement, places) }
  }
}

fn check_plain_selections(stage: Stage, scope: Scope) {
  spec path = scope.path
  claim succeeds == can_select(stage, path, scope.edits)

  for target, selection in scope.edits.selections {
    object = scope.path + target.object
    origin = scope.origin(selection.location)
    if not stage.is_present(object) {
      fail origin.mistake("can't select `{target.name}`: {stage.why_missing(object)}")
    }

    if not stage.nodes[object].variants.has(target.name) {
      fail origin.mistake("{object} has no variant `{target.name}`")
    }
  }
}

// Returns the plain settings that the block's patterns stand for.
fn settings_of_patterns(stage: Stage, scope: Scope, places: Places) -> Settings {
  spec patterns = scope.edits.patterns.all
  proved require has_every_match(places, stage.paths(), scope)
  claim if succeeds {
    every statement in patterns {
      if statement.action is :set(_, _) { has_a_target(stage, scope, statement) }
    }
  }

  claim if succeeds {
    every object: Text {
      every name: Text {
        identical(
          scope.writes_of(result, object, name),
          writes_on(stage, scope, patterns, object, name),
        )
      }
    }
  }

  var written: Settings = Map()
  for at, statement in scope.edits.patterns.all {
    invariant every object: Text {
      every other: Text {
        identical(
          scope.writes_of(written, object, other),
          writes_on(stage, scope, patterns[..at], object, other),
        )
      }
    }

    :set(name, assignment) = statement.action else continue
    paths = targets_of(stage, scope, statement, places)
    spec before = written
    for index, path in paths {
      invariant every object: Text {
        every other: Text {
          identical(
            scope.writes_of(written, object, other),
            scope.writes_of(before, object, other)
              + if other == name and paths[..index].has(object) {
                [Write { assignment, layer: scope.layer }]
              } else {
                []
              },
          )
        }
      }

      target = Target { object: path[scope.path.size..], name }
      proof aims_at_one(scope, target)
      if written.get(target) is some(first) {
        message = "this block's pattern at {first.location} already sets `{name}` of {path}"
        fail scope.origin(statement.location).mistake(message)
      }

      written[target] = assignment
    }
  }

  written
}

// `settings` are the block's plain ones, or those that its patterns stand for.
fn apply_settings(edit stage: Stage, scope: Scope, settings: Settings) {
  spec path = scope.path
  claim if succeeds { obeys_all(stage, path, settings) }
  claim stage.last_path() == (old stage).last_path() and stage.paths() == (old stage).paths()
  claim stage.differs_only_within(old stage, path)
  claim if succeeds {
    every object: Text {
      every name: Text {
        identical(
          stage.history(object, name),
          (old stage).history(object, name) + scope.writes_of(settings, object, name),
        )
      }
    }
  }

  claim stage.keeps_nodes(old stage)
  claim every object: Text { stage.has_object(object) == (old stage).has_object(object) }
  claim succeeds == can_assign(old stage, path, settings)

  for target, assignment in settings {
    invariant every other: Text { stage.has_object(other) == (old stage).has_object(other) }
    invariant every done, written in settings {
      _rest.has(done) or stage.obeys(path + done.object, done.name, written)
    }

    invariant every done, written in settings {
      _rest.has(done) or (old stage).admits(path + done.object, done.name, written)
    }

    invariant every object: Text {
      every name: Text {
        identical(
          stage.history(object, name),
          if scope.target(object, name) is some(aim) and _rest.has(aim) {
            (old stage).history(object, name)
          } else {
            (old stage).history(object, name) + scope.writes_of(settings, object, name)
          },
        )
      }
    }

    proof aims_at_one(scope, target)
    object = scope.path + target.object
    prove identical(stage.history(object, target.name), (old stage).history(object, target.name))
    if not assignment.may_create
        and stage.nodes.get(object) is some(node)
        and node.removal is none
        and not node.has_property(target.name) {
      origin = scope.origin(assignment.location)
      fail origin.mistake(why_not_overridden(object, node, target.name))
    }

    if not stage.set(object, target.name, Write { assignment, layer: scope.layer }) {
      origin = scope.origin(assignment.location)
      fail origin.mistake("can't set `{target.name}`: {stage.why_missing(object)}")
    }
  }
}

// Says that the object has no such property, and what its author may have meant.
fn why_not_overridden(path: Str, node: Node, name: Str) -> Text {
  var names = node.properties.keys()
  names.push_unique(pose.position_property)
  names.push_unique(pose.rotation_property)
  advice = if node.variants.has(name) {
    "to choose a variant, use `select` instead; "
  } else if node.kind is :joint(_) and name is "from" | "to" {
    "to change a joint's ends, `remove` the joint and declare another; "
  } else {
    ""
  }

  "can't override `{name}`: {path} has no such property, only: {names.join(", ")}; "
    + "{advice}to make a new property, use `add`"
}
