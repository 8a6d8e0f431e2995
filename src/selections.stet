// Decides which choice of a variant each copy of a template gets.
part proofs/selections

import ./clues { are_indexes_in_order }
import ./layer { Layer, Origin }
import ./meaning { any_removes, default_pick, has_clash, picks_in }
import ./scope { Scope }
import ./stage { Decision, Pick }
import ./syntax { Target, Variant }
import ./tree { is_within }

// `scopes` has the blocks that can reach the copy at `path`, from the weakest to the strongest.
// `layer` is the template's, which is where the default comes from.
pub fn decide(
  scopes: [Scope],
  path: Text,
  name: Text,
  variant: Variant,
  layer: Frozen<Layer>,
) -> Decision {
  // The history has the default and then every selection, and the strongest wins.
  claim if succeeds {
    result.history() == [default_pick(variant, layer)] + picks_in(scopes, path, name)
  }

  claim succeeds
    == (not has_clash(scopes, path, name)
      and every pick in picks_in(scopes, path, name) { variant.choices.has(pick.choice) })

  picks = picks_of(scopes, path, name)
  for pick in reverse picks {
    if not variant.choices.has(pick.choice) {
      choices = variant.choices.keys().join(", ")
      fail pick.origin.mistake("`{name}` of {path} has no choice `{pick.choice}`, only: {choices}")
    }
  }

  default = Pick { choice: variant.default, origin: Origin { location: variant.location, layer } }
  var decision = Decision { winner: default, beaten: [] }
  for pick in take picks {
    beaten = replace(edit decision.winner, pick)
    decision.beaten.push(beaten)
  }

  decision
}

fn picks_of(scopes: [Scope], path: Text, name: Text) -> List<Pick> {
  claim if succeeds { result == picks_in(scopes, path, name) }
  claim fails == has_clash(scopes, path, name)

  // A pattern skips a copy that its block or a weaker one removes. That hasn't happened yet, but it
  // only depends on the copy's path.
  has_patterns = scopes.any(scope => not scope.edits.patterns.all.is_empty())
  var picks = List<Pick>(), is_removed = false
  for at, scope in scopes {
    invariant picks == picks_in(scopes[..at], path, name)
    invariant if has_patterns { is_removed == any_removes(scopes[..at], path) }

    if has_patterns and not is_removed {
      is_removed = will_remove(scope, path)
      if not is_removed and pattern_pick(scope, path, name) is some(pick) { picks.push(pick) }
    }

    if plain_pick(scope, path, name) is some(pick) { picks.push(pick) }
  }

  picks
}

// Whether the block will remove this object, or one that it's inside, once it's applied.
fn will_remove(scope: Scope, path: Str) -> Bool {
  claim result == (scope.plain_removal_covers(path) or scope.removal_pattern_covers(path))

  (plain, patterns) = (scope.edits.removals, scope.edits.patterns.all)
  removers = clues.candidates(scope, path).filter(at => patterns[at].action is :remove)
  if plain.sorted.is_empty() and removers.is_empty() { return false }
  for end in scope.path.size + 1..path.size + 1 {
    invariant every outer: Text {
      if is_within(path, outer) and outer.size < end {
        not scope.removal_pattern_matches(outer)
          and every removal in plain.sorted { outer != scope.path + removal.object }
      }
    }

    if end < path.size and path[end] != '/' { continue }
    outer = path[..end]
    subpath = scope.subpath(outer) else continue
    if plain.has(subpath) or removers.any(at => scope.matches(patterns[at].pattern, outer)) {
      return true
    }
  }

  false
}

fn pattern_pick(scope: Scope, path: Text, name: Text) -> Pick? {
  claim if succeeds { scope.pattern_picks(path, name) == listed(result) }
  claim fails == (scope.pattern_picks(path, name).size > 1)

  var found: Pick? = none
  candidates = clues.candidates(scope, path)
  proof only_candidates_pick(scope, candidates, scope.edits.patterns.all.size, path, name)
  for count, at in candidates {
    invariant picks_at(scope, candidates[..count], path, name) == listed(found)

    statement = scope.edits.patterns.all[at]
    :select(variant, choice) = statement.action else continue
    if variant != name or not scope.matches(statement.pattern, path) { continue }
    origin = scope.origin(statement.location)
    if found is some(first) {
      fail origin.mistake(
        "this block's pattern at {first.origin.location} already selects `{name}` of {path}"
      )
    }

    found = Pick { choice, origin }
  }

  found
}

fn plain_pick(scope: Scope, path: Text, name: Text) -> Pick? {
  claim scope.picks(path, name) == listed(result)

  if scope.edits.selections.is_empty() { return none }
  selection = try scope.edits.selections.get(Target { object: try scope.subpath(path), name })
  Pick { choice: selection.choice, origin: scope.origin(selection.location) }
}

spec fn listed(found: Pick?) -> [Pick] {
  if found is some(pick) { [pick] } else { [] }
}
