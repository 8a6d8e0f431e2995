// Decides which choice of a variant each copy of a template gets.
import ./layer { Layer, Origin }
import ./meaning { default_pick, picks_in }
import ./scope { Scope }
import ./stage { Decision, Pick }
import ./syntax { Target, Variant }

// `scopes` has the blocks that can reach the copy at `path`, from the weakest to the strongest.
// `layer` is the template's, which is where the default comes from.
pub fn decide(
  scopes: [Scope],
  path: Text,
  name: Text,
  variant: Variant,
  layer: Frozen<Layer>,
) -> Decision {
  // The history has the default and then every selection, and the strongest wins.
  claim if succeeds {
    result.history() == [default_pick(variant, layer)] + picks_in(scopes, path, name)
  }

  claim succeeds == every pick in picks_in(scopes, path, name) { variant.choices.has(pick.choice) }

  picks = picks_of(scopes, path, name)
  for pick in reverse picks {
    if not variant.choices.has(pick.choice) {
      choices = variant.choices.keys().join(", ")
      fail pick.origin.mistake("`{name}` of {path} has no choice `{pick.choice}`, only: {choices}")
    }
  }

  default = Pick { choice: variant.default, origin: Origin { location: variant.location, layer } }
  var decision = Decision { winner: default, beaten: [] }
  for pick in take picks {
    beaten = replace(edit decision.winner, pick)
    decision.beaten.push(beaten)
  }

  decision
}

fn picks_of(scopes: [Scope], path: Text, name: Text) -> List<Pick> {
  claim result == picks_in(scopes, path, name)

  var picks = List<Pick>()
  for scope in scopes {
    if scope.edits.selections.is_empty() { continue }
    object = scope.subpath(path) else continue
    selection = scope.edits.selections.get(Target { object, name }) else continue
    picks.push(Pick { choice: selection.choice, origin: scope.origin(selection.location) })
  }

  picks
}
