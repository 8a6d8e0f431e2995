// Decides which choice of a variant each copy of a template gets.
import ./layer { Layer, Origin }
import ./meaning { Scope, aims_at_one, default_pick, picks_in }
import ./stage { Decision, Pick }
import ./syntax { Block, Variant }
import ./tree { is_within }

// The selections that are waiting for their copy, by its path and the variant's name. Each list has
// the strongest first.
pub type Requests { waiting: Map<(Text, Text), List<Pick>> }

pub fn Requests.new() -> Requests { Requests { waiting: Map() } }

// The selections of one variant, with the weakest first.
pub spec fn Requests.pending(self, path: Text, name: Text) -> [Pick] {
  picks = @waiting.get((path, name)) else return []
  picks.reversed()
}

// Within `path`, what's waiting is just what these blocks select.
pub spec fn Requests.come_from(self, scopes: [Scope], path: Text) -> Bool {
  every object: Text {
    every name: Text {
      if is_within(object, path) { @pending(object, name) == picks_in(scopes, object, name) }
    }
  }
}

pub spec fn Requests.differ_only_within(self, before: Requests, path: Text) -> Bool {
  every object: Text {
    every name: Text {
      is_within(object, path) or @pending(object, name) == before.pending(object, name)
    }
  }
}

// Notes a block's selections. They're weaker than all that were noted before.
pub fn Requests.add(edit self, path: Text, block: Block, layer: Frozen<Layer>) {
  spec scope = Scope { path, block, layer }
  claim every object: Text {
    every name: Text {
      @pending(object, name) == scope.picks(object, name) + (old self).pending(object, name)
    }
  }

  for target, selection in block.selections {
    invariant every object: Text {
      every name: Text {
        @pending(object, name)
          == if scope.target(object, name) is some(aim) and _rest.has(aim) {
            (old self).pending(object, name)
          } else {
            scope.picks(object, name) + (old self).pending(object, name)
          }
      }
    }

    proof aims_at_one(scope, target)
    pick = Pick { choice: selection.choice, origin: Origin { location: selection.location, layer } }
    @waiting.get_or_insert((path + target.object, target.name), []).push(pick)
  }
}

// `layer` is the template's, which is where the default comes from.
pub fn Requests.decide(
  edit self,
  path: Text,
  name: Text,
  variant: Variant,
  layer: Frozen<Layer>,
) -> Decision {
  // The history has the default and then every selection, and the strongest wins.
  claim if succeeds {
    result.history() == [default_pick(variant, layer)] + (old self).pending(path, name)
  }

  claim succeeds
    == every pick in (old self).pending(path, name) { variant.choices.has(pick.choice) }
  claim every object: Text {
    every other: Text {
      (object == path and other == name)
        or @pending(object, other) == (old self).pending(object, other)
    }
  }

  var picks = @waiting.swap_remove((path, name)) else []
  for pick in picks {
    if not variant.choices.has(pick.choice) {
      choices = variant.choices.keys().join(", ")
      fail pick.origin.mistake("`{name}` of {path} has no choice `{pick.choice}`, only: {choices}")
    }
  }

  picks.push(Pick { choice: variant.default, origin: Origin { location: variant.location, layer } })
  Decision { winner: picks[0], beaten: picks[1..].reversed() }
}
