// Decides which choice of a variant each copy of a template gets.
import ./layer { Layer, Origin }
import ./stage { Decision, Pick }
import ./syntax { Block, Variant }

// The selections that are waiting for their copy, by its path and the variant's name. Each list has
// the strongest first.
pub type Requests { waiting: Map<(Text, Text), List<Pick>> }

pub fn Requests.new() -> Requests { Requests { waiting: Map() } }

// Notes a block's selections. They're weaker than all that were noted before.
pub fn Requests.add(edit self, path: Text, block: Block, layer: Frozen<Layer>) {
  for target, selection in block.selections {
    pick = Pick { choice: selection.choice, origin: Origin { location: selection.location, layer } }
    @waiting.get_or_insert((path + target.object, target.name), []).push(pick)
  }
}

// `layer` is the template's, which is where the default comes from.
pub fn Requests.decide(
  edit self,
  path: Text,
  name: Text,
  variant: Variant,
  layer: Frozen<Layer>,
) -> Decision {
  var picks = @waiting.swap_remove((path, name)) else []
  for pick in picks {
    if not variant.choices.has(pick.choice) {
      choices = variant.choices.keys().join(", ")
      fail pick.origin.mistake("`{name}` of {path} has no choice `{pick.choice}`, only: {choices}")
    }
  }

  picks.push(Pick { choice: variant.default, origin: Origin { location: variant.location, layer } })
  Decision { winner: picks[0], beaten: picks[1..].reversed() }
}
