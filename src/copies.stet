// Works out what one copy gets from its template, before any of that is put on the stage.
import ./layer { Instance, Layer, Origin }
import ./meaning { Copied, Declaration, Templates, strongest_position }
import ./row { Index }
import ./scope { Scope }
import ./selections
import ./stage { Decision }
import ./syntax { Assignment, Block, Child }

pub data LayerBlock { layer: Frozen<Layer>, block: read Block }

// A copy's variants, and the blocks that it gets: its template's own, and then each chosen one.
pub data Settled { variants: Map<Text, Decision> = Map(), layers: List<LayerBlock> = [] }

pub spec fn are_copied(layers: [LayerBlock], copied: [Copied]) -> Bool {
  layers.size == copied.size and every at, entry in layers {
    identical(entry.block, copied[at].block) and identical(entry.layer, copied[at].layer)
  }
}

// Decides each of the copy's variants. `stronger` has the block of the `use`, and then those around
// it.
pub fn settle(
  templates: Templates,
  instance: Instance,
  stronger: [Scope],
  use: ProofOnly<Declaration>,
) -> Settled {
  from templates
  proved require use.child.kind == :use(instance.template) and instance == use.instance()
  proved require identical(stronger, [use.body()] + use.around)
  claim if succeeds { are_copied(result.layers, use.copied(templates)) }
  claim if succeeds { use.has_decisions(templates, result.variants) }

  template = templates.get(instance.template) else panic("the library checked every use")
  var variants = Map<Text, Decision>()
  var layers: List<LayerBlock> = [
    LayerBlock { layer: Frozen.of(Layer.template(instance)), block: template.body },
  ]

  spec copied = use.copied(templates)
  for name, variant in template.variants {
    invariant layers.size >= 1 and layers.size + _rest.size() == copied.size
    invariant every at in 0..template.variants.size {
      _rest.has(template.variants.key_at(at)) == (at >= layers.size - 1)
    }

    invariant every at, entry in layers {
      identical(entry.block, copied[at].block) and identical(entry.layer, copied[at].layer)
    }

    invariant every other: Text {
      variants.has(other) == (template.variants.has(other) and not _rest.has(other))
    }

    invariant every other, made in variants {
      made.history() == use.picks(other, template.variants[other])
    }

    decision = selections.decide(stronger, instance.path, name, variant, layers[0].layer)
    choice = decision.winner.choice
    layer = Frozen.of(Layer.choice(instance, name, choice))
    layers.push(LayerBlock { layer, block: variant.choices[choice] })
    variants[name] = decision
  }

  Settled { variants, layers }
}

// Returns the setting that places a copy with these layers, or none if the child isn't a row.
pub fn position_in_row(
  child: Child,
  index: Index,
  origin: Origin,
  layers: [LayerBlock],
  copied: ProofOnly<[Copied]>,
) -> Frozen<Assignment>? {
  proved require are_copied(layers, copied)
  claim if succeeds {
    if child.row is some(layout) {
      result is not none
        and identical(result, layout.setting_at(child, index, strongest_position(copied)))
    } else {
      result is none
    }
  }

  layout = child.row else return none
  var strongest: Frozen<Assignment>? = none
  for at, entry in layers {
    invariant identical(strongest, strongest_position(copied[..at]))

    strongest = row.position_in(entry.block) else strongest
  }

  layout.setting_at(child, index, strongest) else fail origin.mistake(row.why_too_far(child, index))
}
