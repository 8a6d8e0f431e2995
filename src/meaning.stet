// What a scene means, for the claims of the code that expands it. None of this is compiled.
import ./layer { Layer, Origin }
import ./stage { Pick, Write }
import ./syntax { Block, Target, Variant }
import ./tree { is_within }

// A block, as it applies to one object.
pub spec data Scope { path: Text, block: Block, layer: Frozen<Layer> }

// How the block would have to name a property or a variant of `object`, if that's within its reach.
pub spec fn Scope.target(self, object: Text, name: Text) -> Target? {
  if not is_within(object, @path) { return none }
  Target { object: object[@path.size..], name }
}

// The block's selection of this variant, if it has one.
pub spec fn Scope.picks(self, object: Text, name: Text) -> [Pick] {
  target = @target(object, name) else return []
  selection = @block.selections.get(target) else return []
  [
    Pick {
      choice: selection.choice,
      origin: Origin { location: selection.location, layer: @layer },
    },
  ]
}

// The block's override of this property, if it has one.
pub spec fn Scope.writes(self, object: Text, name: Text) -> [Write] {
  target = @target(object, name) else return []
  assignment = @block.assignments.get(target) else return []
  [Write { assignment, layer: @layer }]
}

pub spec fn default_pick(variant: Variant, layer: Frozen<Layer>) -> Pick {
  Pick { choice: variant.default, origin: Origin { location: variant.location, layer } }
}

// A target stands for one property or variant of one object, and no other target does.
pub proof fn aims_at_one(scope: Scope, target: Target) {
  claim every object: Text {
    every name: Text {
      (scope.target(object, name) == target)
        == (object == scope.path + target.object and name == target.name)
    }
  }
}
