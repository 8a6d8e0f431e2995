// What a scene means, for the claims of the code that expands it. None of this is compiled.
import ./layer { Instance, Layer, Origin }
import ./stage { Node, Pick, Write }
import ./syntax { Block, Child, Definition, Target, Variant }
import ./tree { is_within }

// A block, as it applies to one object.
pub spec data Scope { path: Text, block: Block, layer: Frozen<Layer> }

// How the block would have to name a property or a variant of `object`, if that's within its reach.
pub spec fn Scope.target(self, object: Text, name: Text) -> Target? {
  if not is_within(object, @path) { return none }
  Target { object: object[@path.size..], name }
}

// The block's selection of this variant, if it has one.
pub spec fn Scope.picks(self, object: Text, name: Text) -> [Pick] {
  target = @target(object, name) else return []
  selection = @block.selections.get(target) else return []
  [
    Pick {
      choice: selection.choice,
      origin: Origin { location: selection.location, layer: @layer },
    },
  ]
}

// The block's override of this property, if it has one.
pub spec fn Scope.writes(self, object: Text, name: Text) -> [Write] {
  target = @target(object, name) else return []
  assignment = @block.assignments.get(target) else return []
  [Write { assignment, layer: @layer }]
}

pub spec fn default_pick(variant: Variant, layer: Frozen<Layer>) -> Pick {
  Pick { choice: variant.default, origin: Origin { location: variant.location, layer } }
}

pub spec fn picks_in(scopes: [Scope], object: Text, name: Text) -> [Pick] {
  scopes.flat_map(scope => scope.picks(object, name))
}

pub type Templates = Map<Text, Definition>

// An `object`, a `use` or a `joint`, as it applies to one parent. `around` has the blocks of that
// parent and of all that it's inside, from the weakest to the strongest.
pub spec data Declaration {
  path: Text,
  parent: Text,
  child: Child,
  layer: Frozen<Layer>,
  around: [Scope],
} where path.size <= max_text_size

// No text of a running program is longer. This is what ends the expansion of a template that
// contains itself, which the program refuses.
pub const max_text_size = 1 << 48

pub spec fn Declaration.origin(self) -> Origin {
  Origin { location: @child.location, layer: @layer }
}

pub spec fn Declaration.body(self) -> Scope {
  Scope { path: @path, block: @child.body, layer: @layer }
}

pub spec fn Declaration.instance(self, template: Text) -> Instance {
  Instance { template, path: @path, used_at: @origin() }
}

// The history of one of a copy's variants: the default, and then each selection, going outward.
pub spec fn Declaration.picks(self, template: Text, name: Text, variant: Variant) -> [Pick] {
  layer = Frozen.of(Layer.template(@instance(template)))
  [default_pick(variant, layer)] + picks_in([@body()] + @around, @path, name)
}

// The outermost selection wins.
pub spec fn Declaration.chosen(self, template: Text, name: Text, variant: Variant) -> Scope {
  choice = picks_in([@body()] + @around, @path, name).last()?.choice else variant.default
  Scope {
    path: @path,
    block: variant.choices.get(choice) else Block {},
    layer: Frozen.of(Layer.choice(@instance(template), name, choice)),
  }
}

// The blocks that a `use` copies: its template's, and then the chosen one of each variant.
pub spec fn Declaration.copied(self, templates: Templates) -> [Scope] {
  :use(name) = @child.kind else return []
  template = templates.get(name) else return []
  [Scope { path: @path, block: template.body, layer: Frozen.of(Layer.template(@instance(name))) }]
    + template.variants.entry_list().map(entry => @chosen(name, entry.key, entry.value))
}

// What's around the children of this object.
pub spec fn Declaration.inside(self, templates: Templates) -> [Scope] {
  @copied(templates) + [@body()] + @around
}

// The node is what this statement makes. A copy has each of its template's variants and no others.
pub spec fn Declaration.describes(self, templates: Templates, node: Node) -> Bool {
  node.parent == @parent
    and node.kind == @child.kind
    and node.origin == @origin()
    and if @child.kind is :use(template) {
      templates.get(template) is some(definition) and every name: Text {
        if definition.variants.get(name) is some(variant) {
          node.variants.get(name) is some(decision)
            and decision.history() == @picks(template, name, variant)
        } else {
          not node.variants.has(name)
        }
      }
    } else {
      node.variants.is_empty()
    }
}

// A target stands for one property or variant of one object, and no other target does.
pub proof fn aims_at_one(scope: Scope, target: Target) {
  claim every object: Text {
    every name: Text {
      (scope.target(object, name) == target)
        == (object == scope.path + target.object and name == target.name)
    }
  }
}
