// A block's edits, as they apply to one object. The spec functions are part of meaning.stet's
// account.
import ./layer { Layer, Origin }
import ./pattern { Pattern }
import ./source { Location }
import ./stage { Pick, Stage, Write }
import ./syntax { Edits, Target }
import ./tree { is_inside, is_within }

// No text of a running program is longer. This is what ends the expansion of a template that
// contains itself, which the program refuses.
pub const max_text_size = 1 << 48

pub data Scope { path: Str, edits: read Edits, layer: read Frozen<Layer> }

pub fn Scope.origin(self, location: Location) -> Origin { Origin { location, layer: @layer } }

// How the block would have to name `object`, if that's within its reach.
pub fn Scope.subpath(self, object: Str) -> Str? {
  from object

  if is_inside(object, @path) { object[@path.size..] } else { none }
}

// A pattern never matches its block's own object.
pub fn Scope.matches(self, pattern: Pattern, object: Str) -> Bool {
  @subpath(object) is some(subpath) and not subpath.is_empty() and pattern.matches(subpath)
}

// Whether one of the block's removals, plain or not, names this object or one that it's inside.
pub fn Scope.would_remove(self, object: Str) -> Bool {
  for end in @path.size + 1..object.size + 1 {
    if (end == object.size or object[end] == '/') and @removes_just(object[..end]) { return true }
  }

  false
}

fn Scope.removes_just(self, object: Str) -> Bool {
  subpath = @subpath(object) else return false
  @edits.removals.has(subpath)
    or @edits.patterns.any(
      statement => statement.action is :remove and @matches(statement.pattern, object)
    )
}

// How the block would have to name a property or a variant of `object`, if that's within its reach.
pub spec fn Scope.target(self, object: Text, name: Text) -> Target? {
  if not is_within(object, @path) or max(object.size, name.size) > max_text_size { return none }
  Target { object: object[@path.size..], name }
}

// The block's selection of this variant, if it has one.
pub spec fn Scope.picks(self, object: Text, name: Text) -> [Pick] {
  target = @target(object, name) else return []
  selection = @edits.selections.get(target) else return []
  [
    Pick {
      choice: selection.choice,
      origin: Origin { location: selection.location, layer: @layer },
    },
  ]
}

// The block removes this object, or one that it's inside.
pub spec fn Scope.removes(self, object: Text) -> Bool {
  any removal in @edits.removals.sorted { is_within(object, @path + removal.object) }
}

// Each of the block's overrides, removals and selections names something that was declared.
pub spec fn Scope.has_its_targets(self, stage: Stage) -> Bool {
  (every target, _ in @edits.assignments { stage.nodes.has(@path + target.object) })
    and (every removal in @edits.removals.sorted { stage.nodes.has(@path + removal.object) })
    and every target, _ in @edits.selections {
      stage.nodes.get(@path + target.object) is some(node) and node.variants.has(target.name)
    }
}

// The block's override of this property, if it has one.
pub spec fn Scope.writes(self, object: Text, name: Text) -> [Write] {
  target = @target(object, name) else return []
  assignment = @edits.assignments.get(target) else return []
  [Write { assignment, layer: @layer }]
}
