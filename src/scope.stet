// A block's edits, as they apply to one object. The spec functions are part of meaning.stet's
// account.
import ./clues
import ./layer { Layer, Origin }
import ./pattern { Pattern, is_match }
import ./source { Location }
import ./stage { Pick, Stage, Write }
import ./syntax { Edits, PatternEdit, Settings, Target }
import ./tree { is_inside, is_within }

// No text of a running program is longer. This is what ends the expansion of a template that
// contains itself, which the program refuses.
pub const max_text_size = 1 << 48

pub data Scope { path: Str, edits: read Edits, layer: read Frozen<Layer> }

pub fn Scope.origin(self, location: Location) -> Origin { Origin { location, layer: @layer } }

// How the block would have to name `object`, if that's within its reach.
pub fn Scope.subpath(self, object: Str) -> Str? {
  from object

  if is_inside(object, @path) { object[@path.size..] } else { none }
}

pub fn Scope.matches(self, pattern: Pattern, object: Str) -> Bool {
  claim result == @is_matched(pattern, object)

  @subpath(object) is some(subpath) and not subpath.is_empty() and pattern.matches(subpath)
}

// Whether one of the block's removals, plain or not, names this object or one that it's inside.
pub fn Scope.would_remove(self, object: Str) -> Bool {
  claim result == (@removes(object) or @removes_by_pattern(object))

  removers = clues.candidates(self, object).filter(at => @edits.patterns.all[at].action is :remove)
  if @edits.removals.sorted.is_empty() and removers.is_empty() { return false }
  for end in @path.size + 1..object.size + 1 {
    invariant every outer: Text {
      if is_within(object, outer) and outer.size < end { not @names_for_removal(outer) }
    }

    if (end == object.size or object[end] == '/') and @removes_just(object[..end], removers) {
      return true
    }
  }

  false
}

spec fn Scope.names_for_removal(self, object: Text) -> Bool {
  (any removal in @edits.removals.sorted { object == @path + removal.object })
    or @has_removal_pattern_for(object)
}

fn Scope.removes_just(self, object: Str, removers: [Int]) -> Bool {
  proved require every at, statement in @edits.patterns.all {
    if @is_matched(statement.pattern, object) { removers.has(at) == (statement.action is :remove) }
  }

  claim result == @names_for_removal(object)

  subpath = @subpath(object) else return false
  @edits.removals.has(subpath)
    or removers.any(at => @matches(@edits.patterns.all[at].pattern, object))
}

// How the block would have to name a property or a variant of `object`, if that's within its reach.
pub spec fn Scope.target(self, object: Text, name: Text) -> Target? {
  if not is_within(object, @path) or max(object.size, name.size) > max_text_size { return none }
  Target { object: object[@path.size..], name }
}

// The block's plain selection of this variant, if it has one.
pub spec fn Scope.picks(self, object: Text, name: Text) -> [Pick] {
  target = @target(object, name) else return []
  selection = @edits.selections.get(target) else return []
  [
    Pick {
      choice: selection.choice,
      origin: Origin { location: selection.location, layer: @layer },
    },
  ]
}

// One of the block's plain removals names this object, or one that it's inside.
pub spec fn Scope.removes(self, object: Text) -> Bool {
  any removal in @edits.removals.sorted { is_within(object, @path + removal.object) }
}

// Each of the block's plain overrides, removals and selections names something that was declared.
pub spec fn Scope.has_its_targets(self, stage: Stage) -> Bool {
  (every target, _ in @edits.assignments { stage.nodes.has(@path + target.object) })
    and (every removal in @edits.removals.sorted { stage.nodes.has(@path + removal.object) })
    and every target, _ in @edits.selections {
      stage.nodes.get(@path + target.object) is some(node) and node.variants.has(target.name)
    }
}

// The block's plain setting of this property, if it has one.
pub spec fn Scope.writes(self, object: Text, name: Text) -> [Write] {
  @writes_of(@edits.assignments, object, name)
}

// What these settings, made in this block, give this property.
pub spec fn Scope.writes_of(self, settings: Settings, object: Text, name: Text) -> [Write] {
  target = @target(object, name) else return []
  assignment = settings.get(target) else return []
  [Write { assignment, layer: @layer }]
}

// A pattern only matches what's inside its block's object, and never that object itself.
pub spec fn Scope.is_matched(self, pattern: Pattern, object: Text) -> Bool {
  is_within(object, @path) and object != @path and is_match(pattern.parts, object[@path.size..])
}

pub spec fn Scope.has_removal_pattern_for(self, object: Text) -> Bool {
  any statement in @edits.patterns.all {
    statement.action is :remove and @is_matched(statement.pattern, object)
  }
}

// One of the block's `remove` patterns matches this object, or one that it's inside.
pub spec fn Scope.removes_by_pattern(self, object: Text) -> Bool {
  any outer: Text { is_within(object, outer) and @has_removal_pattern_for(outer) }
}

// What one pattern selects in a copy that's there, and has this variant.
pub spec fn Scope.picks_by(self, statement: PatternEdit, object: Text, name: Text) -> [Pick] {
  :select(variant, choice) = statement.action else return []
  if variant != name or not @is_matched(statement.pattern, object) { return [] }
  [Pick { choice, origin: Origin { location: statement.location, layer: @layer } }]
}

pub spec fn Scope.pattern_picks(self, object: Text, name: Text) -> [Pick] {
  @edits.patterns.all.flat_map(statement => @picks_by(statement, object, name))
}

// What one pattern sets on an object that's there. `is_given` says whether a weaker block has given
// the object this property.
pub spec fn Scope.writes_by(
  self,
  statement: PatternEdit,
  object: Text,
  name: Text,
  is_given: Bool,
) -> [Write] {
  :set(property, assignment) = statement.action else return []
  if property != name or not @is_matched(statement.pattern, object) { return [] }
  if is_given or assignment.may_be_first(name) { [Write { assignment, layer: @layer }] } else { [] }
}

pub spec fn Scope.pattern_writes(self, object: Text, name: Text, is_given: Bool) -> [Write] {
  @edits.patterns.all.flat_map(statement => @writes_by(statement, object, name, is_given))
}
