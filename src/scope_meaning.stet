// What one block says about one object. This is part of meaning.stet's account, and isn't compiled.
part of scope

// No text of a running program is longer. This is what ends the expansion of a template that
// contains itself, which the program refuses.
pub const max_text_size = 1 << 48

// How the block would have to name a property or a variant of `object`, if that's within its reach.
pub spec fn Scope.target(self, object: Text, name: Text) -> Target? {
  if not is_within(object, @path) or max(object.size, name.size) > max_text_size { return none }
  Target { object: object[@path.size..], name }
}

// The block's plain selection of this variant, if it has one.
pub spec fn Scope.picks(self, object: Text, name: Text) -> [Pick] {
  target = @target(object, name) else return []
  selection = @edits.selections.get(target) else return []
  [
    Pick {
      choice: selection.choice,
      origin: Origin { location: selection.location, layer: @layer },
    },
  ]
}

// Each of the block's plain overrides, removals and selections names something that was declared.
pub spec fn Scope.has_its_targets(self, stage: Stage) -> Bool {
  (every target, _ in @edits.assignments { stage.nodes.has(@path + target.object) })
    and (@row_position is none or stage.nodes.has(@path))
    and (every removal in @edits.removals.sorted { stage.nodes.has(@path + removal.object) })
    and every target, _ in @edits.selections {
      stage.nodes.get(@path + target.object) is some(node) and node.variants.has(target.name)
    }
}

// The block's plain setting of this target, if it has one.
pub spec fn Scope.setting(self, target: Target) -> Frozen<Assignment>? {
  if target.object == "" and target.name == "position" and @row_position is some(position) {
    return position
  }

  @edits.assignments.get(target)
}

// What the block's plain setting gives this property.
pub spec fn Scope.writes(self, object: Text, name: Text) -> [Write] {
  target = @target(object, name) else return []
  assignment = @setting(target) else return []
  [Write { assignment, layer: @layer }]
}

// What these settings, made in this block, give this property.
pub spec fn Scope.writes_of(self, settings: Settings, object: Text, name: Text) -> [Write] {
  target = @target(object, name) else return []
  assignment = settings.get(target) else return []
  [Write { assignment, layer: @layer }]
}

// A pattern only matches what's inside its block's object, and never that object itself.
pub spec fn Scope.is_matched(self, pattern: Pattern, object: Text) -> Bool {
  is_within(object, @path) and object != @path and is_match(pattern.parts, object[@path.size..])
}

// A removal matches the object that it's aimed at, and covers that and all that's inside it.
pub spec fn Scope.removal_pattern_matches(self, object: Text) -> Bool {
  any statement in @edits.patterns.all {
    statement.action is :remove and @is_matched(statement.pattern, object)
  }
}

pub spec fn Scope.removal_pattern_covers(self, object: Text) -> Bool {
  any outer: Text { is_within(object, outer) and @removal_pattern_matches(outer) }
}

pub spec fn Scope.plain_removal_covers(self, object: Text) -> Bool {
  any removal in @edits.removals.sorted { is_within(object, @path + removal.object) }
}

// What one pattern selects in a copy that's there, and has this variant.
pub spec fn Scope.picks_by(self, statement: PatternEdit, object: Text, name: Text) -> [Pick] {
  :select(variant, choice) = statement.action else return []
  if variant != name or not @is_matched(statement.pattern, object) { return [] }
  [Pick { choice, origin: Origin { location: statement.location, layer: @layer } }]
}

pub spec fn Scope.pattern_picks(self, object: Text, name: Text) -> [Pick] {
  @edits.patterns.all.flat_map(statement => @picks_by(statement, object, name))
}

// What one pattern sets on an object that's there. `is_given` says whether a weaker block has given
// the object this property.
pub spec fn Scope.writes_by(
  self,
  statement: PatternEdit,
  object: Text,
  name: Text,
  is_given: Bool,
) -> [Write] {
  :set(property, assignment) = statement.action else return []
  if property != name or not @is_matched(statement.pattern, object) { return [] }
  if is_given or assignment.may_be_first(name) { [Write { assignment, layer: @layer }] } else { [] }
}

pub spec fn Scope.pattern_writes(self, object: Text, name: Text, is_given: Bool) -> [Write] {
  @edits.patterns.all.flat_map(statement => @writes_by(statement, object, name, is_given))
}
