// What a scene file says, before anything is expanded.
import ./clues { Clue, Patterns }
import ./pattern { Pattern }
import ./row { Row }
import ./source { Location }
import ./value { Value }

// One step of a path.
pub type Name = Text where not it.has('/')

pub type DefinitionKind = scene | template

pub data Definition {
  kind: DefinitionKind,
  name: Name,
  body: Block,
  variants: Map<Text, Variant>,
  location: Location,
}

// A set of alternatives. Each copy of the template gets one of them.
pub data Variant { default: Text, choices: Map<Text, Block>, location: Location }

// The statements between a pair of braces. They're about one object and what's inside it.
pub data Block { children: List<Child> = [], edits: Edits = Edits {} }

// What a block says about objects that are already there.
pub data Edits {
  removals: Removals = Removals.of([]),
  selections: Map<Target, Selection> = Map(),
  assignments: Settings = Map(),
  patterns: Patterns = Patterns.new(),  // These are weaker than the plain statements above.
}

pub type Settings = Map<Target, Frozen<Assignment>>

// A statement whose path is a pattern.
pub data PatternEdit {
  pattern: Pattern,
  action: Action,
  location: Location,
  clue: Clue = [],  // `Patterns.of` chooses it, once the whole block has been read.
}

pub type Action = set(name: Text, Frozen<Assignment>) | remove | select(name: Text, choice: Text)

pub type ChildKind = object | use(template: Text) | joint(Ends)

// The two parts that a joint connects, from the block that declares it.
pub data Ends { from: Subpath, to: Subpath } where from != to

pub data Child { kind: ChildKind, name: Name, body: Block, location: Location, row: Row? = none }

// How many objects or joints the statement adds to its block's object.
pub fn Child.count(self) -> Int { @row?.count else 1 }

pub fn Child.name_at(self, index: Int) -> Name {
  if @row is none { @name } else { "{@name}-{index + 1}" }
}

// What to append to a block's own path to reach an object: "/bin/lid", or "" for the block's own
// object. There's no way to write a path that leads out of the block.
pub type Subpath = Text where it.is_empty() or it.starts_with("/")

pub data Target { object: Subpath, name: Text }

// A declaration or an `add` may create its property. Any other setting is an override, and can't.
pub data Assignment { new_value: Value, may_create: Bool, location: Location }

// This can be the first value of the property `name`.
pub spec fn Assignment.may_be_first(self, name: Text) -> Bool {
  @may_create or name == "position" or name == "rotation"
}

// A block can't remove its own object, to which a stronger block may yet add children.
pub data Removal { object: Subpath, location: Location } where not object.is_empty()

pub type Removals { pub readonly sorted: List<Removal> }
  // They can be searched, and a parent comes before its children.
  claim every later in 0..@sorted.size {
    every earlier in 0..later { @sorted[earlier].object <= @sorted[later].object }
  }

pub fn Removals.of(take removals: List<Removal>) -> Removals {
  removals.sort_by(removal => removal.object[..])
  Removals { sorted: removals }
}

pub fn Removals.has(self, object: Str) -> Bool {
  claim result == any removal in @sorted { removal.object == object }

  at = @sorted.partition_point(removal => removal.object < object)
  @sorted.get(at) is some(removal) and removal.object == object
}

pub data Selection { choice: Text, location: Location }
