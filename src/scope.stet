// A block's edits, as they apply to one object.
part scope_meaning

import ./layer { Layer, Origin }
import ./pattern { Pattern, is_match }
import ./source { Location }
import ./stage { Pick, Stage, Write }
import ./syntax { Assignment, Edits, PatternEdit, Settings, Target }
import ./tree { is_inside, is_within }

pub data Scope {
  path: Str,
  edits: read Edits,
  layer: read Frozen<Layer>,

  // The copies in a row share a block, and each has this in place of the block's own `position`.
  // The code passes it beside the scope, since every node copies the scopes around it.
  row_position: ProofOnly<Frozen<Assignment>?> = proof_only(none),
}

pub fn Scope.origin(self, location: Location) -> Origin { Origin { location, layer: @layer } }

// How the block would have to name `object`, if that's within its reach.
pub fn Scope.subpath(self, object: Str) -> Str? {
  from object

  if is_inside(object, @path) { object[@path.size..] } else { none }
}

pub fn Scope.matches(self, pattern: Pattern, object: Str) -> Bool {
  claim result == @is_matched(pattern, object)

  @subpath(object) is some(subpath) and not subpath.is_empty() and pattern.matches(subpath)
}
