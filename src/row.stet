// Places the copies in a row, such as `use bin as b count 3 step [1, 0, 0]`. A row stays one
// statement until a scene uses it.
import vectors { Vec3 }
import ./pose
import ./source { Mistake }
import ./syntax { Assignment, Block, Child, Edits, Target }
import ./value { Value }

pub const max_count = 10_000

pub type Count = Int where 1 <= it <= max_count
pub type Index = Int where 0 <= it < max_count
pub data Row { count: Count, step: Vec3<F64> }

// No Map holds more. meaning.stet calls `edits_at`, so that has to be known to return.
pub const max_map_size = (1 << 32) - 1

const own_position = Target { object: "", name: pose.position_property }

// The position that a block gives its own object.
pub fn position_in(block: Block) -> Frozen<Assignment>? {
  block.edits.assignments.get(own_position)
}

// Returns none if the position doesn't fit in a float. The parser has checked the start's form.
fn Row.position_at(self, start: Frozen<Assignment>?, index: Int) -> Value? {
  first = if start is some(setting) { try pose.as_vector(setting.new_value) } else { Vec3.zero() }
  pose.as_position(first + @step * F64(index))
}

// Returns the edits of the row's block as they apply to one copy, or none if that's too far away.
// `copied` is the position that the copy gets from its template and its chosen variants.
pub fn Row.edits_at(self, use: Child, index: Int, copied: Frozen<Assignment>?) -> Edits? {
  require use.body.edits.assignments.size < max_map_size
  claim if result is some(edits) { differs_only_in_position(edits, use) }

  new_value = try @position_at(position_in(use.body) else copied, index)
  var edits = copy use.body.edits
  edits.assignments[own_position] =
    Frozen.of(Assignment { new_value, may_create: false, location: use.location })
  edits
}

// They're the edits of the use, but for a position that has the line of the `use`.
pub spec fn differs_only_in_position(edits: Edits, use: Child) -> Bool {
  (own, others) = (edits.assignments, use.body.edits.assignments)
  position = Target { object: "", name: "position" }
  identical(edits, Edits { ..use.body.edits, assignments: own })
    and own.get(position)?.location == use.location
    and every target: Target {
      target == position or identical(own.get(target), others.get(target))
    }
}

// Refuses a row that's too long whatever its template says, even if no scene uses it.
pub fn Row.check_fits(self, use: Child) fails Mistake {
  start = position_in(use.body)

  // The other copies are between the start and the last one.
  if @position_at(start, @count - 1) is not none { return }
  for index in 0..@count {
    if @position_at(start, index) is none {
      fail Mistake { location: use.location, message: why_too_far(use, index) }
    }
  }
}

pub fn why_too_far(use: Child, index: Int) -> Text {
  "`{use.name_at(index)}` is too far away for a 64-bit float"
}
