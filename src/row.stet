// Places the copies in a row, such as `use bin as b count 3 step [1, 0, 0]`. A row stays one
// statement until a scene uses it.
import vectors { Vec3 }
import ./pose
import ./source { Mistake }
import ./syntax { Assignment, Block, Child, Settings, Target }
import ./value { Value }

pub const max_count = 10_000

pub type Count = Int where 1 <= it <= max_count
pub type Index = Int where 0 <= it < max_count
pub data Row { count: Count, step: Vec3<F64> }

const own_position = Target { object: "", name: pose.position_property }

// The position that a block gives its own object.
pub fn position_in(block: Block) -> Frozen<Assignment>? {
  block.edits.assignments.get(own_position)
}

// Returns none if the position doesn't fit in a float. The parser has checked the start's form.
fn Row.position_at(self, start: Frozen<Assignment>?, index: Int) -> Value? {
  first = if start is some(setting) { try pose.as_vector(setting.new_value) } else { Vec3.zero() }
  pose.as_position(first + @step * F64(index))
}

// Returns the setting that places one copy, or none if that's too far away. `copied` is the
// position that the copy gets from its template and its chosen variants.
pub fn Row.setting_at(
  self,
  use: Child,
  index: Int,
  copied: Frozen<Assignment>?,
) -> Frozen<Assignment>? {
  claim if result is some(setting) { setting.location == use.location }

  new_value = try @position_at(position_in(use.body) else copied, index)
  Frozen.of(Assignment { new_value, may_create: false, location: use.location })
}

// The copy's position stands where the block's own does, since that decides the order in which the
// copy's properties are printed.
pub fn with_position(take settings: Settings, position: Frozen<Assignment>) -> Settings {
  settings[own_position] = position
  settings
}

// Refuses a row that's too long whatever its template says, even if no scene uses it.
pub fn Row.check_fits(self, use: Child) fails Mistake {
  start = position_in(use.body)

  // The other copies are between the start and the last one.
  if @position_at(start, @count - 1) is not none { return }
  for index in 0..@count {
    if @position_at(start, index) is none {
      fail Mistake { location: use.location, message: why_too_far(use, index) }
    }
  }
}

pub fn why_too_far(use: Child, index: Int) -> Text {
  "`{use.name_at(index)}` is too far away for a 64-bit float"
}
