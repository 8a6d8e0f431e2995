// Writes out a row, such as `use bin as b count 3 step [1, 0, 0]`, as the uses that it stands for.
import vectors { Vec3 }
import ./pose
import ./source { Mistake }
import ./syntax { Assignment, Block, Child, Edits, Target }

pub const max_count = 10_000

pub type Count = Int where 1 <= it <= max_count
pub data Row { count: Count, step: Vec3<F64> }

// `use` is the statement as it would be without its count and its step.
pub fn Row.written_out(self, use: Child) -> List<Child> fails Mistake {
  claim if succeeds {
    result.size == @count and every index, child in result {
      child.name == "{use.name}-{index + 1}" and differs_only_in_position(child, use)
    }
  }

  target = Target { object: "", name: pose.position_property }
  start = if use.body.edits.assignments.get(target) is some(own) {
    pose.as_vector(own.new_value) else panic("the parser checked its form")
  } else {
    Vec3.zero()
  }

  var copies = List<Child>()
  for index in 0..@count {
    name = "{use.name}-{index + 1}"
    new_value = pose.as_position(start + @step * F64(index)) else fail Mistake {
      location: use.location,
      message: "`{name}` is too far away for a 64-bit float",
    }

    var body = copy use.body
    body.edits.assignments[target] =
      Frozen.of(Assignment { new_value, may_create: false, location: use.location })
    copies.push(Child { kind: use.kind, name, body, location: use.location, is_repeat: index > 0 })
  }

  copies
}

// It's the same use, but for its name and a position that has the line of the `use`.
spec fn differs_only_in_position(child: Child, use: Child) -> Bool {
  (own, others) = (child.body.edits.assignments, use.body.edits.assignments)
  position = Target { object: "", name: "position" }
  child.kind == use.kind
    and child.location == use.location
    and identical(child.body, Block {
      ..use.body,
      edits: Edits { ..use.body.edits, assignments: own },
    })
    and own.get(position)?.location == use.location
    and every target: Target {
      target == position or identical(own.get(target), others.get(target))
    }
}
