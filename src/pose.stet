// Where an object is, and which way it faces.
import vectors { Vec3, vec3 }
import extra/space
import ./value { Value }

pub type Pose = space.Pose<F64>

// The two properties that the compiler understands. Both are relative to the object's parent.
pub const position_property = "position"
pub const rotation_property = "rotation"

pub fn is_pose_property(name: Str) -> Bool {
  name == position_property or name == rotation_property
}

pub fn as_vector(written: Value) -> Vec3<F64>? {
  :list([:number(x), :number(y), :number(z)]) = written else return none
  vec3(try x.to_float(), try y.to_float(), try z.to_float())
}

// Rounds as `position_json` does. Returns none if the position doesn't fit in a float.
pub fn as_position(at: Vec3<F64>) -> Value? {
  if not is_finite(at) { return none }
  :list(position_digits(at).map(digits => Value.number(digits)))
}

// `degrees` are roll, pitch and yaw, about the parent's x, y and z axes in that order, as in URDF.
pub fn local(position: Vec3<F64>, degrees: Vec3<F64>) -> Pose {
  // Whole turns are dropped first, which is exact, so that a large angle loses no precision.
  angles = degrees.map(angle => (angle % 360.0).to_radians())

  // The library turns about the moving axes, which gives the same rotation in the opposite order.
  space.Pose { turn: space.Quat.from_euler(:zyx, angles.z, angles.y, angles.x), at: position }
}

// Returns none if the position doesn't fit in a float.
pub fn combine(parent: Pose, child: Pose) -> Pose? {
  world = parent.times(child)
  if is_finite(world.at) { world } else { none }
}

fn is_finite(at: Vec3<F64>) -> Bool { [at.x, at.y, at.z].all(part => part.is_finite()) }

pub fn position_json(pose: Pose) -> Text { numbers_json(position_digits(pose.at)) }

fn position_digits(at: Vec3<F64>) -> List<Text> { [at.x, at.y, at.z].map(part => rounded(part, 9)) }

// Writes a quaternion as x, y, z and w. A quaternion and its negation are the same rotation, so
// this picks the one whose last nonzero part is positive, and equal rotations look equal.
pub fn orientation_json(pose: Pose) -> Text {
  parts = pose.turn.parts.map(part => rounded(part, 12))
  is_negated = parts.last_where(part => part != "0") is some(part) and part.starts_with("-")
  numbers_json(if is_negated { pose.turn.parts.map(part => rounded(-part, 12)) } else { parts })
}

// Rounding hides the noise of the trigonometry, so that a quarter turn gives 0 and not 6e-17.
fn rounded(number: F64, places: Int) -> Text {
  digits = number.to_fixed(places).without_trailing_zeros()
  if digits == "-0" { "0" } else { digits }
}

fn numbers_json(numbers: [Text]) -> Text { "[{numbers.join(", ")}]" }
