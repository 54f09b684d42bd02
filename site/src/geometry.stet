// Points and angles on the plan, which shows the desk from above. Lengths are in millimeters. x
// runs right from the desk's left edge, and y runs from its back edge toward the artist.

pub data Point { x: F64 = 0.0, y: F64 = 0.0 }
pub Point is vector

pub fn point(x: Int, y: Int) -> Point { Point { x: F64(x), y: F64(y) } }

pub fn Point.squared_distance(self, other: Point) -> F64 {
  (@x - other.x) * (@x - other.x) + (@y - other.y) * (@y - other.y)
}

pub fn Point.distance(self, other: Point) -> F64 { @squared_distance(other).sqrt() }

pub fn Point.dot(self, other: Point) -> F64 { @x * other.x + @y * other.y }

// An angle is a whole number of hundredths of a degree, so that a joint's limit is exact. A heading
// is an angle clockwise from straight toward the artist.
pub const degree = 100
pub const half_turn = 180 * degree

pub type Angle = Int where -half_turn <= it <= half_turn

// The same direction, as an angle of no more than half a turn either way.
pub fn wrapped(angle: Int) -> Angle {
  claim (result - angle) % (2 * half_turn) == 0

  (angle + half_turn).floor_mod(2 * half_turn) - half_turn
}

pub fn to_degrees(angle: Int) -> F64 { F64(angle) / F64(degree) }

pub fn in_degrees(angle: Angle) -> Text { "{to_degrees(angle).round().to_int_clamped()}°" }

pub fn from_radians(radians: F64) -> Angle {
  (radians.to_degrees() * F64(degree)).round().to_int_clamped(-half_turn, half_turn)
}

pub fn Point.heading_to(self, other: Point) -> Angle {
  from_radians((@x - other.x).atan2(other.y - @y))
}

// The turn that makes this step point the way that another does.
pub fn Point.angle_to(self, other: Point) -> Angle {
  from_radians((@x * other.y - @y * other.x).atan2(@dot(other)))
}

// A step of one millimeter along a heading.
pub fn direction(heading: Int) -> Point {
  claim result.is_unit()

  radians = to_degrees(wrapped(heading)).to_radians()
  step = Point { x: -radians.sin(), y: radians.cos() }

  // The prover can't see inside sin and cos, so what it needs of them is checked on every call.
  if not step.is_unit() { panic("a sine and its cosine must lie on the unit circle") }
  step
}

pub fn Point.is_unit(self) -> Bool { @is_within(1.0) and (@x * @x + @y * @y - 1.0).abs() <= 1e-12 }

pub fn Point.is_within(self, bound: F64) -> Bool { @x.abs() <= bound and @y.abs() <= bound }

// For a link of 40 mm or more, this allows an error of under a thousandth of a millimeter.
pub spec fn are_apart_by(from: Point, to: Point, length: Int) -> Bool {
  (to.squared_distance(from) - F64(length) * F64(length)).abs() <= 0.01
}

// The far end of a rigid link that starts here.
pub fn Point.along(self, heading: Int, length: Int) -> Point {
  require @is_within(10_000.0), 0 <= length <= 1000
  claim are_apart_by(self, result, length)
  claim (result.x - @x).abs() <= 1001.0 and (result.y - @y).abs() <= 1001.0

  @stepped(direction(heading), F64(length))
}

fn Point.stepped(self, step: Point, length: F64) -> Point {
  proved require @is_within(10_000.0) and step.is_unit() and 0.0 <= length <= 1000.0
  claim (result.squared_distance(self) - length * length).abs() <= 0.01
  claim (result.x - @x).abs() <= 1001.0 and (result.y - @y).abs() <= 1001.0

  Point { x: @x + step.x * length, y: @y + step.y * length }
}
