// The geometry that solving a place and drawing a miss share. A goal fixes the screen's turn, which
// leaves two joints to choose. Each way to choose them is named for the joints that it's given.
part of reach

// The place fixes where the wrist has to be.
pub data Goal { arm: Arm, post: Post, place: Place, wrist: Point }

pub fn Goal.new(arm: Arm, post: Post, place: Place) -> Goal {
  Goal { arm, post, place, wrist: place.point().along(place.turn * degree + half_turn, arm.head) }
}

// The angles at the two ends of a joint's range.
pub fn stops(limit: JointLimit) -> [Int; 2] { [-limit * degree, limit * degree] }

// With two joints given, the third turns the screen as the place asks, even past its limit. The
// elbow isn't wrapped, since the sign of one that's folded right back says which side it's on.
pub fn Goal.with_swing_and_elbow(self, swing: Int, elbow: Angle) -> Pose {
  Pose { swing: wrapped(swing), elbow, swivel: @third_angle(swing + elbow) }
}

pub fn Goal.with_swing_and_swivel(self, swing: Int, swivel: Int) -> Pose {
  @with_swing_and_elbow(swing, @third_angle(swing + swivel))
}

pub fn Goal.with_elbow_and_swivel(self, elbow: Angle, swivel: Int) -> Pose {
  @with_swing_and_elbow(@third_angle(elbow + swivel), elbow)
}

fn Goal.third_angle(self, other_two: Int) -> Angle {
  wrapped(@place.turn * degree - @post.heading - other_two)
}

// The swing fixes where the elbow is, and the forearm points from there at the wrist's place.
pub fn Goal.with_swing(self, swing: Int) -> Pose {
  forearm = @elbow_for_swing(swing).heading_to(@wrist)
  @with_swing_and_elbow(swing, wrapped(forearm - @post.heading - swing))
}

// The bent arm swings to point at the wrist's place.
pub fn Goal.with_elbow(self, elbow: Angle) -> Pose {
  unswung = Point { y: F64(@arm.upper) } + direction(elbow) * F64(@arm.forearm)
  @with_swing_and_elbow(unswung.angle_to(@wrist - @post.point()) - @post.heading, elbow)
}

// The swivel fixes where the elbow has to be, and the upper link points at that.
pub fn Goal.with_swivel(self, swivel: Int) -> Pose {
  upper = @post.point().heading_to(@elbow_for_swivel(swivel))
  @with_swing_and_swivel(upper - @post.heading, swivel)
}

fn Goal.elbow_for_swing(self, swing: Int) -> Point {
  @post.point().along(@post.heading + swing, @arm.upper)
}

fn Goal.elbow_for_swivel(self, swivel: Int) -> Point {
  @wrist.along(@place.turn * degree - swivel + half_turn, @arm.forearm)
}

// Being a degree out counts as being this many millimeters away, so that a screen which is dragged
// out of reach keeps its turn.
const millimeters_per_degree = 10.0

pub fn miss(linkage: Linkage, place: Place) -> F64 {
  linkage.plate.distance(place.point()) + degrees_out(linkage, place) * millimeters_per_degree
}

pub fn degrees_out(linkage: Linkage, place: Place) -> F64 {
  to_degrees(wrapped(linkage.facing() - place.turn * degree)).abs()
}
