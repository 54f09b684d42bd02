// Solves an arm's joints for the place where its screen is wanted.
import json { Json }
import ./arm { Arm, Coordinate, Linkage, Pose, Post }
import ./geometry {
  Angle, Point, degree, direction, from_radians, half_turn, point, to_degrees, wrapped,
}
import ./spans

pub type Turn = Int where spans.turn.low <= it <= spans.turn.high
pub type Tilt = Int where spans.tilt.low <= it <= spans.tilt.high

// Most places can be reached with the elbow bent either way.
pub type Bend = clockwise | counterclockwise

pub fn bend_of(linkage: Linkage) -> Bend {
  if linkage.pose.elbow < 0 { :counterclockwise } else { :clockwise }
}

// Where a screen's plate is wanted. The screen is turned clockwise from facing the desk's front,
// and tilted back from upright. `bend` is the way that the elbow goes if it's free to.
pub data Place is Json {
  x: Coordinate,
  y: Coordinate,
  turn: Turn = 0,
  tilt: Tilt = 0,
  bend: Bend = :clockwise,
}

pub fn Place.point(self) -> Point { point(@x, @y) }

pub fn Place.turned_toward(self, target: Point) -> Place {
  Place { ..self, turn: to_degrees(@point().heading_to(target)).round().to_int_clamped(-90, 90) }
}

// Whether the arm's plate is within a millimeter of the place, and faces just the way it asks.
pub fn holds(linkage: Linkage, place: Place) -> Bool {
  // Every claim about reach rests on this function, so loosening it mustn't go unnoticed.
  claim if result {
    (across, forward) = (linkage.plate.x - F64(place.x), linkage.plate.y - F64(place.y))
    Pose { swing, elbow, swivel } = linkage.pose
    (across * across + forward * forward).sqrt() <= 1.0
      and (linkage.post.heading + swing + elbow + swivel - place.turn * 100) % 36_000 == 0
  }

  linkage.plate.distance(place.point()) <= 1.0 and linkage.facing() == place.turn * degree
}

pub spec fn can_reach(arm: Arm, post: Post, place: Place) -> Bool {
  any pose: Pose { holds(Linkage(arm, post, pose), place) }
}

// The poses that hold the screen in its place. There's at most one with the elbow bent each way,
// and the place's own bend comes first.
pub fn solutions(arm: Arm, post: Post, place: Place) -> List<Linkage> {
  claim every found in result {
    found.arm == arm and found.post == post and holds(found, place)
  }

  claim result.is_empty() or can_reach(arm, post, place)

  var found = List<Linkage>()
  wrist = wanted_wrist(arm, place)
  if post.point().distance(wrist) > F64(arm.upper + arm.forearm + 1) { return found }

  own_side = if place.bend == :clockwise { 1 } else { -1 }
  for side in [own_side, -own_side] {
    goal = Goal { arm, post, place, wrist, side }
    linkage = goal.best_of([goal.free_pose()]) else goal.best_of(goal.stopped_poses()) else continue
    found.push(linkage)
  }

  found
}

// The place fixes where the wrist has to be. `side` is the sign of the elbow's angle.
data Goal { arm: Arm, post: Post, place: Place, wrist: Point, side: Int }

// Of the poses that hold the screen in its place, this is the closest.
fn Goal.best_of(self, poses: [Pose]) -> Linkage? {
  claim if result is some(found) {
    found.arm == @arm
      and found.post == @post
      and holds(found, @place)
      and can_reach(@arm, @post, @place)
  }

  var best: Linkage? = none
  for pose in poses {
    linkage = Linkage(@arm, @post, pose)
    if best is some(other) and miss(other, @place) <= miss(linkage, @place) { continue }
    if holds(linkage, @place) { best = linkage }
  }

  best
}

// The closest pose if the swing and the swivel had no limits. The law of cosines gives the elbow,
// and the bent arm then swings to point at the wrist's place.
fn Goal.free_pose(self) -> Pose {
  (upper, forearm, span) = (F64(@arm.upper), F64(@arm.forearm), @post.point().distance(@wrist))
  cosine = (span * span - upper * upper - forearm * forearm) / (2.0 * upper * forearm)
  elbow = @nearest_elbow(@side * from_radians(cosine.clamp(-1.0, 1.0).acos()))
  facing_pose(@post, @place, aimed_swing(@arm, @post, @wrist, elbow), elbow)
}

// The swing that points a bent arm at the wrist's place.
fn aimed_swing(arm: Arm, post: Post, wrist: Point, elbow: Int) -> Int {
  unswung = Point { y: F64(arm.upper) } + direction(elbow) * F64(arm.forearm)
  unswung.angle_to(wrist - post.point()) - post.heading
}

// If the free pose passes a limit, the closest that doesn't has the swing or the swivel at a stop.
// That fixes one link's heading, and the other link points as near to its place as it can.
fn Goal.stopped_poses(self) -> List<Pose> {
  shoulder = @post.point()
  swings = [-@arm.swing_limit * degree, @arm.swing_limit * degree]
  var poses = List<Pose>()
  for swing in swings {
    upper = @post.heading + swing
    elbow = shoulder.along(upper, @arm.upper)
    if not could_span(@arm.forearm, elbow, @wrist) { continue }
    poses.push(facing_pose(@post, @place, swing, @nearest_elbow(elbow.heading_to(@wrist) - upper)))
  }

  for swivel in [-@arm.swivel_limit * degree, @arm.swivel_limit * degree] {
    forearm = @place.turn * degree - swivel
    elbow = @wrist.along(forearm + half_turn, @arm.forearm)
    if not could_span(@arm.upper, shoulder, elbow) { continue }
    for swing in [shoulder.heading_to(elbow) - @post.heading, swings[0], swings[1]] {
      bend = @nearest_elbow(forearm - @post.heading - swing)
      poses.push(facing_pose(@post, @place, forearm - @post.heading - bend, bend))
    }
  }

  poses
}

fn could_span(length: Int, from: Point, to: Point) -> Bool {
  (from.distance(to) - F64(length)).abs() <= 1.001
}

// The nearest angle that's on this side and within the limit. It's wrapped about a right angle, so
// that one just past fully folded isn't taken for straight.
fn Goal.nearest_elbow(self, wanted: Int) -> Angle {
  right_angle = 90 * degree
  bend = wrapped(@side * wanted - right_angle) + right_angle
  @side * bend.clamp(0, @arm.elbow_limit * degree)
}

fn wanted_wrist(arm: Arm, place: Place) -> Point {
  place.point().along(place.turn * degree + half_turn, arm.head)
}

// Completes a pose with the swivel that turns the screen as the place asks.
fn facing_pose(post: Post, place: Place, swing: Int, elbow: Angle) -> Pose {
  swivel = wrapped(place.turn * degree - post.heading - swing - elbow)
  Pose { swing: wrapped(swing), elbow, swivel }
}

// For a place that's out of reach, this finds a pose that comes close, perhaps by giving up some of
// the turn. It tries a coarse grid of angles, and then ever finer ones round the best so far. That
// can settle on the wrong side, so the nearest pose that keeps the turn is worked out too.
pub fn closest(arm: Arm, post: Post, place: Place) -> Linkage {
  claim result.arm == arm and result.post == post

  var best = best_near(arm, post, place, Pose {}, 15 * degree, 12)
  for step in [800, 400, 400, 200, 200, 100, 50, 25, 10, 4] {
    best = best_near(arm, post, place, best, step, 2)
  }

  var found = Linkage(arm, post, best)
  for pose in boundary_poses(arm, post, place) {
    linkage = Linkage(arm, post, pose)
    if miss(linkage, place) < miss(found, place) - least_gain { found = linkage }
  }

  found
}

// The elbow's two sides often come equally close, and mustn't be swapped over a rounding error.
const least_gain = 0.2

// Of the poses that keep the turn, the nearest to a place that's out of reach is among these. One
// joint is fixed, at a stop or with the elbow straight. Either a second is fixed too, or the part
// that's still free points at its place.
fn boundary_poses(arm: Arm, post: Post, place: Place) -> List<Pose> {
  (shoulder, wrist) = (post.point(), wanted_wrist(arm, place))
  swings = [-arm.swing_limit * degree, arm.swing_limit * degree]

  // With the swivel at a stop, the swing and the elbow add up to one of these.
  turn = place.turn * degree - post.heading
  sums = [turn - arm.swivel_limit * degree, turn + arm.swivel_limit * degree]

  var angles = List<(Int, Int)>()
  for elbow in [-arm.elbow_limit * degree, 0, arm.elbow_limit * degree] {
    angles.push((aimed_swing(arm, post, wrist, elbow), elbow))
    for swing in swings { angles.push((swing, elbow)) }
    for sum in sums { angles.push((sum - elbow, elbow)) }
  }

  for swing in swings {
    upper = post.heading + swing
    angles.push((swing, shoulder.along(upper, arm.upper).heading_to(wrist) - upper))
    for sum in sums { angles.push((swing, sum - swing)) }
  }

  for sum in sums {
    elbow = wrist.along(post.heading + sum + half_turn, arm.forearm)
    swing = shoulder.heading_to(elbow) - post.heading
    angles.push((swing, sum - swing))
  }

  angles.map(((swing, elbow)) => facing_pose(post, place, swing, wrapped(elbow)))
}

fn best_near(arm: Arm, post: Post, place: Place, start: Pose, step: Int, steps: Int) -> Pose {
  var best = start, least_miss = miss(Linkage(arm, post, start), place)
  for swing in -steps..=steps {
    for elbow in -steps..=steps {
      bend = wrapped(start.elbow + elbow * step)
      wanted = facing_pose(post, place, start.swing + swing * step, bend)
      linkage = Linkage(arm, post, wanted)
      missed_by = miss(linkage, place)
      if missed_by < least_miss { (best, least_miss) = (linkage.pose, missed_by) }
    }
  }

  best
}

// Being a degree out counts as being this many millimeters away, so that a screen which is dragged
// out of reach keeps its turn.
const millimeters_per_degree = 10.0

fn miss(linkage: Linkage, place: Place) -> F64 {
  linkage.plate.distance(place.point()) + degrees_out(linkage, place) * millimeters_per_degree
}

pub fn degrees_out(linkage: Linkage, place: Place) -> F64 {
  to_degrees(wrapped(linkage.facing() - place.turn * degree)).abs()
}
