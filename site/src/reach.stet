// Solves an arm's joints for the place where its screen is wanted. If no pose holds it there,
// misses.stet chooses the one to draw.
import json { Json }
import ./arm { Arm, Coordinate, JointLimit, Linkage, Pose, Post }
import ./geometry {
  Angle, Point, degree, direction, from_radians, half_turn, point, to_degrees, wrapped,
}
import ./spans

part goal

pub type Turn = Int where spans.turn.low <= it <= spans.turn.high
pub type Tilt = Int where spans.tilt.low <= it <= spans.tilt.high

// Most places can be reached with the elbow bent either way.
pub type Bend = clockwise | counterclockwise

pub fn bend_of(linkage: Linkage) -> Bend {
  if linkage.pose.elbow < 0 { :counterclockwise } else { :clockwise }
}

// Where a screen's plate is wanted. The screen is turned clockwise from facing the desk's front,
// and tilted back from upright. `bend` is the way that the elbow goes if it's free to.
pub data Place is Json {
  x: Coordinate,
  y: Coordinate,
  turn: Turn = 0,
  tilt: Tilt = 0,
  bend: Bend = :clockwise,
}

pub fn Place.point(self) -> Point { point(@x, @y) }

pub fn Place.turned_toward(self, target: Point) -> Place {
  Place { ..self, turn: to_degrees(@point().heading_to(target)).round().to_int_clamped(-90, 90) }
}

// Whether the arm's plate is within a millimeter of the place, and faces just the way it asks.
pub fn holds(linkage: Linkage, place: Place) -> Bool {
  // Every claim about reach rests on this function, so loosening it mustn't go unnoticed.
  claim if result {
    (across, forward) = (linkage.plate.x - F64(place.x), linkage.plate.y - F64(place.y))
    Pose { swing, elbow, swivel } = linkage.pose
    (across * across + forward * forward).sqrt() <= 1.0
      and (linkage.post.heading + swing + elbow + swivel - place.turn * 100) % 36_000 == 0
  }

  linkage.plate.distance(place.point()) <= 1.0 and linkage.facing() == place.turn * degree
}

pub spec fn can_reach(arm: Arm, post: Post, place: Place) -> Bool {
  any pose: Pose { holds(Linkage(arm, post, pose), place) }
}

// The poses that hold the screen in its place. There's at most one with the elbow bent each way,
// and the place's own bend comes first.
pub fn solutions(arm: Arm, post: Post, place: Place) -> List<Linkage> {
  claim every found in result {
    found.arm == arm and found.post == post and holds(found, place)
  }

  claim result.is_empty() or can_reach(arm, post, place)

  var found = List<Linkage>()
  goal = Goal(arm, post, place)
  span = post.point().distance(goal.wrist)
  if span > F64(arm.upper + arm.forearm + 1) { return found }

  // A side is the sign of the elbow's angle. The free pose on each is the closest that there would
  // be if the swing and the swivel had no limits.
  bend = bend_to_span(arm, span)
  own_side = if place.bend == :clockwise { 1 } else { -1 }
  for side in [own_side, -own_side] {
    free_pose = goal.with_elbow(goal.nearest_elbow(side, side * bend))
    linkage = goal.best_of([free_pose]) else goal.best_of(goal.stopped_poses(side)) else continue
    found.push(linkage)
  }

  found
}

// Of the poses that hold the screen in its place, this is the closest.
fn Goal.best_of(self, poses: [Pose]) -> Linkage? {
  claim if result is some(found) {
    found.arm == @arm
      and found.post == @post
      and holds(found, @place)
      and can_reach(@arm, @post, @place)
  }

  var best: Linkage? = none
  for pose in poses {
    linkage = Linkage(@arm, @post, pose)
    if best is some(other) and miss(other, @place) <= miss(linkage, @place) { continue }
    if holds(linkage, @place) { best = linkage }
  }

  best
}

// By the law of cosines, bending the elbow this much puts the wrist that far from the post.
fn bend_to_span(arm: Arm, span: F64) -> Angle {
  (upper, forearm) = (F64(arm.upper), F64(arm.forearm))
  cosine = (span * span - upper * upper - forearm * forearm) / (2.0 * upper * forearm)
  from_radians(cosine.clamp(-1.0, 1.0).acos())
}

// If the free pose passes a limit, the closest that doesn't has the swing or the swivel at a stop.
// A survey solves thousands of places, so a stop is skipped if the other link can't span the rest.
fn Goal.stopped_poses(self, side: Int) -> List<Pose> {
  swings = stops(@arm.swing_limit)
  var poses = List<Pose>()
  for swing in swings {
    if not could_span(@arm.forearm, @elbow_for_swing(swing), @wrist) { continue }
    poses.push(@with_swing_and_elbow(swing, @nearest_elbow(side, @with_swing(swing).elbow)))
  }

  for swivel in stops(@arm.swivel_limit) {
    if not could_span(@arm.upper, @post.point(), @elbow_for_swivel(swivel)) { continue }
    for swing in [Int(@with_swivel(swivel).swing), swings[0], swings[1]] {
      elbow = @nearest_elbow(side, @with_swing_and_swivel(swing, swivel).elbow)
      poses.push(@with_elbow_and_swivel(elbow, swivel))
    }
  }

  poses
}

fn could_span(length: Int, from: Point, to: Point) -> Bool {
  (from.distance(to) - F64(length)).abs() <= 1.001
}

// The nearest angle that's on this side and within the limit. It's wrapped about a right angle, so
// that one just past fully folded isn't taken for straight.
fn Goal.nearest_elbow(self, side: Int, wanted: Int) -> Angle {
  right_angle = 90 * degree
  bend = wrapped(side * wanted - right_angle) + right_angle
  side * bend.clamp(0, @arm.elbow_limit * degree)
}
