// Solves an arm's joints for the place where its screen is wanted.
import json { Json }
import ./arm { Arm, Coordinate, Linkage, Pose, Post }
import ./geometry { Angle, Point, degree, from_radians, half_turn, point, to_degrees, wrapped }
import ./spans

pub type Turn = Int where spans.turn.low <= it <= spans.turn.high
pub type Tilt = Int where spans.tilt.low <= it <= spans.tilt.high

// Most places can be reached with the elbow bent either way.
pub type Bend = clockwise | counterclockwise

pub fn bend_of(linkage: Linkage) -> Bend {
  if linkage.pose.elbow < 0 { :counterclockwise } else { :clockwise }
}

// Where a screen's plate is wanted. The screen is turned clockwise from facing the desk's front,
// and tilted back from upright. `bend` is the way that the elbow goes if it's free to.
pub data Place is Json {
  x: Coordinate,
  y: Coordinate,
  turn: Turn = 0,
  tilt: Tilt = 0,
  bend: Bend = :clockwise,
}

pub fn Place.point(self) -> Point { point(@x, @y) }

pub fn Place.turned_toward(self, target: Point) -> Place {
  Place { ..self, turn: to_degrees(@point().heading_to(target)).round().to_int_clamped(-90, 90) }
}

// Whether the arm's plate is within a millimeter of the place, and faces just the way it asks.
pub fn holds(linkage: Linkage, place: Place) -> Bool {
  linkage.plate.distance(place.point()) <= 1.0 and linkage.facing() == place.turn * degree
}

pub spec fn can_reach(arm: Arm, post: Post, place: Place) -> Bool {
  any pose: Pose { holds(Linkage(arm, post, pose), place) }
}

// The poses that hold the screen in its place. There's at most one with the elbow bent each way,
// and the place's own bend comes first.
pub fn solutions(arm: Arm, post: Post, place: Place) -> List<Linkage> {
  claim every found in result {
    found.arm == arm and found.post == post and holds(found, place)
  }

  claim result.is_empty() or can_reach(arm, post, place)

  var found = List<Linkage>()
  for pose in proposed_poses(arm, post, place) {
    linkage = Linkage(arm, post, pose)
    if holds(linkage, place) { found.push(linkage) }
  }

  found
}

// The place fixes the wrist, and the law of cosines then gives the elbow. Limits are ignored here.
fn proposed_poses(arm: Arm, post: Post, place: Place) -> List<Pose> {
  shoulder = post.point()
  wrist = wanted_wrist(arm, place)
  (upper, forearm, span) = (F64(arm.upper), F64(arm.forearm), shoulder.distance(wrist))
  if span > upper + forearm + 1.0 { return [] }

  cosine = (span * span - upper * upper - forearm * forearm) / (2.0 * upper * forearm)
  side = if place.bend == :clockwise { 1.0 } else { -1.0 }
  bend = side * cosine.clamp(-1.0, 1.0).acos()
  elbow = from_radians(bend)
  toward_wrist = shoulder.heading_to(wrist) - post.heading
  lean = from_radians((forearm * bend.sin()).atan2(upper + forearm * bend.cos()))
  [
    facing_pose(post, place, toward_wrist - lean, elbow),
    facing_pose(post, place, toward_wrist + lean, -elbow),
  ]
}

fn wanted_wrist(arm: Arm, place: Place) -> Point {
  place.point().along(place.turn * degree + half_turn, arm.head)
}

// Completes a pose with the swivel that turns the screen as the place asks.
fn facing_pose(post: Post, place: Place, swing: Int, elbow: Int) -> Pose {
  swivel = wrapped(place.turn * degree - post.heading - swing - elbow)
  Pose { swing: wrapped(swing), elbow: wrapped(elbow), swivel }
}

// For a place that's out of reach, this finds a pose that comes close. It tries a coarse grid of
// angles, and then ever finer ones round the best so far.
pub fn closest(arm: Arm, post: Post, place: Place) -> Linkage {
  claim result.arm == arm and result.post == post

  var best = best_near(arm, post, place, Pose {}, 15 * degree, 12)
  for step in [800, 400, 400, 200, 200, 100, 50, 25, 10, 4] {
    best = best_near(arm, post, place, best, step, 2)
  }

  Linkage(arm, post, best)
}

fn best_near(arm: Arm, post: Post, place: Place, start: Pose, step: Int, steps: Int) -> Pose {
  var best = start, least_miss = F64.infinity()
  for swing in -steps..=steps {
    for elbow in -steps..=steps {
      wanted = facing_pose(post, place, start.swing + swing * step, start.elbow + elbow * step)
      linkage = Linkage(arm, post, wanted)
      missed_by = miss(linkage, place)
      if missed_by < least_miss { (best, least_miss) = (linkage.pose, missed_by) }
    }
  }

  best
}

// Being a degree out counts as being this many millimeters away, so that a screen which is dragged
// out of reach keeps its turn.
const millimeters_per_degree = 10.0

fn miss(linkage: Linkage, place: Place) -> F64 {
  linkage.plate.distance(place.point()) + degrees_out(linkage, place) * millimeters_per_degree
}

pub fn degrees_out(linkage: Linkage, place: Place) -> F64 {
  to_degrees(wrapped(linkage.facing() - place.turn * degree)).abs()
}
