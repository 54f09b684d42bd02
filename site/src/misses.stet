// Chooses the pose to draw for a place that's out of reach, from which its miss is measured.
// Whether a place is in reach is for reach.stet alone to say.
import ./arm { Arm, Linkage, Pose, Post }
import ./geometry { degree, wrapped }
import ./reach { Goal, Place, miss, stops }

// Two methods propose poses, since each has a blind spot. A search can give up some of the turn to
// come nearer, but may settle on the wrong side of the elbow or stall against a stop. Geometry
// finds the nearest pose exactly, but only of those that keep the turn.
pub fn closest(arm: Arm, post: Post, place: Place) -> Linkage {
  claim result.arm == arm and result.post == post

  goal = Goal(arm, post, place)
  var best = Linkage(arm, post, by_search(goal))
  var least_miss = miss(best, place)
  for pose in by_geometry(goal) {
    linkage = Linkage(arm, post, pose)
    missed_by = miss(linkage, place)
    if missed_by < least_miss - least_gain { (best, least_miss) = (linkage, missed_by) }
  }

  best
}

// The elbow's two sides often come equally close, and mustn't be swapped over a rounding error. So
// the earlier pose wins a tie, and the order in which they're proposed decides what's drawn.
const least_gain = 0.2

// The steps of the finer grids, in hundredths of a degree. Each grid goes two steps either way, and
// halving the step lets it span the gaps that the one before left. A step that comes twice lets the
// search travel further, where both joints have to turn together. The last one moves the end of the
// longest arm by about a millimeter, which is as finely as a miss is given.
const finer_steps = [800, 400, 400, 200, 200, 100, 50, 25, 10, 4]

// The first grid takes in every swing and elbow, and each finer one lies round the best so far.
fn by_search(goal: Goal) -> Pose {
  var best = best_on_grid(goal, middle: Pose {}, step: 15 * degree, steps: 12)
  for step in finer_steps { best = best_on_grid(goal, middle: best, step, steps: 2) }
  best
}

fn best_on_grid(goal: Goal, middle: Pose, step: Int, steps: Int) -> Pose {
  Goal { arm, post, place, .. } = goal
  var best = middle, least_miss = miss(Linkage(arm, post, middle), place)
  elbows = List.filled_by(2 * steps + 1, it => wrapped(middle.elbow + (it - steps) * step))
  for swing in -steps..=steps {
    for elbow in elbows {
      linkage = Linkage(arm, post, goal.with_swing_and_elbow(middle.swing + swing * step, elbow))
      missed_by = miss(linkage, place)
      if missed_by < least_miss { (best, least_miss) = (linkage.pose, missed_by) }
    }
  }

  best
}

// Of the poses that keep the turn, the nearest is among these. One joint is fixed, at a stop or
// with the elbow straight. Either a second is fixed too, or the part that's still free points at
// its place.
fn by_geometry(goal: Goal) -> List<Pose> {
  (swings, elbows) = (stops(goal.arm.swing_limit), stops(goal.arm.elbow_limit))
  swivels = stops(goal.arm.swivel_limit).reversed()
  var poses = List<Pose>()
  for elbow in [wrapped(elbows[0]), 0, wrapped(elbows[1])] {
    poses.push(goal.with_elbow(elbow))
    for swing in swings { poses.push(goal.with_swing_and_elbow(swing, elbow)) }
    for swivel in swivels { poses.push(goal.with_elbow_and_swivel(elbow, swivel)) }
  }

  for swing in swings {
    poses.push(goal.with_swing(swing))
    for swivel in swivels { poses.push(goal.with_swing_and_swivel(swing, swivel)) }
  }

  for swivel in swivels { poses.push(goal.with_swivel(swivel)) }
  poses
}
