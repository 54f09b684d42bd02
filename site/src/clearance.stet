// What it means for things to be clear of each other, for the claims to use. The figures are those
// in README.md, and are written out here so that a slip in the code's own can't change them.
// An arm's links only count while it's in reach. Its clamp's foot and its screen always do.
import ./arm { Linkage }
import ./desk { Clamp, Desk }
import ./geometry { Point }
import ./plan { Plan }
import ./rig { Rig }
import ./shape { paths_are_apart }

// This screen's arm and clamp are clear of the wall, and of every other arm, clamp and screen.
pub spec fn mount_is_clear(desk: Desk, rigs: [Rig], screen: Int) -> Bool {
  require 0 <= screen < rigs.size

  arm_clears_wall(rigs[screen], desk)
    and rigs[screen].self_contact is none
    and every neighbor in 0..rigs.size {
      (first, second) = (rigs[min(screen, neighbor)], rigs[max(screen, neighbor)])
      if neighbor != screen {
        arm_clears_arm(first, second)
          and foot_clears_foot(first, second)
          and arm_clears_outline(rigs[screen], rigs[neighbor])
      }
    }
}

pub spec fn screens_are_clear(desk: Desk, rigs: [Rig]) -> Bool {
  every screen, one in rigs {
    screen_clears_wall(one, desk)
      and every earlier in 0..screen { outline_clears_outline(rigs[earlier], one) }
  }
}

// Links are 50 mm wide and straight, so an arm is clear of the wall if each of its joints is.
pub spec fn arm_clears_wall(rig: Rig, desk: Desk) -> Bool {
  not rig.is_in_place
    or every joint in joints(rig.linkage) { joint.y - 25.0 >= -F64(desk.wall_gap) }
}

pub spec fn screen_clears_wall(rig: Rig, desk: Desk) -> Bool {
  every corner in rig.footprint.path { corner.y >= -F64(desk.wall_gap) }
}

// An arm includes its clamp's foot, which is all that's within 50 mm of its post.
pub spec fn arm_clears_arm(one: Rig, other: Rig) -> Bool {
  (arm, other_arm) = (one.linkage, other.linkage)
  (not (one.is_in_place and other.is_in_place)
      or paths_are_apart(joints(arm), joints(other_arm), 50.0))
    and (not other.is_in_place or paths_are_apart(post(arm), joints(other_arm), 75.0))
    and (not one.is_in_place or paths_are_apart(post(other_arm), joints(arm), 75.0))
}

pub spec fn arm_clears_outline(one: Rig, other: Rig) -> Bool {
  (not one.is_in_place or paths_are_apart(joints(one.linkage), other.footprint.path, 25.0))
    and paths_are_apart(post(one.linkage), other.footprint.path, 50.0)
}

pub spec fn outline_clears_outline(one: Rig, other: Rig) -> Bool {
  paths_are_apart(one.footprint.path, other.footprint.path, 0.0)
}

// A clamp's foot is 100 mm across.
pub spec fn foot_clears_foot(one: Rig, other: Rig) -> Bool {
  one.linkage.shoulder.distance(other.linkage.shoulder) >= 100.0
}

// A clamp's jaw needs 20 mm behind the desk, and there's no wall at its sides.
pub spec fn jaw_clears_wall(clamp: Clamp, desk: Desk) -> Bool {
  if clamp.edge == :back { desk.wall_gap >= 20 }
}

pub spec fn jaws_clear_wall(plan: Plan) -> Bool {
  every screen in plan.screens { jaw_clears_wall(screen.clamp, plan.desk) }
}

// The post, as a path of no length.
pub spec fn post(linkage: Linkage) -> [Point] { [linkage.shoulder, linkage.shoulder] }

pub spec fn joints(linkage: Linkage) -> [Point] {
  [linkage.shoulder, linkage.elbow, linkage.wrist, linkage.plate]
}
