// What a rig can run into. The plan has no heights, so any two things that overlap on it clash.
import ./arm { Linkage }
import ./clearance
import ./desk { Desk, foot_radius }
import ./geometry { Point }
import ./plan { Panel }
import ./reach { Place }
import ./rig { Rig }
import ./shape

// Each number is a screen's position in the plan. An arm includes its clamp's foot.
pub type Parts =
  | arm_and_wall(Size)
  | arms(Size, Size)
  | arm_and_screen(Size, Size)
  | clamps(Size, Size)
  | screen_and_wall(Size)
  | screens(Size, Size)

pub data Clash { parts: Parts, at: Point }

// Whether this screen's arm or clamp is one of the parts.
pub fn Clash.involves_mount(self, screen: Size) -> Bool {
  // The claim on marks that are left out rests on this, so it mustn't blame a mount for a neighbor.
  claim if result {
    @parts == :arm_and_wall(screen) or any other: Size {
      @parts == :arm_and_screen(screen, other)
        or @parts == :arms(screen, other)
        or @parts == :arms(other, screen)
        or @parts == :clamps(screen, other)
        or @parts == :clamps(other, screen)
    }
  }

  match @parts {
    :arm_and_wall(owner) | :arm_and_screen(owner, _) => owner == screen
    :arms(first, second) | :clamps(first, second) => first == screen or second == screen
    :screen_and_wall(_) | :screens(_, _) => false
  }
}

// No clamp's position can stop a screen from hitting the wall or another screen.
pub fn mounts_are_clear(clashes: [Clash]) -> Bool {
  clashes.all(it => it.parts is :screen_and_wall(_) | :screens(_, _))
}

spec fn flags(clashes: [Clash], parts: Parts) -> Bool {
  any clash in clashes { clash.parts == parts }
}

pub spec fn includes(all: [Clash], part: [Clash]) -> Bool {
  every parts: Parts {
    if flags(part, parts) { flags(all, parts) }
  }
}

// Each part of this rig is clear of the wall, or else is flagged.
pub spec fn covers_rig(clashes: [Clash], desk: Desk, screen: Size, rig: Rig) -> Bool {
  (flags(clashes, :arm_and_wall(screen)) or clearance.arm_clears_wall(rig, desk))
    and (flags(clashes, :screen_and_wall(screen)) or clearance.screen_clears_wall(rig, desk))
    and (flags(clashes, :arm_and_screen(screen, screen)) or rig.self_contact is none)
}

// Each part of one rig is clear of each part of the other, or else the two are flagged.
pub spec fn covers_pair(clashes: [Clash], first: Size, one: Rig, second: Size, other: Rig) -> Bool {
  (flags(clashes, :clamps(first, second)) or clearance.foot_clears_foot(one, other))
    and (flags(clashes, :arms(first, second)) or clearance.arm_clears_arm(one, other))
    and (flags(clashes, :arm_and_screen(first, second)) or clearance.arm_clears_outline(one, other))
    and (flags(clashes, :arm_and_screen(second, first)) or clearance.arm_clears_outline(other, one))
    and (flags(clashes, :screens(first, second)) or clearance.outline_clears_outline(one, other))
}

// The clashes that a rig would have alone on the desk.
pub fn alone(desk: Desk, screen: Size, rig: Rig) -> List<Clash> {
  claim covers_rig(result, desk, screen, rig)
  claim if clearance.arm_clears_wall(rig, desk) { not flags(result, :arm_and_wall(screen)) }
  claim rig.is_in_place or mounts_are_clear(result)

  var found = List<Clash>()
  if rig.links is some(links) {
    note(edit found, :arm_and_wall(screen), in_wall(desk, links.rearmost()))
  }

  note(edit found, :screen_and_wall(screen), in_wall(desk, rig.footprint.rearmost()))
  note(edit found, :arm_and_screen(screen, screen), rig.self_contact)
  found
}

pub fn between(first: Size, one: Rig, second: Size, other: Rig) -> List<Clash> {
  claim covers_pair(result, first, one, second, other)

  proof {
    if one.links is some(links) {
      shape.gap_is(links, other.footprint, 25.0)
      shape.gap_is(other.foot, links, 75.0)
      if other.links is some(other_links) { shape.gap_is(links, other_links, 50.0) }
    }

    if other.links is some(links) {
      shape.gap_is(links, one.footprint, 25.0)
      shape.gap_is(one.foot, links, 75.0)
    }
  }

  proof shape.gap_is(one.foot, other.footprint, 50.0)
  proof shape.gap_is(other.foot, one.footprint, 50.0)
  proof shape.gap_is(one.footprint, other.footprint, 0.0)

  var found = List<Clash>()
  note(
    edit found,
    :clamps(first, second),
    feet_contact(one.linkage.shoulder, other.linkage.shoulder),
  )
  note(edit found, :arms(first, second), arms_contact(one, other))
  note(edit found, :arm_and_screen(first, second), one.mount_contact(other.footprint))
  note(edit found, :arm_and_screen(second, first), other.mount_contact(one.footprint))
  note(edit found, :screens(first, second), one.footprint.contact(other.footprint))
  found
}

// Nobody would fit an arm that's out of reach, so the pose that it's drawn in changes no clash.
pub proof fn pose_out_of_reach_is_ignored(
  drawn: Linkage,
  redrawn: Linkage,
  panel: Panel,
  place: Place,
  neighbor: Rig,
) {
  require identical(drawn.shoulder, redrawn.shoulder)
  claim if Rig(drawn, panel, place, is_in_place: false) returns one {
    if Rig(redrawn, panel, place, is_in_place: false) returns other {
      clash_alike(one, neighbor, other, neighbor) and clash_alike(neighbor, one, neighbor, other)
    }
  }
}

spec fn clash_alike(one: Rig, other: Rig, new_one: Rig, new_other: Rig) -> Bool {
  every first: Size {
    every second: Size {
      if between(first, one, second, other) returns before {
        if between(first, new_one, second, new_other) returns after { identical(before, after) }
      }
    }
  }
}

fn note(edit found: List<Clash>, parts: Parts, contact: Point?) {
  claim every any_parts: Parts {
    flags(found, any_parts)
      == (flags(old found, any_parts) or (any_parts == parts and contact is not none))
  }

  if contact is some(at) { found.push(Clash { parts, at }) }
}

fn arms_contact(one: Rig, other: Rig) -> Point? {
  if other.links is some(links) and one.mount_contact(links) is some(at) { return at }
  other.foot.contact(try one.links)
}

fn in_wall(desk: Desk, point: Point) -> Point? {
  if point.y < -F64(desk.wall_gap) { point } else { none }
}

fn feet_contact(one: Point, other: Point) -> Point? {
  if one.distance(other) >= F64(2 * foot_radius) { none } else { (one + other) / 2.0 }
}
