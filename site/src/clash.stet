// What a rig can run into. The plan has no heights, so any two things that overlap on it clash.
import ./desk { Desk, foot_radius }
import ./geometry { Point }
import ./rig { Rig }

// Each number is a screen's position in the plan.
pub type Parts =
  | arm_and_wall(Size)
  | arms(Size, Size)
  | arm_and_screen(Size, Size)
  | clamps(Size, Size)
  | screen_and_wall(Size)
  | screens(Size, Size)

pub data Clash { parts: Parts, at: Point }

// Whether this screen's arm or clamp is one of the parts.
pub fn Clash.involves_mount(self, screen: Size) -> Bool {
  match @parts {
    :arm_and_wall(owner) | :arm_and_screen(owner, _) => owner == screen
    :arms(first, second) | :clamps(first, second) => first == screen or second == screen
    :screen_and_wall(_) | :screens(_, _) => false
  }
}

// The clashes that a rig would have alone on the desk.
pub fn alone(desk: Desk, screen: Size, rig: Rig) -> List<Clash> {
  var found = List<Clash>()
  note(edit found, :arm_and_wall(screen), in_wall(desk, rig.links.rearmost()))
  note(edit found, :screen_and_wall(screen), in_wall(desk, rig.footprint.rearmost()))
  note(edit found, :arm_and_screen(screen, screen), rig.self_contact)
  found
}

pub fn between(first: Size, one: Rig, second: Size, other: Rig) -> List<Clash> {
  var found = List<Clash>()
  note(
    edit found,
    :clamps(first, second),
    feet_contact(one.linkage.shoulder, other.linkage.shoulder),
  )
  note(edit found, :arms(first, second), one.links.contact(other.links))
  note(edit found, :arm_and_screen(first, second), one.links.contact(other.footprint))
  note(edit found, :arm_and_screen(second, first), other.links.contact(one.footprint))
  note(edit found, :screens(first, second), one.footprint.contact(other.footprint))
  found
}

fn note(edit found: List<Clash>, parts: Parts, contact: Point?) {
  if contact is some(at) { found.push(Clash { parts, at }) }
}

fn in_wall(desk: Desk, point: Point) -> Point? {
  if point.y < -F64(desk.wall_gap) { point } else { none }
}

fn feet_contact(one: Point, other: Point) -> Point? {
  if one.distance(other) < F64(2 * foot_radius) { (one + other) / 2.0 } else { none }
}
