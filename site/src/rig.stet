// A rig is one screen on its arm in one pose, with the room that each part takes up. Nobody would
// fit an arm that's out of reach, so its pose is only for drawing, and its links take up no room.
import ./arm { Arm, Linkage, Post }
import ./clearance
import ./desk { Desk, foot_radius }
import ./geometry { Point, degree, direction }
import ./plan { Panel, Screen }
import ./reach { Place, Tilt, can_reach, holds }
import ./shape { Shape }

pub const link_radius = 25.0
const panel_thickness = 40.0

pub type Rig {
  pub readonly linkage: Linkage,
  pub readonly is_in_place: Bool,
  pub readonly links: Shape?,
  pub readonly foot: Shape,
  pub readonly footprint: Shape,
  pub readonly self_contact: Point?,
}
  // The shapes that are tested for clashes are the whole arm, in the pose that's drawn, and its
  // clamp's foot.
  claim match @links {
    some(links) => identical(links.path[..], clearance.joints(@linkage)) and links.radius == 25.0
    none => @self_contact is none
  }
  claim (@links is not none) == @is_in_place
  claim identical(@foot.path[..], clearance.post(@linkage)) and @foot.radius == 50.0
  claim @footprint.radius == 0.0

pub fn Rig.new(linkage: Linkage, panel: Panel, place: Place, is_in_place: Bool = true) -> Rig {
  claim identical(result.linkage, linkage) and result.is_in_place == is_in_place

  foot = shape.disk(linkage.shoulder, F64(foot_radius))
  wanted = wanted_footprint(panel, place)
  if not is_in_place {
    return Rig { linkage, is_in_place, links: none, foot, footprint: wanted, self_contact: none }
  }

  joints: List<Point> = [linkage.shoulder, linkage.elbow, linkage.wrist, linkage.plate]

  // A tilted screen leans over its own arm, which can only meet it at the height of the plate.
  without_head = shape.thick_line(joints[..3], link_radius)
  upright = footprint(panel, linkage.plate, linkage.facing(), 0)
  self_contact = without_head.contact(upright) else foot.contact(upright)
  links = shape.thick_line(joints, link_radius)
  Rig { linkage, is_in_place, links, foot, footprint: wanted, self_contact }
}

// A point where the arm or its clamp's foot touches a shape, if either does.
pub fn Rig.mount_contact(self, other: Shape) -> Point? {
  @links?.contact(other) else @foot.contact(other)
}

// The ways for a screen's arm to hold it in a place, from any post.
pub fn in_place(panel: Panel, arm: Arm, post: Post, place: Place) -> List<Rig> {
  claim result.is_empty() or can_reach(arm, post, place)
  claim every rig in result {
    rig.is_in_place
      and rig.linkage.arm == arm
      and rig.linkage.post == post
      and holds(rig.linkage, place)
  }

  // The screen takes up the same room from every post, so no clamp can move it into anything.
  claim every rig in result { identical(rig.footprint, wanted_footprint(panel, place)) }

  reach.solutions(arm, post, place).map(it => Rig(it, panel, place))
}

// The ways to hold it from its own clamp, or else the one that comes closest.
pub fn choices(desk: Desk, screen: Screen, place: Place) -> List<Rig> {
  claim not result.is_empty()
  claim every rig in result { is_mount_of(rig.linkage, desk, screen) }
  claim every rig in result {
    if rig.is_in_place { holds(rig.linkage, place) }
  }

  // In reach or not, the screen is checked at its own place.
  claim every rig in result {
    identical(rig.footprint, wanted_footprint(screen.panel, place))
  }

  spec reaching = in_place(screen.panel, screen.arm, desk.post(screen.clamp), place)
  claim every rig in result { rig.is_in_place == not reaching.is_empty() }
  claim reaching.is_empty() or identical(result, reaching)

  post = desk.post(screen.clamp)
  rigs = in_place(screen.panel, screen.arm, post, place)
  if not rigs.is_empty() { return rigs }

  // Even a miss by a hair counts, so that a scene and a survey agree on what's in reach.
  [Rig(reach.closest(screen.arm, post, place), screen.panel, place, is_in_place: false)]
}

pub spec fn is_mount_of(linkage: Linkage, desk: Desk, screen: Screen) -> Bool {
  linkage.arm == screen.arm and linkage.post == desk.post(screen.clamp)
}

// How far a screen extends behind its plate and in front of it. It tilts about its middle, so one
// that lies back covers more of the plan.
pub fn extent(panel: Panel, tilt: F64) -> (F64, F64) {
  overhang = F64(panel.height) / 2.0 * tilt.to_radians().sin()
  (overhang, overhang + panel_thickness * tilt.to_radians().cos())
}

pub fn wanted_footprint(panel: Panel, place: Place) -> Shape {
  footprint(panel, place.point(), place.turn * degree, place.tilt)
}

// Half a millimeter comes off each side, so that two screens can be set edge to edge.
fn footprint(panel: Panel, plate: Point, facing: Int, tilt: Tilt) -> Shape {
  (behind, ahead) = extent(panel, F64(tilt))
  forward = direction(facing)
  right = Point { x: forward.y, y: -forward.x } * (F64(panel.width) / 2.0 - 0.5)
  back = plate - forward * (behind - 0.5)
  front = plate + forward * (ahead - 0.5)
  shape.polygon([back - right, back + right, front + right, front - right])
}
