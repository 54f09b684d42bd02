// A rig is one screen on its arm in one pose, with the room that each part takes up. Nobody would
// fit an arm that's out of reach, so its pose is only for drawing, and its links take up no room.
import ./arm { Arm, Linkage, Post }
import ./clearance
import ./desk { Desk, foot_radius }
import ./geometry { Point, degree, direction }
import ./misses
import ./plan { Panel, Screen }
import ./reach { Place, can_reach, holds }
import ./shape { Shape }

pub const link_radius = 25.0
pub const panel_thickness = 40.0

pub type Rig {
  pub readonly linkage: Linkage,
  pub readonly is_in_place: Bool,
  pub readonly links: Shape?,
  pub readonly foot: Shape,
  pub readonly footprint: Shape,
  pub readonly self_contact: Point?,
}
  // The shapes that are tested for clashes are the whole arm, in the pose that's drawn, and its
  // clamp's foot.
  claim match @links {
    some(links) => identical(links.path[..], clearance.joints(@linkage)) and links.radius == 25.0
    none => @self_contact is none
  }
  claim (@links is not none) == @is_in_place
  claim identical(@foot.path[..], clearance.post(@linkage)) and @foot.radius == 50.0
  claim @footprint.radius == 0.0

pub fn Rig.new(linkage: Linkage, panel: Panel, place: Place, is_in_place: Bool = true) -> Rig {
  claim identical(result.linkage, linkage) and result.is_in_place == is_in_place

  wanted = wanted_footprint(panel, place)
  if is_in_place { return carrying(linkage, panel, wanted) }

  foot = shape.disk(linkage.shoulder, F64(foot_radius))
  Rig { linkage, is_in_place, links: none, foot, footprint: wanted, self_contact: none }
}

// A rig on its way between two places, with its screen's plate at a point.
pub fn in_passing(linkage: Linkage, panel: Panel, plate: Point, tilt: F64) -> Rig {
  carrying(linkage, panel, footprint(panel, plate, linkage.facing(), tilt))
}

fn carrying(linkage: Linkage, panel: Panel, take outline: Shape) -> Rig {
  require outline.radius == 0.0

  foot = shape.disk(linkage.shoulder, F64(foot_radius))
  (without_head, upright) = own_obstacles(linkage, panel)
  self_contact = without_head.contact(upright) else foot.contact(upright)
  joints: List<Point> = [linkage.shoulder, linkage.elbow, linkage.wrist, linkage.plate]
  links = shape.thick_line(joints, link_radius)
  Rig { linkage, is_in_place: true, links, foot, footprint: outline, self_contact }
}

// A tilted screen leans over its own arm, which can only meet it at the height of the plate.
fn own_obstacles(linkage: Linkage, panel: Panel) -> (Shape, Shape) {
  without_head = shape.thick_line([linkage.shoulder, linkage.elbow, linkage.wrist], link_radius)
  (without_head, footprint(panel, linkage.plate, linkage.facing(), 0.0))
}

// How near a rig that's clear is to hitting the wall or its own screen, or `most` if that's less.
pub fn Rig.room_alone(self, desk: Desk, panel: Panel, most: F64) -> F64 {
  var room = min(most, @footprint.rearmost().y + F64(desk.wall_gap))
  if @links is some(links) { room = min(room, links.rearmost().y + F64(desk.wall_gap)) }
  (without_head, upright) = own_obstacles(@linkage, panel)
  @foot.room_to(upright, without_head.room_to(upright, room))
}

// The same for a neighbor. This rig's own foot never moves, so it's left out.
pub fn Rig.room_to(self, other: Rig, most: F64) -> F64 {
  room = other.room_from(@footprint, most)
  if @links is some(links) { other.room_from(links, room) } else { room }
}

fn Rig.room_from(self, part: Shape, most: F64) -> F64 {
  room = @foot.room_to(part, @footprint.room_to(part, most))
  @links?.room_to(part, room) else room
}

// A point where the arm or its clamp's foot touches a shape, if either does.
pub fn Rig.mount_contact(self, other: Shape) -> Point? {
  @links?.contact(other) else @foot.contact(other)
}

// The ways for a screen's arm to hold it in a place, from any post.
pub fn in_place(panel: Panel, arm: Arm, post: Post, place: Place) -> List<Rig> {
  claim result.is_empty() or can_reach(arm, post, place)
  claim every rig in result {
    rig.is_in_place
      and rig.linkage.arm == arm
      and rig.linkage.post == post
      and holds(rig.linkage, place)
  }

  // The screen takes up the same room from every post, so no clamp can move it into anything.
  claim every rig in result { identical(rig.footprint, wanted_footprint(panel, place)) }

  reach.solutions(arm, post, place).map(it => Rig(it, panel, place))
}

// The ways to hold it from its own clamp, or else the one that comes closest.
pub fn choices(desk: Desk, screen: Screen, place: Place) -> List<Rig> {
  claim not result.is_empty()
  claim every rig in result { is_mount_of(rig.linkage, desk, screen) }
  claim every rig in result {
    if rig.is_in_place { holds(rig.linkage, place) }
  }

  // In reach or not, the screen is checked at its own place.
  claim every rig in result {
    identical(rig.footprint, wanted_footprint(screen.panel, place))
  }

  spec reaching = in_place(screen.panel, screen.arm, desk.post(screen.clamp), place)
  claim every rig in result { rig.is_in_place == not reaching.is_empty() }
  claim reaching.is_empty() or identical(result, reaching)

  post = desk.post(screen.clamp)
  rigs = in_place(screen.panel, screen.arm, post, place)
  if not rigs.is_empty() { return rigs }

  // Even a miss by a hair counts, so that a scene and a survey agree on what's in reach.
  [Rig(misses.closest(screen.arm, post, place), screen.panel, place, is_in_place: false)]
}

pub spec fn is_mount_of(linkage: Linkage, desk: Desk, screen: Screen) -> Bool {
  linkage.arm == screen.arm and linkage.post == desk.post(screen.clamp)
}

// How far a screen extends behind its plate and in front of it. It tilts about its middle, so one
// that lies back covers more of the plan.
pub fn extent(panel: Panel, tilt: F64) -> (F64, F64) {
  overhang = F64(panel.height) / 2.0 * tilt.to_radians().sin()
  (overhang, overhang + panel_thickness * tilt.to_radians().cos())
}

pub fn wanted_footprint(panel: Panel, place: Place) -> Shape {
  footprint(panel, place.point(), place.turn * degree, F64(place.tilt))
}

// Half a millimeter comes off each side, so that two screens can be set edge to edge.
fn footprint(panel: Panel, plate: Point, facing: Int, tilt: F64) -> Shape {
  (behind, ahead) = extent(panel, tilt)
  forward = direction(facing)
  right = Point { x: forward.y, y: -forward.x } * (F64(panel.width) / 2.0 - 0.5)
  back = plate - forward * (behind - 0.5)
  front = plate + forward * (ahead - 0.5)
  shape.polygon([back - right, back + right, front + right, front - right])
}
