// A slow, plain model of the arms and their clashes, written from README.md. It takes only the
// plan's data from the page, and uses other methods where it can, so that a slip there isn't
// repeated here.
import ./clash { Parts }
import ./desk { Desk, Edge }
import ./plan { Panel, Plan, Screen }

// The model gives no answer where rounding, or the millimeter that's allowed, could change it.
pub data TooClose {}

pub data Spot { x: F64, y: F64 }
Spot is vector

fn Spot.length(self) -> F64 { (@x * @x + @y * @y).sqrt() }
fn Spot.sideways(self) -> Spot { Spot { x: @y, y: -@x } }
fn Spot.along(self, axis: Spot) -> F64 { (@x * axis.x + @y * axis.y) / axis.length() }

fn Spot.degrees_from(self, other: Spot) -> F64 {
  (@along(other) / @length()).clamp(-1.0, 1.0).acos().to_degrees()
}

// A rectangle at any angle. A link's center line is one with no width.
data Slab { center: Spot, forward: Spot, width: F64, depth: F64 }

fn line(from: Spot, to: Spot) -> Slab {
  Slab { center: (from + to) / 2.0, forward: to - from, width: 0.0, depth: (to - from).length() }
}

// This is negative inside the rectangle.
fn Slab.distance_to(self, spot: Spot) -> F64 {
  beside = (spot - @center).along(@forward.sideways()).abs() - @width / 2.0
  beyond = (spot - @center).along(@forward).abs() - @depth / 2.0
  if min(beside, beyond) > 0.0 {
    Spot { x: beside, y: beyond }.length()
  } else {
    max(beside, beyond)
  }
}

// The distance to a rectangle has just one dip along any straight edge, so a search can home in.
fn Slab.distance_to_edges(self, other: Slab) -> F64 {
  unit = other.forward / other.forward.length()
  (ahead, aside) = (unit * (other.depth / 2.0), unit.sideways() * (other.width / 2.0))
  var least = F64.infinity()
  for (out, half) in [(ahead, aside), (-ahead, aside), (aside, ahead), (-aside, ahead)] {
    var from = other.center + out - half, to = other.center + out + half
    while (to - from).length() > 0.1 {
      third = (to - from) / 3.0
      if @distance_to(from + third) < @distance_to(to - third) {
        to -= third
      } else {
        from += third
      }
    }

    least = min(least, @distance_to(from))
  }

  least
}

fn least_distance(ones: [Slab], others: [Slab]) -> F64 {
  var least = F64.infinity()
  for one in ones {
    for other in others {
      least = min(least, min(one.distance_to_edges(other), other.distance_to_edges(one)))
    }
  }

  least
}

fn Slab.least_y(self) -> F64 {
  @center.y - (@depth * @forward.y.abs() + @width * @forward.x.abs()) / @forward.length() / 2.0
}

// One arm in one pose, with its screen. An arm that's out of reach has no elbow and no links.
pub data Figure { post: Spot, elbow: Spot?, links: List<Slab>, tilted: Slab, upright: Slab }

pub fn Figure.is_in_reach(self) -> Bool { @elbow is not none }

fn panel_at(panel: Panel, plate: Spot, forward: Spot, tilt: F64) -> Slab {
  lean = tilt.to_radians()
  thickness = 40.0 * lean.cos()
  depth = F64(panel.height) * lean.sin() + thickness
  Slab { center: plate + forward * (thickness / 2.0), forward, width: F64(panel.width), depth }
}

// The elbow is where a circle round the post meets one round the wrist. The place's own bend comes
// first. If no pose reaches, there's just the clamp, and the screen at its own place.
fn figures(plan: Plan, arrangement: Size, screen: Size) -> List<Figure> {
  (mount, place) = (plan.screens[screen], plan.arrangements[arrangement].places[screen])
  (arm, offset) = (mount.arm, F64(mount.clamp.offset))
  inward = inward_of(mount.clamp.edge)
  post = match mount.clamp.edge {
    :left => Spot { x: 50.0, y: offset }
    :back => Spot { x: offset, y: 50.0 }
    :right => Spot { x: F64(plan.desk.width - 50), y: offset }
  }

  turn = F64(place.turn).to_radians()
  forward = Spot { x: -turn.sin(), y: turn.cos() }
  plate = Spot { x: F64(place.x), y: F64(place.y) }
  unposed = Figure {
    post,
    elbow: none,
    links: [],
    tilted: panel_at(mount.panel, plate, forward, F64(place.tilt)),
    upright: panel_at(mount.panel, plate, forward, 0.0),
  }

  wrist = plate - forward * F64(arm.head)
  (upper, forearm, span) = (F64(arm.upper), F64(arm.forearm), (wrist - post).length())
  if is_short(min(upper + forearm - span, span - (upper - forearm).abs())) { return [unposed] }

  ahead = (upper * upper - forearm * forearm + span * span) / (2.0 * span)
  aside = (upper * upper - ahead * ahead).sqrt()
  var found = List<Figure>()
  for side in if place.bend == :clockwise { [1.0, -1.0] } else { [-1.0, 1.0] } {
    elbow = post + ((wrist - post) * ahead + (wrist - post).sideways() * (side * aside)) / span
    spare_swing = F64(arm.swing_limit) - (elbow - post).degrees_from(inward)
    spare_elbow = F64(arm.elbow_limit) - (wrist - elbow).degrees_from(elbow - post)
    spare_swivel = F64(arm.swivel_limit) - forward.degrees_from(wrist - elbow)

    // Turning any joint by a radian moves the wrist at least this far.
    leverage = aside * span / (upper + forearm)
    if is_short(min(spare_swing, min(spare_elbow, spare_swivel)).to_radians() * leverage) {
      continue
    }

    links: List<Slab> = [line(post, elbow), line(elbow, wrist), line(wrist, plate)]
    found.push(Figure { ..unposed, elbow, links })
  }

  if found.is_empty() { [unposed] } else { found }
}

pub fn reaches(plan: Plan, arrangement: Size, screen: Size) -> Bool {
  figures(plan, arrangement, screen).all(it => it.is_in_reach())
}

pub fn has_room_for_jaw(plan: Plan, screen: Size) -> Bool {
  not (plan.desk.wall_gap < 20 and plan.screens[screen].clamp.edge == :back)
}

fn is_short(spare_millimeters: F64) -> Bool {
  if spare_millimeters.abs() < 2.0 { fail TooClose {} }
  spare_millimeters < 0.0
}

// How far the rim of a clamp's foot is from the nearest of these.
fn Figure.foot_to(self, slabs: [Slab]) -> F64 {
  slabs.map(it => it.distance_to(@post) - 50.0).min() else F64.infinity()
}

fn clashes_of(desk: Desk, posed: [Figure]) -> List<Parts> {
  spare_room(desk, posed).filter(it => is_short(it.1)).map(it => it.0)
}

// How far each pair of parts is from touching, which is negative if they overlap.
pub fn spare_room(desk: Desk, posed: [Figure]) -> List<(Parts, F64)> {
  var spare = List<(Parts, F64)>()
  for screen, one in posed {
    rear = one.links.map(it => it.least_y()).min() else F64.infinity()
    spare.push((:arm_and_wall(screen), rear - 25.0 + F64(desk.wall_gap)))
    spare.push((:screen_and_wall(screen), one.tilted.least_y() + F64(desk.wall_gap)))
    for neighbor, other in posed {
      if neighbor == screen and not one.is_in_reach() { continue }
      (links, panel) = if neighbor == screen {
        (one.links[..2], one.upright)
      } else {
        (one.links[..], other.tilted)
      }

      to_panel = min(least_distance(links, [panel]) - 25.0, one.foot_to([panel]))
      spare.push((:arm_and_screen(screen, neighbor), to_panel))
      if neighbor <= screen { continue }
      spare.push((:clamps(screen, neighbor), (one.post - other.post).length() - 100.0))
      link_to_link = least_distance(one.links, other.links) - 50.0
      foot_to_link = min(one.foot_to(other.links), other.foot_to(one.links)) - 25.0
      spare.push((:arms(screen, neighbor), min(link_to_link, foot_to_link)))
      spare.push((:screens(screen, neighbor), least_distance([one.tilted], [other.tilted])))
    }
  }

  spare
}

pub data Layout { figures: List<Figure>, clashes: List<Parts> }

// Tries every side for every elbow.
pub fn layouts(plan: Plan, arrangement: Size) -> List<Layout> {
  var combinations: List<List<Figure>> = [[]]
  for screen in 0..plan.screens.size {
    choices = figures(plan, arrangement, screen)
    combinations = combinations.flat_map(so_far => choices.map(next => (copy so_far) + [next]))
  }

  combinations.map(it => Layout { figures: it, clashes: clashes_of(plan.desk, it) })
}

// The first with the fewest clashes.
pub fn layout(plan: Plan, arrangement: Size) -> Layout {
  copy layouts(plan, arrangement).min_by(it => it.clashes.size) else panic("there's a layout")
}

// The swing, the elbow, the swivel and the tilt. Each joint is measured from straight, so its stops
// are at the two ends of its range.
fn settings(plan: Plan, arrangement: Size, screen: Size, figure: Figure) -> List<F64> {
  var last = inward_of(plan.screens[screen].clamp.edge), found = List<F64>()
  for link in figure.links {
    found.push((-link.forward.along(last.sideways())).atan2(link.forward.along(last)))
    last = link.forward
  }

  found + [F64(plan.place(arrangement, screen).tilt)]
}

fn inward_of(edge: Edge) -> Spot {
  match edge {
    :left => Spot { x: 1.0, y: 0.0 }
    :back => Spot { x: 0.0, y: 1.0 }
    :right => Spot { x: -1.0, y: 0.0 }
  }
}

// A screen's path between two arrangements in which it's in reach.
pub data Course { mount: Screen, post: Spot, from: List<F64>, to: List<F64> }

pub fn courses(plan: Plan, from: Size, to: Size) -> List<Course> {
  (before, after) = (layout(plan, from).figures, layout(plan, to).figures)
  List.filled_by(plan.screens.size, screen => Course {
    mount: plan.screens[screen],
    post: before[screen].post,
    from: settings(plan, from, screen, before[screen]),
    to: settings(plan, to, screen, after[screen]),
  })
}

pub fn Course.at(self, share: F64) -> Figure {
  now = List.filled_by(4, it => @from[it] * (1.0 - share) + @to[it] * share)
  Screen { panel, arm, clamp, .. } = @mount
  var forward = inward_of(clamp.edge), joints: List<Spot> = [@post]
  for joint, length in [Int(arm.upper), Int(arm.forearm), Int(arm.head)] {
    forward = forward * now[joint].cos() - forward.sideways() * now[joint].sin()
    joints.push(joints[joint] + forward * F64(length))
  }

  Figure {
    post: @post,
    elbow: joints[1],
    links: List.filled_by(3, it => line(joints[it], joints[it + 1])),
    tilted: panel_at(panel, joints[3], forward, now[3]),
    upright: panel_at(panel, joints[3], forward, 0.0),
  }
}
