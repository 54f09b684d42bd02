// One screen's move from one arrangement to another, and the first thing that it hits on the way.
import ./arm { Linkage }
import ./clash { Clash }
import ./desk { Desk }
import ./geometry { Point, degree, to_degrees }
import ./plan { Panel, Plan }
import ./reach { Place }
import ./rig { Rig, panel_thickness }

// How a screen stands at one moment.
pub data Stance { linkage: Linkage, tilt: F64 }

// The joints and the tilt change steadily together. No angle wraps, so none goes through a stop.
pub fn Stance.toward(self, other: Stance, share: F64) -> Stance {
  // It's the same arm on the same post, so a Linkage's claims keep its lengths and its limits.
  claim result.linkage.arm == @linkage.arm and result.linkage.post == @linkage.post

  Stance {
    linkage: @linkage.bent_toward(other.linkage.pose, share),
    tilt: @tilt + (other.tilt - @tilt) * share,
  }
}

// A screen at rest in one arrangement.
pub data Rest { rig: Rig, place: Place }

pub fn Rest.stance(self) -> Stance { Stance { linkage: @rig.linkage, tilt: F64(@place.tilt) } }

// A screen at rest is checked at its own place, which is up to a millimeter from its arm's plate.
fn Rest.slack(self) -> Point { @place.point() - @rig.linkage.plate }

pub data Move { screen: Size, panel: Panel, from: Rest, to: Rest }

// The move of one of the plan's screens, from its rig in one arrangement to its rig in another.
pub fn Move.new(plan: Plan, screen: Size, from: Size, before: Rig, to: Size, after: Rig) -> Move {
  Move {
    screen,
    panel: plan.screens[screen].panel,
    from: Rest { rig: before, place: plan.place(from, screen) },
    to: Rest { rig: after, place: plan.place(to, screen) },
  }
}

pub fn Move.is_still(self) -> Bool {
  @from.rig.linkage.pose == @to.rig.linkage.pose and @from.place.tilt == @to.place.tilt
}

pub fn Move.stance_at(self, share: F64) -> Stance { @from.stance().toward(@to.stance(), share) }

// The slack is carried along, so that screens which stand edge to edge don't hit as they set off.
pub fn Move.rig_at(self, share: F64) -> Rig {
  if share == 0.0 { return @from.rig }
  if share == 1.0 { return @to.rig }

  Stance { linkage, tilt } = @stance_at(share)
  plate = linkage.plate + @from.slack() * (1.0 - share) + @to.slack() * share
  rig.in_passing(linkage, @panel, plate, tilt)
}

// In any share of the move, no point of the arm or the screen goes more than that share of this
// many millimeters, and nor does the screen close on its own arm by more. Each link turns at a
// steady rate, so it adds its length times its turn.
fn Move.travel(self) -> F64 {
  (arm, from, to) = (@from.rig.linkage.arm, @from.rig.linkage.pose, @to.rig.linkage.pose)
  upper_turn = to.swing - from.swing
  forearm_turn = upper_turn + to.elbow - from.elbow
  head_turn = forearm_turn + to.swivel - from.swivel
  depth = F64(@panel.height) / 2.0 + panel_thickness
  corner = Point { x: F64(@panel.width) / 2.0, y: F64(arm.head) + depth }
  arc(F64(arm.upper), upper_turn)
    + arc(F64(arm.forearm), forearm_turn)
    + arc(corner.distance(Point {}), head_turn)
    + arc(depth, (@to.place.tilt - @from.place.tilt) * degree)
    + @from.slack().distance(@to.slack())
}

fn arc(radius: F64, angle: Int) -> F64 { radius * to_degrees(angle.abs()).to_radians() }

pub type Obstacle = wall_and_itself(Desk) | neighbor(screen: Size, rig: Rig)

// These are the rules that are used at rest.
pub fn Move.clashes(self, moving: Rig, obstacle: Obstacle) -> List<Clash> {
  match obstacle {
    :wall_and_itself(desk) => clash.alone(desk, @screen, moving)
    :neighbor(other, rig) if other < @screen => clash.between(other, rig, @screen, moving)
    :neighbor(other, rig) => clash.between(@screen, moving, other, rig)
  }
}

// How far through its move a screen is.
pub type Share = F64 where 0.0 <= it <= 1.0

pub data Hit { share: Share, clash: Clash }

// At that moment of the move, the rules used at rest report that clash.
pub spec fn Move.makes(self, hit: Hit, obstacle: Obstacle) -> Bool {
  if @rig_at(hit.share) returns moving {
    if @clashes(moving, obstacle) returns found {
      any clash in found { identical(clash, hit.clash) }
    }
  }
}

pub spec fn Move.gets_past(self, obstacle: Obstacle) -> Bool {
  if @sweep(obstacle) returns sweep { sweep.hit is none }
}

// `looks` counts the moments that were tested, as a measure of the work.
pub data Sweep { hit: Hit?, looks: Int }

// Between two looks, the rig goes at most this far beyond the room that it had. If both are clear,
// it can only have overlapped by half of that. Rounded angles add up to 0.6 mm, and the screens'
// trimmed outlines 1.3 mm, which is still under the 3 mm that may be missed.
const overshoot = 1.0

// Follows the move until it hits the obstacle, in long strides where there's plenty of room.
pub fn Move.sweep(self, obstacle: Obstacle) -> Sweep {
  claim if result.hit is some(hit) { @makes(hit, obstacle) }

  travel = @travel()
  var share: Share = 0.0, looks = 0
  loop {
    moving = @rig_at(share)
    looks += 1
    if @clashes(moving, obstacle).first() is some(clash) {
      return Sweep { hit: Hit { share, clash }, looks }
    }

    if share == 1.0 { return Sweep { hit: none, looks } }

    left = travel * (1.0 - share)
    room = match obstacle {
      :wall_and_itself(desk) => moving.room_alone(desk, @panel, left)
      :neighbor(_, other) => moving.room_to(other, left)
    }

    share = min(share + (room + overshoot) / travel, 1.0)
  }
}
