// The positions that each clamp could take, which both of the placer's searches choose among.
import ./clash { mounts_are_clear }
import ./desk { Clamp, Desk, Edge, mark_spacing }
import ./plan { Plan, Screen }
import ./rig { Rig }
import ./scene
import ./shape { Shape }

// A position for one clamp, with the rigs that it allows in each arrangement.
pub data Candidate { screen: Size, clamp: Clamp, rigs: Frozen<List<List<Rig>>> }

// These don't depend on where the unticked clamps are.
pub fn for_each_screen(plan: Plan) -> List<List<Candidate>> {
  claim result.size == plan.screens.size

  List.filled_by(plan.screens.size, screen => for_screen(plan, screen))
}

// The positions from which the arm reaches every place without hitting the wall or any screen.
// A fitted clamp has only its own to offer.
fn for_screen(plan: Plan, screen: Size) -> List<Candidate> {
  count = plan.arrangements.size
  obstacles = List.filled_by(count, index => other_footprints(plan, index, screen))
  mount = plan.screens[screen]
  marks: List<Clamp> = if mount.is_fitted { [mount.clamp] } else { plan.desk.marks() }
  marks.filter_map(clamp => {
    if not plan.desk.has_room_for_jaw(clamp.edge) { return none }
    rigs = List.filled_by(count, index => clear_rigs(plan, index, screen, clamp, obstacles[index]))
    if rigs.any(it => it.is_empty()) {
      none
    } else {
      Candidate { screen, clamp, rigs: Frozen.of(rigs) }
    }
  })
}

fn other_footprints(plan: Plan, arrangement: Size, screen: Size) -> List<Shape> {
  var footprints = List<Shape>()
  for other, place in plan.arrangements[arrangement].places {
    if other != screen {
      footprints.push(rig.wanted_footprint(plan.screens[other].panel, place))
    }
  }

  footprints
}

fn clear_rigs(
  plan: Plan,
  arrangement: Size,
  screen: Size,
  clamp: Clamp,
  obstacles: [Shape],
) -> List<Rig> {
  Screen { panel, arm, .. } = plan.screens[screen]
  rigs = rig.in_place(panel, arm, plan.desk.post(clamp), plan.place(arrangement, screen))
  rigs.filter(it => {
    mounts_are_clear(clash.alone(plan.desk, screen, it))
      and obstacles.all(obstacle => it.mount_contact(obstacle) is none)
  })
}

// The back edge comes first, and then the positions that leave most room for error.
pub fn best_first(options: [Candidate]) -> List<Candidate> {
  marks = Set.of(options.map(it => (it.clamp.edge, Int(it.clamp.offset))))
  options.sorted_by(it => (it.clamp.edge != :back, -leeway(it.clamp, marks)))
}

// How far a clamp can slide both ways without leaving these marks.
fn leeway(clamp: Clamp, marks: Set<(Edge, Int)>) -> Int {
  var slide = 0
  while marks.has((clamp.edge, clamp.offset - slide))
      and marks.has((clamp.edge, clamp.offset + slide)) {
    slide += mark_spacing
  }

  slide - mark_spacing
}

// Which of its rigs each candidate takes in an arrangement, unless an arm or a clamp has to clash.
pub fn clear_picks(desk: Desk, chosen: [Candidate], arrangement: Size) -> List<Size>? {
  best = scene.untangle(desk, chosen.map(it => it.rigs[arrangement]))
  if mounts_are_clear(best.clashes) { best.picks } else { none }
}

pub fn with_clamps(plan: Plan, chosen: [Candidate]) -> Plan {
  claim result.differs_only_in_clamps(plan) and result.keeps_fitted_clamps_of(plan)

  var moved = copy plan
  for it in chosen { moved.set_clamp(it.screen, it.clamp.edge, it.clamp.offset) }
  moved
}
