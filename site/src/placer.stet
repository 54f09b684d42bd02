// Searches for positions for all the clamps at once. A survey can't do that, since it moves one
// clamp and takes the others as they are.
import ./clash { mounts_are_clear }
import ./clearance
import ./desk { Clamp, Desk, Edge, mark_spacing }
import ./grades { Grade, all_mounts_work, grade }
import ./move { Move }
import ./order { Crossing }
import ./plan { Plan, Screen }
import ./rig { Rig }
import ./scene
import ./shape { Shape }
import ./switches

part freeing

// A screen is `stranded` if no position that its clamp may take would serve it, even with the other
// arms gone. The desk is `crowded` if each screen has positions, but none were found that go
// together.
pub type Outcome = placed(Plan) | stranded(screen: Size) | crowded

// The first search gives up after testing this many sets of clamps. That makes it end, but not
// always soon: both searches hold up the page, and four very long arms can freeze it for seconds.
const search_budget = 40_000

// A position for one clamp, with the rigs that it allows in each arrangement.
data Candidate { screen: Size, clamp: Clamp, rigs: Frozen<List<List<Rig>>> }

pub fn place_clamps(plan: Plan) -> Outcome {
  // It moves the clamps, and leaves all else as the technician entered it.
  claim if result is :placed(placed) { placed.differs_only_in_clamps(plan) }

  // A clamp that's already fitted stays where it is.
  claim if result is :placed(placed) { placed.keeps_fitted_clamps_of(plan) }

  // From there, each arm holds its screen in every arrangement and runs into nothing.
  claim if result is :placed(placed) {
    solved = scene.solve_all(placed)
    all_mounts_work(solved) and solved.serves_every_screen()
  }

  // Each clamp has room for its jaw.
  claim if result is :placed(placed) { clearance.jaws_clear_wall(placed) }

  // It never gives up on a desk whose clamps work where they are.
  claim if all_mounts_work(scene.solve_all(plan)) { result is :placed(_) }
  claim if result is :stranded(screen) { screen < plan.screens.size }

  // It never gives a problem to a desk that had none.
  claim if grade(plan) == :no_problems {
    result is :placed(placed) and grade(placed) == :no_problems
  }

  // Its first choice only gives way to one that leaves no switch blocked.
  claim if place_at_rest(plan) is :placed(first) {
    result is :placed(placed) and (identical(placed, first) or grade(placed).meets(:none_blocked))
  }

  // Positions will do if they block no switch, and are no worse than those that the clamps have.
  as_it_stands = grade(plan)
  wanted: Grade = if as_it_stands == :no_problems { :no_problems } else { :none_blocked }

  // The first choice leaves the most room for error, so it's taken whenever it will do. If nothing
  // works at rest, there are no switches to free.
  outcome = place_at_rest(plan)
  :placed(first) = outcome else return outcome
  if grade(first).meets(wanted) { return outcome }

  // The clamps' own positions come next, since they need no search.
  if as_it_stands.meets(wanted) { return :placed(copy plan) }

  // The second search can take seconds, so it's the last thing to try.
  if free_clamps(first) is some(clamps) {
    var moved = copy plan
    for screen, clamp in clamps { moved.set_clamp(screen, clamp.edge, clamp.offset) }
    if grade(moved).meets(wanted) { return :placed(moved) }
  }

  // A switch stays blocked, but the first choice at least serves every arrangement.
  outcome
}

// The best positions for the arrangements at rest.
fn place_at_rest(plan: Plan) -> Outcome {
  claim match result {
    :placed(placed) => placed.differs_only_in_clamps(plan)
      and placed.keeps_fitted_clamps_of(plan)
      and all_mounts_work(scene.solve_all(placed))
    :stranded(screen) => screen < plan.screens.size and not all_mounts_work(scene.solve_all(plan))
    :crowded => not all_mounts_work(scene.solve_all(plan))
  }

  options = List.filled_by(plan.screens.size, screen => candidates(plan, screen))
  stranded = options.find_where(it => it.is_empty())

  // The fitted clamps go first, so that the others' room for error is measured round them.
  in_turn = options.sorted_by(them => not them.any(it => plan.screens[it.screen].is_fitted))
  var budget = search_budget
  if stranded is none and search(plan.desk, [], in_turn, edit budget) is some(chosen) {
    var moved = copy plan
    for it in chosen { moved.set_clamp(it.screen, it.clamp.edge, it.clamp.offset) }
    if all_mounts_work(scene.solve_all(moved)) { return :placed(moved) }
  }

  // The search can run out of tries before it comes to the clamps' own positions.
  if all_mounts_work(scene.solve_all(plan)) { return :placed(copy plan) }
  if stranded is some(screen) { :stranded(screen) } else { :crowded }
}

// The positions from which the arm reaches every place without hitting the wall or any screen.
// A fitted clamp has only its own to offer.
fn candidates(plan: Plan, screen: Size) -> List<Candidate> {
  count = plan.arrangements.size
  obstacles = List.filled_by(count, index => other_footprints(plan, index, screen))
  mount = plan.screens[screen]
  marks: List<Clamp> = if mount.is_fitted { [mount.clamp] } else { plan.desk.marks() }
  marks.filter_map(clamp => {
    if not plan.desk.has_room_for_jaw(clamp.edge) { return none }
    rigs = List.filled_by(count, index => clear_rigs(plan, index, screen, clamp, obstacles[index]))
    if rigs.any(it => it.is_empty()) {
      none
    } else {
      Candidate { screen, clamp, rigs: Frozen.of(rigs) }
    }
  })
}

fn other_footprints(plan: Plan, arrangement: Size, screen: Size) -> List<Shape> {
  var footprints = List<Shape>()
  for other, place in plan.arrangements[arrangement].places {
    if other != screen {
      footprints.push(rig.wanted_footprint(plan.screens[other].panel, place))
    }
  }

  footprints
}

fn clear_rigs(
  plan: Plan,
  arrangement: Size,
  screen: Size,
  clamp: Clamp,
  obstacles: [Shape],
) -> List<Rig> {
  Screen { panel, arm, .. } = plan.screens[screen]
  rigs = rig.in_place(panel, arm, plan.desk.post(clamp), plan.place(arrangement, screen))
  rigs.filter(it => {
    mounts_are_clear(clash.alone(plan.desk, screen, it))
      and obstacles.all(obstacle => it.mount_contact(obstacle) is none)
  })
}

// Chooses the next screen's clamp, strikes out the later options that it rules out, and goes on.
fn search(
  desk: Desk,
  chosen: List<Candidate>,
  options: [List<Candidate>],
  edit budget: Int,
) -> List<Candidate>? {
  next = options.first() else return chosen
  for candidate in best_first(next) {
    if budget <= 0 { break }
    so_far = (copy chosen) + [candidate]
    later = options[1..].map(them => them.filter(it => go_together(desk, (copy so_far) + [it])))
    budget -= options[1..].sum(them => them.size)
    if later.any(them => them.is_empty()) { continue }
    if search(desk, so_far, later, edit budget) is some(found) { return found }
  }

  none
}

fn go_together(desk: Desk, chosen: [Candidate]) -> Bool {
  chosen[0].rigs.size.all_below(arrangement => {
    mounts_are_clear(scene.untangle(desk, chosen.map(it => it.rigs[arrangement])).clashes)
  })
}

// The back edge comes first, and then the positions that leave most room for error.
fn best_first(options: [Candidate]) -> List<Candidate> {
  marks = Set.of(options.map(it => (it.clamp.edge, Int(it.clamp.offset))))
  options.sorted_by(it => (it.clamp.edge != :back, -leeway(it.clamp, marks)))
}

// How far a clamp can slide both ways without leaving these marks.
fn leeway(clamp: Clamp, marks: Set<(Edge, Int)>) -> Int {
  var slide = 0
  while marks.has((clamp.edge, clamp.offset - slide))
      and marks.has((clamp.edge, clamp.offset + slide)) {
    slide += mark_spacing
  }

  slide - mark_spacing
}
