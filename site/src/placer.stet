// Place the clamps, which looks for positions for all the clamps at once. A survey can't do that,
// since it moves one clamp and takes the others as they are. The first search, here, goes by the
// arrangements at rest. The second, in freeing.stet, looks at the switches too.
import ./candidates { Candidate, best_first, clear_picks, with_clamps }
import ./clearance
import ./desk { Clamp, Desk }
import ./grades { Grade, all_mounts_work, grade }
import ./move { Move }
import ./order { Crossing }
import ./plan { Plan }
import ./rig { Rig }
import ./scene

part freeing

// A screen is `stranded` if no position that its clamp may take would serve it, even with the other
// arms gone. The desk is `crowded` if each screen has positions, but none were found that go
// together.
pub type Outcome = placed(Plan) | stranded(screen: Size) | crowded

// The first search gives up after testing this many sets of clamps. That makes it end, but not
// always soon: both searches hold up the page, and four very long arms can freeze it for seconds.
const search_budget = 40_000

pub fn place_clamps(plan: Plan) -> Outcome {
  // It moves the clamps, and leaves all else as the technician entered it.
  claim if result is :placed(placed) { placed.differs_only_in_clamps(plan) }

  // A clamp that's already fitted stays where it is.
  claim if result is :placed(placed) { placed.keeps_fitted_clamps_of(plan) }

  // From there, each arm holds its screen in every arrangement and runs into nothing.
  claim if result is :placed(placed) {
    solved = scene.solve_all(placed)
    all_mounts_work(solved) and solved.serves_every_screen()
  }

  // Each clamp has room for its jaw.
  claim if result is :placed(placed) { clearance.jaws_clear_wall(placed) }

  // It never gives up on a desk whose clamps work where they are.
  claim if all_mounts_work(scene.solve_all(plan)) { result is :placed(_) }
  claim if result is :stranded(screen) { screen < plan.screens.size }

  // It never gives a problem to a desk that had none.
  claim if grade(plan) == :no_problems {
    result is :placed(placed) and grade(placed) == :no_problems
  }

  // Its first choice only gives way to one that leaves no switch blocked.
  claim if first_choice(plan, candidates.for_each_screen(plan)) is :placed(first) {
    result is :placed(placed) and (identical(placed, first) or grade(placed).meets(:none_blocked))
  }

  // Positions will do if they block no switch, and are no worse than those that the clamps have.
  as_it_stands = grade(plan)
  wanted: Grade = if as_it_stands == :no_problems { :no_problems } else { :none_blocked }
  options = candidates.for_each_screen(plan)

  // The first choice leaves the most room for error, so it's taken whenever it will do. If nothing
  // works at rest, there are no switches to free.
  outcome = first_choice(plan, options)
  :placed(first) = outcome else return outcome
  if grade(first).meets(wanted) { return outcome }

  // The clamps' own positions come next, since they need no search.
  if as_it_stands.meets(wanted) { return :placed(copy plan) }

  // The second search can take seconds, so it's the last thing to try.
  if free_switches(first, options) is some(chosen) {
    moved = with_clamps(plan, chosen)
    if grade(moved).meets(wanted) { return :placed(moved) }
  }

  // A switch stays blocked, but the first choice at least serves every arrangement.
  outcome
}

// The best positions for the arrangements at rest.
fn first_choice(plan: Plan, options: [List<Candidate>]) -> Outcome {
  proved require options.size == plan.screens.size
  claim match result {
    :placed(placed) => placed.differs_only_in_clamps(plan)
      and placed.keeps_fitted_clamps_of(plan)
      and all_mounts_work(scene.solve_all(placed))
    :stranded(screen) => screen < plan.screens.size and not all_mounts_work(scene.solve_all(plan))
    :crowded => not all_mounts_work(scene.solve_all(plan))
  }

  stranded = options.find_where(it => it.is_empty())

  // The fitted clamps go first, so that the others' room for error is measured round them.
  in_turn = options.sorted_by(them => not them.any(it => plan.screens[it.screen].is_fitted))
  var budget = search_budget
  if stranded is none and search(plan.desk, [], in_turn, edit budget) is some(chosen) {
    moved = with_clamps(plan, chosen)
    if all_mounts_work(scene.solve_all(moved)) { return :placed(moved) }
  }

  // The search can run out of tries before it comes to the clamps' own positions.
  if all_mounts_work(scene.solve_all(plan)) { return :placed(copy plan) }
  if stranded is some(screen) { :stranded(screen) } else { :crowded }
}

// Chooses the next screen's clamp, strikes out the later options that it rules out, and goes on.
fn search(
  desk: Desk,
  chosen: List<Candidate>,
  options: [List<Candidate>],
  edit budget: Int,
) -> List<Candidate>? {
  next = options.first() else return chosen
  for candidate in best_first(next) {
    if budget <= 0 { break }
    so_far = (copy chosen) + [candidate]
    later = options[1..].map(them => them.filter(it => go_together(desk, (copy so_far) + [it])))
    budget -= options[1..].sum(them => them.size)
    if later.any(them => them.is_empty()) { continue }
    if search(desk, so_far, later, edit budget) is some(found) { return found }
  }

  none
}

fn go_together(desk: Desk, chosen: [Candidate]) -> Bool {
  chosen[0].rigs.size.all_below(arrangement => clear_picks(desk, chosen, arrangement) is not none)
}
