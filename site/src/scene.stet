// A scene is an arrangement with all its arms solved together.
import ./clash { Clash }
import ./desk { Desk }
import ./plan { Plan }
import ./reach { holds }
import ./rig { Rig, is_mount_of }

pub data Scene { rigs: List<Rig>, clashes: List<Clash> }

pub fn solve(plan: Plan, arrangement: Size) -> Scene {
  // Each screen has exactly one mount, which is its own arm on its own clamp.
  claim result.rigs.size == plan.screens.size
  claim every screen in 0..plan.screens.size {
    is_mount_of(result.rigs[screen].linkage, plan.desk, plan.screens[screen])
  }

  // A screen that's said to be in its place really is.
  claim every screen in 0..plan.screens.size {
    solved = result.rigs[screen]
    if solved.is_in_place { holds(solved.linkage, plan.place(arrangement, screen)) }
  }

  choices = all_choices(plan, arrangement)
  best = untangle(plan.desk, choices)
  rigs = List.filled_by(choices.size, screen => choices[screen][best.picks[screen]])
  Scene { rigs, clashes: best.clashes }
}

pub fn solve_all(plan: Plan) -> List<Scene> {
  List.filled_by(plan.arrangements.size, arrangement => solve(plan, arrangement))
}

// For each screen, the rigs that could hold it in this arrangement.
pub fn all_choices(plan: Plan, arrangement: Size) -> List<List<Rig>> {
  places = plan.arrangements[arrangement].places
  List.filled_by(
    places.size,
    screen => rig.choices(plan.desk, plan.screens[screen], places[screen]),
  )
}

// Which of its choices each screen takes, and the clashes that come of that.
pub data Combination { picks: List<Size> = [], clashes: List<Clash> = [] }

// Finds the combination with the fewest clashes, so that an elbow swings to its other side to miss
// the wall or to make way for a neighbor.
pub fn untangle(desk: Desk, choices: [List<Rig>]) -> Combination {
  var best: Combination? = none
  complete(desk, choices, Combination {}, edit best)
  best else panic("every screen has a choice")
}

fn complete(desk: Desk, choices: [List<Rig>], so_far: Combination, edit best: Combination?) {
  if best is some(found) and found.clashes.size <= so_far.clashes.size { return }
  screen = so_far.picks.size
  if screen == choices.size {
    best = so_far
    return
  }

  for pick, choice in choices[screen] {
    var clashes = so_far.clashes + clash.alone(desk, screen, choice)
    for earlier, its_pick in so_far.picks {
      clashes.append(clash.between(earlier, choices[earlier][its_pick], screen, choice))
    }

    complete(desk, choices, Combination { picks: (copy so_far.picks) + [pick], clashes }, edit best)
  }
}
