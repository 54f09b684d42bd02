// Searches for clamp positions that leave no switch blocked. It only proposes them, and
// `place_clamps` checks what it finds.
part of placer

// Work is counted in looks at a moving screen, and this many take about three seconds.
const work_budget = 2_500_000

// The early passes try marks that are far apart, so as to cover the whole desk. A pass that prunes
// drops any clamps that would be blocked even with the other arms gone. The last one doesn't, since
// another arm might flip an elbow and free them. Each ends when a share of the budget has been
// used.
table Pass | spacing: Int | prunes: Bool | ends_at_percent: Int {
  coarse   | 80           | true         | 40
  medium   | 30           | true         | 70
  fine     | 10           | true         | 100
  thorough | 10           | false        | 100
}

// `checked` has the arrangements to join, and `known` has the sets of clamps that have been tried.
data Freeing {
  plan: Plan,
  checked: List<Size>,
  known: Map<List<(Size, Clamp)>, Bool> = Map(),
  work: Int = 0,
}

// The plan's clamps have to serve every arrangement already. Any others that do leave the same
// arrangements unchecked, which are those where a screen hits the wall or another screen.
fn free_clamps(plan: Plan, budget: Int = work_budget) -> List<Clamp>? {
  scenes = scene.solve_all(plan).scenes
  checked =
    List.filled_by(scenes.size, it => Size(it)).filter(it => switches.is_checked(scenes[it]))
  options = List.filled_by(plan.screens.size, screen => best_first(candidates(plan, screen)))
  var freeing = Freeing { plan, checked }
  for pass in Pass.all {
    spaced = options.map(them => {
      them.filter(it => it.clamp == them[0].clamp or it.clamp.offset % pass.spacing == 0)
    })

    limit = budget * pass.ends_at_percent / 100
    if freeing.complete([], spaced, pass.prunes, limit) is some(chosen) {
      return chosen.map(it => it.clamp)
    }
  }

  none
}

fn Freeing.complete(
  edit self,
  chosen: List<Candidate>,
  options: [List<Candidate>],
  prunes: Bool,
  limit: Int,
) -> List<Candidate>? {
  next = options.first() else return if @works(chosen) { chosen } else { none }
  for candidate in next {
    if @work >= limit { break }
    so_far = (copy chosen) + [candidate]
    if prunes and not @is_promising(so_far, options[1..], limit) { continue }
    if @complete(so_far, options[1..], prunes, limit) is some(found) { return found }
  }

  none
}

// The small sets come first, since they're cheaper to try, and come up again.
fn Freeing.is_promising(
  edit self,
  chosen: [Candidate],
  later: [List<Candidate>],
  limit: Int,
) -> Bool {
  newest = chosen.size - 1
  @suits_each(chosen[..newest], chosen[newest])
    and @works(chosen)
    and later.all(them => them.any(it => @work < limit and @suits_each(chosen, it)))
}

fn Freeing.suits_each(edit self, chosen: [Candidate], next: Candidate) -> Bool {
  @works([next]) and chosen.all(it => @works([it, next]))
}

// Whether these arms, with no others on the desk, are clear at rest and leave no switch blocked.
fn Freeing.works(edit self, chosen: [Candidate]) -> Bool {
  @work += chosen.size
  key = chosen.map(it => (it.screen, it.clamp))
  if @known.get(key) is some(answer) { return answer }

  works = @posed(chosen) is some(rigs) and @joins_all(chosen, rigs)
  @known[key] = works
  works
}

// Their rigs in each arrangement, unless they clash in one.
fn Freeing.posed(edit self, chosen: [Candidate]) -> List<List<Rig>>? {
  var rigs = List<List<Rig>>()
  for arrangement in 0..@plan.arrangements.size {
    @work += chosen.size * chosen.size
    choices = chosen.map(it => it.rigs[arrangement])
    best = scene.untangle(@plan.desk, choices)
    if not mounts_are_clear(best.clashes) { return none }
    rigs.push(List.filled_by(chosen.size, it => choices[it][best.picks[it]]))
  }

  rigs
}

// It spreads out from one arrangement, and so seldom has to try every pair.
fn Freeing.joins_all(edit self, chosen: [Candidate], rigs: [List<Rig>]) -> Bool {
  var waiting = copy @checked, reached = List<Size>()
  reached.push(waiting.pop() else return true)
  while reached.pop() is some(here) {
    for there in copy waiting {
      (from, to) = (min(here, there), max(here, there))
      moves = List.filled_by(chosen.size, it => {
        Move(@plan, chosen[it].screen, from, rigs[from][it], to, rigs[to][it])
      })

      crossing = Crossing(@plan.desk, moves)
      @work += crossing.looks()
      if crossing.best_order().first_hit is not none { continue }
      waiting.retain(it => it != there)
      reached.push(there)
    }
  }

  waiting.is_empty()
}
