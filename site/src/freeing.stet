// The second search, for clamp positions that leave no switch blocked. It only proposes them, and
// `place_clamps` grades what it finds.
part of placer

// Work is counted in looks at a moving screen, so a desk always gets the same answer. This many
// take about three seconds on most desks, and longer with very long arms.
const work_budget = 2_500_000

// The early passes try marks that are far apart, so as to cover the whole desk. A pass that prunes
// drops any clamps that would be blocked even with the other arms gone. The last one doesn't, since
// another arm might flip an elbow and free them. Each ends when a share of the budget has been
// used.
table Pass | spacing: Int | prunes: Bool | ends_at_percent: Int {
  coarse   | 80           | true         | 40
  medium   | 30           | true         | 70
  fine     | 10           | true         | 100
  thorough | 10           | false        | 100
}

// `known` has the sets of clamps that have been tried, in this pass or an earlier one.
data Freeing {
  plan: Plan,
  to_join: List<Size>,
  budget: Int,
  pass: Pass = :coarse,
  known: Map<List<(Size, Clamp)>, Bool> = Map(),
  work: Int = 0,
}

// The plan's clamps have to serve every arrangement already. Any others that do leave the same
// arrangements out of the switches, which are those where a screen hits the wall or another screen.
fn free_switches(
  plan: Plan,
  options: [List<Candidate>],
  budget: Int = work_budget,
) -> List<Candidate>? {
  scenes = scene.solve_all(plan).scenes
  to_join = List.filled_by(scenes.size, it => Size(it)).filter(it => scenes[it].is_clear_at_rest())
  ranked = options.map(them => best_first(them))
  var freeing = Freeing { plan, to_join, budget }
  for pass in Pass.all {
    freeing.pass = pass
    if freeing.complete([], ranked.map(them => pass.marks_among(them))) is some(chosen) {
      return chosen
    }
  }

  none
}

// The best is always kept, so that a fitted clamp or a short stretch isn't left with none.
fn Pass.marks_among(self, ranked: [Candidate]) -> List<Candidate> {
  ranked.filter(it => it.clamp == ranked[0].clamp or it.clamp.offset % @spacing == 0)
}

fn Freeing.has_work_left(self) -> Bool { @work < @budget * @pass.ends_at_percent / 100 }

// Chooses the next screen's clamp, and goes on. Trying a set of clamps costs too much here to
// strike out all the later options that it rules out, as the first search does.
fn Freeing.complete(
  edit self,
  chosen: List<Candidate>,
  options: [List<Candidate>],
) -> List<Candidate>? {
  next = options.first() else return if @works(chosen) { chosen } else { none }
  for candidate in next {
    if not @has_work_left() { break }
    so_far = (copy chosen) + [candidate]
    if @pass.prunes and not @is_promising(so_far, options[1..]) { continue }
    if @complete(so_far, options[1..]) is some(found) { return found }
  }

  none
}

// The small sets come first, since they're cheaper to try, and come up again.
fn Freeing.is_promising(edit self, chosen: [Candidate], later: [List<Candidate>]) -> Bool {
  newest = chosen.size - 1
  @suits_each(chosen[..newest], chosen[newest])
    and @works(chosen)
    and later.all(them => them.any(it => @has_work_left() and @suits_each(chosen, it)))
}

fn Freeing.suits_each(edit self, chosen: [Candidate], next: Candidate) -> Bool {
  @works([next]) and chosen.all(it => @works([it, next]))
}

// Whether these arms, with no others on the desk, are clear at rest and leave no switch blocked.
fn Freeing.works(edit self, chosen: [Candidate]) -> Bool {
  @work += chosen.size
  key = chosen.map(it => (it.screen, it.clamp))
  if @known.get(key) is some(answer) { return answer }

  works = @posed(chosen) is some(rigs) and @joins_all(chosen, rigs)
  @known[key] = works
  works
}

// Their rigs in each arrangement, unless they clash in one.
fn Freeing.posed(edit self, chosen: [Candidate]) -> List<List<Rig>>? {
  var rigs = List<List<Rig>>()
  for arrangement in 0..@plan.arrangements.size {
    @work += chosen.size * chosen.size
    picks = try clear_picks(@plan.desk, chosen, arrangement)
    rigs.push(List.filled_by(chosen.size, it => chosen[it].rigs[arrangement][picks[it]]))
  }

  rigs
}

// It spreads out from one arrangement, and so seldom has to try every pair.
fn Freeing.joins_all(edit self, chosen: [Candidate], rigs: [List<Rig>]) -> Bool {
  var waiting = copy @to_join, reached = List<Size>()
  reached.push(waiting.pop() else return true)
  while reached.pop() is some(here) {
    for there in copy waiting {
      (from, to) = (min(here, there), max(here, there))
      moves = List.filled_by(chosen.size, it => {
        Move(@plan, chosen[it].screen, from, rigs[from][it], to, rigs[to][it])
      })

      crossing = Crossing(@plan.desk, moves)
      @work += crossing.looks()
      if crossing.best_order().first_hit is not none { continue }
      waiting.retain(it => it != there)
      reached.push(there)
    }
  }

  waiting.is_empty()
}
