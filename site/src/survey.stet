// Tries one screen's clamp at every mark on the desk's edges, with the other clamps where they are.
import ./desk { Clamp, Desk, Edge, mark_spacing }
import ./plan { Plan }
import ./reach { can_reach }
import ./rig { Rig }
import ./scene

// A clamp is `blocked` where its arm reaches but clashes with something.
pub type Verdict = works | blocked | out_of_reach

table worse(one: Verdict, other: Verdict) -> Verdict {
  :works             | :works             => :works
  :works or :blocked | :works or :blocked => :blocked
  _                  | _                  => :out_of_reach
}

data Trial { clamp: Clamp, verdict: Verdict }

// A run of marks that have the same verdict, from its first to its last.
pub data Stretch { edge: Edge, from: Int, to: Int, verdict: Verdict }

pub fn Stretch.has(self, clamp: Clamp) -> Bool {
  clamp.edge == @edge
    and @from <= clamp.offset <= @to
    and (clamp.offset - @from) % mark_spacing == 0
}

pub fn Stretch.middle(self) -> Int { (@from + @to) / 2 }

pub fn Stretch.describe(self) -> Text {
  if @from == @to { "{@edge.label} {@from} mm" } else { "{@edge.label} {@from}–{@to} mm" }
}

// `overall` gives each mark its worst verdict in any arrangement.
pub data Survey { overall: List<Stretch>, by_arrangement: List<List<Stretch>> }

pub fn Survey.recommended(self) -> List<Stretch> { @overall.filter(it => it.verdict == :works) }

pub fn Survey.new(plan: Plan, screen: Size) -> Survey {
  require screen < plan.screens.size

  // A recommended clamp position reaches that screen in every saved arrangement.
  claim every stretch in result.recommended() {
    every clamp: Clamp {
      if stretch.has(clamp) {
        reaches_in_first(plan.arrangements.size, plan, screen, clamp)
      }
    }
  }

  marks = plan.desk.marks()
  var overall = marks.map(clamp => Trial { clamp, verdict: :works })
  var by_arrangement = List<List<Stretch>>()
  for arrangement in 0..plan.arrangements.size {
    invariant overall.size == marks.size
    invariant every i in 0..marks.size {
      overall[i].clamp == marks[i]
        and (overall[i].verdict != :works or reaches_in_first(arrangement, plan, screen, marks[i]))
    }

    trials = try_marks(plan, screen, arrangement, marks)
    overall = List.filled_by(marks.size, i => {
      Trial { clamp: marks[i], verdict: worse(overall[i].verdict, trials[i].verdict) }
    })

    by_arrangement.push(stretches(trials))
  }

  Survey { overall: stretches(overall), by_arrangement }
}

spec fn reaches_in(arrangement: Int, plan: Plan, screen: Int, clamp: Clamp) -> Bool {
  place = plan.arrangements[arrangement].places[screen]
  can_reach(plan.screens[screen].arm, plan.desk.post(clamp), place)
}

spec fn reaches_in_first(count: Int, plan: Plan, screen: Int, clamp: Clamp) -> Bool {
  every arrangement in 0..count { reaches_in(arrangement, plan, screen, clamp) }
}

fn try_marks(plan: Plan, screen: Size, arrangement: Size, marks: [Clamp]) -> List<Trial> {
  require screen < plan.screens.size, arrangement < plan.arrangements.size
  claim result.size == marks.size
  claim every i in 0..marks.size {
    result[i].clamp == marks[i]
      and (result[i].verdict == :out_of_reach or reaches_in(arrangement, plan, screen, marks[i]))
  }

  place = plan.place(arrangement, screen)
  var choices = scene.all_choices(plan, arrangement), trials = List<Trial>()
  for clamp in marks {
    choices[screen] = rig.in_place(plan.screens[screen], plan.desk.post(clamp), place)
    trials.push(Trial { clamp, verdict: judge(plan.desk, choices, screen) })
  }

  trials
}

// This solves the scene just as the page would with the clamp there, so the two always agree.
fn judge(desk: Desk, choices: [List<Rig>], screen: Size) -> Verdict {
  if choices[screen].is_empty() { return :out_of_reach }
  clashes = scene.untangle(desk, choices).clashes
  if clashes.any(clash => clash.involves_mount(screen)) { :blocked } else { :works }
}

fn stretches(trials: [Trial]) -> List<Stretch> {
  claim every stretch in result { was_tried(stretch, trials) }

  var found = List<Stretch>()
  for trial in trials {
    invariant every stretch in found {
      was_tried(stretch, trials) and (stretch.to - stretch.from) % mark_spacing == 0
    }

    Clamp { edge, offset } = trial.clamp
    if found.last() is some(last) and last.runs_into(trial) {
      found[found.size - 1].to = offset
    } else {
      found.push(Stretch { edge, from: offset, to: offset, verdict: trial.verdict })
    }
  }

  found
}

fn Stretch.runs_into(self, next: Trial) -> Bool {
  next.verdict == @verdict and next.clamp.edge == @edge and next.clamp.offset == @to + mark_spacing
}

// Each of the stretch's marks has a trial with the stretch's verdict.
spec fn was_tried(stretch: Stretch, trials: [Trial]) -> Bool {
  every clamp: Clamp {
    if stretch.has(clamp) { trials.has(Trial { clamp, verdict: stretch.verdict }) }
  }
}
