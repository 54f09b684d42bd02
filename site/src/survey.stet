// Tries one screen's clamp at every mark on the desk's edges, with the other clamps where they are.
import ./clash { mounts_are_clear }
import ./clearance { jaw_clears_wall }
import ./desk { Clamp, Desk, Edge, mark_spacing }
import ./plan { Plan, Screen }
import ./reach { can_reach }
import ./rig { Rig }
import ./scene

part proofs/survey

// A clamp is `blocked` where its arm reaches, but clashes with something or makes a neighbor clash,
// or where its jaw has no room.
pub type Verdict = works | blocked | out_of_reach

table worse(one: Verdict, other: Verdict) -> Verdict {
  :works             | :works             => :works
  :works or :blocked | :works or :blocked => :blocked
  _                  | _                  => :out_of_reach
}

data Trial { clamp: Clamp, verdict: Verdict }

// A run of marks that have the same verdict, from its first to its last.
pub data Stretch { edge: Edge, from: Int, to: Int, verdict: Verdict }

pub fn Stretch.has(self, clamp: Clamp) -> Bool {
  clamp.edge == @edge
    and @from <= clamp.offset <= @to
    and (clamp.offset - @from) % mark_spacing == 0
}

pub fn Stretch.middle(self) -> Int { (@from + @to) / 2 }

pub fn Stretch.describe(self) -> Text {
  if @from == @to { "{@edge.label} {@from} mm" } else { "{@edge.label} {@from}–{@to} mm" }
}

// `overall` gives each mark its worst verdict in any arrangement.
pub data Survey { overall: List<Stretch>, by_arrangement: List<List<Stretch>> }

pub fn Survey.recommended(self) -> List<Stretch> { @overall.filter(it => it.verdict == :works) }

// Whether some mark reaches in every arrangement, even if it doesn't work.
pub fn Survey.has_mark_in_reach(self) -> Bool { @overall.any(it => it.verdict != :out_of_reach) }

spec fn Survey.recommends(self, clamp: Clamp) -> Bool {
  any stretch in @recommended() { stretch.has(clamp) }
}

pub fn Survey.new(plan: Plan, screen: Size) -> Survey {
  require screen < plan.screens.size

  // A recommended clamp position reaches that screen in every saved arrangement.
  claim every stretch in result.recommended() {
    every clamp: Clamp {
      if stretch.has(clamp) {
        reaches_in_first(plan.arrangements.size, plan, screen, clamp)
      }
    }
  }

  // It's on the desk, and from there the arm clears the wall and its neighbors in all of them.
  claim every clamp: Clamp {
    if result.recommends(clamp) {
      plan.desk.takes(clamp) and serves_in_first(plan.arrangements.size, plan, screen, clamp)
    }
  }

  // It has room for its jaw.
  claim every clamp: Clamp {
    if result.recommends(clamp) { jaw_clears_wall(clamp, plan.desk) }
  }

  // A mark is only left out for a fault that this arm or its clamp has there, or causes.
  claim every clamp: Clamp {
    if plan.desk.takes(clamp) and not result.recommends(clamp) {
      is_faulted_in_first(plan.arrangements.size, plan, screen, clamp)
    }
  }

  marks = plan.desk.marks()
  var overall = marks.map(clamp => Trial { clamp, verdict: :works })
  var by_arrangement = List<List<Stretch>>()
  for arrangement in 0..plan.arrangements.size {
    invariant overall.size == marks.size
    invariant every i in 0..marks.size {
      overall[i].clamp == marks[i] and sums_up_first(arrangement, plan, screen, overall[i])
    }

    trials = try_marks(plan, screen, arrangement, marks)
    overall = List.filled_by(marks.size, i => {
      Trial { clamp: marks[i], verdict: worse(overall[i].verdict, trials[i].verdict) }
    })

    by_arrangement.push(stretches(trials))
  }

  survey = Survey { overall: stretches(overall), by_arrangement }
  proof recommends_what_works(survey, overall)
  survey
}

spec fn sums_up_first(count: Size, plan: Plan, screen: Size, trial: Trial) -> Bool {
  if trial.verdict == :works {
    reaches_in_first(count, plan, screen, trial.clamp)
      and serves_in_first(count, plan, screen, trial.clamp)
      and (count == 0 or jaw_clears_wall(trial.clamp, plan.desk))
  } else {
    is_faulted_in_first(count, plan, screen, trial.clamp)
  }
}

spec fn reaches_in(arrangement: Int, plan: Plan, screen: Int, clamp: Clamp) -> Bool {
  place = plan.arrangements[arrangement].places[screen]
  can_reach(plan.screens[screen].arm, plan.desk.post(clamp), place)
}

spec fn reaches_in_first(count: Int, plan: Plan, screen: Int, clamp: Clamp) -> Bool {
  every arrangement in 0..count { reaches_in(arrangement, plan, screen, clamp) }
}

// This is about the very scene that the page would show once the clamp was dragged there.
spec fn serves_in(arrangement: Size, plan: Plan, screen: Size, clamp: Clamp) -> Bool {
  opaque

  if plan.with_clamp(screen, clamp) returns moved {
    if scene.solve(moved, arrangement) returns shown {
      shown.mount_works(screen) and shown.serves(moved, arrangement, screen)
    }
  }
}

spec fn serves_in_first(count: Size, plan: Plan, screen: Size, clamp: Clamp) -> Bool {
  every arrangement in 0..count { serves_in(arrangement, plan, screen, clamp) }
}

// Another arm's clash only counts if the desk would have fewer clashes without this arm.
spec fn is_faulted_in(arrangement: Size, plan: Plan, screen: Size, clamp: Clamp) -> Bool {
  opaque

  if plan.with_clamp(screen, clamp) returns moved {
    if scene.solve(moved, arrangement) returns shown {
      not jaw_clears_wall(clamp, plan.desk)
        or not shown.mount_works(screen)
        or scene.could_have_fewer(
          moved.desk,
          scene.all_choices(moved, arrangement),
          screen,
          shown.clashes.size,
        )
    }
  }
}

spec fn is_faulted_in_first(count: Size, plan: Plan, screen: Size, clamp: Clamp) -> Bool {
  any arrangement in 0..count { is_faulted_in(arrangement, plan, screen, clamp) }
}

spec fn is_borne_out(
  arrangement: Size,
  plan: Plan,
  screen: Size,
  clamp: Clamp,
  works: Bool,
) -> Bool {
  if works {
    serves_in(arrangement, plan, screen, clamp) and jaw_clears_wall(clamp, plan.desk)
  } else {
    is_faulted_in(arrangement, plan, screen, clamp)
  }
}

fn try_marks(plan: Plan, screen: Size, arrangement: Size, marks: [Clamp]) -> List<Trial> {
  require screen < plan.screens.size, arrangement < plan.arrangements.size
  proved require every mark in marks { plan.desk.takes(mark) }
  claim result.size == marks.size
  claim every i in 0..marks.size {
    result[i].clamp == marks[i]
      and (result[i].verdict == :out_of_reach or reaches_in(arrangement, plan, screen, marks[i]))
      and is_borne_out(arrangement, plan, screen, marks[i], result[i].verdict == :works)
  }

  var choices = scene.all_choices(plan, arrangement), trials = List<Trial>()
  for clamp in marks {
    trials.push(Trial { clamp, verdict: judge(plan, screen, arrangement, clamp, edit choices) })
  }

  trials
}

// The other screens' choices don't depend on this clamp, so they're only worked out once.
spec fn has_neighbors(choices: [List<Rig>], plan: Plan, screen: Size, arrangement: Size) -> Bool {
  require arrangement < plan.arrangements.size

  places = plan.arrangements[arrangement].places
  choices.size == plan.screens.size and every other in 0..choices.size {
    other == screen
      or identical(choices[other], rig.choices(plan.desk, plan.screens[other], places[other]))
  }
}

fn judge(
  plan: Plan,
  screen: Size,
  arrangement: Size,
  clamp: Clamp,
  edit choices: List<List<Rig>>,
) -> Verdict {
  require screen < plan.screens.size, arrangement < plan.arrangements.size
  proved require plan.desk.takes(clamp) and has_neighbors(choices, plan, screen, arrangement)
  claim has_neighbors(choices, plan, screen, arrangement)
  claim result == :out_of_reach or reaches_in(arrangement, plan, screen, clamp)
  claim is_borne_out(arrangement, plan, screen, clamp, result == :works)

  Screen { panel, arm, .. } = plan.screens[screen]
  choices[screen] = rig.in_place(panel, arm, plan.desk.post(clamp), plan.place(arrangement, screen))
  proof trial_matches_scene(plan, screen, arrangement, clamp, choices)
  if choices[screen].is_empty() { return :out_of_reach }
  if not plan.desk.has_room_for_jaw(clamp.edge) { return :blocked }

  clashes = scene.untangle(plan.desk, choices).clashes
  if mounts_are_clear(clashes) { return :works }
  if clashes.any(it => it.involves_mount(screen)) { return :blocked }

  // This arm may only be clear because a neighbor's elbow has swung away into something else.
  if scene.has_fewer_without(plan.desk, choices, screen, clashes.size) { :blocked } else { :works }
}

fn stretches(trials: [Trial]) -> List<Stretch> {
  claim every stretch in result { was_tried(stretch, trials) }
  claim every trial in trials { is_shown(trial, result) }

  var found = List<Stretch>()
  for done, trial in trials {
    invariant every earlier in trials[..done] { is_shown(earlier, found) }
    invariant every stretch in found { stretch.from <= stretch.to }
    invariant every stretch in found {
      was_tried(stretch, trials) and (stretch.to - stretch.from) % mark_spacing == 0
    }

    Clamp { edge, offset } = trial.clamp
    if found.last() is some(last) and last.runs_into(trial) {
      found[found.size - 1].to = offset
    } else {
      found.push(Stretch { edge, from: offset, to: offset, verdict: trial.verdict })
    }
  }

  found
}

fn Stretch.runs_into(self, next: Trial) -> Bool {
  next.verdict == @verdict and next.clamp.edge == @edge and next.clamp.offset == @to + mark_spacing
}

// Each of the stretch's marks has a trial with the stretch's verdict.
spec fn was_tried(stretch: Stretch, trials: [Trial]) -> Bool {
  every clamp: Clamp {
    if stretch.has(clamp) { trials.has(Trial { clamp, verdict: stretch.verdict }) }
  }
}

spec fn is_shown(trial: Trial, found: [Stretch]) -> Bool {
  any stretch in found {
    stretch.has(trial.clamp) and stretch.verdict == trial.verdict
  }
}
