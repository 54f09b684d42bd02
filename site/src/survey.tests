import random
import ./arm { Arm }
import ./clash { Parts }
import ./fixtures { at, plan_with, test_arm }
import ./model { TooClose }
import ./problems
import ./random_desks

fn works(found: [Stretch]) -> List<Text> {
  found.filter(it => it.verdict == :works).map(it => "{it.edge.name} {it.from}-{it.to}")
}

// The links span 600 mm. So a wrist that's 360 mm ahead of the posts can be reached from 480 mm to
// either side, and one that's 480 mm ahead from 360 mm.
test "a clamp is recommended only where it serves every arrangement" {
  var plan = plan_with([at(800, 510)])
  plan.copy_arrangement(0)
  plan.set_place(1, 0, at(1200, 630))
  survey = Survey(plan, 0)
  expect survey.by_arrangement.map(it => works(it)) == [["back 320-1280"], ["back 840-1560"]]
  expect works(survey.recommended()) == ["back 840-1280"]

  plan.set_place(1, 0, at(1650, 630))
  expect Survey(plan, 0).recommended().is_empty()
}

test "a stretch ends at a corner, and the side edge has its own" {
  found = Survey(plan_with([at(300, 510)]), 0).recommended()
  expect found.map(it => (it.edge, it.from)) == [(:left, 50), (:back, 50)]
}

test "the marks near another clamp are blocked" {
  survey = Survey(plan_with([at(800, 510), at(1220, 750)]), 0)
  beside = survey.overall.first_where(it => it.has(Clamp { edge: :back, offset: 1130 }))
  expect beside == Stretch { edge: :back, from: 1130, to: 1280, verdict: :blocked }
}

test "ticking a clamp as already fitted changes no band or strip" {
  plan = plan_with([at(800, 510), at(1220, 750)])
  var ticked = copy plan
  ticked.set_fitted(each(Size(0), 1), true)
  expect Survey(ticked, 0) == Survey(plan, 0)
}

test "a neighbor's jaw takes nothing from a band" {
  survey = Survey(plan_with([at(300, 510), at(1500, 510)], wall_gap: 19), 0)
  alone = Survey(plan_with([at(300, 510)], wall_gap: 19), 0)
  expect survey.recommended().map(it => it.edge) == [:left]
  expect survey.recommended() == alone.recommended()
}

test "the survey and the scene agree on a place that a swing limit leaves barely in reach" {
  var plan = plan_with([at(300, 150), at(300, 150)], wall_gap: 60)
  plan.set_arm(0, Arm { ..test_arm, swing_limit: 97 })
  check_verdicts(plan)
}

test "the survey and the scene agree where the neighbor's elbow makes way into something" {
  var plan = plan_with([at(300, 300), at(1001, 151)], wall_gap: 60)
  plan.set_arm(0, Arm { ..test_arm, swing_limit: 60 })
  check_verdicts(plan)
}

type Across = Int where 300 <= it <= 1200
type Forward = Int where 150 <= it <= 700
type Limit = Int where 60 <= it <= 180

test "each verdict is what comes of really moving the clamp there" (
  spots: [(Across, Forward); 3],
  swing_limit: Limit,
) {
  var plan = plan_with(spots[..2].map(((x, y)) => at(x, y)), wall_gap: 60)
  plan.set_arm(0, Arm { ..test_arm, swing_limit })
  plan.copy_arrangement(0)
  plan.set_place(1, 0, at(spots[2].0, spots[2].1))
  check_verdicts(plan)
}

// The fewest clashes that two screens could have, leaving out those of the first's arm.
fn without_first_arm(plan: Plan, arrangement: Size) -> Size? {
  choices = scene.all_choices(plan, arrangement)
  pairs =
    choices[0].flat_map(one => choices[1].map(other => scene.untangle(plan.desk, [[one], [other]])))
  pairs.map(it => it.clashes.count(clash => not clash.involves_mount(0))).min()
}

fn check_verdicts(take plan: Plan) {
  for stretch in Survey(plan, 0).overall {
    for offset in [stretch.from, (stretch.from + stretch.to) / 2, stretch.to] {
      plan.set_clamp(0, stretch.edge, offset)
      scenes = scene.solve_all(plan).scenes
      reaches = scenes.all(it => it.rigs[0].is_in_place)

      is_clear = scenes.size.all_below(it => scenes[it].clashes.size == without_first_arm(plan, it))
      expect (stretch.verdict != :out_of_reach) == reaches
      expect (stretch.verdict == :works) == (reaches and is_clear)
    }
  }
}

fn has_problems(plan: Plan) -> Bool { not problems.at_rest(scene.solve_all(plan)).is_empty() }

test "a desk with no problems has none after a clamp moves to a mark that's recommended" {
  set_time_limit(120s)
  var rng = random.new(5), tried = 0
  while tried < 1000 {
    plan = random_desks.crowded_plan(edit rng, screens: 2 + tried % 2, arrangements: 1)
    if has_problems(plan) { continue }
    for screen in 0..plan.screens.size {
      for stretch in Survey(plan, screen).recommended() {
        for offset in stretch.from..=stretch.to by 10 {
          expect not has_problems(plan.with_clamp(screen, Clamp { edge: stretch.edge, offset }))
        }
      }
    }

    tried += 1
  }
}

fn modeled_verdict(plan: Plan, arrangement: Size, screen: Size) -> Verdict {
  if not model.reaches(plan, arrangement, screen) { return :out_of_reach }
  if not model.has_room_for_jaw(plan, screen) { return :blocked }
  layouts = model.layouts(plan, arrangement)
  var faults: List<Parts> = [:arm_and_wall(screen)]
  for other in 0..plan.screens.size {
    (first, second) = (min(screen, other), max(screen, other))
    faults.extend([:arms(first, second), :clamps(first, second), :arm_and_screen(screen, other)])
  }

  // The mark works if the desk would have no fewer clashes without this arm.
  without_arm = layouts.map(it => it.clashes.count(parts => not faults.has(parts))).min()
  if without_arm == layouts.map(it => it.clashes.size).min() { :works } else { :blocked }
}

fn verdicts_at(found: [Stretch], edge: Edge, offset: Int) -> List<Verdict> {
  found.filter(it => it.edge == edge and it.from <= offset <= it.to).map(it => it.verdict)
}

type Mischief = nothing | misplaced_clamps | narrow_gap

test "at every mark, the strips and the band have the plain model's verdict" {
  mischief = each(Mischief.all)
  var rng = random.new(2), seen = List<Verdict>(), skipped = 0
  for round in 0..30 {
    var plan =
      random_desks.crowded_plan(edit rng, screens: 2 + round % 2, arrangements: 1 + round % 3)
    if mischief == :misplaced_clamps { random_desks.misplace_clamps(edit plan, edit rng) }
    if mischief == :narrow_gap { plan.set_desk(Desk { ..plan.desk, wall_gap: round }) }
    screen = rng.below(plan.screens.size)
    survey = Survey(plan, screen)
    for edge in Edge.all {
      for offset in 50..=plan.desk.length_of(edge) - 50 by 10 {
        moved = plan.with_clamp(screen, Clamp { edge, offset })
        count = plan.arrangements.size
        verdicts = List.filled_by(
          count,
          it => modeled_verdict(moved, it, screen),
        ) catch TooClose(_) {
          skipped += 1
          continue
        }

        worst = [Verdict.out_of_reach, :blocked].first_where(it => verdicts.has(it)) else :works
        expect survey.by_arrangement.flat_map(it => verdicts_at(it, edge, offset)) == verdicts
        expect verdicts_at(survey.overall, edge, offset) == [worst]
        seen.push(worst)
      }
    }
  }

  expect Verdict.all.all(verdict => seen.count(it => it == verdict) > 200)
  expect skipped < seen.size / 6
}
