import random
import ./clash { Parts }
import ./fixtures { at, plan_with, test_arm }
import ./arm { Arm }
import ./geometry { Point, point }
import ./model { TooClose }
import ./plan { Panel }
import ./random_desks
import ./reach { Place, bend_of }

fn clashing(plan: Plan) -> List<Parts> { solve(plan, 0).clashes.map(it => it.parts) }

expect clashing(plan_with([])).is_empty()

// With the wrist 360 mm from the post, the elbow is 240 mm to one side of the midpoint.
test "an elbow swings forward to miss the wall, from either side" {
  var plan = plan_with([at(1000, 150)], wall_gap: 100)
  (offset, elbow_x) = each((640, 820), (1360, 1180))
  plan.set_clamp(0, :back, offset)
  plan.set_arm(0, Arm { ..test_arm, swivel_limit: 180, head: 250 })
  plan.set_place(0, 0, at(1000, 300))
  plan.set_panel(0, Panel { ..plan.screens[0].panel, width: 200 })
  expect clashing(plan).is_empty()
  expect solve(plan, 0).rigs[0].linkage.elbow.distance(point(elbow_x, 290)) < 0.1
}

test "an elbow that can only bend backward needs 215 mm behind the desk" {
  (wall_gap, hits) = each((214, true), (216, false))
  var plan = plan_with([at(1000, 150)], wall_gap)
  plan.set_clamp(0, :back, 640)
  expect clashing(plan) == if hits { [:arm_and_wall(0)] } else { [] }
}

test "neighboring elbows bend away from each other" {
  var plan = plan_with([at(800, 510), at(1200, 510)])
  elbows = solve(plan, 0).rigs.map(it => it.linkage.elbow.x.round())
  expect elbows != [1040.0, 960.0]
  expect clashing(plan).is_empty()
  plan.set_place(0, 1, at(1198, 510))
  expect clashing(plan) == [:screens(0, 1)]
}

test "whether two screens meet doesn't depend on where a clamp is" {
  (x, do_meet) = each((1199, true), (1200, false))
  var plan = plan_with([at(800, 510), at(x, 510)])
  for offset in 320..=800 by 10 {
    plan.set_clamp(0, :back, offset)
    expect clashing(plan).has(:screens(0, 1)) == do_meet
  }
}

test "arms that have to cross are caught" {
  var plan = plan_with([at(750, 500), at(1250, 500)])
  plan.set_clamp(0, :back, 1100)
  plan.set_clamp(1, :back, 900)
  expect clashing(plan) == [:arms(0, 1)]
}

test "two clamps need 100 mm" {
  var plan = plan_with([at(750, 500), at(1250, 500)])
  plan.set_clamp(0, :back, 950)
  plan.set_clamp(1, :back, 1050)
  expect clashing(plan).is_empty()
  plan.set_clamp(1, :back, 1040)
  expect clashing(plan) == [:clamps(0, 1)]
}

// A's arm runs left from its post at 1000, and B's elbow is 300 mm to the left of its own post.
test "an elbow needs 75 mm from the middle of a neighbor's clamp" {
  (elbow_x, hits) = each((1070, true), (1080, false))
  var plan = plan_with([Place { x: 300, y: 50, turn: 90 }, at(elbow_x, 450)])
  plan.set_clamp(0, :back, 1000)
  plan.set_clamp(1, :back, elbow_x + 300)
  plan.set_arm(1, Arm { ..test_arm, swivel_limit: 0 })
  expect clashing(plan) == if hits { [:arms(0, 1)] } else { [] }
}

test "a screen needs 50 mm from the middle of a neighbor's clamp" {
  (left_side, hits) = each((1049, true), (1050, false))
  var plan = plan_with([at(1000, 750), at(left_side + 200, 40)])
  plan.set_clamp(1, :back, 1600)
  expect clashing(plan) == if hits { [:arm_and_screen(0, 1)] } else { [] }
}

test "an arm can't pass through another screen" {
  expect clashing(plan_with([at(800, 750), at(990, 600)])) == [:arm_and_screen(0, 1)]
  expect clashing(plan_with([at(990, 600), at(800, 750)])) == [:arm_and_screen(1, 0)]
}

test "an arm can't pass through its own screen" {
  var plan = plan_with([at(200, 300)])
  plan.set_arm(0, Arm { ..test_arm, swivel_limit: 180 })
  plan.set_clamp(0, :left, 750)
  expect clashing(plan) == [:arm_and_screen(0, 0)]
}

test "a screen that's turned or tilted can reach the wall" {
  place = each(Place { x: 1000, y: 190, turn: 90 }, Place { x: 1000, y: 140, tilt: 90 })
  expect clashing(plan_with([place], wall_gap: 0)).has(:screen_and_wall(0))
  expect not clashing(plan_with([place], wall_gap: 10)).has(:screen_and_wall(0))
}

// The arm stops 190 mm from the back edge, and the screen lies flat for 200 mm behind its plate.
test "a screen that's out of reach meets the wall at its own place, and not where it's drawn" {
  (y, hits) = each((700, false), (200, false), (199, true))
  var plan = plan_with([Place { x: 1000, y, tilt: 90 }], wall_gap: 0)
  plan.set_arm(0, Arm { ..test_arm, upper: 50, forearm: 50, head: 40 })
  plan.set_panel(0, Panel { ..plan.screens[0].panel, height: 400 })
  expect not solve(plan, 0).rigs[0].is_in_place
  expect clashing(plan) == if hits { [:screen_and_wall(0)] } else { [] }
}

test "an arm that's out of reach doesn't hit its own screen, even one that's set on its clamp" {
  var plan = plan_with([at(1000, 50)])
  plan.set_arm(0, Arm { ..test_arm, elbow_limit: 90 })
  expect not solve(plan, 0).rigs[0].is_in_place and clashing(plan).is_empty()
}

test "an arm only counts in the arrangements where it's in reach" {
  var plan = plan_with([at(800, 750), at(990, 600)])
  plan.copy_arrangement(0)
  plan.set_place(1, 0, at(800, 760))
  expect solve_all(plan).scenes.map(it => it.clashes.map(clash => clash.parts))
    == [[:arm_and_screen(0, 1)], []]
}

type Across = Int where 600 <= it <= 1400
type Forward = Int where 100 <= it <= 700

test "no combination has fewer clashes than the one that's picked" (spots: [(Across, Forward); 3]) {
  plan = plan_with(spots.map(((x, y)) => at(x, y)), wall_gap: 50)
  choices = all_choices(plan, 0)
  var counts = List<Int>()
  for a in choices[0] {
    for b in choices[1] {
      for c in choices[2] {
        pairs = clash.between(0, a, 1, b) + clash.between(0, a, 2, c) + clash.between(1, b, 2, c)
        counts.push(pairs.size + [a, b, c].sum(it => clash.alone(plan.desk, 0, it).size))
      }
    }
  }

  expect clashing(plan).size == counts.min()
}

test "the elbows and the clashes are those of the plain model" {
  has_misplaced_clamps = each(false, true)
  var rng = random.new(1), seen = List<Parts>(), compared = 0, clear = 0, flipped = 0, missed = 0
  for round in 0..1000 {
    var plan = random_desks.crowded_plan(edit rng, screens: 1 + round % 4, arrangements: 1)
    if has_misplaced_clamps { random_desks.misplace_clamps(edit plan, edit rng) }
    expected = model.layout(plan, 0) catch TooClose(_) { continue }
    Scene { rigs, clashes } = solve(plan, 0)
    expect Set.of(clashes.map(it => it.parts)) == Set.of(expected.clashes)
    expect clashes.size == expected.clashes.size
    for screen, figure in expected.figures {
      linkage = rigs[screen].linkage
      expect rigs[screen].is_in_place == figure.is_in_reach()
      elbow = figure.elbow else {
        missed += 1
        continue
      }

      expect linkage.elbow.distance(Point { x: elbow.x, y: elbow.y }) < 0.5
      if bend_of(linkage) != plan.place(0, screen).bend { flipped += 1 }
    }

    compared += 1
    if clashes.is_empty() { clear += 1 }
    seen.extend(expected.clashes)
  }

  // The desks have to keep showing every kind of answer, or agreeing would mean little.
  expect compared > 750 and clear > 100 and flipped > 100
  expect if has_misplaced_clamps { missed > 500 } else { missed == 0 }
  kinds: List<Parts> = [
    :arm_and_wall(3), :screen_and_wall(3), :clamps(0, 3), :arms(1, 3), :screens(2, 3),
    :arm_and_screen(3, 3), :arm_and_screen(0, 2), :arm_and_screen(2, 0),
  ]
  expect kinds.filter(kind => not seen.has(kind)) == []
}
