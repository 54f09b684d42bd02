import random
import ./arm { Arm }
import ./clash { Clash }
import ./fixtures { at, example_with_pen_at, plan_with, shifting_row }
import ./geometry { Point }
import ./move { Hit }

fn sentences(plan: Plan) -> List<Text> {
  Switches(scene.solve_all(plan)).all().map(it => it.describe(plan))
}

const to_side_by_side: List<Text> = [
  "Drawing to Side by side: Pen display, then Color monitor.",
  "Judging color to Side by side: Color monitor, then Pen display.",
]

expect sentences(plan_with([at(1000, 500)])) == []

test "a switch that's blocked goes by way of another arrangement" {
  (y, how) = each((660, "by way of Side by side"), (680, "Pen display, then Color monitor"))
  expect sentences(example_with_pen_at(1500, y))
    == ["Drawing to Judging color: {how}."] + to_side_by_side
}

test "an arrangement with a miss or a clash is not checked, and is never a stop" {
  var plan = example_with_pen_at(1500, 660)
  plan.set_place(2, 1, each(at(550, 1000), at(800, 430)))
  expect sentences(plan) == [
    "Drawing to Judging color: blocked.",
    "Drawing to Side by side: not checked.",
    "Judging color to Side by side: not checked.",
  ]
}

test "an overload or a jaw doesn't prevent the check" {
  var plan = plan_with([at(1000, 600)], wall_gap: 0)
  plan.set_arm(0, Arm { ..plan.screens[0].arm, weight_limit: 1.00 })
  plan.copy_arrangement(0)
  plan.set_place(1, 0, at(1100, 600))
  expect sentences(plan) == ["Drawing to Arrangement 2: A."]
}

test "a row shifts from its far end, and nothing moves for a copy" {
  var plan = shifting_row()
  plan.copy_arrangement(1)
  plan.rename_arrangement(2, "C")
  order = "Portrait monitor 3, then Portrait monitor 2, then Portrait monitor."
  expect sentences(plan) == ["A to B: {order}", "A to C: {order}", "B to C: nothing moves."]
}

// Six arrangements, in which just these pairs have a clear switch.
fn joined_by(pairs: [(Int, Int)]) -> Switches {
  var plan = plan_with([])
  for _ in 0..5 { plan.copy_arrangement(0) }
  for index in 0..6 { plan.rename_arrangement(index, "{index}") }
  hit = Hit { share: 0.5, clash: Clash { parts: :arm_and_wall(0), at: Point {} } }
  blocked = Order { blocked_moves: 1, first_hit: Obstruction { moved: [], screen: 0, hit } }
  orders = List.filled_by(6, later => List.filled_by(later, earlier => {
    some(if pairs.has((earlier, later)) { Order {} } else { blocked })
  }))

  Switches { solved: scene.solve_all(plan), orders }
}

// From 5, the earliest stops would be 3 and 2, but the way back has to be the reverse.
test "ties go to the earliest stops from the earlier arrangement, and the way back is the reverse" {
  switches = joined_by([(0, 1), (1, 4), (4, 5), (0, 2), (2, 3), (3, 5)])
  plan = switches.solved.plan
  expect switches.leaving(0)[4].describe(plan) == "0 to 5: by way of 1, then 4."
  expect switches.leaving(5)[0].describe(plan) == "5 to 0: by way of 4, then 1."
}

expect joined_by([(0, 2), (2, 3), (3, 4), (4, 5), (1, 5)]).way(0, 1) == :by_way_of([2, 3, 4, 5])
expect joined_by([(0, 2), (2, 3), (1, 3), (0, 5), (1, 5)]).way(0, 1) == :by_way_of([5])

test "each way is the shortest and then the earliest of all, or is blocked if there's none" {
  var rng = random.new(11)
  for _ in 0..200 {
    var pairs = List<(Int, Int)>()
    for later in 0..6 {
      for earlier in 0..later {
        if rng.chance(0.35) { pairs.push((earlier, later)) }
      }
    }

    var paths = List.filled_by(6, start => List.filled(1, Size(start))), done = 0
    while done < paths.size {
      path = copy paths[done]
      for next in 0..6 {
        end = path[path.size - 1]
        if pairs.has((min(end, next), max(end, next))) and not path.has(next) {
          paths.push((copy path) + [Size(next)])
        }
      }

      done += 1
    }

    for switch in joined_by(pairs).all() {
      joining = paths.filter(it => it[0] == switch.from and it.last() == switch.to)
      match joining.min_by(it => (it.size, it[..])) {
        none => expect switch.way is :blocked(_)
        some([_, _]) => expect switch.way == :direct([])
        some(path) => expect switch.way == :by_way_of(path[1..path.size - 1])
      }
    }
  }
}
