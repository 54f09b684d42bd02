import json
import random
import ./arm { Arm }
import ./fixtures { at, back, blocked_example, plan_with, portrait_pair, rigid_arm, trading_places }
import ./model { TooClose }
import ./plan { Panel }
import ./problems
import ./random_desks
import ./reach
import ./survey { Survey }
import ./switches { Switches }

fn placed(plan: Plan) -> Plan {
  :placed(found) = place_clamps(plan) else panic("no positions were found")
  found
}

test "a lone clamp goes to the middle of the stretch that serves both arrangements" {
  var plan = plan_with([at(800, 510)])
  plan.copy_arrangement(0)
  plan.set_place(1, 0, at(1200, 630))
  found = placed(plan)
  plan.set_clamp(0, :back, (840 + 1280) / 2)
  expect found == plan
}

test "two clamps that are each in the other's way are both moved" {
  var plan = plan_with([at(750, 500), at(1250, 500)])
  plan.set_clamp(0, :back, 1100)
  plan.set_clamp(1, :back, 900)
  found = placed(plan)
  expect problems.at_rest(scene.solve_all(found)) == []
}

expect place_clamps(plan_with([at(400, 500), at(1000, 790)])) == :stranded(1)

test "two rigid arms that need the same bit of edge leave the desk crowded" {
  var plan = plan_with([at(100, 750), reach.Place { x: 750, y: 100, turn: -90 }])
  for screen in 0..2 { plan.set_arm(screen, rigid_arm) }

  expect place_clamps(plan) == :crowded
}

test "a wide screen's rigid arm can pass close by a narrow screen" {
  var plan = plan_with([at(1000, 750), at(1100, 500)])
  plan.set_arm(0, rigid_arm)
  plan.set_panel(1, Panel { ..plan.screens[1].panel, width: 100 })
  expect placed(plan).screens[0].clamp == Clamp { edge: :back, offset: 1000 }
}

// Arms this long reach from so many marks that the search runs out of tries.
test "a desk whose clamps already work isn't called crowded" {
  var plan = Plan("Long arms", Desk { width: 1950, depth: 1300, wall_gap: 320 })
  tall = Panel { name: "Tall", width: 330, height: 540, weight: 5.00 }
  low = Panel { ..tall, width: 360, height: 260 }
  mounts: List<(Panel, Int, Int, Int, reach.Place)> = [
    (low, 670, 800, 1410, reach.Place { x: 1370, y: 820, turn: 30 }),
    (tall, 770, 500, 640, reach.Place { x: 1100, y: 840, turn: -10 }),
    (tall, 640, 780, 1730, reach.Place { x: 1830, y: 650, turn: 10 }),
    (tall, 720, 550, 1880, reach.Place { x: 2360, y: 420, turn: 25 }),
  ]
  for screen, (panel, upper, forearm, offset, place) in mounts {
    plan.add_screen(panel, Arm { upper, forearm, weight_limit: 8.00 }, place)
    plan.set_clamp(screen, :back, offset)
  }

  expect problems.at_rest(scene.solve_all(plan)) == []
  expect place_clamps(plan) is :placed(_)
}

type Across = Int where 500 <= it <= 1100
type Forward = Int where 250 <= it <= 650

test "the search succeeds if moving one clamp would, and the survey recommends what it finds" (
  spots: [(Across, Forward); 4],
) {
  var plan = plan_with([at(spots[0].0, spots[0].1), at(spots[1].0 + 400, spots[1].1)], wall_gap: 60)
  plan.copy_arrangement(0)
  plan.set_place(1, 0, at(spots[2].0, spots[2].1))
  plan.set_place(1, 1, at(spots[3].0 + 400, spots[3].1))
  if place_clamps(plan) is :placed(found) {
    for index, screen in found.screens {
      expect Survey(found, index).recommended().any(stretch => stretch.has(screen.clamp))
    }
  } else {
    for stretch in Survey(plan, 0).recommended() {
      plan.set_clamp(0, stretch.edge, stretch.middle())
      expect not all_mounts_work(scene.solve_all(plan))
    }
  }
}

test "with any equipment at all, a lone screen is placed just when its survey recommends a spot" (
  desk: Desk,
  panel: Panel,
  arm: Arm,
  place: reach.Place,
) {
  var plan = Plan("Odd desk", desk)
  plan.add_screen(panel, arm, place)
  expect (place_clamps(plan) is :placed(_)) != Survey(plan, 0).recommended().is_empty()
}

fn is_clear_in_model(plan: Plan) -> Bool {
  if not plan.screens.size.all_below(it => model.has_room_for_jaw(plan, it)) { return false }
  plan.arrangements.size.all_below(arrangement => {
    layout = model.layout(plan, arrangement)
    layout.clashes.is_empty() and layout.figures.all(it => it.is_in_reach())
  })
}

test "on a desk that the plain model can fit out, the search finds positions that it accepts" {
  set_time_limit(120s)
  (screens, is_by_wall) =
    each((Size(2), false), (Size(3), false), (Size(4), false), (Size(2), true))
  var rng = random.new(3), compared = 0
  while compared < 8 {
    var plan =
      random_desks.crowded_plan(edit rng, screens, arrangements: if screens == 2 { 3 } else { 1 })
    if is_by_wall { plan.set_desk(Desk { ..plan.desk, wall_gap: rng.below(20) }) }

    // Few of these desks are clear, and the page rules the rest out far faster than the model.
    if not problems.at_rest(scene.solve_all(plan)).is_empty() { continue }
    if not (is_clear_in_model(plan) catch TooClose(_) { false }) { continue }
    for screen in 0..screens { plan.set_clamp(screen, :left, 50) }
    is_accepted = is_clear_in_model(placed(plan)) catch TooClose(_) { continue }
    expect is_accepted
    compared += 1
  }
}

fn offsets(plan: Plan) -> List<Int> { plan.screens.map(it => Int(it.clamp.offset)) }

fn placed_at_rest(plan: Plan) -> Plan {
  :placed(found) =
    first_choice(plan, candidates.for_each_screen(plan)) else panic("no positions were found")
  found
}

test "the first choice gives way to one that leaves no switch blocked" {
  first = placed_at_rest(blocked_example())
  expect offsets(first) == [1220, 660] and grade(first) == :mounts_work
  expect grade(placed(blocked_example())) == :no_problems
  expect free_switches(first, candidates.for_each_screen(first), budget: 0) is none
}

test "clamps that leave no switch blocked stay where they are, if the first choice blocks one" {
  var plan = blocked_example()
  plan.set_clamp(1, :back, 900)
  plan.set_arm(0, Arm { ..plan.screens[0].arm, weight_limit: each<arm.Weight>(9.00, 1.00) })
  expect placed(plan) == plan
}

test "an arrangement that's not checked needn't be joined to the others" {
  var plan = blocked_example()
  plan.copy_arrangement(1)
  plan.set_place(2, 1, at(900, 600))
  expect problems.with_switches(Switches(scene.solve_all(placed(plan))))
    == [:clash(2, :screens(0, 1))]
}

expect offsets(placed(trading_places())) == [650, 980]

const partly_blocked = `{"title":"T","desk":{"width":2270,"depth":707,"wall_gap":60},"screens":[`
  + `{"panel":{"name":"P","width":497,"height":433,"weight":5},`
  + `"clamp":{"edge":"right","offset":510},"arm":{"upper":320,"forearm":287,"head":68,`
  + `"swing_limit":90,"elbow_limit":180,"weight_limit":9}},`
  + `{"panel":{"name":"Q","width":404,"height":397,"weight":5},`
  + `"clamp":{"edge":"right","offset":650},"arm":{"upper":394,"forearm":352,"head":67,`
  + `"elbow_limit":180,"swivel_limit":180,"weight_limit":9}}],"arrangements":[`
  + `{"name":"A","places":[{"x":1875,"y":393,"turn":-22},`
  + `{"x":1548,"y":681,"turn":-16,"bend":"counterclockwise"}]},`
  + `{"name":"B","places":[{"x":1925,"y":359,"turn":13,"tilt":60},`
  + `{"x":1687,"y":704,"turn":46,"tilt":10}]},`
  + `{"name":"C","places":[{"x":1733,"y":523,"turn":-17,"tilt":60,"bend":"counterclockwise"},`
  + `{"x":2236,"y":362,"turn":45}]}]}`

// README.md gives this among its limits.
test "if no positions free every switch, the first choice may block one that was clear" {
  plan = json.decode<Plan>(partly_blocked)
  expect Switches(scene.solve_all(plan)).way(0, 1) == :direct([1, 0])
  expect Switches(scene.solve_all(placed(plan))).way(0, 1) is :blocked(_)
}

test "on a desk where some positions leave no switch blocked, the search finds some" {
  set_time_limit(120s)
  (screens, arrangements, desks) = each(
    (Size(1), Size(4), 10),
    (Size(2), Size(3), 10),
    (Size(3), Size(2), 6),
    (Size(4), Size(2), 3),
  )
  var rng = random.new(12), searched = 0
  while searched < desks {
    var plan = random_desks.restful_plan(edit rng, screens, arrangements)
    if not grade(plan).meets(:none_blocked) or grade(placed_at_rest(plan)).meets(:none_blocked) {
      continue
    }

    expect grade(placed(plan)) == :no_problems
    for screen in 0..screens { plan.set_clamp(screen, :left, 50) }
    expect grade(placed(plan)) == :no_problems
    searched += 1
  }
}

test "a clamp goes to the middle of the stretch that a fitted one leaves, though that's listed later" {
  var plan = portrait_pair()
  expect offsets(placed(plan)) == [600, 1000]
  plan.set_fitted(1, true)
  expect placed(plan).screens.map(it => it.clamp) == [back(390), back(640)]
  expect Survey(plan, 0).recommended().any(it => it.describe() == "Back edge 250–540 mm")
}

test "a fitted clamp strands its screen if it's out of reach, or has no room for its jaw" {
  (offset, wall_gap) = each((1500, 500), (400, 19))
  var plan = plan_with([at(1700, 500), at(400, 500)], wall_gap)
  plan.set_clamp(1, :back, offset)
  expect place_clamps(plan) is :placed(_)
  plan.set_fitted(1, true)
  expect place_clamps(plan) == :stranded(1)
}

test "two fitted clamps that are in each other's way leave the desk crowded" {
  var plan = plan_with([at(750, 500), at(1250, 500)])
  plan.set_clamp(0, :back, 1100)
  plan.set_clamp(1, :back, 900)
  for screen in 0..2 { plan.set_fitted(screen, true) }
  expect place_clamps(plan) == :crowded
}

// Each desk starts with no problems, so there are always positions to find.
test "whichever clamps are fitted, the others are placed round them with no switch blocked" {
  set_time_limit(120s)
  (screens, arrangements, desks) =
    each((Size(2), Size(3), 8), (Size(3), Size(2), 4), (Size(4), Size(2), 2))
  var rng = random.new(17), searched = 0
  while searched < desks {
    known = random_desks.restful_plan(edit rng, screens, arrangements)
    if grade(known) != :no_problems { continue }
    var plan = copy known
    ticks = rng.between(1, (1 << screens) - 2)
    for screen in 0..screens {
      plan.set_fitted(screen, (ticks >> screen) % 2 == 1)
      plan.set_clamp(screen, :left, 50)
    }

    found = placed(plan)
    expect grade(found) == :no_problems
    for index, screen in plan.screens {
      if screen.is_fitted {
        expect found.screens[index].clamp == known.screens[index].clamp
      }
    }

    expect is_clear_in_model(found) catch TooClose(_) { continue }
    searched += 1
  }
}
