import random
import ./catalog
import ./clash { Parts }
import ./fixtures {
  at, example_with_pen_at, moves_of, plan_with, shifting_row, swinging_elbow, trading_places,
}
import ./model { Course, TooClose }
import ./plan { Plan }
import ./random_desks
import ./scene

fn order_of(plan: Plan, from: Size = 0, to: Size = 1) -> Order {
  expect [from, to].all(it => scene.solve(plan, it).clashes.is_empty())
  Crossing(plan.desk, moves_of(plan, from, to)).best_order()
}

fn blame(order: Order) -> (Size, Parts)? {
  order.first_hit.map(it => (it.screen, it.hit.clash.parts))
}

expect order_of(catalog.example_plan(), 0, 1) == Order { screens: [0, 1] }
expect order_of(catalog.example_plan(), 0, 2) == Order { screens: [0, 1] }
expect order_of(catalog.example_plan(), 1, 2) == Order { screens: [1, 0] }
expect order_of(shifting_row()) == Order { screens: [2, 1, 0] }
expect order_of(shifting_row(), 1, 1) == Order {}

test "a screen that would cut 9 mm into another is blocked, and one that clears by 5 isn't" {
  expect blame(order_of(example_with_pen_at(1500, 660))) == some((1, :screens(0, 1)))
  expect order_of(example_with_pen_at(1500, 680)) == Order { screens: [0, 1] }
}

test "an elbow can hit the wall between two poses that are clear" {
  expect blame(order_of(swinging_elbow(each(50, 72)))) == some((0, :arm_and_wall(0)))
  expect order_of(swinging_elbow(each(76, 80))) == Order { screens: [0] }
}

test "a screen that stays put is left out of the order, and is still in the way" {
  var plan = plan_with([at(1500, 500), at(600, 500)])
  plan.copy_arrangement(0)
  plan.set_place(1, 1, at(500, 500))
  expect order_of(plan) == Order { screens: [1] }

  plan = example_with_pen_at(1450, 600)
  plan.set_place(0, 0, plan.place(1, 0))
  expect order_of(plan).screens == [1] and blame(order_of(plan)) == some((1, :screens(0, 1)))
}

test "a move is blocked while two other screens stand in a clash" {
  var plan = trading_places()
  plan.set_desk(Desk { ..plan.desk, width: 3000 })
  plan.add_screen(plan.screens[0].panel, plan.screens[0].arm, at(2500, 450))
  plan.set_place(1, 2, at(2600, 450))
  crossing = Crossing(plan.desk, moves_of(plan))
  after_first = crossing.extended(Order {}, 0)
  expect crossing.extended(after_first, 2).blocked_moves == 2
  expect crossing.best_order().screens == [0, 1, 2] and crossing.best_order().blocked_moves == 2
}

fn permutations(screens: [Size]) -> List<List<Size>> {
  if screens.is_empty() { return [[]] }
  screens.flat_map(first => permutations(screens.filter(it => it != first)).map(it => [first] + it))
}

// It looks at the whole desk at each step, and gives no answer for a near miss or a graze.
fn is_blocked_in_model(desk: Desk, courses: [Course], moved: [Size], screen: Size) -> Bool {
  var least = F64.infinity()
  for step in 0..=80 {
    posed = List.filled_by(courses.size, it => {
      courses[it].at(
        if it == screen { F64(step) / 80.0 } else if moved.has(it) { 1.0 } else { 0.0 }
      )
    })

    for (_, room) in model.spare_room(desk, posed) { least = min(least, room) }
    if least <= -3.0 { return true }
  }

  if least < 10.0 { fail TooClose {} }
  false
}

fn modeled_order(plan: Plan) -> (List<Size>, Int) {
  courses = model.courses(plan, 0, 1)
  moving = List
    .filled_by(courses.size, it => Size(it))
    .filter(it => { courses[it].from != courses[it].to })

  var known = Map<(List<Size>, Size), Bool>(), counted = List<(List<Size>, Int)>()
  for order in permutations(moving) {
    var blocked = 0
    for step, screen in order {
      key = (order[..step].sorted(), screen)
      if not known.has(key) {
        known[key] = is_blocked_in_model(plan.desk, courses, key.0, screen)
      }

      if known.get(key) == true { blocked += 1 }
    }

    counted.push((order, blocked))
  }

  copy counted.min_by(it => it.1) else panic("there's an order")
}

test "the order and its blocked moves are those of the plain model" {
  set_time_limit(120s)
  (screens, desks) = each((Size(2), 60), (Size(3), 16), (Size(4), 4))
  var rng = random.new(10), compared = 0, clear = 0, reordered = 0
  while compared < desks {
    plan = random_desks.restful_plan(edit rng, screens, arrangements: 2)
    expected = modeled_order(plan) catch TooClose(_) { continue }
    order = order_of(plan)
    expect (order.screens, order.blocked_moves) == expected
    expect (order.first_hit is none) == (order.blocked_moves == 0)
    compared += 1
    if order.first_hit is none { clear += 1 }
    if order.screens != order.screens.sorted() { reordered += 1 }
  }

  expect 0 < clear < compared and reordered > 0
}
