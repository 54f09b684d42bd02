import ./arm { Arm, JointLimit }
import ./catalog
import ./desk { Clamp }
import ./fixtures { at, plan_with, rigid_arm, test_arm }
import ./reach { Place }

fn sentences(plan: Plan) -> List<Text> {
  solved = scene.solve_all(plan)
  at_rest(solved).map(problem => problem.describe(plan, solved.scenes))
}

expect sentences(catalog.example_plan()) == []

test "an arm carries its limit, and is overloaded by ten grams more" {
  var plan = plan_with([at(1000, 500)])
  plan.set_arm(0, Arm { ..test_arm, weight_limit: 5.00 })
  expect sentences(plan) == []
  plan.set_arm(0, Arm { ..test_arm, weight_limit: 4.99 })
  expect sentences(plan) == ["A weighs 5.00 kg, which overloads its 4.99 kg arm."]
}

test "a miss is measured, in the arrangement that has it" {
  var plan = plan_with([at(500, 500), at(1500, 500)])
  plan.copy_arrangement(0)
  plan.set_place(1, 1, at(1500, 870))
  expect at_rest(scene.solve_all(plan)) == [:out_of_reach(1, 1)]
  expect sentences(plan) == ["B is out of its arm’s reach, by 120 mm."]
}

test "a miss includes the turn that the joints can't give" {
  var plan = plan_with([Place { x: 500, y: 800, turn: 30 }])
  plan.set_arm(0, rigid_arm)
  expect sentences(plan) == ["A is out of its arm’s reach, by 50 mm and 30°."]
}

expect sentences(plan_with([at(990, 600), at(800, 750)])) == ["B’s arm hits A."]

// A Pen display on an empty desk, with its clamp on the back edge at 800.
fn pen_display_at(swing_limit: JointLimit, place: Place) -> Plan {
  var plan = catalog.empty_plan()
  catalog.pen_display.add_to(edit plan)
  plan.set_arm(0, Arm { ..plan.screens[0].arm, swing_limit })
  plan.set_place(0, 0, place)
  plan
}

// The millimeters by which the page says that the first screen is out of reach, if it is.
fn stated_miss(plan: Plan) -> Int? {
  solved = scene.solve_all(plan)
  problem = try at_rest(solved).first_where(it => it is :out_of_reach(0, 0))
  words = problem.describe(plan, solved.scenes).cut_text(", by ").1 else panic("there's no miss")
  words.cut(' ').0.to_int() else panic("the miss isn't a number")
}

test "a screen that a nudge would bring into reach isn't said to be far out" {
  (swing_limit, x, y, most) = each((90, 1360, 291, 4), (180, 920, 185, 5))
  plan = pen_display_at(swing_limit, Place { x, y, turn: -10 })
  expect plan.screens[0].clamp == Clamp { edge: :back, offset: 800 }
  expect stated_miss(plan) is some(miss) and miss <= most
}

expect at_rest(scene.solve_all(pen_display_at(90, Place { x: 1360, y: 293, turn: -10 }))) == []
expect stated_miss(pen_display_at(180, Place { x: 800, y: 880 })) == 100
