import ./arm { Arm }
import ./catalog
import ./fixtures { at, plan_with, test_arm }

fn sentences(plan: Plan) -> List<Text> {
  solved = scene.solve_all(plan)
  find(solved).map(problem => problem.describe(plan, solved.scenes))
}

expect sentences(catalog.example_plan()) == []

test "an arm carries its limit, and is overloaded by ten grams more" {
  var plan = plan_with([at(1000, 500)])
  plan.set_arm(0, Arm { ..test_arm, weight_limit: 5.00 })
  expect sentences(plan) == []
  plan.set_arm(0, Arm { ..test_arm, weight_limit: 4.99 })
  expect sentences(plan) == ["A weighs 5.00 kg, which overloads its 4.99 kg arm."]
}

test "a miss is measured, in the arrangement that has it" {
  var plan = plan_with([at(500, 500), at(1500, 500)])
  plan.copy_arrangement(0)
  plan.set_place(1, 1, at(1500, 870))
  expect find(scene.solve_all(plan)) == [:out_of_reach(1, 1)]
  expect sentences(plan) == ["B is out of its arm’s reach, by 120 mm."]
}

test "a miss includes the turn that the joints can't give" {
  var plan = plan_with([reach.Place { x: 500, y: 800, turn: 30 }])
  plan.set_arm(0, Arm { ..test_arm, swing_limit: 0, elbow_limit: 0, swivel_limit: 0 })
  expect sentences(plan) == ["A is out of its arm’s reach, by 50 mm and 30°."]
}

expect sentences(plan_with([at(990, 600), at(800, 750)])) == ["B’s arm hits A."]
