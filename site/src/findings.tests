import test_tabs { open_tab }
import ./arm { Arm }
import ./driver { arrangement_tab, drawn_plate, enter, findings, open_plan }
import ./fixtures { at, plan_with, test_arm }
import ./geometry { point }

with test_tabs

test "the problems of the arrangement that's shown come first" {
  tab = open_tab("/")
  enter(tab, "Forearm mm", "50")
  expect findings(tab)[0].starts_with("Drawing:")
  tab.click(arrangement_tab("Judging color"))
  expect findings(tab)[0].starts_with("Judging color:")
}

// The elbow can only bend backward from this clamp, and then needs 215 mm behind the desk.
test "an elbow in the wall takes away the all clear, whichever arrangement has it" {
  var plan = plan_with([at(640, 510)], wall_gap: 200)
  for _ in 0..5 { plan.copy_arrangement(0) }
  faulty = each(0, 3, 5)
  plan.set_place(faulty, 0, at(1000, 150))
  tab = open_plan(plan)
  expect findings(tab) == ["{plan.arrangements[faulty].name}: A’s arm hits the wall."]
  expect not tab.is_visible("No problems")
}

test "a problem leads to the arrangement that has it" {
  tab = open_tab("/")
  tab.click(arrangement_tab("Side by side"))
  enter(tab, "From the left mm", "1450")
  tab.click("Drawing:")
  expect tab.is_visible("Its place in Drawing")
}

// The elbow is 212 mm to the side and 112 mm in front of the screen.
test "an arm that's folded onto its post is in reach, and is faulted for where its elbow is" {
  var plan = plan_with([at(1000, 150)])
  plan.set_arm(0, Arm { ..test_arm, swing_limit: 45, swivel_limit: 180 })
  tab = open_plan(plan)
  expect (drawn_plate(tab, 0), findings(tab))
    == (point(1000, 150), ["Drawing: A’s arm hits its own screen."])
}
