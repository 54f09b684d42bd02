// What the page does with a clamp that's ticked as already fitted.
import test_tabs { css }
import ./arm { Arm }
import ./catalog
import ./driver { drawn_post, open_plan, toast }
import ./fixtures { at, blocked_example, plan_with, test_arm }
import ./geometry { point }

with test_tabs

test "a blocked switch is freed by moving only the other clamp" {
  var plan = blocked_example()
  plan.set_fitted(0, true)
  tab = open_plan(plan)
  tab.click("Place the clamps")
  other = drawn_post(tab, 1)
  expect drawn_post(tab, 0) == point(1330, 50) and tab.is_visible("No problems")
  expect other.y == 50.0 and (400.0 <= other.x <= 430.0 or 880.0 <= other.x <= 930.0)
}

test "a switch that only the fitted clamp could free stays blocked, with a warning" {
  var plan = blocked_example()
  plan.set_fitted(1, true)
  tab = open_plan(plan)
  tab.click("Place the clamps")
  other = drawn_post(tab, 0)
  expect drawn_post(tab, 1) == point(620, 50) and other.y == 50.0 and 1010.0 <= other.x <= 1440.0
  expect toast(tab) == "Each clamp serves every arrangement, but a switch is still blocked."
  expect tab.count(css(".toast[data-kind=warning]")) == 1
}

test "a fitted clamp that's out of reach is named, and nothing moves" {
  var plan = catalog.example_plan()
  plan.set_clamp(1, :back, 1700)
  plan.set_fitted(1, true)
  tab = open_plan(plan)
  tab.click("Place the clamps")
  expect toast(tab)
    == "Color monitor’s fitted clamp doesn’t serve every arrangement. "
      + "Try moving the screen, or untick “Already fitted”."
  expect tab.is_disabled("Undo") and tab.value("Screen name") == "Color monitor"
}

// A's rigid arm only reaches from 750, which is 50 mm from B's clamp.
test "a desk that a fitted clamp leaves crowded suggests unticking it" {
  var plan = plan_with([at(750, 750), at(1250, 400)])
  plan.set_arm(0, Arm { ..test_arm, swing_limit: 0, elbow_limit: 0, swivel_limit: 0 })
  plan.set_clamp(1, :back, 800)
  plan.set_fitted(1, true)
  tab = open_plan(plan)
  tab.click("Place the clamps")
  expect toast(tab)
    == "No positions were found that keep the arms apart. "
      + "Try moving the screens apart, or untick “Already fitted”."
  expect tab.is_disabled("Undo")
}
