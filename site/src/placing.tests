import test_tabs { css, open_tab }
import ./catalog
import ./driver {
  arrangement_tab, choose_for_arrangement, drawn_post, enter, enter_place, findings, open_plan,
  toast,
}
import ./fixtures { at, blocked_example, plan_with, rigid_arm, trading_places }
import ./geometry { point }
import ./plan { Panel }
import ./reach { Place }

with test_tabs

test "placing the clamps mends a bad position, in one step that can be undone" {
  tab = open_tab("/")
  enter(tab, "From the left mm", "100")
  expect findings(tab).size >= 3
  tab.click("Place the clamps")
  expect findings(tab) == [] and drawn_post(tab, 0) == point(1310, 50)
  tab.click("Place the clamps")
  tab.click("Undo")
  expect (drawn_post(tab, 0), drawn_post(tab, 1)) == (point(100, 50), point(620, 50))
}

test "placing the example's clamps keeps the first choice, which blocks no switch" {
  tab = open_tab("/")
  tab.click("Place the clamps")
  expect (drawn_post(tab, 0), drawn_post(tab, 1)) == (point(1310, 50), point(660, 50))
  expect toast(tab) == "Each clamp now serves every arrangement."
}

test "placing the clamps frees a blocked switch" {
  tab = open_plan(blocked_example())
  expect findings(tab).size == 1
  tab.click("Place the clamps")
  expect (drawn_post(tab, 0), drawn_post(tab, 1)) != (point(1220, 50), point(660, 50))
  expect tab.is_visible("No problems") and toast(tab) == "Each clamp now serves every arrangement."
}

test "the positions that free a switch are always the same ones, with or without a fitted clamp" {
  (is_fitted, pen_offset) = each((false, 1220), (true, 1330))
  tab = open_tab("/")
  tab.click(arrangement_tab("Judging color"))
  enter_place(tab, across: 1450, forward: 600, turn: 0)
  tab.click(arrangement_tab("Side by side"))
  choose_for_arrangement(tab, "Delete")
  if is_fitted { tab.click("Already fitted") }
  tab.click("Place the clamps")
  expect (drawn_post(tab, 0), drawn_post(tab, 1)) == (point(pen_offset, 50), point(880, 50))
  expect tab.is_visible("No problems")
}

test "if no positions free a switch, the clamps take the first choice, with a warning" {
  tab = open_plan(trading_places())
  tab.click("Place the clamps")
  expect (drawn_post(tab, 0), drawn_post(tab, 1)) == (point(650, 50), point(980, 50))
  expect toast(tab) == "Each clamp serves every arrangement, but a switch is still blocked."
  expect tab.count(css(".toast[data-kind=warning]")) == 1
}

test "a screen that no clamp can serve is named, and nothing moves" {
  tab = open_tab("/")
  enter(tab, "Forearm mm", "100")
  tab.click("Place the clamps")
  expect toast(tab)
    == "No position serves Pen display in every arrangement. Try moving it, or a different arm."
  expect (drawn_post(tab, 0), drawn_post(tab, 1)) == (point(1330, 50), point(620, 50))
}

// Each rigid arm only reaches from the left edge, where the two clamps would be 90 mm apart.
test "a crowded desk's message mentions the wall just when the gap is too narrow" {
  (wall_gap, ending) = each((19, " Back clamps need a 20 mm gap to the wall."), (20, ""))
  var plan = plan_with([400, 490].map(y => Place { x: 750, y, turn: -90 }), wall_gap)
  for screen in 0..2 {
    plan.set_arm(screen, rigid_arm)
    plan.set_panel(screen, Panel { ..plan.screens[screen].panel, width: 100 })
  }

  tab = open_plan(plan)
  tab.click("Place the clamps")
  advice = "Try moving the screens apart.{ending}"
  expect toast(tab) == "No positions were found that keep the arms apart. {advice}"
  expect tab.is_disabled("Undo")
}

test "a blocked switch is freed by moving only the other clamp" {
  var plan = blocked_example()
  plan.set_fitted(0, true)
  tab = open_plan(plan)
  tab.click("Place the clamps")
  other = drawn_post(tab, 1)
  expect drawn_post(tab, 0) == point(1330, 50) and tab.is_visible("No problems")
  expect other.y == 50.0 and (400.0 <= other.x <= 430.0 or 880.0 <= other.x <= 930.0)
}

test "a switch that only the fitted clamp could free stays blocked, with a warning" {
  var plan = blocked_example()
  plan.set_fitted(1, true)
  tab = open_plan(plan)
  tab.click("Place the clamps")
  other = drawn_post(tab, 0)
  expect drawn_post(tab, 1) == point(620, 50) and other.y == 50.0 and 1010.0 <= other.x <= 1440.0
  expect toast(tab) == "Each clamp serves every arrangement, but a switch is still blocked."
  expect tab.count(css(".toast[data-kind=warning]")) == 1
}

test "a fitted clamp that's out of reach is named, and nothing moves" {
  var plan = catalog.example_plan()
  plan.set_clamp(1, :back, 1700)
  plan.set_fitted(1, true)
  tab = open_plan(plan)
  tab.click("Place the clamps")
  expect toast(tab)
    == "Color monitor’s fitted clamp doesn’t serve every arrangement. "
      + "Try moving the screen, or untick “Already fitted”."
  expect tab.is_disabled("Undo") and tab.value("Screen name") == "Color monitor"
}

// A's rigid arm only reaches from 750, which is 50 mm from B's clamp.
test "a desk that a fitted clamp leaves crowded suggests unticking it" {
  var plan = plan_with([at(750, 750), at(1250, 400)])
  plan.set_arm(0, rigid_arm)
  plan.set_clamp(1, :back, 800)
  plan.set_fitted(1, true)
  tab = open_plan(plan)
  tab.click("Place the clamps")
  expect toast(tab)
    == "No positions were found that keep the arms apart. "
      + "Try moving the screens apart, or untick “Already fitted”."
  expect tab.is_disabled("Undo")
}
