// What the page does when the wall leaves no room for a clamp's jaw.
import json
import test_tabs { BrowserTab, css, open_tab }
import ./catalog { portrait_monitor }
import ./desk { Desk }
import ./driver { band, drawn_post, enter, findings, open_file, open_plan, tab_counts, toast }
import ./fixtures { at, plan_with }
import ./geometry { point }
import ./reach { Place }

with test_tabs

const jaw_problem = "Portrait monitor’s clamp needs a 20 mm gap to the wall."

// A new desk with a Portrait monitor, which is clamped to the back edge.
fn open_portrait(wall_gap: Int, across: Int, offset: Int) -> BrowserTab {
  var plan = catalog.empty_plan()
  plan.set_desk(Desk { ..plan.desk, wall_gap })
  plan.add_screen(portrait_monitor.panel, portrait_monitor.arm, at(across, 490))
  plan.set_clamp(0, :back, offset)
  open_plan(plan)
}

test "a gap of exactly 20 mm is enough for a clamp's jaw" {
  tab = open_portrait(wall_gap: 20, across: 350, offset: 300)
  expect tab.is_visible("No problems")
  expect band(tab) == ["Left edge 50–620 mm", "Back edge 50–660 mm"]
}

test "with a gap of 19 mm, a clamp has to move to a side edge" {
  tab = open_portrait(wall_gap: 20, across: 350, offset: 300)
  enter(tab, "Gap to wall mm", "19")
  expect findings(tab) == [jaw_problem] and band(tab) == ["Left edge 50–620 mm"]
  expect tab.count(css(".lane .verdict-blocked[x1='50'][x2='660'][y1='-24']")) == 1

  tab.click("Fitting sheet")
  expect tab.texts(css("figcaption")) == ["Drawing {jaw_problem}"]
  tab.click("Close")

  tab.click("Place the clamps")
  post = drawn_post(tab, 0)
  expect tab.value("Clamped to") == "left" and post.x == 50.0 and 50.0 <= post.y <= 620.0
  expect tab.is_visible("No problems")
}

test "against the wall, a screen that only the back edge reaches has no band" {
  tab = open_portrait(wall_gap: 0, across: 800, offset: 800)
  expect drawn_post(tab, 0) == point(800, 50) and findings(tab) == [jaw_problem]
  expect tab.texts(css(".coverage .badge")) == ["Every position in reach causes a clash"]

  tab.click("Place the clamps")
  expect drawn_post(tab, 0) == point(800, 50) and tab.is_disabled("Undo")
  expect toast(tab).ends_with("Back clamps need a 20 mm gap to the wall.")

  enter(tab, "Gap to wall mm", "20")
  expect band(tab) == ["Back edge 490–1110 mm"]
}

test "each back clamp that has no room is listed once, and counts in every arrangement" {
  var plan = plan_with([at(400, 600), at(1000, 600), at(1700, 600)], wall_gap: 19)
  plan.set_clamp(2, :right, 100)
  plan.copy_arrangement(0)
  tab = open_plan(plan)
  jaws = ["A", "B"].map(name => "{name}’s clamp needs a 20 mm gap to the wall.")
  expect findings(tab) == jaws
  expect tab_counts(tab) == ["2 problems", "2 problems"]

  tab.click("Fitting sheet")
  expect tab.texts(css("tbody tr")) == [
    "A Back edge, 400 mm from the left, no room for its jaw 300 + 300 + 100 mm 5.00 of 8.00 kg",
    "B Back edge, 1000 mm from the left, no room for its jaw 300 + 300 + 100 mm 5.00 of 8.00 kg",
    "C Right edge, 100 mm from the back 300 + 300 + 100 mm 5.00 of 8.00 kg",
  ]
  expect tab.texts(css("figcaption p")) == jaws + jaws
}

test "a desk that's against the wall opens with its clamp where it was" {
  tab = open_tab("/")
  open_file(tab, json.encode(plan_with([at(700, 600)], wall_gap: 0)).bytes)
  if each(false, true) { tab.reload() }
  expect drawn_post(tab, 0) == point(700, 50)
  expect findings(tab) == ["A’s clamp needs a 20 mm gap to the wall."]
}
