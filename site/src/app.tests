import test_tabs { css, open_tab, wait }
import ./driver {
  arrangement_tab, drawn_lengths, drawn_plate, drawn_post, enter, findings, number, open_plan,
  toast,
}
import ./fixtures { at, blocked_example, plan_with, rigid_arm, trading_places }
import ./geometry { point }
import ./plan { Panel }
import ./reach { Place }

with test_tabs

test "a first visit draws the example desk to scale" {
  tab = open_tab("/")
  expect (number(tab, "#stage .desk", "width"), number(tab, "#stage .desk", "height"))
    == (1800.0, 800.0)
  expect number(tab, "#stage .wall", "y") + number(tab, "#stage .wall", "height") == -120.0
  expect drawn_lengths(tab, 0) == [300.0, 340.0, 90.0]
  expect drawn_lengths(tab, 1) == [260.0, 300.0, 90.0]
  expect (drawn_post(tab, 0), drawn_plate(tab, 0)) == (point(1330, 50), point(1000, 600))
  expect tab.is_visible("No problems")

  // A panel that's 380 mm high and 40 mm thick covers 380 sin 60° + 40 cos 60° when it's tilted.
  expect number(tab, "#stage .tone-0 .case", "height").round() == 349.0
  expect number(tab, "#stage .tone-0 .case", "width") == 640.0
}

test "each arrangement has its own places, and the same clamps" {
  tab = open_tab("/")
  tab.click(arrangement_tab("Judging color"))
  wait(1s)
  expect (drawn_post(tab, 0), drawn_plate(tab, 0)) == (point(1330, 50), point(1560, 520))
  expect (drawn_post(tab, 1), drawn_plate(tab, 1)) == (point(620, 50), point(900, 380))
}

test "placing the clamps mends a bad position, in one step that can be undone" {
  tab = open_tab("/")
  enter(tab, "From the left mm", "100")
  expect findings(tab).size >= 3
  tab.click("Place the clamps")
  expect findings(tab) == [] and drawn_post(tab, 0) == point(1310, 50)
  tab.click("Place the clamps")
  tab.click("Undo")
  expect (drawn_post(tab, 0), drawn_post(tab, 1)) == (point(100, 50), point(620, 50))
}

test "placing the example's clamps keeps the first choice, which blocks no switch" {
  tab = open_tab("/")
  tab.click("Place the clamps")
  expect (drawn_post(tab, 0), drawn_post(tab, 1)) == (point(1310, 50), point(660, 50))
  expect toast(tab) == "Each clamp now serves every arrangement."
}

test "placing the clamps frees a blocked switch" {
  tab = open_plan(blocked_example())
  expect findings(tab).size == 1
  tab.click("Place the clamps")
  expect (drawn_post(tab, 0), drawn_post(tab, 1)) != (point(1220, 50), point(660, 50))
  expect tab.is_visible("No problems") and toast(tab) == "Each clamp now serves every arrangement."
}

test "if no positions free a switch, the clamps take the first choice, with a warning" {
  tab = open_plan(trading_places())
  tab.click("Place the clamps")
  expect (drawn_post(tab, 0), drawn_post(tab, 1)) == (point(650, 50), point(980, 50))
  expect toast(tab) == "Each clamp serves every arrangement, but a switch is still blocked."
  expect tab.count(css(".toast[data-kind=warning]")) == 1
}

test "a screen that no clamp can serve is named, and nothing moves" {
  tab = open_tab("/")
  enter(tab, "Forearm mm", "100")
  tab.click("Place the clamps")
  expect tab.has_text(css(".toast"), "No position serves Pen display in every arrangement.")
  expect (drawn_post(tab, 0), drawn_post(tab, 1)) == (point(1330, 50), point(620, 50))
}

// Each rigid arm only reaches from the left edge, where the two clamps would be 90 mm apart.
test "a crowded desk's message mentions the wall just when the gap is too narrow" {
  (wall_gap, ending) = each((19, " Back clamps need a 20 mm gap to the wall."), (20, ""))
  var plan = plan_with([400, 490].map(y => Place { x: 750, y, turn: -90 }), wall_gap)
  for screen in 0..2 {
    plan.set_arm(screen, rigid_arm)
    plan.set_panel(screen, Panel { ..plan.screens[screen].panel, width: 100 })
  }

  tab = open_plan(plan)
  tab.click("Place the clamps")
  advice = "Try moving the screens apart.{ending}"
  expect toast(tab) == "No positions were found that keep the arms apart. {advice}"
  expect tab.is_disabled("Undo")
}

test "the help lists the keys" {
  tab = open_tab("/")
  tab.click("How it works")
  expect tab.is_visible("Cancel a drag")
  tab.press("escape")
  expect not tab.is_visible("Cancel a drag")
}

test "the help gives the limits of the switches' check" {
  tab = open_tab("/")
  tab.click("How it works")
  expect tab.has_text(css("dialog"), "a mark in a band can still block a switch")
  expect tab.has_text(css("dialog"), "flipping an elbow or adding an arrangement may free one")
}

test "the help opens at its top, even in a short window" {
  tab = open_tab("/")
  tab.resize(1280, 600)
  tab.click("How it works")
  expect tab.bounding_box(css("dialog h2")).y > 0.0
}

test "the problems of the arrangement that's shown come first" {
  tab = open_tab("/")
  enter(tab, "Forearm mm", "50")
  expect findings(tab)[0].starts_with("Drawing:")
  tab.click(arrangement_tab("Judging color"))
  expect findings(tab)[0].starts_with("Judging color:")
}

// The elbow can only bend backward from this clamp, and then needs 215 mm behind the desk.
test "an elbow in the wall takes away the all clear, whichever arrangement has it" {
  var plan = plan_with([at(640, 510)], wall_gap: 200)
  for _ in 0..5 { plan.copy_arrangement(0) }
  faulty = each(0, 3, 5)
  plan.set_place(faulty, 0, at(1000, 150))
  tab = open_plan(plan)
  expect findings(tab) == ["{plan.arrangements[faulty].name}: A’s arm hits the wall."]
  expect not tab.is_visible("No problems")
}

test "six arrangements fit a phone and a laptop" {
  tab = open_tab("/")
  tab.resize(each(390, 1280), 800)
  for _ in 0..3 { tab.click("Add an arrangement") }
  expect not tab.overflows_horizontally(css("html"))
  expect not tab.overflows_horizontally(css("[role=tablist]"))
}

test "whatever is clicked and typed, each screen is drawn on one arm" {
  set_time_limit(120s)
  tab = open_tab("/")
  for _ in 0..4 {
    tab.run_random_steps(20)
    expect tab.count(css("#stage .links")) == tab.count(css("#stage .display"))
  }
}
