// Swiping and dragging in a window that's too small for the page.
import json
import test_tabs { BrowserTab, css }
import ./desk { Desk }
import ./driver { enter, open_touch_screen }
import ./fixtures { test_arm }
import ./plan { Panel, Plan }
import ./reach { Place }

with test_tabs

fn scrolled(tab: BrowserTab) -> F64 { -tab.bounding_box(css(".app")).y }

fn scroll_to(tab: BrowserTab, top: F64) { tab.scroll_by(css(".app"), 0.0, top - scrolled(tab)) }

// The finger starts at a point of the window, and is left down.
fn swipe(tab: BrowserTab, x: F64, y: F64, down: F64) {
  top = scrolled(tab)
  tab.finger_down(css(".app"), x, top + y)
  tab.finger_move(css(".app"), x, top + y + down)
}

// A finger goes through points of the example's drawing. A step that names the stage would scroll
// it into view first, so these are turned into the page's pixels.
fn slide(tab: BrowserTab, path: [(Int, Int)]) {
  (stage, top) = (tab.bounding_box(css("#stage")), scrolled(tab))
  scale = min(stage.width / 2200.0, stage.height / 1240.0)
  for index, (across, forward) in path {
    x = stage.x + stage.width / 2.0 + F64(across - 900) * scale
    y = top + stage.y + stage.height / 2.0 + F64(forward - 430) * scale
    if index == 0 { tab.finger_down(css(".app"), x, y) } else { tab.finger_move(css(".app"), x, y) }
  }

  tab.finger_up()
}

test "on a phone that's held sideways, swipes get to the last field and back to the toolbar" {
  set_time_limit(120s)
  (width, height) = each((844, 390), (667, 375))
  tab = open_touch_screen()
  tab.resize(width, height)
  scroll_to(tab, 200.0)
  expect scrolled(tab) == 200.0
  for _ in 0..10 {
    swipe(tab, 5.0, 300.0, -200.0)
    tab.finger_up()
  }

  last = tab.bounding_box("Tilt back °")
  expect 0.0 <= last.y and last.y + last.height <= F64(height)
  for _ in 0..10 {
    swipe(tab, 5.0, 100.0, 200.0)
    tab.finger_up()
  }

  expect scrolled(tab) == 0.0 and tab.is_disabled("Undo")

  scroll_to(tab, 200.0)
  slide(tab, [(1000, 650), (1000, 550)])
  expect tab.value("Forward mm") == "500" and scrolled(tab) == 200.0
}

// Its one screen lies flat, and hides all of the floor.
fn covered_desk() -> Plan {
  var plan = Plan("Covered", Desk { width: 600, depth: 400, wall_gap: 100 })
  panel = Panel { name: "Table", width: 1500, height: 1500, weight: 5.00 }
  plan.add_screen(panel, test_arm, Place { x: 300, y: 300, tilt: 90 })
  plan
}

// Whether a swipe from each corner of a 40 px square moves the page and not the screen.
fn scrolls_page(tab: BrowserTab, x: F64, y: F64, top: F64, down: F64) -> Bool {
  place = tab.value("Forward mm")
  [(1.0, 1.0), (39.0, 1.0), (1.0, 39.0), (39.0, 39.0)].all(((right, below)) => {
    scroll_to(tab, top)
    swipe(tab, x + right, y + below, down)
    is_good = scrolled(tab) != top and tab.value("Forward mm") == place
    tab.cancel_touch()
    is_good
  })
}

test "wherever the drawing is in the window, some area of 40 px each way scrolls the page" {
  set_time_limit(4m)
  (width, height) = each((844, 390), (667, 375), (932, 430), (390, 400), (320, 240))
  tab = open_touch_screen()
  tab.store(:local, "plan", json.encode(covered_desk()))
  tab.resize(width, height)
  (stage, page) = (tab.bounding_box(css("#stage")), tab.bounding_box(css(".app")))

  // The drawing is at the window's bottom, in its middle, and at its top.
  for share in [1.0, 0.5, 0.0] {
    wanted = stage.y + (stage.height - F64(height)) * share
    top = wanted.round().clamp(0.0, page.height.floor() - F64(height))
    swipes = [(0.0, 50.0), (F64(height - 40), -50.0), (50.0, -50.0)]
    expect [F64(width - 40), 0.0].any(
      x => swipes.any(((y, down)) => scrolls_page(tab, x, y, top, down))
    )
  }

  expect tab.is_disabled("Undo")
}

test "a finger that starts on any piece drags it, and doesn't scroll the page" {
  tab = open_touch_screen()
  tab.resize(844, 390)
  (top, from, to, field, value) = each(
    (150.0, (450, 345), (450, 545), "Forward mm", "530"),
    (150.0, (1330, 50), (1790, 400), "From the back mm", "400"),
    (250.0, (1000, 870), (1200, 600), "Turn °", "-90"),
  )
  scroll_to(tab, top)
  slide(tab, [from, to])
  expect tab.value(field) == value and scrolled(tab) == top
}

test "so does one on an outline, even once that has come into reach and gone" {
  tab = open_touch_screen()
  tab.resize(844, 390)
  enter(tab, "Across mm", "300")
  scroll_to(tab, 250.0)
  slide(tab, [(100, 700), (900, 700), (900, 500)])
  expect (tab.value("Across mm"), tab.value("Forward mm")) == ("1100", "400")
  expect tab.count(css(".wanted")) == 0 and scrolled(tab) == 250.0
}

test "the drawing gives up width only where it could fill the window, and then just a strip" {
  tab = open_touch_screen()
  (width, height, strip) = each((390, 844, 0.0), (844, 390, 44.0))
  tab.resize(width, height)
  expect tab.bounding_box(css(".drawing")).width - tab.bounding_box(css("#stage")).width == strip
}
