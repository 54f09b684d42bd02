// Swiping and dragging in a window that's too small for the page.
import test_tabs { BrowserTab, css }
import ./driver { open_touch_screen, touch }

with test_tabs

fn scrolled(tab: BrowserTab) -> F64 { -tab.bounding_box(css(".app")).y }

fn scroll_to(tab: BrowserTab, top: F64) { tab.scroll_by(css(".app"), 0.0, top - scrolled(tab)) }

// The finger starts at a point of the window, and is left down.
fn swipe(tab: BrowserTab, x: F64, y: F64, down: F64) {
  top = scrolled(tab)
  tab.finger_down(css(".app"), x, top + y)
  tab.finger_move(css(".app"), x, top + y + down)
}

test "on a phone that's held sideways, swipes get to the last field and back to the toolbar" {
  set_time_limit(120s)
  (width, height) = each((844, 390), (667, 375))
  tab = open_touch_screen()
  tab.resize(width, height)
  scroll_to(tab, 200.0)
  expect scrolled(tab) == 200.0
  for _ in 0..10 {
    swipe(tab, 5.0, 300.0, -200.0)
    tab.finger_up()
  }

  last = tab.bounding_box("Tilt back °")
  expect 0.0 <= last.y and last.y + last.height <= F64(height)
  for _ in 0..10 {
    swipe(tab, 5.0, 100.0, 200.0)
    tab.finger_up()
  }

  expect scrolled(tab) == 0.0 and tab.is_disabled("Undo")

  scroll_to(tab, 200.0)
  touch(tab, (1000, 650), (1000, 550))
  expect tab.value("Forward mm") == "500" and scrolled(tab) == 200.0
}
