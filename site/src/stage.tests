import test_tabs { open_tab, wait }
import ./driver { arrangement_tab, drawn_lengths, drawn_plate, drawn_post, number }
import ./geometry { point }

with test_tabs

test "a first visit draws the example desk to scale" {
  tab = open_tab("/")
  expect (number(tab, "#stage .desk", "width"), number(tab, "#stage .desk", "height"))
    == (1800.0, 800.0)
  expect number(tab, "#stage .wall", "y") + number(tab, "#stage .wall", "height") == -120.0
  expect drawn_lengths(tab, 0) == [300.0, 340.0, 90.0]
  expect drawn_lengths(tab, 1) == [260.0, 300.0, 90.0]
  expect (drawn_post(tab, 0), drawn_plate(tab, 0)) == (point(1330, 50), point(1000, 600))
  expect tab.is_visible("No problems")

  // A panel that's 380 mm high and 40 mm thick covers 380 sin 60° + 40 cos 60° when it's tilted.
  expect number(tab, "#stage .tone-0 .case", "height").round() == 349.0
  expect number(tab, "#stage .tone-0 .case", "width") == 640.0
}

test "each arrangement has its own places, and the same clamps" {
  tab = open_tab("/")
  tab.click(arrangement_tab("Judging color"))
  wait(1s)
  expect (drawn_post(tab, 0), drawn_plate(tab, 0)) == (point(1330, 50), point(1560, 520))
  expect (drawn_post(tab, 1), drawn_plate(tab, 1)) == (point(620, 50), point(900, 380))
}
