import test_tabs { open_tab, wait }
import ./driver { arrangement_tab, drawn_lengths, drawn_plate }
import ./geometry { point }

with test_tabs

test "the links keep their lengths on the way, even when a glide is interrupted" {
  tab = open_tab("/")
  tab.click(arrangement_tab("Judging color"))
  wait(250ms)
  midway = drawn_plate(tab, 0)
  expect midway.distance(point(1000, 600)) > 50.0 and midway.distance(point(1560, 520)) > 50.0
  tab.click(arrangement_tab("Side by side"))
  for _ in 0..10 {
    wait(70ms)
    expect drawn_lengths(tab, 0) == [300.0, 340.0, 90.0]
  }

  expect drawn_plate(tab, 0) == point(1260, 440)
}

test "a screen can be removed during a glide" {
  tab = open_tab("/")
  tab.click(arrangement_tab("Judging color"))
  wait(100ms)
  tab.click("Remove Pen display")
  expect drawn_plate(tab, 0) == point(900, 380)
}
