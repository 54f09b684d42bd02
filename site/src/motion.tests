import test_tabs { BrowserTab, css, open_tab, wait }
import ./driver {
  arrangement_tab, choose_for_arrangement, drawn_lengths, drawn_plate, enter, open_plan,
}
import ./fixtures { at, blocked_example, example_with_pen_at, no_clear_way }
import ./geometry { Point, point }

with test_tabs

fn plates(tab: BrowserTab) -> List<Point> { [drawn_plate(tab, 0), drawn_plate(tab, 1)] }

// Each move that's seen in the next few seconds, as its screen and the place where that stops. A
// frame can hold the end of one move and the start of the next, but by then both are very slow.
fn watch(tab: BrowserTab) -> List<(Int, Point)> {
  var seen = List<(Int, Point)>(), last = plates(tab)
  for _ in 0..130 {
    wait(17ms)
    now = plates(tab)
    expect drawn_lengths(tab, 0) == [300.0, 340.0, 90.0]
    expect drawn_lengths(tab, 1) == [260.0, 300.0, 90.0]
    steps = [0, 1].map(it => now[it].distance(last[it]))
    expect min(steps[0], steps[1]) < 5.0
    screen = if steps[0] > steps[1] { 0 } else { 1 }
    if seen.last() is some((moving, _)) { seen[seen.size - 1].1 = now[moving] }
    if steps[screen] >= 5.0 and seen.last()?.0 != screen { seen.push((screen, now[screen])) }
    last = now
  }

  seen
}

test "a switch plays one screen at a time, and in reverse on the way back" {
  set_time_limit(120s)
  tab = open_tab("/")
  tab.click(arrangement_tab("Judging color"))
  expect watch(tab) == [(0, point(1560, 520)), (1, point(900, 380))]
  tab.click(arrangement_tab("Drawing"))
  expect watch(tab) == [(1, point(450, 330)), (0, point(1000, 600))]
}

test "Color monitor stands still until Pen display has arrived" {
  tab = open_tab("/")
  tab.click(arrangement_tab("Judging color"))
  while drawn_plate(tab, 0) != point(1560, 520) {
    expect drawn_plate(tab, 1) == point(450, 330)
    wait(10ms)
  }
}

test "a switch plays through its stops" {
  set_time_limit(120s)
  tab = open_plan(example_with_pen_at(1500, 660))
  tab.click(arrangement_tab("Judging color"))
  expect watch(tab)
    == [(0, point(1260, 440)), (1, point(550, 430)), (0, point(1500, 660)), (1, point(900, 380))]
}

test "a switch that's blocked or not checked swings all the arms at once" {
  tab = open_plan(blocked_example())
  if each(false, true) { enter(tab, "Gap to wall mm", "40") }
  (start, end) = (plates(tab), [point(1450, 600), point(900, 380)])
  tab.click(arrangement_tab("Judging color"))
  wait(275ms)
  for screen, plate in plates(tab) {
    expect plate.distance(start[screen]) > 100.0 and plate.distance(end[screen]) > 100.0
  }

  wait(320ms)
  expect plates(tab) == end
}

test "a switch that's interrupted is finished first, with no jump" {
  set_time_limit(120s)
  tab = open_tab("/")
  tab.click(arrangement_tab("Judging color"))
  wait(200ms)
  midway = plates(tab)
  tab.click(arrangement_tab("Side by side"))
  expect plates(tab) == midway
  wait(170ms)
  expect drawn_plate(tab, 0) == point(1560, 520)
  expect drawn_plate(tab, 1).distance(point(900, 380)) < 20.0
  expect watch(tab) == [(1, point(550, 430)), (0, point(1260, 440))]
}

test "the links keep their lengths on the way, even when a switch is interrupted" {
  tab = open_tab("/")
  tab.click(arrangement_tab("Judging color"))
  wait(250ms)
  midway = drawn_plate(tab, 0)
  expect midway.distance(point(1000, 600)) > 50.0 and midway.distance(point(1560, 520)) > 50.0
  tab.click(arrangement_tab("Side by side"))
  for _ in 0..15 {
    wait(70ms)
    expect drawn_lengths(tab, 0) == [300.0, 340.0, 90.0]
  }

  expect drawn_plate(tab, 0) == point(1260, 440)
}

test "a screen can be removed during a switch" {
  tab = open_tab("/")
  tab.click(arrangement_tab("Judging color"))
  wait(100ms)
  tab.click("Remove Pen display")
  expect drawn_plate(tab, 0) == point(900, 380)
}

const blocked_switch = css(".findings button", text: no_clear_way)

// Pen display's left side is at 1130, and Color monitor's right end is 370 mm from its plate.
test "choosing a blocked switch shows its first hit, with a marker" {
  tab = open_plan(blocked_example())
  tab.click(arrangement_tab(each("Drawing", "Judging color")))
  wait(100ms)
  tab.click(blocked_switch)
  wait(2s)
  [pen, color] = plates(tab) else panic("there are two screens")
  expect pen == point(1450, 600)
  expect color.distance(point(450, 330)) > 100.0 and color.distance(point(900, 380)) > 50.0
  marker = tab.attribute(css(".clash"), "transform") else panic("there's a marker")
  expect marker.starts_with("translate(113")
  expect 755.0 < color.x < 775.0
  expect tab.has_text(css(".partway"), "Partway from Drawing to Judging color.")
}

type Exit = button | own_tab | screen_removed | arrangement_deleted

test "the first hit gives way to the arrangement, and doesn't come back" {
  tab = open_plan(blocked_example())
  tab.click(blocked_switch)
  expect tab.count(css(".clash")) == 1
  match each(Exit.all) {
    :button => tab.click("Back to Drawing")
    :own_tab => tab.click(arrangement_tab("Drawing"))
    :arrangement_deleted => {
      choose_for_arrangement(tab, "Delete")
      tab.click("Undo")
    }
    :screen_removed => {
      tab.click("Remove Pen display")
      tab.click("Undo")
    }
  }

  wait(1s)
  expect plates(tab) == [point(1000, 600), point(450, 330)] and tab.count(css(".clash")) == 0
}

test "the first hit of a switch between two other arrangements is shown from the earlier" {
  var plan = example_with_pen_at(1450, 600)
  plan.set_place(2, 1, at(550, 1000))
  tab = open_plan(plan)
  tab.click(arrangement_tab("Side by side"))
  tab.click(blocked_switch)
  expect tab.is_visible("Its place in Drawing") and drawn_plate(tab, 0) == point(1450, 600)
  expect tab.count(css(".wanted")) == 0
}
