import test_tabs { css, open_tab, wait }
import ./driver {
  arrangement_tab, drag, drawn_lengths, drawn_link, drawn_plate, drawn_post, findings, grab,
  move_to, tab_counts,
}

with test_tabs

test "the arm follows a dragged screen, in that arrangement alone" {
  tab = open_tab("/")
  grab(tab, 1100, 650)
  move_to(tab, 1300, 600)
  expect drawn_plate(tab, 0) == point(1200, 550)
  expect drawn_lengths(tab, 0) == [300.0, 340.0, 90.0]
  tab.pointer_up()
  move_to(tab, 900, 600)
  expect drawn_plate(tab, 0) == point(1200, 550)
  tab.click(arrangement_tab("Side by side"))
  wait(1s)
  expect drawn_plate(tab, 0) == point(1260, 440)
}

// The wrist is wanted 800 mm from the post, at 480 across and 640 down, and the links span 640.
test "a screen that's dragged out of reach leaves an outline, and the arm doesn't stretch" {
  tab = open_tab("/")
  expect tab.count(css(".wanted")) == 0
  drag(tab, (1000, 600), (850, 780))
  expect drawn_lengths(tab, 0) == [300.0, 340.0, 90.0]
  expect drawn_plate(tab, 0) == point(946, 652)
  expect tab.attribute(css(".wanted rect"), "transform") == "translate(850 780) rotate(0)"
  expect findings(tab) == ["Drawing: Pen display is out of its arm’s reach, by 160 mm."]
  expect tab_counts(tab) == ["1 problem", "Clear", "Clear"]
}

test "the handle turns the screen toward the pointer" {
  tab = open_tab("/")
  drag(tab, (1000, 870), (800, 800))
  (wrist, plate) = drawn_link(tab, 0, 2)
  expect wrist.heading_to(plate) == 4500
  expect drawn_plate(tab, 0) == point(1000, 600)
}

test "a clamp slides along the edge and round the corner" {
  tab = open_tab("/")
  grab(tab, 1340, 60)
  move_to(tab, 1212, 200)
  expect (drawn_post(tab, 0), drawn_plate(tab, 0)) == (point(1200, 50), point(1000, 600))
  move_to(tab, 1900, 410)
  tab.pointer_up()
  expect drawn_post(tab, 0) == point(1750, 400)
}

test "two clamps in one spot are marked where they meet" {
  tab = open_tab("/")
  expect tab.count(css(".clash")) == 0
  drag(tab, (1330, 50), (700, 50))
  expect findings(tab).has("Drawing: Pen display’s clamp overlaps Color monitor’s clamp.")
  expect tab.count(css(`.clash[transform="translate(660 50)"]`)) == 1
}

test "Escape puts back what's being dragged" {
  tab = open_tab("/")
  grab(tab, 1000, 600)
  move_to(tab, 1200, 500)
  tab.press("escape")
  move_to(tab, 1250, 500)
  tab.pointer_up()
  expect drawn_plate(tab, 0) == point(1000, 600)
}

test "a second finger doesn't take over, and an interrupted touch changes nothing" {
  tab = open_tab("/")
  stage = css("#stage")
  tab.finger_down(stage, 1000.0, 600.0)
  tab.finger_down(stage, 450.0, 350.0, finger: 2)
  tab.finger_move(stage, 400.0, 400.0, finger: 2)
  tab.finger_up(finger: 2)
  tab.finger_move(stage, 1200.0, 550.0)
  expect (drawn_plate(tab, 0), drawn_plate(tab, 1)) == (point(1200, 550), point(450, 330))
  tab.cancel_touch()
  expect drawn_plate(tab, 0) == point(1000, 600)
}

test "the arrow keys move a screen or a clamp" {
  tab = open_tab("/")
  tab.press_in("Move Color monitor", "down")
  tab.press("shift+left")
  expect drawn_plate(tab, 1) == point(400, 340)
  tab.press("]")
  expect tab.value("Turn °") == "-20"
  tab.press_in("Move Color monitor’s clamp", "right")
  expect drawn_post(tab, 1) == point(630, 50)
}
