import test_tabs { css, open_tab }
import ./driver {
  drag, drawn_link, drawn_plate, enter, grab, move_to, open_plan, open_saved, readings,
  save_elsewhere, stored_plan,
}
import ./fixtures { plan_with }
import ./geometry { point }

with test_tabs

test "a whole drag is one step to undo, and a click is none" {
  tab = open_tab("/")
  drag(tab, (1000, 600), (1000, 600))
  expect tab.is_disabled("Undo")
  grab(tab, 1000, 600)
  for x in [1050, 1100, 1150] { move_to(tab, x, 600) }
  tab.pointer_up()
  tab.click("Undo")
  expect drawn_plate(tab, 0) == point(1000, 600) and tab.is_disabled("Undo")
  tab.press("ctrl+shift+z")
  expect drawn_plate(tab, 0) == point(1150, 600) and tab.is_disabled("Redo")
}

test "each nudge and each flip is one step to undo" {
  tab = open_tab("/")
  tab.press_in("Move Pen display", "right")
  tab.press("shift+up")
  expect (tab.value("Across mm"), tab.value("Forward mm")) == ("1010", "550")
  expect readings(tab)[1] == "71°"
  tab.click("Flip the elbow")
  expect readings(tab)[..3] == ["76°", "-71°", "-5°"]
  for _ in 0..3 {
    expect stored_plan(tab) != catalog.example_plan()
    tab.click("Undo")
  }

  expect stored_plan(tab) == catalog.example_plan() and tab.is_disabled("Undo")
}

test "Undo keeps 1,000 steps" {
  set_time_limit(5m)
  tab = open_plan(plan_with([]))
  for gap in 0..=1000 { enter(tab, "Gap to wall mm", "{gap}") }
  for _ in 0..1000 { tab.click("Undo") }
  expect tab.value("Gap to wall mm") == "0" and tab.is_disabled("Undo")
}

test "Undo in the middle of a drag takes back only that drag" {
  tab = open_tab("/")
  drag(tab, (1000, 600), (1100, 600))
  grab(tab, 1100, 600)
  move_to(tab, 1200, 600)
  tab.press("ctrl+z")
  move_to(tab, 1250, 600)
  tab.pointer_up()
  expect drawn_plate(tab, 0) == point(1100, 600)
}

test "a key that moves the screen in the middle of a drag ends it, and both are one step" {
  (key, across, turn) = each(("]", "1100", "5"), ("right", "1110", "0"))
  tab = open_tab("/")
  grab(tab, 1000, 600)
  move_to(tab, 1100, 600)
  tab.press(key)
  move_to(tab, 1200, 600)
  tab.pointer_up()
  expect (tab.value("Across mm"), tab.value("Turn °")) == (across, turn)
  tab.click("Undo")
  expect stored_plan(tab) == catalog.example_plan() and tab.is_disabled("Undo")
}

test "changes and their undoing outlast a reload" {
  tab = open_tab("/")
  for key in ["]", "]", "[", "ctrl+z"] { tab.press(key) }
  tab.reload()
  (wrist, plate) = drawn_link(tab, 0, 2)
  expect wrist.heading_to(plate) == 1000
}

test "two tabs build on each other's changes, and neither can undo the other's" {
  (first, second) = (open_tab("/"), open_tab("/"))
  first.press_in("Move Pen display", "right")
  second.press_in("Move Pen display", "up")
  expect drawn_plate(first, 0) == point(1010, 590)
  expect first.is_disabled("Undo") and second.is_enabled("Undo")
}

test "another tab's change ends a drag, and isn't overwritten by the drop" {
  tab = open_tab("/")
  drag(tab, (1000, 600), (1100, 600))
  grab(tab, 1100, 600)
  move_to(tab, 1200, 600)
  save_elsewhere(tab, `"x":450`, `"x":400`, is_asleep: false)
  tab.pointer_up()
  expect (drawn_plate(tab, 0), drawn_plate(tab, 1)) == (point(1100, 600), point(400, 330))
}

test "a tab that has been asleep doesn't erase what another did meanwhile" {
  tab = open_tab("/")
  tab.press("]")
  save_elsewhere(tab, `"x":450`, `"x":400`, is_asleep: true)
  tab.press("]")
  tab.reload()
  expect drawn_plate(tab, 1) == point(400, 330)
}

type Step = type_length | drag_screen | nudge_clamp | place_clamps | add_arrangement | undo | redo

test "no step saves over a desk that this tab hasn't shown" {
  tab = open_tab("/")
  for key in ["]", "]", "ctrl+z"] { tab.press(key) }
  save_elsewhere(tab, `"x":450`, `"x":400`, is_asleep: true)
  newer = tab.stored(:local, "plan")
  match each(Step.all) {
    :type_length => enter(tab, "Forearm mm", "350")
    :drag_screen => drag(tab, (1000, 600), (1100, 600))
    :nudge_clamp => tab.press_in("Move Pen display’s clamp", "right")
    :place_clamps => tab.click("Place the clamps")
    :add_arrangement => tab.click("Add an arrangement")
    :undo => tab.click("Undo")
    :redo => tab.click("Redo")
  }

  expect tab.stored(:local, "plan") == newer
  expect drawn_plate(tab, 1) == point(400, 330) and tab.is_disabled("Undo")
  expect tab.texts(css(".toast")).size == 1 and tab.has_text(css(".toast"), "another tab")
}

test "changes go on, and can be undone, while the browser has no room to save them" {
  tab = open_tab("/")
  tab.press("]")
  tab.set_storage_full(true)
  for key in ["]", "]", "]", "ctrl+z"] { tab.press(key) }
  expect tab.value("Turn °") == "15" and tab.has_text(css("body"), "couldn't be saved")
}

test "a saved plan that's damaged gives way to the example" {
  tab = open_saved(`{"title":"Half a`)
  expect tab.has_text(css(".toast"), "couldn’t be read")
  expect drawn_plate(tab, 0) == point(1000, 600)
}
