import test_tabs { BrowserTab, css, open_tab, wait }
import ./driver {
  arrangement_tab, choose_for_arrangement, drawn_plate, enter, number, open_plan, open_touch_screen,
}
import ./fixtures { plan_with }
import ./geometry { point }

with test_tabs

fn names(tab: BrowserTab) -> List<Text> { tab.texts(css(".arrangements strong")) }

test "a new arrangement starts from the one that's shown, and counts until it's deleted" {
  tab = open_tab("/")
  tab.click(arrangement_tab("Judging color"))
  wait(1s)
  tab.click("Add an arrangement")
  expect tab.value("Across mm") == "1560"
  enter(tab, "Across mm", "100")
  expect tab.is_visible("No position serves every arrangement")
  choose_for_arrangement(tab, "Delete")
  expect names(tab) == ["Drawing", "Judging color", "Side by side"]
  expect tab.is_visible("Back edge 1180–1440 mm")
  expect drawn_plate(tab, 0) == point(1260, 440)
}

test "a name changes only when it's confirmed, and can't be blank" {
  tab = open_tab("/")
  choose_for_arrangement(tab, "Rename…")
  enter(tab, "Arrangement name", "  ")
  tab.type("Arrangement name", "Inking")
  tab.click("Cancel")
  expect names(tab)[0] == "Drawing"
  choose_for_arrangement(tab, "Rename…")
  enter(tab, "Arrangement name", "Sculpting")
  expect names(tab) == ["Sculpting", "Judging color", "Side by side"]
}

test "a new name for an arrangement outlasts a press outside its dialog, but not Escape" {
  tab = open_touch_screen()
  is_changed = each(true, false)
  choose_for_arrangement(tab, "Rename…")
  if is_changed { tab.type("Arrangement name", "Inking") }
  tab.point_at(css("dialog"), -50.0, -50.0)
  tab.pointer_down()
  tab.pointer_up()
  expect tab.count(css("dialog")) == if is_changed { 1 } else { 0 }
  if not is_changed { return }

  expect tab.value("Arrangement name") == "Inking"
  tab.press("escape")
  expect tab.count(css("dialog")) == 0 and tab.is_disabled("Undo")
}

test "a name that's typed for one arrangement doesn't go to another, if another tab deletes it" {
  (first, second) = (open_tab("/"), open_tab("/"))
  choose_for_arrangement(first, "Rename…")
  first.type("Arrangement name", "Inking")
  choose_for_arrangement(second, "Delete")
  first.click("Rename")
  expect names(first) == ["Judging color", "Side by side"]
}

test "a desk has from one to six arrangements" {
  tab = open_plan(plan_with([]))
  tab.click("Rename or delete this arrangement")
  expect tab.is_disabled("Delete")
  tab.press("escape")
  for _ in 0..5 { tab.click("Add an arrangement") }
  expect tab.is_disabled("Add an arrangement") and names(tab).size == 6
}

test "each thumbnail shows its own arrangement" {
  tab = open_tab("/")
  plates = [1, 2, 3].map(nth => {
    number(tab, ".arrangements [role=tab]:nth-of-type({nth}) .tone-0 line:nth-of-type(5)", "x2")
  })

  expect plates.map(x => x.round()) == [1000.0, 1560.0, 1260.0]
}
