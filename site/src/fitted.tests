// What the page does with a clamp that's ticked as already fitted.
import test_tabs { BrowserTab, css, open_tab }
import ./driver {
  add_preset, drag, drawn_lengths, drawn_plate, drawn_post, enter, findings, open_file, open_plan,
  open_saved, save_elsewhere, select_screen, toast,
}
import ./fixtures { at, old_example, plan_with, portrait_pair }
import ./geometry { point }

with test_tabs

fn toggle(tab: BrowserTab, screen: Str) {
  select_screen(tab, screen)
  tab.click("Already fitted")
}

// Whether each screen's box is ticked. The drawing has to have a padlock for just those.
fn ticks(tab: BrowserTab) -> List<Bool> {
  var found = List<Bool>()
  for index, name in tab.texts(css(".screen-name")) {
    select_screen(tab, name)
    found.push(tab.is_checked("Already fitted"))
    expect tab.count(css(".padlock.tone-{index}")) == if found[index] { 1 } else { 0 }
  }

  found
}

// How far along the back edge the two clamps are drawn.
fn back_offsets(tab: BrowserTab) -> (F64, F64) {
  (first, second) = (drawn_post(tab, 0), drawn_post(tab, 1))
  expect first.y == 50.0 and second.y == 50.0
  (first.x, second.x)
}

fn clamps_on_sheet(tab: BrowserTab) -> List<Text> {
  tab.click("Fitting sheet")
  clamps = tab.texts(css("tbody tr > :nth-child(2)"))
  tab.click("Close")
  clamps
}

test "Place the clamps leaves a clamp while it's ticked, and the sheet says that it's fitted" {
  tab = open_tab("/")
  expect ticks(tab) == [false, false]
  toggle(tab, "Pen display")
  tab.click("Place the clamps")
  expect back_offsets(tab) == (1330.0, 660.0) and tab.is_visible("No problems")
  expect clamps_on_sheet(tab)
    == ["Back edge, 1330 mm from the left, already fitted", "Back edge, 660 mm from the left"]

  toggle(tab, "Pen display")
  tab.click("Place the clamps")
  expect back_offsets(tab) == (1310.0, 660.0)
}

test "no drag, key, field or button moves a fitted clamp, but all else still moves" {
  tab = open_tab("/")
  controls = ["Clamped to", "From the left mm", "Back edge 1180–1440 mm"]
  expect controls.all(it => tab.is_enabled(it))
  toggle(tab, "Pen display")
  expect tab.attribute(css(".padlock"), "transform") == "translate(1330 50)"
  drag(tab, (1330, 50), (1200, 50))
  tab.press_in("Move Pen display’s clamp", "right")
  expect back_offsets(tab) == (1330.0, 620.0) and controls.all(it => tab.is_disabled(it))

  drag(tab, (1000, 600), (1050, 600))
  enter(tab, "Forearm mm", "350")
  drag(tab, (620, 50), (700, 50))
  expect drawn_plate(tab, 0) == point(1050, 600) and drawn_lengths(tab, 0)[1] == 350.0
  expect back_offsets(tab) == (1330.0, 700.0)
}

test "a tick outlasts a reload and can be undone, and Place the clamps needs a clamp with none" {
  tab = open_tab("/")
  toggle(tab, "Pen display")
  tab.reload()
  expect ticks(tab) == [true, false] and tab.is_enabled("Place the clamps")
  toggle(tab, "Color monitor")
  expect tab.is_disabled("Place the clamps")
  if each(false, true) { tab.click("Undo") } else { tab.press("ctrl+z") }
  expect ticks(tab) == [true, false] and tab.is_enabled("Place the clamps")
}

test "a misplaced clamp is placed round a fitted one" {
  tab = open_tab("/")
  select_screen(tab, "Color monitor")
  enter(tab, "From the left mm", "900")
  tab.click("Already fitted")
  select_screen(tab, "Pen display")
  enter(tab, "From the left mm", "300")
  expect findings(tab).size == 3
  tab.click("Place the clamps")
  expect back_offsets(tab) == (1310.0, 900.0) and tab.is_visible("No problems")
}

test "a clamp gives up its best position to a fitted one that's listed after it" {
  tab = open_plan(portrait_pair())
  tab.click("Place the clamps")
  expect back_offsets(tab) == (600.0, 1000.0)
  tab.click("Undo")
  toggle(tab, "Portrait monitor 2")
  tab.click("Place the clamps")
  expect back_offsets(tab) == (390.0, 640.0) and tab.is_visible("No problems")
}

test "a download keeps its ticks, and one from before there were any opens with none" {
  tab = open_plan(portrait_pair())
  toggle(tab, "Portrait monitor 2")
  tab.click("Download")
  other = open_tab("/", browser: "laptop")
  open_file(other, tab.downloads()[0].body)
  expect ticks(other) == [false, true] and back_offsets(other) == (200.0, 640.0)

  open_file(other, old_example.bytes)
  expect ticks(other) == [false, false] and back_offsets(other) == (1330.0, 620.0)
}

test "a desk that the browser saved before there were ticks gives the same answers" {
  tab = open_saved(old_example.replace("Matte painter’s desk", "Ines"))
  expect tab.value("Desk name") == "Ines" and tab.is_visible("Back edge 1180–1440 mm")
  expect ticks(tab) == [false, false] and tab.is_visible("No problems")
  tab.click("Place the clamps")
  expect back_offsets(tab) == (1310.0, 660.0)
}

test "a tick stays with its screen as others come and go" {
  tab = open_tab("/")
  toggle(tab, "Color monitor")
  add_preset(tab, "Laptop tray")
  expect ticks(tab) == [false, true, false]
  select_screen(tab, "Pen display")
  tab.click("Remove Pen display")
  expect ticks(tab) == [true, false] and drawn_post(tab, 0) == point(620, 50)
  select_screen(tab, "Color monitor")
  tab.click("Remove Color monitor")
  expect ticks(tab) == [false]
}

const too_small =
  "Pen display’s fitted clamp would be off a desk that small. Untick “Already fitted” first."

test "a desk that's too small for a fitted clamp is refused, with the reason" {
  tab = open_tab("/")
  toggle(tab, "Pen display")
  enter(tab, "Desk width mm", "1379")
  tab.focus("Desk depth mm")
  expect toast(tab) == too_small
  expect tab.value("Desk width mm") == "1800" and back_offsets(tab) == (1330.0, 620.0)
  enter(tab, "Desk width mm", "1380")
  expect tab.attribute(css("#stage .desk"), "width") == "1380"
  expect back_offsets(tab) == (1330.0, 620.0)
}

test "a fitted clamp on the right edge goes with that edge, and sets the least depth" {
  tab = open_tab("/")
  tab.type("Clamped to", "Right edge")
  enter(tab, "From the back mm", "400")
  tab.click("Already fitted")
  enter(tab, "Desk width mm", "1500")
  expect (tab.value("Clamped to"), tab.value("From the back mm")) == ("right", "400")
  expect tab.attribute(css(".padlock"), "transform") == "translate(1450 400)"
  enter(tab, "Desk depth mm", "449")
  expect toast(tab) == too_small and tab.attribute(css("#stage .desk"), "height") == "800"
  enter(tab, "Desk depth mm", "450")
  expect tab.attribute(css("#stage .desk"), "height") == "450"
}

test "a tab that missed another's tick can't move that clamp" {
  tab = open_tab("/")
  tab.press("]")
  save_elsewhere(tab, `"is_fitted":false`, `"is_fitted":true`, is_asleep: true)
  tab.press_in("Move Pen display’s clamp", "right")
  expect back_offsets(tab) == (1330.0, 620.0) and ticks(tab) == [true, true]
}

test "the sheet says that a clamp is fitted before it warns of its jaw" {
  tab = open_plan(plan_with([at(400, 600)], wall_gap: 19))
  toggle(tab, "A")
  expect clamps_on_sheet(tab)
    == ["Back edge, 400 mm from the left, already fitted, no room for its jaw"]
}
