// The page as a whole.
import test_tabs { css, open_tab }
import ./driver {
  add_preset, band, choose_for_arrangement, choose_new, enter, enter_place, findings, select_screen,
}

with test_tabs

test "README.md's example runs as shown" {
  tab = open_tab("/")
  choose_new(tab, "Empty desk")
  enter(tab, "Desk width mm", "1800")
  enter(tab, "Gap to wall mm", "120")
  add_preset(tab, "Pen display")
  enter_place(tab, across: 1000, forward: 600, turn: 0)
  add_preset(tab, "Color monitor")
  enter_place(tab, across: 450, forward: 330, turn: -25)

  tab.click("Add an arrangement")
  choose_for_arrangement(tab, "Rename…")
  enter(tab, "Arrangement name", "Judging color")
  enter_place(tab, across: 900, forward: 380, turn: 0)
  select_screen(tab, "Pen display")
  enter_place(tab, across: 1560, forward: 520, turn: 55)
  expect findings(tab) == ["Judging color: Pen display is out of its arm’s reach, by 257 mm."]
  expect band(tab) == ["Back edge 1180–1440 mm"]

  tab.click("Place the clamps")
  expect tab.is_visible("No problems")
  tab.click("Fitting sheet")
  expect tab.texts(css("tbody tr")) == [
    "Pen display Back edge, 1310 mm from the left 300 + 340 + 90 mm 7.20 of 9.00 kg",
    "Color monitor Back edge, 660 mm from the left 260 + 300 + 90 mm 9.80 of 12.00 kg",
  ]
  expect tab.texts(css(".switching li"))
    == ["Drawing to Judging color: Pen display, then Color monitor."]
}

test "six arrangements fit a phone and a laptop" {
  tab = open_tab("/")
  tab.resize(each(390, 1280), 800)
  for _ in 0..3 { tab.click("Add an arrangement") }
  expect not tab.overflows_horizontally(css("html"))
  expect not tab.overflows_horizontally(css("[role=tablist]"))
}

test "whatever is clicked and typed, each screen is drawn on one arm" {
  set_time_limit(120s)
  tab = open_tab("/")
  for _ in 0..4 {
    tab.run_random_steps(20)
    expect tab.count(css("#stage .links")) == tab.count(css("#stage .display"))
  }
}
