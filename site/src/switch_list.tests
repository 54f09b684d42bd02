import test_tabs { open_tab }
import ./driver {
  arrangement_tab, band, choose_for_arrangement, enter, enter_place, findings, grab,
  listed_switches, move_to, open_plan, readings, tab_counts,
}
import ./fixtures {
  at, blocked_example, example_with_pen_at, no_clear_way, plan_with, swinging_elbow,
}

with test_tabs

test "the switches are listed from the chosen arrangement, in that direction" {
  tab = open_tab("/")
  expect tab.is_visible("No problems")
  expect listed_switches(tab) == [
    "Drawing to Judging color: Pen display, then Color monitor.",
    "Drawing to Side by side: Pen display, then Color monitor.",
  ]

  tab.click(arrangement_tab("Judging color"))
  expect listed_switches(tab) == [
    "Judging color to Drawing: Color monitor, then Pen display.",
    "Judging color to Side by side: Color monitor, then Pen display.",
  ]
}

test "a switch by way of another arrangement is no problem" {
  tab = open_tab("/")
  tab.click(arrangement_tab("Judging color"))
  enter_place(tab, across: 1500, forward: 660, turn: 0)
  expect readings(tab)[1] == "63°" and tab.is_visible("No problems")
  expect listed_switches(tab)[0] == "Judging color to Drawing: by way of Side by side."
  enter(tab, "Forward mm", "680")
  expect listed_switches(tab)[0] == "Judging color to Drawing: Color monitor, then Pen display."
}

test "a blocked switch is one problem of both arrangements, which the bands take no notice of" {
  tab = open_tab("/")
  tab.click(arrangement_tab("Judging color"))
  enter_place(tab, across: 1450, forward: 600, turn: 0)
  expect readings(tab)[1] == "84°"
  tab.click(arrangement_tab("Side by side"))
  choose_for_arrangement(tab, "Delete")
  expect findings(tab) == [no_clear_way] and tab_counts(tab) == ["1 problem", "1 problem"]
  expect listed_switches(tab) == ["Judging color to Drawing: blocked."]
  expect band(tab) == ["Back edge 1010–1440 mm"]
  tab.focus("Move Color monitor")
  expect band(tab) == ["Back edge 400–930 mm"]

  enter(tab, "From the left mm", "900")
  tab.click(arrangement_tab("Drawing"))
  expect tab.is_visible("No problems")
  expect listed_switches(tab) == ["Drawing to Judging color: Pen display, then Color monitor."]
}

test "a blocked switch doesn't count in a third arrangement" {
  var plan = example_with_pen_at(1450, 600)
  plan.set_place(2, 1, at(550, 1000))
  plan.copy_arrangement(2)
  tab = open_plan(plan)
  expect findings(tab).size == 3 and findings(tab)[0] == no_clear_way
  expect tab_counts(tab) == ["1 problem", "1 problem", "1 problem", "1 problem"]
}

test "a switch that's not checked adds no problem" {
  tab = open_tab("/")
  enter(tab, "Gap to wall mm", "40")
  expect findings(tab) == ["Drawing: Color monitor’s arm hits the wall."]
  expect listed_switches(tab)
    == ["Drawing to Judging color: not checked.", "Drawing to Side by side: not checked."]
  tab.click(arrangement_tab("Judging color"))
  expect listed_switches(tab)[1]
    == "Judging color to Side by side: Color monitor, then Pen display."
}

test "an elbow that swings into the wall is a problem until the gap is wider" {
  tab = open_plan(swinging_elbow(50))
  expect findings(tab)
    == ["No clear way between A and B. As Pen display moves, Pen display’s arm hits the wall."]
  enter(tab, "Gap to wall mm", "80")
  expect tab.is_visible("No problems") and listed_switches(tab) == ["A to B: Pen display."]
}

test "during a drag, the page gives no all clear and no old answer" {
  var plan = blocked_example()
  plan.set_clamp(1, :back, 900)
  tab = open_plan(plan)
  grab(tab, 900, 50)
  expect tab.is_visible("No problems")
  move_to(tab, 620, 50)
  expect not tab.is_visible("No problems") and listed_switches(tab) == []
  expect tab_counts(tab) == ["Clear at rest", "Clear at rest"]
  tab.pointer_up()
  expect findings(tab) == [no_clear_way]
}

test "one arrangement has no switches to list or to wait for" {
  tab = open_plan(plan_with([at(1000, 500)]))
  grab(tab, 1000, 520)
  move_to(tab, 1100, 520)
  expect tab.is_visible("No problems") and not tab.is_visible("Switches")
  tab.pointer_up()
  tab.click("Add an arrangement")
  expect tab.is_visible("Switches")
}
