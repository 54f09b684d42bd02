import test_tabs { css, open_tab }
import ./desk { Desk }
import ./driver { arrangement_tab, enter, open_plan }
import ./fixtures { at, blocked_example, largest_plan, long_name, no_clear_way, plan_with }
import ./plan { Panel }

with test_tabs

test "the sheet has each mount's measurements, and hides no problem" {
  tab = open_tab("/")
  enter(tab, "From the left mm", "1450")
  enter(tab, "Weight limit kg", "7")
  tab.click("Fitting sheet")
  expect tab.has_text(css("dialog"), "The desk is 1800 × 800 mm, and 120 mm from the wall.")
  expect tab.texts(css("tbody tr")) == [
    "Pen display Back edge, 1450 mm from the left 300 + 340 + 90 mm 7.20 of 7.00 kg, overloaded",
    "Color monitor Back edge, 620 mm from the left 260 + 300 + 90 mm 9.80 of 12.00 kg",
  ]

  overload = "Pen display weighs 7.20 kg, which overloads its 7.00 kg arm."
  expect tab.texts(css("figcaption")) == [
    "Drawing {overload} Pen display is out of its arm’s reach, by 4 mm.",
    "Judging color {overload}",
    "Side by side {overload}",
  ]
}

test "the sheet for a bare desk says so" {
  tab = open_plan(plan_with([]))
  tab.click("Fitting sheet")
  expect tab.is_visible("This desk has no screens.")
}

test "the sheet lists each pair once, whichever arrangement is chosen, and says how to go back" {
  tab = open_tab("/")
  tab.click(arrangement_tab("Side by side"))
  tab.click("Fitting sheet")
  expect tab.texts(css(".switching li")) == [
    "Drawing to Judging color: Pen display, then Color monitor.",
    "Drawing to Side by side: Pen display, then Color monitor.",
    "Judging color to Side by side: Color monitor, then Pen display.",
  ]
  expect tab.has_text(css(".switching"), "To go back, reverse the order.")
  expect tab.count(css("dialog .danger")) == 0
}

test "the sheet shows a blocked switch as a problem of both arrangements" {
  tab = open_plan(blocked_example())
  tab.click("Fitting sheet")
  expect tab.texts(css(".switching li.danger")) == ["Drawing to Judging color: blocked."]
  expect tab.texts(css("figcaption")) == ["Drawing {no_clear_way}", "Judging color {no_clear_way}"]
}

test "the pictures have a key, and the outline of a screen that's out of reach" {
  tab = open_tab("/")
  tab.click("Fitting sheet")
  expect tab.texts(css(".key li")) == ["Pen display", "Color monitor"]
  expect tab.texts(css(".key .tone-1")) == ["Color monitor"] and tab.count(css(".wanted")) == 0
  tab.click("Close")

  tab.click(arrangement_tab("Judging color"))
  enter(tab, "Forward mm", "900")
  tab.click("Fitting sheet")
  expect tab.texts(css(".key li")) == ["Pen display", "Color monitor", "Out of reach"]
  expect tab.count(css("dialog .wanted")) == 1
  expect tab.attribute(css("figure:nth-of-type(2) .wanted rect"), "transform")
    == "translate(1560 900) rotate(55)"
}

test "the longest sheet has all 15 switches, and opens at its top" {
  tab = open_plan(largest_plan())
  tab.resize(1280, 600)
  tab.click("Fitting sheet")
  expect tab.count(css(".switching li")) == 15 and not tab.has_text(css("dialog"), "not checked")
  expect tab.bounding_box(css("dialog h2")).y > 0.0
}

test "a long name and a fitted clamp leave room on the sheet for the load" {
  tab = open_tab("/")
  tab.resize(each(794, 1366), 768)
  enter(tab, "Screen name", long_name)
  tab.click("Already fitted")
  tab.click("Fitting sheet")
  (sheet, load) = (tab.bounding_box(css("dialog")), tab.bounding_box(css("thead th:last-child")))
  expect load.x + load.width <= sheet.x + sheet.width
}

test "a long name with no spaces keeps each warning within its picture's width" {
  tab = open_tab("/")
  tab.resize(794, 1123)
  enter(tab, "Screen name", "EIZO_ColorEdge_PROMINENCE_CG3146_grading_suite_2_left")
  enter(tab, "Weight kg", "11")
  tab.click("Fitting sheet")
  tab.set_printing(each(true, false))
  expect tab.count(css("figcaption .danger")) == 3
  expect not tab.overflows_horizontally(css("figure"))
  expect not tab.overflows_horizontally(css("dialog"))
}

// Every name is as wide as one can be, and each kind of note and warning shows.
fn widest_plan() -> Plan {
  var plan = largest_plan()
  plan.set_title("W".repeat(80))
  plan.set_desk(Desk { ..plan.desk, wall_gap: 10 })
  plan.set_place(0, 0, at(400, 1400))
  for index in 0..plan.arrangements.size { plan.rename_arrangement(index, "W".repeat(80)) }
  for index in 0..plan.screens.size {
    plan.set_panel(index, Panel {
      ..plan.screens[index].panel,
      name: "W".repeat(80),
      weight: 99.99,
    })

    plan.set_fitted(index, true)
  }

  plan
}

test "nothing on the sheet spills out of its box or is cut off, on paper or on any screen" {
  set_time_limit(120s)
  tab = open_plan(widest_plan())
  tab.click("Fitting sheet")
  for (width, is_printing) in [
    (718, true), (1366, false), (794, false), (660, false), (390, false), (300, false),
  ] {
    tab.resize(width, 800)
    tab.set_printing(is_printing)
    expect not tab.overflows_horizontally(css("dialog, dialog :not(svg, svg *, .sr-only)"))
  }
}
