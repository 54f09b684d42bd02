import test_tabs { css, open_tab }
import ./driver { enter, open_plan }
import ./fixtures { plan_with }

with test_tabs

test "the sheet has each mount's measurements, and hides no problem" {
  tab = open_tab("/")
  enter(tab, "From the left mm", "1450")
  enter(tab, "Weight limit kg", "7")
  tab.click("Fitting sheet")
  expect tab.has_text(css("dialog"), "The desk is 1800 × 800 mm, and 120 mm from the wall.")
  expect tab.texts(css("tbody tr")) == [
    "Pen display Back edge, 1450 mm from the left 300 + 340 + 90 mm 7.20 of 7.00 kg, overloaded",
    "Color monitor Back edge, 620 mm from the left 260 + 300 + 90 mm 9.80 of 12.00 kg",
  ]

  overload = "Pen display weighs 7.20 kg, which overloads its 7.00 kg arm."
  expect tab.texts(css("figcaption")) == [
    "Drawing {overload} Pen display is out of its arm’s reach, by 4 mm.",
    "Judging color {overload}",
    "Side by side {overload}",
  ]
}

test "the sheet for a bare desk says so" {
  tab = open_plan(plan_with([]))
  tab.click("Fitting sheet")
  expect tab.is_visible("This desk has no screens.")
}
