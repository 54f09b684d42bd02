import test_tabs { css, open_tab }
import ./driver {
  add_preset, drawn_lengths, drawn_plate, drawn_post, enter, findings, is_refused, number,
  open_plan, select_screen, stored_plan, tab_counts,
}
import ./fixtures { at, plan_with }
import ./geometry { point }

with test_tabs

test "moving the desk toward the wall catches an elbow" {
  var plan = plan_with([at(1000, 150)])
  plan.set_clamp(0, :back, 640)
  tab = open_plan(plan)
  enter(tab, "Gap to wall mm", "216")
  expect findings(tab) == []
  enter(tab, "Gap to wall mm", "214")
  expect findings(tab) == ["Drawing: A’s arm hits the wall."]
  expect tab.attribute(css(".clash"), "transform") == "translate(820 -215)"
}

test "each length that's entered is drawn" {
  tab = open_tab("/")
  select_screen(tab, "Color monitor")
  entries = [
    ("Upper link mm", "310"), ("Forearm mm", "270"), ("Head mm", "60"), ("Width mm", "500"),
  ]
  for (field, text) in entries { enter(tab, field, text) }
  expect (drawn_lengths(tab, 0), drawn_lengths(tab, 1))
    == ([300.0, 340.0, 90.0], [310.0, 270.0, 60.0])
  expect number(tab, "#stage .tone-1 .case", "width") == 500.0
  enter(tab, "Desk width mm", "1200")
  enter(tab, "Desk depth mm", "700")
  expect number(tab, "#stage .desk", "height") == 700.0 and drawn_post(tab, 0) == point(1150, 50)
}

test "a clamp that a smaller desk slides stays there as the desk grows, until that's undone" {
  tab = open_tab("/")
  for width in ["1000", "1800"] { enter(tab, "Desk width mm", width) }
  expect (drawn_post(tab, 0), drawn_post(tab, 1)) == (point(950, 50), point(620, 50))
  for _ in 0..2 { tab.click("Undo") }
  expect drawn_post(tab, 0) == point(1330, 50)
}

test "an overloaded arm is flagged in the list, on the plan, in its fields and on every tab" {
  tab = open_tab("/")
  expect tab.texts(css(".load")) == ["1.80 kg to spare"]
  enter(tab, "Weight kg", "9.25")
  expect findings(tab) == ["Pen display weighs 9.25 kg, which overloads its 9.00 kg arm."]
  expect tab.texts(css(".load")) == ["Overloaded by 0.25 kg"]
  expect tab.texts(css(".overloaded text")) == ["Pen display: too heavy"]
  expect tab_counts(tab) == ["1 problem", "1 problem", "1 problem"]
  enter(tab, "Weight limit kg", "9.25")
  expect findings(tab) == [] and tab.count(css(".overloaded")) == 0
}

test "an entry that makes no sense changes nothing" {
  tab = open_tab("/")
  (field, text) =
    each(("Forearm mm", "0"), ("Forearm mm", ""), ("Weight kg", "heavy"), ("Screen name", " "))
  enter(tab, field, text)
  tab.focus("Desk width mm")
  expect tab.is_disabled("Undo")
  expect [tab.value("Forearm mm"), tab.value("Weight kg"), tab.value("Screen name")]
    == ["340", "7.20", "Pen display"]
}

test "a number that's out of range is told its range" {
  tab = open_tab("/")
  (field, text, advice) = each(
    ("Desk width mm", "180", "“Desk width” has to be from 600 to 3000."),
    ("Weight limit kg", "0", "“Weight limit” has to be over 0 and under 100 kg."),
  )
  enter(tab, field, text)
  expect tab.has_text(css(".toast"), advice) and tab.is_disabled("Undo")
}

test "a name has at most 80 bytes" {
  (letter, most) = each(("あ", 26), ("a", 80))
  tab = open_tab("/")
  for count in [most, most + 1] {
    tab.type("Screen name", letter.repeat(count))
    tab.focus("Desk width mm")
    expect is_refused(tab, "Screen name") == (count > most)
    expect stored_plan(tab).screens[0].panel.name == letter.repeat(most)
  }
}

test "a typed clamp position goes to the nearest mark on the desk" {
  tab = open_tab("/")
  enter(tab, "From the left mm", "1234")
  expect tab.value("From the left mm") == "1230"
  tab.type("Clamped to", "Right edge")
  expect tab.value("From the back mm") == "750" and drawn_post(tab, 0) == point(1750, 750)
}

test "screens come and go with their arms, from none to four" {
  tab = open_tab("/")
  tab.click("Remove Pen display")
  expect drawn_plate(tab, 0) == point(450, 330)
  tab.click("Remove Color monitor")
  expect tab.count(css("#stage .links")) == 0 and tab.has_text(css("aside"), "no screens yet")
  for _ in 0..4 { add_preset(tab, "Portrait monitor") }

  expect tab.is_disabled("Add screen") and tab.value("Screen name") == "Portrait monitor 4"
  expect [".display", ".links", ".foot"].all(part => tab.count(css("#stage {part}")) == 4)
  expect findings(tab) == []
}
