import test_tabs { css }
import ./desk { Desk }
import ./driver { enter, open_plan, select_screen }
import ./fixtures { long_name, portrait_pair }
import ./plan { Name }

fn named(name: Name) -> Panel { Panel { name, width: 300, height: 300, weight: 5.00 } }

// These have 10 ems of room.
expect label(named("Left reference"), false, 30.0) == "Left reference"
expect label(named(long_name), false, 30.0) == "Reference monit…"
expect label(named(long_name), true, 30.0) == "Refer…: too heavy"
expect label(named("Portrait monitor for checking"), false, 30.0) == "Portrait monitor f…"
expect label(named("👩🏽‍🎨".repeat(5)), false, 60.0) == "{"👩🏽‍🎨".repeat(3)}…"

// These have almost none.
expect label(named("Left"), true, 300.0) == "Left: too heavy"
expect label(named(long_name), false, 300.0) == "Ref…"

test "the names that Add screen gives are whole, however little room they have" {
  var plan = catalog.empty_plan()
  preset = each(catalog.presets)
  for _ in 0..4 { preset.add_to(edit plan) }
  for screen in plan.screens {
    expect label(screen.panel, false, 300.0) == screen.panel.name
  }
}

test "a long name is cut in the drawing, clear of its neighbor's, and is whole on the sheet"
    with test_tabs {
  tab = open_plan(portrait_pair())
  tab.resize(each(390, 1366), 768)
  tab.click("Place the clamps")
  select_screen(tab, "Portrait monitor 2")
  enter(tab, "Screen name", long_name)
  [whole, cut] = tab.texts(css(".monitor text")) else panic("there should be two names")
  expect whole == "Portrait monitor" and cut.starts_with("Reference") and cut.ends_with("…")
  left = tab.bounding_box(css(".monitor.tone-0 text"))
  expect left.x + left.width < tab.bounding_box(css(".monitor.tone-1 text")).x

  tab.click("Fitting sheet")
  expect tab.texts(css("tbody tr > :first-child")) == ["Portrait monitor", long_name]
}

test "a name that's cut is about as wide as its screen, whatever its letters" with test_tabs {
  set_time_limit(120s)
  var plan = portrait_pair()
  (window, desk_width) = each((1366, 1600), (1366, 3000), (390, 1600))
  plan.set_desk(Desk { ..plan.desk, width: desk_width })
  tab = open_plan(plan)
  tab.resize(window, 768)
  names: List<Text> = [
    long_name,
    unicode.upper(long_name),
    "W".repeat(80),
    "il".repeat(40),
    "0123456789".repeat(8),
    "Монитор для проверки цвета",
  ]
  for name in names {
    enter(tab, "Screen name", name)
    drawn = tab.bounding_box(css(".monitor.tone-0 text")).width
    expect 0.7 < drawn / tab.bounding_box(css(".monitor.tone-0 .case")).width < 1.15
  }
}
