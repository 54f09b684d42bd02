// What the page does with a screen that its arm can't bring to its place.
import test_tabs { BrowserTab, css, open_tab }
import ./driver {
  add_preset, band, choose_new, drawn_post, enter, enter_place, findings, readings, select_screen,
}
import ./geometry { point }

with test_tabs

// The band of a screen, which this selects.
fn band_of(tab: BrowserTab, screen: Str) -> List<Text> {
  select_screen(tab, screen)
  band(tab)
}

fn move_clamp(tab: BrowserTab, screen: Str, offset: Int) {
  select_screen(tab, screen)
  enter(tab, "From the left mm", "{offset}")
}

// The problems, without the size of each miss.
fn faults(tab: BrowserTab) -> List<Text> { findings(tab).map(it => Text(it.cut_text(", by ").0)) }

fn misses_of(screen: Str) -> List<Text> {
  ["Drawing", "Judging color", "Side by side"].map(it => "{it}: {screen} is out of its arm’s reach")
}

test "a miss is measured from the nearest pose, with one joint at its stop or with two" {
  (field, limit, (across, forward, turn), miss, angles) = each(
    ("Elbow limit ±°", "90", (800, 400, 0), 193, "-49° 90° -41°"),
    ("Swivel limit ±°", "20", (1100, 500, 30), 106, "-85° 95° 20°"),
    ("Swing limit ±°", "30", (1300, 300, 0), 100, "-30° -60° 90°"),
  )
  tab = open_tab("/")
  choose_new(tab, "Empty desk")
  add_preset(tab, "Pen display")
  expect drawn_post(tab, 0) == point(800, 50)
  enter(tab, field, limit)
  enter_place(tab, across, forward, turn)
  expect findings(tab) == ["Drawing: Pen display is out of its arm’s reach, by {miss} mm."]
  expect readings(tab)[..3].join(" ") == angles
}

test "a clamp that's too far from its screen leaves the other screen's band alone" {
  tab = open_tab("/")
  move_clamp(tab, "Color monitor", 1700)
  expect faults(tab) == misses_of("Color monitor")
  expect findings(tab)[0] == "Drawing: Color monitor is out of its arm’s reach, by 759 mm."
  expect tab.count(css(".clash")) == 0
  expect band_of(tab, "Pen display") == ["Back edge 1180–1440 mm"]
}

test "a screen that's out of reach hits what's at its dashed outline" {
  tab = open_tab("/")
  move_clamp(tab, "Color monitor", 1700)
  enter_place(tab, across: 400, forward: 650, turn: 0)
  missed = misses_of("Color monitor")
  expect faults(tab)
    == [missed[0], "Drawing: Pen display hits Color monitor.", missed[1], missed[2]]
  expect tab.count(css(".clash")) == 1
  expect band_of(tab, "Pen display") == ["Back edge 1180–1440 mm"]

  tab.click("Fitting sheet")
  captions = tab.texts(css("figcaption p"))
  expect captions.size == 4 and captions[1] == "Pen display hits Color monitor."
}

test "an arm that's out of reach takes nothing from the band that it's drawn across" {
  tab = open_tab("/")
  move_clamp(tab, "Pen display", 100)
  expect faults(tab) == misses_of("Pen display")
  expect band_of(tab, "Color monitor") == ["Back edge 400–930 mm"]
}

test "the clamp of an arm that's out of reach is still in the way" {
  tab = open_tab("/")
  move_clamp(tab, "Pen display", 400)
  (missed, hit) = (misses_of("Pen display"), "Drawing: Pen display’s arm hits Color monitor’s arm.")
  expect faults(tab) == [missed[0], hit, missed[1], missed[2]]
  expect band_of(tab, "Color monitor") == ["Back edge 760–930 mm"]
}
