// An entry that's typed and then left, without Enter, by a press on something else.
import test_tabs { BrowserTab, css, open_tab, role }
import ./driver {
  arrangement_tab, drag, drawn_lengths, drawn_plate, findings, is_refused, open_touch_screen,
  stored_plan, toast, touch,
}
import ./geometry { point }

with test_tabs

const color_monitor = (450, 345)

test "a weight that's typed still overloads its arm after a finger takes another screen" {
  tab = open_touch_screen()
  (from, to, across) = each<((Int, Int), (Int, Int)?, Text)>(
    (color_monitor, none, "450"),
    ((620, 50), none, "450"),
    (color_monitor, (550, 345), "550"),
  )
  tab.type("Weight kg", "11")
  touch(tab, from, to)
  expect findings(tab) == ["Pen display weighs 11.00 kg, which overloads its 9.00 kg arm."]
  expect ["Screen name", "Weight kg", "Across mm"].map(it => tab.value(it))
    == ["Color monitor", "9.80", across]
}

test "an entry stays with its own screen when a finger taps another" {
  tab = open_touch_screen()
  (field, text, others) = each(
    ("Screen name", "Cintiq", "Color monitor"),
    ("Forearm mm", "200", "300"),
    ("From the left mm", "1400", "620"),
    ("Across mm", "1100", "450"),
  )
  tab.type(field, text)
  touch(tab, color_monitor)
  expect tab.value(field) == others
  tab.tap(css(".screen-tabs [role=tab]:first-child"))
  expect tab.value(field) == text
}

test "an entry that's left unfinished goes to its own screen when another is picked up" {
  tab = open_tab("/")
  tab.type("Forearm mm", "400")
  drag(tab, (450, 350), (460, 350))
  expect (drawn_lengths(tab, 0)[1], drawn_lengths(tab, 1)[1]) == (400.0, 300.0)
  expect tab.value("Forearm mm") == "300" and drawn_plate(tab, 1) == point(460, 330)
}

test "a weight of 0 is refused with its notice when a finger taps another screen" {
  tab = open_touch_screen()
  tab.type("Weight kg", "0")
  touch(tab, color_monitor)
  expect tab.value("Screen name") == "Color monitor"
  expect toast(tab) == "“Weight” has to be over 0 and under 100 kg."
  tab.tap(role(:tab, "Pen display"))
  expect tab.value("Weight kg") == "7.20"
}

const entries: List<(Text, Text)> = [
  ("Desk name", "Ines"), ("Desk width mm", "1900"), ("Desk depth mm", "850"),
  ("Gap to wall mm", "130"), ("Screen name", "Cintiq"), ("Width mm", "600"), ("Height mm", "400"),
  ("Weight kg", "11.00"), ("Upper link mm", "310"), ("Forearm mm", "350"), ("Head mm", "80"),
  ("Swing limit ±°", "170"), ("Elbow limit ±°", "150"), ("Swivel limit ±°", "100"),
  ("Weight limit kg", "7.00"), ("From the left mm", "1400"), ("Across mm", "1100"),
  ("Forward mm", "590"), ("Turn °", "5"), ("Tilt back °", "55"),
]

test "every field keeps its entry, or refuses it with a notice, when a finger drags a screen" {
  set_time_limit(4m)
  tab = open_touch_screen()
  expect tab.count(css("input:not([type=checkbox], [type=file])")) == entries.size
  is_invalid = each(false, true)
  var across = "450"
  for index, (field, text) in entries {
    before = tab.value(field)
    invalid = if field.ends_with("name") { "x".repeat(81) } else { "1.234" }
    tab.type(field, if is_invalid { invalid } else { text })

    // This goes by pixels, since a change to the desk changes the drawing's scale.
    monitor = tab.bounding_box(css("#stage .tone-1 .case"))
    (x, y) = (monitor.x + monitor.width / 2.0, monitor.y + monitor.height / 2.0)
    tab.finger_down(css(".app"), x, y)
    tab.finger_move(css(".app"), x + [20.0, -20.0][index % 2], y)
    tab.finger_up()
    expect tab.value("Screen name") == "Color monitor" and tab.value("Across mm") != across
    across = tab.value("Across mm")
    expect is_refused(tab, field) == is_invalid
    tab.tap(css(".screen-tabs [role=tab]:first-child"))
    expect tab.value(field) == if is_invalid { before } else { text }
  }
}

type Pointer = finger | mouse
type Press = point(x: Int, y: Int) | pull(x: Int, y: Int) | control(Text)

// The points are on each screen, each clamp, the turn handle and the bare desk.
fn presses() -> List<Press> {
  [
    :point(450, 345),
    :pull(1000, 600),
    :pull(620, 50),
    :point(1330, 50),
    :point(1000, 870),
    :point(100, 700),
    :control(role(:tab, "Color monitor")),
    :control(arrangement_tab("Side by side")),
    :control("Add an arrangement"),
    :control("Face the artist"),
    :control("Flip the elbow"),
    :control("Already fitted"),
    :control(css(".coverage button")),
    :control("Place the clamps"),
    :control("Fitting sheet"),
    :control("Add screen"),
  ]
}

fn Pointer.make(self, tab: BrowserTab, press: Press) {
  match (self, press) {
    (:finger, :point(x, y)) => touch(tab, (x, y))
    (:finger, :pull(x, y)) => touch(tab, (x, y), (x, y - 40))
    (:finger, :control(target)) => tab.tap(target)
    (:mouse, :point(x, y)) => drag(tab, (x, y), (x, y))
    (:mouse, :pull(x, y)) => drag(tab, (x, y), (x, y - 40))
    (:mouse, :control(target)) => tab.click(target)
  }
}

test "an entry is saved, whatever is pressed next" {
  set_time_limit(4m)
  tab = open_touch_screen()
  tab.type("Across mm", "1010")
  each(Pointer.all).make(tab, each(presses()))
  expect stored_plan(tab).place(0, 0).x == 1010
}

test "an entry that won't do gets a notice, whatever is pressed next" {
  set_time_limit(4m)
  tab = open_touch_screen()
  tab.type("Forearm mm", "1.5")
  each(Pointer.all).make(tab, each(presses()))
  expect is_refused(tab, "Forearm mm")
}
