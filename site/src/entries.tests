// An entry that's typed and then left, without Enter, by a press on something else.
import test_tabs { BrowserTab, css, open_blank_tab, role }
import ./driver { findings, toast }

with test_tabs

fn open_touch_screen() -> BrowserTab {
  tab = open_blank_tab()
  tab.add_touch_screen()
  tab.visit("/")
  tab
}

fn touch(tab: BrowserTab, from: (Int, Int), to: (Int, Int)? = none) {
  tab.finger_down(css("#stage"), F64(from.0), F64(from.1))
  if to is some((x, y)) { tab.finger_move(css("#stage"), F64(x), F64(y)) }
  tab.finger_up()
}

const color_monitor = (450, 345)

test "a weight that's typed still overloads its arm after a finger takes another screen" {
  tab = open_touch_screen()
  (from, to, across) = each<((Int, Int), (Int, Int)?, Text)>(
    (color_monitor, none, "450"),
    ((620, 50), none, "450"),
    (color_monitor, (550, 345), "550"),
  )
  tab.type("Weight kg", "11")
  touch(tab, from, to)
  expect findings(tab) == ["Pen display weighs 11.00 kg, which overloads its 9.00 kg arm."]
  expect ["Screen name", "Weight kg", "Across mm"].map(it => tab.value(it))
    == ["Color monitor", "9.80", across]
}

test "an entry stays with its own screen when a finger taps another" {
  tab = open_touch_screen()
  (field, text, others) = each(
    ("Screen name", "Cintiq", "Color monitor"),
    ("Forearm mm", "200", "300"),
    ("From the left mm", "1400", "620"),
    ("Across mm", "1100", "450"),
  )
  tab.type(field, text)
  touch(tab, color_monitor)
  expect tab.value(field) == others
  tab.tap(css(".screen-tabs [role=tab]:first-child"))
  expect tab.value(field) == text
}

test "a weight of 0 is refused with its notice when a finger taps another screen" {
  tab = open_touch_screen()
  tab.type("Weight kg", "0")
  touch(tab, color_monitor)
  expect tab.value("Screen name") == "Color monitor"
  expect toast(tab) == "“Weight” has to be over 0 and under 100 kg."
  tab.tap(role(:tab, "Pen display"))
  expect tab.value("Weight kg") == "7.20"
}
