// Helpers for page tests, which read the drawing back in millimeters.
import json
import test_tabs { BrowserTab, css, open_blank_tab }
import ./catalog
import ./geometry { Point }
import ./plan { Plan }

pub fn open_plan(plan: Plan) -> BrowserTab {
  tab = open_blank_tab()
  tab.store(:local, "plan", json.encode(plan))
  tab.visit("/")
  tab
}

pub fn open_touch_screen() -> BrowserTab {
  tab = open_blank_tab()
  tab.add_touch_screen()
  tab.visit("/")
  tab
}

pub fn stored_plan(tab: BrowserTab) -> Plan {
  json.decode<Plan>(tab.stored(:local, "plan") else return catalog.example_plan())
}

pub fn number(tab: BrowserTab, selector: Str, attribute: Str) -> F64 {
  tab.attribute(css(selector), attribute)?.to_float() else panic("{selector} has no {attribute}")
}

// The ends of one of an arm's three links, counted from the post.
pub fn drawn_link(tab: BrowserTab, screen: Int, link: Int) -> (Point, Point) {
  line = "#stage .tone-{screen} .links line:nth-of-type({2 * link + 1})"
  from = Point { x: number(tab, line, "x1"), y: number(tab, line, "y1") }
  (from, Point { x: number(tab, line, "x2"), y: number(tab, line, "y2") })
}

pub fn drawn_lengths(tab: BrowserTab, screen: Int) -> List<F64> {
  links = [0, 1, 2].map(link => drawn_link(tab, screen, link))
  links.map(((from, to)) => from.distance(to).round_to(3))
}

pub fn drawn_post(tab: BrowserTab, screen: Int) -> Point { drawn_link(tab, screen, 0).0 }

// This is rounded to the millimeter.
pub fn drawn_plate(tab: BrowserTab, screen: Int) -> Point {
  end = drawn_link(tab, screen, 2).1
  Point { x: end.x.round(), y: end.y.round() }
}

pub fn findings(tab: BrowserTab) -> List<Text> { tab.texts(css("main .findings li")) }

pub fn listed_switches(tab: BrowserTab) -> List<Text> { tab.texts(css("main .switches li")) }

// The words of the one toast that shows, without its close button.
pub fn toast(tab: BrowserTab) -> Text {
  [shown] = tab.texts(css(".toast")) else panic("there should be one toast")
  shown.replace(" ×", "")
}

pub fn arrangement_tab(name: Str) -> Text { css(".arrangements [role=tab]", showing: name) }

pub fn move_to(tab: BrowserTab, x: Int, y: Int) { tab.point_at(css("#stage"), F64(x), F64(y)) }

pub fn grab(tab: BrowserTab, x: Int, y: Int) {
  move_to(tab, x, y)
  tab.pointer_down()
}

pub fn drag(tab: BrowserTab, from: (Int, Int), to: (Int, Int)) {
  grab(tab, from.0, from.1)
  move_to(tab, to.0, to.1)
  tab.pointer_up()
}

pub fn touch(tab: BrowserTab, from: (Int, Int), to: (Int, Int)? = none) {
  tab.finger_down(css("#stage"), F64(from.0), F64(from.1))
  if to is some((x, y)) { tab.finger_move(css("#stage"), F64(x), F64(y)) }
  tab.finger_up()
}

pub fn enter(tab: BrowserTab, field: Str, text: Str) {
  tab.type(field, text)
  tab.press("enter")
}
