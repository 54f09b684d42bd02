// What page tests share: ways to open the page, to read it back and to work it. A point of the
// drawing is in millimeters.
import json
import test_tabs { BrowserTab, css, open_blank_tab, role }
import ./catalog
import ./geometry { Point }
import ./plan { Plan }

pub fn open_plan(plan: Plan) -> BrowserTab { open_saved(json.encode(plan)) }

// Opens the page in a browser that has this text as its saved desk.
pub fn open_saved(text: Str) -> BrowserTab {
  tab = open_blank_tab()
  tab.store(:local, "plan", text)
  tab.visit("/")
  tab
}

pub fn open_touch_screen() -> BrowserTab {
  tab = open_blank_tab()
  tab.add_touch_screen()
  tab.visit("/")
  tab
}

pub fn open_file(tab: BrowserTab, contents: [u8]) {
  tab.add_file("desk.json", "application/json", contents)
  tab.type(css("input[type=file]"), "desk.json")
}

// Another tab changes the saved desk's text. One that's asleep, because it's frozen or in the
// browser's back and forward cache, isn't told.
pub fn save_elsewhere(tab: BrowserTab, from: Str, to: Str, is_asleep: Bool) {
  tab.store(:local, "plan", tab.stored(:local, "plan")?.replace(from, to), is_heard: not is_asleep)
}

pub fn stored_plan(tab: BrowserTab) -> Plan {
  json.decode<Plan>(tab.stored(:local, "plan") else return catalog.example_plan())
}

pub fn number(tab: BrowserTab, selector: Str, attribute: Str) -> F64 {
  tab.attribute(css(selector), attribute)?.to_float() else panic("{selector} has no {attribute}")
}

// The ends of one of an arm's three links, counted from the post.
pub fn drawn_link(tab: BrowserTab, screen: Int, link: Int) -> (Point, Point) {
  line = "#stage .tone-{screen} .links line:nth-of-type({2 * link + 1})"
  from = Point { x: number(tab, line, "x1"), y: number(tab, line, "y1") }
  (from, Point { x: number(tab, line, "x2"), y: number(tab, line, "y2") })
}

pub fn drawn_lengths(tab: BrowserTab, screen: Int) -> List<F64> {
  links = [0, 1, 2].map(link => drawn_link(tab, screen, link))
  links.map(((from, to)) => from.distance(to).round_to(3))
}

pub fn drawn_post(tab: BrowserTab, screen: Int) -> Point { drawn_link(tab, screen, 0).0 }

// This is rounded to the millimeter.
pub fn drawn_plate(tab: BrowserTab, screen: Int) -> Point {
  end = drawn_link(tab, screen, 2).1
  Point { x: end.x.round(), y: end.y.round() }
}

pub fn findings(tab: BrowserTab) -> List<Text> { tab.texts(css("main .findings li")) }

pub fn listed_switches(tab: BrowserTab) -> List<Text> { tab.texts(css("main .switches li")) }

// What each arrangement's tab says of its problems.
pub fn tab_counts(tab: BrowserTab) -> List<Text> { tab.texts(css(".arrangements small")) }

// The stretches that are recommended for the selected screen.
pub fn band(tab: BrowserTab) -> List<Text> { tab.texts(css(".coverage button")) }

// Its swing, its elbow, its swivel and its distance from the eyes.
pub fn readings(tab: BrowserTab) -> List<Text> { tab.texts(css(".readings dd")) }

// The words of the one toast that shows, without its close button.
pub fn toast(tab: BrowserTab) -> Text {
  [shown] = tab.texts(css(".toast")) else panic("there should be one toast")
  shown.replace(" ×", "")
}

// Whether there's a notice that this field's text isn't a valid value.
pub fn is_refused(tab: BrowserTab, field: Str) -> Bool {
  tab.texts(css("[role=alert]")).any(it => it.starts_with("{field}: "))
}

pub fn arrangement_tab(name: Str) -> Text { css(".arrangements [role=tab]", showing: name) }

pub fn move_to(tab: BrowserTab, x: Int, y: Int) { tab.point_at(css("#stage"), F64(x), F64(y)) }

pub fn grab(tab: BrowserTab, x: Int, y: Int) {
  move_to(tab, x, y)
  tab.pointer_down()
}

pub fn drag(tab: BrowserTab, from: (Int, Int), to: (Int, Int)) {
  grab(tab, from.0, from.1)
  move_to(tab, to.0, to.1)
  tab.pointer_up()
}

pub fn touch(tab: BrowserTab, from: (Int, Int), to: (Int, Int)? = none) {
  tab.finger_down(css("#stage"), F64(from.0), F64(from.1))
  if to is some((x, y)) { tab.finger_move(css("#stage"), F64(x), F64(y)) }
  tab.finger_up()
}

pub fn enter(tab: BrowserTab, field: Str, text: Str) {
  tab.type(field, text)
  tab.press("enter")
}

pub fn enter_place(tab: BrowserTab, across: Int, forward: Int, turn: Int) {
  enter(tab, "Across mm", "{across}")
  enter(tab, "Forward mm", "{forward}")
  enter(tab, "Turn °", "{turn}")
}

pub fn select_screen(tab: BrowserTab, name: Str) { tab.click(role(:tab, name)) }

pub fn add_preset(tab: BrowserTab, preset: Str) {
  tab.click("Add screen")
  tab.click(role(:menuitem, preset))
}

pub fn choose_new(tab: BrowserTab, item: Str) {
  tab.click("New")
  tab.click(item)
}

pub fn choose_for_arrangement(tab: BrowserTab, item: Str) {
  tab.click("Rename or delete this arrangement")
  tab.click(item)
}
