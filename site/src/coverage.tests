// The bands, the strips and the buttons that say where a clamp works.
import test_tabs { css, open_tab }
import ./arm { Arm }
import ./driver {
  band, drag, drawn_post, enter, findings, grab, move_to, number, open_plan, select_screen,
}
import ./fixtures { at, long_name, plan_with, portrait_pair, rigid_arm, test_arm }
import ./geometry { point }
import ./reach { Place }

with test_tabs

// For drawing, the pen display's wrist is 460 mm ahead of the posts and its links span 640. So it's
// reached from 445 mm to either side of 1000, and the last mark that works is 1440. For judging
// color, its swivel stops with the elbow at (1439, 190), which puts the post at 1173 or beyond.
test "the words, the band on the desk and the strips show the same stretch" {
  tab = open_tab("/")
  drawn = "#stage .lane.tone-0 .verdict-works"
  expect band(tab) == ["Back edge 1180–1440 mm"]
  expect (number(tab, drawn, "x1"), number(tab, drawn, "x2")) == (1180.0, 1440.0)

  // The strips begin with the left edge's 800 mm.
  strip = ".coverage svg:nth-of-type(1)"
  expect number(tab, "{strip} .verdict-works", "x") == 1975.0
  expect number(tab, "{strip} .verdict-works", "width") == 270.0
  expect number(tab, "{strip} line", "x1") == 2130.0
}

test "the last mark of a stretch works, the next doesn't, and its button mends that" {
  tab = open_tab("/")
  drag(tab, (1330, 50), (1440, 50))
  expect findings(tab) == []
  tab.press_in("Move Pen display’s clamp", "right")
  expect findings(tab) == ["Drawing: Pen display is out of its arm’s reach, by 4 mm."]
  tab.click("Back edge 1180–1440 mm")
  expect (drawn_post(tab, 0), findings(tab)) == (point(1310, 50), [])
}

test "nothing is recommended when two arrangements are too far apart" {
  tab = open_tab("/")
  drag(tab, (1000, 600), (400, 680))
  expect band(tab) == []
  expect tab.count(css("#stage .lane.tone-0 .verdict-works")) == 0
  expect tab.is_visible("No position serves every arrangement")
}

// A's rigid arm only reaches from straight behind, where B is in its way.
test "an empty band blames clashes just when one mark reaches in every arrangement" {
  (second_x, words) = each(
    (800, "Every position in reach causes a clash"),
    (810, "No position serves every arrangement"),
  )
  var plan = plan_with([at(800, 750), at(990, 600)])
  plan.set_arm(0, rigid_arm)
  plan.copy_arrangement(0)
  plan.set_place(1, 0, at(second_x, 750))
  plan.set_place(1, 1, at(1300, 500))
  tab = open_plan(plan)
  expect band(tab) == [] and tab.texts(css(".coverage .badge")) == [words]
}

test "a screen's band follows it during a drag, and the others come back at the drop" {
  tab = open_tab("/")
  grab(tab, 1000, 600)
  move_to(tab, 1050, 600)
  expect band(tab) == ["Back edge 1180–1490 mm"] and tab.count(css(".lane")) == 1
  tab.pointer_up()
  expect tab.count(css(".lane")) == 2
}

// The wrist is 480 mm in from the posts, so it's reached from 360 mm to either side of 200.
test "a side edge's stretch is drawn beside that edge, and in its part of the strips" {
  (x, turn, words, band_x, strip_x) = each(
    (630, -90, "Left edge 50–560 mm", -24, 235),
    (1370, 90, "Right edge 50–560 mm", 2024, 2845),
  )
  tab = open_plan(plan_with([Place { x, y: 200, turn }]))
  expect band(tab).has(words)
  expect tab.count(css(".lane .verdict-works[x1='{band_x}'][x2='{band_x}'][y1='50'][y2='560']"))
    == 1
  expect tab.count(css(".coverage .verdict-works[x='{strip_x}'][width='520']")) == 2
}

test "each arrangement's strip shows what would serve it alone" {
  var plan = plan_with([at(800, 510)])
  plan.copy_arrangement(0)
  plan.set_place(1, 0, at(1200, 630))
  tab = open_plan(plan)
  widths =
    [2, 3, 1].map(row => number(tab, ".strips svg:nth-of-type({row}) .verdict-works", "width"))
  expect widths == [970.0, 730.0, 450.0]
}

test "the strip for all six arrangements is the first, and shows on a laptop without scrolling" {
  tab = open_plan(portrait_pair())
  tab.resize(1366, 768)
  select_screen(tab, "Portrait monitor 2")
  enter(tab, "Screen name", long_name)
  for _ in 0..5 { tab.click("Add an arrangement") }
  expect tab.texts(css(".strips > :is(strong, span)"))[..3]
    == ["All of them", "Drawing", "Arrangement 2"]
  for part in ["strong", "svg:first-of-type"] {
    box = tab.bounding_box(css(".strips > {part}"))
    expect tab.bounding_box(css(".coverage")).y < box.y and box.y + box.height <= 768.0
  }
}

// The wrist is 500 mm ahead of the posts and the links span 700, which allows 490 to either side.
test "a place that needs the swing at its stop gets the all clear, and leaves no hole in the band" {
  var plan = plan_with([at(1000, 630)])
  plan.set_arm(0, Arm { ..test_arm, forearm: 400, head: 80, swing_limit: 53, elbow_limit: 160 })
  tab = open_plan(plan)
  expect tab.is_visible("No problems") and band(tab) == ["Back edge 510–1490 mm"]
}

// From 620 to 730, A's arm would cross B's, unless B's elbow swung back into the wall.
test "a stretch isn't recommended if the neighbor's elbow could only make way into the wall" {
  var plan = plan_with([at(400, 650), Place { x: 1000, y: 250, turn: -30 }], wall_gap: 100)
  plan.set_clamp(1, :back, 500)
  tab = open_plan(plan)
  expect findings(tab) == [] and not band(tab).is_empty()
  for words in band(tab) {
    tab.click(words)
    expect findings(tab) == []
  }
}

test "a neighbor's clash that this arm doesn't cause takes nothing from its band" {
  tab = open_tab("/")
  enter(tab, "Gap to wall mm", "40")
  expect findings(tab) == ["Drawing: Color monitor’s arm hits the wall."]
  expect band(tab) == ["Back edge 1180–1440 mm"]
}
