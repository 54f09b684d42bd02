import test_tabs { css }
import ./driver {
  drag, drawn_link, drawn_plate, enter, findings, grab, move_to, number, open_plan, readings,
}
import ./fixtures { at, plan_with }
import ./geometry { point }

with test_tabs

// The post, the elbow and the wrist make two triangles of 180, 240 and 300 mm.
test "the joints' angles are read out, and a flipped elbow stays flipped as the screen moves" {
  tab = open_plan(plan_with([at(1000, 510)]))
  expect readings(tab) == ["-53°", "106°", "-53°", "420 mm"]
  tab.click("Flip the elbow")
  expect readings(tab) == ["53°", "-106°", "53°", "420 mm"]
  expect drawn_link(tab, 0, 0).1.distance(point(760, 230)) < 0.1
  drag(tab, (1000, 510), (1000, 630))
  expect readings(tab) == ["37°", "-74°", "37°", "300 mm"]
}

test "an elbow that can't flip says why" {
  var plan = plan_with([at(1000, 150)])
  plan.set_clamp(0, :back, 640)
  tab = open_plan(plan)
  tab.click("Flip the elbow")
  expect tab.has_text(css(".toast"), "Bent the other way") and tab.is_disabled("Undo")
}

// At 1000, 150 the elbow can only bend one way.
test "a flip in the middle of a drag keeps the drag, and one that's refused cancels it" {
  (to, kept) = each(((700, 510), point(700, 510)), ((1000, 150), point(640, 510)))
  tab = open_plan(plan_with([at(640, 510)]))
  grab(tab, 640, 510)
  move_to(tab, to.0, to.1)
  tab.press_in("Flip the elbow", "enter")
  move_to(tab, 800, 500)
  tab.pointer_up()
  expect drawn_plate(tab, 0) == kept
}

test "a joint stops at the limit that's entered" {
  tab = open_plan(plan_with([at(1000, 510)]))
  (field, joint) = each(("Swing limit ±°", 0), ("Elbow limit ±°", 1), ("Swivel limit ±°", 2))
  enter(tab, field, "40")
  expect readings(tab)[joint].replace("-", "") == "40°"
  expect findings(tab)[0].starts_with("Drawing: A is out of its arm’s reach")
}

test "a place can be typed, and turned to the artist" {
  tab = open_plan(plan_with([at(1200, 510)]))
  for (field, text) in [("Across mm", "1400"), ("Forward mm", "530"), ("Tilt back °", "90")] {
    enter(tab, field, text)
  }

  tab.click("Face the artist")
  expect tab.value("Turn °") == "45" and drawn_plate(tab, 0) == point(1400, 530)
  expect number(tab, "#stage .case", "height") == 300.0
  expect tab.attribute(css("#stage .display"), "transform")?.ends_with("rotate(45)") == true
  enter(tab, "Height mm", "250")
  expect number(tab, "#stage .case", "height") == 250.0
}

test "an elbow that was forced to one side doesn't spring back when it's free again" {
  var plan = plan_with([at(1000, 150)])
  plan.set_clamp(0, :back, 1360)
  tab = open_plan(plan)
  drag(tab, (1000, 150), (1360, 510))
  expect readings(tab)[1] == "-106°"
}
