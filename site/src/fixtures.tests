// The equipment and desks that tests share. Their numbers are round, so that the answers can be
// worked out by hand.
import ./arm { Arm, Post }
import ./catalog { Preset }
import ./desk { Clamp, Desk }
import ./move { Move }
import ./plan { Panel, Plan }
import ./reach { Place }
import ./scene

pub const test_arm = Arm {
  upper: 300,
  forearm: 300,
  head: 100,
  elbow_limit: 180,
  weight_limit: 8.00,
}

// It only reaches the place that's 700 mm straight in from its post.
pub const rigid_arm = Arm { ..test_arm, swing_limit: 0, elbow_limit: 0, swivel_limit: 0 }

// Its links span 500 mm with the elbow square.
pub const plain_arm = Arm { upper: 300, forearm: 400, weight_limit: 9.00 }

pub const back_post = Post { x: 1000, y: 50 }

// Each screen is 400 mm wide, is named by a letter, and is clamped straight behind its place.
pub fn plan_with(places: [Place], wall_gap: Int = 500) -> Plan {
  var plan = Plan("Test desk", Desk { width: 2000, depth: 800, wall_gap })
  for index, place in places {
    name = ["A", "B", "C", "D", "E"][index]
    plan.add_screen(Panel { name, width: 400, height: 300, weight: 5.00 }, test_arm, place)
  }

  plan
}

pub fn at(x: Int, y: Int) -> Place { Place { x, y } }

// Each screen's move in the switch from one arrangement to another.
pub fn moves_of(plan: Plan, from: Size = 0, to: Size = 1) -> List<Move> {
  (before, after) = (scene.solve(plan, from).rigs, scene.solve(plan, to).rigs)
  List.filled_by(plan.screens.size, it => Move(plan, it, from, before[it], to, after[it]))
}

// The example desk, with Pen display square to the artist in Judging color.
pub fn example_with_pen_at(x: Int, y: Int) -> Plan {
  var plan = catalog.example_plan()
  plan.set_place(1, 0, Place { ..plan.place(1, 0), x, y, turn: 0 })
  plan
}

// From Drawing, Color monitor hits Pen display, and there's no other arrangement to go by.
pub fn blocked_example() -> Plan {
  var plan = example_with_pen_at(1450, 600)
  plan.remove_arrangement(2)
  plan
}

// The one problem of that desk.
pub const no_clear_way = "No clear way between Drawing and Judging color. "
  + "As Color monitor moves, Pen display hits Color monitor."

// A new desk with arrangements A and B. Each screen has a clamp, and its places in those two.
pub fn two_way_plan(preset: Preset, wall_gap: Int, screens: [(Clamp, Place, Place)]) -> Plan {
  var plan = Plan("New desk", Desk { width: 1600, depth: 800, wall_gap })
  plan.copy_arrangement(0)
  plan.rename_arrangement(0, "A")
  plan.rename_arrangement(1, "B")
  for screen, (clamp, in_a, in_b) in screens {
    preset.add_to(edit plan)
    plan.set_clamp(screen, clamp.edge, clamp.offset)
    plan.set_place(0, screen, in_a)
    plan.set_place(1, screen, in_b)
  }

  plan
}

pub fn back(offset: Int) -> Clamp { Clamp { edge: :back, offset } }

// Two Portrait monitors stand side by side, and the second's clamp is behind the first.
pub fn portrait_pair() -> Plan {
  var plan = catalog.empty_plan()
  for screen, (offset, x) in [(200, 600), (640, 950)] {
    catalog.portrait_monitor.add_to(edit plan)
    plan.set_clamp(screen, :back, offset)
    plan.set_place(0, screen, at(x, 450))
  }

  plan
}

pub const long_name = "Reference monitor for the compositing supervisor, calibrated every Monday"

// Its elbow swings 75 mm behind the desk on the way.
pub fn swinging_elbow(wall_gap: Int) -> Plan {
  places = (Clamp { edge: :left, offset: 250 }, at(450, 550), Place { x: 200, y: 250, turn: -30 })
  two_way_plan(catalog.pen_display, wall_gap, [places])
}

// Three screens stand edge to edge, and shift 200 mm to the right.
pub fn shifting_row() -> Plan {
  screens = [(450, 370), (800, 700), (1150, 1030)].map(((offset, x)) => {
    (back(offset), at(x, 450), at(x + 200, 450))
  })

  two_way_plan(catalog.portrait_monitor, 100, screens)
}

// Each screen's new place overlaps the other's old one.
pub fn trading_places() -> Plan {
  screens = [(back(450), at(700, 300), at(700, 480)), (back(1150), at(900, 480), at(900, 300))]
  two_way_plan(catalog.portrait_monitor, 100, screens)
}

// As many marks, screens and arrangements as a desk can have, all clear at rest. Each screen moves
// in every switch, and some elbows change sides.
pub fn largest_plan() -> Plan {
  var plan = Plan("Largest desk", Desk { width: 3000, depth: 1500, wall_gap: 300 })
  for _ in 0..5 { plan.copy_arrangement(0) }
  arm = Arm { upper: 400, forearm: 400, swivel_limit: 120, weight_limit: 8.00 }
  for screen in 0..4 {
    middle = 420 + 720 * screen
    panel = Panel { name: "Screen {screen + 1}", width: 520, height: 320, weight: 5.00 }
    plan.add_screen(panel, arm, at(middle, 600))
    for index in 0..6 {
      plan.set_place(index, screen, Place {
        x: middle + 90 * ((index * 2) % 5 - 2),
        y: 560 + 50 * ((index + screen) % 6),
        turn: 12 * ((index + 2 * screen) % 5 - 2),
        tilt: 8 * index,
        bend: if (index + screen) % 2 == 0 { :clockwise } else { :counterclockwise },
      })
    }
  }

  plan
}

// The example desk, as the page downloaded it before a clamp could be ticked as already fitted.
pub const old_example = `{"title":"Matte painter’s desk",`
  + `"desk":{"width":1800,"depth":800,"wall_gap":120},"screens":[`
  + `{"panel":{"name":"Pen display","width":640,"height":380,"weight":7.20},`
  + `"arm":{"upper":300,"forearm":340,"head":90,"swing_limit":180,"elbow_limit":160,`
  + `"swivel_limit":90,"weight_limit":9.00},"clamp":{"edge":"back","offset":1330}},`
  + `{"panel":{"name":"Color monitor","width":740,"height":440,"weight":9.80},`
  + `"arm":{"upper":260,"forearm":300,"head":90,"swing_limit":180,"elbow_limit":160,`
  + `"swivel_limit":90,"weight_limit":12.00},"clamp":{"edge":"back","offset":620}}],`
  + `"arrangements":[{"name":"Drawing","places":[`
  + `{"x":1000,"y":600,"turn":0,"tilt":60,"bend":"clockwise"},`
  + `{"x":450,"y":330,"turn":-25,"tilt":0,"bend":"clockwise"}]},`
  + `{"name":"Judging color","places":[`
  + `{"x":1560,"y":520,"turn":55,"tilt":10,"bend":"clockwise"},`
  + `{"x":900,"y":380,"turn":0,"tilt":0,"bend":"clockwise"}]},`
  + `{"name":"Side by side","places":[`
  + `{"x":1260,"y":440,"turn":18,"tilt":15,"bend":"clockwise"},`
  + `{"x":550,"y":430,"turn":-15,"tilt":0,"bend":"clockwise"}]}]}`
