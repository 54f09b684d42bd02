// Makes random desks for the tests to compare the page with the model on. These only choose the
// questions, so they may ask the page's own code which desks are worth trying.
import random { Rng }
import ./arm { Arm }
import ./desk { Desk, Edge }
import ./model { TooClose }
import ./plan { Panel, Plan }
import ./reach { Place }
import ./scene

// A small desk with unlike equipment on any edge, and each screen somewhere that its arm reaches.
pub fn crowded_plan(edit rng: Rng, screens: Size, arrangements: Size) -> Plan {
  (width, depth) = (rng.between(700, 1800), rng.between(500, 900))
  var plan = Plan("Crowded desk", Desk { width, depth, wall_gap: rng.between(0, 200) })
  for _ in 1..arrangements { plan.copy_arrangement(0) }
  for screen in 0..screens {
    arm = Arm {
      upper: rng.between(150, 450),
      forearm: rng.between(150, 450),
      head: rng.between(40, 150),
      swing_limit: rng.between(60, 180),
      elbow_limit: rng.between(90, 180),
      swivel_limit: rng.between(60, 180),
      weight_limit: 8.00,
    }

    panel = Panel {
      name: "Screen",
      width: rng.between(100, 700),
      height: rng.between(100, 600),
      weight: 5.00,
    }

    plan.add_screen(panel, arm, Place { x: 0, y: 0 })
    edge = [Edge.left, :back, :back, :back, :right][rng.below(5)]
    plan.set_clamp(screen, edge, rng.below(plan.desk.length_of(edge)))
    for arrangement in 0..arrangements { move_into_reach(edit plan, arrangement, screen, edit rng) }
  }

  plan
}

// The same, with each arrangement drawn again until it has no clash at rest.
pub fn restful_plan(edit rng: Rng, screens: Size, arrangements: Size) -> Plan {
  loop {
    var plan = crowded_plan(edit rng, screens, arrangements), settled: Size = 0
    for _ in 0..40 * arrangements {
      if scene.solve(plan, settled).clashes.is_empty() {
        settled += 1
        if settled == arrangements { return plan }
      } else {
        move_into_reach(edit plan, settled, rng.below(screens), edit rng)
      }
    }
  }
}

fn move_into_reach(edit plan: Plan, arrangement: Size, screen: Size, edit rng: Rng) {
  loop {
    plan.set_place(arrangement, screen, Place {
      x: rng.between(0, plan.desk.width),
      y: rng.between(0, plan.desk.depth),
      turn: rng.between(-90, 90),
      tilt: if rng.chance(0.5) { 0 } else { rng.between(0, 90) },
      bend: if rng.chance(0.5) { :clockwise } else { :counterclockwise },
    })

    is_in_reach = model.reaches(plan, arrangement, screen) catch TooClose(_) { continue }
    if is_in_reach { return }
  }
}

// Moves about half of the clamps anywhere at all, which puts many screens out of reach.
pub fn misplace_clamps(edit plan: Plan, edit rng: Rng) {
  for screen in 0..plan.screens.size {
    edge = Edge.all[rng.below(3)]
    if rng.chance(0.5) {
      plan.set_clamp(screen, edge, rng.below(plan.desk.length_of(edge)))
    }
  }
}
