// Equipment with round numbers, so that the tests' answers can be worked out by hand.
import ./arm { Arm }
import ./desk { Desk }
import ./plan { Panel, Plan }
import ./reach { Place }

pub const test_arm = Arm {
  upper: 300,
  forearm: 300,
  head: 100,
  elbow_limit: 180,
  weight_limit: 8.00,
}

// Each screen is 400 mm wide, is named by a letter, and is clamped straight behind its place.
pub fn plan_with(places: [Place], wall_gap: Int = 500) -> Plan {
  var plan = Plan("Test desk", Desk { width: 2000, depth: 800, wall_gap })
  for index, place in places {
    name = ["A", "B", "C", "D", "E"][index]
    plan.add_screen(Panel { name, width: 400, height: 300, weight: 5.00 }, test_arm, place)
  }

  plan
}

pub fn at(x: Int, y: Int) -> Place { Place { x, y } }
