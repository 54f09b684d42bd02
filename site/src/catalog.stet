// Typical equipment to start from, and the desk that a first visit shows.
import ./arm { Arm }
import ./desk { Desk }
import ./plan { Name, Panel, Plan, max_screens }
import ./reach { Place }
import ./scene

pub data Preset { panel: Panel, arm: Arm }

pub const pen_display = Preset {
  panel: Panel { name: "Pen display", width: 640, height: 380, weight: 7.20 },
  arm: Arm { upper: 300, forearm: 340, head: 90, weight_limit: 9.00 },
}

pub const color_monitor = Preset {
  panel: Panel { name: "Color monitor", width: 740, height: 440, weight: 9.80 },
  arm: Arm { upper: 260, forearm: 300, head: 90, weight_limit: 12.00 },
}

pub const portrait_monitor = Preset {
  panel: Panel { name: "Portrait monitor", width: 330, height: 540, weight: 4.10 },
  arm: Arm { upper: 220, forearm: 260, weight_limit: 8.00 },
}

pub const laptop_tray = Preset {
  panel: Panel { name: "Laptop tray", width: 360, height: 260, weight: 2.90 },
  arm: Arm { upper: 220, forearm: 260, weight_limit: 5.00 },
}

pub const presets: List<Preset> = [pen_display, color_monitor, portrait_monitor, laptop_tray]

// Adds the screen as near to the middle as it can go while being least in the way.
pub fn Preset.add_to(self, edit plan: Plan) {
  panel = Panel { ..@panel, name: unused_name(plan, @panel.name) }
  var trials = List<Plan>()
  for tenth in [5, 4, 6, 3, 7, 2, 8, 1, 9] {
    for y in [380, 560] {
      var trial = copy plan
      trial.add_screen(panel, @arm, Place { x: plan.desk.width * tenth / 10, y })
      trials.push(trial)
    }
  }

  plan = copy trials.min_by(it => scene.solve_all(it).scenes.sum(solved => solved.clashes.size))
    else return
}

fn unused_name(plan: Plan, wanted: Name) -> Name {
  var name = wanted, number = 1
  while plan.screens.any(screen => screen.panel.name == name) {
    number += 1
    name = "{wanted} {number}"
  }

  name
}

// Whether it's a preset's name, alone or with the number that tells it from others of its kind.
pub fn is_ready_made(name: Str) -> Bool {
  presets.any(it => {
    name == it.panel.name or max_screens.any_below(copies => name == "{it.panel.name} {copies + 1}")
  })
}

pub fn empty_plan() -> Plan {
  Plan("New desk", Desk { width: 1600, depth: 800, wall_gap: 100 })
}

pub fn example_plan() -> Plan {
  var plan = Plan("Matte painter’s desk", Desk { width: 1800, depth: 800, wall_gap: 120 })
  plan.add_screen(pen_display.panel, pen_display.arm, Place { x: 1000, y: 600, tilt: 60 })
  plan.add_screen(color_monitor.panel, color_monitor.arm, Place { x: 450, y: 330, turn: -25 })
  plan.set_clamp(0, :back, 1330)
  plan.set_clamp(1, :back, 620)

  plan.copy_arrangement(0)
  plan.rename_arrangement(1, "Judging color")
  plan.set_place(1, 0, Place { x: 1560, y: 520, turn: 55, tilt: 10 })
  plan.set_place(1, 1, Place { x: 900, y: 380 })

  plan.copy_arrangement(0)
  plan.rename_arrangement(2, "Side by side")
  plan.set_place(2, 0, Place { x: 1260, y: 440, turn: 18, tilt: 15 })
  plan.set_place(2, 1, Place { x: 550, y: 430, turn: -15 })
  plan
}
