// Everything that's wrong with a plan, and the words for it.
import ./arm { Linkage }
import ./clash { Parts }
import ./clearance
import ./desk { jaw_room }
import ./plan { Plan }
import ./reach
import ./scene { Scene, Solved, unflagged_screens_are_clear, working_mounts_serve }
import ./switches { Switch, Switches, are_joined }

pub type Problem =
  | overloaded(screen: Size)
  | no_room_for_jaw(screen: Size)
  | out_of_reach(arrangement: Size, screen: Size)
  | clash(arrangement: Size, parts: Parts)
  | blocked_switch(from: Size, to: Size, moving: Size, parts: Parts)

// The problems at rest, and then the switches that are blocked.
pub fn with_switches(switches: Switches) -> List<Problem> {
  // No problem at rest is left out.
  claim every problem in at_rest(switches.solved) { result.has(problem) }

  // "No problems" means that the artist can get from every arrangement to every other.
  claim if result.is_empty() {
    every from in 0..switches.solved.scenes.size {
      every to in from + 1..switches.solved.scenes.size { are_joined(switches.solved, from, to) }
    }
  }

  // Every switch that's blocked is listed.
  claim every switch in switches.all() { lists_if_blocked(result, switch) }

  var found = at_rest(switches.solved)
  all = switches.all()
  for done, switch in all {
    invariant every earlier in all[..done] { lists_if_blocked(found, earlier) }

    if switch.way is :blocked(first) {
      found.push(:blocked_switch(switch.from, switch.to, first.screen, first.hit.clash.parts))
    }
  }

  found
}

spec fn lists_if_blocked(problems: [Problem], switch: Switch) -> Bool {
  if switch.way is :blocked(first) {
    problems.has(:blocked_switch(switch.from, switch.to, first.screen, first.hit.clash.parts))
  }
}

// The problems that the arrangements have while no screen is moving.
pub fn at_rest(solved: Solved) -> List<Problem> {
  // An overloaded arm is always flagged, whatever else is wrong, and no other arm is.
  claim every index, screen in solved.plan.screens {
    result.has(:overloaded(index)) == (screen.panel.weight > screen.arm.weight_limit)
  }

  // So is a clamp that has no room for its jaw, and no other clamp is.
  claim every index, screen in solved.plan.screens {
    result.has(:no_room_for_jaw(index)) != clearance.jaw_clears_wall(screen.clamp, solved.plan.desk)
  }

  // Every miss and every clash is listed, under the arrangement that has it.
  claim every arrangement, scene in solved.scenes { lists_all(result, arrangement, scene) }

  // "No problems" means that in every saved arrangement, each screen is held in its place, and
  // nothing hits the wall or a neighbor.
  claim if result.is_empty() { solved.serves_every_screen() and solved.screens_are_clear() }
  claim if result.is_empty() { clearance.jaws_clear_wall(solved.plan) }
  claim if result.is_empty() {
    every scene in solved.scenes { scene.is_clear_at_rest() }
  }

  var found = List<Problem>()
  for index, screen in solved.plan.screens {
    if screen.panel.weight > screen.arm.weight_limit { found.push(:overloaded(index)) }
    if not solved.plan.desk.has_room_for_jaw(screen.clamp.edge) {
      found.push(:no_room_for_jaw(index))
    }
  }

  proof working_mounts_serve(solved)
  proof unflagged_screens_are_clear(solved)
  proof unflagged_scenes_are_clear_at_rest(solved.scenes)
  found + in_scenes(solved.scenes)
}

spec fn lists_all(problems: [Problem], arrangement: Size, scene: Scene) -> Bool {
  (every clash in scene.clashes { problems.has(:clash(arrangement, clash.parts)) })
    and every screen, rig in scene.rigs {
      rig.is_in_place or problems.has(:out_of_reach(arrangement, screen))
    }
}

proof fn unflagged_scenes_are_clear_at_rest(scenes: [Scene]) {
  claim if every arrangement, scene in scenes { lists_all([], arrangement, scene) } {
    every scene in scenes { scene.is_clear_at_rest() }
  }
}

fn in_scenes(scenes: [Scene]) -> List<Problem> {
  claim every problem in result { problem is :out_of_reach(_, _) | :clash(_, _) }
  claim every arrangement, scene in scenes { lists_all(result, arrangement, scene) }

  var found = List<Problem>()
  for arrangement, scene in scenes { found.append(in_scene(arrangement, scene)) }
  found
}

fn in_scene(arrangement: Size, scene: Scene) -> List<Problem> {
  claim every problem in result { problem is :out_of_reach(_, _) | :clash(_, _) }
  claim lists_all(result, arrangement, scene)

  var found = List<Problem>()
  for screen, rig in scene.rigs {
    if not rig.is_in_place { found.push(:out_of_reach(arrangement, screen)) }
  }

  for clash in scene.clashes { found.push(:clash(arrangement, clash.parts)) }
  found
}

// This is none for a problem that several arrangements share.
pub fn Problem.arrangement(self) -> Size? {
  match self {
    :overloaded(_) | :no_room_for_jaw(_) | :blocked_switch(_, _, _, _) => none
    :out_of_reach(arrangement, _) | :clash(arrangement, _) => arrangement
  }
}

pub fn Problem.affects(self, arrangement: Size) -> Bool {
  if self is :blocked_switch(from, to, _, _) { return arrangement == from or arrangement == to }
  @arrangement() is none or @arrangement() == arrangement
}

pub fn Problem.describe(self, plan: Plan, scenes: [Scene]) -> Text {
  match self {
    :overloaded(screen) => {
      (panel, limit) = (plan.screens[screen].panel, plan.screens[screen].arm.weight_limit)
      "{panel.name} weighs {panel.weight} kg, which overloads its {limit} kg arm."
    }
    :no_room_for_jaw(screen) =>
      "{name(plan, screen)}’s clamp needs a {jaw_room} mm gap to the wall."
    :out_of_reach(arrangement, screen) => {
      linkage = scenes[arrangement].rigs[screen].linkage
      miss = describe_miss(linkage, plan.arrangements[arrangement].places[screen])
      "{name(plan, screen)} is out of its arm’s reach, by {miss}."
    }
    :clash(_, parts) => describe_clash(plan, parts)
    :blocked_switch(from, to, moving, parts) => {
      pair = "{plan.arrangements[from].name} and {plan.arrangements[to].name}"
      "No clear way between {pair}. As {name(plan, moving)} moves, {describe_clash(plan, parts)}"
    }
  }
}

fn describe_miss(linkage: Linkage, place: reach.Place) -> Text {
  distance = max(linkage.plate.distance(place.point()), 1.0).to_fixed(0)
  degrees = reach.degrees_out(linkage, place)
  if degrees < 0.5 { "{distance} mm" } else { "{distance} mm and {degrees.to_fixed(0)}°" }
}

fn describe_clash(plan: Plan, parts: Parts) -> Text {
  match parts {
    :arm_and_wall(one) => "{name(plan, one)}’s arm hits the wall."
    :arms(one, other) => "{name(plan, one)}’s arm hits {name(plan, other)}’s arm."
    :arm_and_screen(one, other) if one == other => "{name(plan, one)}’s arm hits its own screen."
    :arm_and_screen(one, other) => "{name(plan, one)}’s arm hits {name(plan, other)}."
    :clamps(one, other) => "{name(plan, one)}’s clamp overlaps {name(plan, other)}’s clamp."
    :screen_and_wall(one) => "{name(plan, one)} hits the wall."
    :screens(one, other) => "{name(plan, one)} hits {name(plan, other)}."
  }
}

fn name(plan: Plan, screen: Size) -> Str { plan.screens[screen].panel.name }
