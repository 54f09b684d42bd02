// A scene is an arrangement with all its arms solved together.
import ./clash { Clash, covers_pair, covers_rig }
import ./clearance
import ./desk { Desk }
import ./plan { Plan }
import ./reach { holds }
import ./rig { Rig, is_mount_of }

part proofs/scene

pub data Scene { rigs: List<Rig>, clashes: List<Clash> }

spec fn Scene.solves(self, plan: Plan, arrangement: Int) -> Bool {
  require 0 <= arrangement < plan.arrangements.size

  places = plan.arrangements[arrangement].places
  @rigs.size == plan.screens.size
    // Each screen has exactly one mount, which is its own arm on its own clamp.
    and (every screen, one in @rigs { is_mount_of(one.linkage, plan.desk, plan.screens[screen]) })
    // A screen that's said to be in its place really is.
    and (every screen, one in @rigs { not one.is_in_place or holds(one.linkage, places[screen]) })
    and @misses_no_clash(plan.desk)
}

// Whatever isn't clear of the wall or of a neighbor is among the clashes.
spec fn Scene.misses_no_clash(self, desk: Desk) -> Bool {
  every screen, one in @rigs {
    covers_rig(@clashes, desk, screen, one)
      and every earlier in 0..screen { covers_pair(@clashes, earlier, @rigs[earlier], screen, one) }
  }
}

// This screen's own arm holds it in its place from its own clamp, and runs into nothing.
pub spec fn Scene.serves(self, plan: Plan, arrangement: Int, screen: Int) -> Bool {
  require 0 <= arrangement < plan.arrangements.size, 0 <= screen < plan.screens.size

  @rigs.size == plan.screens.size
    and is_mount_of(@rigs[screen].linkage, plan.desk, plan.screens[screen])
    and @rigs[screen].is_in_place
    and holds(@rigs[screen].linkage, plan.arrangements[arrangement].places[screen])
    and clearance.mount_is_clear(plan.desk, @rigs, screen)
}

// A plan with a scene for each of its arrangements. Keeping the two together means that nothing can
// be judged by another plan's scenes, or by only some of its own.
pub type Solved { pub readonly plan: Plan, pub readonly scenes: List<Scene> }
  claim @scenes.size == @plan.arrangements.size
  claim every arrangement, scene in @scenes { scene.solves(@plan, arrangement) }

pub spec fn Solved.serves_every_screen(self) -> Bool {
  every arrangement in 0..@plan.arrangements.size {
    every screen in 0..@plan.screens.size {
      @scenes[arrangement].serves(@plan, arrangement, screen)
    }
  }
}

pub spec fn Solved.screens_are_clear(self) -> Bool {
  every scene in @scenes { clearance.screens_are_clear(@plan.desk, scene.rigs) }
}

pub fn solve_all(plan: Plan) -> Solved {
  claim identical(result.plan, plan)
  claim every arrangement, scene in result.scenes { identical(scene, solve(plan, arrangement)) }

  scenes = List.filled_by(plan.arrangements.size, arrangement => solve(plan, arrangement))
  Solved { plan: copy plan, scenes }
}

pub fn solve(plan: Plan, arrangement: Size) -> Scene {
  require arrangement < plan.arrangements.size
  claim result.solves(plan, arrangement)

  // A survey relies on these, to predict a scene without building it.
  spec offered = all_choices(plan, arrangement)
  claim identical(result.clashes, untangle(plan.desk, offered).clashes)
  claim every screen, one in result.rigs {
    any choice in offered[screen] { identical(choice, one) }
  }

  choices = all_choices(plan, arrangement)
  best = untangle(plan.desk, choices)
  rigs = List.filled_by(choices.size, screen => choices[screen][best.picks[screen]])
  Scene { rigs, clashes: best.clashes }
}

// Whether there's no miss and no clash. A switch is only checked between two such scenes.
pub fn Scene.is_clear_at_rest(self) -> Bool {
  @clashes.is_empty() and @rigs.all(it => it.is_in_place)
}

// Whether the screen is in its place, with no clash that its arm or clamp is part of.
pub fn Scene.mount_works(self, screen: Size) -> Bool {
  @rigs[screen].is_in_place and not @clashes.any(it => it.involves_mount(screen))
}

// For each screen, the rigs that could hold it in this arrangement.
pub fn all_choices(plan: Plan, arrangement: Size) -> List<List<Rig>> {
  require arrangement < plan.arrangements.size
  claim result.size == plan.screens.size
  claim every screen, place in plan.arrangements[arrangement].places {
    identical(result[screen], rig.choices(plan.desk, plan.screens[screen], place))
  }

  places = plan.arrangements[arrangement].places
  List.filled_by(
    places.size,
    screen => rig.choices(plan.desk, plan.screens[screen], places[screen]),
  )
}

// Which of its choices each screen takes, and the clashes that come of that.
pub data Combination { picks: List<Size> = [], clashes: List<Clash> = [] }

// The clashes are those of the rigs that are picked, and not of some others that were tried.
spec fn Combination.misses_no_clash(self, desk: Desk, choices: [List<Rig>]) -> Bool {
  @picks.size <= choices.size
    and (every screen, pick in @picks { pick < choices[screen].size })
    and every screen, pick in @picks {
      covers_rig(@clashes, desk, screen, choices[screen][pick]) and every earlier in 0..screen {
        covers_pair(
          @clashes,
          earlier,
          choices[earlier][@picks[earlier]],
          screen,
          choices[screen][pick],
        )
      }
    }
}

// Finds the combination with the fewest clashes, so that an elbow swings to its other side to miss
// the wall or to make way for a neighbor.
pub fn untangle(desk: Desk, choices: [List<Rig>]) -> Combination {
  claim result.picks.size == choices.size and result.misses_no_clash(desk, choices)

  var best: Combination? = none
  complete(desk, choices, Combination {}, edit best)
  best else panic("every screen has a choice")
}

// If there is one yet, it has a pick for every screen, and all of their clashes.
spec fn could_be_best(best: Combination?, desk: Desk, choices: [List<Rig>]) -> Bool {
  if best is some(found) {
    found.picks.size == choices.size and found.misses_no_clash(desk, choices)
  } else {
    true
  }
}

fn complete(desk: Desk, choices: [List<Rig>], so_far: Combination, edit best: Combination?) {
  proved require so_far.misses_no_clash(desk, choices) and could_be_best(best, desk, choices)
  claim could_be_best(best, desk, choices)

  if not so_far.could_beat(best) { return }
  screen = so_far.picks.size
  if screen == choices.size {
    best = so_far
    return
  }

  for pick in 0..choices[screen].size {
    if not so_far.could_beat(best) { return }
    complete(desk, choices, so_far.extended(desk, choices, pick), edit best)
  }
}

// Adding a screen never takes a clash away.
fn Combination.could_beat(self, best: Combination?) -> Bool {
  found = best else return true
  @clashes.size < found.clashes.size
}

// Some way of bending the elbows would leave fewer than `count` clashes, if this screen's arm and
// clamp were gone.
pub spec fn could_have_fewer(desk: Desk, choices: [List<Rig>], screen: Size, count: Size) -> Bool {
  any way: Combination {
    way.picks.size == choices.size
      and way.has_every_clash(desk, choices)
      and way.clashes.count(it => not it.involves_mount(screen)) < count
  }
}

// It has each clash that the page would report for the rigs that are picked.
spec fn Combination.has_every_clash(self, desk: Desk, choices: [List<Rig>]) -> Bool {
  @picks.size <= choices.size
    and (every screen, pick in @picks { pick < choices[screen].size })
    and every screen, pick in @picks {
      has_own(@clashes, desk, screen, choices[screen][pick]) and every earlier in 0..screen {
        has_shared(
          @clashes,
          earlier,
          choices[earlier][@picks[earlier]],
          screen,
          choices[screen][pick],
        )
      }
    }
}

spec fn has_own(clashes: [Clash], desk: Desk, screen: Size, rig: Rig) -> Bool {
  if clash.alone(desk, screen, rig) returns found { clash.includes(clashes, found) }
}

spec fn has_shared(clashes: [Clash], first: Size, one: Rig, second: Size, other: Rig) -> Bool {
  if clash.between(first, one, second, other) returns found { clash.includes(clashes, found) }
}

pub fn has_fewer_without(desk: Desk, choices: [List<Rig>], screen: Size, count: Size) -> Bool {
  claim if result { could_have_fewer(desk, choices, screen, count) }

  Combination {}.has_fewer_without(desk, choices, screen, count)
}

fn Combination.has_fewer_without(
  self,
  desk: Desk,
  choices: [List<Rig>],
  screen: Size,
  count: Size,
) -> Bool {
  proved require @misses_no_clash(desk, choices) and @has_every_clash(desk, choices)
  claim if result { could_have_fewer(desk, choices, screen, count) }

  if @clashes.count(it => not it.involves_mount(screen)) >= count { return false }
  if @picks.size == choices.size { return true }
  for pick in 0..choices[@picks.size].size {
    if @extended(desk, choices, pick).has_fewer_without(desk, choices, screen, count) {
      return true
    }
  }

  false
}

// Gives the next screen one of its choices.
fn Combination.extended(self, desk: Desk, choices: [List<Rig>], pick: Size) -> Combination {
  proved require @misses_no_clash(desk, choices)
  claim result.misses_no_clash(desk, choices)
  claim if @has_every_clash(desk, choices) { result.has_every_clash(desk, choices) }

  screen = @picks.size
  choice = choices[screen][pick]
  var clashes = @clashes + clash.alone(desk, screen, choice)
  for earlier, its_pick in @picks {
    invariant clash.includes(clashes, @clashes) and covers_rig(clashes, desk, screen, choice)
    invariant every done in 0..earlier {
      covers_pair(clashes, done, choices[done][@picks[done]], screen, choice)
    }

    invariant has_own(clashes, desk, screen, choice)
    invariant every done in 0..earlier {
      has_shared(clashes, done, choices[done][@picks[done]], screen, choice)
    }

    clashes.append(clash.between(earlier, choices[earlier][its_pick], screen, choice))
  }

  Combination { picks: (copy @picks) + [pick], clashes }
}
