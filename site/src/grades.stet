// How well a plan's clamps work where they are. Place the clamps grades each of its answers, so its
// searches need no proofs of their own.
import ./clearance
import ./plan { Plan }
import ./problems
import ./scene { Solved }
import ./switches { Switches }

// From worst to best. Each grade asks for all that the one before it does, and more.
pub type Grade =
  | faulty
  // Each jaw has room, and in every arrangement each arm reaches its screen and hits nothing.
  | mounts_work
  // No switch is blocked either.
  | none_blocked
  // Nor is an arm overloaded, or a screen in the wall or in another, which no clamp could mend.
  | no_problems

pub fn Grade.meets(self, wanted: Grade) -> Bool { Int(self) >= Int(wanted) }

pub fn grade(plan: Plan) -> Grade {
  // A desk with no problems does meet the lower grades.
  claim result.meets(:mounts_work) == all_mounts_work(scene.solve_all(plan))
  claim if result.meets(:none_blocked) { not has_blocked(Switches(scene.solve_all(plan))) }

  switches = Switches(scene.solve_all(plan))
  if problems.with_switches(switches).is_empty() { return :no_problems }
  if not all_mounts_work(switches.solved) { return :faulty }
  if has_blocked(switches) { :mounts_work } else { :none_blocked }
}

fn has_blocked(switches: Switches) -> Bool { switches.all().any(it => it.way is :blocked(_)) }

// The lowest grade that passes, for callers that needn't pay for the switches.
pub fn all_mounts_work(solved: Solved) -> Bool {
  claim if result {
    solved.serves_every_screen() and clearance.jaws_clear_wall(solved.plan)
  }

  proof scene.working_mounts_serve(solved)
  solved.plan.screens.all(it => solved.plan.desk.has_room_for_jaw(it.clamp.edge))
    and solved.scenes.all(it => it.rigs.size.all_below(screen => it.mount_works(screen)))
}
