// Why a survey's verdict on a mark is what comes of really moving the clamp there.
part of survey

proof fn trial_matches_scene(
  plan: Plan,
  screen: Size,
  arrangement: Size,
  clamp: Clamp,
  choices: List<List<Rig>>,
) {
  require screen < plan.screens.size, arrangement < plan.arrangements.size, plan.desk.takes(clamp)
  require has_neighbors(choices, plan, screen, arrangement)
  require identical(
    choices[screen],
    rig.in_place(
      plan.screens[screen].panel,
      plan.screens[screen].arm,
      plan.desk.post(clamp),
      plan.arrangements[arrangement].places[screen],
    ),
  )
  claim if choices[screen].is_empty() or not jaw_clears_wall(clamp, plan.desk) {
    is_faulted_in(arrangement, plan, screen, clamp)
  }

  claim if not choices[screen].is_empty() and scene.untangle(plan.desk, choices) returns best {
    (best.clashes.any(it => it.involves_mount(screen))
        or serves_in(arrangement, plan, screen, clamp))
      and if best.clashes.any(it => it.involves_mount(screen))
          or scene.could_have_fewer(plan.desk, choices, screen, best.clashes.size) {
            is_faulted_in(arrangement, plan, screen, clamp)
          }
  }

  if plan.with_clamp(screen, clamp) returns moved {
    if scene.solve(moved, arrangement) returns shown {
      offered = scene.all_choices(moved, arrangement)
      scene.working_mount_serves(shown, moved, arrangement, screen)
      if not choices[screen].is_empty() {
        // The scene is untangled from the same choices as the trial, so it has the same clashes.
        prove every other in 0..choices.size { identical(offered[other], choices[other]) }
      }
    }
  }
}

proof fn recommends_what_works(survey: Survey, trials: [Trial]) {
  require every stretch in survey.overall { was_tried(stretch, trials) }
  require every trial in trials { is_shown(trial, survey.overall) }
  claim every clamp: Clamp {
    survey.recommends(clamp) == trials.has(Trial { clamp, verdict: :works })
  }
}
