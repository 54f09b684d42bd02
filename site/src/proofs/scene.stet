// A scene flags all that isn't clear, so what it doesn't flag is clear.
part of scene

pub proof fn working_mount_serves(scene: Scene, plan: Plan, arrangement: Size, screen: Size) {
  require arrangement < plan.arrangements.size, screen < plan.screens.size
  require scene.solves(plan, arrangement)
  claim if scene.mount_works(screen) { scene.serves(plan, arrangement, screen) }
}

pub proof fn working_mounts_serve(solved: Solved) {
  spec all_work = every scene in solved.scenes {
    every screen in 0..scene.rigs.size { scene.mount_works(screen) }
  }

  claim if all_work { solved.serves_every_screen() }

  prove every arrangement, scene in solved.scenes {
    every screen in 0..solved.plan.screens.size {
      if scene.mount_works(screen) { scene.serves(solved.plan, arrangement, screen) }
    }
  } by {
    working_mount_serves(scene, solved.plan, arrangement, screen)
  }
}

pub proof fn unflagged_screens_are_clear(solved: Solved) {
  claim if solved.scenes.all(it => it.clashes.is_empty()) { solved.screens_are_clear() }
}
