// The plan that's open, what's selected in it, and all that's worked out from it.
import ./catalog
import ./frame { Frame }
import ./problems
import ./scene

pub var plan = catalog.example_plan()
pub var arrangement: Size = 0

pub live view_frame = Frame(@plan)
pub live scenes = scene.solve_all(@plan)
pub live found_problems = problems.find(@plan, @scenes)

pub fn show_arrangement(index: Size) { @arrangement = index }
