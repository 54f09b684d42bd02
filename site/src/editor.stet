// The plan that's open, what's selected in it, and all that's worked out from it.
import ./catalog
import ./frame { Frame }
import ./plan { Plan }
import ./problems
import ./reach { Place, bend_of }
import ./scene
import ./survey { Survey }

var saved = catalog.example_plan()

// While something is dragged, this is the plan as it would be after the drop.
pub var draft: Plan? = none

var chosen_arrangement: Size = 0
var chosen_screen: Size = 0

pub live plan = @draft else @saved

// What was chosen may since have been removed.
pub live arrangement = Size(min(@chosen_arrangement, @plan.arrangements.size - 1))
pub live selected = Size.of(min(@chosen_screen, Int(@plan.screens.size) - 1))

pub live view_frame = Frame(@saved)
pub live scenes = scene.solve_all(@plan)
pub live found_problems = problems.find(@plan, @scenes)
pub live surveys = List.filled_by(@plan.screens.size, screen => Survey(@plan, screen))

pub fn show_arrangement(index: Size) {
  @draft = none
  @chosen_arrangement = index
}

pub fn select_screen(index: Size) { @chosen_screen = index }

// A change ends any drag, whose draft would otherwise overwrite it.
pub fn change(make_change: fn(edit Plan)) {
  @draft = none
  make_change(edit @saved)
}

pub fn preview(plan: Plan) { @draft = plan }
pub fn discard_draft() { @draft = none }

pub fn keep_draft() {
  kept = @draft else return
  change((edit it) => it = copy kept)
}

// A screen that's moved keeps its elbow on the side where it is now, as a real arm would.
pub fn with_screen_at(screen: Size, take place: Place) -> Plan {
  var moved = @plan
  if place == moved.place(@arrangement, screen) { return moved }

  rig = @scenes[@arrangement].rigs[screen]
  if rig.is_in_place { place.bend = bend_of(rig.linkage) }
  moved.set_place(@arrangement, screen, place)
  moved
}

pub fn move_screen(screen: Size, place: Place) {
  preview(with_screen_at(screen, place))
  keep_draft()
}
