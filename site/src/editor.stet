// The plan that's open, what's selected in it, and all that's worked out from it.
import storage
import extra/undo
import widgets/toasts
import ./catalog
import ./frame { Frame }
import ./plan { Plan }
import ./problems
import ./reach { Place, bend_of }
import ./scene
import ./survey { Survey }
import ./switches { Switches }

live saved = storage.slot("plan", catalog.example_plan(), on.outside_change: forget_history())
pub var history = undo.History<Plan>.new()

// While something is dragged, this is the plan as it would be after the drop.
var draft: Plan? = none

var chosen_arrangement: Size = 0
var chosen_screen: Size = 0

pub live plan = @draft else @saved.value

// A drag lasts from the press to the drop. Until the piece moves, or if it's brought back, the plan
// is still the saved one, and all that's known about that can stay on the page.
pub live is_dragging = @draft is not none
live has_drag_changed_plan = @plan != @saved.value

// What was chosen may since have been removed.
pub live arrangement = Size(min(@chosen_arrangement, @plan.arrangements.size - 1))
pub live selected = Size.of(min(@chosen_screen, Int(@plan.screens.size) - 1))

pub live view_frame = Frame(@saved.value)
live solved = scene.solve_all(@plan)
pub live scenes = @solved.scenes

// The switches wait for a drag to end, unless there's just one arrangement, which has none.
pub live switches: Switches? = if @has_drag_changed_plan and @plan.arrangements.size > 1 {
  none
} else {
  Switches(@solved)
}

pub live found_problems = if @switches is some(known) {
  problems.with_switches(known)
} else {
  problems.at_rest(@solved)
}

pub live surveys = List.filled_by(@plan.screens.size, screen => survey_of(screen))

// Surveys are most of a move's work, so during a drag only the screen that's held has one.
fn survey_of(screen: Size) -> Survey? {
  if @has_drag_changed_plan and @selected != screen { none } else { Survey(@plan, screen) }
}

pub fn show_arrangement(index: Size) {
  cancel_drag()
  @chosen_arrangement = index
}

pub fn select_screen(index: Size) { @chosen_screen = index }

// A change ends any drag, whose draft would otherwise overwrite it. This returns false if another
// tab got in first, and the change wasn't made.
pub fn change(make_change: fn(edit Plan)) -> ignorable Bool {
  cancel_drag()
  if not is_up_to_date() { return false }
  var changed = copy @saved.value
  make_change(edit changed)
  if changed == @saved.value { return true }
  @history.record(@saved.value)
  @saved.set(changed)
  true
}

pub fn replace_plan(plan: Plan) -> ignorable Bool { change((edit it) => it = copy plan) }

// During a drag, Undo takes back just the drag.
pub fn step_back() {
  if @is_dragging { return cancel_drag() }
  var restored = copy @saved.value
  if is_up_to_date() and @history.undo(edit restored) { @saved.set(restored) }
}

pub fn step_forward() {
  if @is_dragging { return }
  var restored = copy @saved.value
  if is_up_to_date() and @history.redo(edit restored) { @saved.set(restored) }
}

// A tab that the browser has put to sleep misses the others' saves, so it looks before it writes.
fn is_up_to_date() -> Bool {
  shown = copy @saved.value
  @saved.read_again()
  if @saved.value == shown { return true }
  toasts.show("The desk was changed in another tab. Check it, and try again.", kind: :warning)
  false
}

// Once another tab has changed the plan, an Undo or a drop here would erase its work.
fn forget_history() {
  @history.clear()
  cancel_drag()
}

pub fn begin_drag() { @draft = @plan }
pub fn continue_drag(plan: Plan) { @draft = plan }
pub fn cancel_drag() { @draft = none }

pub fn finish_drag() {
  dropped = @draft else return
  replace_plan(dropped)
}

// A screen that's moved keeps its elbow on the side where it is now, as a real arm would.
pub fn with_screen_at(screen: Size, place: Place) -> Plan {
  var moved = @plan
  if place == moved.place(@arrangement, screen) { return moved }

  rig = @scenes[@arrangement].rigs[screen]
  bend = if rig.is_in_place { bend_of(rig.linkage) } else { place.bend }
  moved.set_place(@arrangement, screen, Place { ..place, bend })
  moved
}

// It starts from the plan that's shown, so in the middle of a drag it keeps that too.
pub fn move_screen(screen: Size, place: Place) { replace_plan(with_screen_at(screen, place)) }

task report_damage {
  run while @saved.is_unreadable

  toasts.show(
    "The saved desk couldn’t be read, so this is the example.",
    kind: :error,
    duration: 0s,
  )
}
