// Moves screens and clamps on the stage, by the pointer or by the keys.
import ./editor
import ./geometry { Point, point }
import ./plan { Plan }
import ./reach { Place }

pub type Part = screen | turn_handle | clamp

// `offset` leads from the pointer to the part, so that it doesn't jump when it's picked up.
data Grip { pointer: Int, screen: Size, part: Part, offset: Point = Point {} }

var last_grip: Grip? = none

// The editor can end a drag by itself, as when another tab changes the plan.
live grip = if editor.is_dragging { @last_grip } else { none }

fn grip_of(event: PointerEvent) -> Grip? {
  if @grip?.pointer == event.id { @grip } else { none }
}

pub fn pick_up(event: PointerEvent, screen: Size, part: Part) {
  if event.button != 0 or @grip is not none { return }
  editor.select_screen(screen)
  editor.begin_drag()
  @last_grip = Grip { pointer: event.id, screen, part }
}

// The press then bubbles to the stage, whose events say where the pointer is on the plan.
pub fn anchor(event: PointerEvent) {
  held = grip_of(event) else return
  plan = editor.plan
  origin = match held.part {
    :screen => plan.place(editor.arrangement, held.screen).point()
    :clamp => plan.desk.post(plan.screens[held.screen].clamp).point()
    :turn_handle => return
  }

  @last_grip = Grip { ..held, offset: origin - position(event) }
}

pub fn follow(event: PointerEvent) {
  held = grip_of(event) else return
  editor.continue_drag(moved(held.screen, held.part, position(event) + held.offset))
}

pub fn drop(event: PointerEvent) {
  if grip_of(event) is not none { editor.finish_drag() }
}

pub fn cancel(event: PointerEvent) {
  if grip_of(event) is not none { editor.cancel_drag() }
}

// A button that's let go over another window may never be reported.
task cancel_on_blur {
  loop {
    await Window.wait_for(["blur"])
    editor.cancel_drag()
  }
}

fn position(event: PointerEvent) -> Point {
  box = Point { x: event.width, y: event.height }
  editor.view_frame.point_at(Point { x: event.x, y: event.y }, box)
}

fn moved(screen: Size, part: Part, to: Point) -> Plan {
  place = editor.plan.place(editor.arrangement, screen)
  match part {
    :screen => {
      (x, y) = editor.view_frame.confine(to)
      editor.with_screen_at(screen, Place { ..place, x, y })
    }
    :turn_handle => editor.with_screen_at(screen, place.turned_toward(to))
    :clamp => {
      var plan = copy editor.plan
      mark = plan.desk.nearest_mark(to)
      plan.set_clamp(screen, mark.edge, mark.offset)
      plan
    }
  }
}

pub fn nudge_screen(event: KeyEvent, screen: Size) {
  (across, down) = arrow_step(event) else return
  from = editor.plan.place(editor.arrangement, screen).point()
  editor.replace_plan(moved(screen, :screen, from + point(across, down)))
}

pub fn nudge_clamp(event: KeyEvent, screen: Size) {
  (across, down) = arrow_step(event) else return
  clamp = editor.plan.screens[screen].clamp
  editor.change(it => it.set_clamp(screen, clamp.edge, clamp.offset + across + down))
}

// How far an arrow key moves something. Such a key is kept from scrolling the page.
fn arrow_step(event: KeyEvent) -> (Int, Int)? {
  size = if event.shift { 50 } else { 10 }
  step = match event.key {
    "ArrowLeft" => (-size, 0)
    "ArrowRight" => (size, 0)
    "ArrowUp" => (0, -size)
    "ArrowDown" => (0, size)
    else => return none
  }

  event.prevent_default()
  step
}
