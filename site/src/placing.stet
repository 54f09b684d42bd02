// The button that places the clamps, and what the page says afterward.
import icons { Icon }
import widgets/toasts
import ./desk { jaw_room }
import ./editor
import ./placer { Outcome }
import ./plan { Plan }
import ./problems { Problem }

pub view PlaceTheClamps() {
  <button
    class="primary"
    disabled={editor.plan.screens.all(it => it.is_fitted)}
    on.click={place_clamps()}
  >
    <Icon name={icons.wand_sparkles}/>"Place the clamps"
  </button>
}

fn place_clamps() {
  outcome = placer.place_clamps(editor.plan)
  if outcome is :placed(plan) and not editor.replace_plan(plan) { return }
  if outcome is :stranded(screen) { editor.select_screen(screen) }
  ending = ending_of(outcome, editor.plan, editor.found_problems)
  toasts.show(
    ending.describe(editor.plan),
    kind: if ending == :served { :success } else { :warning },
  )
}

// The placer's three outcomes each end in two ways, which call for different words.
type Ending =
  | served
  | still_blocked
  | stranded(screen: Size)
  | stranded_by_fitted(screen: Size)
  | crowded
  | crowded_with_fitted

// `plan` and `found` are as the page has them once the outcome has been acted on.
fn ending_of(outcome: Outcome, plan: Plan, found: [Problem]) -> Ending {
  match outcome {
    :placed(_) if found.any(it => it is :blocked_switch(_, _, _, _)) => :still_blocked
    :placed(_) => :served
    :stranded(screen) if plan.screens[screen].is_fitted => :stranded_by_fitted(screen)
    :stranded(screen) => :stranded(screen)
    :crowded if plan.screens.any(it => it.is_fitted) => :crowded_with_fitted
    :crowded => :crowded
  }
}

fn Ending.describe(self, plan: Plan) -> Text {
  match self {
    :served => "Each clamp now serves every arrangement."
    :still_blocked => "Each clamp serves every arrangement, but a switch is still blocked."
    :stranded(screen) => failure(
      plan,
      "No position serves {plan.screens[screen].panel.name} in every arrangement.",
      "Try moving it, or a different arm.",
    )
    :stranded_by_fitted(screen) => failure(
      plan,
      "{plan.screens[screen].panel.name}’s fitted clamp doesn’t serve every arrangement.",
      "Try moving the screen, or untick “Already fitted”.",
    )
    :crowded => failure(plan, none_found, "Try moving the screens apart.")
    :crowded_with_fitted =>
      failure(plan, none_found, "Try moving the screens apart, or untick “Already fitted”.")
  }
}

const none_found = "No positions were found that keep the arms apart."

// A narrow gap rules out the whole back edge, so it may be behind any failure.
fn failure(plan: Plan, finding: Str, advice: Str) -> Text {
  if plan.desk.has_room_for_jaw(:back) { return "{finding} {advice}" }
  "{finding} {advice} Back clamps need a {jaw_room} mm gap to the wall."
}
