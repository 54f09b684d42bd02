// The bar along the top of the page.
import icons { Icon }
import widgets/toasts
import ./desk { jaw_room }
import ./desk_files { DeskFiles }
import ./editor
import ./help { Help }
import ./placer
import ./sheet { FittingSheet }

pub view Toolbar() {
  var shows_sheet = false
  var shows_help = false

  <header>
    <h1><Icon name={icons.monitor_cog}/><span>"Elbow Room"</span></h1>
    <DeskFiles/>
    <button
      class="ghost icon end"
      aria-label="Undo"
      data-tip="Undo"
      disabled={not editor.history.can_undo()}
      on.click={editor.step_back()}
    >
      <Icon name={icons.undo_2}/>
    </button>
    <button
      class="ghost icon"
      aria-label="Redo"
      data-tip="Redo"
      disabled={not editor.history.can_redo()}
      on.click={editor.step_forward()}
    >
      <Icon name={icons.redo_2}/>
    </button>
    <button
      class="ghost icon"
      aria-label="How it works"
      data-tip="How it works"
      on.click={@shows_help = true}
    >
      <Icon name={icons.info}/>
    </button>
    <button on.click={@shows_sheet = true}>
      <Icon name={icons.clipboard_list}/>"Fitting sheet"
    </button>
    <button
      class="primary"
      disabled={editor.plan.screens.all(it => it.is_fitted)}
      on.click={place_clamps()}
    >
      <Icon name={icons.wand_sparkles}/>"Place the clamps"
    </button>
  </header>
  if @shows_help { <Help on.close={@shows_help = false}/> }
  if @shows_sheet {
    <FittingSheet plan={editor.plan} on.close={@shows_sheet = false}/>
  }
}

fn place_clamps() {
  match placer.place_clamps(editor.plan) {
    :placed(plan) => {
      if not editor.replace_plan(plan) { return }
      if editor.found_problems.any(it => it is :blocked_switch(_, _, _, _)) {
        warning = "Each clamp serves every arrangement, but a switch is still blocked."
        toasts.show(warning, kind: :warning)
      } else {
        toasts.show("Each clamp now serves every arrangement.", kind: :success)
      }
    }
    :stranded(screen) => {
      editor.select_screen(screen)
      name = editor.plan.screens[screen].panel.name
      if editor.plan.screens[screen].is_fitted {
        advice = "Try moving the screen, or untick “Already fitted”."
        report_failure("{name}’s fitted clamp doesn’t serve every arrangement. {advice}")
      } else {
        advice = "Try moving it, or a different arm."
        report_failure("No position serves {name} in every arrangement. {advice}")
      }
    }
    :crowded => {
      advice = if editor.plan.screens.any(it => it.is_fitted) {
        "Try moving the screens apart, or untick “Already fitted”."
      } else {
        "Try moving the screens apart."
      }

      report_failure("No positions were found that keep the arms apart. {advice}")
    }
  }
}

fn report_failure(take message: Text) {
  if not editor.plan.desk.has_room_for_jaw(:back) {
    message += " Back clamps need a {jaw_room} mm gap to the wall."
  }

  toasts.show(message, kind: :warning)
}
