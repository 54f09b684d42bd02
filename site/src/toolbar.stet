// The bar along the top of the page.
import icons { Icon }
import ./desk_files { DeskFiles }
import ./editor
import ./help { Help }
import ./placing { PlaceTheClamps }
import ./sheet { FittingSheet }

pub view Toolbar() {
  var shows_sheet = false
  var shows_help = false

  <header>
    <h1><Icon name={icons.monitor_cog}/><span>"Elbow Room"</span></h1>
    <DeskFiles/>
    <button
      class="ghost icon end"
      aria-label="Undo"
      data-tip="Undo"
      disabled={not editor.history.can_undo()}
      on.click={editor.step_back()}
    >
      <Icon name={icons.undo_2}/>
    </button>
    <button
      class="ghost icon"
      aria-label="Redo"
      data-tip="Redo"
      disabled={not editor.history.can_redo()}
      on.click={editor.step_forward()}
    >
      <Icon name={icons.redo_2}/>
    </button>
    <button
      class="ghost icon"
      aria-label="How it works"
      data-tip="How it works"
      on.click={@shows_help = true}
    >
      <Icon name={icons.info}/>
    </button>
    <button on.click={@shows_sheet = true}>
      <Icon name={icons.clipboard_list}/>"Fitting sheet"
    </button>
    <PlaceTheClamps/>
  </header>
  if @shows_help { <Help on.close={@shows_help = false}/> }
  if @shows_sheet {
    <FittingSheet plan={editor.plan} on.close={@shows_sheet = false}/>
  }
}
