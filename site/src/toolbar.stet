// The bar along the top of the page.
import icons { Icon }
import ./editor

pub view Toolbar() {
  <header>
    <h1><Icon name={icons.monitor_cog}/>"Elbow Room"</h1>
    <button
      class="ghost icon end"
      aria-label="Undo"
      data-tip="Undo"
      disabled={not editor.history.can_undo()}
      on.click={editor.step_back()}
    >
      <Icon name={icons.undo_2}/>
    </button>
    <button
      class="ghost icon"
      aria-label="Redo"
      data-tip="Redo"
      disabled={not editor.history.can_redo()}
      on.click={editor.step_forward()}
    >
      <Icon name={icons.redo_2}/>
    </button>
  </header>
}
