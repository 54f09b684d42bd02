// The row of arrangements, each with a small drawing and a count of its problems.
import icons { Icon }
import widgets/dialog
import widgets/menus
import widgets/tabs
import ./editor
import ./figures { Miniature }
import ./motion
import ./plan { max_arrangements }

pub view ArrangementTabs() {
  <div class="arrangements" class.many={editor.plan.arrangements.size > 4}>
    // The tabs don't report a press on the one that's selected, which has to end a standstill too.
    <tabs.Tabs
      id="arrangements"
      aria-label="Arrangements"
      items={List.filled_by(editor.plan.arrangements.size, index => Size(index))}
      selected={editor.arrangement}
      on.select={motion.play_switch_to(value)}
      on.pointerup={if motion.standstill is not none { motion.play_switch_to(editor.arrangement) }}
    >
      view label(index) { <Summary index={index}/> }
    </tabs.Tabs>
    <ArrangementButtons/>
  </div>
}

view Summary(index: Size) {
  scene = editor.scenes.get(index) else return
  count = editor.found_problems.count(problem => problem.affects(index))

  <span class="thumbnail"><Miniature plan={editor.plan} arrangement={index} scene={scene}/></span>
  <span class="words">
    <strong>{editor.plan.arrangements[index].name}</strong>
    if count == 0 and editor.switches is none {
      <small class="muted">"Clear at rest"</small>
    } else if count == 0 {
      <small class="success">"Clear"</small>
    } else {
      <small class="danger">{count.with_noun("problem")}</small>
    }
  </span>
}

view ArrangementButtons() {
  var is_renaming = false
  live count = editor.plan.arrangements.size

  <button
    class="icon"
    aria-label="Add an arrangement"
    data-tip="Add an arrangement, starting from this one"
    disabled={@count == max_arrangements}
    on.click={add_arrangement()}
  >
    <Icon name={icons.plus}/>
  </button>
  <menus.Menu class="ghost icon" aria-label="Rename or delete this arrangement">
    view label() { <Icon name={icons.ellipsis}/> }
    <menus.MenuItem on.click={@is_renaming = true}>"Rename…"</menus.MenuItem>
    <menus.MenuItem
      disabled={@count == 1}
      on.click={editor.change(it => it.remove_arrangement(editor.arrangement))}
    >
      "Delete"
    </menus.MenuItem>
  </menus.Menu>
  if @is_renaming {
    // If another tab puts a different arrangement here, the dialog starts over with its name.
    <RenameDialog
      key={editor.plan.arrangements[editor.arrangement].name}
      index={editor.arrangement}
      on.close={@is_renaming = false}
    />
  }
}

fn add_arrangement() {
  if not editor.change(it => it.copy_arrangement(editor.arrangement)) { return }
  editor.show_arrangement(Size(editor.plan.arrangements.size - 1))
}

view RenameDialog(index: Size, on.close) {
  var name = editor.plan.arrangements[index].name

  fn rename() {
    editor.change(it => it.rename_arrangement(index, @name))
    on.close()
  }

  // A press outside doesn't throw away a name that's been typed. on.cancel hears Escape.
  <dialog.Dialog
    aria-label="Rename the arrangement"
    on.close={if @name == editor.plan.arrangements[index].name { on.close() }}
    on.cancel={on.close()}
  >
    <form on.submit={rename()}>
      <label>"Arrangement name" <input autofocus required value={edit @name}/></label>
      <footer>
        <button type="button" on.click={on.close()}>"Cancel"</button>
        <button class="primary">"Rename"</button>
      </footer>
    </form>
  </dialog.Dialog>
}
