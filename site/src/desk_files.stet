// Names the open desk, and swaps it for another. The browser keeps one desk, and files keep the
// rest.
import browser
import icons { Icon }
import json
import uploads
import widgets/dialog
import widgets/menus
import widgets/toasts
import ./catalog
import ./editor
import ./plan { Plan }

// The desk that was last opened from a file. A download doesn't count, since the page can't know
// whether the file was saved.
var on_file: Plan? = none

pub view DeskFiles() {
  <input
    class="title"
    aria-label="Desk name"
    value={editor.plan.title}
    on.change={editor.change(it => it.set_title(value))}
  />
  <menus.Menu class="ghost">
    view label() { <Icon name={icons.file_plus}/><span>"New"</span> }
    <menus.MenuItem on.click={replace_desk(catalog.empty_plan())}>"Empty desk"</menus.MenuItem>
    <menus.MenuItem on.click={replace_desk(catalog.example_plan())}>"Example desk"</menus.MenuItem>
  </menus.Menu>
  <uploads.FileButton
    class="ghost"
    accept=".json"
    multiple={false}
    on.files={for file in value { open(file) }}
  >
    <Icon name={icons.folder_open}/><span>"Open"</span>
  </uploads.FileButton>
  <button class="ghost" on.click={download(editor.plan)}>
    <Icon name={icons.download}/><span>"Download"</span>
  </button>
}

action replace_desk(plan: Plan, is_from_file: Bool = false) {
  queue if running

  replaced = copy editor.plan
  if plan == replaced {
    toasts.show("That desk is already open.")
  } else {
    if not await may_replace(replaced) { return }

    // Another tab may have changed the desk while the question was up.
    if editor.plan != replaced { return replace_desk(plan, is_from_file) }
    if not editor.replace_plan(plan) { return }
    toasts.show("Opened {plan.title}. Undo goes back to {replaced.title}.")
  }

  if is_from_file { @on_file = plan }
}

// Undo brings a replaced desk back, but not after a reload or a change in another tab. So this asks
// if there may be no other copy.
fn may_replace(plan: Plan) -> Bool {
  if plan == @on_file or plan == catalog.example_plan() or plan == catalog.empty_plan() {
    return true
  }

  detail = "The browser keeps just one desk. "
    + "To keep this one, download it, and check that the file was saved."
  await dialog.confirm("Replace {plan.title}?", detail, accept: "Replace", is_destructive: true)
}

fn download(plan: Plan) {
  Files.download(File([json.encode(plan)], "{plan.title}.json"))
}

action open(file: File) {
  queue if running

  if await Files.read_text(file) is some(text) and json.try_decode<Plan>(text) is some(plan) {
    replace_desk(plan, is_from_file: true)
  } else {
    toasts.show("That file isn’t a desk that this page can read.", kind: :error)
  }
}
