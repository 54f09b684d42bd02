// Names the open desk, and swaps it for another. The browser keeps one desk, and files keep the
// rest.
import browser
import icons { Icon }
import json
import uploads
import widgets/dialog
import widgets/menus
import widgets/toasts
import ./catalog
import ./editor
import ./plan { Plan }

// The desk that was last downloaded, or opened from a file.
var on_file: Plan? = none

pub view DeskFiles() {
  <input
    class="title"
    aria-label="Desk name"
    value={editor.plan.title}
    on.change={editor.change(it => it.set_title(value))}
  />
  <menus.Menu class="ghost">
    view label() { <Icon name={icons.file_plus}/><span>"New"</span> }
    <menus.MenuItem on.click={switch_to(catalog.empty_plan())}>"Empty desk"</menus.MenuItem>
    <menus.MenuItem on.click={switch_to(catalog.example_plan())}>"Example desk"</menus.MenuItem>
  </menus.Menu>
  <uploads.FileButton
    class="ghost"
    accept=".json"
    multiple={false}
    on.files={for file in value { open(file) }}
  >
    <Icon name={icons.folder_open}/><span>"Open"</span>
  </uploads.FileButton>
  <button class="ghost" on.click={download(editor.plan)}>
    <Icon name={icons.download}/><span>"Download"</span>
  </button>
}

action switch_to(plan: Plan, is_from_file: Bool = false) {
  queue if running

  if plan == editor.plan { return toasts.show("That desk is already open.") }
  if not await may_replace(editor.plan) { return }
  if is_from_file { @on_file = plan }
  news = "Opened {plan.title}. Undo goes back to {editor.plan.title}."
  if editor.replace_plan(plan) { toasts.show(news) }
}

// Undo brings a replaced desk back, but not after a reload or a change in another tab. So this asks
// if there's no other copy.
fn may_replace(plan: Plan) -> Bool {
  if plan == @on_file or plan == catalog.example_plan() or plan == catalog.empty_plan() {
    return true
  }

  detail = "The browser keeps just one desk. To keep your changes to this one, download it first."
  await dialog.confirm("Replace {plan.title}?", detail, accept: "Replace", is_destructive: true)
}

fn download(plan: Plan) {
  @on_file = plan
  Files.download(File([json.encode(plan)], "{plan.title}.json"))
}

action open(file: File) {
  queue if running

  if await Files.read_text(file) is some(text) and json.try_decode<Plan>(text) is some(plan) {
    switch_to(plan, is_from_file: true)
  } else {
    toasts.show("That file isn’t a desk that this page can read.", kind: :error)
  }
}
