import random
import test_tabs { BrowserTab, css, open_tab }
import ./driver { choose_new, drawn_lengths, enter, open_file, stored_plan, toast }
import ./fixtures { plan_with }
import ./plan { Name }

with test_tabs

fn open_as_file(tab: BrowserTab, plan: Plan) { open_file(tab, json.encode(plan).bytes) }

test "a desk that's downloaded opens again in another browser" {
  tab = open_tab("/")
  enter(tab, "Desk name", "Ines")
  enter(tab, "Forearm mm", "355")
  tab.click("Download")
  file = tab.downloads()[0]
  expect file.name == "Ines.json"

  other = open_tab("/", browser: "laptop")
  open_file(other, file.body)
  expect other.value("Desk name") == "Ines" and drawn_lengths(other, 0)[1] == 355.0
}

test "a file that isn't a desk changes nothing" {
  tab = open_tab("/")
  open_file(tab, `{"title":"Notes"}`.bytes)
  expect tab.has_text(css(".toast"), "isn’t a desk") and tab.is_disabled("Undo")
}

test "Undo brings back the desk that a new one replaced" {
  tab = open_tab("/")
  enter(tab, "Desk name", "Ines")
  choose_new(tab, "Empty desk")
  tab.click("Replace")
  expect tab.has_text(css(".toast"), "Opened New desk. Undo goes back to Ines.")
  expect tab.count(css("#stage .display")) == 0 and tab.is_disabled("Place the clamps")
  tab.click("Undo")
  expect tab.value("Desk name") == "Ines" and tab.count(css("#stage .display")) == 2
}

test "the desk that's already open isn't opened again" {
  tab = open_tab("/")
  choose_new(tab, "Example desk")
  expect toast(tab) == "That desk is already open."
  expect not tab.is_visible("Replace") and tab.is_disabled("Undo")
}

test "a look at the example doesn't cost the only copy of a desk" {
  tab = open_tab("/")
  enter(tab, "Desk name", "Ines")
  choose_new(tab, "Example desk")
  tab.reload()
  expect tab.value("Desk name") == "Ines"
}

type Way = empty | example | file

fn swap_desk(tab: BrowserTab, way: Way) {
  if way == :file { return open_as_file(tab, plan_with([])) }
  choose_new(tab, if way == :empty { "Empty desk" } else { "Example desk" })
}

test "however a changed desk is replaced, the page asks first, even after a download" {
  set_time_limit(120s)
  tab = open_tab("/")
  if each(false, true) { swap_desk(tab, each(Way.empty, Way.file)) }
  expect not tab.is_visible("Replace")
  enter(tab, "Desk name", "Ines")
  tab.click("Download")
  has_changed_since = each(false, true)
  if has_changed_since { enter(tab, "Gap to wall mm", "70") }
  before = tab.stored(:local, "plan")

  way = each(Way.all)
  swap_desk(tab, way)
  expect tab.is_visible("Replace Ines?")
  expect tab.is_visible(
    "The browser keeps just one desk. To keep this one, download it, and check that the file was saved."
  )
  tab.click("Cancel")
  if not has_changed_since { tab.reload() }
  expect tab.stored(:local, "plan") == before and tab.value("Desk name") == "Ines"
  swap_desk(tab, way)
  tab.click("Replace")

  expect tab.value("Desk name") == ["New desk", "Matte painter’s desk", "Test desk"][Int(way)]
  swap_desk(tab, if way == :empty { :example } else { :empty })
  expect not tab.is_visible("Replace")
}

fn titled(title: Name) -> Plan {
  var plan = plan_with([])
  plan.set_title(title)
  plan
}

test "a desk that's just as it was opened from a file is replaced without a question" {
  tab = open_tab("/")
  open_as_file(tab, titled("Ines"))
  expect tab.value("Desk name") == "Ines"
  tab.click("Download")
  swap_desk(tab, :empty)
  expect tab.value("Desk name") == "New desk"

  open_as_file(tab, titled("Ines"))
  enter(tab, "Gap to wall mm", "70")
  tab.click("Download")
  swap_desk(tab, :empty)
  expect tab.is_visible("Replace Ines?")
}

type Step = change_gap | download | undo | reload | replace(way: Way, is_accepted: Bool) | reopen

// The only copies that the page can be sure of are its own two desks, and the file that it read.
test "after any steps, the page asks just when the desk may have no other copy" {
  set_time_limit(120s)
  var rng = random.new(each(0..8)), last_opened: Plan? = none
  tab = open_tab("/")
  for _ in 0..30 {
    before = stored_plan(tab)
    swap = Step.replace(Way.all[rng.below(3)], rng.chance(0.7))
    often: List<Step> = [:change_gap, :download, swap]
    match (often + often + [swap, :undo, :reload, :reopen])[rng.below(10)] {
      :change_gap => enter(tab, "Gap to wall mm", ["100", "120", "500"][rng.below(3)])
      :download => tab.click("Download")
      :undo => if tab.is_enabled("Undo") { tab.click("Undo") }
      :reload => {
        tab.reload()
        last_opened = none
      }
      :reopen => {
        open_as_file(tab, before)
        last_opened = before
      }
      :replace(way, is_accepted) => {
        wanted = [catalog.empty_plan(), catalog.example_plan(), plan_with([])][Int(way)]
        has_copy =
          before == last_opened or [catalog.empty_plan(), catalog.example_plan()].has(before)
        swap_desk(tab, way)
        asks = tab.is_visible("Replace")
        expect asks == (wanted != before and not has_copy)
        if asks {
          tab.click(if is_accepted { "Replace" } else { "Cancel" })
        }

        expect stored_plan(tab) == if asks and not is_accepted { before } else { wanted }
        if way == :file and stored_plan(tab) == wanted { last_opened = wanted }
      }
    }
  }
}

test "a yes for one desk doesn't replace another that a second tab has put in its place" {
  (tab, other) = (open_tab("/"), open_tab("/"))
  enter(tab, "Desk name", "Ines")
  swap_desk(tab, each(Way.all))
  enter(other, "Desk name", "Omar")
  tab.click("Replace")
  expect stored_plan(tab).title == "Omar" and tab.is_visible("Replace Omar?")
}
