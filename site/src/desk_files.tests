import test_tabs { css, open_tab }
import ./driver { drawn_lengths, enter }

with test_tabs

test "a desk that's downloaded opens again in another browser" {
  tab = open_tab("/")
  enter(tab, "Desk name", "Ines")
  enter(tab, "Forearm mm", "355")
  tab.click("Download")
  file = tab.downloads()[0]
  expect file.name == "Ines.json"

  other = open_tab("/", browser: "laptop")
  other.add_file(file.name, "application/json", file.body)
  other.type(css("input[type=file]"), file.name)
  expect other.value("Desk name") == "Ines" and drawn_lengths(other, 0)[1] == 355.0
}

test "a file that isn't a desk changes nothing" {
  tab = open_tab("/")
  tab.add_file("notes.json", "application/json", `{"title":"Notes"}`.bytes)
  tab.type(css("input[type=file]"), "notes.json")
  expect tab.has_text(css(".toast"), "isn’t a desk") and tab.is_disabled("Undo")
}

test "Undo brings back the desk that a new one replaced" {
  tab = open_tab("/")
  enter(tab, "Desk name", "Ines")
  tab.click("New")
  tab.click("Empty desk")
  expect tab.has_text(css(".toast"), "Opened New desk. Undo goes back to Ines.")
  expect tab.count(css("#stage .display")) == 0 and tab.is_disabled("Place the clamps")
  tab.click("Undo")
  expect tab.value("Desk name") == "Ines" and tab.count(css("#stage .display")) == 2
}

test "a look at the example doesn't cost the only copy of a desk" {
  tab = open_tab("/")
  enter(tab, "Desk name", "Ines")
  tab.click("New")
  tab.click("Example desk")
  tab.reload()
  expect tab.value("Desk name") == "Ines"
}
