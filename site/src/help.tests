import test_tabs { css, open_tab }

with test_tabs

test "the help lists the keys" {
  tab = open_tab("/")
  tab.click("How it works")
  expect tab.is_visible("Cancel a drag")
  tab.press("escape")
  expect not tab.is_visible("Cancel a drag")
}

test "the help gives the limits of the switches' check" {
  tab = open_tab("/")
  tab.click("How it works")
  expect tab.has_text(css("dialog"), "a mark in a band can still block a switch")
  expect tab.has_text(css("dialog"), "flipping an elbow or adding an arrangement may free one")
}

test "the help explains the box for a fitted clamp" {
  tab = open_tab("/")
  tab.click("How it works")
  expect tab.has_text(css("dialog"), "tick “Already fitted”. The clamp gets a padlock")
}

test "the help opens at its top, even in a short window" {
  tab = open_tab("/")
  tab.resize(1280, 600)
  tab.click("How it works")
  expect tab.bounding_box(css("dialog h2")).y > 0.0
}
