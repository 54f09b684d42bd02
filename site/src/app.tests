// The page as a whole.
import test_tabs { css, open_tab }

with test_tabs

test "six arrangements fit a phone and a laptop" {
  tab = open_tab("/")
  tab.resize(each(390, 1280), 800)
  for _ in 0..3 { tab.click("Add an arrangement") }
  expect not tab.overflows_horizontally(css("html"))
  expect not tab.overflows_horizontally(css("[role=tablist]"))
}

test "whatever is clicked and typed, each screen is drawn on one arm" {
  set_time_limit(120s)
  tab = open_tab("/")
  for _ in 0..4 {
    tab.run_random_steps(20)
    expect tab.count(css("#stage .links")) == tab.count(css("#stage .display"))
  }
}
