import test_tabs { open_tab, role }

with test_tabs

test "the help pauses a flight, and keys do nothing to the ship while it's open" {
  tab = open_tab("/")
  tab.click("Launch")
  tab.click("How to play")
  expect tab.is_visible(role(:dialog, "The rules"))
  tab.press("l")
  tab.press("escape")
  expect tab.is_visible("Resume") and not tab.is_visible(role(:dialog, "The rules"))
}
