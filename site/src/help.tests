import test_tabs { open_tab, role }

with test_tabs

test "keys launch, pause and go back, and a held key counts once" {
  tab = open_tab("/")
  tab.key_down("l")
  tab.key_repeat("l")
  tab.key_up("l")
  expect tab.is_visible("Pause")
  tab.press("l")
  expect tab.is_visible("Resume")
  tab.press("d")
  expect tab.is_visible("Launch")
}

test "the help pauses a flight, and keys do nothing to the ship while it's open" {
  tab = open_tab("/")
  tab.click("Launch")
  tab.click("How to play")
  expect tab.is_visible(role(:dialog, "The rules"))
  tab.press("l")
  tab.press("escape")
  expect tab.is_visible("Resume") and not tab.is_visible(role(:dialog, "The rules"))
}
