import test_tabs { open_tab }

with test_tabs

test "keys launch, pause and go back, and a held key counts once" {
  tab = open_tab("/")
  tab.key_down("l")
  tab.key_repeat("l")
  tab.key_up("l")
  expect tab.is_visible("Pause")
  tab.press("l")
  expect tab.is_visible("Resume")
  tab.press("d")
  expect tab.is_visible("Launch")
}
