import test_tabs { open_tab }

test "sound stays off after a reload" with test_tabs {
  tab = open_tab("/")
  tab.click("Turn sound off")
  tab.reload()
  tab.click("Turn sound on")
  expect tab.is_visible("Turn sound off")
}
