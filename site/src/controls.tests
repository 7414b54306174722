import test_tabs
import ./helpers { nudged_winner, open_plan, shown_plan }

with test_tabs

test "sliding the launch date to its end and back leaves the correction where it was" {
  tab = open_plan(nudged_winner)
  expect shown_plan(tab) == nudged_winner
  tab.press_in("Launch date", "end")
  tab.type("Launch date", "99")
  expect shown_plan(tab) == nudged_winner and tab.is_visible("5 of 5 on course")
}
