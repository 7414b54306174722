import test_tabs { css, open_tab }
import ./helpers { nudged_winner, open_plan, readings, shown_plan }

with test_tabs

const put_back = "Put my plan back"
const removal_note = "Your correction was removed."

test "three hints set the three dials in turn, and the last wins despite a correction" {
  tab = open_tab("/")
  tab.click("Hint 1 of 3")
  expect readings(tab) == ["22 Jan 2303", "straight ahead", "4.00 km/s"]
  tab.click("Hint 2 of 3")
  expect readings(tab) == ["22 Jan 2303", "29.7° left", "4.00 km/s"]
  tab.click("Correction")
  tab.click("Plan a correction")
  tab.type("Nudge speed", "150")
  tab.click("The fling")
  tab.click("Hint 3 of 3")
  expect tab.is_visible("5 of 5 on course")
  expect tab.is_visible("The recorded flight left on 22 Jan 2303, aimed 29.7° left, at 5.19 km/s.")
}

test "starting over resets the dials, and the hints that were taken can be used again" {
  tab = open_tab("/")
  for hint in 1..=3 { tab.click("Hint {hint} of 3") }
  tab.click("Start over")
  expect readings(tab) == ["1 Jan 2303", "straight ahead", "4.00 km/s"]
  tab.click("Copy that flight")
  expect tab.is_visible("5 of 5 on course")
}

test "a hint on one voyage gives nothing away on another" {
  tab = open_tab("/")
  tab.click("Hint 1 of 3")
  tab.click(css(".current"))
  tab.click("Forty Winks")
  expect tab.is_visible("Hint 1 of 3")
}

test "a plan that a hint replaced can be put back, and is saved, and the hint stays given" {
  tab = open_plan(nudged_winner)
  tab.click("Hint 1 of 3")
  expect tab.is_visible("2 of 5 on course") and tab.is_visible(removal_note)
  tab.click(put_back)
  expect shown_plan(tab) == nudged_winner and tab.is_visible("5 of 5 on course")
  expect not tab.is_visible(put_back) and not tab.is_visible(removal_note)
  expect tab.is_visible("Hint 2 of 3")
  tab.reload()
  expect shown_plan(tab) == nudged_winner
}
