import random
import test_tabs { BrowserTab, css, open_tab, wait }
import ./helpers { click_afresh, fly_to_end, open_plan, pick, readings, shown_plan }
import ./rules/plan { Correction, Plan }
import ./rules/samples { nudged_winner }

with test_tabs

const put_back = "Put my plan back"
const removal_note = "Your correction was removed."

test "three hints set the three dials in turn, and the last wins despite a correction" {
  tab = open_tab("/")
  tab.click("Hint 1 of 3")
  expect readings(tab) == ["22 Jan 2303", "straight ahead", "4.00 km/s"]
  click_afresh(tab, "Hint 2 of 3")
  expect readings(tab) == ["22 Jan 2303", "29.7° left", "4.00 km/s"]
  tab.click("Correction")
  tab.click("Plan a correction")
  tab.type("Nudge speed", "150")
  tab.click("The fling")
  tab.click("Hint 3 of 3")
  expect tab.is_visible("5 of 5 on course")
  expect tab.is_visible("The recorded flight left on 22 Jan 2303, aimed 29.7° left, at 5.19 km/s.")
}

test "starting over resets the dials, and the hints that were taken can be used again" {
  tab = open_tab("/")
  for hint in 1..=3 { click_afresh(tab, "Hint {hint} of 3") }
  tab.click("Start over")
  expect readings(tab) == ["1 Jan 2303", "straight ahead", "4.00 km/s"]
  tab.click("Copy that flight")
  expect tab.is_visible("5 of 5 on course")
}

test "a hint on one voyage gives nothing away on another" {
  tab = open_tab("/")
  tab.click("Hint 1 of 3")
  pick(tab, "Forty Winks")
  expect tab.is_visible("Hint 1 of 3")
}

test "hints stay given after a reload, and in another tab" {
  (first, second) = (open_tab("/"), open_tab("/"))
  first.click("Hint 1 of 3")
  second.click("Hint 2 of 3")
  first.reload()
  expect first.is_visible("Hint 3 of 3")
  expect first.is_visible("The recorded flight left on 22 Jan 2303, aimed 29.7° left.")
}

test "hints are still given while nothing can be saved" {
  tab = open_tab("/")
  tab.set_storage_full(true)
  for hint in 1..=3 { click_afresh(tab, "Hint {hint} of 3") }
  expect tab.is_visible("5 of 5 on course")
}

test "a plan that a hint replaced can be put back, and is saved, and the hint stays given" {
  tab = open_plan(nudged_winner)
  tab.click("Hint 1 of 3")
  expect tab.is_visible("2 of 5 on course") and tab.is_visible(removal_note)
  tab.click(put_back)
  expect shown_plan(tab) == nudged_winner and tab.is_visible("5 of 5 on course")
  expect not tab.is_visible(put_back) and not tab.is_visible(removal_note)
  expect tab.is_visible("Hint 2 of 3")
  tab.reload()
  expect shown_plan(tab) == nudged_winner
}

test "the offer outlasts more hints and a flight, but shows only in the dock" {
  tab = open_plan(nudged_winner)
  for hint in 1..=3 { click_afresh(tab, "Hint {hint} of 3") }
  tab.click("Start over")
  for button in ["Launch", "Pause"] {
    tab.click(button)
    expect not tab.is_visible(put_back) and not tab.is_visible(removal_note)
  }

  tab.click("Back to dock")
  tab.click("Correction")
  tab.click(put_back)
  expect shown_plan(tab) == nudged_winner
}

test "turning a dial ends the offer, even if it's turned back" {
  tab = open_plan(nudged_winner)
  tab.click("Start over")
  expect tab.is_visible(put_back)
  tab.click("Speed: one step up")
  expect readings(tab)[2] == "4.01 km/s" and not tab.is_visible(put_back)
  tab.click("Speed: one step down")
  expect not tab.is_visible(put_back)
}

test "there's no offer on another voyage, nor on coming back" {
  tab = open_plan(nudged_winner)
  tab.click("Start over")
  for title in ["Forty Winks", "The Night Mail"] {
    pick(tab, title)
    expect not tab.is_visible(put_back)
  }
}

test "on a fresh page, Start over changes nothing and offers nothing" {
  tab = open_tab("/")
  before = tab.screen()
  tab.click("Start over")
  expect tab.screen() == before and not tab.is_visible(put_back)
}

type DockMove = hint | start_over | restore | turn | nudge | fly | change_voyage | reload

// The moves that make and use the offer come up more often than those that end it.
const dock_moves: List<DockMove> = DockMove.all + [:hint, :start_over, :restore, :restore, :nudge]

// What the page should have on The Night Mail. `mine` is the plan that's on offer.
data Model { plan: Plan, mine: Plan? = none, hints: Int = 0 }

fn Model.replace(edit self, launch: Launch) {
  if @mine is none and @plan != (Plan { launch }) { @mine = @plan }
  @plan = Plan { launch }
}

fn Model.make_move(edit self, tab: BrowserTab, move: DockMove) {
  // No move's first click is the second half of a double click.
  wait(1s)
  match move {
    :hint => {
      @hints += 1
      tab.click(if @hints > 3 { "Copy that flight" } else { "Hint {@hints} of 3" })
      var launch = Launch { ..@plan.launch, week: 99 }
      if @hints > 1 { launch.heading = -297 }
      if @hints > 2 { launch.speed = 519 }
      @replace(launch)
    }
    :start_over => {
      tab.click("Start over")
      @replace(Launch { week: 96, heading: 0, speed: 400 })
    }
    :restore => if @mine is some(mine) {
      tab.click(put_back)
      @plan = mine
    }
    :turn => {
      tab.click("Speed: one step up")
      @plan.launch.speed += 1
    }
    :nudge => {
      tab.press_in("The fling", "end")
      if @plan.correction is none { tab.click("Plan a correction") }
      tab.press_in("Correction date", "home")
      click_afresh(tab, "Nudge speed: one step up")
      speed = (@plan.correction?.speed else 0) + 1
      @plan.correction = Correction { week: @plan.launch.week + 1, heading: 0, speed }
    }
    :fly => {
      fly_to_end(tab)
      tab.click("Aim again")
    }
    :change_voyage => for title in ["Forty Winks", "The Night Mail"] {
      pick(tab, title)
      expect not tab.is_visible(put_back)
    }
    :reload => tab.reload()
  }

  if move is :restore | :turn | :nudge | :change_voyage | :reload { @mine = none }
}

test "the offer is always of the last plan that the player made, until they make another" {
  set_time_limit(120s)
  var rng = random.new(each(1..=3))
  tab = open_plan(nudged_winner)
  var model = Model { plan: nudged_winner }
  for _ in 0..25 {
    model.make_move(tab, dock_moves[rng.below(dock_moves.size)])
    expect shown_plan(tab) == model.plan
    expect tab.is_visible(put_back) == (model.mine is not none)
    expect tab.is_visible(removal_note) == (model.mine?.correction is not none)
  }
}

test "in a window with no room below the hints, the offer isn't hidden behind Launch" {
  tab = open_plan(nudged_winner)
  tab.resize(1280, 720)
  tab.click(each("Hint 1 of 3", "Start over"))
  offer = tab.bounding_box(put_back)
  expect offer.y + offer.height <= tab.bounding_box(css(".actions")).y
}
