// Two windows that save at the same moment. A browser tells each window of the other's writes a
// little late, and keeps the last write to each key. So here each window has a storage of its own,
// and the test carries the writes across.
import json
import test_tabs { BrowserTab, css, open_blank_tab, wait }
import ./helpers {
  bests, click_each, fly_to_end, kept_figures, load, main_save_of, nudged_figures, pick,
  sets_new_best, stored, text_of_plan,
}
import ./rules/samples { nudged_winner }

with test_tabs

fn open_window(name: Str, texts: Map<Text, Text>) -> BrowserTab {
  tab = open_blank_tab(browser: name)
  load(tab, texts)
  tab
}

// What's stored once each window's writes since `start` have arrived, in that order.
fn after_writes(start: Map<Text, Text>, windows: [Map<Text, Text>]) -> Map<Text, Text> {
  var texts = start
  for window in windows {
    texts.retain((key, _) => window.has(key) or not start.has(key))
    for key, text in window {
      if start.get(key) != text { texts[key] = text }
    }
  }

  texts
}

const with_winner = main_save_of(text_of_plan(nudged_winner))

test "a new best and a dial that's turned in another window at that moment are both kept" {
  set_time_limit(120s)
  (flyer, other) = (open_window("flyer", with_winner), open_window("other", with_winner))
  pick(other, "Forty Winks")
  fly_to_end(flyer)
  other.type("Direction", "123")
  expect flyer.is_visible("New best")

  (ending, turn) = (stored(flyer), stored(other))
  for order in [[ending, turn], [turn, ending]] {
    load(flyer, after_writes(with_winner, order))
    expect bests(flyer)[0] == "Best: 5 of 5, No hints" and kept_figures(flyer) == nudged_figures
    pick(flyer, "Forty Winks")
    expect flyer.value("Direction") == "123"
  }
}

// Every kind of save that a window can make.
type Meanwhile = plan | hint | sound | voyage | other_flight | worse_flight | tie | better_flight

fn act(tab: BrowserTab, meanwhile: Meanwhile) {
  match meanwhile {
    :plan => tab.type("Speed", "612")
    :hint => tab.click("Hint 1 of 3")
    :sound => tab.click("Turn sound off")
    :voyage | :other_flight => pick(tab, "Forty Winks")
    :worse_flight => tab.type("Speed", "100")
    :tie => tab.click("Direction: one step up")
    :better_flight => {
      click_each(tab, ["Correction (planned)", "Keep the piano", "The fling"])
      tab.type("Speed", "519")
    }
  }

  if meanwhile is :other_flight | :worse_flight | :tie | :better_flight {
    expect sets_new_best(tab)
  }
}

// All that a window shows of its save, apart from The Night Mail's best.
fn the_rest(tab: BrowserTab) -> List<Text> {
  tab.click(css(".current"))
  shown = tab.texts(css(".current, .reading, .hints, .choice small:not(#best-night_mail)"))
  tab.click("Close")
  shown + [tab.name_of(css("[aria-label^='Turn sound']"))]
}

test "whatever another window saves as a flight ends, the better flight and all the rest are kept" {
  set_time_limit(120s)
  meanwhile = each(Meanwhile.all)
  (flyer, other) = (open_window("flyer", with_winner), open_window("other", with_winner))
  fly_to_end(flyer)
  wait(1ms)
  act(other, meanwhile)
  best = if meanwhile == :better_flight {
    (bests(other)[0], kept_figures(other))
  } else {
    (Text("Best: 5 of 5, No hints"), some(Text(nudged_figures)))
  }

  (ending, theirs, rest) = (stored(flyer), stored(other), the_rest(other))
  for order in [[ending, theirs], [theirs, ending]] {
    load(flyer, after_writes(with_winner, order))
    expect (bests(flyer)[0], kept_figures(flyer)) == best
    expect the_rest(flyer) == rest and flyer.count(css(".toast")) == 0
  }
}
