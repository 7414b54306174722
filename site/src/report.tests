import test_tabs { BrowserTab, becomes_true, css, open_tab }
import ./helpers { fly_to_end, open_and_aim, open_plan, readings, set_dials }
import ./rules/plan { Launch, Plan }
import ./rules/samples { at_the_sun, near_miss, night_mail, opening_aim, unnudged }
import ./rules/timetable { Sailing }

with test_tabs

fn porthole_blue(tab: BrowserTab, person: Str) -> Int {
  picture = css("[aria-label='From {person}'] canvas")
  box = tab.bounding_box(picture)
  tab.color_at(picture, box.width * 0.76, box.height * 0.5).b
}

// The dates and the worlds in these tests were checked with a separate program.
test "a flight that's watched to the end brings five postcards, and a timeline that agrees" {
  set_time_limit(120s)
  tab = open_and_aim(night_mail.recorded)
  tab.click("Launch")
  expect becomes_true(40s, () => tab.is_visible("The Night Mail: 5 of 5 delivered"))
  expect tab.texts(css("h1")) == ["Everyone woke at the right world."]
  expect tab.texts(css(".postcard h3"))
    == ["Verdigris", "Tarn", "Ember", "Saturn", "Vesper"].map(name => "Greetings from {name}")
  expect tab.texts(css(".postmark"))
    == ["Nov 2304", "Oct 2308", "Mar 2314", "Jul 2318", "Dec 2323"].map(it => "Delivered {it}")
  expect tab.texts(css(".landing")) == [
    "Nov 2304 Aunt Ottilie steps off at Verdigris.",
    "Oct 2308 Mr. Pym steps off at Tarn.",
    "Mar 2314 Juno Vega steps off at Ember.",
    "Jul 2318 Dr. Okafor steps off at Saturn.",
    "Dec 2323 Biscuit steps off at Vesper.",
  ]
  expect tab.texts(css("figcaption")) == ["22 Jan 2303 · 29.7° left · 5.19 km/s"]
}

test "those who miss their stops write from the wrong world, or from nowhere" {
  tab = open_and_aim(opening_aim.launch)
  fly_to_end(tab)
  expect tab.is_visible("The Night Mail: 1 of 5 delivered")
  expect tab.texts(css(".postcard h3"))
    == ["Verdigris", "Tarn Nowhere", "Ember Nowhere", "Saturn Tarn", "Vesper Nowhere"].map(
      name => "Greetings from {name}"
    )
  expect tab.texts(css(".postcard del")) == ["Tarn", "Ember", "Saturn", "Vesper"]

  // Dr. Okafor's porthole is filled by Tarn, which is blue, and Mr. Pym's is dark.
  expect porthole_blue(tab, "Dr. Okafor") > 150 and porthole_blue(tab, "Mr. Pym") < 80
  expect tab.count(css(".postmark"), showing: "Still aboard") == 4
  expect tab.texts(css(".timeline li"))[5] == "Jan 2311 Mr. Pym gives up, and dozes off."
}

test "each card from someone who's still aboard says how far they missed their own world" {
  tab = open_and_aim(opening_aim.launch)
  fly_to_end(tab)
  expect tab.texts(css(".miss")) == [
    "Missed Tarn by 0.66 AU",
    "Missed Ember by 8.40 AU",
    "Missed Saturn by 7.84 AU",
    "Missed Vesper by 0.48 AU",
  ]
  expect tab.count(css("[aria-label='From Aunt Ottilie'] .miss")) == 0
  expect tab.has_text(css("[aria-label='From Dr. Okafor']"), "Missed Saturn")
}

test "if the ship is towed, those who never woke send nothing" {
  tab = open_and_aim(Launch { week: 143, heading: 1800, speed: 900 })
  fly_to_end(tab)
  expect tab.texts(css(".signature b")) == ["Aunt Ottilie"] and tab.count(css(".no-mail")) == 4
  expect tab.texts(css(".timeline li"))[2].ends_with("is towed away.")
  expect tab.texts(css("h1")) == ["There will be complaints."]
}

test "aiming again keeps the plan" {
  tab = open_and_aim(Launch { week: 54, heading: -125, speed: 507 })
  fly_to_end(tab)
  tab.click("Aim again")
  expect readings(tab) == ["15 Feb 2302", "12.5° left", "5.07 km/s"]
}

test "a piano that's due as the ship is towed is neither in the timeline nor under the chart" {
  tab = open_tab("/")
  set_dials(tab, at_the_sun)
  tab.click("Correction")
  tab.click("Plan a correction")
  tab.type("Correction date", "144")
  tab.type("Nudge speed", "50")
  fly_to_end(tab)
  expect tab.texts(css("figcaption")) == ["1 Mar 2303 · straight back · 9.00 km/s"]
  expect tab.texts(css(".timeline li")) == [
    "Mar 2303 The ship is flung at 9.00 km/s.",
    "Jan 2304 Aunt Ottilie wakes, and looks for Verdigris.",
    "Jan 2304 The ship comes too near the sun, and is towed away.",
  ]
  expect tab.texts(css(".postmark")) == ["Still aboard Jan 2304"]
}

fn ways_on(tab: BrowserTab) -> List<Text> { tab.texts(css(".report header button")) }

test "the verdict goes by how many were delivered, and there are two ways on" {
  (sailing, plan, verdict) = each(
    (Sailing.night_mail, opening_aim, "Well, one of them is happy."),
    (Sailing.night_mail, unnudged, "The reviews are mixed."),
    (Sailing.long_lie_in, Plan { launch: near_miss }, "So nearly a perfect trip."),
  )

  tab = open_plan(plan, sailing: sailing)
  fly_to_end(tab)
  expect tab.texts(css("h1")) == [verdict] and ways_on(tab) == ["Aim again", "Next voyage"]
}

test "a first flight that delivers nobody is a new best, and the last voyage has no next" {
  tab = open_plan(opening_aim, sailing: :rude_awakening)
  fly_to_end(tab)
  expect tab.is_visible("Rude Awakening: 0 of 5 delivered") and tab.is_visible("New best")
  expect ways_on(tab) == ["Aim again"]
}

test "if the ship is towed before anyone wakes, five lines take the postcards' place" {
  tab = open_plan(Plan { launch: Launch { week: 0, heading: 1800, speed: 900 } })
  fly_to_end(tab)
  lines = tab.texts(css(".no-mail"))
  expect tab.count(css(".postcard")) == 0 and lines.size == 5
  expect lines[0] == "Nothing from Aunt Ottilie, who slept through the whole thing."
}
