import random
import ../rules/plan { Launch }
import ../rules/samples { nudged_winner }

pub const winks_plan = Plan { launch: Launch { week: 113, heading: -84, speed: 450 } }

pub const whole_save = json.fill(
  `{"sailing": "night_mail", "plans": {"night_mail": ?, "forty_winks": ?}, "best": {"night_mail": 5, "forty_winks": 3}, "is_muted": true}`,
  nudged_winner,
  winks_plan,
)

const bad_plans: List<Text> = [
  `null`,
  `7`,
  `{}`,
  `{"launch":{"week":144,"heading":0,"speed":400}}`,
  `{"launch":{"week":9,"heading":"0","speed":400}}`,
  `{"launch":{"week":9,"week":8,"heading":0,"speed":400}}`,
  `{"launch":{"week":9,"heading":0,"speed":1e999}}`,
  `{"launch":{"week":9,"heading":0,"speed":400},"correction":{"week":50,"heading":0,"speed":151}}`,
]

const bad_bests: List<Text> = ["-1", "6", "2.5", `"3"`, "null", "[]", "99999999999999999999"]

const flight_damage: List<(Text, Text)> = [
  ("plan", "plum"),
  ("correction", "corruption"),
  ("had_hints", "had_mints"),
  ("false", `"no"`),
  ("500", "901"),
  ("110", "99"),
  (`"delivered":`, `"delivered":6,"was":`),
]

// A save of all twelve voyages with about one part in four damaged, and what's sound in it.
pub fn draw_damaged_save(seed: Int) -> (Text, Progress) {
  var rng = random.new(seed), sound = Progress {}
  var plans = List<Text>(), bests = List<Text>(), hints = List<Text>(), album = List<Text>()
  for sailing in Sailing.all {
    var plan = bad_plans[rng.below(bad_plans.size)], best = bad_bests[rng.below(bad_bests.size)]
    if rng.below(4) > 0 {
      launch = Launch { week: rng.below(110), heading: 0, speed: 100 + rng.below(801) }
      sound.plans[sailing.name] = Plan { ..[nudged_winner, winks_plan][rng.below(2)], launch }
      plan = json.encode(sound.plans.get(sailing.name))
    }

    if rng.below(4) > 0 {
      sound.best[sailing.name] = rng.below(6)
      best = json.encode(sound.best.get(sailing.name))
    }

    if sound.best.get(sailing.name) is some(delivered) {
      flight = Flight { plan: nudged_winner, delivered, had_hints: true, kept_piano: false }
      var kept = json.encode(flight)
      if rng.below(4) > 0 {
        sound.album[sailing.name] = flight
      } else {
        (part, damage) = flight_damage[rng.below(flight_damage.size)]
        kept = kept.replace(part, damage)
      }

      album.push("\"{sailing.name}\":{kept}")
    }

    taken = rng.below(5)
    if taken <= 3 { sound.hints[sailing.name] = taken }
    hints.push("\"{sailing.name}\":{taken}")
    plans.push("\"{sailing.name}\":{plan}")
    bests.push("\"{sailing.name}\":{best}")
  }

  if rng.below(4) > 0 { sound.sailing = "red_eye" }
  sound.is_muted = rng.below(4) > 0
  text = `{"sailing":SAILING,"plans":{PLANS},"best":{BESTS},"is_muted":MUTED,"hints":{HINTS},"album":{ALBUM}}`
    .replace("SAILING", if sound.sailing == "" { "7" } else { `"red_eye"` })
    .replace("PLANS", plans.join(","))
    .replace("BESTS", bests.join(","))
    .replace("HINTS", hints.join(","))
    .replace("ALBUM", album.join(","))
    .replace("MUTED", if sound.is_muted { "true" } else { `"yes"` })
  (text, sound)
}

test "just the sound parts of any save are read, and they make a whole one" (seed: u16) {
  (text, sound) = draw_damaged_save(seed)
  expect salvage(text) == sound and read_whole(json.encode(sound)) == sound
  expect (read_whole(text) is none) == (text != json.encode(sound))
}

test "nothing is guessed from a save that's cut short, wherever it's cut" {
  for size in 0..whole_save.size {
    text = whole_save.first_bytes(size)
    expect salvage(text) is none and read_whole(text) is none
  }
}

test "a garbled name is damage, and costs no other part" {
  whole = json.decode<Progress>(whole_save)
  var uncorrected = whole
  uncorrected.plans["night_mail"] = Plan { launch: nudged_winner.launch }
  (name, garbled, rest) = each(
    (`"correction"`, `"corruption"`, uncorrected),
    (`"plans"`, `"plums"`, Progress { ..whole, plans: Map() }),
    (`"best":`, `"best":[],"was":`, Progress { ..whole, best: Map() }),
    (`:"night_mail"`, `:"night_mall"`, Progress { ..whole, sailing: "" }),
  )

  text = whole_save.replace(name, garbled)
  expect salvage(text) == rest and read_whole(text) is none
}

test "a flight and its score are lost apart, and a garbled name beside them is noticed" {
  var whole = json.decode<Progress>(whole_save)
  flight = Flight { plan: nudged_winner, delivered: 5, had_hints: true, kept_piano: true }
  (whole.album["night_mail"], whole.hints["night_mail"]) = (flight, 2)
  (part, damage, rest) = each(
    (`"night_mail":5`, `"night_mail":9`, copy whole),
    (`"delivered":5`, `"delivered":4`, Progress { ..whole, album: Map() }),
    (`{"plan":{"launch"`, `{"plan":{"lunch"`, Progress { ..whole, album: Map() }),
    (`"album"`, `"alum"`, Progress { ..whole, album: Map() }),
    (`"hints"`, `"mints"`, Progress { ..whole, hints: Map() }),
  )

  text = json.encode(whole).replace(part, damage)
  expect salvage(text) == rest and read_whole(text) is none
}

test "a save from an older or a newer page isn't damaged" {
  (old_part, new_part) =
    each((`,"is_muted":true`, ""), (`"best"`, `"theme":1,"best"`), ("forty_winks", "catnap"))
  text = whole_save.replace(old_part, new_part)
  expect text != whole_save and read_whole(text) == json.decode<Progress>(text)
}
