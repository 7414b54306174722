// The logbook in words.
import ../rules/flyby { Flyby }
import ../rules/logbook { Event }
import ../rules/plan { Plan }
import ./cast { Ticket }
import ./figures { speed_text }

pub fn event_text(event: Event, plan: Plan, tickets: [Ticket]) -> Text {
  match event {
    :launched => "The ship is flung at {speed_text(plan.launch.speed)}."
    :woke(who) => "{tickets[who].person.title} wakes, and looks for {tickets[who].place.title}."
    :left(who) => "{tickets[who].person.title} steps off at {tickets[who].place.title}."
    :slept(who) => "{tickets[who].person.title} gives up, and dozes off."
    :flew_by(flyby) => flyby_text(flyby, tickets[flyby.world].place.title)
    :corrected => "The piano goes overboard."
    :towed => "The ship comes too near the sun, and is towed away."
  }
}

fn flyby_text(flyby: Flyby, world: Str) -> Text {
  amount = flyby.gain.abs().to_fixed(1)
  if amount == "0.0" { return "{world} goes by, and leaves the speed as it was." }
  "{world} {if flyby.gain > 0.0 { "adds" } else { "steals" }} {amount} km/s."
}

// The color of the passenger or the world that it's about.
pub fn event_color(event: Event, tickets: [Ticket]) -> Literal {
  match event {
    :woke(who) | :left(who) | :slept(who) => tickets[who].place.color
    :flew_by(flyby) => tickets[flyby.world].place.color
    :launched | :corrected | :towed => "#f6eedc"
  }
}

test "a flyby adds speed, steals it or leaves it" {
  flyby = Flyby { world: 0, entered: 0, week: 0, distance: 0.1, gain: 1.26 }
  expect flyby_text(flyby, "Tarn") == "Tarn adds 1.3 km/s."
  expect flyby_text(Flyby { ..flyby, gain: -0.5 }, "Tarn") == "Tarn steals 0.5 km/s."
  expect flyby_text(Flyby { ..flyby, gain: -0.04 }, "Tarn")
    == "Tarn goes by, and leaves the speed as it was."
}

test "the timeline and the list of passengers agree on whether a flyby added speed or stole it" {
  for thousandths in -3000..=3000 {
    gain = F64(thousandths) / 1000.0
    told = flyby_text(Flyby { world: 0, entered: 0, week: 0, distance: 0.1, gain }, "Tarn")
    listed = figures.gain_text(gain)
    expect listed.starts_with("+") == told.contains("adds")
    expect listed.starts_with("−") == told.contains("steals")
  }
}
