// What each person writes on their postcard.
import ./cast { Person, Place }

pub fn from_right_world(person: Person, place: Place) -> Text {
  (here, sight) = (place.title, place.sight)
  match person {
    :ottilie =>
      "Woke, had tea, and there was {here}. The bees have already found {sight}. Do wear a vest."
    :pym => "Arrived at {here} within the advertised years. Have inspected {sight}. All in order."
    :juno =>
      "You should hear a low B-flat come back off {sight}! {here} has asked me to stop, so nicely."
    :okafor =>
      "Best night's sleep on record, and {sight} for breakfast. {here} is going in the paper."
    :biscuit => "DOOR OPENED. {here} SMELLS AMAZING. HAVE BARKED AT {sight}. YOU ARE A GOOD PILOT.".upper_ascii()
    :anselm =>
      "I had taken a vow of silence, and then I saw {sight} of {here}. Starting again on Monday."
    :mei =>
      "The dough rose for the whole trip, and it's perfect. Opening on {here}, right by {sight}."
    :haddad =>
      "{here} is exactly where you said it would be. I've moved it on my map, and added {sight}."
    :duchess => "One is told that one snored. One has seen {sight}, and one is buying {here}."
    :wim => "{here} is the BEST. I saw {sight} and was only sick once. Am I still nine?"
  }
}

pub fn from_wrong_world(person: Person, wanted: Place, seen: Place) -> Text {
  (there, here, sight) = (wanted.title, seen.title, seen.sight)
  match person {
    :ottilie =>
      "I'm sure {here} is lovely, dear, but the hives were sent on to {there}. Back to bed."
    :pym => "My ticket says {there}. The window says {here}. I have had to fine myself."
    :juno => "The band's on {there}. I played my part at {here} through the glass. No applause."
    :okafor => "Vivid dream that I woke at {here} and not {there}. Pinched myself. Bad news."
    :biscuit => "THAT IS {here}. MY BALL IS ON {there}. I STILL LOVE YOU.".upper_ascii()
    :anselm =>
      "I asked for {there}, and was shown {sight} of {here}. There's a lesson in it, I expect."
    :mei => "I ordered {there}, and you've brought me {here}. I'm sending it back."
    :haddad => "Spent a year mapping {there} before I noticed {sight}. It's {here}, isn't it?"
    :duchess => "One does not alight at {here}. One knows nobody on {here}. Wake one at {there}."
    :wim => "Are we there yet? The window says {here}. Gran is waiting on {there} with cake."
  }
}

pub fn from_nowhere(person: Person, wanted: Place) -> Text {
  there = wanted.title
  match person {
    :ottilie =>
      "No sign of a stop at {there}. Have knitted a cover for the ship. Don't blame yourself, much."
    :pym => "This service did not call at {there}. Please find enclosed forms 1 through 88."
    :juno =>
      "It's true that in space nobody can hear you play the tuba. Tell {there} to start without me."
    :okafor => "Awake for years, and no {there}. So this is insomnia. Fascinating. I hate it."
    :biscuit => "SAT BY THE DOOR. NO {there}. NO WALK. HAVE EATEN A CHAIR.".upper_ascii()
    :anselm => "I was going to {there} for the peace and quiet. I must admit that this is quieter."
    :mei => "No {there}, and nothing fresh for a billion miles. Have done all that can be done with beans."
    :haddad =>
      "Enclosed is my complete map of where we are. It's the blank side. {there} isn't on it."
    :duchess =>
      "One has rung for {there} repeatedly. One is going back to bed, and one is not tipping."
    :wim => "Played I Spy. It was S for Space every time. It was never {there}."
  }
}
