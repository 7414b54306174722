// Turns a passenger's fate into their postcard.
import ../rules/calendar { Week }
import ../rules/fate { Fate }
import ./cast { Person, Place, Ticket }
import ./letters { from_nowhere, from_right_world, from_wrong_world }

// What's on the front: their own world from the ground, a wrong world in the porthole, or their own
// as a speck in it.
pub type Picture = landscape(Place) | porthole(Place) | speck(Place)

pub data Postcard { ticket: Ticket, picture: Picture, posted: Week, message: Text }

// Someone who never woke writes nothing.
pub fn postcard_for(ticket: Ticket, fate: Fate, tickets: [Ticket]) -> Postcard? {
  Ticket { person, place } = ticket
  match fate {
    :delivered(posted) => Postcard {
      ticket,
      picture: :landscape(place),
      posted,
      message: from_right_world(person, place),
    }
    :wrong_world(world, posted) => {
      seen = tickets[world].place
      Postcard {
        ticket,
        picture: :porthole(seen),
        posted,
        message: from_wrong_world(person, place, seen),
      }
    }
    :adrift(posted) => Postcard {
      ticket,
      picture: :speck(place),
      posted,
      message: from_nowhere(person, place),
    }
    :never_woke => none
  }
}

test "every postcard names the world that its writer wanted, and the wrong one too" {
  ticket = Ticket { person: each(Person.all), place: :tarn }
  tickets = [ticket, Ticket { person: :wim, place: :ember }]
  fate = each(Fate.delivered(9), Fate.wrong_world(1, 9), Fate.adrift(9))
  message = (postcard_for(ticket, fate, tickets)?.message else "").lower_ascii()
  expect message.contains("tarn") and message.contains("ember") == (fate is :wrong_world(_, _))
}
