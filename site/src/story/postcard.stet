// Turns a passenger's fate into their postcard.
import ../rules/calendar { Week }
import ../rules/fate { Fate, fate_of }
import ../rules/stop { stops_on }
import ../rules/trip { Trip }
import ./cast { Person, Place, Ticket }
import ./letters { from_nowhere, from_right_world, from_wrong_world }

// What's on the front: their own world from the ground, a wrong world in the porthole, or their own
// as a speck in it.
pub type Picture = landscape(Place) | porthole(Place) | speck(Place)

// `miss` is how far they stayed outside their own world's ring, in AU.
pub data Postcard { ticket: Ticket, picture: Picture, posted: Week, message: Text, miss: F64? }

// What one passenger sends at the end of a trip. There's a ticket for each passenger.
pub fn mail_from(who: Size, trip: Trip, tickets: [Ticket]) -> Postcard? {
  require who < tickets.size, tickets.size == trip.voyage.passengers.size
  spec passenger = trip.voyage.passengers[who]

  // There's a postcard from everyone who woke, and from nobody else.
  claim (result is not none) == passenger.wakes_on(trip.route)

  // They signed it themselves, while they were awake and before the trip ended.
  claim if result is some(card) {
    card.ticket == tickets[who]
      and passenger.is_awake(card.posted)
      and card.posted <= trip.route.last_week()
  }

  // It's from their own world just if they left there, and then it has the date on which they did.
  claim if result is some(card) {
    match card.picture {
      :landscape(place) =>
        place == tickets[who].place and passenger.leaving_week(trip.route) == some(card.posted)
      :porthole(place) => passenger.leaving_week(trip.route) is none
        and any other, ticket in tickets { other != who and place == ticket.place }
      :speck(place) => passenger.leaving_week(trip.route) is none and place == tickets[who].place
    }
  }

  // Just those who are still aboard say how far they missed, and it's the passenger list's figure.
  spec listed_miss = stops_on(trip.route, trip.voyage.passengers)[who].miss()
  claim if result is some(card) {
    identical(card.miss, listed_miss) and (card.miss is none) == (card.picture is :landscape(_))
  }

  // Which wrong world it's from, if any, is judged among all of the voyage's worlds.
  spec real_fate = fate_of(passenger, trip.route, trip.voyage.system.worlds)
  claim identical(result, postcard_for(tickets[who], real_fate, listed_miss, tickets))

  fate = fate_of(trip.voyage.passengers[who], trip.route, trip.voyage.system.worlds)
  miss = stops_on(trip.route, trip.voyage.passengers)[who].miss()
  postcard_for(tickets[who], fate, miss, tickets)
}

// Someone who never woke writes nothing.
fn postcard_for(ticket: Ticket, fate: Fate, miss: F64?, tickets: [Ticket]) -> Postcard? {
  claim (result is none) == (fate is :never_woke)
  claim if result is some(card) {
    card.ticket == ticket and identical(card.miss, miss) and match fate {
      :delivered(week) => card.posted == week and card.picture == :landscape(ticket.place)
      :wrong_world(world, week) =>
        card.posted == week and card.picture == :porthole(tickets[world].place)
      :adrift(week) => card.posted == week and card.picture == :speck(ticket.place)
      :never_woke => false
    }
  }

  // The words go with the picture.
  claim if result is some(card) {
    card.message == match card.picture {
      :landscape(place) => from_right_world(ticket.person, place)
      :porthole(place) => from_wrong_world(ticket.person, ticket.place, place)
      :speck(place) => from_nowhere(ticket.person, place)
    }
  }

  Ticket { person, place } = ticket
  match fate {
    :delivered(posted) => Postcard {
      ticket,
      picture: :landscape(place),
      posted,
      message: from_right_world(person, place),
      miss,
    }
    :wrong_world(world, posted) => {
      seen = tickets[world].place
      Postcard {
        ticket,
        picture: :porthole(seen),
        posted,
        message: from_wrong_world(person, place, seen),
        miss,
      }
    }
    :adrift(posted) => Postcard {
      ticket,
      picture: :speck(place),
      posted,
      message: from_nowhere(person, place),
      miss,
    }
    :never_woke => none
  }
}

test "every postcard names the world that its writer wanted, and the wrong one too" {
  ticket = Ticket { person: each(Person.all), place: :tarn }
  tickets = [ticket, Ticket { person: :wim, place: :ember }]
  fate = each(Fate.delivered(9), Fate.wrong_world(1, 9), Fate.adrift(9))
  message = (postcard_for(ticket, fate, none, tickets)?.message else "").lower_ascii()
  expect message.contains("tarn") and message.contains("ember") == (fate is :wrong_world(_, _))
}
