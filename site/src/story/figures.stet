// How the page writes its numbers.
import ../rules/calendar { year_of }
import ../rules/passenger { Passenger }
import ../rules/plan { Heading, half_turn }

pub fn heading_text(heading: Heading) -> Text {
  if heading == 0 { return "straight ahead" }
  if heading.abs() == half_turn { return "straight back" }
  "{heading.abs() / 10}.{heading.abs() % 10}° {if heading > 0 { "right" } else { "left" }}"
}

pub fn speed_text(hundredths: Int) -> Text {
  "{hundredths / 100}.{(hundredths % 100).zero_pad(2)} km/s"
}

pub fn gain_text(gain: F64) -> Text {
  amount = gain.abs().to_fixed(1)
  sign = if amount == "0.0" { "" } else if gain < 0.0 { "−" } else { "+" }
  "{sign}{amount} km/s"
}

pub fn distance_text(distance: F64) -> Text { "{distance.to_fixed(2)} AU" }

// The first and the last year in which they're awake.
pub fn waking_text(passenger: Passenger) -> Text {
  "{year_of(passenger.wakes())}–{year_of(passenger.sleeps()) - 1}"
}

expect heading_text(-5) == "0.5° left" and heading_text(1234) == "123.4° right"
expect heading_text(0) == "straight ahead" and heading_text(-1800) == "straight back"
expect speed_text(405) == "4.05 km/s" and speed_text(7) == "0.07 km/s"
expect gain_text(1.26) == "+1.3 km/s" and gain_text(-0.5) == "−0.5 km/s"
