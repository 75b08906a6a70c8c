// How numbers are written on the screen.
import ./ocean { Wind }
import ./plane { Bearing, Miles }
import ./target { Aim }

pub fn degrees(bearing: Bearing) -> Text { "{bearing.zero_pad(3)}°" }

pub fn clock(minutes: Int) -> Text { "{minutes / 60}h{(minutes % 60).zero_pad(2)}" }

pub fn position(place: Miles) -> Text { "{place.east} E  {place.north} N" }

pub fn bearing_and_range(step: Miles) -> Text {
  if step.bearing() is some(bearing) {
    "{degrees(bearing)}, {step.length()} nm"
  } else {
    "right here"
  }
}

pub fn wind(stated: Wind) -> Text { "from {degrees(stated.from)}, {stated.knots} knots" }

pub fn course(aim: Aim) -> Text {
  bearing = aim.course else return "none"
  degrees(bearing) + if aim.is_route_course { " (the route's)" } else { "" }
}

pub fn right(number: Int, width: Int) -> Text { "{number}".pad_start(width) }

expect degrees(5) == "005°" and clock(605) == "10h05" and clock(0) == "0h00"
expect bearing_and_range(Miles { east: -30, north: 40 }) == "323°, 50 nm"
expect bearing_and_range(plane.nowhere) == "right here"
