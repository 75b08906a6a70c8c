// Whole flights by a student who has only the screen, and a calculator or README.md.
import ./ocean
import ./player { Player }
import ./reading { numbers_after, shown_course, words_under_bars }

// Steers for the estuary as the screen gives it, or on the route's course when the screen says to.
fn calculated_heading(screen: Str) -> Int {
  course = shown_course(screen) else panic("the estuary gives a course")
  wind = numbers_after(screen, "Wind")
  crosswind = F64(wind[1]) * F64(wind[0] - course).to_radians().sin()
  correction = (crosswind / F64(numbers_after(screen, "Airspeed")[0])).asin().to_degrees()
  ((F64(course) + correction + 360.0).round().to_int() else panic("an angle is finite")) % 360
}

// Works the leg as a student with a calculator would, from nothing but the screen.
fn calculated_estimate(screen: Str, heading: Int) -> Text {
  hours = F64(numbers_after(screen, "Time")[0]) / 60.0
  (wind, start) = (numbers_after(screen, "Wind"), numbers_after(screen, "Leg begins"))
  (air, drift) = (F64(numbers_after(screen, "Airspeed")[0]) * hours, F64(wind[1]) * hours)
  (toward, from) = (F64(heading).to_radians(), F64(wind[0]).to_radians())
  east = F64(start[0]) + air * toward.sin() - drift * from.sin()
  north = F64(start[1]) + air * toward.cos() - drift * from.cos()
  "{east.round()}\r{north.round()}\r"
}

test "a student with a calculator is never more than a mile out on a leg, or told off" {
  var player = Player.new(ocean.invent(u32(each(0..100))))
  var screen = player.press("")
  heading = numbers_after(screen, "from there")[0]
  while not screen.contains("study the leg") {
    screen = player.press(calculated_estimate(player.press("{heading}\r"), heading))
    if screen.contains("take the fix") { screen = player.press("\r") }
  }

  flight = player.app.flight
  for index in 0..flight.log.size { expect flight.grade(index).charges.total() <= 1 }
  praise = if flight.charges().total() == 0 {
    "Your reckoning was exact."
  } else {
    "Within rounding on every leg."
  }

  expect screen.contains(praise)
  expect not screen.contains("Next time")
}

test "a student with a calculator makes landfall on any ocean, from the screen alone" (
  number: u32,
  takes_fixes: Bool,
) {
  var player = Player.new(ocean.invent(number))
  var screen = player.press("")
  while not screen.contains("study the leg") {
    heading = calculated_heading(screen)
    screen = player.press(calculated_estimate(player.press("{heading}\r"), heading))
    if screen.contains("take the fix") {
      screen = player.press(if takes_fixes { "\r" } else { "k" })
    }
  }

  legs = player.app.flight.log.size
  expect screen.contains("Landfall") and screen.contains("Steered well on {legs} of {legs} legs.")
}

test "README.md's first flight lands, and is flawless" {
  var player = Player.on_ocean_12()
  for (heading, estimate) in [
    ("115", "272, 449"),
    ("096", "415, 394"),
    ("119", "552, 342"),
    ("119", "664, 298"),
  ] {
    expect player.press("{heading}\r").contains("Where do you reckon you are?")
    _ = player.press("{estimate}\r")
  }

  screen = player.press("")
  expect screen.contains("Landfall") and screen.contains("Steered well on 4 of 4 legs.")
  expect screen.contains("Ashore 1 nm from the estuary,")
  expect screen.contains("│ 0 nm from where you reckoned.")
  expect words_under_bars(screen) == "Flawless. A godwit would follow you anywhere."

  // It goes on to study a leg, and then to fly again and leave out the drift.
  expect player.press("\r").contains("Air run 115°   120 nm   +109    -51")
  expect player.press("s").contains("2 knots from the right")
  expect numbers_after(player.press("\rr115\r248, 449\rqd"), "Forgotten wind") == [24]
}
