// The debrief's table of steering, and the course that each heading is graded on.
import ./attempts { Attempt }
import ./ocean
import ./player { Player, badly_steered, on_ocean_12, well_steered }
import ./reading { numbers_after, shown_course, steering_rows }

test "a leg with no course isn't graded or counted" {
  var player = Player.on_ocean_12()
  expect player.press("111\r371 382\rtt").contains("from there right here")
  _ = player.press("100\r")
  player.finish()
  expect player.press("").contains(" of {player.app.flight.log.size - 1} legs.")
  expect steering_rows(player.press("s"))[1] == "2 - - 100° -"
}

test "the steering view has no advice if every leg is good" {
  screen = on_ocean_12(well_steered + "s")
  expect steering_rows(screen) == [
    "1 111° 115° 115° good",
    "2 111° 096° 096° good",
    "3 111° 119° 119° good",
    "4 111° 119° 119° good",
  ]
  expect screen.contains("Steered well on 4 of 4 legs.") and not screen.contains("Next time")
}

test "the steering view lists each leg's verdict, and advises on the commonest fault" {
  screen = on_ocean_12(badly_steered + "s")
  expect steering_rows(screen) == [
    "1 111° 115° 111° no allowance",
    "2 112° 098° 126° wrong side",
    "3 105° 089° 119° wrong side",
    "4 101° 106° 030° wide",
    "5 133° 143° 143° good",
    "6 133° 129° 129° good",
  ]
  expect screen.contains("Next time, turn into the wind")
}

// Returns a leg's row in the steering view, once the flight has been finished.
fn steering_of_leg_2(keys: Str) -> Text {
  var player = Player.on_ocean_12(keys)
  player.finish()
  steering_rows(player.press("s"))[1]
}

test "a restatement changes a leg's course only before its heading is flown" {
  expect on_ocean_12("111\r275 357\r").contains("099°, 392 nm")
  expect steering_of_leg_2("111\r275 357\r" + "081\r" + "b275 457\r") == "2 099° 081° 081° good"
  expect steering_of_leg_2("111\r275 357\r" + "b275 457\r" + "081\r") == "2 112° 098° 081° wide"
}

test "the course is the route's when the hint gave that" {
  expect steering_of_leg_2("030\r700 280\r" + "096\r") == "2 111° 096° 096° good"
}

// A slow model of a leg's row in the steering view, from the course and the wind that were shown.
fn modeled_row(screen: Str, heading: Int) -> Text {
  course = shown_course(screen) else return "- - {heading.zero_pad(3)}° -"
  [from, knots] = numbers_after(screen, "Wind ") else panic("there's no wind")
  exact = (F64(knots) * F64(from - course).to_radians().sin() / 30.0).asin().to_degrees()
  allowance = exact.round().to_int() else panic("an angle is finite")
  var verdict = "wide"
  for gap in reverse 0..=3 {
    if is_apart(heading, course - allowance, gap) { verdict = "wrong side" }
    if is_apart(heading, course, gap) { verdict = "no allowance" }
  }

  if 4.any_below(gap => is_apart(heading, course + allowance, gap)) { verdict = "good" }
  best = (course + allowance + 360) % 360
  "{course.zero_pad(3)}° {best.zero_pad(3)}° {heading.zero_pad(3)}° {verdict}"
}

fn is_apart(one: Int, other: Int, gap: Int) -> Bool {
  (one - other + gap) % 360 == 0 or (one - other - gap) % 360 == 0
}

test "on any flight, each heading is graded from the screen that it was flown from" (
  number: u32,
  attempts: [Attempt; 5],
) {
  set_time_limit(120s)

  // Five winds and no room for the chart keep the test quick. A tall screen has room for every leg.
  var sea = ocean.invent(number), rows = List<Text>()
  sea.weather.truncate(5)
  var player = Player.new(sea, (41, 32))
  while player.app.flight.stage() is not :over(_) {
    attempt = attempts[rows.size % 5]
    (heading, screen) = attempt.fly(edit player)
    rows.push("{rows.size + 1} {modeled_row(screen, heading)}")
  }

  screen = player.press("s")
  expect steering_rows(screen) == rows
  (good, graded) = (rows.count(row => row.ends_with("good")), rows.count(row => not row.has('-')))
  expect screen.contains("Steered well on {good} of {graded} leg")
  expect screen.contains("Next time") == (good < graded)
}

test "on any flight, the targets change nothing in the debrief but the steering" (
  number: u32,
  attempts: [Attempt; 4],
) {
  set_time_limit(120s)
  var sea = ocean.invent(number)
  sea.weather.truncate(4)
  var one = Player.new(copy sea, (41, 24)), other = Player.new(sea, (41, 24))
  while one.app.flight.stage() is not :over(_) {
    attempt = attempts[one.app.flight.log.size % 4]
    (heading, _) = attempt.fly(edit one)
    _ = Attempt { ..attempt, presses_of_t: 0 }.fly(edit other, heading)
  }

  (flight, other_flight) = (one.app.flight, other.app.flight)
  expect flight.stage() == other_flight.stage() and flight.log == other_flight.log
  expect flight.charges() == other_flight.charges()
  expect flight.minutes_left() == other_flight.minutes_left()
}
