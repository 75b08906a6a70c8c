import extra/tui
import ./bird { Leg }
import ./keyboard { down, escape, right_arrow }
import ./ocean { Wind }
import ./player { Player, keys_to_landfall, keys_to_sighting, screen_after }
import ./reading { numbers_after, shown_course }
import ./samples { at, strait }

fn has_quit_after(keys: Str) -> Bool {
  var player = Player.new(strait())
  _ = player.press(keys)
  player.session.has_quit()
}

test "q asks first only if a flight would be lost" {
  expect has_quit_after("q") and has_quit_after(keys_to_landfall + "q")
  expect not has_quit_after("0\rq") and has_quit_after("0\rqy")
  expect screen_after("0\r12q3" + each("n", escape)) == screen_after("0\r12")
}

test "the question offers a debrief, and outside it d is an ordinary character" {
  var player = Player.on_ocean_12()
  expect player.press("115\r272, 449\r9q").contains("y quit  n fly on  d debrief")
  expect player.press(each("n", escape)).contains("Heading      9_")
  expect player.press("d").contains("Heading      9d_")
  expect player.press("?d?").contains("Heading      9d_")
  expect screen_after(keys_to_sighting + "d") == screen_after(keys_to_sighting)
  expect has_quit_after(keys_to_sighting + "qy")
}

test "no debrief is offered while the log is empty" {
  keys = each("0\rq", "0\r100\r160\ruq")
  screen = screen_after(keys)
  expect screen.contains("y quit  n fly on") and not screen.contains("debrief")
  expect screen_after(keys + "d") == screen
}

test "the help fits on the screen, and leaves what was typed alone" {
  screen = screen_after("?{right_arrow}")
  expect screen.contains("Type a heading") and screen.contains("you reach 152 E 110 N")
  expect screen.contains("Press b to restate") and screen.contains("Earlier charges stand.")
  expect screen.contains("Bearing  180  195  210") and screen.contains("  east     0  -26  -50")
  expect screen_after("12?3" + each("\r", "?", "q", escape)) == screen_after("12")
}

test "the help's examples are right" {
  leg = Leg { heading: 60, wind: Wind { from: 0, knots: 10 }, minutes: 120 }
  expect leg.air_run() == at(52, 30) and leg.drift() == at(0, -20)
  expect plane.step(35, 100) == at(57, 82)
}

// Whole numbers are among the keys, so that a short run of them can reach the debrief.
const strokes = [
  "0\r", "180\r", "120\r", "9999\r", "-9999\r", "7", "-", ".", "\r", "\t", "\x7f", "\x1b", "\x1b[A",
  "\x1b[B", "k", "u", "r", "n", "q", "?", "b", ",", " ", "t", "s", "\x1b[C", "d", "qd",
]

type Choices = List<u8> where it.size <= 60

test "no keys break the screen, at any stage or size" (
  typed: u8,
  choices: Choices,
  size: (u8, u8),
) {
  var player = Player.new(strait(), (size.0 % 100, size.1 % 30))
  _ = player.press(keys_to_landfall[..typed % (keys_to_landfall.size + 1)])
  for choice in choices {
    _ = player.press(strokes[choice % strokes.size])
    app = player.app
    expect (app.form.focus is :heading)
      == (app.flight.stage() is not :reckoning(..) and not app.is_restating())
    if app.is_restating() { expect app.flight.can_restate() }
  }
}

test "no keys resume a flight that was stopped" (typed: u8, choices: Choices) {
  // No room for the chart keeps the test quick.
  first_leg = "0\r100\r160\r".size
  var player = Player.new(strait(), (41, 24))
  keys = keys_to_landfall[..first_leg + typed % (keys_to_landfall.size - first_leg)]
  expect player.press(keys + "qd").contains("Ended early")
  stopped = copy player.app.flight
  for choice in choices {
    key = strokes[choice % strokes.size]
    _ = player.press(key)
    if player.app.flight != stopped {
      expect key is "r" | "n" and player.app.flight.minutes_flown() == 0
      return
    }
  }
}

// Works the leg as a student with a calculator would, from nothing but the screen.
fn calculated_estimate(screen: Str, heading: Int) -> Text {
  hours = F64(numbers_after(screen, "Time")[0]) / 60.0
  (wind, start) = (numbers_after(screen, "Wind"), numbers_after(screen, "Leg begins"))
  (air, drift) = (F64(numbers_after(screen, "Airspeed")[0]) * hours, F64(wind[1]) * hours)
  (toward, from) = (F64(heading).to_radians(), F64(wind[0]).to_radians())
  east = F64(start[0]) + air * toward.sin() - drift * from.sin()
  north = F64(start[1]) + air * toward.cos() - drift * from.cos()
  "{east.round()}\r{north.round()}\r"
}

test "a student with a calculator is never more than a mile out on a leg, or told off" {
  var player = Player.new(ocean.invent(u32(each(0..100))))
  var screen = player.press("")
  heading = numbers_after(screen, "from there")[0]
  while not screen.contains("study the leg") {
    screen = player.press(calculated_estimate(player.press("{heading}\r"), heading))
    if screen.contains("take the fix") { screen = player.press("\r") }
  }

  flight = player.app.flight
  for index in 0..flight.log.size { expect flight.grade(index).charges.total() <= 1 }
  praise = if flight.charges().total() == 0 {
    "Your reckoning was exact."
  } else {
    "Within rounding on every leg."
  }

  expect screen.contains(praise)
  expect not screen.contains("Next time")
}

test "the wildest restatements can be charted, graded and studied" {
  leg = "b-9999\r-9999\r" + "0\r9999\r9999\r"
  keys = "0\r120\r160\r{leg}k{leg}{leg}"
  expect screen_after(keys).contains("all  400    0 ")
  expect screen_after(keys + "{down}\r").contains("28250 nm +19998 +19953")
}

test "the wildest estimates can be logged, charted and studied" {
  corners = "0\r9999\r9999\r" + "0\r-9999\r-9999\rk" + "0\r9999\r9999\r" + "0\r-9999\r-9999\r"
  expect screen_after(corners).contains("all  400    0 ")
  expect screen_after(corners + "{down}\r").contains("28313 nm -19998 -20043")
}

// Returns every cell of the screen with its style, apart from those that state a wind. They're in
// the briefing, in one column of the log, and at the top of the help's page on steering.
fn Player.seen_after(edit self, keys: Str) -> List<List<tui.Run>> {
  var frame = @frame_after(keys)
  frame.put(15, 6, " ".repeat("from 000°, 00 knots".char_count()), styles.plain)
  for row in 16..22 { frame.put(11, row, " ".repeat("000/00".size), styles.plain) }
  if frame.text().lines()[2].cut_text("wind from ") is (before, some(_)) {
    frame.put(
      before.char_count(),
      2,
      " ".repeat("wind from 000°, 00 knots".char_count()),
      styles.plain,
    )
  }

  frame.runs()
}

// Says whether the rules let a student tell two flights apart by anything but their winds.
fn may_look_different(one: Flight, other: Flight) -> Bool {
  match (one.stage(), other.stage()) {
    (:steering(spell), :steering(other_spell)) => spell.minutes != other_spell.minutes
    (:reckoning(leg, lookout), :reckoning(other_leg, other_lookout)) =>
      leg.minutes != other_leg.minutes or lookout != other_lookout
    else => true
  }
}

// A heading is given as a turn from the direct course, so that many flights near an island or land.
// An estimate is the first bird's true position, with or without a slip.
type Turn { degrees: i8, slip: (i16, i16)?, aside: u8 }

// Presses the keys for both students, and expects the same screen. Returns false if the two may
// differ.
fn compare_after(keys: Str, edit one: Player, edit other: Player) -> Bool {
  (seen, other_seen) = (one.seen_after(keys), other.seen_after(keys))
  if may_look_different(one.app.flight, other.app.flight) { return false }
  expect seen == other_seen
  true
}

// Two birds cross one chart in different winds, so they're in different places and earn different
// grades, while their students press the same keys.
test "no cell of the screen depends on where the bird is, or on a wind that isn't stated" (
  number: u32,
  winds: [Wind; 3],
  turns: [Turn; 8],
) {
  set_time_limit(120s)
  sea = ocean.invent(number)
  var other_sea = copy sea
  for index in 0..sea.weather.size { other_sea.weather[index].wind = winds[index % 3] }
  course = sea.chart.estuary.minus(sea.chart.start).bearing() else panic("the route has a length")
  var one = Player.new(sea), other = Player.new(other_sea), truth = sea.chart.start
  for turn in turns {
    for keys in ["{plane.turned(course, turn.degrees / 4)}", "\r"] {
      if not compare_after(keys, edit one, edit other) { return }
    }

    :reckoning(leg, _) = one.app.flight.stage() else panic("an estimate follows a heading")
    truth = truth.plus(leg.ground_run())
    (east, north) = turn.slip else (0, 0)
    estimate = "{truth.east + east}\r{truth.north + north}"
    (open, close) = [
      ("?", "?"),
      ("q", "n"),
      ("u", "{estimate}\r"),
      ("\r", "\x7f"),
      ("b", "{truth.east}\r{truth.north}\r"),
      ("b{estimate}", escape),
      ("t", "t"),
      ("t?", "?"),
    ][turn.aside % 8]
    for keys in [estimate, "\r", open, close] {
      if not compare_after(keys, edit one, edit other) { return }
    }
  }
}

// These birds stay two miles apart, and sight the island and then the land at the same minutes.
test "nothing is given away in sight of an island or land, until the estimate is in" {
  var sea = strait(), other_sea = strait()
  (sea.weather[0].wind.knots, other_sea.weather[0].wind.knots) = (11, 12)
  var one = Player.new(sea), other = Player.new(other_sea), differences = List<Size>()
  keys = keys_to_sighting + "k" + "0\r100\r280\r" + "0\r100\r300\r"
  for index in 0..keys.size {
    key = keys[index..index + 1]
    if one.seen_after(key) != other.seen_after(key) { differences.push(index + 1) }
  }

  expect differences == [keys_to_sighting.size, keys.size]
}

// Steers for the estuary as the screen gives it, or on the route's course when the screen says to.
fn calculated_heading(screen: Str) -> Int {
  course = shown_course(screen) else panic("the estuary gives a course")
  wind = numbers_after(screen, "Wind")
  crosswind = F64(wind[1]) * F64(wind[0] - course).to_radians().sin()
  correction = (crosswind / F64(numbers_after(screen, "Airspeed")[0])).asin().to_degrees()
  ((F64(course) + correction + 360.0).round().to_int() else panic("an angle is finite")) % 360
}

test "a student with a calculator makes landfall on any ocean, from the screen alone" (
  number: u32,
  takes_fixes: Bool,
) {
  var player = Player.new(ocean.invent(number))
  var screen = player.press("")
  while not screen.contains("study the leg") {
    heading = calculated_heading(screen)
    screen = player.press(calculated_estimate(player.press("{heading}\r"), heading))
    if screen.contains("take the fix") {
      screen = player.press(if takes_fixes { "\r" } else { "k" })
    }
  }

  legs = player.app.flight.log.size
  expect screen.contains("Landfall") and screen.contains("Steered well on {legs} of {legs} legs.")
}
