// Restating where a leg begins, with b, during the flight.
import ./grading { Charges }
import ./keyboard { down, escape }
import ./ocean
import ./plane { Miles }
import ./samples
import ./player { Player, screen_after }

// The first leg truly ends at (275, 457), so this student is 10 miles out.
fn slipped_on_ocean_12() -> Player { Player.on_ocean_12("111\r265, 457\r") }

fn Player.charges(self, leg: Size) -> Charges { @app.flight.grade(leg - 1).charges }

test "a slip that's mended by restating is charged once" {
  var player = slipped_on_ocean_12()
  opened = player.press("100\r41b")
  expect opened.contains("East         _") and not opened.contains("East         41")
  screen = player.press("275, 457\r")
  expect screen.contains("East         41_") and screen.contains("Leg begins   275 E  457 N")
  _ = player.press("7, 394\r")
  player.finish()
  debrief = player.press("")
  expect debrief.contains("  1  240    0     1      9     10")
  expect debrief.contains("  2  240    0     0      0      0")
  expect player.press(down + "\r").contains("You began at             275    457")
}

test "a jump that isn't restated is charged again" {
  var player = slipped_on_ocean_12()
  _ = player.press("100\r417, 394\r")
  expect player.charges(2) == Charges { direction: 2, distance: 8 }
}

test "the last restatement counts, and takes no time" {
  var player = slipped_on_ocean_12()
  screen = player.press("b300, 400\r" + "b275, 457\r")
  expect screen.contains("112°, 419 nm") and screen.contains("flown 4h00")
  expect screen.lines()[16].contains("1  111 270/06  240   265   457")
  expect screen.lines()[17].contains("restated          275   457")
    and screen.count("restated") == 1
  _ = player.press("100\r393, 436\r")
  expect player.charges(2) == Charges { wind: 48 }
}

test "a restatement can be refused, left, or taken back with the estimate" {
  var player = slipped_on_ocean_12()
  expect player.press("b27.5\r").contains("Type a whole number.")
  expect player.press(escape).contains("Leg begins   265 E  457 N")
  retyping = player.press("b300, 400\ru")
  expect retyping.contains("Leg 1") and retyping.contains("Leg begins   139 E  500 N")
  expect retyping.contains("Where do you reckon you are?")
  screen = player.press("275, 457\r")
  expect screen.contains("Leg 2") and screen.contains("Leg begins   275 E  457 N")
  expect not screen.contains("restated") and player.charges(1).total() == 0
}

test "b is an ordinary character on the first leg, and on one that begins at a fix" {
  var player = Player.new(ocean.invent(176))
  expect player.press("b").contains("Heading      b_")
  expect player.press("\x7f133\rb").contains("East         b_")
  expect player.press("\x7f292, 512\r").contains("It's Fulmar Key!")
  screen = player.press("\rb")
  expect screen.contains("Leg 2") and screen.contains("Heading      b_")
  expect not screen.contains("restate")
  expect player.press("\x7f115\rb").contains("East         b_")
}

test "a leg can be restated after a fix was left" {
  var player = Player.new(ocean.invent(176))
  screen = player.press("133\r292, 512\rk" + "b302, 512\r" + "135\r307, 508\r")
  expect screen.contains("It's Fulmar Key!") and screen.contains("Out by       0 nm")
  expect player.charges(1) == Charges { direction: 3, distance: 7 }
  expect player.charges(2).total() == 0
}

test "the line of keys offers b, and still fits" {
  keys = screen_after("0\r100\r160\r" + each("", "0\r")).lines()[23]
  expect keys.contains("b restate leg start") and keys.trim_end().ends_with("q quit")
}

test "b and u are ordinary characters in a restatement, and the help leaves it open" {
  var player = slipped_on_ocean_12()
  screen = player.press("b1bu")
  expect screen.contains("East         1bu_")
  _ = player.press("?")
  expect player.press(escape) == screen
}

type Choices = List<u8> where it.size <= 12

const form_keys = ["1", "20", "9999", "-", ".", ",", " ", "e", "\t", "\x7f", "\r", "\r"]

test "a restatement is typed, refused and accepted as an estimate is" (choices: Choices) {
  var estimating = slipped_on_ocean_12(), restating = slipped_on_ocean_12()
  _ = estimating.press("100\r")
  _ = restating.press(each("b", "100\rb"))
  for key in choices.map(choice => form_keys[choice % form_keys.size]) + ["\r", "7", "\r"] {
    (_, _) = (estimating.press(key), restating.press(key))
    logged = estimating.app.flight.log.get(1)?.estimate
    expect restating.app.flight.log[0].restated == logged
    if logged is not none { return }
    expect restating.app.input.form == estimating.app.input.form
    expect restating.app.input.refusal == estimating.app.input.refusal
  }
}

// Says what the student does on one leg. They make their slip in the estimate.
type Turn { heading: plane.Bearing, slip: (i8, i8), is_mended_late: Bool, first_try: (i8, i8)? }

// Restates where the leg begins, and expects nothing else to change.
fn Player.restate(edit self, position: Miles) {
  before = copy @app
  _ = @press("b{position.east}, {position.north}\r")
  flight = @app.flight
  expect flight.belief() == position and @app.input.form == before.input.form
  expect flight.stage() == before.flight.stage()
  expect flight.minutes_left() == before.flight.minutes_left()
  for index in 0..flight.log.size { expect flight.grade(index) == before.flight.grade(index) }
}

test "on any flight, each slip that's mended is charged once, on its own leg" (
  number: u32,
  turns: [Turn; 5],
) {
  set_time_limit(120s)
  sea = ocean.invent(number)
  var player = Player.new(sea), truth = sea.chart.start, misses = List<Int>()
  for index, turn in turns {
    // The mending interrupts the heading or else the estimate, partway through its typing.
    _ = player.press("{turn.heading}{if turn.is_mended_late { "\r0" } else { "" }}")
    if index > 0 {
      if turn.first_try is some((east, north)) { player.restate(samples.at(east, north)) }
      player.restate(truth)
    }

    _ = player.press(if turn.is_mended_late { "\x7f" } else { "\r" })
    :reckoning(leg, _) = player.app.flight.stage() else panic("an estimate follows a heading")
    expect leg.heading == turn.heading
    truth = truth.plus(leg.ground_run())
    slip = samples.at(turn.slip.0, turn.slip.1)
    misses.push(slip.length())
    _ = player.press("{truth.east + slip.east}, {truth.north + slip.north}\r")
    if player.app.flight.stage() is :sighting(..) { _ = player.press("k") }
    if player.app.flight.stage() is :over(_) { break }
  }

  expect List.filled_by(misses.size, index => player.charges(index + 1).total()) == misses
}

test "Escape leaves a restatement, and changes nothing" (asked: Choices, restated: Choices) {
  // Enter is left out, so that the question and the restatement both stay open.
  keys = form_keys.filter(key => key != "\r")
  var player = slipped_on_ocean_12()
  _ = player.press(each("", "100\r") + asked.map(choice => keys[choice % keys.size]).join(""))
  (before, screen) = (copy player.app, player.press(""))
  _ = player.press("b" + restated.map(choice => keys[choice % keys.size]).join(""))
  expect player.press(escape) == screen and player.app == before
}
