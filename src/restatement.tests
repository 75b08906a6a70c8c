// Which restatements are wrong, and how the debrief names one. restating.tests has the key b.
import ./bird { Leg }
import ./keyboard { down }
import ./ocean
import ./player { Player, on_ocean_12 }
import ./reading { total_row, words_under_bars }
import ./samples { Slip, at, calm }

// The second leg really begins at (0, 0). Both positions are this many miles east of that.
fn miles_out(estimate: Int, restated: Int?) -> Int? {
  leg = Leg { heading: 0, wind: calm, minutes: 120 }
  entry = Entry {
    leg,
    from: at(0, -60),
    estimate: at(estimate, 0),
    restated: restated.map(east => at(east, 0)),
  }

  wrong_miles([entry], [at(0, -60), at(0, 0)], 1)
}

test miles_out {
  5, none => none
  0, 1    => none
  0, 2    => 2
  5, -5   => none
  5, -6   => 6
}

fn closing_words(keys: Str) -> Text { words_under_bars(on_ocean_12(keys)) }

test "a wrong restatement is named in place of praise, and costs nothing" {
  ending = each("qd", "096\rqd", "096\r215 469\r119\r352 417\r119\r464 373\r")
  keys = "115\r272 449\rb72 524\r{ending}"
  expect closing_words(keys) == "Leg 2 was restated 214 nm out."
  expect total_row(on_ocean_12(keys))[1..] == [0, 0, 0, 0]
}

test "a flight that's restated wrongly and steered well still makes landfall" {
  screen = on_ocean_12("115\r272 449\rb72 524\r096\r215 469\r119\r352 417\r119\r464 373\r")
  expect screen.contains("Landfall") and screen.contains("214 nm from where you reckoned.")
}

test closing_words {
  "115\r272 449\rb273 450\rqd"                         => "Your reckoning was exact."
  "115\r273 449\rb274 449\rqd"                         => "Leg 2 was restated 2 nm out."
  "115\r272 449\rb0 0\rb272 449\rqd"                   => "Your reckoning was exact."
  "115\r272 449\rb0 0\ru272 449\rqd"                   => "Your reckoning was exact."
  "115\r272 449\rb282 449\r096\r425 394\rb435 394\rqd" => "Leg 3 was restated 20 nm out."
}

test "of two restatements that are as far out, the earlier is named, and its leg can be right" {
  var player = Player.on_ocean_12("115\r272, 449\rb282, 449\r" + "096\r425, 394\rb415, 394\r")
  screen = player.press("119\r552, 342\rb552, 352\rqd")
  expect screen.contains("Stopped 119 nm from the estuary,")
  expect screen.contains("│ 10 nm from where you reckoned.")
  expect screen.contains("Steered well on 3 of 3 legs.") and total_row(screen) == [720, 0, 0, 0, 0]
  expect words_under_bars(screen) == "Leg 2 was restated 10 nm out."

  studied = player.press("{down}\r")
  expect studied.contains("Leg 2 of 3") and words_under_bars(studied) == "Exactly right."
}

// Every leg is reckoned exactly, so only a restatement can put the student out. Small slips often
// tie, or fall on either side of 2 nm.
test "on any flight, the debrief names the worst wrong restatement, or else gives praise" (
  number: u32,
  heading: plane.Bearing,
  slips: [(Slip, Slip)?; 4],
  is_last_unlogged: Bool,
) {
  sea = ocean.invent(number)
  var player = Player.new(sea), truth = sea.chart.start, farthest = 1.0, named: Text? = none
  edit flight = player.app.flight
  for index, slip in slips {
    flight.steer(heading)
    :reckoning(leg, _) = flight.stage() else panic("an estimate follows a heading")
    if index == 3 and is_last_unlogged { break }
    truth = truth.plus(leg.ground_run())
    flight.log_estimate(flight.belief().plus(leg.ground_run()))
    flight.ignore_sighting()
    if flight.stage() is :over(_) { break }
    (east, north) = slip else continue
    gap = flight.belief().minus(truth)
    miles = F64(east).hypot(F64(north)).round()
    if miles > max(farthest, F64(gap.east).hypot(F64(gap.north)).round()) {
      (farthest, named) = (miles, "Leg {index + 2} was restated {miles} nm out.")
    }

    flight.restate(truth.plus(at(east, north)))
  }

  if flight.can_stop() { flight.stop() }
  screen = player.press("")
  is_praised = screen.contains("Flawless") or screen.contains("Your reckoning was exact.")
  expect is_praised == (named is none) and screen.contains("was restated") == not is_praised
  if named is some(words) { expect screen.contains(words) }
}
