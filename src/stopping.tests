// Ending a flight early, with q and then d, and the debrief that follows.
import ./attempts { Attempt }
import ./keyboard { down }
import ./ocean
import ./player { Player, on_ocean_12, well_steered }
import ./reading { error_row, steering_rows, total_row }
import ./samples { at }

test "a flight that's ended early is debriefed, with no landfall" {
  var player = Player.on_ocean_12("115\r272, 449\rqd")
  screen = player.press("")
  expect screen.contains("Ended early") and screen.contains("Stopped 419 nm from the estuary,")
  expect screen.contains("│ 0 nm from where you reckoned.")
  expect screen.contains("Steered well on 1 of 1 leg.")
  expect screen.contains("Your reckoning was exact.") and not screen.contains("Flawless")
  expect error_row(screen, 1) == [240, 0, 0, 0, 0] and not screen.contains("│   2 ")
  expect screen.contains("flown 4h00, strength for 27h30")
  expect screen.contains("● true") and screen.contains("◆ believed")
  _ = player.press("q")
  expect player.session.has_quit()
}

test "stopping drops a heading that wasn't entered, and the logged legs are graded as usual" {
  var player = Player.on_ocean_12("111\r251, 457\r" + "096\r394, 402\r" + "12qd")
  screen = player.press("")
  expect screen.contains("Stopped 266 nm") and screen.contains("│ 24 nm from where you reckoned.")
  expect error_row(screen, 1) == [240, 24, 0, 0, 24]
  expect error_row(screen, 2) == [240, 0, 0, 0, 0]
  expect total_row(screen) == [480, 24, 0, 0, 24]
  expect screen.contains("Next time, add the drift")
  expect steering_rows(player.press("s"))
    == ["1 111° 115° 111° no allowance", "2 111° 096° 096° good"]
  expect player.press("\r").contains("Leg 1 of 2")
}

test "stopping at a sighting doesn't take the fix" {
  (fix, gap) = each(("", 10), ("\r", 0))
  expect on_ocean_12("t083\r282, 505\r").contains("It's Noddy Atoll!")
  var player = Player.on_ocean_12("t083\r282, 505\r" + fix + "qd")
  screen = player.press("")
  expect screen.contains("Stopped 438 nm") and screen.contains("│ {gap} nm from where you reckoned")
  expect error_row(screen, 1)[1..] == [0, 10, 0, 10]
  expect steering_rows(player.press("s"))[0].ends_with("083° good")
}

test "a stopped flight's gap is from a restatement only if that was entered" {
  (restatement, gap) = each(("b275, 457\r", 0), ("b275", 100), ("b275, 457", 100))
  screen = on_ocean_12("111\r275, 357\r{restatement}qd")
  expect screen.contains("Stopped 419 nm") and screen.contains("│ {gap} nm from where you reckoned")
  expect error_row(screen, 1) == [240, 0, 70, 30, 100]
}

test "after stopping, the same ocean can be flown from the start, or the next one" {
  stopped = "115\r272, 449\r" + each("", "t9", "b1", "096\r4") + "qd"
  again = on_ocean_12(stopped + "r")
  expect again == on_ocean_12("") and again.contains("strength for 31h30")
  finished = on_ocean_12(stopped + "r" + well_steered)
  expect finished.contains("Landfall") and finished.contains("Flawless")
  next = on_ocean_12(stopped + "n")
  expect next.contains("ocean 13") and next.contains("Leg 1")
}

test "a leg that's flown but not logged keeps its minutes and its verdict, and isn't studied" {
  // The second leg is flown wide, and its estimate is never given, or is taken back.
  var player = Player.on_ocean_12("115\r272 449\r" + "200\r" + each("", "1 2\ru") + "qd")
  screen = player.press("")
  expect screen.contains("flown 8h00, strength for 23h30")
  expect screen.contains("│   1  240    0 ") and screen.contains("│   2  240 not logged ")
  expect total_row(screen) == [480, 0, 0, 0, 0]
  expect screen.contains("Stopped 408 nm") and screen.contains("and 0 nm out when leg 2 began.")
  expect screen.contains("Steered well on 1 of 2 legs.") and screen.contains("reckoning was exact.")

  // The true track runs on past the estimate, so each has its mark, besides the legend's.
  expect screen.count("●") == 2 and screen.count("◆") == 2

  expect steering_rows(player.press("s")) == ["1 111° 115° 115° good", "2 111° 096° 200° wide"]
  expect player.press("").contains("Next time, start from the target's")
  expect player.press("{down}\r{down}").contains("Leg 1 of 1")
}

test "a leg that's not logged and had no course is listed, and isn't counted" {
  var player = Player.on_ocean_12("111\r371, 382\r" + "tt100\rqd")
  screen = player.press("")
  expect screen.contains("Stopped 264 nm from the estuary,")
  expect screen.contains("and 122 nm out when leg 2 began.")
  expect screen.contains("Steered well on 0 of 1 leg.")
  expect error_row(screen, 1) == [240, 0, 8, 114, 122] and screen.contains("│   2  240 not logged ")
  expect total_row(screen) == [480, 0, 8, 114, 122]
  expect steering_rows(player.press("s")) == ["1 111° 115° 111° no allowance", "2 - - 100° -"]
}

test "a flight that's stopped with land below isn't flawless" {
  var player = Player.on_ocean_12(well_steered.trim_suffix("664 298\r") + "qd")
  screen = player.press("")
  expect screen.contains("Ended early") and screen.contains("Steered well on 4 of 4 legs.")
  expect screen.contains("Your reckoning was exact.") and not screen.contains("Flawless")
}

test "the unlogged leg and the total stay in view under a long list" {
  var player = Player.on_ocean_12("270\r0 0\r".repeat(9) + "270\rqd")
  screen = player.press(down.repeat(8))
  expect screen.contains("Ended early") and screen.contains("flown 31h30, strength for 0h00")
  expect screen.lines()[19].starts_with("│   9 ")
  expect screen.lines()[20].starts_with("│  10  180 not logged")
  expect screen.lines()[21].starts_with("│ all 1890 ")
}

// What the student has done since their last estimate, when they stop.
const last_keys = ["", "t12", "b1 2", "u", "90\r", "90\r1 2", "90\rb1 2"]

test "on any flight, stopping grades the logged legs as flying on would, and loses no minute" (
  number: u32,
  attempts: [Attempt; 3],
  more_legs: u8,
  choice: u8,
) {
  set_time_limit(120s)

  // Five winds and no room for the chart keep the test quick. A tall screen has room for every leg.
  var sea = ocean.invent(number)
  sea.weather.truncate(5)
  var player = Player.new(sea, (41, 32))
  for attempt in attempts[..1 + more_legs % 3] {
    _ = attempt.fly(edit player)
    if player.app.flight.stage() is :over(_) { return }
  }

  _ = player.press(last_keys[choice % last_keys.size])
  before = copy player.app.flight
  screen = player.press("qd")
  legs = before.log.size
  expect screen.contains("Ended early") == (legs > 0)
  if legs == 0 { return }

  is_unlogged = before.stage() is :reckoning(..)
  var flown_on = Player.new(sea, (41, 32))
  flown_on.app.flight = before
  if is_unlogged { flown_on.app.flight.log_estimate(at(0, 0)) }
  flown_on.finish()
  finished = flown_on.press("")
  for leg in 1..=legs { expect error_row(screen, leg) == error_row(finished, leg) }

  // Every heading that was flown has the same verdict, logged or not.
  rows = legs + if is_unlogged { 1 } else { 0 }
  expect steering_rows(player.press("s")) == steering_rows(flown_on.press("s"))[..rows]

  minutes = List.filled_by(rows, index => error_row(screen, index + 1)[0]).sum()
  expect minutes == before.minutes_flown() and total_row(screen)[0] == minutes
  expect player.app.flight.minutes_left() == before.minutes_left()
}

test "the gap before an unlogged leg is from where it was believed to begin" {
  (restatement, gap) = each(("", 24), ("b272 440\r", 9))
  screen = on_ocean_12("115\r248 449\r200\r{restatement}qd")
  expect screen.contains("and {gap} nm out when leg 2 began.")
}
