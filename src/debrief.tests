import ./keyboard { down }
import ./player { Player, badly_steered, keys_to_landfall, on_ocean_12, screen_after, well_steered }
import ./reading { error_row, numbers_after, total_row }
import ./samples { at }
import ./plane

test "at landfall both tracks are shown, with the error divided" {
  screen = screen_after(keys_to_landfall)
  expect screen.contains("Landfall") and screen.contains("Ashore 0 nm from the estuary")
  expect screen.contains("● true") and screen.contains("◆ believed")
  expect screen.contains("Forgotten wind  ■■■■■■■■■■    20 nm")
  expect screen.contains("Wrong direction ··········     0 nm")
  expect screen.contains("add the drift")
}

test "the table's rows add up to its last" {
  screen = screen_after("0\r100\r160\r" + "0\r145\r160\rk" + "0\r145\r245\r" + "0\r145\r265\r")
  expect screen.contains("  1  120   20     0      0     20")
  expect screen.contains("  2   90    0    64      0     64")
  expect screen.contains("  3  150    0     0     10     10")
  expect screen.contains("  4   40    0     0      0      0")
  expect screen.contains("all  400   20    64     10     94")
  expect screen.contains("43 nm from where you reckoned") and screen.contains("check the signs")
}

test "a bird that never finds land is debriefed too" {
  screen = screen_after("180\r120\r40\r" + "180\r120\r-80\r" + "180\r120\r-170\r")
  expect screen.contains("Down at sea") and screen.contains("Worn out 470 nm from the estuary")
  expect screen.contains("Your reckoning was exact.") and screen.contains("strength for 0h00")
}

test "the same ocean can be flown again, or the next one" {
  expect screen_after(keys_to_landfall + "r") == screen_after("")
  expect screen_after(keys_to_landfall + "n").contains("ocean 8")
}

test "the ocean after the last one is ocean 0" {
  var player = Player.new(ocean.invent(4_294_967_295))
  screen = player.press("90\r1, 1\rqdn")
  expect screen.lines()[0].contains("ocean 0 ") and screen.lines()[0].contains("strength for 42h00")
  expect screen.contains("Leg begins   563 E  624 N")
}

test "on any flight, the bars and the last row are the sums of the rows above" (
  headings: [plane.Bearing; 4],
  slips: [(i8, i8); 4],
) {
  // A tall screen has room for every leg.
  var player = Player.new(samples.strait(), (80, 40))
  edit flight = player.app.flight
  while flight.stage() is not :over(_) {
    turn = flight.log.size % 4
    flight.ignore_sighting()
    flight.steer(headings[turn])
    flight.log_estimate(flight.belief().plus(at(slips[turn].0, slips[turn].1)))
  }

  legs = flight.log.size
  screen = player.press("")
  rows = List.filled_by(legs, index => error_row(screen, index + 1))
  expect rows.all(row => row.size == 5 and row[1] + row[2] + row[3] == row[4])
  sums = List.filled_by(5, column => rows.sum(row => row[column]))
  expect total_row(screen) == sums
  expect numbers_after(screen, "Forgotten wind") == [sums[1]]
  expect numbers_after(screen, "Wrong direction") == [sums[2]]
  expect numbers_after(screen, "Wrong distance") == [sums[3]]
}

test "s keeps the selected leg, and the next debrief opens on the reckoning" {
  expect on_ocean_12(badly_steered + "{down}s{down}s\r").contains("Leg 3 of 6")
  expect on_ocean_12(badly_steered + "ss") == on_ocean_12(badly_steered)
  expect on_ocean_12(badly_steered + "sr" + well_steered) == on_ocean_12(well_steered)
}

test "the selected leg stays in view when s shortens a long list" {
  screen = on_ocean_12("270\r0 0\r".repeat(10) + "s" + down.repeat(9) + "s")
  expect screen.contains("Error on each leg") and screen.contains("│  10  180 ")
}

test "the line of keys offers the other view, and still fits" {
  (keys, offer) = each(("", "s steering"), ("s", "s reckoning"))
  line = screen_after(keys_to_landfall + keys).lines()[23]
  expect line.contains(offer) and line.trim_end().ends_with("q quit")
}

test "steering for the wind and then reckoning at 30 knots is forgotten wind" {
  var player = Player.on_ocean_12("115\r272 449\r" + each("", "t") + "096\r384 406\rqd")
  screen = player.press("")
  expect error_row(screen, 2) == [240, 33, 0, 0, 33] and screen.contains("add the drift")
  expect player.press("{down}\r").contains("The wind changed your speed too.")
}

fn charges_on_leg_2(estimate: Str) -> List<Int> {
  copy error_row(on_ocean_12("115\r272 449\r096\r{estimate}\rqd"), 2)[1..]
}

test charges_on_leg_2 {
  "384 403" => [29, 3, 0, 32]
  "400 400" => [0, 0, 16, 16]
  "391 436" => [48, 0, 0, 48]
}
