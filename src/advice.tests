import ./ocean
import ./plane
import ./player { Player, badly_steered, on_ocean_12, well_steered }
import ./reading { error_row, total_row, words_under_bars }
import ./samples { Slip, at }

// Crosses ocean 12 on 090 and then 110, and returns the debrief. The first leg's answer is
// (283, 500), and each later leg is answered exactly but for `slip` miles east.
fn debrief_of_ocean_12(east: Int, north: Int, slip: Int = 0) -> Text {
  var keys = "90\r{east}\r{north}\r", belief = at(east, north)
  for step in [at(137, -83), at(145, -35), at(136, -33)] {
    belief = belief.plus(step).plus(at(slip, 0))
    keys.add("110\r{belief.east}\r{belief.north}\r")
  }

  on_ocean_12(keys)
}

test "a miss of one mile is within rounding, and gets no advice" {
  screen = debrief_of_ocean_12(each(282, 283, 284), 501)
  expect screen.contains("Within rounding on every leg.") and not screen.contains("Next time")
}

test "a mile on every leg is within rounding, and is still listed and totalled" {
  screen = debrief_of_ocean_12(284, 500, slip: 1)
  expect screen.contains("Within rounding on every leg.") and not screen.contains("Next time")
  expect screen.count("    0     0      1      1") == 4
  expect screen.contains("    0     0      4      4")
  expect screen.contains("Wrong distance  ■■■■■■■■■■     4 nm")
}

test "no miss is exact, and one of two miles or more gets advice" {
  expect debrief_of_ocean_12(283, 500).contains("Your reckoning was exact.")
  expect debrief_of_ocean_12(284, 502).contains("Next time, check the signs")
  expect debrief_of_ocean_12(259, 501).contains("Next time, add the drift")
  expect debrief_of_ocean_12(285, 500).contains("Next time, halve the minutes")
}

type Slips = List<(Slip, Slip)> where it.size <= 4

test "on any flight, the worst leg decides whether there's advice" (
  number: u32,
  heading: plane.Bearing,
  slips: Slips,
) {
  // Few drawn flights would keep within a mile by themselves.
  limit = each(1, 2)
  var player = Player.new(ocean.invent(number)), worst = 0
  edit flight = player.app.flight
  while flight.stage() is not :over(_) {
    flight.ignore_sighting()
    flight.steer(heading)
    :reckoning(leg, _) = flight.stage() else panic("an estimate follows a heading")
    slip = slips.get(flight.log.size) else (0, 0)
    (east, north) = (slip.0.clamp(-limit, limit), slip.1.clamp(-limit, limit))
    flight.log_estimate(flight.belief().plus(leg.ground_run()).plus(at(east, north)))
    worst = max(worst, max(east.abs(), north.abs()))
  }

  screen = player.press("")
  is_perfect = screen.contains("Landfall") and player.app.flight.verdicts().all(one => one is :good)
  expect screen.contains("Flawless") == (worst == 0 and is_perfect)
  expect screen.contains("Your reckoning was exact.") == (worst == 0 and not is_perfect)
  expect screen.contains("Within rounding on every leg.") == (worst == 1)
  expect screen.contains("Next time") == (worst == 2)
}

test "exact reckoning is flawless only with good steering" {
  good = on_ocean_12(well_steered)
  expect good.contains("Steered well on 4 of 4 legs.") and good.contains("Flawless")

  bad = on_ocean_12(badly_steered)
  expect bad.contains("Steered well on 2 of 6 legs.") and bad.contains("Your reckoning was exact.")
  expect total_row(bad)[1..] == [0, 0, 0, 0] and not bad.contains("Flawless")
}

test "a bird that's flown away from land and reckoned exactly isn't flawless" {
  var player = Player.on_ocean_12()
  for _ in 0..10 {
    _ = player.press("270\r")
    :reckoning(leg, _) = player.app.flight.stage() else panic("an estimate follows a heading")
    answer = player.app.flight.belief().plus(leg.ground_run())
    _ = player.press("{answer.east} {answer.north}\r")
  }

  screen = player.press("")
  expect screen.contains("Worn out") and screen.contains("Steered well on 0 of 10 legs.")
  expect screen.contains("Your reckoning was exact.") and not screen.contains("Flawless")
}

test "a flight that's steered well and reckoned exactly isn't flawless without landfall" {
  var sea = samples.strait()
  sea.weather.truncate(1)
  var player = Player.new(sea)
  screen = player.press("347\r107 158\r")
  expect screen.contains("Down at sea") and screen.contains("Steered well on 1 of 1 leg.")
  expect screen.contains("Your reckoning was exact.") and not screen.contains("Flawless")
}

test "a restatement is wrong only if it's worse than the estimate, and advice follows it" {
  before = "111\r275 357\rb275 "
  expect words_under_bars(on_ocean_12("{before}{each(450, 557)}\rqd"))
    == ReckoningAdvice.direction.text
  expect words_under_bars(on_ocean_12("{before}257\rqd"))
    == "Leg 2 was restated 200 nm out. {ReckoningAdvice.direction.text}"
  expect error_row(on_ocean_12("{before}{each(450, 257)}\rqd"), 1) == [240, 0, 70, 30, 100]
}

test "working between the columns is within rounding, and the nearest column gets advice on that" {
  expect words_under_bars(on_ocean_12("115\r271 450\rqd")) == "Within rounding on every leg."

  nearest = "115\r267 440\rqd"
  expect error_row(on_ocean_12(nearest), 1) == [240, 0, 10, 0, 10]
  expect words_under_bars(on_ocean_12(nearest))
    == "Next time, check the signs and that sine is east, and work between the table's columns."
}

test on_steering {
  []                                  => none
  [:good, :good]                      => none
  [:good, :good, :wide]               => :wide
  [:wide, :wrong_side]                => :wrong_side
  [:wide, :wrong_side, :no_allowance] => :no_allowance
  [:no_allowance, :wide, :wide]       => :wide
}
