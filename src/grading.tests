import ./ocean { Wind }
import ./samples { at, calm, westerly }

// The air run is 60 north and the drift is 20 east, so from (100, 100) the answer is (120, 160).
const crosswind_leg = Leg { heading: 0, wind: westerly, minutes: 120 }

fn graded(east: Int, north: Int) -> Grade { grade(crosswind_leg, at(100, 100), at(east, north)) }

test "the right answer costs nothing" {
  expect graded(120, 160)
    == Grade { answer: at(120, 160), error: at(0, 0), wind_use: :allowed_for, charges: Charges {} }
}

test "wind that's left out or reversed is forgotten wind" {
  expect graded(100, 160).wind_use == :left_out and graded(100, 160).charges == Charges { wind: 20 }
  expect graded(80, 160).wind_use == :reversed and graded(80, 160).charges == Charges { wind: 40 }
}

test "the right distance on the wrong bearing is wrong direction" {
  expect graded(160, 120).charges == Charges { direction: 57 }  // Sine and cosine were swapped.
  expect graded(80, 40).charges == Charges { direction: 126 }   // The step was subtracted.
}

test "the wrong distance on the right bearing is wrong distance" {
  expect graded(140, 220).charges == Charges { distance: 63 }
  expect graded(110, 130).charges == Charges { distance: 32 }
  expect graded(100, 100).charges == Charges { distance: 63 }
}

test "two slips on one leg are both charged" {
  expect graded(100, 168).charges == Charges { wind: 14, distance: 8 }
  still_air = Leg { heading: 0, wind: calm, minutes: 120 }
  expect grade(still_air, at(0, 0), at(42, 56)).charges == Charges { direction: 40, distance: 2 }
}

test "the wind is blamed only if it explains half of the miss" {
  expect graded(100, 171).wind_use == :left_out     // It would be 11 miles out, and not 23.
  expect graded(100, 172).wind_use == :allowed_for  // It would be 12, and not 23.
}

test "a forgotten headwind isn't taken for wrong distance" {
  leg = Leg { heading: 90, wind: Wind { from: 90, knots: 10 }, minutes: 120 }
  expect grade(leg, at(0, 0), at(60, 0)).charges == Charges { wind: 20 }
}

test "on any leg, an answer for still air is charged to the wind alone" (leg: Leg) {
  expect grade(leg, at(0, 0), leg.air_run()).charges == Charges { wind: leg.drift().length() }
}

test "of two slips that explain as much, the wind is taken to be left out" {
  // The estimate is 10 miles from where either slip ends, and 30 from the answer.
  expect graded(90, 160).wind_use == :left_out and graded(90, 160).charges.wind == 20
}

// Reversing the wind is the most that it can account for. The extra mile is for rounding.
test "the wind is never charged more than twice its drift" (leg: Leg, east: i8, north: i8) {
  drift = leg.drift()
  expect grade(leg, at(0, 0), at(east, north)).charges.wind <= drift.plus(drift).length() + 1
}

test "a grade is the same wherever the leg was believed to begin" (
  leg: Leg,
  east: i8,
  north: i8,
  shift: (i8, i8),
) {
  from = at(shift.0, shift.1)
  expect grade(leg, from, from.plus(at(east, north))).charges
    == grade(leg, at(0, 0), at(east, north)).charges
}

// Lays off minutes / 2 miles along the true run.
fn ruled_at_airspeed(leg: Leg) -> Miles {
  run = leg.ground_run()
  if run == at(0, 0) or leg.drift() == at(0, 0) { return run }
  twice_length = 2.0 * F64(run.squared()).sqrt()
  parts = [run.east, run.north].map(miles => {
    (F64(miles * leg.minutes) / twice_length).round().to_int() else panic("a run is finite")
  })

  at(parts[0], parts[1])
}

// Measures the leg with a ruler. The margin beyond half a mile is only for the floats' rounding.
fn is_shared_to_the_mile(leg: Leg, reckoned: Miles) -> Bool {
  found = grade(leg, at(0, 0), reckoned)
  intended = match found.wind_use {
    :allowed_for => leg.air_run().plus(leg.drift())
    :left_out => leg.air_run()
    :reversed => leg.air_run().minus(leg.drift())
    :speed_left_out => ruled_at_airspeed(leg)
  }

  (east, north) = (F64(intended.east), F64(intended.north))
  stretch = F64(reckoned.east).hypot(F64(reckoned.north)) - east.hypot(north)
  gap = (F64(reckoned.east) - east).hypot(F64(reckoned.north) - north)
  share = if gap == 0.0 { 0.0 } else { gap.round() * stretch * stretch / (gap * gap) }
  F64(found.charges.distance).is_near(share, 0.500_000_001)
    and F64(found.charges.direction).is_near(gap.round() - share, 0.500_000_001)
}

test "on any leg, every small miss is shared to the nearest mile" (leg: Leg) {
  for run in [leg.ground_run(), leg.air_run(), leg.air_run().minus(leg.drift())] {
    for east in -4..=4 {
      for north in -4..=4 { expect is_shared_to_the_mile(leg, run.plus(at(east, north))) }
    }
  }
}

test "on any leg, a miss of any size is shared to the nearest mile" (
  leg: Leg,
  east: i16,
  north: i16,
) {
  expect is_shared_to_the_mile(leg, at(east, north))
}

test "an exact half goes to distance" {
  // Lengths 17 and 15 end 8 apart, so the share is 8 × 2² / 8².
  short_leg = Leg { heading: 0, wind: calm, minutes: 30 }
  expect grade(short_leg, at(0, 0), at(8, 15)).charges == Charges { direction: 7, distance: 1 }

  // Neither length is whole here, and the share is 71.5.
  expect graded(100 - 108, 100 + 124).charges == Charges { direction: 71, distance: 72 }
}

test "however wild an estimate is, its charges add up to the miss" (
  leg: Leg,
  east: i16,
  north: i16,
) {
  found = grade(leg, at(0, 0), at(east, north))
  expect found.charges.total() == at(east, north).minus(leg.ground_run()).length()
}

// Returns the charges for wind, direction and distance on ocean 12's first leg, flown on 090. The
// answer is (283, 500).
fn charged_on_ocean_12(east: Int, north: Int) -> (Int, Int, Int) {
  sea = ocean.invent(12)
  leg = Leg { heading: 90, wind: sea.weather[0].wind, minutes: sea.weather[0].minutes }
  charges = grade(leg, sea.chart.start, at(east, north)).charges
  (charges.wind, charges.direction, charges.distance)
}

test charged_on_ocean_12 {
  283, 500 => (0, 0, 0)
  283, 501 => (0, 1, 0)
  284, 500 => (0, 0, 1)
  284, 501 => (0, 0, 1)   // Distance's share is 0.503.
  282, 501 => (0, 1, 0)   // It's 0.497.
  284, 502 => (0, 2, 0)   // It's 0.41.
  259, 501 => (23, 1, 0)  // The wind was left out.
}

test "on any leg, the true direction at 30 knots is charged to the wind alone" (leg: Leg) {
  run = ruled_at_airspeed(leg)
  expect grade(leg, at(0, 0), run).charges == Charges { wind: run.minus(leg.ground_run()).length() }
}

test "leaving the wind out of the speed loses a tie" {
  leg = Leg { heading: 90, wind: Wind { from: 90, knots: 10 }, minutes: 120 }
  expect grade(leg, at(0, 0), at(60, 0)).wind_use == :left_out
}
