// Grades one leg, and divides its error among three causes.
import ./bird { Leg }
import ./plane { Miles, leads_to }

// The air run and the drift are each rounded, so exact work can miss a leg's answer by this much.
pub const rounding_miles = 1

// What the student seems to have done with the wind.
pub type WindUse = allowed_for | left_out | reversed | speed_left_out

// Of two slips that explain as much of a miss, the earlier in this list is named.
const wind_slips: [WindUse; 3] = [:left_out, :reversed, :speed_left_out]

// An error in miles, by its cause.
pub data Charges { wind: Size = 0, direction: Size = 0, distance: Size = 0 }

pub fn Charges.total(self) -> Int { @wind + @direction + @distance }

pub fn Charges.plus(self, other: Charges) -> Charges {
  Charges {
    wind: @wind + other.wind,
    direction: @direction + other.direction,
    distance: @distance + other.distance,
  }
}

pub data Grade {
  // Where the leg would have ended, had it begun where the student believed.
  answer: Miles,
  // The step from the answer to the estimate.
  error: Miles,
  wind_use: WindUse,
  charges: Charges,
}

// `from` is where the student believed the leg began. The true position plays no part.
pub fn grade(leg: Leg, from: Miles, estimate: Miles) -> Grade {
  claim leads_to(from, leg.ground_run(), result.answer)
  claim leads_to(result.answer, result.error, estimate)

  // The three charges add up to the miss, and only a right answer is free.
  claim result.charges.wind + result.charges.direction + result.charges.distance
    == result.error.length()
  claim (result.charges.total() == 0) == (estimate == result.answer)

  // The wind is blamed exactly when one of the three slips with it explains at least half of the
  // miss. It's then charged the miles that getting it right would have saved.
  spec miss = result.error.length()
  spec beyond_air_run = estimate.minus(from).minus(leg.air_run())
  spec if_left_out = beyond_air_run.length()
  spec if_reversed = beyond_air_run.plus(leg.drift()).length()
  spec if_speed_left_out = match run_at_airspeed(leg) {
    some(run) => estimate.minus(from).minus(run).length()
    none => miss
  }

  spec saved = miss - min(min(if_left_out, if_reversed), if_speed_left_out)
  claim result.charges.wind == if 2 * saved >= miss { saved } else { 0 }

  // The slip that's named is the one that was charged for.
  claim match result.wind_use {
    :allowed_for => result.charges.wind == 0
    :left_out => result.charges.wind > 0 and if_left_out <= min(if_reversed, if_speed_left_out)
    :reversed =>
      result.charges.wind > 0 and if_reversed < if_left_out and if_reversed <= if_speed_left_out
    :speed_left_out => result.charges.wind > 0 and if_speed_left_out < min(if_left_out, if_reversed)
  }

  // A student whose only slip was with the wind isn't told that anything else was wrong.
  claim if if_left_out == 0 or if_reversed == 0 or if_speed_left_out == 0 {
    result.charges.wind == miss
  }

  // Nobody is blamed for forgetting a wind that didn't move the bird.
  claim if leg.drift() == plane.nowhere { result.charges.wind == 0 }

  // Distance gets its share of what the wind leaves, to the nearest mile.
  claim run_with(leg, result.wind_use) is some(intended)
    and is_fair_split(result.charges, estimate.minus(from), intended)

  answer = from.plus(leg.ground_run())
  error = estimate.minus(answer)
  reckoned = estimate.minus(from)
  Guess { wind_use, intended, rest } = guess_wind_use(leg, reckoned)

  // The wind is charged with the miles that getting it right would have saved.
  distance = distance_share(rest, reckoned, intended)
  charges = Charges { wind: error.length() - rest, direction: rest - distance, distance }
  Grade { answer, error, wind_use, charges }
}

// Distance's exact share is at least half a mile below its charge, and less than half a mile above.
spec fn is_fair_split(charges: Charges, reckoned: Miles, intended: Miles) -> Bool {
  rest = charges.direction + charges.distance
  if reckoned == intended { return rest == 0 }
  share_reaches(2 * charges.distance - 1, rest, reckoned, intended)
    and not share_reaches(2 * charges.distance + 1, rest, reckoned, intended)
}

// Says whether miles × (a - b)² / g² is at least `halves` / 2, for steps of lengths a and b whose
// ends are g apart. That's 2 × miles × (a² + b²) - halves × g² >= 4 × miles × ab, and squaring both
// sides leaves no root to round.
spec fn share_reaches(halves: Int, miles: Int, reckoned: Miles, intended: Miles) -> Bool {
  a_squared = reckoned.east * reckoned.east + reckoned.north * reckoned.north
  b_squared = intended.east * intended.east + intended.north * intended.north
  (east, north) = (reckoned.east - intended.east, reckoned.north - intended.north)
  left = 2 * miles * (a_squared + b_squared) - halves * (east * east + north * north)
  left >= 0 and left * left >= 16 * miles * miles * a_squared * b_squared
}

// Returns the run of a student who does this with the wind, if that can be done on this leg.
fn run_with(leg: Leg, wind_use: WindUse) -> Miles? {
  claim match wind_use {
    :allowed_for => result == leg.ground_run()
    :left_out => result == leg.air_run()
    :reversed => result is some(run) and leads_to(run, leg.drift(), leg.air_run())
    :speed_left_out => result == run_at_airspeed(leg)
  }

  match wind_use {
    :allowed_for => leg.ground_run()
    :left_out => leg.air_run()
    :reversed => leg.air_run().minus(leg.drift())
    :speed_left_out => run_at_airspeed(leg)
  }
}

// The run of a student who lets the wind turn the bird, but not change its speed: minutes / 2 miles
// along the true run. With no drift, or no true run to follow, there's no such slip to make.
fn run_at_airspeed(leg: Leg) -> Miles? {
  if leg.drift() == plane.nowhere { return none }
  leg.ground_run().resized(half_miles: leg.minutes)
}

type Guess {
  wind_use: WindUse,
  // The run that the student would then have been working toward.
  intended: Miles,
  // The miles from there to the run that they reckoned, which the wind doesn't explain.
  rest: Int,
}

// Any error can be put down to direction and distance, so the wind is blamed only if a slip with it
// explains at least half of the miss.
fn guess_wind_use(leg: Leg, reckoned: Miles) -> Guess {
  run = leg.ground_run()
  miss = reckoned.minus(run).length()
  var best = Guess { wind_use: :allowed_for, intended: run, rest: miss }
  for slip in wind_slips {
    intended = run_with(leg, slip) else continue
    rest = reckoned.minus(intended).length()
    if 2 * rest <= miss and rest < best.rest { best = Guess { wind_use: slip, intended, rest } }
  }

  best
}

// Returns how many of `miles` are due to the two steps' lengths, and not to the angle between them.
// For lengths a and b, the law of cosines splits the square of their gap into (a - b)², which comes
// from the lengths alone, and 2ab(1 - cos angle). The miles are shared in that proportion.
fn distance_share(miles: Int, reckoned: Miles, intended: Miles) -> Int {
  claim if reckoned != intended {
    share_reaches(2 * result - 1, miles, reckoned, intended)
      and not share_reaches(2 * result + 1, miles, reckoned, intended)
  }

  gap_squared = reckoned.minus(intended).squared()
  if gap_squared == 0 { return 0 }

  // 2 × miles × (a - b)² is a whole number less 4 × miles × ab. Rounding that last term up can't
  // change a quotient that's rounded down, so long as it's scaled before its root is taken.
  (a_squared, b_squared) = (reckoned.squared(), intended.squared())
  whole = 2 * miles * (a_squared + b_squared)
  both_lengths = root_rounded_up(i128(16) * miles * miles * a_squared * b_squared)
  share = (whole - both_lengths + gap_squared).floor_div(2 * gap_squared)
  proof squares_keep_order(both_lengths, whole - (2 * share - 1) * gap_squared)
  proof squares_keep_order(whole - (2 * share + 1) * gap_squared, both_lengths - 1)
  share
}

// A wild estimate's square is too large for `Int.isqrt`.
fn root_rounded_up(square: i128) -> Int {
  require square <= i128(Int.max_value()) * Int.max_value()

  claim result >= 0 and result * result >= square
  claim result == 0 or (result - 1) * (result - 1) < square

  var low = 0, high = Int.max_value()
  while low < high {
    middle = low + (high - low) / 2
    if i128(middle) * middle < square { low = middle + 1 } else { high = middle }
  }

  low
}

proof fn squares_keep_order(smaller: Int, larger: Int) {
  claim if 0 <= smaller <= larger { smaller * smaller <= larger * larger }
}
