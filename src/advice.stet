// Chooses what the debrief says of a flight: praise or advice on its reckoning, and advice on its
// steering.
import ./flight { Flight, Outcome }
import ./grading { Charges, rounding_miles }
import ./restatement { WrongRestatement }
import ./steering { Verdict }

pub table ReckoningAdvice | text: Str {
  flawless                | "Flawless. A godwit would follow you anywhere."
  exact                   | "Your reckoning was exact."
  within_rounding         | "Within rounding on every leg."
  wind                    | "Next time, add the drift. It points away from where the wind is from."
  direction               | "Next time, check the signs and that sine is east, and work between the table's columns."
  distance                | "Next time, halve the minutes: at 30 knots, that's the air run in miles."
}

// `wrong` is the flight's worst wrong restatement, which the debrief names in place of any praise.
pub fn on_reckoning(flight: Flight, wrong: WrongRestatement?) -> ReckoningAdvice? {
  // Nobody is told off unless a leg misses by 2 nm or more, and then they always are.
  spec miss = flight.worst_miss()
  claim (result is some(:wind | :direction | :distance)) == (miss >= 2)

  // Any other flight is praised, unless it has a wrong restatement.
  claim (result is some(:flawless | :exact)) == (miss == 0 and wrong is none)
  claim (result is some(:within_rounding)) == (miss == 1 and wrong is none)

  // A flight is flawless only if it also lands, with every graded leg steered well.
  claim (result is some(:flawless))
    == (miss == 0
      and wrong is none
      and flight.stage() is :over(Outcome { ending: :landfall, .. })
      and every verdict in flight.verdicts() { verdict is :good })

  // Advice is on the cause with the largest total. A tie goes to wind, and then to direction.
  spec totals = flight.charges()
  spec largest = max(totals.wind, max(totals.direction, totals.distance))
  claim match result {
    some(:wind) => totals.wind == largest
    some(:direction) => totals.direction == largest and totals.wind < largest
    some(:distance) => totals.distance == largest and max(totals.wind, totals.direction) < largest
    some(:flawless | :exact | :within_rounding) | none => true
  }

  worst_miss = flight.worst_miss()
  if worst_miss > rounding_miles { return on_largest_cause(flight.charges()) }
  if wrong is not none { return none }
  if worst_miss > 0 { return :within_rounding }

  has_landed = flight.stage() is :over(outcome) and outcome.ending is :landfall
  has_steered_well = flight.verdicts().all(verdict => verdict is :good)
  if has_landed and has_steered_well { :flawless } else { :exact }
}

fn on_largest_cause(charges: Charges) -> ReckoningAdvice {
  if charges.wind >= max(charges.direction, charges.distance) { return :wind }
  if charges.direction >= charges.distance { :direction } else { :distance }
}

pub table SteeringAdvice | text: Str {
  no_allowance           | "Next time, allow for the wind: turn from the course toward where it blows from."
  wrong_side             | "Next time, turn into the wind, and not away from it. You allowed for it on the wrong side."
  wide                   | "Next time, start from the target's bearing, and turn as far as the help's table says."
}

// Returns advice on the commonest fault, if there's any fault.
pub fn on_steering(verdicts: [Verdict]) -> SteeringAdvice? {
  claim (result is none) == every verdict in verdicts { verdict is :good }

  // A tie goes to no allowance, and then to the wrong side.
  spec first = verdicts.count(verdict => verdict is :no_allowance)
  spec second = verdicts.count(verdict => verdict is :wrong_side)
  spec third = verdicts.count(verdict => verdict is :wide)
  claim match result {
    some(:no_allowance) => first > 0 and first >= second and first >= third
    some(:wrong_side) => second > first and second >= third
    some(:wide) => third > first and third > second
    none => true
  }

  no_allowance = verdicts.count(verdict => verdict is :no_allowance)
  wrong_side = verdicts.count(verdict => verdict is :wrong_side)
  wide = verdicts.count(verdict => verdict is :wide)
  if no_allowance + wrong_side + wide == 0 { return none }
  if no_allowance >= max(wrong_side, wide) { return :no_allowance }
  if wrong_side >= wide { :wrong_side } else { :wide }
}
