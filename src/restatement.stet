// Finds the restatements that made a student's reckoning worse. It needs the true track, which is
// given out only once the flight is over.
import ./flight { Entry }
import ./grading { rounding_miles }
import ./plane { Miles }

// `leg` is the one whose beginning was restated. It counts from 0, as in the log and the track.
pub data WrongRestatement { leg: Size, miles: Int }

// Returns how far out a leg's beginning was restated, if it was restated wrongly. A restatement is
// logged under the leg before, so the first leg has none, and one that's not logged yet may.
fn wrong_miles(log: [Entry], track: [Miles], leg: Int) -> Int? {
  require 0 < leg <= log.size < track.size

  spec before = log[leg - 1]
  claim (result is not none)
    == (before.restated is some(place)
      and place.minus(track[leg]).length() > max(1, before.estimate.minus(track[leg]).length()))
  claim if result is some(miles) {
    before.restated is some(place) and miles == place.minus(track[leg]).length()
  }

  (entry, truth) = (log[leg - 1], track[leg])
  miles = (try entry.restated).minus(truth).length()
  if miles > max(rounding_miles, entry.estimate.minus(truth).length()) { miles } else { none }
}

pub fn worst(log: [Entry], track: [Miles]) -> WrongRestatement? {
  require log.size < track.size

  claim is_worst_before(log.size + 1, result, log, track)

  var found: WrongRestatement? = none
  for leg in 1..log.size + 1 {
    // `found` is the answer for the legs so far, so a later one has to be farther out to replace
    // it.
    invariant is_worst_before(leg, found, log, track)

    miles = wrong_miles(log, track, leg) else continue
    if found is some(earlier) and earlier.miles >= miles { continue }
    found = WrongRestatement { leg, miles }
  }

  found
}

// Of the legs before `end`, none that was restated wrongly is missed, and the one that's named is
// the farthest out, or the earliest on a tie.
spec fn is_worst_before(end: Int, found: WrongRestatement?, log: [Entry], track: [Miles]) -> Bool {
  named = found else return every leg in 1..end { wrong_miles(log, track, leg) is none }
  0 < named.leg < end
    and wrong_miles(log, track, named.leg) == named.miles
    and every leg in 1..end {
      if wrong_miles(log, track, leg) is some(miles) {
        miles < named.miles or (miles == named.miles and named.leg <= leg)
      }
    }
}
