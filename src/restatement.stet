// Finds the restatements that made a student's reckoning worse. It needs the true track, which is
// given out only once the flight is over.
import ./flight { Entry }
import ./plane { Miles }

const min_wrong_miles = 2

// `leg` is the number of the leg whose beginning was restated, counting from 1.
pub data WrongRestatement { leg: Int, miles: Int }

// Returns how far out the restatement under an entry is if it's wrong, and otherwise 0. `truth` is
// where that entry's leg really ended.
pub fn wrong_miles(entry: Entry, truth: Miles) -> Int {
  claim result >= 0
  claim (result > 0)
    == (entry.restated is some(place)
      and place.minus(truth).length() > max(1, entry.estimate.minus(truth).length()))
  claim if result > 0 {
    entry.restated is some(place) and result == place.minus(truth).length()
  }

  restated = entry.restated else return 0
  miles = restated.minus(truth).length()
  if miles >= min_wrong_miles and miles > entry.estimate.minus(truth).length() { miles } else { 0 }
}

pub fn worst(log: [Entry], track: [Miles]) -> WrongRestatement? {
  require log.size < track.size

  // None is missed, and the one that's named is the farthest out, or the earliest on a tie.
  claim every i in 0..log.size { wrong_miles(log[i], track[i + 1]) <= (result?.miles else 0) }
  claim if result is some(named) {
    2 <= named.leg <= log.size + 1
      and 0 < named.miles == wrong_miles(log[named.leg - 2], track[named.leg - 1])
      and every i in 0..named.leg - 2 { wrong_miles(log[i], track[i + 1]) < named.miles }
  }

  var farthest = 0, found = 0
  for index in 0..log.size {
    invariant farthest >= 0
      and every i in 0..index { wrong_miles(log[i], track[i + 1]) <= farthest }

    // `found` is the earliest entry that's that far out.
    invariant if farthest > 0 {
      0 <= found < index
        and farthest == wrong_miles(log[found], track[found + 1])
        and every i in 0..found { wrong_miles(log[i], track[i + 1]) < farthest }
    }

    miles = wrong_miles(log[index], track[index + 1])
    if miles > farthest { (farthest, found) = (miles, index) }
  }

  if farthest == 0 { return none }

  // A restatement is logged under the leg before the one that it begins.
  WrongRestatement { leg: found + 2, miles: farthest }
}
