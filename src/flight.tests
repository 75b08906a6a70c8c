import ./samples { at, strait, westerly }

// Heads north through the strait, with one estimate for each leg and no fix.
fn reckoned(estimates: [Miles]) -> Flight {
  var flight = Flight.new(strait())
  for estimate in estimates {
    flight.ignore_sighting()
    flight.steer(0)
    flight.log_estimate(estimate)
  }

  flight
}

test "a heading is asked for, and then an estimate" {
  var flight = Flight.new(strait())
  expect flight.stage() == :steering(Spell { wind: westerly, minutes: 120 })
  flight.steer(0)
  expect flight.stage() == :reckoning(Leg { heading: 0, wind: westerly, minutes: 120 }, :open_sea)
  flight.log_estimate(at(1, 2))
  expect flight.stage() is :steering(_) and flight.belief() == at(1, 2)
}

test "one early error is charged once" {
  flight = reckoned([at(100, 160), at(100, 205), at(100, 280), at(100, 300)])
  expect List.filled_by(4, index => flight.grade(index).charges.total()) == [20, 0, 0, 0]
  expect flight.charges() == Charges { wind: 20 }
}

test "the track is revealed only after the last estimate" {
  var flight = reckoned([at(0, 0), at(0, 0), at(0, 0)])
  flight.steer(0)
  expect flight.stage() is :reckoning(_, :land)
  flight.log_estimate(at(0, 0))
  track: List<Miles> = [at(100, 100), at(120, 160), at(120, 205), at(120, 280), at(120, 300)]
  expect flight.stage() == :over(Outcome { ending: :landfall, track })
}

test "an island offers a fix, but only once the estimate is in" {
  var flight = reckoned([at(100, 160)])
  flight.steer(0)
  expect flight.stage() is :reckoning(_, :island)
  flight.log_estimate(at(100, 205))
  expect flight.stage() == :sighting(strait().chart.islands[0], at(120, 205))
}

test "the leg after a fix is graded from the fix, and earlier charges stand" {
  var flight = reckoned([at(100, 160), at(100, 205)])
  flight.take_fix()
  expect flight.stage() is :steering(_) and flight.belief() == at(120, 205)
  flight.steer(0)
  flight.log_estimate(at(120, 280))
  expect flight.charges() == Charges { wind: 20 }
}

test "a slip that's mended by restating is charged once, before or after the heading" {
  is_before_heading = each(true, false)
  var flight = reckoned([at(100, 160)])
  if is_before_heading { flight.restate(at(120, 160)) }
  flight.steer(0)
  if not is_before_heading { flight.restate(at(120, 160)) }
  flight.log_estimate(at(120, 205))
  expect flight.log[0].estimate == at(100, 160) and flight.log[1].from == at(120, 160)
  expect flight.grade(0).charges == Charges { wind: 20 } and flight.grade(1).charges.total() == 0
}

test "a leg that begins at the start or a fix can't be restated, nor one that hasn't begun" {
  var flight = Flight.new(strait())
  expect not flight.can_restate()
  flight.steer(0)
  expect not flight.can_restate()

  flight = reckoned([at(100, 160), at(100, 205)])
  expect flight.stage() is :sighting(..) and not flight.can_restate()
  takes_fix = each(true, false)
  if takes_fix { flight.take_fix() } else { flight.ignore_sighting() }
  expect flight.can_restate() == not takes_fix
  flight.steer(0)
  expect flight.can_restate() == not takes_fix
  flight.log_estimate(at(0, 0))
  expect flight.can_restate()

  expect not reckoned([at(0, 0), at(0, 0), at(0, 0), at(0, 0)]).can_restate()
}

test "taking back an estimate takes back the restatement under it, and no earlier one" {
  var flight = reckoned([at(100, 160), at(100, 205)])
  flight.ignore_sighting()
  flight.restate(at(120, 205))
  flight.steer(0)
  before = flight
  flight.log_estimate(at(1, 2))
  flight.restate(at(3, 4))
  flight.retract_estimate()
  expect flight == before and flight.belief() == at(120, 205)
}

test "a heading is graded from where the leg was believed to begin, however wrongly" {
  var flight = reckoned([at(20, 300)])
  flight.steer(90)
  expect flight.steering(1) == Steering { course: 90, best: 90, off: 0, verdict: :good }
}

test "restating or retyping after the heading doesn't change its grade" {
  var flight = reckoned([at(20, 300)])
  flight.steer(180)
  graded = flight.steering(1)
  flight.restate(at(120, 160))
  flight.log_estimate(at(120, 40))
  expect flight.steering(1) == graded
  flight.retract_estimate()
  flight.log_estimate(at(0, 0))
  expect flight.steering(1) == graded and graded?.course == 90
}

test "a leg for an island that's right here isn't graded" {
  island = strait().chart.islands[0]
  var flight = reckoned([island.position])
  flight.steer(0, :island(island))
  expect flight.steering(0) is not none and flight.steering(1) is none
}

test "a flight can be stopped at any stage, once the log has a leg" {
  var flight = Flight.new(strait())
  expect not flight.can_stop()
  flight.steer(0)
  expect not flight.can_stop()
  flight.log_estimate(at(100, 160))
  expect flight.can_stop()
  flight.steer(0)
  expect flight.can_stop()
  flight.log_estimate(at(100, 205))
  expect flight.stage() is :sighting(..) and flight.can_stop()
  expect not reckoned([at(0, 0), at(0, 0), at(0, 0), at(0, 0)]).can_stop()
}

test "a stopped flight is over, and its log can't be changed" {
  var flight = reckoned([at(100, 160)])
  flight.stop()
  expect flight.stage() == :over(Outcome { ending: :stopped, track: [at(100, 100), at(120, 160)] })
  expect flight.charges() == Charges { wind: 20 }
  expect not flight.can_retract() and not flight.can_restate() and not flight.can_stop()
  expect flight.restarted() == Flight.new(strait())
}

test "stopping with land below is no landfall, and every heading has its verdict" {
  var flight = reckoned([at(0, 0), at(0, 0), at(0, 0)])
  flight.steer(0)
  expect flight.stage() is :reckoning(_, :land)
  flight.stop()
  expect flight.stage() is :over(Outcome { ending: :stopped, .. }) and flight.verdicts().size == 4
}

type Guess { east: i16, north: i16, takes_fix: Bool, restated: (i16, i16)? }

// Plays to the end, and uses the headings and the guesses again if they run out.
fn played(number: u32, headings: [Bearing], guesses: [Guess]) -> Flight {
  var flight = Flight.new(ocean.invent(number))
  loop {
    turn = flight.log.size
    if flight.can_restate() and guesses[turn % guesses.size].restated is some((east, north)) {
      flight.restate(at(east, north))
    }

    match flight.stage() {
      :steering(_) => flight.steer(headings[turn % headings.size])
      :reckoning(..) => {
        guess = guesses[turn % guesses.size]
        flight.log_estimate(at(guess.east, guess.north))
      }
      :sighting(..) => if guesses[turn % guesses.size].takes_fix {
        flight.take_fix()
      } else {
        flight.ignore_sighting()
      }
      :over(_) => return flight
    }
  }
}

type Headings = List<Bearing> where it.size > 0
type Guesses = List<Guess> where it.size > 0

test "two students who steer alike fly the same track" (
  number: u32,
  headings: Headings,
  one: Guesses,
  other: Guesses,
) {
  expect played(number, headings, one).stage() == played(number, headings, other).stage()
}

test "the legs' errors, corrections and minutes add up" (
  number: u32,
  headings: Headings,
  guesses: Guesses,
) {
  flight = played(number, headings, guesses)
  var position = flight.bird.position()
  for index, entry in flight.log {
    correction = entry.belief().minus(entry.estimate)
    position = position.plus(flight.grade(index).error).plus(correction)
  }

  expect position == flight.belief()
  expect flight.log.sum(entry => Int(entry.leg.minutes)) == flight.minutes_flown()
}
