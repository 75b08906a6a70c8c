// One attempt at an ocean: the student's log, beside a bird that the log can't move. The bird is
// private, so the screen can learn where it is only from `stage`.
import ./bird { Bird, Leg }
import ./grading { Charges, Grade }
import ./ocean { Island, Ocean, Spell }
import ./plane { Bearing, Miles }

// A line of the log. `from` is where the student believed the leg began.
pub data Entry { leg: Leg, from: Miles, estimate: Miles }

// What's in sight at the end of a leg.
pub type Lookout = open_sea | island | land

pub data Outcome { has_landed: Bool, track: List<Miles> }

// What the student is asked for next, with all that they may know.
pub type Stage = steering(Spell) | reckoning(Leg, Lookout) | over(Outcome)

pub type Flight { bird: Bird, pub readonly log: List<Entry> }
  // The log has each leg that was flown, apart from one that's waiting for its estimate.
  claim @log.size <= @bird.legs.size <= @log.size + 1
    and every i in 0..@log.size { @log[i].leg == @bird.legs[i] }

  // Each leg is graded from where the student believed it began.
  claim every i in 0..@log.size {
    @log[i].from == if i == 0 { @bird.sea.start } else { @log[i - 1].estimate }
  }

pub fn Flight.new(take sea: Ocean) -> Flight { Flight { bird: Bird.new(sea), log: [] } }

pub fn Flight.sea(self) -> read Ocean { @bird.sea }

pub fn Flight.minutes_flown(self) -> Int { @bird.minutes_flown() }

pub fn Flight.minutes_left(self) -> Int { @bird.minutes_left() }

// Where the student believes the bird was at the end of the log.
pub fn Flight.belief(self) -> Miles {
  if @log.last() is some(entry) { entry.estimate } else { @bird.sea.start }
}

pub fn Flight.grade(self, index: Size) -> Grade {
  require index < @log.size

  // Nobody is charged twice: a leg's error is only what that leg added to the gap between the truth
  // and the student's belief, however wide the gap was before.
  spec entry = @log[index]
  spec began = @bird.track[index]
  spec ended = @bird.track[index + 1]
  claim result.error.east == (entry.estimate.east - ended.east) - (entry.from.east - began.east)
  claim result.error.north
    == (entry.estimate.north - ended.north) - (entry.from.north - began.north)
  claim result.charges.total() == result.error.length()

  grading.grade(@log[index].leg, @log[index].from, @log[index].estimate)
}

pub fn Flight.charges(self) -> Charges {
  var sum = Charges {}
  for index in 0..@log.size { sum = sum.plus(@grade(index).charges) }
  sum
}

pub fn Flight.stage(self) -> Stage {
  // The track is shown exactly when the flight has ended and every estimate is in.
  claim (result is :over(_))
    == (@log.size == @bird.legs.size and (@bird.has_landed() or @bird.ahead.is_empty()))

  claim if result is :over(outcome) { outcome.track == @bird.track }

  if @log.size < @bird.legs.size { return :reckoning(@bird.legs[@log.size], @lookout()) }
  if @bird.has_landed() or @bird.ahead.is_empty() {
    return :over(Outcome { has_landed: @bird.has_landed(), track: @bird.track })
  }

  :steering(@bird.ahead[0])
}

fn Flight.lookout(self) -> Lookout {
  if @bird.has_landed() { return :land }
  if @bird.island_in_sight() is none { :open_sea } else { :island }
}

pub fn Flight.steer(edit self, heading: Bearing) {
  require @stage() is :steering(_)

  // The bird flies the heading that was typed, in the wind that was stated.
  claim (old self).stage() is :steering(stated)
    and @bird.legs.last() is some(leg)
    and leg.heading == heading
    and leg.wind == stated.wind
    and leg.minutes <= stated.minutes

  claim @log == old @log

  @bird.fly(heading)
}

pub fn Flight.log_estimate(edit self, estimate: Miles) {
  require @stage() is :reckoning(..)

  claim @bird == old @bird
  claim @belief() == estimate and @log[..@log.size - 1] == old @log

  @log.push(Entry { leg: @bird.legs[@log.size], from: @belief(), estimate })
}
