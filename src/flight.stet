// One attempt at an ocean: the student's log, beside a bird that the log can't move. The bird is
// private, so the screen can learn where it is only from `stage`.
import ./bird { Bird, Leg }
import ./grading { Charges, Grade }
import ./ocean { Chart, Island, Ocean, Spell }
import ./plane { Bearing, Miles }
import ./steering { Steering, Verdict }
import ./target { Aim, Target }

// A line of the log. `from` is where the student believed the leg began. Afterward they may take a
// `fix` from an island, or else give a `restated` position for the next leg to begin at.
pub data Entry {
  leg: Leg,
  from: Miles,
  estimate: Miles,
  fix: Miles? = none,
  restated: Miles? = none,
}

pub fn Entry.belief(self) -> Miles { @fix else @restated else @estimate }

// What's in sight at the end of a leg.
pub type Lookout = open_sea | island | land

pub table Ending | title: Str    | bird_state: Str {
  landfall       | "Landfall"    | "Ashore"
  worn_out       | "Down at sea" | "Worn out"
  stopped        | "Ended early" | "Stopped"
}

// A student who stops while an estimate is asked for leaves a leg that's flown but not logged. It's
// the last on the track.
pub data Outcome { ending: Ending, track: List<Miles>, unlogged: Leg? = none }

// What the student is asked for next, with all that they may know.
pub type Stage =
  | steering(Spell)
  | reckoning(Leg, Lookout)
  | sighting(island: Island, position: Miles)
  | over(Outcome)

pub type Flight {
  bird: Bird,
  pub readonly log: List<Entry>,
  // What the student was told to steer as each leg was flown. It's kept apart from the log, which
  // they can take back or restate afterward.
  pub readonly aims: List<Aim> = [],
  may_take_fix: Bool = false,
  has_stopped: Bool = false,
}
  // Each leg has its target and its course, and nothing changes them once it's flown.
  claim @aims.size == @bird.legs.size
  claim every method { (old @aims).is_prefix_of(@aims) }

  // The log has each leg that was flown, apart from one that's waiting for its estimate.
  claim @log.size <= @bird.legs.size <= @log.size + 1
    and every i in 0..@log.size { @log[i].leg == @bird.legs[i] }

  // Each leg is graded from where the student believed it began.
  claim every i in 0..@log.size {
    @log[i].from == if i == 0 { @bird.sea.chart.start } else { @log[i - 1].belief() }
  }

  // A fix is where the bird really was.
  claim every i in 0..@log.size {
    @log[i].fix is none or @log[i].fix == some(@bird.track[i + 1])
  }

  // A fix comes only from an island that was in sight.
  claim every entry in @log {
    if entry.fix is some(fix) { @bird.sea.chart.has_island_within(15, fix) }
  }

  claim if @may_take_fix { 0 < @log.size == @bird.legs.size }

  // Only steering moves the bird, and nothing changes its ocean or a leg that it has flown.
  claim every method except [steer] { @bird == old @bird }
  claim every method {
    @bird.sea == old @bird.sea and (old @bird.legs).is_prefix_of(@bird.legs)
  }

  // An estimate stays as it was typed, and is graded from the same place, unless the student takes
  // it back.
  claim every method except [retract_estimate] {
    (old @log).size <= @log.size and every i, entry in old @log {
      @log[i].estimate == entry.estimate and @log[i].from == entry.from
    }
  }

  // A flight that's over can't be resumed, and nothing changes what its debrief is made from.
  claim every method {
    if (old self).stage() is :over(_) {
      @stage() == (old self).stage() and @log == old @log and @aims == old @aims
    }
  }

pub fn Flight.new(take sea: Ocean) -> Flight { Flight { bird: Bird.new(sea), log: [] } }

// Returns a new attempt at the same ocean.
pub fn Flight.restarted(self) -> Flight { Flight.new(copy @bird.sea) }

pub fn Flight.ocean_number(self) -> u32 { @bird.sea.number }

// The whole ocean isn't given out, since it has the winds that are still to come.
pub fn Flight.chart(self) -> read Chart { @bird.sea.chart }

// The heading of each leg that the bird has really flown.
pub spec fn Flight.headings(self) -> [Bearing] { @bird.legs.map(leg => leg.heading) }

pub fn Flight.minutes_flown(self) -> Int {
  // The debrief's rows add up to its total.
  claim result == @bird.legs.sum(leg => leg.minutes)
  claim if @log.size == @bird.legs.size { result == @log.sum(entry => entry.leg.minutes) }

  @bird.minutes_flown()
}

pub fn Flight.minutes_left(self) -> Int {
  claim result + @minutes_flown() == @bird.sea.weather.sum(spell => spell.minutes)

  @bird.minutes_left()
}

// Where the student believes the bird was at the end of the log.
pub fn Flight.belief(self) -> Miles {
  // It comes from the log alone, so it gives nothing away.
  claim result == match @log.last() {
    none => @bird.sea.chart.start
    some(entry) => entry.fix else entry.restated else entry.estimate
  }

  if @log.last() is some(entry) { entry.belief() } else { @bird.sea.chart.start }
}

pub fn Flight.grade(self, index: Size) -> Grade {
  require index < @log.size

  // Nobody is charged twice: a leg's error is only what that leg added to the gap between the truth
  // and the student's belief, however wide the gap was before.
  spec entry = @log[index]
  spec began = @bird.track[index]
  spec ended = @bird.track[index + 1]
  claim result.error.east == (entry.estimate.east - ended.east) - (entry.from.east - began.east)
  claim result.error.north
    == (entry.estimate.north - ended.north) - (entry.from.north - began.north)
  claim result.charges.total() == result.error.length()

  // So all that's proved of a leg's grade holds of the log's.
  claim result == grading.grade(entry.leg, entry.from, entry.estimate)

  grading.grade(@log[index].leg, @log[index].from, @log[index].estimate)
}

// A student who puts their belief right, and makes no new slip, pays nothing more for the old one.
pub proof fn mended_slip_is_not_charged_again(flight: Flight, index: Size) {
  require index < flight.log.size
  require index > 0 and flight.log[index - 1].restated == flight.bird.track[index]
  require flight.log[index].estimate == flight.bird.track[index + 1]

  claim if flight.grade(index) returns grade { grade.charges.total() == 0 }
}

pub fn Flight.charges(self) -> Charges {
  // Each cause's total is the sum of what the legs were charged for it.
  spec legs = range_list(0, @log.size)
  claim result.wind == legs.sum(i => @grade(i).charges.wind)
  claim result.direction == legs.sum(i => @grade(i).charges.direction)
  claim result.distance == legs.sum(i => @grade(i).charges.distance)

  // The flight's total is the sum of its legs' misses.
  claim result.total() == legs.sum(i => @grade(i).error.length())

  var sum = Charges {}
  for index in 0..@log.size {
    invariant sum.wind == range_list(0, index).sum(i => @grade(i).charges.wind)
    invariant sum.direction == range_list(0, index).sum(i => @grade(i).charges.direction)
    invariant sum.distance == range_list(0, index).sum(i => @grade(i).charges.distance)
    invariant sum.wind + sum.direction + sum.distance
      == range_list(0, index).sum(i => @grade(i).error.length())

    sum = sum.plus(@grade(index).charges)
  }

  sum
}

// The largest miss on any one leg, in miles.
pub fn Flight.worst_miss(self) -> Int {
  claim every i in 0..@log.size { @grade(i).error.length() <= result }
  claim result == 0 or any i in 0..@log.size { @grade(i).error.length() == result }

  var worst = 0
  for index in 0..@log.size { worst = max(worst, @grade(index).charges.total()) }
  worst
}

// A leg that had no course isn't graded.
pub fn Flight.steering(self, index: Size) -> Steering? {
  require index < @aims.size

  // The grade follows from the leg's course, wind and heading, none of which can change.
  spec flown = @bird.legs[index]
  claim match @aims[index].course {
    some(course) => result == steering.grade(course, flown.wind, flown.heading)
    none => result is none
  }

  leg = @bird.legs[index]
  steering.grade(try @aims[index].course, leg.wind, leg.heading)
}

// The verdict on each heading that's graded, whether or not its leg is logged.
pub fn Flight.verdicts(self) -> List<Verdict> {
  claim result == range_list(0, @bird.legs.size).filter_map(i => @steering(i)?.verdict)

  var verdicts = List<Verdict>()
  for index in 0..@aims.size {
    if @steering(index) is some(graded) { verdicts.push(graded.verdict) }
  }

  verdicts
}

pub fn Flight.stage(self) -> Stage {
  // The track is shown exactly when the student has stopped, or else the flight has ended and every
  // estimate is in.
  claim (result is :over(_))
    == (@has_stopped
      or (@log.size == @bird.legs.size and (@bird.has_landed() or @bird.ahead.is_empty())))

  claim if result is :over(outcome) {
    outcome.track == @bird.track
      and (outcome.ending is :stopped) == @has_stopped
      and (outcome.ending is :landfall) == (@bird.has_landed() and not @has_stopped)
  }

  // Every minute that was flown is in a logged leg, or in the one that a stop left unlogged.
  claim if result is :over(outcome) {
    @log.sum(entry => entry.leg.minutes) + (outcome.unlogged?.minutes else 0)
      == @bird.legs.sum(leg => leg.minutes)
  }

  // Before that, the bird's position is given only beside an island, once the estimate is in.
  claim if result is :sighting(island, position) {
    position == @bird.position()
      and @log.size == @bird.legs.size
      and @bird.sea.chart.islands.has(island)
      and position.is_within(bird.sight_miles, island.position)
  }

  // A leg's wind is stated before it's flown, and no later one is.
  claim if result is :steering(spell) { @bird.ahead.first() == spell }

  // The leg to be reckoned is the one just flown, and the lookout tells the truth.
  claim (result is :reckoning(..)) == (@log.size < @bird.legs.size and not @has_stopped)
  claim if result is :reckoning(leg, lookout) {
    leg == @bird.legs.last()
      and (lookout is :land) == @bird.has_landed()
      and (lookout is :open_sea) == (not @bird.has_landed() and @bird.island_in_sight() is none)
  }

  if @has_stopped {
    unlogged = @bird.legs.get(@log.size)
    return :over(Outcome { ending: :stopped, track: @bird.track, unlogged })
  }

  if @log.size < @bird.legs.size { return :reckoning(@bird.legs[@log.size], @lookout()) }
  if @bird.has_landed() or @bird.ahead.is_empty() {
    ending: Ending = if @bird.has_landed() { :landfall } else { :worn_out }
    return :over(Outcome { ending, track: @bird.track })
  }

  if @may_take_fix and @bird.island_in_sight() is some(island) {
    return :sighting(island, @bird.position())
  }

  :steering(@bird.ahead[0])
}

fn Flight.lookout(self) -> Lookout {
  if @bird.has_landed() { return :land }
  if @bird.island_in_sight() is none { :open_sea } else { :island }
}

pub fn Flight.steer(edit self, heading: Bearing, target: Target = :estuary) {
  require @stage() is :steering(_)

  // The bird flies the heading that was typed, in the wind that was stated.
  claim (old self).stage() is :steering(stated)
    and @bird.legs.last() is some(leg)
    and leg.heading == heading
    and leg.wind == stated.wind
    and leg.minutes <= stated.minutes

  claim @headings() == (old self).headings() + [heading]
  claim @log == old @log

  // The target plays no part in the leg, so it can't move the bird or use a minute.
  claim (old self).stage() is :steering(stated)
    and @bird.legs.last() == bird.next_leg(@bird.sea.chart, (old @bird).position(), heading, stated)

  // The course comes from what the student believed, and not from where the bird was.
  claim @aims == old @aims + [target.aim(@bird.sea.chart, (old self).belief())]

  @aims.push(target.aim(@bird.sea.chart, @belief()))
  @may_take_fix = false
  @bird.fly(heading)
}

pub fn Flight.log_estimate(edit self, estimate: Miles) {
  require @stage() is :reckoning(..)

  claim @belief() == estimate and @log[..@log.size - 1] == old @log
  claim @log.last() is some(entry) and entry.estimate == estimate and entry.fix is none
  claim @log[@log.size - 1].restated is none

  // An island that's in sight always offers a fix, unless the flight is over.
  claim if @bird.island_in_sight() is not none { @stage() is :sighting(..) | :over(_) }

  @log.push(Entry { leg: @bird.legs[@log.size], from: @belief(), estimate })
  @may_take_fix = true
}

// The estimate stays in the log, and is graded as it was typed.
pub fn Flight.take_fix(edit self) {
  require @stage() is :sighting(..)

  claim @bird == old @bird and @belief() == @bird.position()
  claim @log.size == (old @log).size
    and every i in 0..@log.size { @log[i].estimate == (old @log)[i].estimate }

  @log[@log.size - 1].fix = @bird.position()
  @may_take_fix = false
}

pub fn Flight.ignore_sighting(edit self) {
  claim @bird == old @bird and @log == old @log
  claim @stage() is not :sighting(..)

  @may_take_fix = false
}

// The start and a fix are known to be right, so there's nothing to mend there.
pub fn Flight.can_restate(self) -> Bool {
  @stage() is :steering(_) | :reckoning(..) and @log.last() is some(entry) and entry.fix is none
}

// Says where the student now believes the present leg begins. It's graded from there.
pub fn Flight.restate(edit self, position: Miles) {
  require @can_restate()

  // The position replaces any earlier restatement of this leg, and nothing else in the log changes.
  spec last = (old @log).size - 1
  claim @belief() == position
  claim @log == (old @log)[..last] + [Entry { ..(old @log)[last], restated: position }]

  // No minute is used, and the student is told nothing new.
  claim @stage() == (old self).stage()
  claim @minutes_left() == (old self).minutes_left()

  // It's free, and it refunds nothing, since each leg's grade follows from these three alone.
  claim every i, entry in old @log {
    @log[i].leg == entry.leg and @log[i].from == entry.from and @log[i].estimate == entry.estimate
  }

  @log[@log.size - 1].restated = position
}

// A slip of the finger would otherwise throw off the rest of the flight. But after a sighting the
// student knows the answer, so that estimate stands.
pub fn Flight.can_retract(self) -> Bool {
  // An estimate can't be changed from a place where the truth may have been shown.
  claim if result {
    not @bird.has_landed() and not @bird.ahead.is_empty() and @bird.island_in_sight() is none
  }

  // Anywhere else it can, until the next heading is flown or the student stops.
  claim if 0 < @log.size == @bird.legs.size
      and @lookout() is :open_sea
      and not @bird.ahead.is_empty()
      and not @has_stopped {
    result
  }

  not @log.is_empty() and @stage() is :steering(_) and @bird.island_in_sight() is none
}

// Takes back the last estimate, so that it can be typed again, and any restatement under it. The
// leg isn't flown again.
pub fn Flight.retract_estimate(edit self) {
  require @can_retract()

  claim @bird == old @bird and @log == (old @log)[..(old @log).size - 1]

  _ = @log.pop()
  @may_take_fix = false
}

// There's nothing to debrief until the log has a leg.
pub fn Flight.can_stop(self) -> Bool {
  claim result == (@log.size > 0 and @stage() is :steering(_) | :reckoning(..) | :sighting(..))

  not @log.is_empty() and @stage() is not :over(_)
}

// Ends the flight where the bird is. A fix that's on offer isn't taken.
pub fn Flight.stop(edit self) {
  require @can_stop()

  claim @stage() is :over(Outcome { ending: :stopped, .. })

  // No fix is taken, and no minute is used or given back.
  claim @log == old @log and @aims == old @aims
  claim @minutes_left() == (old self).minutes_left()

  // Stopping neither costs nor saves anything on a leg that's logged.
  claim every i in 0..@log.size {
    @grade(i) == (old self).grade(i) and @steering(i) == (old self).steering(i)
  }

  @has_stopped = true
}
