// Where the bird really goes. Nothing here knows what the student believes: a heading is all that
// comes in.
import ./ocean { Chart, Island, Minutes, Ocean, Spell, Wind, airspeed_knots }
import ./plane { Bearing, Miles, leads_to }

// How far away an island can be seen.
pub const sight_miles = 15

// The bird looks around this often, so a leg that's cut short still lasts a round number of
// minutes.
const lookout_minutes = 10

pub data Leg { heading: Bearing, wind: Wind, minutes: Minutes }

// The step that the bird would make in still air.
pub fn Leg.air_run(self) -> Miles {
  claim plane.is_travel(result, @heading, 30, @minutes)

  plane.travel(@heading, airspeed_knots, u16(@minutes))
}

pub fn Leg.downwind(self) -> Bearing { plane.turned(@wind.from, 180) }

// The step that the wind adds.
pub fn Leg.drift(self) -> Miles {
  claim plane.is_travel(result, @wind.from + 180, @wind.knots, @minutes)

  plane.travel(@downwind(), u16(@wind.knots), u16(@minutes))
}

pub fn Leg.ground_run(self) -> Miles {
  claim leads_to(@air_run(), @drift(), result)

  @air_run().plus(@drift())
}

pub type Bird {
  pub readonly sea: Ocean,
  pub readonly legs: List<Leg>,
  // The start, and then the end of each leg.
  pub readonly track: List<Miles>,
  // The weather that hasn't been flown through yet.
  pub readonly ahead: List<Spell>,
}
  // The true track follows from the legs' headings, winds and minutes alone.
  claim @track.size == @legs.size + 1
    and @track[0] == @sea.chart.start
    and every i in 0..@legs.size { leads_to(@track[i], @legs[i].ground_run(), @track[i + 1]) }

  // Every minute of the weather is either in a leg or still ahead.
  claim @legs.sum(leg => leg.minutes) + @ahead.sum(spell => spell.minutes)
    == @sea.weather.sum(spell => spell.minutes)

pub fn Bird.new(take sea: Ocean) -> Bird {
  claim result.sea == sea and result.legs.is_empty()

  Bird { legs: [], track: [sea.chart.start], ahead: sea.weather, sea }
}

pub fn Bird.position(self) -> Miles {
  claim result == @track.last()

  @track[@legs.size]
}

pub fn Bird.has_landed(self) -> Bool {
  claim @track.last() is some(end) and result == @sea.chart.is_land(end)

  @sea.chart.is_land(@position())
}

pub fn Bird.minutes_flown(self) -> Int {
  claim result == @legs.sum(leg => leg.minutes)

  @legs.sum(leg => Int(leg.minutes))
}

pub fn Bird.minutes_left(self) -> Int {
  claim result + @legs.sum(leg => leg.minutes) == @sea.weather.sum(spell => spell.minutes)

  @ahead.sum(spell => Int(spell.minutes))
}

pub fn Bird.island_in_sight(self) -> Island? {
  claim if result is some(island) {
    @sea.chart.islands.has(island) and @position().is_within(sight_miles, island.position)
  }

  claim (result is not none) == @sea.chart.has_island_within(15, @position())

  @sea.chart.islands.first_where(island => @position().is_within(sight_miles, island.position))
}

// Flies one leg, which lasts until the wind changes or something comes into sight.
pub fn Bird.fly(edit self, heading: Bearing) {
  require not @ahead.is_empty()

  claim @sea == old @sea
  claim @legs.size == (old @legs).size + 1 and @legs[..@legs.size - 1] == old @legs
  claim @legs.last() is some(leg)
    and leg.heading == heading
    and leg.wind == (old @ahead)[0].wind
    and leg.minutes <= (old @ahead)[0].minutes

  // A leg that's cut short hands the rest of its minutes on, in the same wind. No later wind
  // changes.
  spec stated = (old @ahead)[0]
  spec later = (old @ahead)[1..]
  claim @legs.last() is some(leg)
    and if leg.minutes == stated.minutes {
      @ahead == later
    } else {
      @ahead[1..] == later
        and @ahead[0].wind == stated.wind
        and @ahead[0].minutes == stated.minutes - leg.minutes
    }

  // The leg's minutes follow from the chart, the bird's place, the heading and the wind alone.
  claim @legs.last() == next_leg(@sea.chart, (old self).position(), heading, stated)

  // Each leg uses up some of the weather, so a flight can't go on for ever.
  claim @ahead.sum(spell => spell.minutes) < (old @ahead).sum(spell => spell.minutes)

  spell = @ahead[0]
  leg = next_leg(@sea.chart, @position(), heading, spell)
  @track.push(@position().plus(leg.ground_run()))
  @legs.push(leg)
  if leg.minutes < spell.minutes {
    @ahead[0].minutes = spell.minutes - leg.minutes
  } else {
    _ = @ahead.remove(0)
  }
}

pub fn next_leg(chart: Chart, from: Miles, heading: Bearing, spell: Spell) -> Leg {
  claim result.heading == heading and result.wind == spell.wind and result.minutes <= spell.minutes

  // A leg ends early only at a lookout that finds something, and it ends at the first that does.
  claim result.minutes == spell.minutes
    or (result.minutes % 10 == 0 and stops_at(chart, from, result, result.minutes))
  claim every minutes in 10..result.minutes by 10 { not stops_at(chart, from, result, minutes) }

  var before = from
  for minutes in lookout_minutes..spell.minutes by lookout_minutes {
    leg = Leg { heading, wind: spell.wind, minutes }
    here = from.plus(leg.ground_run())
    if chart.is_land(here) or chart.islands.any(island => comes_into_sight(island, before, here)) {
      return leg
    }

    before = here
  }

  Leg { heading, wind: spell.wind, minutes: spell.minutes }
}

// Says whether the bird is over land this far into a leg, or sees an island that it didn't see 10
// minutes before.
spec fn stops_at(chart: Chart, from: Miles, leg: Leg, minutes: Minutes) -> Bool {
  here = place_after(from, leg, minutes)
  before = if minutes <= 10 { from } else { place_after(from, leg, minutes - 10) }
  chart.is_land(here) or any island in chart.islands {
    plane.squared_distance(island.position, here)
      <= 15 * 15
      < plane.squared_distance(island.position, before)
  }
}

spec fn place_after(from: Miles, leg: Leg, minutes: Minutes) -> Miles {
  from.plus(Leg { ..leg, minutes }.ground_run())
}

// An island that's already in sight doesn't stop the bird again as it flies past.
fn comes_into_sight(island: Island, before: Miles, here: Miles) -> Bool {
  here.is_within(sight_miles, island.position)
    and not before.is_within(sight_miles, island.position)
}
