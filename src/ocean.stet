// An invented ocean: its chart, and the winds that will blow over it. The same number always gives
// the same ocean.
import random { Rng }
import ./pilot
import ./plane { Bearing, Miles }

pub const airspeed_knots = 30

// A wind is always slower than the bird, so the bird can make way on any heading.
pub type WindKnots = Int where 0 <= it <= 18

// As in a forecast, a wind is named for where it blows from.
pub data Wind { from: Bearing, knots: WindKnots }

pub type Minutes = Int where 1 <= it <= 240

// A stretch of time in which the wind is steady.
pub data Spell { wind: Wind, minutes: Minutes }

pub data Island { name: Text, position: Miles }

// The mainland is a row of overlapping circles.
pub data Headland { center: Miles, radius: Int }

spec fn Headland.covers(self, position: Miles) -> Bool {
  plane.squared_distance(@center, position) <= @radius * @radius
}

// The part of an ocean that the student may see from the start.
pub data Chart { start: Miles, estuary: Miles, mainland: List<Headland>, islands: List<Island> }

pub data Ocean {
  number: u32,
  chart: Chart,
  // The bird's strength lasts exactly as long as these do.
  weather: List<Spell>,
}

pub fn Chart.is_land(self, position: Miles) -> Bool {
  claim result == any headland in @mainland { headland.covers(position) }

  @mainland.any(headland => position.is_within(headland.radius, headland.center))
}

pub spec fn Chart.has_island_within(self, miles: Int, position: Miles) -> Bool {
  any island in @islands {
    plane.squared_distance(island.position, position) <= miles * miles
  }
}

// Routes cross here, which keeps the positions along them positive and to three digits.
const middle = Miles { east: 400, north: 400 }

// Miles of strength beyond the worst case, for a student who wanders.
const spare_miles = 40

const island_names: List<Text> = [
  "Tern Rock",
  "Petrel Cay",
  "Noddy Atoll",
  "Skua Stack",
  "Prion Reef",
  "Gannet Isle",
  "Fulmar Key",
  "Curlew Bank",
]

// The straight line from the start to the estuary, along which everything is placed.
type Route { start: Miles, course: Bearing, miles: Int }

fn Route.at(self, along: Int, to_right: Int) -> Miles {
  claim if to_right == 0 {
    plane.leads_to(@start, plane.step(@course, u16(along)), result)
  }

  side = plane.turned(@course, if to_right < 0 { -90 } else { 90 })
  @start.plus(plane.step(@course, u16(along))).plus(plane.step(side, u16(to_right.abs())))
}

// The miles that the bird makes good in this weather if every wind is dead ahead.
spec fn miles_into_wind(weather: [Spell]) -> Int {
  weather.sum(spell => (30 - spell.wind.knots) * spell.minutes / 60)
}

pub fn invent(number: u32) -> Ocean {
  // Rounding takes a little of the bird's spare strength on each leg, and no proof limits how much.
  // So each ocean is flown before it's given out, which takes about 10 microseconds.
  claim pilot.can_cross(result)
  claim result == draw(number)

  sea = draw(number)
  if not pilot.can_cross(sea) { panic("ocean {number} can't be crossed") }
  sea
}

fn draw(number: u32) -> Ocean {
  claim result.number == number

  // The estuary is land, and the bird has the strength for 38 miles beyond it, however the winds
  // blow.
  claim result.chart.is_land(result.chart.estuary)
  spec reach = miles_into_wind(result.weather) - 38
  claim reach > 0
    and plane.squared_distance(result.chart.start, result.chart.estuary) <= reach * reach

  var rng = random.new(number)
  course = rng.below(360)
  miles = rng.between(480, 580)
  route = Route { start: middle.minus(plane.step(course, u16(miles / 2))), course, miles }
  chart = Chart {
    start: route.start,
    estuary: route.at(miles, 0),
    mainland: invent_mainland(edit rng, route),
    islands: invent_islands(edit rng, route),
  }

  weather = invent_weather(edit rng, miles + spare_miles)
  prove plane.squared_distance(chart.start, chart.estuary) <= (miles + 2) * (miles + 2) by {
    plane.steps_end_near(course, 0, u16(miles))
  }

  Ocean { number, chart, weather }
}

fn invent_mainland(edit rng: Rng, route: Route) -> List<Headland> {
  proved require 0 <= route.miles <= 1000
  claim result.size == 9 and result[4].covers(route.at(route.miles, 0))

  var mainland = List<Headland>()
  for place in -4..=4 {
    invariant mainland.size == place + 4
    invariant if place > 0 { mainland[4].covers(route.at(route.miles, 0)) }

    radius = rng.between(90, 130)

    // The middle headland reaches just past the estuary, so that rounding can't put that at sea.
    setback = if place == 0 { -3 } else { rng.between(-15, 35) }
    proof plane.steps_end_near(route.course, u16(route.miles), u16(route.miles + radius - 3))
    mainland.push(Headland {
      center: route.at(route.miles + setback + radius, 110 * place),
      radius,
    })
  }

  mainland
}

fn invent_islands(edit rng: Rng, route: Route) -> List<Island> {
  var islands = List<Island>()
  for index, name in rng.sample(island_names, 3) {
    along = route.miles * (index + 1) / 4 + rng.between(-25, 25)
    islands.push(Island { name, position: route.at(along, rng.between(-75, 75)) })
  }

  islands
}

// Makes enough weather to cover `miles` even if every wind is dead ahead. The numbers are round
// ones, since they'll be worked in someone's head.
fn invent_weather(edit rng: Rng, miles: Int) -> List<Spell> {
  claim miles_into_wind(result) >= miles

  var weather = List<Spell>(), from = 10 * rng.below(36), sure_miles = 0
  while sure_miles < miles {
    wind = Wind { from, knots: 2 * rng.between(3, 9) }
    minutes = 30 * rng.between(4, 8)
    weather.push(Spell { wind, minutes })
    sure_miles += (airspeed_knots - wind.knots) * minutes / 60
    from = plane.turned(from, i32(10 * rng.between(-7, 7)))
  }

  weather
}
