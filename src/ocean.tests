test "a number always gives the same ocean, and the next number another" (number: u32) {
  expect invent(number) == invent(number)
  expect invent(number).weather != invent(number +% 1).weather
}

test "the estuary is on the coast, and the start and the islands are at sea" (number: u32) {
  sea = invent(number).chart
  seaward = sea.start.minus(sea.estuary).bearing() else panic("the route has no length")
  expect sea.is_land(sea.estuary) and not sea.is_land(sea.estuary.plus(plane.step(seaward, 6)))
  expect not sea.is_land(sea.start)
  expect sea.islands.all(island => not sea.is_land(island.position))
}

test "the numbers are easy to work with" (number: u32) {
  sea = invent(number)
  for place in [sea.chart.start, sea.chart.estuary] {
    expect 0 < place.east < 1000 and 0 < place.north < 1000
  }

  for spell in sea.weather { expect spell.minutes % 30 == 0 and spell.wind.from % 10 == 0 }
}

test "no two islands share a name" (number: u32) {
  expect Set.of(invent(number).chart.islands.map(island => island.name)).size == 3
}
