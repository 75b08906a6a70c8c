test "bearings run clockwise from north" {
  expect travel(0, 30, 120) == Miles { east: 0, north: 60 }
  expect travel(90, 30, 120) == Miles { east: 60, north: 0 }
  expect travel(180, 30, 120) == Miles { east: 0, north: -60 }
  expect travel(300, 30, 120) == Miles { east: -52, north: 30 }
}

test "half a mile rounds away from zero" {
  expect travel(30, 30, 10).east == 3 and travel(330, 30, 10).east == -3
}

test "a step is within half a mile of a calculator's" (bearing: Bearing, knots: u8, minutes: u8) {
  miles = F64(knots) * F64(minutes) / 60.0
  angle = F64(bearing).to_radians()
  made = travel(bearing, knots, minutes)
  expect F64(made.east).is_near(miles * angle.sin(), 0.501)
  expect F64(made.north).is_near(miles * angle.cos(), 0.501)
}

// The claims about a step take this table as given.
test "every sine in the table is right to six places" {
  for degrees in 0..360 {
    expect F64(sines[degrees]).is_near(1_000_000.0 * F64(degrees).to_radians().sin(), 0.5)
  }

  expect [sines[0], sines[1], sines[30], sines[45], sines[90], sines[240]]
    == [0, 17_452, 500_000, 707_107, 1_000_000, -866_025]
}

test "every bearing is read back from its step, and is undone by its opposite" {
  for bearing in 0..360 {
    expect step(bearing, 500).bearing() == bearing
    expect step(bearing, 75).plus(step(turned(bearing, 180), 75)) == nowhere
  }

  expect nowhere.bearing() is none
}

test "a length is rounded to the nearest mile" (east: i16, north: i16) {
  expect F64(Miles { east, north }.length()) == F64(east).hypot(F64(north)).round()
}

test "the edge of a circle is within it" {
  center = Miles { east: 10, north: 10 }
  expect Miles { east: 13, north: 14 }.is_within(5, center)
  expect not Miles { east: 14, north: 14 }.is_within(5, center)
}
