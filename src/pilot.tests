import ./ocean { Spell, Wind }
import ./samples { strait }

test "an ocean can be crossed only if the weather lasts until the coast" {
  var sea = strait()
  expect can_cross(sea)

  // The coast is 201 miles away, which is 6 hours and 50 minutes of still air at the next lookout.
  for (minutes, is_enough) in [(170, true), (160, false)] {
    sea.weather = [
      Spell { wind: samples.calm, minutes: 240 },
      Spell { wind: samples.calm, minutes },
    ]
    expect can_cross(sea) == is_enough
  }
}

// Next to no number draws such weather, so sampling numbers would never try it. The shortest spells
// lose the most to rounding.
test "the strength that's proved is enough in the strongest wind, even dead ahead all the way" (
  number: u32,
) {
  var sea = ocean.invent(number)
  route = sea.chart.estuary.minus(sea.chart.start)
  course = route.bearing() else panic("the route has a length")
  for degrees in [0, -5, 5, -45, 45, -90, 90] {
    wind = Wind { from: plane.turned(course, i32(degrees)), knots: 18 }

    // Each spell is sure of 24 miles.
    sea.weather = List.filled((route.length() + 38).ceil_div(24), Spell { wind, minutes: 120 })
    expect can_cross(sea)
  }
}
