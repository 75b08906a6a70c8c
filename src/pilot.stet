// A navigator who never slips, and who flies each ocean before a student is given it.
import ./bird { Bird }
import ./ocean { Ocean, airspeed_knots }
import ./plane { Bearing }

// A student could steer the same way, since it takes only the stated wind and an exact reckoning.
pub fn can_cross(sea: Ocean) -> Bool {
  var bird = Bird.new(copy sea)
  while not bird.has_landed() and not bird.ahead.is_empty() { bird.fly(best_heading(bird)) }
  bird.has_landed()
}

// Solves the wind triangle, so that the bird moves straight toward the estuary.
pub fn best_heading(bird: Bird) -> Bearing {
  wind = bird.ahead[0].wind
  course = bird.sea.chart.estuary.minus(bird.position()).bearing() else panic("it has landed")
  crosswind = F64(wind.knots) * F64(wind.from - course).to_radians().sin()
  correction = (crosswind / F64(airspeed_knots)).asin().to_degrees().round()
  plane.turned(course, i32(correction.to_int() else panic("the wind is faster than the bird")))
}
