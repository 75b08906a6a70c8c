// A navigator who never slips, and who flies each ocean before a student is given it.
import ./bird { Bird }
import ./ocean { Ocean }
import ./plane { Bearing }
import ./steering

// A student could steer the same way, since it takes only the stated wind and an exact reckoning.
pub fn can_cross(sea: Ocean) -> Bool {
  var bird = Bird.new(copy sea)
  while not bird.has_landed() and not bird.ahead.is_empty() { bird.fly(best_heading(bird)) }
  bird.has_landed()
}

// On this heading, the bird moves straight toward the estuary.
pub fn best_heading(bird: Bird) -> Bearing {
  course = bird.sea.chart.estuary.minus(bird.position()).bearing() else panic("it has landed")
  steering.best_heading(course, bird.ahead[0].wind)
}
