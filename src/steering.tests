// On the first leg of ocean 12, the course is 111° and the best heading is 115°.
fn on_first_leg(heading: Bearing) -> (Verdict, Int) {
  steering = grade(111, Wind { from: 270, knots: 6 }, heading)
  (steering.verdict, steering.off)
}

test on_first_leg {
  115 => (:good, 0)
  112 => (:good, -3)
  118 => (:good, 3)
  111 => (:no_allowance, -4)
  109 => (:no_allowance, -6)
  108 => (:wrong_side, -7)
  104 => (:wrong_side, -11)
  103 => (:wide, -12)
  119 => (:wide, 4)
  295 => (:wide, 180)
  296 => (:wide, -179)
}

test "a heading is graded across north" {
  wind = Wind { from: 90, knots: 10 }
  expect grade(350, wind, 6) == Steering { course: 350, best: 9, off: -3, verdict: :good }
  expect grade(1, wind, 359).verdict is :no_allowance and grade(1, wind, 342).verdict is :wrong_side
}

test "with no crosswind, a heading is good or else wide" {
  wind =
    each(Wind { from: 0, knots: 0 }, Wind { from: 40, knots: 18 }, Wind { from: 220, knots: 18 })
  for heading in 0..360 {
    expect grade(40, wind, heading).verdict == if 37 <= heading <= 43 { :good } else { :wide }
  }
}

// The knots at which the bird moves to the right of a course, with no arcsine.
fn sideways_knots(course: Int, wind: Wind, heading: F64) -> F64 {
  toward = F64(wind.from + 180 - course).to_radians()
  30.0 * (heading - F64(course)).to_radians().sin() + F64(wind.knots) * toward.sin()
}

test "in every wind, the heading that holds a course is within half a degree of the best" {
  (course, knots) = (each(0, 111, 359), each(0..=18))
  for from in 0..360 {
    wind = Wind { from, knots }
    best = F64(best_heading(course, wind))
    expect sideways_knots(course, wind, best - 0.5) < 0.0 < sideways_knots(course, wind, best + 0.5)
  }
}
