// Grades a heading. A course and a wind are all that come in, so where the bird really was, and how
// well the student reckoned, play no part.
import ./ocean { Wind, airspeed_knots }
import ./plane { Bearing, Turn }

pub const tolerance_degrees = 3

pub table Verdict | title: Str {
  good            | "good"
  no_allowance    | "no allowance"
  wrong_side      | "wrong side"
  wide            | "wide"
}

pub data Steering {
  course: Bearing,
  best: Bearing,
  // The turn from the best heading to the one that was flown.
  off: Turn,
  verdict: Verdict,
}

// Returns the knots of wind across a course, which are above zero if it's from the right.
pub fn crosswind(course: Bearing, wind: Wind) -> F64 {
  F64(wind.knots) * F64(wind.from - course).to_radians().sin()
}

// Solves the wind triangle, so that the bird moves along the course.
pub fn best_heading(course: Bearing, wind: Wind) -> Bearing {
  allowance = (crosswind(course, wind) / F64(airspeed_knots)).asin().to_degrees().round()
  plane.turned(course, i32(allowance.to_int() else panic("the wind is slower than the bird")))
}

pub fn grade(course: Bearing, wind: Wind, heading: Bearing) -> Steering {
  claim result.course == course and result.best == best_heading(course, wind)
  claim (result.best + result.off).floor_mod(360) == heading
  claim result.verdict == verdict(course, result.best, heading)

  best = best_heading(course, wind)
  Steering { course, best, off: plane.turn(best, heading), verdict: verdict(course, best, heading) }
}

spec fn degrees_apart(one: Int, other: Int) -> Int {
  min((one - other).floor_mod(360), (other - one).floor_mod(360))
}

fn verdict(course: Bearing, best: Bearing, heading: Bearing) -> Verdict {
  spec to_best = degrees_apart(heading, best)
  spec to_course = degrees_apart(heading, course)
  spec to_mirror = degrees_apart(heading, 2 * course - best)
  claim match result {
    :good => to_best <= 3
    :no_allowance => to_best > 3 and to_course <= 3 and to_course <= to_mirror
    :wrong_side => to_best > 3 and to_mirror <= 3 and to_mirror < to_course
    :wide => to_best > 3 and to_course > 3 and to_mirror > 3
  }

  // Nobody who turned the right way, or didn't turn at all, is told that they turned the wrong way.
  spec needed = plane.turn(course, best)
  spec made = plane.turn(course, heading)
  claim if result is :wrong_side { needed < 0 < made or made < 0 < needed }

  // Nobody is told off for making no allowance where none was needed.
  claim if result is :no_allowance { needed != 0 }

  if plane.turn(best, heading).abs() <= tolerance_degrees { return :good }

  mirror_image = plane.turned(course, i32(plane.turn(best, course)))
  from_course = plane.turn(course, heading).abs()
  from_mirror_image = plane.turn(mirror_image, heading).abs()
  if min(from_course, from_mirror_image) > tolerance_degrees { return :wide }
  if from_course <= from_mirror_image { :no_allowance } else { :wrong_side }
}
