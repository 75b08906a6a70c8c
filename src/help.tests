import ./bird { Leg }
import ./grading
import ./keyboard { escape, left_arrow, right_arrow }
import ./plane { Miles }
import ./player { Player, keys_to_landfall, keys_to_sighting, on_ocean_12, screen_after }
import ./samples { at }

// Returns the table's rows as a student reads them, each with its wind speed first.
fn shown_table(screen: Str) -> List<List<Int>> {
  rows = screen.split_text("│").filter(row => row.words().get(1) == "knots")
  rows.map(row => row.words().filter_map(word => word.to_int()))
}

test "the page on steering fits, with the leg's course and wind" {
  screen = on_ocean_12("?")
  expect screen.contains("This leg: course 111°, wind from 270°, 6 knots")
  expect screen.contains("Angle       0°   10°   20°   30°   40°   50°   60°   70°   80°   90°")
  expect shown_table(screen).map(row => row[0]) == [6, 8, 10, 12, 14, 16, 18]
  expect shown_table(screen)[3] == [12, 0, 4, 8, 12, 15, 18, 20, 22, 23, 24]
  expect screen.contains("from behind") and screen.contains("head 043° again.")
}

test "Left and Right each turn the page" {
  key = each(left_arrow, right_arrow)
  expect on_ocean_12("?{key}").contains("How to reckon")
  expect on_ocean_12("?{key}{key}") == on_ocean_12("?")
  expect on_ocean_12("8?t{key}{escape}") == on_ocean_12("8")
}

test "the help opens at steering only while a heading is asked for, or steering is reviewed" {
  for keys in ["", keys_to_landfall + "s", keys_to_landfall + "\rs"] {
    expect screen_after("{keys}?").contains("How to steer")
  }

  for keys in ["0\r", "0\r1 2\rb", keys_to_sighting, keys_to_landfall, keys_to_landfall + "\r"] {
    expect screen_after("{keys}?").contains("How to reckon")
  }
}

test "the course that's repeated is the one that the leg is graded on" {
  expect on_ocean_12("t?").contains("course 084°, wind")
  expect on_ocean_12("030\r700 280\r?")
    .contains("course 111° (the route's), wind from 330°, 12 knots")
  expect on_ocean_12("111\r371 382\rtt?").contains("course none, wind")
  expect on_ocean_12("111\r275 357\r081\rb275 457\r?{left_arrow}")
    .contains("course 099°, wind from 330°")
}

test "the help in a restatement repeats the leg, and leaves the heading and the target alone" {
  var player = Player.on_ocean_12("115\r272, 449\r" + "t9b1")
  expect player.press("?").contains("How to reckon")
  expect player.press(right_arrow).contains("This leg: course 019°, wind from 330°, 12 knots")
  expect player.press(escape).contains("East         1_")

  screen = player.press(escape)
  expect screen.contains("Heading      9_") and screen.contains("Noddy Atoll  295 E  517 N")
  expect screen.contains("Leg begins   272 E  449 N")
}

test "no leg is repeated at a sighting, or after the flight" {
  screen = screen_after(each(keys_to_sighting, keys_to_landfall) + "?{left_arrow}")
  expect screen.contains("How to steer") and not screen.contains("This leg")
}

test "the example on steering is right" {
  expect steering.best_heading(60, Wind { from: each(0, 300), knots: 10 }) == 43
}

test "a student who takes the nearest column is always good, whichever way a tie goes" {
  (course, half) = (each(0, 111, 359), each(4, 5))
  rows = shown_table(on_ocean_12("?"))
  expect rows.size == 7
  for row in rows {
    for from in 0..360 {
      clockwise = (from - course).floor_mod(360)
      angle = min(clockwise, 360 - clockwise)
      turn = row[1 + ((if angle > 90 { 180 - angle } else { angle }) + half) / 10]
      heading = (if clockwise < 180 { course + turn } else { course - turn }).floor_mod(360)
      expect steering.grade(course, Wind { from, knots: row[0] }, heading).verdict is :good
    }
  }
}

test "the help fits on the screen, and leaves what was typed alone" {
  screen = screen_after("?{right_arrow}")
  expect screen.contains("Type a heading") and screen.contains("you reach 152 E 110 N")
  expect screen.contains("Press b to restate") and screen.contains("Earlier charges stand.")
  expect screen.contains("Bearing  180  195  210") and screen.contains("  east     0  -26  -50")
  expect screen_after("12?3" + each("\r", "?", "q", escape)) == screen_after("12")
}

test "the examples on reckoning are right" {
  leg = Leg { heading: 60, wind: Wind { from: 0, knots: 10 }, minutes: 120 }
  expect leg.air_run() == at(52, 30) and leg.drift() == at(0, -20)
  expect plane.step(35, 100) == at(57, 82)
}

test "the page on reckoning fits, and says to work between the columns and how to round" {
  screen = on_ocean_12("115\r?")
  expect screen.contains("Type a heading") and screen.contains("Earlier charges stand.")
  expect screen.contains("Work between the columns") and screen.contains("use 57 east, 82 north")
  expect screen.contains("Round the air run and the drift to")
  expect screen.contains("whole miles separately, and then add both")

  // The page leaves room for the title bar and its own keys.
  expect screen.lines()[0].contains("ocean 12") and screen.lines()[23].contains("escape close")
}

// Returns the reckoning table's miles east or north as a student reads them, from 000 on round.
fn shown_parts(screen: Str, name: Str) -> List<Int> {
  rows = screen.split_text("│").filter(row => row.words().first() == name)
  rows.flat_map(row => row.words().filter_map(word => word.to_int()))
}

test "a student who works between the columns is within a mile in 100, on every bearing" {
  screen = on_ocean_12("115\r?")
  expect screen.contains("between the columns")

  (name, turn) = each(("east", 0), ("north", 90))
  parts = shown_parts(screen, name)
  expect parts.size == 24
  for bearing in 0..360 {
    (before, after) = (parts[bearing / 15], parts[(bearing / 15 + 1) % 24])
    between = F64(before) + F64((after - before) * (bearing % 15)) / 15.0
    expect between.is_near(100.0 * F64(bearing + turn).to_radians().sin(), 1.0)
  }
}

// A calculator shows ten places, so sin 30° is exactly a half.
fn whole_miles(miles: F64) -> Int {
  ((miles * 1e10).round() / 1e10).round().to_int() else panic("a run is finite")
}

fn calculated_step(bearing: Int, knots: Int, minutes: Int) -> Miles {
  (miles, angle) = (F64(knots * minutes) / 60.0, F64(bearing).to_radians())
  Miles { east: whole_miles(miles * angle.sin()), north: whole_miles(miles * angle.cos()) }
}

test "a student with a calculator who rounds as the page says loses no mile, in any ocean's wind" {
  expect on_ocean_12("115\r?").contains("whole miles separately")

  // The two steps are rounded separately, so one bearing can serve for both.
  for minutes in 10..=240 by 10 {
    for knots in 6..=18 by 2 {
      for bearing in 0..360 {
        leg = Leg { heading: bearing, wind: Wind { from: bearing, knots }, minutes }
        drift = calculated_step(bearing + 180, knots, minutes)
        estimate = calculated_step(bearing, 30, minutes).plus(drift)
        expect grading.grade(leg, plane.nowhere, estimate).charges.total() == 0
      }
    }
  }
}
