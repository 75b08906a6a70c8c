import ./player { Player, keys_to_landfall, keys_to_sighting, screen_after }
import ./plane
import ./reading { hint, row_after }

test "a leg begins with its wind, its minutes and where it's believed to begin" {
  screen = screen_after("")
  expect screen.contains("Wind         from 270°, 10 knots")
  expect screen.contains("Time         120 minutes") and screen.contains("Airspeed     30 knots")
  expect screen.contains("Leg begins   100 E  100 N") and screen.contains("006°, 201 nm")
}

test "a heading and an estimate go in the log" {
  expect screen_after("45\r1").contains("Heading      045°")
  screen = screen_after("45\r162{each("\r", "\t", " ", ", ")}-1429\x7f\r")
  expect screen.contains("1  045 270/10  120   162  -142") and screen.contains("Leg 2")
  expect screen.contains("flown 2h00, strength for 7h00")
}

test "an island is named only after the estimate" {
  screen = screen_after("0\r100\r160\r0\r")
  expect screen.contains("An island, after 90 minutes!") and not screen.contains("205")
  expect screen_after(keys_to_sighting).contains("It's Tern Rock!")
  expect screen_after(keys_to_sighting).contains("It bears     037°, 15 nm")
  expect screen_after(keys_to_sighting).contains("So you're at 120 E  205 N")
}

test "a fix can be taken or left" {
  taken = screen_after(keys_to_sighting + "\r")
  expect taken.contains("Leg begins   120 E  205 N")
  expect taken.contains("fix from island   120   205")
  expect screen_after(keys_to_sighting + "k").contains("Leg begins   100 E  205 N")
}

test "a mistyped estimate can be typed again, until the next heading is flown" {
  expect screen_after("0\r1200\r160\ru") == screen_after("0\r")
  expect screen_after("0\r1200\r160\r45u120\r160\r") == screen_after("0\r120\r160\r")
  expect screen_after("0\r1200\r160\r0\ru\x7f") == screen_after("0\r1200\r160\r0\r")
  expect screen_after("u\x7f") == screen_after("")
}

test "an estimate stands once the truth has been shown" {
  keys = each(keys_to_sighting, keys_to_sighting + "k", keys_to_sighting + "\r", keys_to_landfall)
  expect screen_after(keys + "u\x7f") == screen_after(keys)
}

test "a student who reckons that they're ashore is told to press on" {
  expect screen_after("0\r120\r310\r").contains("Try the route's course, 006°.")
  expect screen_after("0\r120\r290\r").contains("Steer for the estuary")
}

test "a student who has flown past the end of the coast isn't told where it lies" {
  var player = Player.on_ocean_12()
  hints = List.filled_by(7, _ => hint(player.press("030\r700\r280\r")))
  expect player.press("").contains("Leg 8")
  expect hints[each(0, 6)] == "No land yet, whatever you reckon. Try the route's course, 111°."
  expect player.press("").lines()[11].starts_with("│ No land yet")
}

test "wherever the bird is, a reckoning that's ashore gets only the route's course" (
  number: u32,
  headings: [plane.Bearing; 4],
  choice: u8,
) {
  sea = ocean.invent(number)
  ashore = sea.chart.mainland[choice % sea.chart.mainland.size].center
  var player = Player.new(sea)

  // On the first leg, the estuary's bearing is the route's course.
  first = player.press("")
  course = row_after(first, "from there ").cut(',').0
  for heading in headings {
    _ = player.press("{heading}\r{ashore.east}\r{ashore.north}\r")
    if player.app.flight.stage() is :over(_) { return }
    screen = player.press(if player.app.flight.stage() is :sighting(..) { "k" } else { "" })
    expect hint(screen) == "No land yet, whatever you reckon. Try the route's course, {course}."
  }
}
