import ./keyboard { escape, page_down, page_up }
import ./player { Player, keys_to_landfall, keys_to_sighting, screen_after }
import ./plane
import ./reading { row_after, rows_below, words_below }
import ./samples
import ./steering { Steering }

test "a leg begins with its wind, its minutes and where it's believed to begin" {
  screen = screen_after("")
  expect screen.contains("Wind         from 270°, 10 knots")
  expect screen.contains("Time         120 minutes") and screen.contains("Airspeed     30 knots")
  expect screen.contains("Leg begins   100 E  100 N") and screen.contains("006°, 201 nm")
}

test "a heading and an estimate go in the log" {
  expect screen_after("45\r1").contains("Heading      045°")
  screen = screen_after("45\r162{each("\r", "\t", " ", ", ")}-1429\x7f\r")
  expect screen.contains("1  045 270/10  120   162  -142") and screen.contains("Leg 2")
  expect screen.contains("flown 2h00, strength for 7h00")
}

test "an island is named only after the estimate" {
  screen = screen_after("0\r100\r160\r0\r")
  expect screen.contains("An island, after 90 minutes!") and not screen.contains("205")
  expect screen_after(keys_to_sighting).contains("It's Tern Rock!")
  expect screen_after(keys_to_sighting).contains("It bears     037°, 15 nm")
  expect screen_after(keys_to_sighting).contains("So you're at 120 E  205 N")
}

test "a fix can be taken or left" {
  taken = screen_after(keys_to_sighting + "\r")
  expect taken.contains("Leg begins   120 E  205 N")
  expect taken.contains("fix from island   120   205")
  expect screen_after(keys_to_sighting + "k").contains("Leg begins   100 E  205 N")
}

test "a mistyped estimate can be typed again, until the next heading is flown" {
  expect screen_after("0\r1200\r160\ru") == screen_after("0\r")
  expect screen_after("0\r1200\r160\r45u120\r160\r") == screen_after("0\r120\r160\r")
  expect screen_after("0\r1200\r160\r0\ru\x7f") == screen_after("0\r1200\r160\r0\r")
  expect screen_after("u\x7f") == screen_after("")
}

test "an estimate stands once the truth has been shown" {
  keys = each(keys_to_sighting, keys_to_sighting + "k", keys_to_sighting + "\r", keys_to_landfall)
  expect screen_after(keys + "u\x7f") == screen_after(keys)
}

test "a student who reckons that they're ashore is told to press on" {
  expect screen_after("0\r120\r310\r").contains("Try the route's course, 006°.")
  expect screen_after("0\r120\r290\r").contains("Steer for the estuary")
}

fn hint(screen: Str) -> Text { words_below(screen, "│ Heading ") }

test "a student who has flown past the end of the coast isn't told where it lies" {
  var player = Player.on_ocean_12()
  hints = List.filled_by(7, _ => hint(player.press("030\r700\r280\r")))
  expect player.press("").contains("Leg 8")
  expect hints[each(0, 6)] == "No land yet, whatever you reckon. Try the route's course, 111°."
  expect player.press("").lines()[11].starts_with("│ No land yet")
}

test "wherever the bird is, a reckoning that's ashore gets only the route's course" (
  number: u32,
  headings: [plane.Bearing; 4],
  choice: u8,
) {
  sea = ocean.invent(number)
  ashore = sea.chart.mainland[choice % sea.chart.mainland.size].center
  var player = Player.new(sea)

  // On the first leg, the estuary's bearing is the route's course.
  first = player.press("")
  course = row_after(first, "from there ").cut(',').0
  for heading in headings {
    _ = player.press("{heading}\r{ashore.east}\r{ashore.north}\r")
    if player.app.flight.stage() is :over(_) { return }
    screen = player.press(if player.app.flight.stage() is :sighting(..) { "k" } else { "" })
    expect hint(screen) == "No land yet, whatever you reckon. Try the route's course, {course}."
  }
}

test "t steps through the targets, and keeps what was typed" {
  var player = Player.on_ocean_12()
  first = player.press("8")
  noddy = player.press("t")
  expect noddy.contains("Noddy Atoll  295 E  517 N") and noddy.contains("084°, 157 nm")
  expect noddy.contains("Heading      8_") and not noddy.contains("663 E")
  gannet = player.press("t")
  expect gannet.contains("Gannet Isle  371 E  382 N") and gannet.contains("117°, 260 nm")
  expect hint(gannet) == "Steer for Gannet Isle, and allow for the wind."
  expect player.press("t").contains("│ Fulmar Key   ")
  expect player.press("t") == first and player.press("t") == noddy
}

test "a target lasts until its leg is logged, and t is then an ordinary character" {
  var player = Player.on_ocean_12()
  screen = player.press("8t3\rt")
  expect screen.contains("East         t_") and screen.contains("Noddy Atoll  295 E  517 N")
  expect player.press("\x7f282, 515\r").contains("It's Noddy Atoll!")
  expect player.press("t\r").contains("Estuary      663 E  299 N")
  expect player.app.flight.steering(0) == Steering { course: 84, best: 83, off: 0, verdict: :good }
}

test "a target lasts through a restatement, where t is an ordinary character" {
  var player = Player.on_ocean_12()
  screen = player.press("111\r275, 457\r" + "ttbt")
  expect screen.contains("East         t_") and screen.contains("Gannet Isle  371 E  382 N")
  expect player.press("\x7f371, 482\r").contains("from there 180°, 100 nm")
}

test "u brings back the last leg's target, and the next leg begins with the estuary again" {
  expect screen_after("t0\r100\r160\ru") == screen_after("t0\r")
  expect screen_after("0\r100\r160\rtu") == screen_after("0\r")
  expect screen_after("0\r100\r160\rtu100\r160\r") == screen_after("0\r100\r160\r")
}

test "a student who reckons that they're ashore can still steer for an island" {
  screen = screen_after("0\r129\r317\rt")
  expect hint(screen) == "Steer for Tern Rock, and allow for the wind."
  expect screen.contains("180°, 100 nm")
}

test "the line of keys offers t only with a heading, and still fits" {
  expect screen_after("0\r100\r160\r").lines()[23].trim_end()
    == "enter fly  t target  u retype estimate  b restate leg start  ? help  q quit"
  expect not screen_after("0\r100\r160\r" + each("0\r", "b")).contains("t target")
}

test "after Page Up, the log shows a new leg" {
  var player = Player.on_ocean_12()
  expect not player.press("020\r300, 500\r".repeat(7)).contains("│   1  020 ")
  expect player.press(page_up).contains("│   1  020 ")
  expect player.press("020\r301, 501\r").contains("│   8  020 ")
}

fn log_rows(screen: Str) -> List<Text> { rows_below(screen, "east north") }

// Each step is at most one change to the log, wherever the flight has got to.
const log_steps = [
  page_up,
  page_up,
  page_down,
  "0\r",
  "1 2\r",
  "\r",
  "k",
  "u",
  "b3 4\r",
  "b{escape}",
  "t",
  "??",
]

type LogSteps = List<u8> where it.size <= 12

// Heading north in short legs, the bird sights the island on its ninth, and can take a fix.
fn slow_strait() -> ocean.Ocean {
  var sea = samples.strait()
  sea.chart.islands[0].position = samples.at(100, 205)
  sea.weather = List.filled(40, Spell { wind: samples.calm, minutes: 20 })
  sea
}

test "the log shows its end whenever it gains or loses a line, and only then" (steps: LogSteps) {
  set_time_limit(120s)

  // The tall screen has room for the whole log.
  var short = Player.new(slow_strait()), tall = Player.new(slow_strait(), (80, 48))
  for _ in 0..each(8, 9) {
    short.app.flight.steer(0)
    short.app.flight.log_estimate(samples.at(1, 2))
  }

  tall.app = short.app
  var shown = log_rows(short.press(page_up)), whole = log_rows(tall.press(""))
  expect shown != whole.last_items(shown.size)
  for step in steps {
    keys = log_steps[step % log_steps.size]
    (now_shown, now_whole) = (log_rows(short.press(keys)), log_rows(tall.press(keys)))
    if now_whole.size != whole.size {
      expect now_shown == now_whole.last_items(shown.size)
    } else if now_whole == whole and keys != page_up and keys != page_down {
      expect now_shown == shown
    }

    (shown, whole) = (now_shown, now_whole)
  }
}
