import ./grading { Charges }
import ./player { Player, screen_after }

const escape = "\x1b"
const down = "\x1b[B"

// The first leg truly ends at (275, 457), so this student is 10 miles out.
fn slipped_on_ocean_12() -> Player {
  var player = Player.new(ocean.invent(12))
  _ = player.press("111\r265, 457\r")
  player
}

fn Player.charges(self, leg: Size) -> Charges { @app.flight.grade(leg - 1).charges }

test "a slip that's mended by restating is charged once" {
  var player = slipped_on_ocean_12()
  opened = player.press("100\r41b")
  expect opened.contains("East         _") and not opened.contains("East         41")
  screen = player.press("275, 457\r")
  expect screen.contains("East         41_") and screen.contains("Leg begins   275 E  457 N")
  _ = player.press("7, 394\r")
  player.finish()
  debrief = player.press("")
  expect debrief.contains("  1  240    0     1      9     10")
  expect debrief.contains("  2  240    0     0      0      0")
  expect player.press(down + "\r").contains("You began at             275    457")
}

test "a jump that isn't restated is charged again" {
  var player = slipped_on_ocean_12()
  _ = player.press("100\r417, 394\r")
  expect player.charges(2) == Charges { direction: 2, distance: 8 }
}

test "the last restatement counts, and takes no time" {
  var player = slipped_on_ocean_12()
  screen = player.press("b300, 400\r" + "b275, 457\r")
  expect screen.contains("112°, 419 nm") and screen.contains("flown 4h00")
  expect screen.lines()[16].contains("1  111 270/06  240   265   457")
  expect screen.lines()[17].contains("restated          275   457")
    and screen.count("restated") == 1
  _ = player.press("100\r393, 436\r")
  expect player.charges(2) == Charges { wind: 48 }
}

test "a restatement can be refused, left, or taken back with the estimate" {
  var player = slipped_on_ocean_12()
  expect player.press("b27.5\r").contains("Type a whole number.")
  expect player.press(escape).contains("Leg begins   265 E  457 N")
  retyping = player.press("b300, 400\ru")
  expect retyping.contains("Leg 1") and retyping.contains("Leg begins   139 E  500 N")
  expect retyping.contains("Where do you reckon you are?")
  screen = player.press("275, 457\r")
  expect screen.contains("Leg 2") and screen.contains("Leg begins   275 E  457 N")
  expect not screen.contains("restated") and player.charges(1).total() == 0
}

test "b is an ordinary character on the first leg, and on one that begins at a fix" {
  var player = Player.new(ocean.invent(176))
  expect player.press("b").contains("Heading      b_")
  expect player.press("\x7f133\rb").contains("East         b_")
  expect player.press("\x7f292, 512\r").contains("It's Fulmar Key!")
  screen = player.press("\rb")
  expect screen.contains("Leg 2") and screen.contains("Heading      b_")
  expect not screen.contains("restate")
  expect player.press("\x7f115\rb").contains("East         b_")
}

test "a leg can be restated after a fix was left" {
  var player = Player.new(ocean.invent(176))
  screen = player.press("133\r292, 512\rk" + "b302, 512\r" + "135\r307, 508\r")
  expect screen.contains("It's Fulmar Key!") and screen.contains("Out by       0 nm")
  expect player.charges(1) == Charges { direction: 3, distance: 7 }
  expect player.charges(2).total() == 0
}

test "the line of keys offers b, and still fits" {
  keys = screen_after("0\r100\r160\r" + each("", "0\r")).lines()[23]
  expect keys.contains("b restate leg start") and keys.trim_end().ends_with("q quit")
}

test "b and u are ordinary characters in a restatement, and the help leaves it open" {
  var player = slipped_on_ocean_12()
  screen = player.press("b1bu")
  expect screen.contains("East         1bu_")
  _ = player.press("?")
  expect player.press(escape) == screen
}
