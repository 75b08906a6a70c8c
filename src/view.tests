import ./bird { Leg }
import ./ocean { Wind }
import ./player { Player, keys_to_landfall, screen_after }
import ./samples { at, strait }

fn has_quit_after(keys: Str) -> Bool {
  var player = Player.new(strait())
  _ = player.press(keys)
  player.session.has_quit()
}

test "q asks first only if a flight would be lost" {
  expect has_quit_after("q") and has_quit_after(keys_to_landfall + "q")
  expect not has_quit_after("0\rq") and has_quit_after("0\rqy")
  expect screen_after("0\r12q3" + each("n", "\x1b")) == screen_after("0\r12")
}

test "the help fits on the screen, and leaves what was typed alone" {
  screen = screen_after("?")
  expect screen.contains("Type a heading") and screen.contains("you reach 152 E 110 N")
  expect screen.contains("Bearing  180  195  210") and screen.contains("  east     0  -26  -50")
  expect screen_after("12?3" + each("\r", "?", "q", "\x1b")) == screen_after("12")
}

test "the help's example is right" {
  leg = Leg { heading: 60, wind: Wind { from: 0, knots: 10 }, minutes: 120 }
  expect leg.air_run() == at(52, 30) and leg.drift() == at(0, -20)
}

// Whole numbers are among the keys, so that a short run of them can reach the debrief.
const strokes = [
  "0\r", "180\r", "120\r", "9999\r", "-9999\r", "7", "-", ".", "\r", "\t", "\x7f", "\x1b", "\x1b[A",
  "\x1b[B", "k", "u", "r", "n", "q", "?",
]

type Choices = List<u8> where it.size <= 60

test "no keys break the screen, at any stage or size" (
  typed: u8,
  choices: Choices,
  size: (u8, u8),
) {
  var player = Player.new(strait(), (size.0 % 100, size.1 % 30))
  _ = player.press(keys_to_landfall[..typed % (keys_to_landfall.size + 1)])
  for choice in choices {
    _ = player.press(strokes[choice % strokes.size])
    expect (player.app.form.focus is :heading) == (player.app.flight.stage() is not :reckoning(..))
  }
}

// Returns the number that follows `label` on the screen, after skipping that many others.
fn number_after(screen: Str, label: Str, skip: Int = 0) -> F64 {
  (_, some(rest)) = screen.cut_text(label) else panic("{label} isn't on the screen")
  rest.replace("°,", " ").words().filter_map(word => word.to_float())[skip]
}

// Works the leg as a student with a calculator would, from nothing but the screen.
fn calculated_estimate(screen: Str, heading: F64) -> Text {
  hours = number_after(screen, "Time") / 60.0
  air = number_after(screen, "Airspeed") * hours
  drift = number_after(screen, "Wind", skip: 1) * hours
  (toward, from) = (heading.to_radians(), number_after(screen, "Wind").to_radians())
  east = number_after(screen, "Leg begins") + air * toward.sin() - drift * from.sin()
  north = number_after(screen, "Leg begins", skip: 1) + air * toward.cos() - drift * from.cos()
  "{east.round()}\r{north.round()}\r"
}

test "a student with a calculator is never more than a mile out on a leg, or told off" {
  var player = Player.new(ocean.invent(u32(each(0..100))))
  var screen = player.press("")
  heading = number_after(screen, "from there")
  while not screen.contains("study the leg") {
    screen = player.press(calculated_estimate(player.press("{heading}\r"), heading))
    if screen.contains("take the fix") { screen = player.press("\r") }
  }

  flight = player.app.flight
  for index in 0..flight.log.size { expect flight.grade(index).charges.total() <= 1 }
  expect screen.contains("Within rounding on every leg.") or screen.contains("Flawless")
  expect not screen.contains("Next time")
}

test "the wildest estimates can be logged, charted and studied" {
  corners = "0\r9999\r9999\r" + "0\r-9999\r-9999\rk" + "0\r9999\r9999\r" + "0\r-9999\r-9999\r"
  expect screen_after(corners).contains("all  400    0 ")
  expect screen_after(corners + "\x1b[B\r").contains("28313 nm -19998 -20043")
}
