import ./keyboard { down, escape }
import ./player { Player, keys_to_landfall, keys_to_sighting, screen_after }
import ./samples { strait }

fn has_quit_after(keys: Str) -> Bool {
  var player = Player.new(strait())
  _ = player.press(keys)
  player.session.has_quit()
}

test "q asks first only if a flight would be lost" {
  expect has_quit_after("q") and has_quit_after(keys_to_landfall + "q")
  expect not has_quit_after("0\rq") and has_quit_after("0\rqy")
  expect screen_after("0\r12q3" + each("n", escape)) == screen_after("0\r12")
}

test "the question offers a debrief, and outside it d is an ordinary character" {
  var player = Player.on_ocean_12()
  expect player.press("115\r272, 449\r9q").contains("y quit  n fly on  d debrief")
  expect player.press(each("n", escape)).contains("Heading      9_")
  expect player.press("d").contains("Heading      9d_")
  expect player.press("?d?").contains("Heading      9d_")
  expect screen_after(keys_to_sighting + "d") == screen_after(keys_to_sighting)
  expect has_quit_after(keys_to_sighting + "qy")
}

test "no debrief is offered while the log is empty" {
  keys = each("0\rq", "0\r100\r160\ruq")
  screen = screen_after(keys)
  expect screen.contains("y quit  n fly on") and not screen.contains("debrief")
  expect screen_after(keys + "d") == screen
}

// Whole numbers are among the keys, so that a short run of them can reach the debrief.
const strokes = [
  "0\r", "180\r", "120\r", "9999\r", "-9999\r", "7", "-", ".", "\r", "\t", "\x7f", "\x1b", "\x1b[A",
  "\x1b[B", "k", "u", "r", "n", "q", "?", "b", ",", " ", "t", "s", "\x1b[C", "d", "qd",
]

type Choices = List<u8> where it.size <= 60

test "no keys break the screen, at any stage or size" (
  typed: u8,
  choices: Choices,
  size: (u8, u8),
) {
  var player = Player.new(strait(), (size.0 % 100, size.1 % 30))
  _ = player.press(keys_to_landfall[..typed % (keys_to_landfall.size + 1)])
  for choice in choices {
    _ = player.press(strokes[choice % strokes.size])
    app = player.app
    expect (app.input.form.focus is :heading)
      == (app.flight.stage() is not :reckoning(..) and not app.is_restating())
    if app.is_restating() { expect app.flight.can_restate() }
  }
}

test "no keys resume a flight that was stopped" (typed: u8, choices: Choices) {
  // No room for the chart keeps the test quick.
  first_leg = "0\r100\r160\r".size
  var player = Player.new(strait(), (41, 24))
  keys = keys_to_landfall[..first_leg + typed % (keys_to_landfall.size - first_leg)]
  expect player.press(keys + "qd").contains("Ended early")
  stopped = copy player.app.flight
  for choice in choices {
    key = strokes[choice % strokes.size]
    _ = player.press(key)
    if player.app.flight != stopped {
      expect key is "r" | "n" and player.app.flight.minutes_flown() == 0
      return
    }
  }
}

test "the wildest restatements can be charted, graded and studied" {
  leg = "b-9999\r-9999\r" + "0\r9999\r9999\r"
  keys = "0\r120\r160\r{leg}k{leg}{leg}"
  expect screen_after(keys).contains("all  400    0 ")
  expect screen_after(keys + "{down}\r").contains("28250 nm +19998 +19953")
}

test "the wildest estimates can be logged, charted and studied" {
  corners = "0\r9999\r9999\r" + "0\r-9999\r-9999\rk" + "0\r9999\r9999\r" + "0\r-9999\r-9999\r"
  expect screen_after(corners).contains("all  400    0 ")
  expect screen_after(corners + "{down}\r").contains("28313 nm -19998 -20043")
}
