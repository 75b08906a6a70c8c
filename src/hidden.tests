// No screen gives away the true track before the flight is over.
import extra/tui
import ./flight { Flight }
import ./keyboard { escape }
import ./ocean { Spell, Wind }
import ./plane
import ./player { Player, keys_to_landfall, keys_to_sighting, screen_after }
import ./samples { strait }
import ./styles

// Returns every cell of the screen with its style, apart from those that state a wind. They're in
// the briefing, in one column of the log, and at the top of the help's page on steering.
fn Player.seen_after(edit self, keys: Str) -> List<List<tui.Run>> {
  var frame = @frame_after(keys)
  frame.put(15, 6, " ".repeat("from 000°, 00 knots".char_count()), styles.plain)
  for row in 16..22 { frame.put(11, row, " ".repeat("000/00".size), styles.plain) }
  if frame.text().lines()[2].cut_text("wind from ") is (before, some(_)) {
    frame.put(
      before.char_count(),
      2,
      " ".repeat("wind from 000°, 00 knots".char_count()),
      styles.plain,
    )
  }

  frame.runs()
}

// Says whether the rules let a student tell two flights apart by anything but their winds.
fn may_look_different(one: Flight, other: Flight) -> Bool {
  match (one.stage(), other.stage()) {
    (:steering(spell), :steering(other_spell)) => spell.minutes != other_spell.minutes
    (:reckoning(leg, lookout), :reckoning(other_leg, other_lookout)) =>
      leg.minutes != other_leg.minutes or lookout != other_lookout
    else => true
  }
}

// A heading is given as a turn from the direct course, so that many flights near an island or land.
// An estimate is the first bird's true position, with or without a slip.
type Turn { degrees: i8, slip: (i16, i16)?, aside: u8 }

// Presses the keys for both students, and expects the same screen. Returns false if the two may
// differ.
fn compare_after(keys: Str, edit one: Player, edit other: Player) -> Bool {
  (seen, other_seen) = (one.seen_after(keys), other.seen_after(keys))
  if may_look_different(one.app.flight, other.app.flight) { return false }
  expect seen == other_seen
  true
}

// Two birds cross one chart in different winds, so they're in different places and earn different
// grades, while their students press the same keys.
test "no cell of the screen depends on where the bird is, or on a wind that isn't stated" (
  number: u32,
  winds: [Wind; 3],
  turns: [Turn; 8],
) {
  set_time_limit(120s)
  sea = ocean.invent(number)
  var other_sea = copy sea
  for index in 0..sea.weather.size { other_sea.weather[index].wind = winds[index % 3] }
  course = sea.chart.estuary.minus(sea.chart.start).bearing() else panic("the route has a length")
  var one = Player.new(sea), other = Player.new(other_sea), truth = sea.chart.start
  for turn in turns {
    for keys in ["{plane.turned(course, turn.degrees / 4)}", "\r"] {
      if not compare_after(keys, edit one, edit other) { return }
    }

    :reckoning(leg, _) = one.app.flight.stage() else panic("an estimate follows a heading")
    truth = truth.plus(leg.ground_run())
    (east, north) = turn.slip else (0, 0)
    estimate = "{truth.east + east}\r{truth.north + north}"
    (open, close) = [
      ("?", "?"),
      ("q", "n"),
      ("u", "{estimate}\r"),
      ("\r", "\x7f"),
      ("b", "{truth.east}\r{truth.north}\r"),
      ("b{estimate}", escape),
      ("t", "t"),
      ("t?", "?"),
    ][turn.aside % 8]
    for keys in [estimate, "\r", open, close] {
      if not compare_after(keys, edit one, edit other) { return }
    }
  }
}

// These birds stay two miles apart, and sight the island and then the land at the same minutes.
test "nothing is given away in sight of an island or land, until the estimate is in" {
  var sea = strait(), other_sea = strait()
  (sea.weather[0].wind.knots, other_sea.weather[0].wind.knots) = (11, 12)
  var one = Player.new(sea), other = Player.new(other_sea), differences = List<Size>()
  keys = keys_to_sighting + "k" + "0\r100\r280\r" + "0\r100\r300\r"
  for index in 0..keys.size {
    key = keys[index..index + 1]
    if one.seen_after(key) != other.seen_after(key) { differences.push(index + 1) }
  }

  expect differences == [keys_to_sighting.size, keys.size]
}

// The two birds meet different winds on the first leg, and the same ones after it. Once that leg is
// made to read the same in both logs, nothing may tell them apart.
test "over open sea, the screen is the same wherever the bird really is" (wind: Wind) {
  var other_sea = strait()
  other_sea.weather[0] = Spell { wind, minutes: 120 }
  var one = Player.new(strait()), other = Player.new(other_sea)
  _ = one.press("180\r100\r40\r")
  _ = other.press("180\r100\r40\r")
  logged = "{wind.from.zero_pad(3)}/{wind.knots.zero_pad(2)}"
  for keys in ["", "200\r", "60\r-70", "\r"] {
    expect one.press(keys).replace("270/10", logged) == other.press(keys)
  }
}

test "nothing is graded on the screen before the last estimate" {
  for typed in 0..keys_to_landfall.size {
    screen = screen_after(keys_to_landfall[..typed])
    expect not screen.contains("●") and not screen.contains("Forgotten")
  }
}
