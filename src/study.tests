import ./keyboard { down, escape, up }
import ./ocean { Spell }
import ./player { Player, badly_steered, keys_to_landfall, screen_after }
import ./reading { row_after, words_below, words_under_bars }
import ./samples { Slip }

test "a leg is worked through from where it was believed to begin" {
  screen = screen_after(keys_to_landfall + "\r")
  expect screen.contains("Leg 1 of 4") and screen.contains("left out the wind")
  expect screen.contains("You began at             100    100")
  expect screen.contains("Air run 000°    60 nm      0    +60")
  expect screen.contains("Drift   090°    20 nm    +20      0")
  expect screen.contains("Answer                   120    160")
  expect screen.contains("You typed                100    160")
  expect screen.contains("Miss            20 nm    -20      0")

  next = screen_after(keys_to_landfall + "\r" + down)
  expect next.contains("Answer                   100    205") and next.contains("Exactly right.")
}

test "each kind of slip is explained" {
  keys = "0\r80\r160\r" + "0\r125\r160\rk" + "0\r0\r0\r" + "0\r0\r0\r" + "\r"
  expect screen_after(keys).contains("reversed the wind")
  expect screen_after(keys + down).contains("The bird made good 000°, 45 nm.")
  expect screen_after(keys + down).contains("Your reckoning was 090°, 45 nm.")
}

test "the arrows stop at the first leg and the last" {
  expect screen_after(keys_to_landfall + "\r" + up).contains("Leg 1 of 4")
  expect screen_after(keys_to_landfall + down + "\r").contains("Leg 2 of 4")
  expect screen_after(keys_to_landfall + "\r" + down.repeat(9) + up).contains("Leg 3 of 4")
}

test "Enter or Esc goes back to the whole flight" {
  expect screen_after(keys_to_landfall + "\r" + each("\r", escape))
    == screen_after(keys_to_landfall)
}

test "the worked air run is half of the minutes, even on a diagonal" {
  screen = screen_after("135\r0\r0\r".repeat(3) + "\r")
  expect screen.contains("Heading 135° for 120 minutes")
  expect screen.contains("Air run 135°    60 nm    +42    -42")
}

test "on any leg, the worked lengths are speed times time, to the nearest mile" (
  heading: plane.Bearing,
  spell: Spell,
) {
  var sea = samples.strait()
  sea.chart.islands = []
  sea.weather = [spell]
  var player = Player.new(sea)
  screen = player.press("{heading}\r0\r0\r\r")
  for (row, knots) in [("Air run", 30), ("Drift", Int(spell.wind.knots))] {
    expect row_after(screen, row).words().get(1) == "{(F64(knots * spell.minutes) / 60.0).round()}"
  }
}

test "exact work on a short leg isn't told that it left out the wind" {
  var player = Player.new(ocean.invent(176))
  _ = player.press("133\r302\r512\r\r" + "115\r307\r510\r")
  player.finish()
  screen = player.press(down + "\r")
  expect screen.contains("Leg 2 of") and screen.contains("Miss             1 nm")
  expect screen.contains("Forgotten wind  ■■■■■■■■■■     1 nm")
  expect words_under_bars(screen) == "Within rounding."
}

test "on any leg, a miss of 1 nm is only within rounding, and no other miss is" (
  heading: plane.Bearing,
  spell: Spell,
  slip: (Slip, Slip),
) {
  var sea = samples.strait()
  sea.chart.islands = []
  sea.weather = [spell]
  var player = Player.new(sea)
  _ = player.press("{heading}\r")
  :reckoning(leg, _) = player.app.flight.stage() else panic("an estimate follows a heading")
  answer = player.app.flight.belief().plus(leg.ground_run())
  said = words_under_bars(player.press("{answer.east + slip.0}\r{answer.north + slip.1}\r\r"))
  match max(slip.0.abs(), slip.1.abs()) {
    0 => expect said == "Exactly right."
    1 => expect said == "Within rounding."
    else => expect said.starts_with("You seem to have")
      or said.starts_with("The bird made good")
      or said == "The wind changed your speed too."
  }
}

// Flies these keys on ocean 12, and studies a leg's steering once the flight has been finished.
fn studying_steering(keys: Str, leg: Size) -> Player {
  var player = Player.on_ocean_12(keys)
  player.finish()
  _ = player.press("s" + down.repeat(leg - 1) + "\r")
  player
}

// Returns all the words in the left panel, on one line.
fn Player.panel(edit self) -> Text { words_below(@press(""), "╭") }

fn steering_study(keys: Str, leg: Size) -> Text {
  var player = studying_steering(keys, leg)
  player.panel()
}

test "a leg's steering is worked through, and s shows the same leg's reckoning" {
  var player = studying_steering(badly_steered, 2)
  expect player.panel()
    == "Target Estuary Course 112° Wind from 330°, 12 knots "
      + "Crosswind 7 knots from the left Best heading 098° You flew 126° Off by 28° right "
      + "Wrong side: you turned away from the wind, and not into it."
  expect player.press("").lines()[23].trim_end().ends_with("s reckoning  ? help  q quit")

  screen = player.press("s")
  expect screen.contains("Leg 2 of 6") and screen.contains("You began at             275    457")
  expect player.press("s\r").contains("Steering on each leg")
}

test "while steering is studied, the help opens there, and r and n do nothing" {
  var player = Player.on_ocean_12("115\r272, 449\r" + "096\r415, 394\r" + "qd")
  studied = player.press("{down}\rs")
  expect studied.contains("Leg 2 of 2") and studied.contains("Best heading 096°")

  help = player.press("?")
  expect help.contains("How to steer") and not help.contains("This leg")
  expect player.press("q") == studied and not player.session.has_quit()
  expect player.press("r") == studied and player.press("n") == studied
}

test "each verdict has its sentence, after how far off the heading was" {
  expect steering_study("115\r", 1).contains("2 knots from the right Best heading 115°")
  expect steering_study("115\r", 1).contains("Off by 0° Good: ")
  expect steering_study("111\r", 1).contains("Off by 4° left No allowance: ")
  expect steering_study("295\r", 1).contains("Off by 180° right Wide: ")
  expect steering_study("111\r275 357\rb275 457\r081\r", 2).contains("Off by 17° left Wide: ")
}

test "a studied leg names its target, and says if its course was the route's" {
  expect steering_study("8t3\r", 1).starts_with("Target Noddy Atoll Course 084° Wind")
  expect steering_study("030\r700 280\r096\r", 2)
    .starts_with("Target Estuary Course 111° (the route's)")
}

test "a studied leg with no course has no best heading or verdict" {
  var player = studying_steering("111\r371 382\rtt100\r", 2)
  expect player.panel()
    == "Target Gannet Isle Course none Wind from 330°, 12 knots You flew 100° "
      + "Gannet Isle was right here, so this leg's steering isn't graded."
  expect not player.press("").contains("●") and player.press("").count("◆") == 2
}

test crosswind {
  0.4  => "0 knots"
  -0.6 => "1 knot from the left"
  17.5 => "18 knots from the right"
}

// Returns the column of the picture's first cell that has this symbol.
fn column_of(screen: Str, symbol: Char) -> Int {
  found = screen.lines()[2..].filter_map(row => row.char_list()[panels.left_width..].find(symbol))
  found.first() else panic("{symbol} isn't in the picture")
}

test "in the picture, the best heading leads along the course, and the wind carries another off it" {
  // The course is due north, and the wind is from the west.
  var sea = samples.strait()
  sea.chart.estuary.east = sea.chart.start.east
  var player = Player.new(sea)
  _ = player.press("0\r")
  player.finish()
  screen = player.press("s\r")
  expect column_of(screen, '●') == column_of(screen, 'S') < column_of(screen, '◆')
  expect screen.contains("⠂⠂⠂ course")
}

test "on any leg, the steering fits its panel, and is drawn on a screen of any size" (
  heading: plane.Bearing,
  spell: Spell,
  size: (u8, u8),
) {
  var sea = samples.strait()
  sea.chart.islands = []
  sea.weather = [spell]
  keys = "{heading}\r0\r0\rs\r"
  var player = Player.new(copy sea), resized = Player.new(sea, (size.0, size.1 % 64))
  screen = player.press(keys)
  expect screen.contains("You flew     {degrees(heading)}") and not screen.contains("…")
  expect screen.count("●") == 2
  _ = resized.press(keys)
}

test "the longest crosswind fits its row" {
  var sea = samples.strait()
  sea.weather = [Spell { wind: ocean.Wind { from: 66, knots: 11 }, minutes: 1 }]
  var player = Player.new(sea)
  expect player.press("0\r0\r0\rs\r").contains("10 knots from the right")
}
