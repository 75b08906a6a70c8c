import ./keyboard { escape, page_down, page_up }
import ./ocean { Spell }
import ./player { Player }
import ./reading { rows_below }
import ./samples

test "after Page Up, the log shows a new leg" {
  var player = Player.on_ocean_12()
  expect not player.press("020\r300, 500\r".repeat(7)).contains("│   1  020 ")
  expect player.press(page_up).contains("│   1  020 ")
  expect player.press("020\r301, 501\r").contains("│   8  020 ")
}

test "restating a leg again replaces its line, and leaves the log scrolled up" {
  var player = Player.on_ocean_12("020\r300, 500\r".repeat(7))
  _ = player.press("b1, 2\r")
  _ = player.press(page_up)
  screen = player.press("b3, 4\r")
  expect screen.contains("│   1  020 ") and screen.contains("Leg begins   3 E  4 N")

  end = player.press(page_down)
  [leg, restated] = log_rows(end).last_items(2) else panic("the log has two rows")
  expect leg.starts_with("7  020 ") and restated == "restated            3     4"
  expect end.count("restated") == 1
}

fn log_rows(screen: Str) -> List<Text> { rows_below(screen, "east north") }

// Each step is at most one change to the log, wherever the flight has got to.
const log_steps = [
  page_up,
  page_up,
  page_down,
  "0\r",
  "1 2\r",
  "\r",
  "k",
  "u",
  "b3 4\r",
  "b{escape}",
  "t",
  "??",
]

type LogSteps = List<u8> where it.size <= 12

// Heading north in short legs, the bird sights the island on its ninth, and can take a fix.
fn slow_strait() -> ocean.Ocean {
  var sea = samples.strait()
  sea.chart.islands[0].position = samples.at(100, 205)
  sea.weather = List.filled(40, Spell { wind: samples.calm, minutes: 20 })
  sea
}

test "the log shows its end whenever it gains or loses a line, and only then" (steps: LogSteps) {
  set_time_limit(120s)

  // The tall screen has room for the whole log.
  var short = Player.new(slow_strait()), tall = Player.new(slow_strait(), (80, 48))
  for _ in 0..each(8, 9) {
    short.app.flight.steer(0)
    short.app.flight.log_estimate(samples.at(1, 2))
  }

  tall.app = short.app
  var shown = log_rows(short.press(page_up)), whole = log_rows(tall.press(""))
  expect shown != whole.last_items(shown.size)
  for step in steps {
    keys = log_steps[step % log_steps.size]
    (now_shown, now_whole) = (log_rows(short.press(keys)), log_rows(tall.press(keys)))
    if now_whole.size != whole.size {
      expect now_shown == now_whole.last_items(shown.size)
    } else if now_whole == whole and keys != page_up and keys != page_down {
      expect now_shown == shown
    }

    (shown, whole) = (now_shown, now_whole)
  }
}

test "a restatement shows at the foot of a log that has filled its panel" {
  var player = Player.on_ocean_12("030\r700\r280\r".repeat(7))
  expect player.press("b1, 2\r").lines()[21].contains("restated            1     2")
}
