import ./ocean { Spell, Wind }
import ./player { Player, keys_to_landfall, screen_after }
import ./samples { strait }

test "the chart has the start, the islands and the estuary" {
  screen = screen_after("0\r150\r130\r")
  for shown in [" S", "◆", "▲", "Tern Rock", "★", "░"] { expect screen.contains(shown) }
}

fn count_drafts(screen: Str) -> Int { screen.replace("are?", "").count("?") }

test "an estimate is drawn while it's being typed" {
  expect count_drafts(screen_after("0\r150\r130")) == count_drafts(screen_after("0\r150\r")) + 1
}

// The two birds meet different winds on the first leg, and the same ones after it. Once that leg is
// made to read the same in both logs, nothing may tell them apart.
test "over open sea, the screen is the same wherever the bird really is" (wind: Wind) {
  var other_sea = strait()
  other_sea.weather[0] = Spell { wind, minutes: 120 }
  var one = Player.new(strait()), other = Player.new(other_sea)
  _ = one.press("180\r100\r40\r")
  _ = other.press("180\r100\r40\r")
  logged = "{wind.from.zero_pad(3)}/{wind.knots.zero_pad(2)}"
  for keys in ["", "200\r", "60\r-70", "\r"] {
    expect one.press(keys).replace("270/10", logged) == other.press(keys)
  }
}

test "every stage can be drawn on a screen of any size" (columns: u8, rows: u8, typed: u8) {
  var player = Player.new(strait(), (columns, rows % 64))
  _ = player.press(keys_to_landfall[..typed % (keys_to_landfall.size + 1)])
}

test "the believed track breaks at a restatement, and goes on from it" {
  // The first leg runs along 100 N, and the second along 250 N, with nothing between them.
  rows = screen_after("0\r200\r100\r" + "b200\r250\r" + "180\r20\r250\r").lines()
  inked = rows.filter(row => row.char_list().any(cell => 0x2800 < Int(cell) <= 0x28ff))
  expect inked.size == 2 and inked[0].contains("◆") and inked[1].contains("S")
}

test "the grid's label that a wild estimate's mark would cut is left out" {
  var player = Player.on_ocean_12()
  rows = player.press("111\r-9999, -9999\r").lines()[2..22].map(line => line.split_text("│").list())
  cells = rows.map(row => copy row[row.size - 2]).join("\n")
  expect cells.contains("◆")
  expect cells.words().filter(word => word.contains("0"))
    == ["0N", "-5000N+", "-10000E", "-5000E", "0E"]
}
