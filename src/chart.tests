import ./player { Player, keys_to_landfall, screen_after }
import ./samples { strait }

test "the chart has the start, the islands and the estuary" {
  screen = screen_after("0\r150\r130\r")
  for shown in [" S", "◆", "▲", "Tern Rock", "★", "░"] { expect screen.contains(shown) }
}

fn count_drafts(screen: Str) -> Int { screen.replace("are?", "").count("?") }

test "an estimate is drawn while it's being typed" {
  expect count_drafts(screen_after("0\r150\r130")) == count_drafts(screen_after("0\r150\r")) + 1
}

test "every stage can be drawn on a screen of any size" (columns: u8, rows: u8, typed: u8) {
  var player = Player.new(strait(), (columns, rows % 64))
  _ = player.press(keys_to_landfall[..typed % (keys_to_landfall.size + 1)])
}

test "the believed track breaks at a restatement, and goes on from it" {
  // The first leg runs along 100 N, and the second along 250 N, with nothing between them.
  rows = screen_after("0\r200\r100\r" + "b200\r250\r" + "180\r20\r250\r").lines()
  inked = rows.filter(row => row.char_list().any(cell => 0x2800 < Int(cell) <= 0x28ff))
  expect inked.size == 2 and inked[0].contains("◆") and inked[1].contains("S")
}

test "the grid's label that a wild estimate's mark would cut is left out" {
  var player = Player.on_ocean_12()
  rows = player.press("111\r-9999, -9999\r").lines()[2..22].map(line => line.split_text("│").list())
  cells = rows.map(row => copy row[row.size - 2]).join("\n")
  expect cells.contains("◆")
  expect cells.words().filter(word => word.contains("0"))
    == ["0N", "-5000N+", "-10000E", "-5000E", "0E"]
}
