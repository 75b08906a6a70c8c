import ./player { keys_to_landfall, screen_after }

test "at landfall both tracks are shown, with the error divided" {
  screen = screen_after(keys_to_landfall)
  expect screen.contains("Landfall") and screen.contains("Ashore 0 nm from the estuary")
  expect screen.contains("● true") and screen.contains("◆ believed")
  expect screen.contains("Forgotten wind  ■■■■■■■■■■    20 nm")
  expect screen.contains("Wrong direction ··········     0 nm")
  expect screen.contains("add the drift")
}

test "the table's rows add up to its last" {
  screen = screen_after("0\r100\r160\r" + "0\r145\r160\rk" + "0\r145\r245\r" + "0\r145\r265\r")
  expect screen.contains("  1  120   20     0      0     20")
  expect screen.contains("  2   90    0    64      0     64")
  expect screen.contains("  3  150    0     0     10     10")
  expect screen.contains("  4   40    0     0      0      0")
  expect screen.contains("all  400   20    64     10     94")
  expect screen.contains("43 nm from where you reckoned") and screen.contains("check the signs")
}

test "nothing is graded on the screen before the last estimate" {
  for typed in 0..keys_to_landfall.size {
    screen = screen_after(keys_to_landfall[..typed])
    expect not screen.contains("●") and not screen.contains("Forgotten")
  }
}

test "a bird that never finds land is debriefed too" {
  screen = screen_after("180\r120\r40\r" + "180\r120\r-80\r" + "180\r120\r-170\r")
  expect screen.contains("Down at sea") and screen.contains("Worn out 470 nm from the estuary")
  expect screen.contains("Flawless") and screen.contains("strength for 0h00")
}

test "the same ocean can be flown again, or the next one" {
  expect screen_after(keys_to_landfall + "r") == screen_after("")
  expect screen_after(keys_to_landfall + "n").contains("ocean 8")
}
