import ./samples { at }

// A plot of the square from (0, 0) to (100, 100).
fn square() -> Plot { Plot.new(24, 9, [at(0, 0), at(100, 100)]) }

fn rows_of(plot: Plot) -> List<Text> { plot.frame.text().lines().map(line => copy line.trim()) }

test "north is up and east is to the right, at one scale" {
  (x, y) = square().dot_at(at(0, 0))
  expect square().dot_at(at(50, 50)) == (x + 12, y - 12)
}

test "a line is solid or dotted" {
  var plot = square()
  plot.line(at(0, 100), at(50, 100), :solid, styles.plain)
  plot.line(at(0, 50), at(50, 50), :dotted, styles.plain)
  expect rows_of(plot).filter(row => not row.is_empty()) == ["⠤⠤⠤⠤⠤⠤⠄", "⠄⠄⠄⠄⠄⠄⠄"]
}

test "the grid's numbers line up with its crosses" {
  var plot = square()
  plot.grid()
  plot.mark(at(100, 100), 'X', styles.plain)
  lines = plot.frame.text().lines()
  row = lines.first_where(line => line.contains("X")) else panic("there's no mark")
  expect row.starts_with("100N") and row.find('X') == lines[8].find_bytes("00E")
}

test "a name moves aside for a line" {
  var plot = square()
  plot.line(at(50, 50), at(100, 50), :solid, styles.plain)
  plot.mark(at(50, 50), 'X', styles.plain)
  plot.name(at(50, 50), "here", styles.plain)
  expect plot.frame.text().contains("here X")
}

test "every position that's asked for is in the frame" (first: (i16, i16), second: (i16, i16)) {
  positions = [at(first.0, first.1), at(second.0, second.1)]
  plot = Plot.new(39, 20, positions)
  for position in positions {
    (column, row) = plot.cell_at(position)
    expect 0 <= column < 39 and 0 <= row < 19
  }
}
