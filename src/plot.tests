import ./samples { at }

// A plot of the square from (0, 0) to (100, 100).
fn square() -> Plot { Plot.new(24, 9, [at(0, 0), at(100, 100)]) }

fn rows_of(plot: Plot) -> List<Text> {
  plot.finished().text().lines().map(line => copy line.trim())
}

test "north is up and east is to the right, at one scale" {
  (x, y) = square().dot_at(at(0, 0))
  expect square().dot_at(at(50, 50)) == (x + 12, y - 12)
}

test "a line is solid or dotted" {
  var plot = square()
  plot.line(at(0, 100), at(50, 100), :solid, styles.plain)
  plot.line(at(0, 50), at(50, 50), :dotted, styles.plain)
  expect rows_of(plot).filter(row => not row.is_empty()) == ["⠤⠤⠤⠤⠤⠤⠄", "⠄⠄⠄⠄⠄⠄⠄"]
}

test "the grid's numbers line up with its crosses" {
  var plot = square()
  plot.grid()
  plot.mark(at(100, 100), 'X', styles.plain)
  lines = plot.finished().text().lines()
  row = lines.first_where(line => line.contains("X")) else panic("there's no mark")
  expect row.starts_with("100N") and row.find('X') == lines[8].find_bytes("00E")
}

test "a name moves aside for a line" {
  var plot = square()
  plot.line(at(50, 50), at(100, 50), :solid, styles.plain)
  plot.mark(at(50, 50), 'X', styles.plain)
  plot.name(at(50, 50), "here", styles.plain)
  expect plot.finished().text().contains("here X")
}

test "every position that's asked for is in the frame" (first: (i16, i16), second: (i16, i16)) {
  positions = [at(first.0, first.1), at(second.0, second.1)]
  plot = Plot.new(39, 20, positions)
  for position in positions {
    (column, row) = plot.cell_at(position)
    expect 0 <= column < 39 and 0 <= row < 19
  }
}

// Returns each label or piece of one on a row, with the column where it begins.
fn labels_on(row: Str) -> List<(Int, Text)> {
  var labels = List<(Int, Text)>(), is_open = false
  for column, cell in row.char_list() {
    if cell is '-' | '0'..='9' | 'N' | 'E' {
      if not is_open { labels.push((column, "")) }
      labels[labels.size - 1].1.push_char(cell)
    }

    is_open = cell is '-' | '0'..='9'
  }

  labels
}

test "whatever is drawn on a plot, each grid label is whole and in its place" (
  corner: (i16, i16),
  extent: (i16, i16),
  size: (u8, u8),
  cells: [(u8, u8); 3],
) {
  // Long numbers on a fine grid crowd each other.
  shrink = each(1, 100)
  (columns, rows) = (1 + size.0 % 60, 1 + size.1 % 24)
  first = at(corner.0, corner.1)
  var plot = Plot.new(columns, rows, [first, first.plus(at(extent.0 / shrink, extent.1 / shrink))])
  places = cells.map(cell => plot.position_at(cell.0 % columns, cell.1 % rows))
  plot.grid()
  plot.line(places[0], places[1], :dotted, styles.plain)
  plot.mark(places[2], '◆', styles.plain)
  plot.name(places[2], "here", styles.plain)
  for row, line in plot.finished().text().lines() {
    for (column, label) in labels_on(line) {
      expect label.ends_with("N") or label.ends_with("E")
      miles = label[..label.size - 1].to_int() else panic("{label} has no number")
      (east_column, north_row) = plot.cell_at(at(miles, miles))
      expect (column, row)
        == if label.ends_with("N") { (0, north_row) } else { (east_column - 1, rows - 1) }
    }
  }
}
