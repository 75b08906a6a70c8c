// A page on how to reckon, with a table that's good enough for mental arithmetic.
import extra/term_ui as ui
import extra/tui { Style }
import ./plane
import ./styles

const method = """
  Type a heading, then where you reckon the leg ends. Positions are in
  nautical miles (nm) east and north. The true track shows at the end.

  1. Air run: minutes ÷ 2 miles, along your heading.
  2. Drift: knots × hours, AWAY from where the wind is from.
  3. Split each into east and north, and add both to the leg's start.
  """

const example = """
  Heading 060° for 120 minutes is 60 nm: +52 east, +30 north.
  Wind from 000° at 10 knots is 20 nm toward 180°: 0 east, -20 north.
  So from 100 E 100 N, you reach 152 E 110 N.
  """

const mending = """
  Noticed an earlier slip? Press b to restate where this leg begins.
  It's free, and the leg is graded from there. Earlier charges stand.
  """

pub fn show() {
  ui.text(method)
  ui.label("")
  ui.label("Of every 100 nm on a bearing:", style: styles.strong)
  for first in 0..360 by 180 {
    table_row("Bearing", first, styles.believed, bearing => bearing.zero_pad(3))
    table_row("  east", first, styles.plain, bearing => "{plane.step(bearing, 100).east}")
    table_row("  north", first, styles.plain, bearing => "{plane.step(bearing, 100).north}")
  }

  ui.label("")
  ui.text(example)
  ui.text(mending, style: styles.believed)
}

// A row covers half of the compass.
fn table_row(name: Str, first: Int, style: Style, cell: fn(Int) -> Text) {
  cells = List.filled_by(12, index => cell(first + 15 * index).pad_start(5))
  ui.label(name.pad_end(7) + cells.join(""), style: style)
}
