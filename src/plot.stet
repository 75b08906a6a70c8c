// Draws lines and marks at ocean positions, north up. A cell holds a braille character of two dots
// by four, and those dots are about square, so angles look as they should.
import extra/tui { Frame, Style }
import ./plane { Miles }
import ./styles

pub table Stroke | dots_apart: Int {
  solid          | 1
  dotted         | 2
}

// The dots that are set in one cell.
type Ink { bits: u8, style: Style }

// Cells that are kept clear around the positions, for marks and the grid's numbers.
const margin_columns = 12
const margin_rows = 3

const grid_spacings = [10, 20, 50, 100, 200, 500, 1000, 2000, 5000]
const min_grid_dots = 13.0

pub type Plot {
  frame: Frame,
  // The position of the top left dot.
  west: F64,
  top: F64,
  miles_per_dot: F64,
  inks: Map<(Int, Int), Ink> = Map(),
  marked: Set<(Int, Int)> = Set(),
  // The grid's labels, by their first cell. They're written last, so that nothing can cut one.
  labels: Map<(Int, Int), Text> = Map(),
}

// Returns a blank plot, at the largest scale that shows all of `positions`.
pub fn Plot.new(columns: Size, rows: Size, positions: [Miles]) -> Plot {
  require not positions.is_empty()

  (west, east) = extent(positions.map(position => position.east))
  (south, north) = extent(positions.map(position => position.north))
  miles_per_dot = max(
    max(east - west, 10.0) / F64(2 * max(columns - margin_columns, 1)),
    max(north - south, 10.0) / F64(4 * max(rows - margin_rows, 1)),
  )
  Plot {
    frame: Frame.new((columns, rows)),
    west: (west + east) / 2.0 - miles_per_dot * F64(columns),
    top: (south + north) / 2.0 + miles_per_dot * F64(2 * rows),
    miles_per_dot,
  }
}

fn extent(values: [Int]) -> (F64, F64) {
  (some(low), some(high)) = (values.min(), values.max()) else panic("there's a value")
  (F64(low), F64(high))
}

fn whole(value: F64) -> Int { value.round().to_int() else panic("the scale is above zero") }

fn Plot.dot_at(self, position: Miles) -> (Int, Int) {
  (
    whole((F64(position.east) - @west) / @miles_per_dot),
    whole((@top - F64(position.north)) / @miles_per_dot),
  )
}

fn Plot.cell_at(self, position: Miles) -> (Int, Int) {
  (x, y) = @dot_at(position)
  (x.floor_div(2), y.floor_div(4))
}

// Returns the position at the middle of a cell.
fn Plot.position_at(self, column: Int, row: Int) -> Miles {
  Miles {
    east: whole(@west + (F64(2 * column) + 0.5) * @miles_per_dot),
    north: whole(@top - (F64(4 * row) + 1.5) * @miles_per_dot),
  }
}

pub fn Plot.shade(edit self, style: Style, is_inside: fn(Miles) -> Bool) {
  for row in 0..@frame.rows {
    for column in 0..@frame.columns {
      if is_inside(@position_at(column, row)) { @frame.put(column, row, "░", style) }
    }
  }
}

// Puts a cross at round positions, with miles north down the left and miles east along the bottom.
pub fn Plot.grid(edit self) {
  spacing =
    grid_spacings.first_where(miles => F64(miles) >= min_grid_dots * @miles_per_dot) else return
  bottom = @frame.rows - 1
  (low, high) = (@position_at(5, bottom - 1), @position_at(@frame.columns - 3, 0))
  for north in low.north.round_up(spacing)..=high.north by spacing {
    for east in low.east.round_up(spacing)..=high.east by spacing {
      (column, row) = @cell_at(Miles { east, north })
      @frame.put(column, row, "+", styles.faint)
      @labels[(0, row)] = "{north}N"
      @labels[(column - 1, bottom)] = "{east}E"
    }
  }
}

pub fn Plot.line(edit self, from: Miles, to: Miles, stroke: Stroke, style: Style) {
  ((x, y), (end_x, end_y)) = (@dot_at(from), @dot_at(to))
  steps = max(max((end_x - x).abs(), (end_y - y).abs()), 1)
  for step in 0..=steps by stroke.dots_apart {
    @dot(x + rounded((end_x - x) * step, steps), y + rounded((end_y - y) * step, steps), style)
  }
}

fn rounded(numerator: Int, denominator: Int) -> Int {
  (2 * numerator + denominator).floor_div(2 * denominator)
}

// The bit for each dot of a braille character, by row and then column.
const dot_bits: [[u8; 2]; 4] = [[0x01, 0x08], [0x02, 0x10], [0x04, 0x20], [0x40, 0x80]]

fn Plot.dot(edit self, x: Int, y: Int, style: Style) {
  (column, row) = (x.floor_div(2), y.floor_div(4))
  edit ink = @inks.get_or_insert((column, row), Ink { bits: 0, style })
  ink.bits |= dot_bits[y.floor_mod(4)][x.floor_mod(2)]

  // A cell has one color, so it's neutral where two tracks share it.
  if ink.style != style { ink.style = styles.plain }
  braille = Char.of(0x2800 + u32(ink.bits)) else panic("all 256 braille patterns are characters")
  @frame.put(column, row, "{braille}", ink.style)
}

// Draw marks after lines, which would cover them.
pub fn Plot.mark(edit self, position: Miles, symbol: Char, style: Style) {
  (column, row) = @cell_at(position)
  @frame.put(column, row, "{symbol}", style)
  @marked.add((column, row))
}

// Writes a name beside a position. It's left out if it would hide a line or a mark on every side.
pub fn Plot.name(edit self, position: Miles, text: Str, style: Style) {
  (column, row) = @cell_at(position)
  width = text.char_count()
  centered = column - width / 2
  places = [(column + 2, row), (column - 1 - width, row), (centered, row - 1), (centered, row + 1)]

  // The left edge and the bottom row are for the grid's labels.
  (left, line) = places.first_where(
    ((x, y)) => x >= 5 and y < @frame.rows - 1 and @is_clear(x, y, width)
  ) else return
  @frame.put(left, line, text, style)
  for x in left - 1..=left + width { @marked.add((x, line)) }
}

// Returns the picture, with each of the grid's labels that has room to be shown whole.
pub fn Plot.finished(take self) -> Frame {
  for (left, row), label in copy @labels {
    if not @is_clear(left, row, label.size) { continue }
    @frame.put(left, row, label, styles.faint)
    for x in left..left + label.size { @marked.add((x, row)) }
  }

  @frame
}

fn Plot.is_clear(self, left: Int, row: Int, width: Int) -> Bool {
  is_in_frame = 0 <= left and left + width <= @frame.columns and 0 <= row < @frame.rows
  is_in_frame
    and width.all_below(x => not @inks.has((left + x, row)) and not @marked.has((left + x, row)))
}
