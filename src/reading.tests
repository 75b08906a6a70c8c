// Reads a screen's text as a student would.

fn text_after(screen: Str, label: Str) -> Str {
  screen.cut_text(label).1 else panic("{label} isn't on the screen")
}

// Returns the rest of the first row that has `label`, up to the edge of its panel.
pub fn row_after(screen: Str, label: Str) -> Str { text_after(screen, label).cut_text("│").0 }

// Returns the whole numbers in that part of the row, including those of degrees.
pub fn numbers_after(screen: Str, label: Str) -> List<Int> {
  row_after(screen, label).replace("°", " ").words().filter_map(word => word.to_int())
}

// Returns the rows of a panel on the left, from below `label` to the panel's foot. Blank rows and
// the scroll bar are left out.
pub fn rows_below(screen: Str, label: Str) -> List<Text> {
  lines = text_after(screen, label).cut_text("\n╰").0.lines()[1..]
  rows = lines.map(line => copy row_after(line, "│").replace("┃", "").trim())
  rows.filter(row => not row.is_empty())
}

// Returns the words in those rows, on one line.
pub fn words_below(screen: Str, label: Str) -> Text {
  single_spaced(rows_below(screen, label).join(" "))
}

fn single_spaced(text: Str) -> Text { text.words().list().join(" ") }

// Returns the debrief's praise or advice, or the study screen's remark.
pub fn words_under_bars(screen: Str) -> Text { words_below(screen, "Wrong distance") }

// Returns the numbers in a leg's row of the debrief: its minutes, its three charges and its miss.
pub fn error_row(screen: Str, leg: Int) -> List<Int> {
  numbers_after(screen, "│ {"{leg}".pad_start(3)} ")
}

pub fn total_row(screen: Str) -> List<Int> { numbers_after(screen, "│ all ") }

// Returns the rows of the debrief's steering table, with one space between their cells.
pub fn steering_rows(screen: Str) -> List<Text> {
  rows_below(screen, "leg course best yours verdict").map(row => single_spaced(row))
}

// Returns the words under the field, while a heading is asked for.
pub fn hint(screen: Str) -> Text { words_below(screen, "│ Heading ") }

// Returns the course, while a heading is asked for. An island that's right here gives none.
pub fn shown_course(screen: Str) -> Int? {
  label = if screen.contains("No land yet") { "route's course, " } else { "from there " }
  numbers_after(screen, label).first()
}
