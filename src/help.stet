// Pages on how to reckon and how to steer, with tables that are good enough for mental arithmetic.
import extra/term_ui as ui
import extra/tui { Style }
import ./app { Topic }
import ./ocean { Wind }
import ./plane
import ./steering
import ./styles
import ./target { Aim }
import ./wording { right }

pub table title(page: Topic) -> Str {
  :reckoning => "How to reckon"
  :steering  => "How to steer"
}

const reckoning_method = """
  Type a heading, then where you reckon the leg ends. Positions are in
  nautical miles (nm) east and north. The true track shows at the end.
  1. Air run: minutes ÷ 2 miles, along your heading.
  2. Drift: knots × hours, AWAY from where the wind is from.
  3. Split each into east and north. Round the air run and the drift to
     whole miles separately, and then add both to the leg's start.
  """

const reckoning_example = """
  Heading 060° for 120 minutes is 60 nm: +52 east, +30 north.
  Wind from 000° at 10 knots is 20 nm toward 180°: 0 east, -20 north.
  So from 100 E 100 N, you reach 152 E 110 N.
  """

const mending = """
  Noticed an earlier slip? Press b to restate where this leg begins.
  It's free, and the leg is graded from there. Earlier charges stand.
  """

// At 80 by 24 this page has no row to spare.
pub fn reckoning_page() {
  ui.text(reckoning_method)
  ui.label("Of every 100 nm on a bearing. Work between the columns:", style: styles.strong)
  for first in 0..360 by 180 {
    table_row("Bearing", first, styles.believed, bearing => bearing.zero_pad(3))
    table_row("  east", first, styles.plain, bearing => "{plane.step(bearing, 100).east}")
    table_row("  north", first, styles.plain, bearing => "{plane.step(bearing, 100).north}")
  }

  ui.label("035° is a third of the way from 030 to 045, so use 57 east, 82 north.")
  ui.label("")
  ui.text(reckoning_example)
  ui.text(mending, style: styles.believed)
}

// A row covers half of the compass.
fn table_row(name: Str, first: Int, style: Style, cell: fn(Int) -> Text) {
  cells = List.filled_by(12, index => cell(first + 15 * index).pad_start(5))
  ui.label(name.pad_end(7) + cells.join(""), style: style)
}

const steering_method = """
  The course is your target's bearing, and t picks an island for a fix.
  1. Find the angle between the course and where the wind is FROM.
  2. Over 90°, the wind is from behind: use 180° minus the angle.
  3. Turn INTO the wind, by the nearest column: add the degrees if it's
     from the right, and subtract them if it's from the left.
  """

const steering_example = """
  On course 060°, a wind from 000° at 10 knots is 60° off, on the left.
  So subtract 17°, and head 043°. One from 300° is behind, 120° off and
  still on the left: use 180 - 120 = 60°, and head 043° again.
  """

// `leg` is the one that's being flown, if any is, since this page covers its panel.
pub fn steering_page(leg: (Aim, Wind)?) {
  if leg is some((aim, wind)) {
    ui.label(
      "This leg: course {wording.course(aim)}, wind {wording.wind(wind)}",
      style: styles.believed,
    )
    ui.label("")
  }

  ui.text(steering_method)
  ui.label("")
  allowance_table()
  ui.label("")
  ui.text(steering_example)
}

// It needs the column for 0°. The one for 10° would be up to 6° out in a wind that's nearly along
// the course.
fn allowance_table() {
  angles = List.filled_by(10, column => 10 * column)
  ui.label("Angle   " + angles.map(angle => "{right(angle, 5)}°").join(""), style: styles.strong)
  for knots in 6..=18 by 2 {
    // On a course of north, with the wind from the right, the heading is the turn.
    turns = angles.map(angle => steering.best_heading(0, Wind { from: angle, knots }))
    ui.label("{right(knots, 2)} knots" + turns.map(turn => "{right(turn, 5)} ").join(""))
  }
}
