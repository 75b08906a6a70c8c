// What the screens have in common.
import extra/term_ui as ui
import extra/tui { Run }
import ./app { Review }
import ./grading { Charges }
import ./styles
import ./wording { right }

// Each screen has its words in this many columns on the left, and a picture in the rest.
pub const left_width = 39

const bar_width = 10

// Shows each cause's share of an error.
pub fn bars(charges: Charges) {
  bar("Forgotten wind", charges.wind, charges.total())
  bar("Wrong direction", charges.direction, charges.total())
  bar("Wrong distance", charges.distance, charges.total())
}

fn bar(name: Str, miles: Size, total: Int) {
  filled = if miles == 0 { 0 } else { (bar_width * miles).ceil_div(total) }
  ui.styled_text(
    [
      Run { text: name.pad_end(16) },
      Run { text: "■".repeat(filled), style: styles.believed },
      Run { text: "·".repeat(bar_width - filled), style: styles.faint },
      Run { text: "{right(miles, 6)} nm", style: styles.strong },
    ],
    wraps: false,
  )
}

// The debrief and the study screen each show the reckoning or the steering.
pub fn switch_key(edit review: Review) {
  other = review.topic.other()
  if ui.is_pressed(:char('s'), help: other.name) { review.topic = other }
}
