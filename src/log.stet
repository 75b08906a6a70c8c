// The cockpit's log, which scrolls once it has filled its panel.
import extra/term_ui as ui
import ./bird { Leg }
import ./flight { Entry, Flight }
import ./plane { Miles }
import ./styles
import ./wording { right }

pub fn show(flight: Flight) {
  ui.label("leg  hdg   wind  min  east north", style: styles.faint)
  ui.scroll_list("log", flight.log.size, follows_end: true, takes_focus: false, index => {
    entry = flight.log[index]
    for line in lines_of(entry) { draw(line, index, entry.leg) }
  })

  // Go back to the end whenever the log gains or loses a line, even if it was scrolled up.
  count = flight.log.sum(entry => lines_of(entry).size)
  if ui.has_changed("log lines", "{count}") { ui.scroll_to("log", flight.log.size) }
}

type Line = estimate(Miles) | fix(Miles) | restated(Miles)

fn lines_of(entry: Entry) -> List<Line> {
  var lines: List<Line> = [:estimate(entry.estimate)]
  if entry.fix is some(position) { lines.push(:fix(position)) }
  if entry.restated is some(position) { lines.push(:restated(position)) }
  lines
}

fn draw(line: Line, index: Size, leg: Leg) {
  match line {
    :estimate(position) => {
      wind = "{leg.wind.from.zero_pad(3)}/{leg.wind.knots.zero_pad(2)}"
      flown = "{leg.heading.zero_pad(3)} {wind} {right(leg.minutes, 4)}"
      ui.label("{right(index + 1, 3)}  {flown}{columns(position)}")
    }
    :fix(position) => ui.label("     fix from island{columns(position)}", style: styles.land)
    :restated(position) =>
      ui.label("     restated       {columns(position)}", style: styles.believed)
  }
}

fn columns(position: Miles) -> Text { right(position.east, 6) + right(position.north, 6) }
