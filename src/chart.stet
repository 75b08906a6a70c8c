// The charts. The one for a flight in progress isn't given the true track, so it can't show it.
import extra/term_ui as ui
import extra/tui { Run, Style }
import ./flight { Entry }
import ./ocean { Chart }
import ./plane { Miles }
import ./plot { Plot }
import ./styles

// `draft` is an estimate that's still being typed. Drawing it lets the student see a slip of the
// finger before it's logged.
pub fn in_flight(sea: Chart, log: [Entry], belief: Miles, draft: Miles?) {
  ui.canvas((edit frame) => {
    var plot = Plot.new(frame.columns, frame.rows, landmarks(sea) + believed_positions(log))
    background(edit plot, sea)
    believed_track(edit plot, log)
    if draft is some(position) { plot.line(belief, position, :dotted, styles.faint) }
    mark_landmarks(edit plot, sea)
    plot.mark(belief, '◆', styles.believed)
    if draft is some(position) { plot.mark(position, '?', styles.strong) }
    name_landmarks(edit plot, sea)
    frame = plot.frame
  })
}

pub fn both_tracks(sea: Chart, log: [Entry], track: [Miles]) {
  require track.size == log.size + 1

  ui.canvas((edit frame) => {
    var plot = Plot.new(frame.columns, frame.rows, landmarks(sea) + believed_positions(log) + track)
    background(edit plot, sea)
    believed_track(edit plot, log)
    for leg in 0..log.size { plot.line(track[leg], track[leg + 1], :solid, styles.truth) }
    mark_landmarks(edit plot, sea)
    if log.last() is some(entry) { plot.mark(entry.belief(), '◆', styles.believed) }
    plot.mark(track[log.size], '●', styles.truth)
    name_landmarks(edit plot, sea)
    frame = plot.frame
  })

  legend([("⠒⠒⠒● true", styles.truth), ("⠂⠂⠂◆ believed", styles.believed)])
}

// Shows how the air run and the drift lead to the answer, beside the step that the student made.
pub fn wind_triangle(entry: Entry, answer: Miles) {
  in_still_air = entry.from.plus(entry.leg.air_run())
  ui.canvas((edit frame) => {
    var plot =
      Plot.new(frame.columns, frame.rows, [entry.from, in_still_air, answer, entry.estimate])
    plot.grid()
    plot.line(entry.from, in_still_air, :solid, styles.plain)
    plot.line(in_still_air, answer, :solid, styles.wind)
    plot.line(entry.from, entry.estimate, :dotted, styles.believed)
    plot.mark(entry.from, 'S', styles.strong)
    plot.mark(in_still_air, '○', styles.plain)
    plot.mark(entry.estimate, '◆', styles.believed)
    plot.mark(answer, '●', styles.truth)
    frame = plot.frame
  })

  legend([("○ still air", styles.plain), ("● answer", styles.truth), ("◆ yours", styles.believed)])
}

fn legend(keys: [(Str, Style)]) {
  ui.styled_text(
    keys.map(((text, style)) => Run { text: " {text} ", style }),
    wraps: false,
    align: :center,
  )
}

fn landmarks(sea: Chart) -> List<Miles> {
  sea.islands.map(island => island.position) + [sea.start, sea.estuary]
}

fn believed_positions(log: [Entry]) -> List<Miles> {
  log.map(entry => entry.estimate) + log.map(entry => entry.belief())
}

fn background(edit plot: Plot, sea: Chart) {
  plot.shade(Style { ..styles.land, dim: true }, position => sea.is_land(position))
  plot.grid()
}

// A fix or a restatement shows as a break in the track.
fn believed_track(edit plot: Plot, log: [Entry]) {
  for entry in log {
    plot.line(entry.from, entry.estimate, :dotted, styles.believed)
  }
}

fn mark_landmarks(edit plot: Plot, sea: Chart) {
  plot.mark(sea.start, 'S', styles.strong)
  plot.mark(sea.estuary, '★', Style { ..styles.land, bold: true })
  for island in sea.islands { plot.mark(island.position, '▲', styles.land) }
}

fn name_landmarks(edit plot: Plot, sea: Chart) {
  plot.name(sea.estuary, "Estuary", Style { ..styles.land, bold: true })
  for island in sea.islands { plot.name(island.position, island.name, styles.land) }
}
