// The charts. The one for a flight in progress isn't given the true track, so it can't show it.
import extra/term_ui as ui
import extra/tui { Run, Style }
import ./bird { Leg }
import ./flight { Entry }
import ./ocean { Chart }
import ./plane { Miles, nowhere }
import ./plot { Plot }
import ./steering { Steering }
import ./styles

// A course is drawn this far beyond the best heading's end, so that it's seen to pass through it.
const course_overrun_miles = 30

// `draft` is an estimate that's still being typed. Drawing it lets the student see a slip of the
// finger before it's logged.
pub fn in_flight(sea: Chart, log: [Entry], belief: Miles, draft: Miles?) {
  ui.canvas((edit frame) => {
    var plot = Plot.new(frame.columns, frame.rows, landmarks(sea) + believed_positions(log))
    background(edit plot, sea)
    believed_track(edit plot, log)
    if draft is some(position) { plot.line(belief, position, :dotted, styles.faint) }
    mark_landmarks(edit plot, sea)
    plot.mark(belief, '◆', styles.believed)
    if draft is some(position) { plot.mark(position, '?', styles.strong) }
    name_landmarks(edit plot, sea)
    frame = plot.finished()
  })
}

pub fn both_tracks(sea: Chart, log: [Entry], track: [Miles]) {
  // A flight that was stopped can have one more leg than its log.
  require log.size + 1 <= track.size <= log.size + 2

  ui.canvas((edit frame) => {
    var plot = Plot.new(frame.columns, frame.rows, landmarks(sea) + believed_positions(log) + track)
    background(edit plot, sea)
    believed_track(edit plot, log)
    for leg in 0..track.size - 1 { plot.line(track[leg], track[leg + 1], :solid, styles.truth) }
    mark_landmarks(edit plot, sea)
    if log.last() is some(entry) { plot.mark(entry.belief(), '◆', styles.believed) }
    plot.mark(track[track.size - 1], '●', styles.truth)
    name_landmarks(edit plot, sea)
    frame = plot.finished()
  })

  legend([("⠒⠒⠒● true", styles.truth), ("⠂⠂⠂◆ believed", styles.believed)])
}

// Shows how the air run and the drift lead to the answer, beside the step that the student made.
pub fn wind_triangle(entry: Entry, answer: Miles) {
  in_still_air = entry.from.plus(entry.leg.air_run())
  ui.canvas((edit frame) => {
    var plot =
      Plot.new(frame.columns, frame.rows, [entry.from, in_still_air, answer, entry.estimate])
    plot.grid()
    plot.line(entry.from, in_still_air, :solid, styles.plain)
    plot.line(in_still_air, answer, :solid, styles.wind)
    plot.line(entry.from, entry.estimate, :dotted, styles.believed)
    plot.mark(entry.from, 'S', styles.strong)
    plot.mark(in_still_air, '○', styles.plain)
    plot.mark(entry.estimate, '◆', styles.believed)
    plot.mark(answer, '●', styles.truth)
    frame = plot.finished()
  })

  legend([("○ still air", styles.plain), ("● answer", styles.truth), ("◆ yours", styles.believed)])
}

// Shows where a leg's heading and the best one lead in its wind, beside the course.
pub fn headings(leg: Leg, graded: Steering?) {
  // Whole miles would bend a short leg's lines, so each is drawn for four hours, with no scale.
  yours = Leg { ..leg, minutes: 240 }
  var runs: List<(Leg, Char, Style)> = [(yours, '◆', styles.believed)], course_end: Miles? = none
  var keys: List<(Str, Style)> = [("◆ yours", styles.believed)]
  if graded is some(grade) {
    best = Leg { ..yours, heading: grade.best }
    runs.push((best, '●', styles.truth))
    course_end = plane.step(grade.course, u16(best.ground_run().length() + course_overrun_miles))
    keys.extend([("● best", styles.truth), ("⠂⠂⠂ course", styles.land)])
  }

  ui.canvas((edit frame) => {
    var positions: List<Miles> = [nowhere]
    for (run, _, _) in runs { positions.extend([run.air_run(), run.ground_run()]) }
    if course_end is some(end) { positions.push(end) }
    var plot = Plot.new(frame.columns, frame.rows, positions)
    if course_end is some(end) { plot.line(nowhere, end, :dotted, styles.land) }
    for (run, _, style) in runs {
      plot.line(nowhere, run.air_run(), :solid, style)
      plot.line(run.air_run(), run.ground_run(), :solid, styles.wind)
    }

    plot.mark(nowhere, 'S', styles.strong)
    for (run, _, style) in runs { plot.mark(run.air_run(), '○', style) }
    for (run, symbol, style) in runs { plot.mark(run.ground_run(), symbol, style) }
    frame = plot.finished()
  })

  legend([("○ still air", styles.plain), ("⠒⠒⠒ drift", styles.wind)])
  legend(keys)
}

fn legend(keys: [(Str, Style)]) {
  ui.styled_text(
    keys.map(((text, style)) => Run { text: " {text} ", style }),
    wraps: false,
    align: :center,
  )
}

fn landmarks(sea: Chart) -> List<Miles> {
  sea.islands.map(island => island.position) + [sea.start, sea.estuary]
}

fn believed_positions(log: [Entry]) -> List<Miles> {
  log.map(entry => entry.estimate) + log.map(entry => entry.belief())
}

fn background(edit plot: Plot, sea: Chart) {
  plot.shade(Style { ..styles.land, dim: true }, position => sea.is_land(position))
  plot.grid()
}

// A fix or a restatement shows as a break in the track.
fn believed_track(edit plot: Plot, log: [Entry]) {
  for entry in log {
    plot.line(entry.from, entry.estimate, :dotted, styles.believed)
  }
}

fn mark_landmarks(edit plot: Plot, sea: Chart) {
  plot.mark(sea.start, 'S', styles.strong)
  plot.mark(sea.estuary, '★', Style { ..styles.land, bold: true })
  for island in sea.islands { plot.mark(island.position, '▲', styles.land) }
}

fn name_landmarks(edit plot: Plot, sea: Chart) {
  plot.name(sea.estuary, "Estuary", Style { ..styles.land, bold: true })
  for island in sea.islands { plot.name(island.position, island.name, styles.land) }
}
