// The screen after a flight: both tracks, and where the error came from.
import extra/term_ui as ui
import ./advice
import ./app { App, Topic }
import ./chart
import ./flight { Flight, Outcome }
import ./leg_table
import ./ocean
import ./panels
import ./plane { Miles }
import ./restatement
import ./steering { Verdict }
import ./styles

pub fn show(edit app: App, outcome: Outcome) {
  ui.row(height: :fill, () => {
    ui.column(width: :fixed(panels.left_width), () => {
      ui.panel(
        outcome.ending.title,
        padding: (1, 0),
        () => summary(app.flight, outcome, app.review.topic),
      )
      leg_table.show(app.flight, outcome.unlogged, edit app.review)
    })

    ui.panel("Chart", width: :fill, () => {
      chart.both_tracks(app.flight.chart(), app.flight.log, outcome.track)
    })
  })

  if ui.is_pressed(:enter, help: "study the leg") { app.review.is_studying = true }
  panels.switch_key(edit app.review)
  if ui.is_pressed(:char('r'), help: "fly it again") {
    app = App { flight: app.flight.restarted() }
  }

  if ui.is_pressed(:char('n'), help: "next ocean") {
    app = App.new(ocean.invent(app.flight.ocean_number() +% 1))
  }
}

fn summary(flight: Flight, outcome: Outcome, topic: Topic) {
  end = outcome.track.last() else panic("a track has its start")
  to_estuary = end.minus(flight.chart().estuary).length()
  ui.label("{outcome.ending.bird_state} {to_estuary} nm from the estuary,")
  ui.label(gap_to_reckoning(flight, outcome))

  verdicts = flight.verdicts()
  good = verdicts.count(verdict => verdict is :good)
  ui.label("Steered well on {good} of {verdicts.size.with_noun("leg", "legs")}.")
  match topic {
    :reckoning => reckoning_summary(flight, outcome.track)
    :steering => steering_summary(verdicts)
  }
}

// The student's reckoning goes only as far as their log, so the gap is measured there.
fn gap_to_reckoning(flight: Flight, outcome: Outcome) -> Text {
  miles = outcome.track[flight.log.size].minus(flight.belief()).length()
  if outcome.unlogged is none {
    "{miles} nm from where you reckoned."
  } else {
    "and {miles} nm out when leg {flight.log.size + 1} began."
  }
}

fn reckoning_summary(flight: Flight, track: [Miles]) {
  ui.label("")
  panels.bars(flight.charges())
  wrong = restatement.worst(flight.log, track)
  if wrong is some(worst) {
    ui.label("Leg {worst.leg + 1} was restated {worst.miles} nm out.")
  }

  if advice.on_reckoning(flight, wrong) is some(given) { ui.text(given.text, style: styles.faint) }
}

fn steering_summary(verdicts: [Verdict]) {
  given = advice.on_steering(verdicts) else return
  ui.label("")
  ui.text(given.text, style: styles.faint)
}
