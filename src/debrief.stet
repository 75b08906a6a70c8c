// The screen after a flight: both tracks, and where the error came from.
import extra/term_ui as ui
import ./advice
import ./app { App }
import ./bird { Leg }
import ./chart
import ./flight { Flight, Outcome }
import ./grading { Charges }
import ./ocean
import ./panels
import ./restatement
import ./styles
import ./wording { degrees, right }

pub fn show(edit app: App, outcome: Outcome) {
  ui.row(height: :fill, () => {
    ui.column(width: :fixed(panels.left_width), () => {
      ui.panel(outcome.ending.title, padding: (1, 0), () => summary(app, outcome))
      if app.topic is :steering {
        ui.panel(
          "Steering on each leg",
          height: :fill,
          padding: (1, 0),
          () => headings(edit app, outcome.unlogged),
        )
      } else {
        ui.panel(
          "Error on each leg, in nm",
          height: :fill,
          padding: (1, 0),
          () => legs(edit app, outcome.unlogged),
        )
      }
    })

    ui.panel("Chart", width: :fill, () => {
      chart.both_tracks(app.flight.chart(), app.flight.log, outcome.track)
    })
  })

  if ui.is_pressed(:enter, help: "study the leg") { app.is_studying = true }
  panels.switch_key(edit app)
  if ui.is_pressed(:char('r'), help: "fly it again") {
    app = App { flight: app.flight.restarted() }
  }

  if ui.is_pressed(:char('n'), help: "next ocean") {
    app = App.new(ocean.invent(app.flight.ocean_number() +% 1))
  }
}

fn summary(app: App, outcome: Outcome) {
  flight = app.flight
  end = outcome.track.last() else panic("a track has its start")
  to_estuary = end.minus(flight.chart().estuary).length()
  ui.label("{outcome.ending.bird_state} {to_estuary} nm from the estuary,")

  // The student's reckoning goes only as far as their log.
  gap = outcome.track[flight.log.size].minus(flight.belief()).length()
  if outcome.unlogged is none {
    ui.label("{gap} nm from where you reckoned.")
  } else {
    ui.label("and {gap} nm out when leg {flight.log.size + 1} began.")
  }

  verdicts = flight.verdicts()
  good = verdicts.count(verdict => verdict is :good)
  ui.label("Steered well on {good} of {verdicts.size.with_noun("leg", "legs")}.")
  if app.topic is :reckoning {
    ui.label("")
    panels.bars(flight.charges())
    wrong = restatement.worst(flight.log, outcome.track)
    if wrong is some(worst) {
      ui.label("Leg {worst.leg} was restated {worst.miles} nm out.")
    }

    if advice.on_reckoning(flight, wrong) is some(shown) {
      ui.text(shown.text, style: styles.faint)
    }
  } else if advice.on_steering(verdicts) is some(fault) {
    ui.label("")
    ui.text(fault.text, style: styles.faint)
  }
}

fn legs(edit app: App, unlogged: Leg?) {
  ui.label("leg  min wind   dir   dist   miss", style: styles.faint)
  app.selected_leg = ui.list("legs", app.flight.log.size, app.selected_leg, index => {
    ui.label(
      table_row("{index + 1}", app.flight.log[index].leg.minutes, app.flight.grade(index).charges)
    )
  })

  // It has nothing to grade or study, but the minutes wouldn't add up without it.
  if unlogged is some(leg) {
    number = app.flight.log.size + 1
    ui.label("{right(number, 3)} {right(leg.minutes, 4)} not logged", style: styles.faint)
  }

  ui.label(table_row("all", app.flight.minutes_flown(), app.flight.charges()), style: styles.strong)
}

fn table_row(name: Str, minutes: Int, charges: Charges) -> Text {
  causes = "{right(charges.wind, 4)} {right(charges.direction, 5)} {right(charges.distance, 6)}"
  "{name.pad_start(3)} {right(minutes, 4)} {causes} {right(charges.total(), 6)}"
}

fn headings(edit app: App, unlogged: Leg?) {
  ui.label("leg course best yours verdict", style: styles.faint)
  app.selected_leg = ui.list("legs", app.flight.log.size, app.selected_leg, index => {
    ui.label(heading_row(app.flight, index, app.flight.log[index].leg))
  })

  // It's outside the list, since it can't be studied.
  if unlogged is some(leg) { ui.label(heading_row(app.flight, app.flight.log.size, leg)) }
}

fn heading_row(flight: Flight, index: Size, leg: Leg) -> Text {
  (course, best, verdict) = match flight.steering(index) {
    some(graded) => (degrees(graded.course), degrees(graded.best), graded.verdict.title)
    none => ("   -", "   -", "-")
  }

  "{right(index + 1, 3)}   {course} {best}  {degrees(leg.heading)} {verdict}"
}
