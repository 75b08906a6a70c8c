// One leg of a finished flight, worked through beside a close-up of its wind triangle.
import extra/term_ui as ui
import extra/tui { Style }
import ./app { App }
import ./chart
import ./debrief
import ./flight { Entry }
import ./grading { Grade }
import ./ocean
import ./plane { Miles }
import ./styles
import ./wording { degrees, right }

pub fn show(edit app: App) {
  (index, count) = (app.selected_leg, app.flight.log.size)
  entry = app.flight.log[index]
  grade = app.flight.grade(index)
  ui.row(height: :fill, () => {
    ui.panel("Leg {index + 1} of {count}", width: :fixed(39), padding: (1, 0), () => {
      working(entry, grade)
      ui.label("")
      debrief.bars(grade.charges)
      ui.label("")
      ui.text(diagnosis(entry, grade))
    })

    ui.panel("Close-up", width: :fill, () => chart.wind_triangle(entry, grade.answer))
  })

  if ui.is_pressed(:up, help: "earlier leg") and index > 0 { app.selected_leg -= 1 }
  if ui.is_pressed(:down, help: "later leg") and index + 1 < count { app.selected_leg += 1 }
  if ui.is_pressed(:enter, help: "whole flight") or ui.is_pressed(:escape) {
    app.is_studying = false
  }
}

fn working(entry: Entry, grade: Grade) {
  leg = entry.leg
  air_miles = miles_covered(ocean.airspeed_knots, leg.minutes)
  drift_miles = miles_covered(leg.wind.knots, leg.minutes)
  ui.label("Heading {degrees(leg.heading)} for {leg.minutes} minutes")
  ui.label("Wind {wording.wind(leg.wind)}")
  ui.label("")
  ui.label("east  north".pad_start(35), style: styles.faint)
  position_row("You began at", entry.from, styles.plain)
  step_row("Air run {degrees(leg.heading)}", air_miles, leg.air_run(), styles.plain)
  step_row("Drift   {degrees(leg.downwind())}", drift_miles, leg.drift(), styles.wind)
  position_row("Answer", grade.answer, styles.truth)
  position_row("You typed", entry.estimate, styles.believed)
  step_row("Miss", grade.error.length(), grade.error, styles.strong)
}

// A step's own length can be a mile off this, since its parts are rounded.
fn miles_covered(knots: Int, minutes: Int) -> Int { (knots * minutes + 30) / 60 }

fn position_row(name: Str, position: Miles, style: Style) {
  ui.label("{name.pad_end(21)}{right(position.east, 7)}{right(position.north, 7)}", style: style)
}

fn step_row(name: Str, miles: Int, step: Miles, style: Style) {
  ui.label(
    "{name.pad_end(12)}{right(miles, 6)} nm{signed(step.east)}{signed(step.north)}",
    style: style,
  )
}

fn signed(miles: Int) -> Text {
  (if miles > 0 { "+{miles}" } else { "{miles}" }).pad_start(7)
}

fn diagnosis(entry: Entry, grade: Grade) -> Text {
  // Exact work can miss by this much, and on a short leg that can look like a slip with the wind.
  if 0 < grade.charges.total() <= debrief.rounding_miles { return "Within rounding." }

  leg = entry.leg
  reminder =
    "A wind from {degrees(leg.wind.from)} carries the bird toward {degrees(leg.downwind())}."
  match grade.wind_use {
    :left_out => "You seem to have left out the wind. {reminder}"
    :reversed => "You seem to have reversed the wind. {reminder}"
    :allowed_for if grade.charges.total() == 0 => "Exactly right."
    :allowed_for => {
      reckoned = wording.bearing_and_range(entry.estimate.minus(entry.from))
      "The bird made good {wording.bearing_and_range(leg.ground_run())}.\nYour reckoning was {reckoned}."
    }
  }
}
