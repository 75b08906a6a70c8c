// One leg of a finished flight, with its reckoning or its steering worked through beside a picture.
import extra/term_ui as ui
import extra/tui { Style }
import ./app { Review }
import ./bird { Leg }
import ./chart
import ./flight { Entry, Flight }
import ./grading { Grade, rounding_miles }
import ./ocean
import ./panels
import ./plane { Miles }
import ./steering { Steering, Verdict }
import ./styles
import ./target { Aim }
import ./wording { degrees, right }

pub fn show(flight: Flight, edit review: Review) {
  (index, count) = (review.selected_leg, flight.log.size)
  entry = flight.log[index]
  title = "Leg {index + 1} of {count}"
  ui.row(height: :fill, () => {
    match review.topic {
      :reckoning => reckoning_panels(title, entry, flight.grade(index))
      :steering => steering_panels(title, entry.leg, flight.aims[index], flight.steering(index))
    }
  })

  if ui.is_pressed(:up, help: "earlier leg") and index > 0 { review.selected_leg -= 1 }
  if ui.is_pressed(:down, help: "later leg") and index + 1 < count { review.selected_leg += 1 }
  if ui.is_pressed(:enter, help: "whole flight") or ui.is_pressed(:escape) {
    review.is_studying = false
  }

  panels.switch_key(edit review)
}

fn reckoning_panels(title: Str, entry: Entry, grade: Grade) {
  ui.panel(title, width: :fixed(panels.left_width), padding: (1, 0), () => {
    working(entry, grade)
    ui.label("")
    panels.bars(grade.charges)
    ui.label("")
    ui.text(diagnosis(entry, grade))
  })

  ui.panel("Close-up", width: :fill, () => chart.wind_triangle(entry, grade.answer))
}

fn working(entry: Entry, grade: Grade) {
  leg = entry.leg
  air_miles = miles_covered(ocean.airspeed_knots, leg.minutes)
  drift_miles = miles_covered(leg.wind.knots, leg.minutes)
  ui.label("Heading {degrees(leg.heading)} for {leg.minutes} minutes")
  ui.label("Wind {wording.wind(leg.wind)}")
  ui.label("")
  ui.label("east  north".pad_start(35), style: styles.faint)
  position_row("You began at", entry.from, styles.plain)
  step_row("Air run {degrees(leg.heading)}", air_miles, leg.air_run(), styles.plain)
  step_row("Drift   {degrees(leg.downwind())}", drift_miles, leg.drift(), styles.wind)
  position_row("Answer", grade.answer, styles.truth)
  position_row("You typed", entry.estimate, styles.believed)
  step_row("Miss", grade.error.length(), grade.error, styles.strong)
}

// A step's own length can be a mile off this, since its parts are rounded.
fn miles_covered(knots: Int, minutes: Int) -> Int { (knots * minutes + 30) / 60 }

fn position_row(name: Str, position: Miles, style: Style) {
  ui.label("{name.pad_end(21)}{right(position.east, 7)}{right(position.north, 7)}", style: style)
}

fn step_row(name: Str, miles: Int, step: Miles, style: Style) {
  ui.label(
    "{name.pad_end(12)}{right(miles, 6)} nm{signed(step.east)}{signed(step.north)}",
    style: style,
  )
}

fn signed(miles: Int) -> Text {
  (if miles > 0 { "+{miles}" } else { "{miles}" }).pad_start(7)
}

fn diagnosis(entry: Entry, grade: Grade) -> Text {
  // Exact work can miss by this much, and on a short leg that can look like a slip with the wind.
  if 0 < grade.charges.total() <= rounding_miles { return "Within rounding." }

  leg = entry.leg
  reminder =
    "A wind from {degrees(leg.wind.from)} carries the bird toward {degrees(leg.downwind())}."
  match grade.wind_use {
    :left_out => "You seem to have left out the wind. {reminder}"
    :reversed => "You seem to have reversed the wind. {reminder}"
    :speed_left_out => "The wind changed your speed too."
    :allowed_for if grade.charges.total() == 0 => "Exactly right."
    :allowed_for => {
      reckoned = wording.bearing_and_range(entry.estimate.minus(entry.from))
      "The bird made good {wording.bearing_and_range(leg.ground_run())}.\nYour reckoning was {reckoned}."
    }
  }
}

fn steering_panels(title: Str, leg: Leg, aim: Aim, graded: Steering?) {
  ui.panel(title, width: :fixed(panels.left_width), padding: (1, 0), () => {
    ui.label("Target     {aim.target.name()}", style: styles.land)
    ui.label("Course     {wording.course(aim)}", style: styles.land)
    ui.label("Wind       {wording.wind(leg.wind)}", style: styles.wind)
    if graded is some(grade) {
      ui.label(
        "Crosswind  {crosswind(steering.crosswind(grade.course, leg.wind))}",
        style: styles.wind,
      )
      ui.label("")
      ui.label("Best heading {degrees(grade.best)}", style: styles.truth)
      ui.label("You flew     {degrees(leg.heading)}", style: styles.believed)
      ui.label("Off by       {turn(grade.off)}", style: styles.strong)
      ui.label("")
      ui.text(sentence(grade.verdict))
    } else {
      ui.label("")
      ui.label("You flew     {degrees(leg.heading)}", style: styles.believed)
      ui.label("")
      ui.text("{aim.target.name()} was right here, so this leg's steering isn't graded.")
    }
  })

  ui.panel("Where each heading leads", width: :fill, () => chart.headings(leg, graded))
}

fn crosswind(from_right: F64) -> Text {
  knots = from_right.abs().round().to_int() else panic("a wind is finite")
  if knots == 0 { return "0 knots" }
  "{knots.with_noun("knot", "knots")} from the {if from_right > 0.0 { "right" } else { "left" }}"
}

fn turn(off: plane.Turn) -> Text {
  if off == 0 { "0°" } else { "{off.abs()}° {if off > 0 { "right" } else { "left" }}" }
}

table sentence(verdict: Verdict) -> Str {
  :good         => "Good: you were within 3° of the best heading."
  :no_allowance => "No allowance: you kept close to the course, and the wind carried the bird off it."
  :wrong_side   => "Wrong side: you turned away from the wind, and not into it."
  :wide         => "Wide: you were near neither the best heading nor the course."
}
