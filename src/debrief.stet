// The screen after a flight: both tracks, and where the error came from.
import extra/term_ui as ui
import extra/tui { Run }
import ./app { App }
import ./bird { Leg }
import ./chart
import ./flight { Flight, Outcome }
import ./grading { Charges }
import ./ocean
import ./restatement { WrongRestatement }
import ./steering { Verdict }
import ./styles
import ./wording { degrees, right }

const bar_width = 10

// The air run and the drift are each rounded, so exact work can miss a leg's answer by this much.
pub const rounding_miles = 1

pub fn show(edit app: App, outcome: Outcome) {
  ui.row(height: :fill, () => {
    ui.column(width: :fixed(39), () => {
      ui.panel(outcome.ending.title, padding: (1, 0), () => summary(app, outcome))
      if app.is_reviewing_steering {
        ui.panel(
          "Steering on each leg",
          height: :fill,
          padding: (1, 0),
          () => headings(edit app, outcome.unlogged),
        )
      } else {
        ui.panel(
          "Error on each leg, in nm",
          height: :fill,
          padding: (1, 0),
          () => legs(edit app, outcome.unlogged),
        )
      }
    })

    ui.panel("Chart", width: :fill, () => {
      chart.both_tracks(app.flight.chart(), app.flight.log, outcome.track)
    })
  })

  if ui.is_pressed(:enter, help: "study the leg") { app.is_studying = true }
  switch_key(edit app)
  if ui.is_pressed(:char('r'), help: "fly it again") {
    app = App { flight: app.flight.restarted() }
  }

  if ui.is_pressed(:char('n'), help: "next ocean") {
    app = App.new(ocean.invent(app.flight.ocean_number() +% 1))
  }
}

pub fn switch_key(edit app: App) {
  other = if app.is_reviewing_steering { "reckoning" } else { "steering" }
  if ui.is_pressed(:char('s'), help: other) {
    app.is_reviewing_steering = not app.is_reviewing_steering
  }
}

fn summary(app: App, outcome: Outcome) {
  flight = app.flight
  end = outcome.track.last() else panic("a track has its start")
  to_estuary = end.minus(flight.chart().estuary).length()
  ui.label("{outcome.ending.bird_state} {to_estuary} nm from the estuary,")

  // The student's reckoning goes only as far as their log.
  gap = outcome.track[flight.log.size].minus(flight.belief()).length()
  if outcome.unlogged is none {
    ui.label("{gap} nm from where you reckoned.")
  } else {
    ui.label("and {gap} nm out when leg {flight.log.size + 1} began.")
  }

  verdicts = flight.verdicts()
  good = verdicts.count(verdict => verdict is :good)
  ui.label("Steered well on {good} of {verdicts.size.with_noun("leg", "legs")}.")
  if not app.is_reviewing_steering {
    ui.label("")
    bars(flight.charges())
    wrong = restatement.worst(flight.log, outcome.track)
    if wrong is some(worst) {
      ui.label("Leg {worst.leg} was restated {worst.miles} nm out.")
    }

    if shown_advice(flight, wrong) is some(shown) { ui.text(shown.text, style: styles.faint) }
  } else if commonest_fault(verdicts) is some(fault) {
    ui.label("")
    ui.text(fault.text, style: styles.faint)
  }
}

pub fn bars(charges: Charges) {
  bar("Forgotten wind", charges.wind, charges.total())
  bar("Wrong direction", charges.direction, charges.total())
  bar("Wrong distance", charges.distance, charges.total())
}

fn bar(name: Str, miles: Size, total: Int) {
  filled = if miles == 0 { 0 } else { (bar_width * miles).ceil_div(total) }
  ui.styled_text(
    [
      Run { text: name.pad_end(16) },
      Run { text: "■".repeat(filled), style: styles.believed },
      Run { text: "·".repeat(bar_width - filled), style: styles.faint },
      Run { text: "{right(miles, 6)} nm", style: styles.strong },
    ],
    wraps: false,
  )
}

table Advice      | text: Str {
  flawless        | "Flawless. A godwit would follow you anywhere."
  exact           | "Your reckoning was exact."
  within_rounding | "Within rounding on every leg."
  wind            | "Next time, add the drift. It points away from where the wind is from."
  direction       | "Next time, check the signs and that sine is east, and work between the table's columns."
  distance        | "Next time, halve the minutes: at 30 knots, that's the air run in miles."
}

fn shown_advice(flight: Flight, wrong: WrongRestatement?) -> Advice? {
  // A flight with a wrong restatement is never praised, and loses no advice on a miss.
  claim if wrong is not none { result is none | some(:wind | :direction | :distance) }
  claim if wrong is none or flight.worst_miss() >= 2 { result == some(advice(flight)) }

  earned = advice(flight)
  if wrong is not none and earned is :flawless | :exact | :within_rounding { return none }
  earned
}

fn advice(flight: Flight) -> Advice {
  // Praise is for a flight with no miss, and nobody is told off unless a leg misses by 2 nm or
  // more.
  claim (result is :flawless | :exact) == (flight.worst_miss() == 0)
  claim (result is :within_rounding) == (flight.worst_miss() == 1)

  // A flight is flawless only if it also lands, with every graded leg steered well.
  claim (result is :flawless)
    == (flight.worst_miss() == 0
      and flight.stage() is :over(Outcome { ending: :landfall, .. })
      and every verdict in flight.verdicts() { verdict is :good })

  // Advice is on the cause with the largest total. A tie goes to wind, and then to direction.
  spec totals = flight.charges()
  spec largest = max(totals.wind, max(totals.direction, totals.distance))
  claim match result {
    :wind => totals.wind == largest
    :direction => totals.direction == largest and totals.wind < largest
    :distance => totals.distance == largest and max(totals.wind, totals.direction) < largest
    :flawless | :exact | :within_rounding => true
  }

  (charges, worst_miss) = (flight.charges(), flight.worst_miss())
  if worst_miss == 0 {
    has_landed = flight.stage() is :over(outcome) and outcome.ending is :landfall
    has_steered_well = flight.verdicts().all(verdict => verdict is :good)
    return if has_landed and has_steered_well { :flawless } else { :exact }
  }

  if worst_miss <= rounding_miles { return :within_rounding }
  if charges.wind >= max(charges.direction, charges.distance) { return :wind }
  if charges.direction >= charges.distance { :direction } else { :distance }
}

fn legs(edit app: App, unlogged: Leg?) {
  ui.label("leg  min wind   dir   dist   miss", style: styles.faint)
  app.selected_leg = ui.list("legs", app.flight.log.size, app.selected_leg, index => {
    ui.label(
      table_row("{index + 1}", app.flight.log[index].leg.minutes, app.flight.grade(index).charges)
    )
  })

  // It has nothing to grade or study, but the minutes wouldn't add up without it.
  if unlogged is some(leg) {
    number = app.flight.log.size + 1
    ui.label("{right(number, 3)} {right(leg.minutes, 4)} not logged", style: styles.faint)
  }

  ui.label(table_row("all", app.flight.minutes_flown(), app.flight.charges()), style: styles.strong)
}

fn table_row(name: Str, minutes: Int, charges: Charges) -> Text {
  causes = "{right(charges.wind, 4)} {right(charges.direction, 5)} {right(charges.distance, 6)}"
  "{name.pad_start(3)} {right(minutes, 4)} {causes} {right(charges.total(), 6)}"
}

table SteeringAdvice | text: Str {
  no_allowance       | "Next time, allow for the wind: turn from the course toward where it blows from."
  wrong_side         | "Next time, turn into the wind, and not away from it. You allowed for it on the wrong side."
  wide               | "Next time, start from the target's bearing, and turn as far as the help's table says."
}

fn commonest_fault(verdicts: [Verdict]) -> SteeringAdvice? {
  claim (result is none) == every verdict in verdicts { verdict is :good }

  // A tie goes to no allowance, and then to the wrong side.
  spec first = verdicts.count(verdict => verdict is :no_allowance)
  spec second = verdicts.count(verdict => verdict is :wrong_side)
  spec third = verdicts.count(verdict => verdict is :wide)
  claim match result {
    some(:no_allowance) => first > 0 and first >= second and first >= third
    some(:wrong_side) => second > first and second >= third
    some(:wide) => third > first and third > second
    none => true
  }

  no_allowance = verdicts.count(verdict => verdict is :no_allowance)
  wrong_side = verdicts.count(verdict => verdict is :wrong_side)
  wide = verdicts.count(verdict => verdict is :wide)
  if no_allowance + wrong_side + wide == 0 { return none }
  if no_allowance >= max(wrong_side, wide) { return :no_allowance }
  if wrong_side >= wide { :wrong_side } else { :wide }
}

fn headings(edit app: App, unlogged: Leg?) {
  ui.label("leg course best yours verdict", style: styles.faint)
  app.selected_leg = ui.list("legs", app.flight.log.size, app.selected_leg, index => {
    ui.label(heading_row(app.flight, index, app.flight.log[index].leg))
  })

  // It's outside the list, since it can't be studied.
  if unlogged is some(leg) { ui.label(heading_row(app.flight, app.flight.log.size, leg)) }
}

fn heading_row(flight: Flight, index: Size, leg: Leg) -> Text {
  (course, best, verdict) = match flight.steering(index) {
    some(graded) => (degrees(graded.course), degrees(graded.best), graded.verdict.title)
    none => ("   -", "   -", "-")
  }

  "{right(index + 1, 3)}   {course} {best}  {degrees(leg.heading)} {verdict}"
}
