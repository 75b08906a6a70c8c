// The debrief's table, which has a row for each leg that was flown.
import extra/term_ui as ui
import ./app { Review, Topic }
import ./bird { Leg }
import ./flight { Flight }
import ./grading { Charges }
import ./styles
import ./wording { degrees, right }

table title(topic: Topic) -> Str {
  :reckoning => "Error on each leg, in nm"
  :steering  => "Steering on each leg"
}

table column_names(topic: Topic) -> Str {
  :reckoning => "leg  min wind   dir   dist   miss"
  :steering  => "leg course best yours verdict"
}

pub fn show(flight: Flight, unlogged: Leg?, edit review: Review) {
  topic = review.topic
  ui.panel(title(topic), height: :fill, padding: (1, 0), () => {
    ui.label(column_names(topic), style: styles.faint)
    review.selected_leg = ui.list("legs", flight.log.size, review.selected_leg, index => {
      logged_row(topic, flight, index)
    })

    // It's outside the list, since it can't be studied.
    if unlogged is some(leg) { unlogged_row(topic, flight, leg) }
    if topic is :reckoning {
      ui.label(error_cells("all", flight.minutes_flown(), flight.charges()), style: styles.strong)
    }
  })
}

fn logged_row(topic: Topic, flight: Flight, index: Size) {
  leg = flight.log[index].leg
  match topic {
    :reckoning => ui.label(error_cells("{index + 1}", leg.minutes, flight.grade(index).charges))
    :steering => ui.label(steering_cells(flight, index, leg))
  }
}

// This leg has no estimate to grade, but the minutes wouldn't add up without it.
fn unlogged_row(topic: Topic, flight: Flight, leg: Leg) {
  index = flight.log.size
  match topic {
    :reckoning =>
      ui.label("{right(index + 1, 3)} {right(leg.minutes, 4)} not logged", style: styles.faint)
    :steering => ui.label(steering_cells(flight, index, leg))
  }
}

fn error_cells(name: Str, minutes: Int, charges: Charges) -> Text {
  causes = "{right(charges.wind, 4)} {right(charges.direction, 5)} {right(charges.distance, 6)}"
  "{name.pad_start(3)} {right(minutes, 4)} {causes} {right(charges.total(), 6)}"
}

fn steering_cells(flight: Flight, index: Size, leg: Leg) -> Text {
  (course, best, verdict) = match flight.steering(index) {
    some(graded) => (degrees(graded.course), degrees(graded.best), graded.verdict.title)
    none => ("   -", "   -", "-")
  }

  "{right(index + 1, 3)}   {course} {best}  {degrees(leg.heading)} {verdict}"
}
