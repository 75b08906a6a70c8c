// The state of the interface, and what the student can do to it.
import ./flight { Flight, Outcome }
import ./form { Field, Form, Refusal }
import ./ocean { Ocean }
import ./plane { Bearing, Miles }
import ./target { Aim, Target }

// The two skills. The help has a page on each, and the debrief reviews one at a time.
pub type Topic = reckoning | steering

pub fn Topic.other(self) -> Topic {
  if self is :steering { :reckoning } else { :steering }
}

pub type Dialog = help(Topic) | confirm_quit

// What the student is entering. It means something only during the flight.
pub data Input {
  form: Form = Form.for_heading(),
  // While `form` takes a restatement, this is the form for the question that it interrupted.
  interrupted: Form? = none,
  // The target for the next heading that's flown.
  target: Target = :estuary,
  // Why the last key was refused, if it was.
  refusal: Refusal? = none,
}

// What the debrief and the study screen show. It means something only once the flight is over.
pub data Review {
  topic: Topic = :reckoning,
  // The selected leg's position in the log.
  selected_leg: Size = 0,
  is_studying: Bool = false,
}

pub data App {
  flight: Flight,
  input: Input = Input {},
  review: Review = Review {},
  dialog: Dialog? = none,
}

pub fn App.new(take sea: Ocean) -> App { App { flight: Flight.new(sea) } }

pub fn App.is_restating(self) -> Bool { @input.interrupted is not none }

// The present leg's target and course, which are settled once its heading is flown.
pub fn App.aim(self) -> Aim {
  if @flight.aims.get(@flight.log.size) is some(flown) { return flown }
  @input.target.aim(@flight.chart(), @flight.belief())
}

pub fn App.next_target(edit self) {
  // The flight is left alone, and so is what was typed.
  claim self == App { ..old self, input: Input { ..old @input, target: @input.target } }

  @input.target = @input.target.next(@flight.chart())
}

// Unless it's taking a restatement, the form asks for a heading while the flight is steering, and
// for an estimate while it's reckoning, so its answer is the one that the flight is waiting for.
pub fn App.enter(edit self) {
  // A heading that's typed is the one that's flown, and an estimate is logged as it was typed.
  spec typed = old @input.form
  spec was_restating = old @input.interrupted is not none
  claim every heading: Bearing {
    if typed.offers_heading(heading) {
      @flight.headings() == (old @flight).headings() + [heading] and @flight.log == old @flight.log
    }
  }

  // The leg keeps the target and the course that the screen had, and the next begins afresh.
  claim every heading: Bearing {
    if typed.offers_heading(heading) {
      @flight.aims == old @flight.aims + [(old self).aim()] and @input.target is :estuary
    }
  }

  claim every estimate: Miles {
    if typed.offers_estimate(estimate) and not was_restating {
      @flight.log.size == (old @flight.log).size + 1
        and @flight.log.last()?.estimate == estimate
        and @flight.headings() == (old @flight).headings()
    }
  }

  // A restatement is taken as it was typed, in place of being logged, and the question comes back.
  claim every position: Miles {
    if typed.offers_estimate(position) and was_restating {
      @flight.belief() == position
        and @flight.log.size == (old @flight.log).size
        and @flight.headings() == (old @flight).headings()
        and some(@input.form) == old @input.interrupted
        and @input.interrupted is none
    }
  }

  // Nothing else is flown, logged or restated, and no number with a point or a comma is.
  claim @flight == old @flight
    or (any heading: Bearing { typed.offers_heading(heading) })
    or (any estimate: Miles { typed.offers_estimate(estimate) })
  claim if typed.has_decimal_mark() { @flight == old @flight and @input.form == typed }

  // No digit is left over to become part of the next number.
  claim @flight == old @flight
    or (was_restating and some(@input.form) == old @input.interrupted)
    or every field: Field { @input.form.text(field).is_empty() }

  answer = @input.form.enter() catch refusal {
    @input.refusal = refusal
    return
  }

  match answer {
    :heading(heading) => {
      // allow(slow-guard): the stage is checked once for a key
      @flight.steer(heading, @input.target)
      @input.target = :estuary
      @input.form = Form.for_estimate()
    }
    :estimate(position) if @is_restating() => {
      // allow(slow-guard): the stage is checked once for a key
      @flight.restate(position)
      @close_restatement()
    }
    :estimate(position) => {
      // allow(slow-guard): the stage is checked once for a key
      @flight.log_estimate(position)
      @input.form = Form.for_heading()
    }
    :unfinished => {}
  }
}

pub fn App.retype_estimate(edit self) {
  // allow(slow-guard): the stage is checked once for a key
  @flight.retract_estimate()
  @input.target = :estuary
  @input.form = Form.for_estimate()
}

pub fn App.open_restatement(edit self) {
  require not @is_restating()

  // The fields open empty, and what was typed for the question is kept.
  claim @flight == old @flight and @input.interrupted == some(old @input.form)
  claim @input.form.focus is :east and every field: Field { @input.form.text(field).is_empty() }

  @input.interrupted = replace(edit @input.form, Form.for_estimate())
}

// Goes back to the question, with whatever had been typed there.
pub fn App.close_restatement(edit self) {
  claim @flight == old @flight
    and some(@input.form) == old @input.interrupted
    and @input.interrupted is none

  @input.form = @input.interrupted.take() else panic("a question was interrupted")
}

// Ends the flight, and opens its debrief on the reckoning. Whatever was being typed is dropped.
pub fn App.stop_early(edit self) {
  // Nothing that was typed is flown, logged or restated.
  claim @flight.log == old @flight.log and @flight.headings() == (old @flight).headings()
  claim @flight.stage() is :over(Outcome { ending: :stopped, .. })
  claim @dialog is none and not @review.is_studying and @review.topic is :reckoning

  // allow(slow-guard): the stage is checked once for a key
  @flight.stop()
  self = App { flight: @flight }
}
