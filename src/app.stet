// The state of the interface, and what the student can do to it.
import ./flight { Flight, Outcome }
import ./form { Field, Form, Refusal }
import ./ocean { Ocean }
import ./plane { Bearing, Miles }
import ./target { Aim, Target }

// The two skills. The help has a page on each, and the debrief reviews one at a time.
pub type Topic = reckoning | steering

pub fn Topic.other(self) -> Topic {
  if self is :steering { :reckoning } else { :steering }
}

pub type Dialog = help(Topic) | confirm_quit

pub data App {
  flight: Flight,
  form: Form = Form.for_heading(),
  // While `form` takes a restatement, this is the form for the question that it interrupted.
  interrupted: Form? = none,
  // The target for the next heading that's flown.
  target: Target = :estuary,
  // Why the last key was refused, if it was.
  refusal: Refusal? = none,
  // The position in the log of the leg that's selected in the debrief.
  selected_leg: Size = 0,
  is_studying: Bool = false,
  // What the debrief and the study screen show.
  topic: Topic = :reckoning,
  dialog: Dialog? = none,
}

pub fn App.new(take sea: Ocean) -> App { App { flight: Flight.new(sea) } }

pub fn App.is_restating(self) -> Bool { @interrupted is not none }

// The present leg's target and course, which are settled once its heading is flown.
pub fn App.aim(self) -> Aim {
  if @flight.aims.get(@flight.log.size) is some(flown) { return flown }
  @target.aim(@flight.chart(), @flight.belief())
}

pub fn App.next_target(edit self) {
  // The flight is left alone, and so is what was typed.
  claim self == App { ..old self, target: @target }

  @target = @target.next(@flight.chart())
}

// Unless it's taking a restatement, the form asks for a heading while the flight is steering, and
// for an estimate while it's reckoning, so its answer is the one that the flight is waiting for.
pub fn App.enter(edit self) {
  // A heading that's typed is the one that's flown, and an estimate is logged as it was typed.
  spec typed = old @form
  spec was_restating = old @interrupted is not none
  claim every heading: Bearing {
    if typed.offers_heading(heading) and not typed.has_decimal_mark() {
      @flight.headings() == (old @flight).headings() + [heading] and @flight.log == old @flight.log
    }
  }

  // The leg keeps the target and the course that the screen had, and the next begins afresh.
  claim every heading: Bearing {
    if typed.offers_heading(heading) and not typed.has_decimal_mark() {
      @flight.aims == old @flight.aims + [(old self).aim()] and @target is :estuary
    }
  }

  claim every estimate: Miles {
    if typed.offers_estimate(estimate) and not typed.has_decimal_mark() and not was_restating {
      @flight.log.size == (old @flight.log).size + 1
        and @flight.log.last()?.estimate == estimate
        and @flight.headings() == (old @flight).headings()
    }
  }

  // A restatement is taken as it was typed, in place of being logged, and the question comes back.
  claim every position: Miles {
    if typed.offers_estimate(position) and not typed.has_decimal_mark() and was_restating {
      @flight.belief() == position
        and @flight.log.size == (old @flight.log).size
        and @flight.headings() == (old @flight).headings()
        and some(@form) == old @interrupted
        and @interrupted is none
    }
  }

  // Nothing else is flown, logged or restated, and no number with a point or a comma is.
  claim @flight == old @flight
    or (any heading: Bearing { typed.offers_heading(heading) })
    or (any estimate: Miles { typed.offers_estimate(estimate) })
  claim if typed.has_decimal_mark() { @flight == old @flight and @form == typed }

  // No digit is left over to become part of the next number.
  claim @flight == old @flight
    or (was_restating and some(@form) == old @interrupted)
    or every field: Field { @form.text(field).is_empty() }

  answer = @form.enter() catch refusal {
    @refusal = refusal
    return
  }

  match answer {
    :heading(heading) => {
      // allow(slow-guard): the stage is checked once for a key
      @flight.steer(heading, @target)
      @target = :estuary
      @form = Form.for_estimate()
    }
    :estimate(position) if @is_restating() => {
      // allow(slow-guard): the stage is checked once for a key
      @flight.restate(position)
      @stop_restating()
    }
    :estimate(position) => {
      // allow(slow-guard): the stage is checked once for a key
      @flight.log_estimate(position)
      @form = Form.for_heading()
    }
    :unfinished => {}
  }
}

pub fn App.retype_estimate(edit self) {
  // allow(slow-guard): the stage is checked once for a key
  @flight.retract_estimate()
  @target = :estuary
  @form = Form.for_estimate()
}

pub fn App.start_restating(edit self) {
  require not @is_restating()

  // The fields open empty, and what was typed for the question is kept.
  claim @flight == old @flight and @interrupted == some(old @form)
  claim @form.focus is :east and every field: Field { @form.text(field).is_empty() }

  @interrupted = replace(edit @form, Form.for_estimate())
}

// Goes back to the question, with whatever had been typed there.
pub fn App.stop_restating(edit self) {
  claim @flight == old @flight and some(@form) == old @interrupted and @interrupted is none

  @form = @interrupted.take() else panic("a question was interrupted")
}

// Ends the flight, and opens its debrief on the reckoning. Whatever was being typed is dropped.
pub fn App.stop_early(edit self) {
  // Nothing that was typed is flown, logged or restated.
  claim @flight.log == old @flight.log and @flight.headings() == (old @flight).headings()
  claim @flight.stage() is :over(Outcome { ending: :stopped, .. })
  claim @dialog is none and not @is_studying and @topic is :reckoning

  // allow(slow-guard): the stage is checked once for a key
  @flight.stop()
  self = App { flight: @flight }
}
