// The state of the interface, and what the student can do to it.
import ./flight { Flight }
import ./form { Form, Refusal }
import ./ocean { Ocean }

pub type Dialog = help | confirm_quit

pub data App {
  flight: Flight,
  form: Form = Form.for_heading(),
  // Why the last key was refused, if it was.
  refusal: Refusal? = none,
  // The position in the log of the leg that's selected in the debrief.
  selected_leg: Size = 0,
  is_studying: Bool = false,
  dialog: Dialog? = none,
}

pub fn App.new(take sea: Ocean) -> App { App { flight: Flight.new(sea) } }

// The form asks for a heading while the flight is steering, and for an estimate while it's
// reckoning, so its answer is always the one that the flight is waiting for.
pub fn App.enter(edit self) {
  answer = @form.enter() catch refusal {
    @refusal = refusal
    return
  }

  match answer {
    :heading(heading) => {
      // allow(slow-guard): the stage is checked once for a key
      @flight.steer(heading)
      @form = Form.for_estimate()
    }
    :estimate(position) => {
      // allow(slow-guard): the stage is checked once for a key
      @flight.log_estimate(position)
      @form = Form.for_heading()
    }
    :unfinished => {}
  }
}

pub fn App.retype_estimate(edit self) {
  // allow(slow-guard): the stage is checked once for a key
  @flight.retract_estimate()
  @form = Form.for_estimate()
}
