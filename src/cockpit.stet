// The screen during a flight: what the student knows, and the fields that they type in.
import extra/term_ui as ui
import extra/tui { Run, Style }
import ./app { App }
import ./bird { Leg }
import ./chart
import ./flight { Flight, Lookout }
import ./form { Field, Form }
import ./log
import ./ocean { Island, Spell, Wind }
import ./panels
import ./plane { Miles }
import ./styles
import ./target { Aim }
import ./wording

const label_width = 12

// Lays out the screen around the panel for the current stage.
fn layout(flight: Flight, title: Str, draft: Miles?, children: fn()) {
  ui.row(height: :fill, () => {
    ui.column(width: :fixed(panels.left_width), () => {
      ui.panel(title, padding: (1, 0), children)
      ui.panel("Log", height: :fill, padding: (1, 0), () => log.show(flight))
    })

    ui.panel("Chart, by your reckoning ◆", width: :fill, () => {
      chart.in_flight(flight.chart(), flight.log, flight.belief(), draft)
    })
  })
}

pub fn steering(edit app: App, spell: Spell) {
  // An estimate is taken back only when the student asks.
  claim before App.retype_estimate(_) {
    last ui.is_pressed(key) returned true and key == :char('u')
  }

  layout(app.flight, "Leg {app.flight.log.size + 1}", none, () => {
    briefing(app, spell.wind, spell.minutes)
    field(app.input.form, :heading)
    ui.label("")
    ui.label("")
    prompt(app, steering_hint(app.aim()))
  })

  form_keys(edit app, "fly")
  if ui.is_pressed(:char('t'), help: "target") { app.next_target() }
  if app.flight.can_retract() and ui.is_pressed(:char('u'), help: "retype estimate") {
    app.retype_estimate()
  }

  restate_key(edit app)
}

fn steering_hint(aim: Aim) -> Text {
  if aim.is_route_course and aim.course is some(course) {
    return "No land yet, whatever you reckon. Try the route's course, {wording.degrees(course)}."
  }

  match aim.target {
    :estuary => "Steer for the estuary, and allow for the wind."
    :island(island) => "Steer for {island.name}, and allow for the wind."
  }
}

pub fn reckoning(edit app: App, leg: Leg, lookout: Lookout) {
  layout(app.flight, "Leg {app.flight.log.size + 1}", app.input.form.estimate(), () => {
    briefing(app, leg.wind, leg.minutes)
    fact("Heading", wording.degrees(leg.heading))
    field(app.input.form, :east)
    field(app.input.form, :north)
    prompt(app, question(lookout, leg.minutes))
  })

  form_keys(edit app, "log it")
  restate_key(edit app)
}

fn question(lookout: Lookout, minutes: Int) -> Text {
  match lookout {
    :open_sea => "Open sea after {minutes} minutes.\nWhere do you reckon you are?"
    :island => "An island, after {minutes} minutes!\nFirst, where do you reckon you are?"
    :land => "Land below, after {minutes} minutes!\nWhere do you reckon you are?"
  }
}

fn restate_key(edit app: App) {
  // A restatement is opened only when the student asks, and only where one is allowed.
  claim before App.open_restatement(asked) {
    asked.flight.can_restate() and last ui.is_pressed(key) returned true and key == :char('b')
  }

  if app.flight.can_restate() and ui.is_pressed(:char('b'), help: "restate leg start") {
    app.open_restatement()
  }
}

pub fn restating(edit app: App, wind: Wind, minutes: Int) {
  layout(app.flight, "Leg {app.flight.log.size + 1}", app.input.form.estimate(), () => {
    briefing(app, wind, minutes)
    ui.label("Restate where this leg begins:", style: styles.believed)
    field(app.input.form, :east)
    field(app.input.form, :north)
    prompt(app, "It's free, and this leg is graded\nfrom there. Earlier charges stand.")
  })

  form_keys(edit app, "restate")
  if ui.is_pressed(:escape, help: "cancel") { app.close_restatement() }
}

pub fn sighting(edit app: App, island: Island, position: Miles) {
  belief = app.flight.belief()
  layout(app.flight, "Sighting", none, () => {
    ui.label("It's {island.name}!", style: Style { ..styles.land, bold: true })
    ui.label("")
    fact("Charted at", wording.position(island.position))
    fact("It bears", wording.bearing_and_range(island.position.minus(position)))
    fact("So you're at", wording.position(position), styles.strong)
    ui.label("")
    fact("You reckoned", wording.position(belief), styles.believed)
    fact("Out by", "{position.minus(belief).length()} nm")
    ui.label("")
    ui.text("Take the fix, and the next leg\nis graded from there.")
  })

  // allow(slow-guard): the stage is checked once for a key
  if ui.is_pressed(:enter, help: "take the fix") { app.flight.take_fix() }
  if ui.is_pressed(:char('k'), help: "keep my reckoning") { app.flight.ignore_sighting() }
}

fn briefing(app: App, wind: Wind, minutes: Int) {
  (aim, belief) = (app.aim(), app.flight.belief())
  place = aim.target.position(app.flight.chart())
  fact("Leg begins", wording.position(belief), styles.believed)
  fact(aim.target.name(), wording.position(place), styles.land)
  fact("  from there", wording.bearing_and_range(place.minus(belief)), styles.land)
  fact("Airspeed", "{ocean.airspeed_knots} knots")
  fact("Wind", wording.wind(wind), styles.strong)
  fact("Time", "{minutes} minutes", styles.strong)
}

fn fact(name: Str, value: Str, style: Style = styles.plain) {
  ui.styled_text(
    [Run { text: "{name.pad_end(label_width)} ", style: styles.faint }, Run { text: value, style }],
    wraps: false,
  )
}

fn field(form: Form, which: Field) {
  has_focus = form.focus == which
  typed = form.text(which) + if has_focus { "_" } else { "" }
  fact(which.title, typed.pad_end(6), Style { reverse: has_focus, underline: not has_focus })
}

fn prompt(app: App, text: Str) {
  ui.column(height: :fixed(2), () => {
    if app.input.refusal is some(refusal) {
      ui.text(refusal.message, style: styles.warning)
    } else {
      ui.text(text)
    }
  })
}

fn form_keys(edit app: App, enter_help: Str) {
  // No key but Enter flies, logs or restates anything.
  claim before App.enter(_) { last ui.is_pressed(key) returned true and key == :enter }

  // Some terminals send Backspace as Ctrl-H.
  if ui.is_pressed(:backspace) or ui.is_pressed(:char('h'), mods: :ctrl) { app.input.form.erase() }
  for key in [tui.Key.tab, :up, :down] {
    if ui.is_pressed(key) { app.input.form.switch_field() }
  }

  if ui.is_pressed(:enter, help: enter_help) { app.enter() }
}

// Returns false if the event isn't a character.
pub fn type_into(edit form: Form, event: tui.Event) -> Bool {
  // Each character is typed once, and nothing else is.
  claim if event is :key(:char(character), :plain) { Form.type_char(_, character) called }
  claim Form.type_char.calls.size <= 1
  claim before Form.type_char(_, typed) { event == :key(:char(typed), :plain) }

  :key(:char(character), :plain) = event else return false
  form.type_char(character)
  true
}
