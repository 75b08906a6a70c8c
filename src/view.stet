// Chooses the screen for the flight's stage, and has the keys that work on all of them.
import extra/term_ui as ui
import extra/tui
import ./app { App, Topic }
import ./bird { Bird }
import ./cockpit
import ./debrief
import ./flight { Flight }
import ./help
import ./ocean { Wind }
import ./plane
import ./steering
import ./study
import ./styles
import ./target { Aim }
import ./wording { clock }

// This runs again after every key, so change the state only inside a handler.
pub fn show(edit app: App) {
  // Only the debrief and the study screen may grade a leg, or work out where one led. Every run and
  // drift comes from `travel`, which a flight needs to move the bird, and the help for its table.
  claim never uses plane.travel except [debrief.show, study.show, Flight.steer, help.reckoning_page]

  // Only they may work out a best heading or a verdict, apart from the help's table, which isn't
  // given the leg.
  claim never uses steering.best_heading except [debrief.show, study.show, help.allowance_table]

  // No screen asks where the bird is, except through the calls whose claims say what they give
  // away.
  claim never uses Bird.position except [
    Flight.stage,
    Flight.can_retract,
    Flight.steer,
    Flight.take_fix,
    ocean.invent,
  ]

  // Only the debrief may get at the winds to come, by making the ocean again.
  claim never uses ocean.invent except [debrief.show]
  claim never uses Flight.restarted except [debrief.show]

  // Stopping gives out the track, so only the answer to "Abandon this flight?" may do it.
  claim never uses Flight.stop except [quit_dialog]

  // Those two screens are shown only once the flight is over.
  claim before debrief.show(shown, _) { shown.flight.stage() is :over(_) }
  claim before study.show(shown, _) { shown.stage() is :over(_) }

  ui.intercept_keys(_ => {
    app.input.refusal = none
    false
  })

  title_bar(app.flight)
  match app.flight.stage() {
    :steering(spell) if app.is_restating() => cockpit.restating(edit app, spell.wind, spell.minutes)
    :reckoning(leg, _) if app.is_restating() => cockpit.restating(edit app, leg.wind, leg.minutes)
    :steering(spell) => cockpit.steering(edit app, spell)
    :reckoning(leg, lookout) => cockpit.reckoning(edit app, leg, lookout)
    :sighting(island, position) => cockpit.sighting(edit app, island, position)
    :over(_) if app.review.is_studying => study.show(app.flight, edit app.review)
    :over(outcome) => debrief.show(edit app, outcome)
  }

  if ui.is_pressed(:char('?'), help: "help") { app.dialog = :help(first_page(app)) }
  if ui.is_pressed(:char('q'), help: "quit") { ask_to_quit(edit app) }

  // The form takes any character, so it has to come after the commands.
  if app.flight.stage() is :steering(_) | :reckoning(..) {
    ui.on_event(event => cockpit.type_into(edit app.input.form, event))
  }

  ui.key_help()
  match app.dialog {
    some(:help(page)) => help_dialog(edit app, page)
    some(:confirm_quit) => quit_dialog(edit app)
    none => {}
  }
}

// Q is next to the digits, and a flight can't be resumed.
fn ask_to_quit(edit app: App) {
  if app.flight.minutes_flown() == 0 or app.flight.stage() is :over(_) {
    ui.quit()
  } else {
    app.dialog = :confirm_quit
  }
}

fn quit_dialog(edit app: App) {
  // A flight is stopped only when the student asks, and only once it has a leg to debrief.
  claim before App.stop_early(asked) {
    asked.flight.can_stop() and last ui.is_pressed(key) returned true and key == :char('d')
  }

  ui.dialog("quit", "Abandon this flight?", () => {
    if ui.is_pressed(:char('y'), help: "quit") { ui.quit() }
    if ui.is_pressed(:char('n'), help: "fly on") or ui.is_pressed(:escape) { app.dialog = none }
    if app.flight.can_stop() and ui.is_pressed(:char('d'), help: "debrief") { app.stop_early() }
    ui.key_help()
  })
}

fn first_page(app: App) -> Topic {
  match app.flight.stage() {
    :steering(_) if not app.is_restating() => :steering
    :steering(_) | :reckoning(..) | :sighting(..) => :reckoning
    :over(_) => app.review.topic
  }
}

// At a sighting, the next leg's wind hasn't been stated yet.
fn present_leg(app: App) -> (Aim, Wind)? {
  match app.flight.stage() {
    :steering(spell) => (app.aim(), spell.wind)
    :reckoning(leg, _) => (app.aim(), leg.wind)
    :sighting(..) | :over(_) => none
  }
}

fn help_dialog(edit app: App, page: Topic) {
  ui.dialog("help", help.title(page), width: :fixed(74), () => {
    match page {
      :reckoning => help.reckoning_page()
      :steering => help.steering_page(present_leg(app))
    }

    if ui.is_pressed(:left, help: "turn the page") or ui.is_pressed(:right, help: "turn the page") {
      app.dialog = :help(page.other())
    }

    if ui.is_pressed(:escape, help: "close") { app.dialog = none }
    for key in [tui.Key.enter, :char('?'), :char('q')] {
      if ui.is_pressed(key) { app.dialog = none }
    }
  })
}

fn title_bar(flight: Flight) {
  ui.row(gap: 2, padding: (1, 0), () => {
    ui.label("Navigate Like a Godwit", style: styles.strong)
    ui.label("ocean {flight.ocean_number()}", style: styles.faint)
    ui.spacer()
    ui.label("flown {clock(flight.minutes_flown())}, strength for {clock(flight.minutes_left())}")
  })
}
