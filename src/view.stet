// Chooses the screen for the flight's stage, and has the keys that work on all of them.
import extra/term_ui as ui
import ./app { App }
import ./cockpit
import ./debrief
import ./flight { Flight }
import ./study
import ./styles
import ./wording { clock }

// This runs again after every key, so change the state only inside a handler.
pub fn show(edit app: App) {
  ui.intercept_keys(_ => {
    app.refusal = none
    false
  })

  title_bar(app.flight)
  match app.flight.stage() {
    :steering(spell) => cockpit.steering(edit app, spell)
    :reckoning(leg, lookout) => cockpit.reckoning(edit app, leg, lookout)
    :sighting(island, position) => cockpit.sighting(edit app, island, position)
    :over(_) if app.is_studying => study.show(edit app)
    :over(outcome) => debrief.show(edit app, outcome)
  }

  if ui.is_pressed(:char('q'), help: "quit") { ui.quit() }
  ui.key_help()
}

fn title_bar(flight: Flight) {
  ui.row(gap: 2, padding: (1, 0), () => {
    ui.label("Navigate Like a Godwit", style: styles.strong)
    ui.label("ocean {flight.sea().number}", style: styles.faint)
    ui.spacer()
    ui.label("flown {clock(flight.minutes_flown())}, strength for {clock(flight.minutes_left())}")
  })
}
