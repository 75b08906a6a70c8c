// Plays the whole interface with no terminal.
import extra/term_ui as ui
import extra/tui
import ./app { App }
import ./ocean { Ocean }
import ./samples
import ./view

pub data Player { app: App, session: ui.Session }

pub fn Player.new(take sea: Ocean, size: (Int, Int) = (80, 24)) -> Player {
  Player { app: App.new(sea), session: ui.Session.new(size) }
}

// Most examples are on this ocean. Its first leg runs for 240 minutes from 139 E, 500 N.
pub fn Player.on_ocean_12(keys: Str = "") -> Player {
  var player = Player.new(ocean.invent(12))
  _ = player.press(keys)
  player
}

pub fn Player.frame_after(edit self, keys: Str) -> tui.Frame {
  @session.send_keys(keys)
  @session.render((edit provider) => with ui.View = edit provider { view.show(edit @app) })
}

// Returns the text on the screen after these keys.
pub fn Player.press(edit self, keys: Str) -> Text { @frame_after(keys).text() }

// Flies north until the debrief, and takes no fix.
pub fn Player.finish(edit self) {
  loop {
    _ = @press(match @app.flight.stage() {
      :steering(_) => "0\r"
      :reckoning(..) => "0\r0\r"
      :sighting(..) => "k"
      :over(_) => return
    })
  }
}

// These cross `samples.strait`. The student forgets the first leg's wind, and slips on no other.
pub const keys_to_sighting = "0\r100\r160\r" + "0\r100\r205\r"
pub const keys_to_landfall = keys_to_sighting + "\r" + "0\r120\r280\r" + "0\r120\r300\r"

// These cross ocean 12 with exact reckoning. The first student flies each best heading.
pub const well_steered = "115\r272 449\r" + "096\r415 394\r" + "119\r552 342\r" + "119\r664 298\r"

pub const badly_steered = "111\r275 457\r"
  + "126\r356 382\r\r"
  + "119\r399 349\r"
  + "030\r491 459\r"
  + "143\r586 371\r"
  + "129\r664 298\r"

// Returns the screen after these keys on `samples.strait`.
pub fn screen_after(keys: Str) -> Text {
  var player = Player.new(samples.strait())
  player.press(keys)
}

// Returns the screen after these keys on ocean 12.
pub fn on_ocean_12(keys: Str) -> Text {
  var player = Player.on_ocean_12()
  player.press(keys)
}
