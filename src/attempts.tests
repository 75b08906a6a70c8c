// Drawn legs, for tests that play whole flights by their keys.
import ./ocean
import ./player { Player }
import ./reading { shown_course }
import ./samples { at }

// Where a student may believe that they are. Few drawn positions would be an island, or ashore.
pub type Place = at_sea(i8, i8) | on_island(u8) | ashore

fn Place.keys(self, sea: ocean.Chart) -> Text {
  position = match self {
    :at_sea(east, north) => at(400 + 2 * Int(east), 400 + 2 * Int(north))
    :on_island(choice) => sea.islands[choice % 3].position
    :ashore => sea.estuary
  }

  "{position.east} {position.north}\r"
}

// What the student does on one leg. The heading is a turn from the course, so that it's often near.
pub data Attempt {
  presses_of_t: u8,
  restated_before: Place?,
  turn: i8,
  restated_after: Place?,
  estimate: Place,
  retyped: Place?,
  takes_fix: Bool,
}

fn restate_if_allowed(edit player: Player, place: Place?) {
  if place is some(believed) and player.app.flight.can_restate() {
    _ = player.press("b" + believed.keys(player.app.flight.chart()))
  }
}

// Flies one leg, and returns the heading with the screen that it was flown from. Given a
// `heading`, it flies that in place of its own.
pub fn Attempt.fly(self, edit player: Player, heading: Int? = none) -> (Int, Text) {
  sea = copy player.app.flight.chart()
  targeting = "t".repeat(@presses_of_t % 5)
  _ = player.press(targeting)
  restate_if_allowed(edit player, @restated_before)
  screen = player.press("")
  flown = heading else ((shown_course(screen) else 0) + @turn).floor_mod(360)
  _ = player.press("{flown}\r")
  restate_if_allowed(edit player, @restated_after)
  _ = player.press(@estimate.keys(sea))
  if @retyped is some(place) and player.app.flight.can_retract() {
    _ = player.press(targeting + "u" + place.keys(sea))
  }

  if player.app.flight.stage() is :sighting(..) {
    _ = player.press(if @takes_fix { "\r" } else { "k" })
  }

  (flown, screen)
}
