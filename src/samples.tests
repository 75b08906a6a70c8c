// Oceans that are simple enough to work by hand.
import ./ocean { Chart, Headland, Island, Ocean, Spell, Wind }
import ./plane { Miles }

pub fn at(east: Int, north: Int) -> Miles { Miles { east, north } }

// A mile each way is a miss of 1 nm, and two miles either way is 2 nm or more.
pub type Slip = Int where -2 <= it <= 2

pub const westerly = Wind { from: 270, knots: 10 }
pub const calm = Wind { from: 0, knots: 0 }

// Heading north on every leg, the bird is blown to (120, 160), sights the island from (120, 205)
// after 90 calm minutes, goes on to (120, 280) and lands at (120, 300) after 40 minutes more.
pub fn strait() -> Ocean {
  Ocean {
    number: 7,
    chart: Chart {
      start: at(100, 100),
      estuary: at(120, 300),
      mainland: [Headland { center: at(120, 400), radius: 100 }],
      islands: [Island { name: "Tern Rock", position: at(129, 217) }],
    },
    weather: [
      Spell { wind: westerly, minutes: 120 },
      Spell { wind: calm, minutes: 240 },
      Spell { wind: calm, minutes: 180 },
    ],
  }
}
