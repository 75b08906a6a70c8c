import ./pilot
import ./samples { at, calm, strait, westerly }

fn after(headings: [Bearing]) -> Bird {
  var bird = Bird.new(strait())
  for heading in headings { bird.fly(heading) }
  bird
}

test "a wind from the west blows the bird east" {
  leg = Leg { heading: 0, wind: westerly, minutes: 120 }
  expect leg.air_run() == at(0, 60) and leg.drift() == at(20, 0)
  expect after([0]).position() == at(120, 160)
}

test "an island cuts a leg short, and the next leg has the rest of its minutes" {
  bird = after([0, 0])
  expect bird.position() == at(120, 205) and bird.island_in_sight()?.name == "Tern Rock"
  expect bird.ahead[0] == Spell { wind: calm, minutes: 150 }
  expect bird.minutes_flown() == 210 and bird.minutes_left() == 330
}

test "the bird isn't stopped again as it flies past the island" {
  bird = after([0, 0, 0])
  expect bird.position() == at(120, 280) and bird.island_in_sight() is none
  expect not bird.has_landed()
}

test "an island is sighted again on the way back" {
  expect after([0, 0, 0, 180]).position() == at(120, 225)
}

test "the last leg ends at the coast" {
  bird = after([0, 0, 0, 0])
  expect bird.has_landed() and bird.legs.map(leg => leg.minutes) == [120, 90, 150, 40]
}

test "a bird that flies the wrong way uses up the weather" {
  bird = after([180, 180, 180])
  expect bird.ahead.is_empty() and not bird.has_landed() and bird.minutes_flown() == 540
}

test "each minute is flown in the wind that was forecast for it" (
  number: u32,
  headings: [Bearing],
) {
  var bird = Bird.new(ocean.invent(number))
  for heading in headings {
    if not bird.ahead.is_empty() { bird.fly(heading) }
  }

  flown = bird.legs.flat_map(leg => List.filled(leg.minutes, leg.wind))
  forecast = bird.sea.weather.flat_map(spell => List.filled(spell.minutes, spell.wind))
  expect flown == forecast[..bird.minutes_flown()]
}

test "a good navigator crosses every ocean, and seldom sights an island" {
  var legs = 0, sightings = 0
  for number in 0..1000 {
    var bird = Bird.new(ocean.invent(u32(number)))
    while not bird.has_landed() {
      expect not bird.ahead.is_empty()
      bird.fly(pilot.best_heading(bird))
      legs += 1
      if bird.island_in_sight() is not none { sightings += 1 }
    }
  }

  expect legs / 20 < sightings < legs / 6
}
