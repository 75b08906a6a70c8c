// What a leg is steered for, and the course that the student is given to it.
import ./ocean { Chart, Island }
import ./plane { Bearing, Miles }

pub type Target = estuary | island(Island)

pub fn Target.name(self) -> Str {
  match self {
    :estuary => "Estuary"
    :island(island) => island.name
  }
}

pub fn Target.position(self, sea: Chart) -> Miles {
  match self {
    :estuary => sea.estuary
    :island(island) => island.position
  }
}

// Steps through the islands, nearest to the start first, and then back to the estuary.
pub fn Target.next(self, sea: Chart) -> Target {
  islands = sea.islands.sorted_by(island => island.position.minus(sea.start).squared())
  place = match self {
    :estuary => 0
    :island(island) => (islands.find(island) else panic("a target is on the chart")) + 1
  }

  if islands.get(place) is some(island) { :island(island) } else { :estuary }
}

// What the screen tells the student to steer. An island that's right here gives no course.
pub data Aim { target: Target, course: Bearing?, is_route_course: Bool = false }

// `from` is where the student believes the leg begins. The true position plays no part.
pub fn Target.aim(self, sea: Chart, from: Miles) -> Aim {
  claim result.target == self
  claim result.is_route_course == (self is :estuary and sea.is_land(from))
  claim result.course == match self {
    :island(island) => island.position.minus(from).bearing()
    :estuary => sea.estuary.minus(if sea.is_land(from) { sea.start } else { from }).bearing()
  }

  // A student who has reckoned their way ashore would otherwise turn back for the estuary, and
  // circle at sea until the bird tires. A true bearing to the coast would give the track away.
  if self is :estuary and sea.is_land(from) {
    course = sea.estuary.minus(sea.start).bearing() else panic("the route has a length")
    return Aim { target: self, course, is_route_course: true }
  }

  Aim { target: self, course: @position(sea).minus(from).bearing() }
}
