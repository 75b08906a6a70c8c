import ./samples { at, strait }

test "the targets are the islands, nearest to the start first, and then the estuary again" {
  var sea = strait().chart, target = Target.estuary, names = List<Text>()
  sea.islands.push(Island { name: "Far", position: at(100, 290) })
  sea.islands.push(Island { name: "Near", position: at(100, 50) })
  for _ in 0..5 {
    target = target.next(sea)
    names.push(target.name())
  }

  expect names == ["Near", "Tern Rock", "Far", "Estuary", "Near"]

  sea.islands = []
  expect Target.estuary.next(sea) is :estuary
}

test "the course is the target's bearing, and an island that's right here gives none" {
  sea = strait().chart
  island = Target.island(sea.islands[0])
  expect Target.estuary.aim(sea, at(20, 300)) == Aim { target: :estuary, course: 90 }
  expect island.aim(sea, at(229, 217)) == Aim { target: island, course: 270 }
  expect island.aim(sea, at(129, 217)) == Aim { target: island, course: none }
}

test "ashore, the estuary gives the route's course, and an island still gives its own" {
  sea = strait().chart
  ashore = each(at(129, 350), sea.estuary)
  expect Target.estuary.aim(sea, ashore)
    == Aim { target: :estuary, course: 6, is_route_course: true }
  island = Target.island(sea.islands[0])
  expect island.aim(sea, at(129, 350)) == Aim { target: island, course: 180 }
}
