import ./player { Player, screen_after }
import ./reading { hint }
import ./samples { at, strait }
import ./steering { Steering }

test "the targets are the islands, nearest to the start first, and then the estuary again" {
  var sea = strait().chart, target = Target.estuary, names = List<Text>()
  sea.islands.push(Island { name: "Far", position: at(100, 290) })
  sea.islands.push(Island { name: "Near", position: at(100, 50) })
  for _ in 0..5 {
    target = target.next(sea)
    names.push(target.name())
  }

  expect names == ["Near", "Tern Rock", "Far", "Estuary", "Near"]

  sea.islands = []
  expect Target.estuary.next(sea) is :estuary
}

test "the course is the target's bearing, and an island that's right here gives none" {
  sea = strait().chart
  island = Target.island(sea.islands[0])
  expect Target.estuary.aim(sea, at(20, 300)) == Aim { target: :estuary, course: 90 }
  expect island.aim(sea, at(229, 217)) == Aim { target: island, course: 270 }
  expect island.aim(sea, at(129, 217)) == Aim { target: island, course: none }
}

test "ashore, the estuary gives the route's course, and an island still gives its own" {
  sea = strait().chart
  ashore = each(at(129, 350), sea.estuary)
  expect Target.estuary.aim(sea, ashore)
    == Aim { target: :estuary, course: 6, is_route_course: true }
  island = Target.island(sea.islands[0])
  expect island.aim(sea, at(129, 350)) == Aim { target: island, course: 180 }
}

test "t steps through the targets, and keeps what was typed" {
  var player = Player.on_ocean_12()
  first = player.press("8")
  noddy = player.press("t")
  expect noddy.contains("Noddy Atoll  295 E  517 N") and noddy.contains("084°, 157 nm")
  expect noddy.contains("Heading      8_") and not noddy.contains("663 E")
  gannet = player.press("t")
  expect gannet.contains("Gannet Isle  371 E  382 N") and gannet.contains("117°, 260 nm")
  expect hint(gannet) == "Steer for Gannet Isle, and allow for the wind."
  expect player.press("t").contains("│ Fulmar Key   ")
  expect player.press("t") == first and player.press("t") == noddy
}

test "a target lasts until its leg is logged, and t is then an ordinary character" {
  var player = Player.on_ocean_12()
  screen = player.press("8t3\rt")
  expect screen.contains("East         t_") and screen.contains("Noddy Atoll  295 E  517 N")
  expect player.press("\x7f282, 515\r").contains("It's Noddy Atoll!")
  expect player.press("t\r").contains("Estuary      663 E  299 N")
  expect player.app.flight.steering(0) == Steering { course: 84, best: 83, off: 0, verdict: :good }
}

test "a target lasts through a restatement, where t is an ordinary character" {
  var player = Player.on_ocean_12()
  screen = player.press("111\r275, 457\r" + "ttbt")
  expect screen.contains("East         t_") and screen.contains("Gannet Isle  371 E  382 N")
  expect player.press("\x7f371, 482\r").contains("from there 180°, 100 nm")
}

test "u brings back the last leg's target, and the next leg begins with the estuary again" {
  expect screen_after("t0\r100\r160\ru") == screen_after("t0\r")
  expect screen_after("0\r100\r160\rtu") == screen_after("0\r")
  expect screen_after("0\r100\r160\rtu100\r160\r") == screen_after("0\r100\r160\r")
}

test "a student who reckons that they're ashore can still steer for an island" {
  screen = screen_after("0\r129\r317\rt")
  expect hint(screen) == "Steer for Tern Rock, and allow for the wind."
  expect screen.contains("180°, 100 nm")
}

test "the line of keys offers t only with a heading, and still fits" {
  expect screen_after("0\r100\r160\r").lines()[23].trim_end()
    == "enter fly  t target  u retype estimate  b restate leg start  ? help  q quit"
  expect not screen_after("0\r100\r160\r" + each("0\r", "b")).contains("t target")
}
