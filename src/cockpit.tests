import ./keyboard { escape, page_down, page_up }
import ./player { Player, keys_to_landfall, keys_to_sighting, screen_after }
import ./plane
import ./reading { row_after, rows_below, words_below }
import ./samples
import ./steering { Steering }

test "a leg begins with its wind, its minutes and where it's believed to begin" {
  screen = screen_after("")
  expect screen.contains("Wind         from 270°, 10 knots")
  expect screen.contains("Time         120 minutes") and screen.contains("Airspeed     30 knots")
  expect screen.contains("Leg begins   100 E  100 N") and screen.contains("006°, 201 nm")
}

test "a heading and an estimate go in the log" {
  expect screen_after("45\r1").contains("Heading      045°")
  screen = screen_after("45\r162{each("\r", "\t", " ", ", ")}-1429\x7f\r")
  expect screen.contains("1  045 270/10  120   162  -142") and screen.contains("Leg 2")
  expect screen.contains("flown 2h00, strength for 7h00")
}

test "a refused heading isn't flown, and the warning goes at the next key" {
  expect screen_after("400\r").contains("from 0 to 360") and screen_after("400\r").contains("400_")
  expect screen_after("400\r").contains("flown 0h00")
  expect not screen_after("400\r\x7f").contains("from 0 to 360")
}

test "an island is named only after the estimate" {
  screen = screen_after("0\r100\r160\r0\r")
  expect screen.contains("An island, after 90 minutes!") and not screen.contains("205")
  expect screen_after(keys_to_sighting).contains("It's Tern Rock!")
  expect screen_after(keys_to_sighting).contains("It bears     037°, 15 nm")
  expect screen_after(keys_to_sighting).contains("So you're at 120 E  205 N")
}

test "a fix can be taken or left" {
  taken = screen_after(keys_to_sighting + "\r")
  expect taken.contains("Leg begins   120 E  205 N")
  expect taken.contains("fix from island   120   205")
  expect screen_after(keys_to_sighting + "k").contains("Leg begins   100 E  205 N")
}

test "a mistyped estimate can be typed again, until the next heading is flown" {
  expect screen_after("0\r1200\r160\ru") == screen_after("0\r")
  expect screen_after("0\r1200\r160\r45u120\r160\r") == screen_after("0\r120\r160\r")
  expect screen_after("0\r1200\r160\r0\ru\x7f") == screen_after("0\r1200\r160\r0\r")
  expect screen_after("u\x7f") == screen_after("")
}

test "an estimate stands once the truth has been shown" {
  keys = each(keys_to_sighting, keys_to_sighting + "k", keys_to_sighting + "\r", keys_to_landfall)
  expect screen_after(keys + "u\x7f") == screen_after(keys)
}

test "a student who reckons that they're ashore is told to press on" {
  expect screen_after("0\r120\r310\r").contains("Try the route's course, 006°.")
  expect screen_after("0\r120\r290\r").contains("Steer for the estuary")
}

test "a heading with a decimal point isn't flown until it's mended" {
  var player = Player.on_ocean_12()
  screen = player.press("22.5\r")
  expect screen.contains("Heading      22.5_") and screen.contains("Type a whole number.")
  expect screen.contains("flown 0h00")
  expect player.press("\x7f\x7f\r").contains("Heading      022°")
}

test "an estimate with a decimal point isn't logged" {
  var player = Player.on_ocean_12()
  screen = player.press("111\r275.4\t457\r")
  expect screen.contains("Type a whole number.") and player.app.flight.log.is_empty()
  expect screen.contains("East         275.4 ") and screen.contains("North        457_")
}

test "a field holds one point at most" {
  expect screen_after("2..2.5.").contains("Heading      2.25_")
  expect screen_after("0\r1.\t2.").contains("North        2._")
}

// These run past the range of every field.
type Digit = u8 where it <= 9
type Digits = List<Digit> where it.size <= 5

fn typed(digits: [Digit]) -> Text { digits.map(digit => "{digit}").join("") }

test "no number with a point is flown or logged, and erasing the point leaves its whole part" (
  is_negative: Bool,
  whole: Digits,
  fraction: Digits,
  has_other: Bool,
  leaves_field: Bool,
) {
  which = each(Field.all)
  other = if has_other { "7" } else { "" }
  before = match which {
    :heading => ""
    :east => "0\r\t{other}\t"
    :north => "0\r{other}\t"
  }

  sign = if is_negative and which is not :heading { "-" } else { "" }
  tab = if leaves_field { "\t" } else { "" }
  var player = Player.new(samples.strait())
  _ = player.press("{before}{sign}{typed(whole)}")
  unpointed = player.app
  _ = player.press(".{typed(fraction)}{tab}")
  pointed = player.app.form
  screen = player.press("\r\r")
  expect player.app.flight == unpointed.flight and player.app.form == pointed
  expect screen.contains("Type a whole number.")

  expect screen.contains(" {sign}{typed(whole)}.{typed(fraction)}")
  _ = player.press(tab + "\x7f".repeat(fraction.size + 1))
  expect player.app == unpointed
}

// These are the keys that edit a field or leave it.
type FormKey = digit(Digit) | minus | point | erase | tab | letter | plus
type FormKeys = List<FormKey> where it.size <= 16

fn FormKey.text(self) -> Text {
  match self {
    :digit(digit) => "{digit}"
    :minus => "-"
    :point => "."
    :erase => "\x7f"
    :tab => "\t"
    :letter => "e"
    :plus => "+"
  }
}

// Returns what a field shows, without its cursor.
fn shown(screen: Str, which: Field) -> Text {
  row_after(screen, "│ {which.title} ").replace("_", "").replace(" ", "")
}

test "whatever is typed, the heading on the screen is the one that's flown" (keys: FormKeys) {
  var player = Player.new(samples.strait())
  degrees = shown(player.press(keys.map(key => key.text()).join("")), :heading).to_int()
  _ = player.press("\r")
  if degrees is some(heading) and 0 <= heading <= 360 {
    expect player.app.flight.stage() is :reckoning(leg, _) and leg.heading == heading % 360
  } else {
    expect player.app.flight.minutes_flown() == 0
  }
}

test "whatever is typed, the estimate on the screen is the one that's logged" (
  east_keys: FormKeys,
  north_keys: FormKeys,
) {
  var player = Player.new(samples.strait())
  screen = player.press("0\r" + (east_keys + [:tab] + north_keys).map(key => key.text()).join(""))
  _ = player.press(if player.app.form.focus is :east { "\r\r" } else { "\r" })
  logged = player.app.flight.log.map(entry => entry.estimate)
  if (shown(screen, :east).to_int(), shown(screen, :north).to_int()) is (some(east), some(north))
      and max(east.abs(), north.abs()) <= 9999 {
    expect logged == [samples.at(east, north)]
  } else {
    expect logged.is_empty()
  }
}

type Typable = Int where -9999 <= it <= 9999

test "any heading and estimate go from the keys to the log unchanged" (
  heading: plane.Bearing,
  east: Typable,
  north: Typable,
) {
  // The first leg of the strait is in open sea, so it lasts its 120 minutes on any heading.
  row = "1  {heading.zero_pad(3)} 270/10  120{right(east, 6)}{right(north, 6)}"
  expect screen_after("{heading}\r{east}\r{north}\r").contains(row)
}

test "a mistyped heading isn't flown as another" {
  keys = each("-90", "2270", "1o0", "2u0", "9 0")
  screen = screen_after("{keys}\r")
  expect screen.contains("flown 0h00") and screen.contains("Type a heading from 0 to 360.")
  expect screen.contains("Heading      {keys}_")
}

test "a heading with a decimal comma isn't flown" {
  screen = screen_after("22,5\r")
  expect screen.contains("flown 0h00") and screen.contains("Type a whole number.")
  expect screen.contains("Heading      22,5_")
}

test "zeros in front don't change a heading" {
  expect screen_after("0090\r").contains("Heading      090°")
}

test "a mistyped estimate isn't logged as another" {
  keys = each("45W", "45-", "139+144", "10000", "-10000", "999999999999999999")
  var player = Player.new(samples.strait())
  screen = player.press("0\r{keys}\t160\r\r")
  expect player.app.flight.log.is_empty() and screen.contains("East         {keys}_")
}

// Any digits, with or without another character anywhere among them.
type Printable = u8 where ' ' <= it <= '~'
type Typing { before: Digits, stray: Printable?, after: Digits }

// A character that's in `commands` has a job of its own, so another is typed in its place.
fn Typing.keys(self, commands: Str) -> Text {
  stray = @stray.map(byte => if commands.bytes.has(byte) { "°" } else { "{Char(byte)}" }) else ""
  typed(@before) + stray + typed(@after)
}

test "the heading that's flown is the one that the keys spell, or none is" (typing: Typing) {
  keys = typing.keys(commands: "?qt")
  var player = Player.new(samples.strait())
  _ = player.press("{keys}\r")
  if keys.trim().to_int() is some(degrees) and 0 <= degrees <= 360 {
    expect player.app.flight.stage() is :reckoning(leg, _) and leg.heading == degrees % 360
  } else {
    expect player.app.flight.minutes_flown() == 0 and player.app.refusal is not none
  }
}

test "the miles that are logged are the ones that the keys spell, or none are" (typing: Typing) {
  keys = typing.keys(commands: "?q ")
  is_east = each(true, false)
  var player = Player.new(samples.strait())
  _ = player.press(if is_east { "0\r\t7\t{keys}\r\r" } else { "0\r7\r{keys}\r" })
  logged = player.app.flight.log.map(entry => entry.estimate)
  if keys.trim().to_int() is some(miles) and -9999 <= miles <= 9999 {
    expect logged == [if is_east { samples.at(miles, 7) } else { samples.at(7, miles) }]
  } else {
    expect logged.is_empty() and player.app.refusal is not none
  }
}

test "every character that isn't a command shows in its field, and Backspace erases it" {
  (before, title) = each(("", "Heading"), ("0\r", "East"), ("0\r7\r", "North"))
  var player = Player.new(samples.strait())
  screen = player.press("{before}1")
  for byte in u8('!')..=u8('~') {
    if byte is '?' | 'q' or (byte == 't' and title == "Heading") { continue }
    expect player.press("{Char(byte)}").contains("{title.pad_end(12)} 1{Char(byte)}_")
    expect player.press("\x7f") == screen
  }
}

test "an estimate can be typed with a comma and a space" {
  expect screen_after("0\r120, 160\r") == screen_after("0\r120\r160\r")
}

test "a decimal comma in North doesn't change East" {
  screen = screen_after("0\r120\r160,4\r\r")
  expect screen.contains("East         120 ") and screen.contains("North        160,4_")
}

type Choices = List<u8> where it.size <= 12

test "an estimate's fields read in the order that it was typed" (choices: Choices) {
  keys = choices.map(choice => ["1", "2", "3", "-", ",", " "][choice % 6]).join("")
  var player = Player.new(samples.strait())
  _ = player.press("0\r{keys}")
  (east, north) = (player.app.form.text(:east), player.app.form.text(:north))
  if player.app.form.focus is :east {
    expect keys == east and north.is_empty()
  } else {
    // The space that led on is the first after something was typed.
    (before, some(after)) = keys.trim_start().cut(' ') else panic("only a space leads on")
    expect keys == "{east}{if before.ends_with(",") { ", " } else { " " }}{north}"
      and north == after
  }
}

// Reads two numbers with a space between them, and perhaps a comma before that.
fn spelled_estimate(keys: Str) -> Miles? {
  [east, north] = keys.words().list() else return none
  (east_miles, north_miles) = (try (east.strip_suffix(",") else east).to_int(), try north.to_int())
  if max(east_miles.abs(), north_miles.abs()) > 9999 { return none }
  samples.at(east_miles, north_miles)
}

type Separator = List<Bool> where it.size <= 3

test "whatever commas and spaces come between two numbers, only a space parts them" (
  east: Typable,
  are_commas: Separator,
  north: Typable,
) {
  between = are_commas.map(is_comma => if is_comma { "," } else { " " }).join("")
  keys = "{east}{between}{north}"
  var player = Player.new(samples.strait())
  screen = player.press("0\r{keys}\r")
  logged = player.app.flight.log.last()?.estimate
  expect logged == spelled_estimate(keys)
  if logged is none and keys.has(',') { expect screen.contains("Type a whole number.") }
}

test "Backspace works on a terminal that sends Ctrl-H for it" {
  expect screen_after("1\x0890\r").contains("Heading      090°")
}

test "both of a terminal's codes for Backspace do the same, at every point of a flight" {
  keys = keys_to_landfall[..each(0..=keys_to_landfall.size)]
  expect screen_after("{keys}\x08") == screen_after("{keys}\x7f")
}

test "a decimal comma in East isn't logged as another position" {
  keys = each("275,4", "275,457")
  var player = Player.on_ocean_12()
  screen = player.press("111\r{keys}\r")
  expect screen.contains("Type a whole number.") and screen.contains("East         {keys}_")
  expect player.press("300\r").contains("flown 4h00") and player.app.flight.log.is_empty()
}

test "a comma in the other field stops Enter too, and a space drops only one" {
  (keys, east) = each(("275,\t457", "275,"), ("275,, 457", "275,"), ("275,4 457", "275,4"))
  screen = screen_after("0\r{keys}\r")
  expect screen.contains("Type a whole number.") and screen.contains("East         {east} ")
  expect screen.contains("North        457_")
}

test "a space leads on to North, with or without a comma before it" {
  var player = Player.on_ocean_12()
  screen = player.press("111\r" + each("275, 457", "275 457") + "\r")
  expect screen.contains("1  111 270/06  240   275   457") and screen.contains("Leg 2")
}

fn hint(screen: Str) -> Text { words_below(screen, "│ Heading ") }

test "a student who has flown past the end of the coast isn't told where it lies" {
  var player = Player.on_ocean_12()
  hints = List.filled_by(7, _ => hint(player.press("030\r700\r280\r")))
  expect player.press("").contains("Leg 8")
  expect hints[each(0, 6)] == "No land yet, whatever you reckon. Try the route's course, 111°."
  expect player.press("").lines()[11].starts_with("│ No land yet")
}

test "wherever the bird is, a reckoning that's ashore gets only the route's course" (
  number: u32,
  headings: [plane.Bearing; 4],
  choice: u8,
) {
  sea = ocean.invent(number)
  ashore = sea.chart.mainland[choice % sea.chart.mainland.size].center
  var player = Player.new(sea)

  // On the first leg, the estuary's bearing is the route's course.
  first = player.press("")
  course = row_after(first, "from there ").cut(',').0
  for heading in headings {
    _ = player.press("{heading}\r{ashore.east}\r{ashore.north}\r")
    if player.app.flight.stage() is :over(_) { return }
    screen = player.press(if player.app.flight.stage() is :sighting(..) { "k" } else { "" })
    expect hint(screen) == "No land yet, whatever you reckon. Try the route's course, {course}."
  }
}

test "t steps through the targets, and keeps what was typed" {
  var player = Player.on_ocean_12()
  first = player.press("8")
  noddy = player.press("t")
  expect noddy.contains("Noddy Atoll  295 E  517 N") and noddy.contains("084°, 157 nm")
  expect noddy.contains("Heading      8_") and not noddy.contains("663 E")
  gannet = player.press("t")
  expect gannet.contains("Gannet Isle  371 E  382 N") and gannet.contains("117°, 260 nm")
  expect hint(gannet) == "Steer for Gannet Isle, and allow for the wind."
  expect player.press("t").contains("│ Fulmar Key   ")
  expect player.press("t") == first and player.press("t") == noddy
}

test "a target lasts until its leg is logged, and t is then an ordinary character" {
  var player = Player.on_ocean_12()
  screen = player.press("8t3\rt")
  expect screen.contains("East         t_") and screen.contains("Noddy Atoll  295 E  517 N")
  expect player.press("\x7f282, 515\r").contains("It's Noddy Atoll!")
  expect player.press("t\r").contains("Estuary      663 E  299 N")
  expect player.app.flight.steering(0) == Steering { course: 84, best: 83, off: 0, verdict: :good }
}

test "a target lasts through a restatement, where t is an ordinary character" {
  var player = Player.on_ocean_12()
  screen = player.press("111\r275, 457\r" + "ttbt")
  expect screen.contains("East         t_") and screen.contains("Gannet Isle  371 E  382 N")
  expect player.press("\x7f371, 482\r").contains("from there 180°, 100 nm")
}

test "u brings back the last leg's target, and the next leg begins with the estuary again" {
  expect screen_after("t0\r100\r160\ru") == screen_after("t0\r")
  expect screen_after("0\r100\r160\rtu") == screen_after("0\r")
  expect screen_after("0\r100\r160\rtu100\r160\r") == screen_after("0\r100\r160\r")
}

test "a student who reckons that they're ashore can still steer for an island" {
  screen = screen_after("0\r129\r317\rt")
  expect hint(screen) == "Steer for Tern Rock, and allow for the wind."
  expect screen.contains("180°, 100 nm")
}

test "the line of keys offers t only with a heading, and still fits" {
  expect screen_after("0\r100\r160\r").lines()[23].trim_end()
    == "enter fly  t target  u retype estimate  b restate leg start  ? help  q quit"
  expect not screen_after("0\r100\r160\r" + each("0\r", "b")).contains("t target")
}

test "after Page Up, the log shows a new leg" {
  var player = Player.on_ocean_12()
  expect not player.press("020\r300, 500\r".repeat(7)).contains("│   1  020 ")
  expect player.press(page_up).contains("│   1  020 ")
  expect player.press("020\r301, 501\r").contains("│   8  020 ")
}

fn log_rows(screen: Str) -> List<Text> { rows_below(screen, "east north") }

// Each step is at most one change to the log, wherever the flight has got to.
const log_steps = [
  page_up,
  page_up,
  page_down,
  "0\r",
  "1 2\r",
  "\r",
  "k",
  "u",
  "b3 4\r",
  "b{escape}",
  "t",
  "??",
]

type LogSteps = List<u8> where it.size <= 12

// Heading north in short legs, the bird sights the island on its ninth, and can take a fix.
fn slow_strait() -> ocean.Ocean {
  var sea = samples.strait()
  sea.chart.islands[0].position = samples.at(100, 205)
  sea.weather = List.filled(40, Spell { wind: samples.calm, minutes: 20 })
  sea
}

test "the log shows its end whenever it gains or loses a line, and only then" (steps: LogSteps) {
  set_time_limit(120s)

  // The tall screen has room for the whole log.
  var short = Player.new(slow_strait()), tall = Player.new(slow_strait(), (80, 48))
  for _ in 0..each(8, 9) {
    short.app.flight.steer(0)
    short.app.flight.log_estimate(samples.at(1, 2))
  }

  tall.app = short.app
  var shown = log_rows(short.press(page_up)), whole = log_rows(tall.press(""))
  expect shown != whole.last_items(shown.size)
  for step in steps {
    keys = log_steps[step % log_steps.size]
    (now_shown, now_whole) = (log_rows(short.press(keys)), log_rows(tall.press(keys)))
    if now_whole.size != whole.size {
      expect now_shown == now_whole.last_items(shown.size)
    } else if now_whole == whole and keys != page_up and keys != page_down {
      expect now_shown == shown
    }

    (shown, whole) = (now_shown, now_whole)
  }
}
