// What's typed is what's shown, and then flown or logged. form.tests has the form with no screen.
import ./form { Field }
import ./keyboard { pasted }
import ./plane { Miles }
import ./player { Player, keys_to_landfall, screen_after }
import ./reading { row_after }
import ./samples
import ./wording { right }

test "a refused heading isn't flown, and the warning goes at the next key" {
  expect screen_after("400\r").contains("from 0 to 360") and screen_after("400\r").contains("400_")
  expect screen_after("400\r").contains("flown 0h00")
  expect not screen_after("400\r\x7f").contains("from 0 to 360")
}

test "a heading with a decimal point isn't flown until it's mended" {
  var player = Player.on_ocean_12()
  screen = player.press("22.5\r")
  expect screen.contains("Heading      22.5_") and screen.contains("Type a whole number.")
  expect screen.contains("flown 0h00")
  expect player.press("\x7f\x7f\r").contains("Heading      022°")
}

test "an estimate with a decimal point isn't logged" {
  var player = Player.on_ocean_12()
  screen = player.press("111\r275.4\t457\r")
  expect screen.contains("Type a whole number.") and player.app.flight.log.is_empty()
  expect screen.contains("East         275.4 ") and screen.contains("North        457_")
}

test "a field holds one point at most" {
  expect screen_after("2..2.5.").contains("Heading      2.25_")
  expect screen_after("0\r1.\t2.").contains("North        2._")
}

// These run past the range of every field.
type Digit = u8 where it <= 9
type Digits = List<Digit> where it.size <= 5

fn typed(digits: [Digit]) -> Text { digits.map(digit => "{digit}").join("") }

test "no number with a point is flown or logged, and erasing the point leaves its whole part" (
  is_negative: Bool,
  whole: Digits,
  fraction: Digits,
  has_other: Bool,
  leaves_field: Bool,
) {
  which = each(Field.all)
  other = if has_other { "7" } else { "" }
  before = match which {
    :heading => ""
    :east => "0\r\t{other}\t"
    :north => "0\r{other}\t"
  }

  sign = if is_negative and which is not :heading { "-" } else { "" }
  tab = if leaves_field { "\t" } else { "" }
  var player = Player.new(samples.strait())
  _ = player.press("{before}{sign}{typed(whole)}")
  unpointed = player.app
  _ = player.press(".{typed(fraction)}{tab}")
  pointed = player.app.input.form
  screen = player.press("\r\r")
  expect player.app.flight == unpointed.flight and player.app.input.form == pointed
  expect screen.contains("Type a whole number.")

  expect screen.contains(" {sign}{typed(whole)}.{typed(fraction)}")
  _ = player.press(tab + "\x7f".repeat(fraction.size + 1))
  expect player.app == unpointed
}

// These are the keys that edit a field or leave it.
type FormKey = digit(Digit) | minus | point | erase | tab | letter | plus
type FormKeys = List<FormKey> where it.size <= 16

fn FormKey.text(self) -> Text {
  match self {
    :digit(digit) => "{digit}"
    :minus => "-"
    :point => "."
    :erase => "\x7f"
    :tab => "\t"
    :letter => "e"
    :plus => "+"
  }
}

// Returns what a field shows, without its cursor.
fn shown(screen: Str, which: Field) -> Text {
  row_after(screen, "│ {which.title} ").replace("_", "").replace(" ", "")
}

test "whatever is typed, the heading on the screen is the one that's flown" (keys: FormKeys) {
  var player = Player.new(samples.strait())
  degrees = shown(player.press(keys.map(key => key.text()).join("")), :heading).to_int()
  _ = player.press("\r")
  if degrees is some(heading) and 0 <= heading <= 360 {
    expect player.app.flight.stage() is :reckoning(leg, _) and leg.heading == heading % 360
  } else {
    expect player.app.flight.minutes_flown() == 0
  }
}

test "whatever is typed, the estimate on the screen is the one that's logged" (
  east_keys: FormKeys,
  north_keys: FormKeys,
) {
  var player = Player.new(samples.strait())
  screen = player.press("0\r" + (east_keys + [:tab] + north_keys).map(key => key.text()).join(""))
  _ = player.press(if player.app.input.form.focus is :east { "\r\r" } else { "\r" })
  logged = player.app.flight.log.map(entry => entry.estimate)
  if (shown(screen, :east).to_int(), shown(screen, :north).to_int()) is (some(east), some(north))
      and max(east.abs(), north.abs()) <= 9999 {
    expect logged == [samples.at(east, north)]
  } else {
    expect logged.is_empty()
  }
}

type Typable = Int where -9999 <= it <= 9999

test "any heading and estimate go from the keys to the log unchanged" (
  heading: plane.Bearing,
  east: Typable,
  north: Typable,
) {
  // The first leg of the strait is in open sea, so it lasts its 120 minutes on any heading.
  row = "1  {heading.zero_pad(3)} 270/10  120{right(east, 6)}{right(north, 6)}"
  expect screen_after("{heading}\r{east}\r{north}\r").contains(row)
}

test "a mistyped heading isn't flown as another" {
  keys = each("-90", "2270", "1o0", "2u0", "9 0")
  screen = screen_after("{keys}\r")
  expect screen.contains("flown 0h00") and screen.contains("Type a heading from 0 to 360.")
  expect screen.contains("Heading      {keys}_")
}

test "a heading with a decimal comma isn't flown" {
  screen = screen_after("22,5\r")
  expect screen.contains("flown 0h00") and screen.contains("Type a whole number.")
  expect screen.contains("Heading      22,5_")
}

test "zeros in front don't change a heading" {
  expect screen_after("0090\r").contains("Heading      090°")
}

test "a mistyped estimate isn't logged as another" {
  keys = each("45W", "45-", "139+144", "10000", "-10000", "999999999999999999")
  var player = Player.new(samples.strait())
  screen = player.press("0\r{keys}\t160\r\r")
  expect player.app.flight.log.is_empty() and screen.contains("East         {keys}_")
}

// Any digits, with or without another character anywhere among them.
type Printable = u8 where ' ' <= it <= '~'
type Typing { before: Digits, stray: Printable?, after: Digits }

// A character that's in `commands` has a job of its own, so another is typed in its place.
fn Typing.keys(self, commands: Str) -> Text {
  stray = @stray.map(byte => if commands.bytes.has(byte) { "°" } else { "{Char(byte)}" }) else ""
  typed(@before) + stray + typed(@after)
}

test "the heading that's flown is the one that the keys spell, or none is" (typing: Typing) {
  keys = typing.keys(commands: "?qt")
  var player = Player.new(samples.strait())
  _ = player.press("{keys}\r")
  if keys.trim().to_int() is some(degrees) and 0 <= degrees <= 360 {
    expect player.app.flight.stage() is :reckoning(leg, _) and leg.heading == degrees % 360
  } else {
    expect player.app.flight.minutes_flown() == 0 and player.app.input.refusal is not none
  }
}

test "the miles that are logged are the ones that the keys spell, or none are" (typing: Typing) {
  keys = typing.keys(commands: "?q ")
  is_east = each(true, false)
  var player = Player.new(samples.strait())
  _ = player.press(if is_east { "0\r\t7\t{keys}\r\r" } else { "0\r7\r{keys}\r" })
  logged = player.app.flight.log.map(entry => entry.estimate)
  if keys.trim().to_int() is some(miles) and -9999 <= miles <= 9999 {
    expect logged == [if is_east { samples.at(miles, 7) } else { samples.at(7, miles) }]
  } else {
    expect logged.is_empty() and player.app.input.refusal is not none
  }
}

test "every character that isn't a command shows in its field, and Backspace erases it" {
  (before, title) = each(("", "Heading"), ("0\r", "East"), ("0\r7\r", "North"))
  var player = Player.new(samples.strait())
  screen = player.press("{before}1")
  for byte in u8('!')..=u8('~') {
    if byte is '?' | 'q' or (byte == 't' and title == "Heading") { continue }
    expect player.press("{Char(byte)}").contains("{title.pad_end(12)} 1{Char(byte)}_")
    expect player.press("\x7f") == screen
  }
}

test "pasted text is ignored" {
  var player = Player.on_ocean_12("9")
  expect player.press(pasted("12")).contains("Heading      9_")
}

test "an estimate can be typed with a comma and a space" {
  expect screen_after("0\r120, 160\r") == screen_after("0\r120\r160\r")
}

test "a decimal comma in North doesn't change East" {
  screen = screen_after("0\r120\r160,4\r\r")
  expect screen.contains("East         120 ") and screen.contains("North        160,4_")
}

type Choices = List<u8> where it.size <= 12

test "an estimate's fields read in the order that it was typed" (choices: Choices) {
  keys = choices.map(choice => ["1", "2", "3", "-", ",", " "][choice % 6]).join("")
  var player = Player.new(samples.strait())
  _ = player.press("0\r{keys}")
  (east, north) = (player.app.input.form.text(:east), player.app.input.form.text(:north))
  if player.app.input.form.focus is :east {
    expect keys == east and north.is_empty()
  } else {
    // The space that led on is the first after something was typed.
    (before, some(after)) = keys.trim_start().cut(' ') else panic("only a space leads on")
    expect keys == "{east}{if before.ends_with(",") { ", " } else { " " }}{north}"
      and north == after
  }
}

// Reads two numbers with a space between them, and perhaps a comma before that.
fn spelled_estimate(keys: Str) -> Miles? {
  [east, north] = keys.words().list() else return none
  (east_miles, north_miles) = (try (east.strip_suffix(",") else east).to_int(), try north.to_int())
  if max(east_miles.abs(), north_miles.abs()) > 9999 { return none }
  samples.at(east_miles, north_miles)
}

type Separator = List<Bool> where it.size <= 3

test "whatever commas and spaces come between two numbers, only a space parts them" (
  east: Typable,
  are_commas: Separator,
  north: Typable,
) {
  between = are_commas.map(is_comma => if is_comma { "," } else { " " }).join("")
  keys = "{east}{between}{north}"
  var player = Player.new(samples.strait())
  screen = player.press("0\r{keys}\r")
  logged = player.app.flight.log.last()?.estimate
  expect logged == spelled_estimate(keys)
  if logged is none and keys.has(',') { expect screen.contains("Type a whole number.") }
}

test "Backspace works on a terminal that sends Ctrl-H for it" {
  expect screen_after("1\x0890\r").contains("Heading      090°")
}

test "both of a terminal's codes for Backspace do the same, at every point of a flight" {
  keys = keys_to_landfall[..each(0..=keys_to_landfall.size)]
  expect screen_after("{keys}\x08") == screen_after("{keys}\x7f")
}

test "a decimal comma in East isn't logged as another position" {
  keys = each("275,4", "275,457")
  var player = Player.on_ocean_12()
  screen = player.press("111\r{keys}\r")
  expect screen.contains("Type a whole number.") and screen.contains("East         {keys}_")
  expect player.press("300\r").contains("flown 4h00") and player.app.flight.log.is_empty()
}

test "a comma in the other field stops Enter too, and a space drops only one" {
  (keys, east) = each(("275,\t457", "275,"), ("275,, 457", "275,"), ("275,4 457", "275,4"))
  screen = screen_after("0\r{keys}\r")
  expect screen.contains("Type a whole number.") and screen.contains("East         {east} ")
  expect screen.contains("North        457_")
}

test "a space leads on to North, with or without a comma before it" {
  var player = Player.on_ocean_12()
  screen = player.press("111\r" + each("275, 457", "275 457") + "\r")
  expect screen.contains("1  111 270/06  240   275   457") and screen.contains("Leg 2")
}
