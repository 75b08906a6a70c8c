// The numbers that the student is typing, a key at a time.
import ./plane { Bearing, Miles }

// Four digits reach well past anywhere that the bird can.
pub table Field | title: Str | max_digits: Int {
  heading       | "Heading"  | 3
  east          | "East"     | 4
  north         | "North"    | 4
}

pub table Refusal | message: Str {
  no_heading      | "Type a heading from 0 to 360."
  no_position     | "Type a number of miles."
  not_whole       | "Type a whole number."
}

pub type Form { pub readonly focus: Field, typed: [Text; 3] = ["", "", ""] }

pub fn Form.for_heading() -> Form { Form { focus: :heading } }

pub fn Form.for_estimate() -> Form { Form { focus: :east } }

pub fn Form.text(self, field: Field) -> Str { @typed[Int(field)] }

pub fn Form.type_digit(edit self, digit: Char) {
  require digit.is_digit()

  if @text(@focus).bytes.count(byte => byte.is_digit()) < @focus.max_digits {
    @typed[Int(@focus)].push_char(digit)
  }
}

pub fn Form.type_minus(edit self) {
  if @focus is not :heading and @text(@focus).is_empty() { @typed[Int(@focus)].push('-') }
}

// Even a full field takes a point, or Enter would accept what's there as a whole number.
pub fn Form.type_point(edit self) {
  if not @text(@focus).has('.') { @typed[Int(@focus)].push('.') }
}

pub fn Form.erase(edit self) {
  if @typed[Int(@focus)].pop() is none and @focus is :north { @focus = :east }
}

pub fn Form.switch_field(edit self) {
  @focus = match @focus {
    :heading => :heading
    :east => :north
    :north => :east
  }
}

// Navigators write north as 360 as often as 000.
pub fn Form.heading(self) -> Bearing? {
  degrees = try @text(:heading).to_int()
  Bearing.of(if degrees == 360 { 0 } else { degrees })
}

pub fn Form.estimate(self) -> Miles? {
  Miles { east: try @text(:east).to_int(), north: try @text(:north).to_int() }
}

pub type Answer = heading(Bearing) | estimate(Miles) | unfinished

// Handles Enter, which moves on from East, and from North too if East is still blank.
pub fn Form.enter(edit self) -> Answer {
  // A point in any field stops Enter, and what was typed stays to be mended.
  claim if (any field: Field { (old self).text(field).has('.') }) {
    fails Refusal.not_whole and self == old self
  }

  if @typed.any(text => text.has('.')) { fail Refusal.not_whole }
  if @focus is :heading { return :heading(@heading() else fail Refusal.no_heading) }
  if @text(@focus).to_int() is none { fail Refusal.no_position }
  if @focus is :north and @estimate() is some(position) { return :estimate(position) }
  @switch_field()
  :unfinished
}
