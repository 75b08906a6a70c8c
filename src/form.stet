// The numbers that the student is typing, a key at a time.
import ./plane { Bearing, Miles }

// Four digits reach well past anywhere that the bird can.
pub table Field | title: Str | max_digits: Int {
  heading       | "Heading"  | 3
  east          | "East"     | 4
  north         | "North"    | 4
}

pub table Refusal | message: Str {
  no_heading      | "Type a heading from 0 to 360."
  no_position     | "Type a number of miles."
  not_whole       | "Type a whole number."
}

pub type Form { pub readonly focus: Field, typed: [Text; 3] = ["", "", ""] }

pub fn Form.for_heading() -> Form { Form { focus: :heading } }

pub fn Form.for_estimate() -> Form { Form { focus: :east } }

pub fn Form.text(self, field: Field) -> Str { @typed[Int(field)] }

// Says whether `after` is `before` with `added` at the end of the field that has the focus.
spec fn is_typed(before: Form, added: [u8], after: Form) -> Bool {
  after.focus == before.focus and every field: Field {
    after.text(field).bytes
      == before.text(field).bytes + if field == before.focus { added } else { [] }
  }
}

pub fn Form.type_digit(edit self, digit: Char) {
  require digit.is_digit()

  // The digit goes at the end of its field, unless that's full.
  spec digits = (old self).text(old @focus).bytes.count(byte => '0' <= byte <= '9')
  spec has_room = digits < if old @focus is :heading { 3 } else { 4 }
  claim is_typed(old self, if has_room { [u8(Int(digit))] } else { [] }, self)

  if @text(@focus).bytes.count(byte => byte.is_digit()) < @focus.max_digits {
    @typed[Int(@focus)].push_char(digit)
  }
}

pub fn Form.type_minus(edit self) {
  spec starts_miles = old @focus is not :heading and (old self).text(old @focus).is_empty()
  claim is_typed(old self, if starts_miles { ['-'] } else { [] }, self)

  if @focus is not :heading and @text(@focus).is_empty() { @typed[Int(@focus)].push('-') }
}

// Even a full field takes a point, or Enter would accept what's there as a whole number.
pub fn Form.type_point(edit self) {
  claim is_typed(old self, if (old self).text(@focus).has('.') { [] } else { ['.'] }, self)

  if not @text(@focus).has('.') { @typed[Int(@focus)].push('.') }
}

pub fn Form.erase(edit self) {
  // Only the end of the field that had the focus is erased.
  claim every field: Field {
    spec was = (old self).text(field)
    if field == old @focus and not was.is_empty() {
      @text(field).size < was.size and was.starts_with(@text(field))
    } else {
      @text(field) == was
    }
  }

  if @typed[Int(@focus)].pop() is none and @focus is :north { @focus = :east }
}

pub fn Form.switch_field(edit self) {
  claim @typed == old @typed

  @focus = match @focus {
    :heading => :heading
    :east => :north
    :north => :east
  }
}

// Navigators write north as 360 as often as 000.
pub fn Form.heading(self) -> Bearing? {
  degrees = try @text(:heading).to_int()
  Bearing.of(if degrees == 360 { 0 } else { degrees })
}

pub fn Form.estimate(self) -> Miles? {
  Miles { east: try @text(:east).to_int(), north: try @text(:north).to_int() }
}

pub type Answer = heading(Bearing) | estimate(Miles) | unfinished

// What the form offers, by the numbers that its fields spell in decimal.
pub spec fn Form.offers_heading(self, heading: Int) -> Bool {
  @focus is :heading
    and parsed_int(@text(:heading)) is some(degrees)
    and 0 <= degrees <= 360
    and heading == degrees % 360
}

pub spec fn Form.offers_estimate(self, estimate: Miles) -> Bool {
  @focus is :north
    and parsed_int(@text(:east)) == estimate.east
    and parsed_int(@text(:north)) == estimate.north
}

pub spec fn Form.has_point(self) -> Bool {
  any field: Field { @text(field).has('.') }
}

// Handles Enter, which moves on from East, and from North too if East is still blank.
pub fn Form.enter(edit self) -> Answer {
  // A point in any field stops Enter, and what was typed stays to be mended.
  claim if (old self).has_point() { fails Refusal.not_whole and self == old self }

  // The answer is the number that was typed.
  claim if succeeds {
    match result {
      :heading(heading) => (old self).offers_heading(heading)
      :estimate(estimate) => (old self).offers_estimate(estimate)
      :unfinished => true
    }
  }

  // No whole number that's in range is refused.
  claim every heading: Bearing {
    if (old self).offers_heading(heading) and not (old self).has_point() {
      succeeds and result == :heading(heading)
    }
  }

  claim every estimate: Miles {
    if (old self).offers_estimate(estimate) and not (old self).has_point() {
      succeeds and result == :estimate(estimate)
    }
  }

  claim @typed == old @typed

  if @typed.any(text => text.has('.')) { fail Refusal.not_whole }
  if @focus is :heading { return :heading(@heading() else fail Refusal.no_heading) }
  if @text(@focus).to_int() is none { fail Refusal.no_position }
  if @focus is :north and @estimate() is some(position) { return :estimate(position) }
  @switch_field()
  :unfinished
}
