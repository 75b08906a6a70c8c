// The numbers that the student is typing, a key at a time.
import ./plane { Bearing, Miles }

// This is well past anywhere that the bird can reach.
type Coordinate = Int where -9999 <= it <= 9999

pub table Field | title: Str {
  heading       | "Heading"
  east          | "East"
  north         | "North"
}

pub table Refusal | message: Str {
  no_heading      | "Type a heading from 0 to 360."
  no_position     | "Type miles from -9999 to 9999."
  not_whole       | "Type a whole number."
}

pub type Form { pub readonly focus: Field, typed: [Text; 3] = ["", "", ""] }

pub fn Form.for_heading() -> Form { Form { focus: :heading } }

pub fn Form.for_estimate() -> Form { Form { focus: :east } }

pub fn Form.text(self, field: Field) -> Str { @typed[Int(field)] }

// Says whether `after` is `before` with `added` at the end of the field that has the focus.
spec fn is_typed(before: Form, added: [u8], after: Form) -> Bool {
  after.focus == before.focus and every field: Field {
    after.text(field).bytes
      == before.text(field).bytes + if field == before.focus { added } else { [] }
  }
}

// A field takes even what Enter will refuse, since dropping a character could leave another number.
pub fn Form.type_char(edit self, character: Char) {
  // A space can lead on from East to an empty North, and then drops one comma that's directly
  // before it. Any other character goes on the end of its field, unless it's a second point.
  spec east = (old self).text(:east).bytes
  spec is_second_point = character == '.' and (old self).text(old @focus).has('.')
  claim if @focus == old @focus {
    is_typed(old self, if is_second_point { [] } else { "{character}".bytes }, self)
  } else {
    character == ' '
      and @focus is :north
      and @text(:heading) == (old self).text(:heading)
      and @text(:east).bytes + (if east.last() is some(',') { ",".bytes } else { [] }) == east
      and (old self).text(:north).is_empty()
      and @text(:north).is_empty()
  }

  if character == '.' and @text(@focus).has('.') { return }
  is_between_numbers = @focus is :east and not @text(:east).is_blank() and @text(:north).is_empty()
  if is_between_numbers and character == ' ' {
    if @text(:east).ends_with(",") { _ = @typed[Int(Field.east)].pop() }
    @focus = :north
  } else {
    @typed[Int(@focus)].push_char(character)
  }
}

pub fn Form.erase(edit self) {
  // Only the end of the field that had the focus is erased.
  claim every field: Field {
    spec was = (old self).text(field)
    if field == old @focus and not was.is_empty() {
      @text(field).size < was.size and was.starts_with(@text(field))
    } else {
      @text(field) == was
    }
  }

  // A digit goes alone.
  spec focused = (old self).text(old @focus)
  claim if focused.bytes.last() is some('0'..='9') { @text(old @focus).size == focused.size - 1 }

  if @typed[Int(@focus)].pop() is none and @focus is :north { @focus = :east }
}

pub fn Form.switch_field(edit self) {
  claim @typed == old @typed
  claim if old @focus is :heading {
    @focus is :heading
  } else {
    @focus is not :heading and @focus != old @focus
  }

  @focus = match @focus {
    :heading => :heading
    :east => :north
    :north => :east
  }
}

fn Form.number(self, field: Field) -> Int? { @text(field).trim().to_int() }

// Navigators write north as 360 as often as 000.
pub fn Form.heading(self) -> Bearing? {
  degrees = try @number(:heading)
  Bearing.of(if degrees == 360 { 0 } else { degrees })
}

fn Form.coordinate(self, field: Field) -> Coordinate? { Coordinate.of(try @number(field)) }

pub fn Form.estimate(self) -> Miles? {
  Miles { east: try @coordinate(:east), north: try @coordinate(:north) }
}

pub type Answer = heading(Bearing) | estimate(Miles) | unfinished

// What the form offers, by the numbers that its fields spell in decimal. It offers nothing while
// any field has a point or a comma.
pub spec fn Form.offers_heading(self, heading: Int) -> Bool {
  @focus is :heading
    and not @has_decimal_mark()
    and parsed_int(@text(:heading).trim()) is some(degrees)
    and 0 <= degrees <= 360
    and heading == degrees % 360
}

pub spec fn Form.offers_estimate(self, estimate: Miles) -> Bool {
  @focus is :north
    and not @has_decimal_mark()
    and parsed_int(@text(:east).trim()) == estimate.east
    and parsed_int(@text(:north).trim()) == estimate.north
    and estimate.east.abs() <= 9999
    and estimate.north.abs() <= 9999
}

pub spec fn Form.has_decimal_mark(self) -> Bool {
  any field: Field { @text(field).has('.') or @text(field).has(',') }
}

// Handles Enter, which moves on from East, and from North too if East is still blank.
pub fn Form.enter(edit self) -> Answer {
  // A point or a comma in any field stops Enter, and what was typed stays to be mended.
  claim if (old self).has_decimal_mark() { fails Refusal.not_whole and self == old self }

  // The answer is the number that was typed.
  claim if succeeds {
    match result {
      :heading(heading) => (old self).offers_heading(heading)
      :estimate(estimate) => (old self).offers_estimate(estimate)
      :unfinished => true
    }
  }

  // No whole number that's in range is refused.
  claim every heading: Bearing {
    if (old self).offers_heading(heading) { succeeds and result == :heading(heading) }
  }

  claim every estimate: Miles {
    if (old self).offers_estimate(estimate) { succeeds and result == :estimate(estimate) }
  }

  claim @typed == old @typed

  if @typed.any(text => text.has('.') or text.has(',')) { fail Refusal.not_whole }
  if @focus is :heading { return :heading(@heading() else fail Refusal.no_heading) }
  if @coordinate(@focus) is none { fail Refusal.no_position }
  if @focus is :north and @estimate() is some(position) { return :estimate(position) }
  @switch_field()
  :unfinished
}
