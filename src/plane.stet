// The ocean is a flat grid of whole nautical miles, and a bearing is whole degrees clockwise from
// north. Whole numbers make a track exactly the sum of its legs.
part proofs/plane

pub type Bearing = Int where 0 <= it < 360

// A position, or the step from one position to another.
pub data Miles { east: Int, north: Int }

pub const nowhere = Miles { east: 0, north: 0 }

pub fn Miles.plus(self, step: Miles) -> Miles {
  Miles { east: @east + step.east, north: @north + step.north }
}

pub fn Miles.minus(self, step: Miles) -> Miles {
  Miles { east: @east - step.east, north: @north - step.north }
}

pub spec fn leads_to(from: Miles, step: Miles, to: Miles) -> Bool {
  from.east + step.east == to.east and from.north + step.north == to.north
}

pub spec fn squared_distance(from: Miles, to: Miles) -> Int {
  (east, north) = (to.east - from.east, to.north - from.north)
  east * east + north * north
}

// Says whether the root of `squared` is `miles`, to the nearest mile. No root of a whole number
// ends in an exact half.
pub spec fn root_rounds_to(squared: Int, miles: Int) -> Bool {
  miles >= 0
    and (miles == 0 or (2 * miles - 1) * (2 * miles - 1) < 4 * squared)
    and 4 * squared < (2 * miles + 1) * (2 * miles + 1)
}

pub fn Miles.squared(self) -> Int { @east * @east + @north * @north }

// Returns the length, to the nearest mile.
pub fn Miles.length(self) -> Int {
  claim result >= 0 and (result == 0) == (self == nowhere)
  claim root_rounds_to(squared_distance(nowhere, self), result)

  ((4 * @squared()).isqrt() + 1) / 2
}

pub fn Miles.is_within(self, radius: Int, center: Miles) -> Bool {
  claim result == (squared_distance(center, self) <= radius * radius)

  @minus(center).squared() <= radius * radius
}

// Returns the step of `half_miles` / 2 miles in this one's direction, if it has one. Each part is
// rounded to the nearest mile, and half a mile rounds away from zero.
pub fn Miles.resized(self, half_miles: Int) -> Miles? {
  if self == nowhere { return none }
  Miles {
    east: resized_part(@east, @squared(), half_miles),
    north: resized_part(@north, @squared(), half_miles),
  }
}

// The exact part, in half miles, is h = half_miles × |miles| / √step_squared, and rounding it to a
// mile takes only its whole part. That's the largest n with n² <= h². Since n² is whole, dropping
// the fraction of h² can't change n, so the integer division and root lose nothing.
fn resized_part(miles: Int, step_squared: Int, half_miles: Int) -> Int {
  halves = (half_miles * half_miles * miles * miles / step_squared).isqrt()
  if miles < 0 { -((halves + 1) / 2) } else { (halves + 1) / 2 }
}

// Returns the direction of a step, to the nearest degree. A step of no length has none.
pub fn Miles.bearing(self) -> Bearing? {
  if self == nowhere { return none }
  degrees = F64(@east).atan2(F64(@north)).to_degrees().round()
  (degrees.to_int() else panic("an angle is finite")).floor_mod(360)
}

pub fn turned(bearing: Bearing, degrees: i32) -> Bearing { (bearing + degrees).floor_mod(360) }

// Degrees to the right, or to the left if it's below zero.
pub type Turn = Int where -180 < it <= 180

// Returns the smaller turn from one bearing to another. A half turn is to the right.
pub fn turn(from: Bearing, to: Bearing) -> Turn {
  claim (from + result).floor_mod(360) == to

  rightward = (to - from).floor_mod(360)
  if rightward <= 180 { rightward } else { rightward - 360 }
}

const sine_scale = 1_000_000

type Sine = Int where -sine_scale <= it <= sine_scale

type Sines = List<Sine>
  where it.size == 360 and every i in 0..360 { is_unit(it[i], it[(i + 90) % 360]) }

// A sine and its cosine make a step of length 1, or longer by a millionth at most.
fn is_unit(sine: Sine, cosine: Sine) -> Bool {
  sine * sine + cosine * cosine <= sine_scale * (sine_scale + 2)
}

const sines: Sines = List.filled_by(360, degrees => scaled_sine(degrees))

fn scaled_sine(degrees: Int) -> Sine {
  scaled = (F64(degrees).to_radians().sin() * F64(sine_scale)).round()
  scaled.to_int(-sine_scale, sine_scale) else panic("a sine is from -1 to 1")
}

// Returns the step made by moving on a bearing, with each part rounded to the nearest mile.
pub fn travel(bearing: Bearing, knots: u16, minutes: u16) -> Miles {
  claim is_travel(result, bearing, knots, minutes)

  sixtieths: Int = knots * minutes
  Miles {
    east: part(sixtieths, sines[bearing]),
    north: part(sixtieths, sines[turned(bearing, 90)]),
  }
}

// Each part of the step is within half a mile of speed × time × the table's sine or cosine.
pub spec fn is_travel(made: Miles, bearing: Int, knots: Int, minutes: Int) -> Bool {
  mile = 60 * sine_scale
  east = knots * minutes * sines[bearing.floor_mod(360)]
  north = knots * minutes * sines[(bearing + 90).floor_mod(360)]
  2 * (made.east * mile - east).abs() <= mile and 2 * (made.north * mile - north).abs() <= mile
}

pub fn step(bearing: Bearing, miles: u16) -> Miles { travel(bearing, miles, 60) }

// Half a mile rounds away from zero, so that opposite bearings give opposite steps.
fn part(sixtieths: Int, sine: Sine) -> Int {
  mile = 60 * sine_scale
  miles = (sixtieths * sine.abs() + mile / 2) / mile
  if sine < 0 { -miles } else { miles }
}
