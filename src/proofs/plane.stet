part of plane

// Two steps on one bearing end as far apart as their lengths differ, and 2 miles for rounding at
// most.
pub proof fn steps_end_near(bearing: Bearing, shorter: u16, longer: u16) {
  require 0 <= longer - shorter <= 1000

  spec limit = longer - shorter + 2
  claim squared_distance(step(bearing, shorter), step(bearing, longer)) <= limit * limit

  (near, far) = (step(bearing, shorter), step(bearing, longer))
  (sine, cosine) = (sines[bearing], sines[(bearing + 90) % 360])
  miles = longer - shorter
  square_is_near(far.east - near.east, miles, sine)
  square_is_near(far.north - near.north, miles, cosine)
  scaled_unit_is_near(miles, sine, cosine)
}

// A part that's a mile out at most adds little to the square of a length.
proof fn square_is_near(rounded: Int, miles: Int, sine: Sine) {
  require miles >= 0, (rounded * sine_scale - miles * sine).abs() <= sine_scale

  claim rounded * rounded * sine_scale * sine_scale
    <= miles * miles * sine * sine + (2 * miles + 1) * sine_scale * sine_scale

  error = rounded * sine_scale - miles * sine
  prove error * error <= sine_scale * sine_scale
}

// The table's own error adds less still.
proof fn scaled_unit_is_near(miles: Int, sine: Sine, cosine: Sine) {
  require 0 <= miles <= 1000, is_unit(sine, cosine)

  claim miles * miles * (sine * sine + cosine * cosine)
    <= (miles * miles + 2) * sine_scale * sine_scale
}
