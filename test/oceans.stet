// Invents more oceans than a test has time for. `invent` flies each one, and panics if it can't be
// crossed.
import /src/ocean

// The program chooses among the first 100,000 by itself. As many again are taken from the top of
// the range, and from all through it.
const count = 100_000

fn main() {
  last = Int(u32.max_value())
  for index in 0..count {
    for number in [index, last - index, index * (last / count)] {
      chart = ocean.invent(u32(number)).chart
      if chart.is_land(chart.start) { panic("ocean {number} starts on land") }
    }
  }
}
