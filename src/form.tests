import ./samples { at }

// In `keys`, < is Backspace and > is Tab.
fn Form.after(take self, keys: Str) -> Form {
  var form = self
  for key in keys.chars {
    match key {
      '<' => form.erase()
      '>' => form.switch_field()
      else => form.type_char(key)
    }
  }

  form
}

fn heading_after(keys: Str) -> Answer {
  var form = Form.for_heading().after(keys)
  form.enter()
}

test "a heading is from 0 to 360" {
  for degrees in 0..360 {
    expect heading_after("{degrees}") == :heading(degrees)
    expect heading_after(degrees.zero_pad(3)) == :heading(degrees)
  }

  expect heading_after("360") == :heading(0)
  expect heading_after(each("", "-", "361", "999")) fails :no_heading
}

test "a field keeps extra digits and signs, for Enter to refuse" {
  expect Form.for_heading().after("-12345").text(:heading) == "-12345"
  var form = Form.for_estimate().after("--1-2345")
  expect form.text(:east) == "--1-2345"
  expect form.enter() fails :no_position
}

test "spaces around a number don't matter" { expect heading_after(" 90 ") == :heading(90) }

test "Enter moves from East to North, and then gives the estimate" {
  var form = Form.for_estimate().after("-12")
  expect form.enter() == :unfinished
  expect form.enter() fails :no_position
  form = form.after("340")
  expect form.enter() == :estimate(at(-12, 340))
}

test "Enter goes back for an East that was skipped" {
  var form = Form.for_estimate().after("->5")
  expect form.enter() == :unfinished and form.focus == :east
  expect form.enter() fails :no_position
}

test "Backspace goes back to East when North is empty" {
  expect Form.for_estimate().after("12>3<<<5>7").estimate() == at(15, 7)
  expect Form.for_estimate().after("<<").focus == :east
}
