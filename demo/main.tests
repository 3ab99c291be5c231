// A thousand products, each off by about 1e-16, can't be further out than this many radians.
const rounding = 1e-12

test "after every reading, the window agrees with composing the latest thousand in order" {
  var gimbal = Gimbal.new(), readings = List<Rotation>()
  var window = Window<Rotation>.new(window_size, Rotation.identity(), compose)
  for _ in 0..2200 {
    reading = gimbal.read()
    window.slide(reading)
    readings.push(reading)

    var plain = Rotation.identity()
    for rotation in readings.last_items(1000) { plain = plain.times(rotation) }
    expect angle_between(window.total(), plain) < rounding
    expect angle_between(window.total(), gimbal.true_turn(1000)) < rounding
  }
}

// Otherwise the test above would pass with the readings in any order.
test "the gimbal's rotations don't commute" {
  var gimbal = Gimbal.new(), backward = Rotation.identity()
  for _ in 0..1000 { backward = gimbal.read().times(backward) }
  expect angle_between(backward, gimbal.true_turn(1000)) > 0.01
}

test "tracking takes every reading, and finds the widest turn" {
  var gimbal = Gimbal.new(), twin = Gimbal.new(), expected = 0.0
  for _ in 0..3000 {
    _ = twin.read()
    expected = max(expected, twin.true_turn(1000).to_rotation_vector().length())
  }

  var window = Window<Rotation>.new(window_size, Rotation.identity(), compose)
  widest = track(edit gimbal, edit window, 3000)
  expect gimbal.readings == 3000
  expect (widest - expected).abs() < rounding
}
