// A thousand products, each off by about 1e-16, can't be further out than this many radians.
const rounding = 1e-12

test "after every reading, the window agrees with composing the latest thousand in order" {
  var gyro = ReliableGyro.new(), readings = List<Rotation>()
  var window = Window<Rotation>.new(capacity_by_count, Rotation.identity(), compose)
  for _ in 0..2200 {
    reading = gyro.read()
    window.slide(reading)
    readings.push(reading)

    var plain = Rotation.identity()
    for rotation in readings.last_items(1000) { plain = plain.times(rotation) }
    expect angle_between(window.total(), plain) < rounding
    expect angle_between(window.total(), gyro.true_turn(1000)) < rounding
  }
}

// Otherwise the test above would pass with the readings in any order.
test "the gimbal's rotations don't commute" {
  var gyro = ReliableGyro.new(), backward = Rotation.identity()
  for _ in 0..1000 { backward = gyro.read().times(backward) }
  expect angle_between(backward, gyro.true_turn(1000)) > 0.01
}

test "tracking takes every reading, and finds the widest turn" {
  var gyro = ReliableGyro.new(), twin = ReliableGyro.new(), expected = 0.0
  for _ in 0..3000 {
    _ = twin.read()
    expected = max(expected, twin.true_turn(1000).to_rotation_vector().length())
  }

  var window = Window<Rotation>.new(capacity_by_count, Rotation.identity(), compose)
  widest = track_by_count(edit gyro, edit window, 3000)
  expect gyro.readings == 3000
  expect (widest - expected).abs() < rounding
}

test "the unreliable gyro jitters, loses readings, and stalls for less and more than a second" {
  var gyro = UnreliableGyro.new(), gaps = List<Int>()
  while gyro.time < 41 * second {
    before = gyro.time
    _ = gyro.read()
    gaps.push(gyro.time - before)
  }

  expect gaps.all(gap => gap > 0)
  expect gaps.any(gap => gap < 900) and gaps.any(gap => 1100 < gap < 1400)
  expect gaps.count(gap => 1600 < gap < 10_000) > 100
  expect gaps.any(gap => second / 10 < gap < second) and gaps.any(gap => gap > second)
}

test "through every kind of stall, the timed total is the latest second's readings in order" {
  var gyro = UnreliableGyro.new()
  var twin = UnreliableGyro.new()
  var readings = List<(Int, Rotation)>()
  var advances = 0
  var window = TimedWindow<Rotation>.new(capacity_by_time, second, Rotation.identity(), compose)
  while gyro.time < 42 * second {
    advances += track_by_time(edit gyro, edit window, 300).advances
    for _ in 0..300 {
      rotation = twin.read()
      readings.push((twin.time, rotation))
    }

    readings.retain(((time, _)) => time > twin.time - second)
    var plain = Rotation.identity()
    for (_, rotation) in readings { plain = plain.times(rotation) }
    expect window.size() == readings.size
    expect angle_between(window.total(), plain) < rounding
    expect angle_between(window.total(), gyro.true_turn_of_readings(second)) < rounding
  }

  expect advances > 0
}

test "until the first stall, the timed total misses the true second by a few readings at most" {
  var gyro = UnreliableGyro.new()
  var window = TimedWindow<Rotation>.new(capacity_by_time, second, Rotation.identity(), compose)
  tracked = track_by_time(edit gyro, edit window, 5000)

  // The camera turns by under 0.003 radians in a tick.
  expect 0.0001 < tracked.worst_miss < 0.01
}
