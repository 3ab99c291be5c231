// Runs the package at sizes that are too slow for an ordinary test, and checks every answer.
import steady { Full, TimedWindow, Window }
import ../demo/gimbal { Rotation, angle_between, compose }
import ../demo/reliable_gyro { ReliableGyro }
import ../demo/unreliable_gyro { UnreliableGyro, second }

data WrongTotal { step: Int }

// Rounding errors mustn't build up, so the last reading gets the same tolerance as the first.
fn check_five_million_readings() {
  var gyro = ReliableGyro.new()
  var window = Window<Rotation>.new(1000, Rotation.identity(), compose)
  for step in 0..5_000_000 {
    window.slide(gyro.read())
    is_close = angle_between(window.total(), gyro.true_turn(1000)) < 1e-12
    if not is_close { fail WrongTotal { step } }
  }
}

// The same, for the readings of the latest second from a gyro that jitters and stalls.
fn check_five_million_timed_readings() {
  var gyro = UnreliableGyro.new()
  var window = TimedWindow<Rotation>.new(1001, second, Rotation.identity(), compose)
  for step in 0..5_000_000 {
    rotation = gyro.read()
    window.push(gyro.time, rotation)
    while window.is_behind() { window.advance(gyro.time) }
    is_close = angle_between(window.total(), gyro.true_turn_of_readings(second)) < 1e-12
    if not is_close { fail WrongTotal { step } }
  }
}

// The consecutive numbers from first to last, or none once two runs were joined out of turn.
data Run { first: Int, last: Int }

fn join(older: Run?, newer: Run?) -> Run? {
  (a, b) = (try older, try newer)
  if a.last + 1 == b.first { Run { first: a.first, last: b.last } } else { none }
}

// Fills the window, slides it twice round the ring, and drains it.
fn check_every_call(edit window: Window<Run?>) {
  claim never allocates
  claim never frees

  capacity = window.capacity()
  for step in 0..3 * capacity {
    value = Run { first: step, last: step }
    if step < capacity { window.push(value) } else { window.slide(value) }
    expected = Run { first: max(step - capacity + 1, 0), last: step }
    if window.total() != expected { fail WrongTotal { step } }
  }

  for step in 2 * capacity..3 * capacity {
    if window.total() != Run { first: step, last: 3 * capacity - 1 } { fail WrongTotal { step } }
    window.pop()
  }
}

// The window's claims are proved again for this operation, so it has to work on any two Ints.
fn add(older: Int, newer: Int) -> Int { older +% newer }

// Fills a window of two million with ones, and pushes a 7 at this time. Then it catches up, and
// pops what's left. Returns the size after the push, the number of advances, and the total.
fn stall_until(edit window: TimedWindow<Int>, now: Int) -> (Int, Int, Int) {
  claim never allocates
  claim never frees

  for time in 0..2_000_000 { window.push(time, 1) }
  window.push(now, 7)
  size = window.size()

  var advances = 0
  while window.is_behind() {
    window.advance(now)
    advances += 1
  }

  total = window.total()
  while window.size() > 0 { window.pop() }
  (size, advances, total)
}

fn check_long_stalls() {
  for (now, expected) in [(3_999_999, (1, 0, 7)), (3_999_998, (1_999_997, 499_999, 8))] {
    var window = TimedWindow<Int>.new(2_000_000, 2_000_000, 0, add)
    if stall_until(edit window, now) != expected { fail WrongTotal { step: now } }
  }
}

// Pushes a one at each time, and sets the span in every cycle: first long, then short, then long.
// With no advances, it catches up by eight readings in each cycle, while one more expires.
fn check_changing_span(edit window: TimedWindow<Int>) {
  claim never allocates
  claim never frees

  for time in 0..6_000_000 {
    window.push(time, 1)
    window.set_span(if 2_000_000 <= time < 3_000_000 { 200_000 } else { 2_000_000 })
    expected = match time {
      0..=1_999_999 => time + 1
      2_000_000..=2_257_142 => -1
      2_257_143..=3_000_000 => 200_000
      else => min(time - 2_800_000, 2_000_000)
    }

    total = window.total() catch _ { -1 }
    if total != expected { fail WrongTotal { step: time } }
  }
}

// Resets a full window of ones halfway round its ring, and fills it with twos at earlier times.
fn check_reset(edit window: TimedWindow<Int>) {
  claim never allocates
  claim never frees

  for time in 0..3_000_000 { window.push(time, 1) }
  window.reset()
  if window.total() != 0 { fail WrongTotal { step: -1 } }

  for time in 0..2_000_000 {
    window.push(time, 2)
    if window.total() != 2 * (time + 1) { fail WrongTotal { step: time } }
  }

  window.push(1_999_999, 2) catch Full(_) { return }
  fail WrongTotal { step: 2_000_000 }
}

fn main() {
  check_five_million_readings()
  check_five_million_timed_readings()
  check_long_stalls()

  var timed = TimedWindow<Int>.new(2_000_000, 2_000_000, 0, add)
  check_changing_span(edit timed)

  var restarted = TimedWindow<Int>.new(2_000_000, 2_000_000, 0, add)
  check_reset(edit restarted)

  var window = Window<Run?>.new(3_000_000, none, join)
  check_every_call(edit window)
}
