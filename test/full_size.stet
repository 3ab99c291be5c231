// Runs the package at sizes that are too slow for an ordinary test, and checks every answer.
import steady { Window }
import ../demo/gimbal { Gimbal, Rotation, angle_between, compose }

data WrongTotal { step: Int }

// Rounding errors mustn't build up, so the last reading gets the same tolerance as the first.
fn check_five_million_readings() {
  var gimbal = Gimbal.new()
  var window = Window<Rotation>.new(1000, Rotation.identity(), compose)
  for step in 0..5_000_000 {
    window.slide(gimbal.read())
    is_close = angle_between(window.total(), gimbal.true_turn(1000)) < 1e-12
    if not is_close { fail WrongTotal { step } }
  }
}

// The consecutive numbers from first to last, or none once two runs were joined out of turn.
data Run { first: Int, last: Int }

fn join(older: Run?, newer: Run?) -> Run? {
  (a, b) = (try older, try newer)
  if a.last + 1 == b.first { Run { first: a.first, last: b.last } } else { none }
}

// Fills the window, slides it twice round the ring, and drains it.
fn check_every_call(edit window: Window<Run?>) {
  claim never allocates
  claim never frees

  capacity = window.capacity()
  for step in 0..3 * capacity {
    value = Run { first: step, last: step }
    if step < capacity { window.push(value) } else { window.slide(value) }
    expected = Run { first: max(step - capacity + 1, 0), last: step }
    if window.total() != expected { fail WrongTotal { step } }
  }

  for step in 2 * capacity..3 * capacity {
    if window.total() != Run { first: step, last: 3 * capacity - 1 } { fail WrongTotal { step } }
    window.pop()
  }
}

fn main() {
  check_five_million_readings()

  var window = Window<Run?>.new(3_000_000, none, join)
  check_every_call(edit window)
}
