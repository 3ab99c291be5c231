// A gyro on the same gimbal that jitters, loses readings and stalls. A reading is still the turn
// since the last one that arrived, so the first after a gap covers the whole gap.
import random
import ./gimbal { Rotation, attitude_at }

// Times are in microseconds.
pub const second = 1_000_000
const tick_length = 1000
const jitter = 300

const percent_lost = 2

// Every ten seconds end with a stall. These are their lengths in ticks, taken in turn.
const ticks_between_stalls = 10_000
const stalls = [300, 40, 900, 2500]

pub type UnreliableGyro {
  pub readonly readings: Size = 0,
  pub readonly time: Int = 0,
  tick: Size = 0,
}

pub fn UnreliableGyro.new() -> UnreliableGyro { UnreliableGyro {} }

// Waits for the next reading, and returns its rotation. `time` is then when it was taken.
pub fn UnreliableGyro.read(edit self) -> Rotation {
  before = @time
  loop {
    @tick += 1
    @time = time_of(@tick) else continue
    @readings += 1
    return turn_between(before, @time)
  }
}

// How far the camera has really turned over exactly the latest span.
pub fn UnreliableGyro.true_turn_over(self, span: Int) -> Rotation {
  turn_between(max(@time - span, 0), @time)
}

// How far it has really turned over the time that the latest span's readings cover, which starts at
// the reading before them. Like the function above, this composes no readings.
pub fn UnreliableGyro.true_turn_of_readings(self, span: Int) -> Rotation {
  start = @time - span
  for tick in reverse 1..start / tick_length + 2 {
    if time_of(tick) is some(time) and time <= start { return turn_between(time, @time) }
  }

  turn_between(0, @time)
}

// When this tick's reading was taken, or none if it never arrived.
fn time_of(tick: Size) -> Int? {
  stall = stalls[(tick / ticks_between_stalls) % stalls.size]
  if tick % ticks_between_stalls >= ticks_between_stalls - stall { return none }

  var rng = random.new(tick)
  if rng.below(100) < percent_lost { return none }
  tick * tick_length + rng.below(2 * jitter + 1) - jitter
}

fn turn_between(start: Int, end: Int) -> Rotation {
  attitude_at(F64(start) / F64(second)).inverse().times(attitude_at(F64(end) / F64(second)))
}
