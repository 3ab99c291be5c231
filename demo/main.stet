// A camera gimbal takes a thousand readings a second. After each one, it wants to know how far it
// has turned in the last second, which is the composition of its latest thousand rotations.
// In a second run its gyro is unreliable, so it keeps the readings by their times instead.
import steady { TimedWindow, Window }
import ./gimbal { Rotation, angle_between, compose }
import ./reliable_gyro { ReliableGyro }
import ./unreliable_gyro { UnreliableGyro, second }

const reports = 10
const readings_per_report = 500_000

fn degrees(radians: F64) -> Text { radians.to_degrees().to_fixed(2).pad_start(8) }

// ## The run by count

const capacity_by_count = 1000

// The control loop. It returns the widest turn that the window held, in radians.
fn track_by_count(edit gyro: ReliableGyro, edit window: Window<Rotation>, readings: Size) -> F64 {
  claim never allocates
  claim never frees

  var widest = 0.0
  for _ in 0..readings {
    window.slide(gyro.read())
    widest = max(widest, angle_between(Rotation.identity(), window.total()))
  }

  widest
}

fn print_by_count(gyro: ReliableGyro, turn: Rotation, widest: F64) {
  readings = gyro.readings.with_commas().pad_start(9)
  (roll, tilt, pan) = turn.to_euler(:xyz)
  error = angle_between(turn, gyro.true_turn(capacity_by_count)).to_degrees().to_fixed(14)
  Console.print("{readings}{degrees(pan)}{degrees(tilt)}{degrees(roll)}{degrees(widest)}  {error}")
}

fn run_by_count() {
  var gyro = ReliableGyro.new()
  var window = Window<Rotation>.new(capacity_by_count, Rotation.identity(), compose)

  Console.print("The turn over the latest {capacity_by_count} readings, in degrees:")
  Console.print(" readings     pan    tilt    roll  widest  error")
  start = Clock.monotonic()
  for _ in 0..reports {
    widest = track_by_count(edit gyro, edit window, readings_per_report)
    print_by_count(gyro, window.total(), widest)
  }

  seconds = (Clock.monotonic() - start).float_seconds()
  Console.print("{gyro.readings.with_commas()} readings took {seconds.to_fixed(2)} s.")
}

// ## The run by time

// With jitter, a second can hold one reading more than usual.
const capacity_by_time = capacity_by_count + 1

// What the loop has seen: the extra calls that it spent catching up, and the furthest that a
// total was from the true turn over exactly the latest second, in radians.
data TrackedByTime { advances: Int = 0, worst_miss: F64 = 0.0 }

fn track_by_time(
  edit gyro: UnreliableGyro,
  edit window: TimedWindow<Rotation>,
  readings: Size,
) -> TrackedByTime {
  claim never allocates
  claim never frees

  var tracked = TrackedByTime {}
  for _ in 0..readings {
    rotation = gyro.read()
    window.push(gyro.time, rotation)
    while window.is_behind() {
      window.advance(gyro.time)
      tracked.advances += 1
    }

    miss = angle_between(window.total(), gyro.true_turn_over(second))
    tracked.worst_miss = max(tracked.worst_miss, miss)
  }

  tracked
}

fn print_by_time(gyro: UnreliableGyro, window: TimedWindow<Rotation>, tracked: TrackedByTime) {
  turn = window.total()
  (roll, tilt, pan) = turn.to_euler(:xyz)
  miss = angle_between(turn, gyro.true_turn_over(second))
  error = angle_between(turn, gyro.true_turn_of_readings(second)).to_degrees().to_fixed(14)
  counts = [gyro.readings, window.size(), tracked.advances].map(n => n.with_commas().pad_start(9))
  angles = [pan, tilt, roll, miss, tracked.worst_miss].map(angle => degrees(angle))
  Console.print("{counts.join("")}{angles.join("")}  {error}")
}

fn run_by_time() {
  var gyro = UnreliableGyro.new()
  var window = TimedWindow<Rotation>.new(capacity_by_time, second, Rotation.identity(), compose)

  Console.print("The turn over the latest second, with jitter, losses and stalls, in degrees:")
  Console.print(" readings     held advances     pan    tilt    roll    miss   worst  error")
  start = Clock.monotonic()
  for _ in 0..reports {
    tracked = track_by_time(edit gyro, edit window, readings_per_report)
    print_by_time(gyro, window, tracked)
  }

  seconds = (Clock.monotonic() - start).float_seconds()
  Console.print("{gyro.readings.with_commas()} readings took {seconds.to_fixed(2)} s.")
}

// ## Both runs

fn main() {
  run_by_count()
  Console.print("")
  run_by_time()
}
