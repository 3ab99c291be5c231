// A camera gimbal takes a thousand readings a second. After each one, it wants to know how far it
// has turned in the last second, which is the composition of its latest thousand rotations.
import steady { Window }
import ./gimbal { Gimbal, Rotation, angle_between, compose }

const window_size = 1000
const reports = 10
const readings_per_report = 500_000

// The control loop. It returns the widest turn that the window held, in radians.
fn track(edit gimbal: Gimbal, edit window: Window<Rotation>, readings: Size) -> F64 {
  claim never allocates
  claim never frees

  var widest = 0.0
  for _ in 0..readings {
    window.slide(gimbal.read())
    widest = max(widest, angle_between(Rotation.identity(), window.total()))
  }

  widest
}

fn degrees(radians: F64) -> Text { radians.to_degrees().to_fixed(2).pad_start(8) }

fn print_report(gimbal: Gimbal, turn: Rotation, widest: F64) {
  readings = gimbal.readings.with_commas().pad_start(9)
  (roll, tilt, pan) = turn.to_euler(:xyz)
  error = angle_between(turn, gimbal.true_turn(window_size)).to_degrees().to_fixed(14)
  Console.print("{readings}{degrees(pan)}{degrees(tilt)}{degrees(roll)}{degrees(widest)}  {error}")
}

fn main() {
  var gimbal = Gimbal.new()
  var window = Window<Rotation>.new(window_size, Rotation.identity(), compose)

  Console.print("The turn over the latest {window_size} readings, in degrees:")
  Console.print(" readings     pan    tilt    roll  widest  error")
  start = Clock.monotonic()
  for _ in 0..reports {
    widest = track(edit gimbal, edit window, readings_per_report)
    print_report(gimbal, window.total(), widest)
  }

  seconds = (Clock.monotonic() - start).float_seconds()
  Console.print("{gimbal.readings.with_commas()} readings took {seconds.to_fixed(2)} s.")
}
