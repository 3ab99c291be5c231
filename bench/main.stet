// Times the window against the classic two-stack queue, which reverses its back stack all at once.
// A step slides in one of the gimbal's rotations, and asks for the total.
import steady { Window }
import ../demo/gimbal { Rotation, compose }
import ../demo/reliable_gyro { ReliableGyro }

const steps = 3_000_000
const rounds = 5

type Classic {
  capacity: Size,
  front: List<Rotation> = [],
  back: List<Rotation> = [],
  back_total: Rotation = Rotation.identity(),
}

fn Classic.step(edit self, reading: Rotation) -> Rotation {
  if @front.size + @back.size == @capacity {
    if @front.is_empty() { @reverse_back() }
    _ = @front.pop()
  }

  @back.push(reading)
  @back_total = compose(@back_total, reading)
  if @front.last() is some(oldest) { compose(oldest, @back_total) } else { @back_total }
}

fn Classic.reverse_back(edit self) {
  var total = Rotation.identity()
  while @back.pop() is some(reading) {
    total = compose(reading, total)
    @front.push(total)
  }

  @back_total = Rotation.identity()
}

// Times a run as a whole, and then each step of more runs. A step counts at its best of those, so
// that an interruption by the system isn't taken for a slow step. The clock counts microseconds.
fn report<Queue: Copy>(name: Str, empty: Queue, step: fn(edit Queue, Rotation) -> Rotation) {
  var gyro = ReliableGyro.new()
  readings = List.filled_by(1024, _ => gyro.read())

  // Printing this keeps the work from being optimized away, and shows that the two queues agree.
  var checksum = 0.0

  var queue = copy empty
  start = Clock.monotonic()
  for at in 0..steps { checksum += step(edit queue, readings[at % 1024]).parts[0] }
  mean_ns = (Clock.monotonic() - start).float_seconds() * 1e9 / F64(steps)

  var best = List.filled(steps, 1h)
  for _ in 0..rounds {
    queue = copy empty
    for at in 0..steps {
      before = Clock.monotonic()
      checksum += step(edit queue, readings[at % 1024]).parts[0]
      best[at] = min(best[at], Clock.monotonic() - before)
    }
  }

  slowest = best.max() else panic("there's at least one step")
  times = "mean {mean_ns.to_fixed(1)} ns, slowest {slowest.micros()} us"
  Console.print("  {name.pad_end(8)} {times.pad_end(34)} checksum {checksum.to_fixed(2)}")
}

fn main() {
  for capacity in [1000, 1_000_000] {
    Console.print("A window of {capacity.with_commas()} rotations:")
    report("classic", Classic { capacity }, (edit queue, reading) => queue.step(reading))
    report(
      "steady",
      Window<Rotation>.new(capacity, Rotation.identity(), compose),
      (edit window, reading) => {
        window.slide(reading)
        window.total()
      },
    )
  }
}
