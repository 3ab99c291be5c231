// Times control loops that read the total after every call. With an argument, it runs just the
// loops whose names contain it.
import random
import steady { Behind, Empty, Full, Late, TimedWindow, Window }
import ../demo/gimbal { Rotation, compose }
import ../demo/reliable_gyro { ReliableGyro }

const calls = 100_000_000

// Readings are worked out beforehand, and cycled.
const cycle = 1024

fn larger(older: Int, newer: Int) -> Int { max(older, newer) }

// Each loop returns a checksum of every part of every total, so that no work can be left out.
fn weigh(turn: Rotation) -> F64 {
  (turn.parts[0] + turn.parts[2]) + (turn.parts[1] + turn.parts[3])
}

fn slide_rotations(capacity: Int, readings: [Rotation]) -> Text {
  var window = Window<Rotation>.new(capacity, Rotation.identity(), compose), checksum = 0.0
  for at in 0..calls {
    window.slide(readings[at % cycle])
    checksum += weigh(window.total())
  }

  checksum.to_fixed(0)
}

fn slide_numbers(capacity: Int, readings: [Int]) -> Text {
  var window = Window<Int>.new(capacity, 0, larger), checksum = 0
  for at in 0..calls {
    window.slide(readings[at % cycle])
    checksum += window.total()
  }

  "{checksum}"
}

// Takes turns to push and to pop, up to 30 times each, as far as the window allows.
fn burst_rotations(capacity: Int, readings: [Rotation]) -> Text {
  var window = Window<Rotation>.new(capacity, Rotation.identity(), compose), checksum = 0.0
  var rng = random.new(2), done = 0
  while done < calls {
    for _ in 0..min(rng.below(31), window.capacity() - window.size()) {
      window.push(readings[done % cycle])
      checksum += weigh(window.total())
      done += 1
    }

    for _ in 0..min(rng.below(31), window.size()) {
      window.pop()
      checksum += weigh(window.total())
      done += 1
    }
  }

  checksum.to_fixed(0)
}

// One reading comes at each time, so once the window is full, each push drops one.
fn push_timed_rotations(span: Int, readings: [Rotation]) -> Text {
  var window = TimedWindow<Rotation>.new(span, span, Rotation.identity(), compose), checksum = 0.0
  for time in 0..calls {
    window.push(time, readings[time % cycle])
    checksum += weigh(window.total())
  }

  checksum.to_fixed(0)
}

fn push_timed_numbers(span: Int, readings: [Int]) -> Text {
  var window = TimedWindow<Int>.new(span, span, 0, larger), checksum = 0
  for time in 0..calls {
    window.push(time, readings[time % cycle])
    checksum += window.total()
  }

  "{checksum}"
}

fn report(name: Str, run: fn() -> Text fails Behind | Empty | Full | Late) {
  if Env.args() is [wanted] and not name.contains("{wanted}") { return }

  start = Clock.monotonic()
  checksum = run()
  ns = (Clock.monotonic() - start).float_seconds() * 1e9 / F64(calls)
  Console.print("{name.pad_end(22)}{ns.to_fixed(2).pad_start(6)} ns a call, checksum {checksum}")
}

fn main() {
  var gyro = ReliableGyro.new(), rng = random.new(1)
  rotations = List.filled_by(cycle, _ => gyro.read())
  numbers = List.filled_by(cycle, _ => rng.below(1_000_000))

  for capacity in [1000, 1_000_000] {
    report("rotations, {capacity.with_commas()}", () => slide_rotations(capacity, rotations))
  }

  for capacity in [1000, 1_000_000] {
    report("maximum, {capacity.with_commas()}", () => slide_numbers(capacity, numbers))
  }

  report("bursts, 1,000", () => burst_rotations(1000, rotations))
  for span in [1000, 1_000_000] {
    report("timed turns, {span.with_commas()}", () => push_timed_rotations(span, rotations))
    report("timed max, {span.with_commas()}", () => push_timed_numbers(span, numbers))
  }
}
