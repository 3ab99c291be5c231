#!/bin/sh
# A control loop may say `must not panic`, which covers the package's code too, and rejects even the
# guard on a count. Only a project of its own shows that, since it sees less than our proofs do.
set -e
. test/importer.sh
enter_importer <<'STET'
must not panic

import local/steady { TimedWindow, Window }

fn larger(older: u32, newer: u32) -> u32 { max(older, newer) }

pub fn tick(edit window: Window<u32>, reading: u32) -> u32 {
  window.slide(reading)
  window.pop() catch _ {}
  window.push(reading) catch _ {}
  window.total()
}

pub fn timed_tick(edit window: TimedWindow<u32>, time: Int, reading: u32) -> u32 {
  window.pop() catch _ {}
  window.push(time, reading) catch _ { window.reset() }
  window.set_span(if reading > 100 { 1 } else { 10 })
  while window.is_behind() { window.advance(time) }
  window.total() catch _ { 0 }
}

fn main() {
  var timed = TimedWindow<u32>.new(3, 10, 0, larger)
  for time in [0, 4, 30] { Console.print("{timed_tick(edit timed, time, 1)}") }

  var window = Window<u32>.new(3, 0, larger)
  for reading in [u32(5), 4, 1, 3, 2] { Console.print("{tick(edit window, reading)}") }
}
STET
stet prove
