#!/bin/sh
# Counts the calls that an importer's operation really gets from a window. A stored function can't
# keep a count, so this one traces each call, and awk adds them up.
set -e
. test/importer.sh
enter_importer <<'STET'
import local/steady { TimedWindow, Window }

type Step = push | pop | slide

fn larger(older: Int, newer: Int) -> Int {
  trace("@operation")
  max(older, newer)
}

fn new_timed() -> TimedWindow<Int> {
  trace("@timed_new")
  TimedWindow.new(40, 100, 0, larger)
}

// Each number of readings leaves the stacks at a different point in their work.
fn fill(edit window: TimedWindow<Int>, readings: Int) {
  for time in 0..readings {
    trace("@timed_push")
    window.push(time, time)
  }
}

fn stall_and_catch_up(readings: Int, stall: Int) {
  var window = new_timed()
  fill(edit window, readings)
  now = 99 + stall

  // An advance uses up the stacks' slack, so the push takes a step for each reading that it drops.
  for _ in 0..2 {
    trace("@timed_advance")
    window.advance(now)
    trace("@timed_push")
    window.push(now, 0) catch _ {}
  }

  while window.size() > 0 {
    trace("@timed_is_behind")
    if window.is_behind() {
      trace("@timed_advance")
      window.advance(now)
    } else {
      trace("@timed_pop")
      window.pop()
    }

    trace("@timed_total")
    _ = window.total() catch _ { 0 }
  }
}

fn shorten_and_restore(readings: Int) {
  var window = new_timed()
  fill(edit window, readings)
  for span in [30, 10, 2, 1, 100] {
    trace("@timed_set_span")
    window.set_span(span)
  }
}

fn fill_and_reset(readings: Int) {
  var window = new_timed()
  for span in [100, 2] {
    fill(edit window, readings)
    trace("@timed_set_span")
    window.set_span(span)
    trace("@timed_reset")
    window.reset()
  }
}

fn main() {
  for readings in 1..=40 {
    for stall in [0, 5, 30, 1000] { stall_and_catch_up(readings, stall) }
    shorten_and_restore(readings)
    fill_and_reset(readings)
  }

  for capacity in [1, 2, 3, 9, 200] {
    trace("@new")
    var window = Window<Int>.new(capacity, 0, larger)
    for step in [Step.push, :slide, :slide, :pop, :slide, :pop] {
      // The last push and the last pop of a run are refused.
      for value in 0..=capacity {
        trace("@{step.name}")
        match step {
          :push => window.push(value) catch _ {}
          :pop => window.pop() catch _ {}
          :slide => window.slide(value)
        }

        trace("@total")
        _ = window.total()
      }
    }
  }
}
STET
stet run src/main.stet 2> trace.txt || { tail trace.txt; exit 1; }

# The most times that each call may use the operation.
sort > limits.txt <<'LIMITS'
new 0
push 3
pop 1
slide 3
total 1
timed_new 0
timed_push 7
timed_advance 4
timed_set_span 4
timed_pop 1
timed_reset 0
timed_total 1
timed_is_behind 0
LIMITS

sed -n 's/.*@\([a-z_]*\)"*$/\1/p' trace.txt | awk '
  $1 == "operation" { calls++ }
  $1 != "operation" { step = $1; calls = 0 }
  calls >= most[step] { most[step] = calls }
  END { for (step in most) print step, most[step] }' | sort > found.txt

# Each limit has to be reached too, so a trace that showed no calls would fail.
diff limits.txt found.txt
