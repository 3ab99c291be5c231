#!/bin/sh
# Counts the calls that an importer's operation really gets from a window. A stored function can't
# keep a count, so this one traces each call, and awk adds them up.
set -e
. test/importer.sh
enter_importer <<'STET'
import local/steady { TimedWindow, Window }

type Step = push | pop | slide

fn larger(older: Int, newer: Int) -> Int {
  trace("@operation")
  max(older, newer)
}

// Each number of readings leaves the stacks at a different point in their work.
fn stall_and_catch_up(readings: Int, stall: Int) {
  trace("@timed_new")
  var window = TimedWindow<Int>.new(40, 100, 0, larger)
  now = 99 + stall
  for time in 0..readings {
    trace("@timed_push")
    window.push(time, time)
  }

  // An advance uses up the stacks' slack, so the push takes a step for each reading that it drops.
  for _ in 0..2 {
    trace("@advance")
    window.advance(now)
    trace("@timed_push")
    window.push(now, 0) catch _ {}
  }

  while window.size() > 0 {
    trace("@is_behind")
    if window.is_behind() {
      trace("@advance")
      window.advance(now)
    } else {
      trace("@timed_pop")
      window.pop()
    }

    trace("@timed_total")
    _ = window.total() catch _ { 0 }
  }
}

fn shorten_and_restore(readings: Int) {
  trace("@timed_new")
  var window = TimedWindow<Int>.new(40, 100, 0, larger)
  for time in 0..readings {
    trace("@timed_push")
    window.push(time, time)
  }

  for span in [30, 10, 2, 1, 100] {
    trace("@set_span")
    window.set_span(span)
  }
}

fn fill_and_reset(readings: Int) {
  trace("@timed_new")
  var window = TimedWindow<Int>.new(40, 100, 0, larger)
  for span in [100, 2] {
    for time in 0..readings {
      trace("@timed_push")
      window.push(time, time)
    }

    trace("@set_span")
    window.set_span(span)
    trace("@reset")
    window.reset()
  }
}

fn main() {
  for readings in 1..=40 {
    for stall in [0, 5, 30, 1000] { stall_and_catch_up(readings, stall) }
    shorten_and_restore(readings)
    fill_and_reset(readings)
  }

  for capacity in [1, 2, 3, 9, 200] {
    trace("@new")
    var window = Window<Int>.new(capacity, 0, larger)
    for step in [Step.push, :slide, :slide, :pop, :slide, :pop] {
      // The last push and the last pop of a run are refused.
      for value in 0..=capacity {
        trace("@{step.name}")
        match step {
          :push => window.push(value) catch _ {}
          :pop => window.pop() catch _ {}
          :slide => window.slide(value)
        }

        trace("@total")
        _ = window.total()
      }
    }
  }
}
STET
stet run src/main.stet 2> trace.txt || { tail trace.txt; exit 1; }

# Each limit is reached too, so a trace that showed no calls would fail.
sed -n 's/.*@\([a-z_]*\)"*$/\1/p' trace.txt | awk '
  $1 != "operation" { step = $1; calls = 0; next }
  ++calls > most[step] { most[step] = calls }
  END {
    found = sprintf("new %d, push %d, pop %d, slide %d, total %d",
      most["new"], most["push"], most["pop"], most["slide"], most["total"])
    print "The most calls of the operation: " found
    timed = sprintf("new %d, push %d, advance %d, pop %d, total %d, is_behind %d, set_span %d",
      most["timed_new"], most["timed_push"], most["advance"], most["timed_pop"],
      most["timed_total"], most["is_behind"], most["set_span"])
    timed = timed sprintf(", reset %d", most["reset"])
    print "And from a timed window: " timed
    exit found != "new 0, push 3, pop 1, slide 3, total 1" ||
      timed != "new 0, push 7, advance 4, pop 1, total 1, is_behind 0, set_span 4, reset 0"
  }'
