// Compares a timed window with a plain list after every call of generated and random runs. These
// try all of the rules at once, and timed.tests has examples of each.
import random
import ./helpers { SmallCapacity, texts }
import ./steady { Behind, Capacity, Empty, Full, Late, Span, TimedWindow }

data Reading { time: Int, value: Text, has_expired: Bool = false }

// A timed window's rules, on a plain list. It shares no code with the window, or with the proofs'
// PlainTimed, so that one slip can't change two of them.
data Model {
  capacity: Int,
  span: Int,
  held: List<Reading> = [],
  clock: Int? = none,
  last_accepted: Int? = none,
}

fn Model.is_outside(self, time: Int, span: Int) -> Bool {
  @clock is some(clock) and i128(time) + span <= clock
}

fn Model.expired(self) -> Int { @held.count(reading => reading.has_expired) }

fn Model.mark_expired(edit self) {
  for at in 0..@held.size {
    if @is_outside(@held[at].time, @span) { @held[at].has_expired = true }
  }
}

fn Model.drop_some_of(edit self, oldest: Int) {
  @held.remove_range(0, if oldest == @held.size { oldest } else { min(oldest, 4) })
}

fn Model.advance(edit self, time: Int) {
  if not (@clock is some(clock) and clock > time) { @clock = time }
  @mark_expired()
  @drop_some_of(@expired())
}

fn Model.set_span(edit self, span: Int) {
  outside = @held.count(held => @is_outside(held.time, @span) or @is_outside(held.time, span))
  @span = span
  @mark_expired()
  @drop_some_of(outside)
}

type Outcome = accepted | late | full

fn Model.push(edit self, time: Int, value: Text) -> Outcome {
  if (@last_accepted is some(last) and time < last) or @is_outside(time, @span) { return :late }

  var advanced = self
  advanced.advance(time)
  if advanced.held.size == @capacity { return :full }
  self = advanced
  @held.push(Reading { time, value })
  @last_accepted = time
  :accepted
}

// A window and its model. Each method makes a call of both, and compares them.
data Pair { window: TimedWindow<Text>, model: Model, pushes: Int = 0 }

fn Pair.new(capacity: Capacity, span: Span) -> Pair {
  Pair { window: texts(capacity, span), model: Model { capacity, span } }
}

fn Pair.push(edit self, time: Int) {
  @pushes += 1
  value = "{@pushes},"
  before = @window
  outcome = @model.push(time, value)
  match outcome {
    :accepted => @window.push(time, value)
    :late => expect @window.push(time, value) fails Late {}
    :full => expect @window.push(time, value) fails Full {}
  }

  if outcome is not :accepted { expect @window == before }
  @compare()
}

fn Pair.advance(edit self, time: Int) {
  @model.advance(time)
  @window.advance(time)
  @compare()
}

fn Pair.set_span(edit self, span: Span) {
  @model.set_span(span)
  @window.set_span(span)
  @compare()
}

fn Pair.reset(edit self) {
  @model = Model { capacity: @model.capacity, span: @model.span }
  @window.reset()
  @compare()
}

fn Pair.pop(edit self) {
  if @model.held.is_empty() {
    before = @window
    expect @window.pop() fails Empty {}
    expect @window == before
  } else {
    _ = @model.held.remove(0)
    @window.pop()
  }

  @compare()
}

fn Pair.compare(self) {
  times = @model.held.map(reading => reading.time)
  expect @window.size() == times.size and @window.clock() == @model.clock
  expect @window.oldest_time() == times.first() and @window.newest_time() == times.last()
  expect @window.capacity() == @model.capacity and @window.span() == @model.span
  expect @window.is_behind() == (@model.expired() > 0)
  if @model.expired() > 0 {
    expect @window.total() fails Behind {}
  } else {
    values = @model.held.map(reading => reading.value)
    expect @window.total() == if values.is_empty() { "-" } else { values.join("") }
  }
}

type TimedStep = push(Int) | advance(Int) | set_span(Span) | pop | reset

test "any times and span agree with a plain list" (
  capacity: SmallCapacity,
  span: Span,
  steps: List<TimedStep>,
) {
  var pair = Pair.new(capacity, span)
  for step in steps {
    match step {
      :push(time) => pair.push(time)
      :advance(time) => pair.advance(time)
      :set_span(new_span) => pair.set_span(new_span)
      :pop => pair.pop()
      :reset => pair.reset()
    }
  }
}

// Generated times seldom stay in order for long enough to fill a window and leave it behind, so the
// runs below take theirs from a sensor whose time moves on.
data Run {
  longest_stall: Int,
  longest_delay: Int,

  // One call in this many is a pop, one is an advance and one is a delayed push.
  one_in: Int,
  are_advances_delayed: Bool = false,

  // If this is given, one more sets the span a few times, to this at most.
  longest_span: Int? = none,
}

// How often a run reached the states that it's there to try.
data Reached { behind: Int = 0, grown_while_behind: Int = 0 }

const calls_per_run = 3000

fn Pair.play(edit self, run: Run, start: Int, seed: Int) -> Reached {
  var rng = random.new(seed), now = start, reached = Reached {}
  for _ in 0..calls_per_run {
    now += if rng.below(50) == 0 { rng.below(run.longest_stall) } else { rng.below(2) }
    match rng.below(run.one_in) {
      0 => @pop()
      1 => @advance(if run.are_advances_delayed { now - rng.below(run.longest_delay) } else { now })
      2 => @push(now - rng.below(run.longest_delay))
      3 if run.longest_span is some(longest) => {
        for _ in 0..=rng.below(3) {
          span = 1 + rng.below(longest)
          reached.grown_while_behind += Int(span > @window.span() and @window.is_behind())
          @set_span(span)
        }
      }
      else => @push(now)
    }

    reached.behind += Int(@window.is_behind())
  }

  reached
}

test "a sensor that jitters and stalls agrees with a plain list" {
  (capacity, span) = each((1, 1), (2, 10), (7, 5), (12, 30), (40, 20), (40, 100))
  start = each(Int.min_value() + 3, -500, Int.max_value() - calls_per_run * span)
  run = Run { longest_stall: 2 * span, longest_delay: 4, one_in: 10, are_advances_delayed: true }
  var pair = Pair.new(capacity, span)
  reached = pair.play(run, start, seed: capacity + span)
  expect (reached.behind > 0) == (capacity > 5)
}

test "a span that keeps changing agrees with a plain list, even while the window is behind" {
  (capacity, longest) = each((1, 3), (2, 10), (30, 30), (60, 100))
  start = each(Int.min_value() + longest, -500, Int.max_value() - calls_per_run * longest)
  run = Run { longest_stall: longest, longest_delay: longest, one_in: 20, longest_span: longest }
  var pair = Pair.new(capacity, longest)
  reached = pair.play(run, start, seed: capacity)
  expect (reached.grown_while_behind > 0) == (capacity > 5)
}

test "a window that's reset after wrong times agrees with a plain list, even if it was behind" {
  (capacity, longest) = each((1, 3), (2, 10), (30, 30), (60, 100))
  var pair = Pair.new(capacity, longest), rng = random.new(capacity), reset_while_behind = 0
  for _ in 0..60 {
    var now = rng.below(1000) - 500
    for _ in 0..rng.below(100) {
      now += rng.below(2)
      if rng.below(10) == 0 { pair.pop() } else { pair.push(now) }
    }

    match rng.below(4) {
      0 => pair.push(Int.max_value() - rng.below(longest))
      1 => pair.advance(now + rng.below(2 * longest))
      2 => pair.set_span(1 + rng.below(longest))
      else => {}
    }

    reset_while_behind += Int(pair.window.is_behind())
    pair.reset()
  }

  expect (reset_while_behind > 0) == (capacity > 5)
}
