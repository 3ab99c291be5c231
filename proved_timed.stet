// The promises about a timed window that need several calls or a particular operation.

part of proved

// ## The plain lists that a timed window is compared with

pub type TimedCall = push(Int, Int) | advance(Int) | set_span(Span) | pop | reset

// A timed window as plain lists. Each reading accepted since any reset is held, popped or dropped.
spec data PlainTimed {
  times: List<Int>,
  values: List<Int>,
  clock: Int?,
  last_accepted: Int?,
  span: Int,

  // How many of the oldest held readings have expired. It only falls as they leave.
  expired: Int,

  // No answer depends on these two. They're the times of the readings dropped as expired, and the
  // shortest span, both since any reset. `plain_timed` uses them to claim that nothing is dropped
  // early. The span now wouldn't do for that, since it may have grown since the drop.
  dropped_times: List<Int>,
  shortest_span: Int,
}

spec fn new_plain_timed(span: Int) -> PlainTimed {
  PlainTimed {
    times: [],
    values: [],
    clock: none,
    last_accepted: none,
    span,
    expired: 0,
    dropped_times: [],
    shortest_span: span,
  }
}

spec fn PlainTimed.is_valid(self) -> Bool {
  0 <= @expired <= @times.size and @times.size == @values.size
}

spec fn PlainTimed.is_outside(self, time: Int, span: Int) -> Bool {
  @clock is some(clock) and is_expired(time, clock, span)
}

spec fn PlainTimed.count_outside(self, span: Int) -> Int {
  clock = @clock else return 0
  count_before(@times, clock - span + 1)
}

// Expires this many of the oldest readings, and drops those of them that one call can.
spec fn PlainTimed.expiring(self, count: Int) -> PlainTimed {
  require @is_valid(), 0 <= count <= @times.size

  dropped = if count == @times.size { count } else { min(count, 4) }
  PlainTimed {
    ..self,
    times: @times[dropped..],
    values: @values[dropped..],
    dropped_times: @dropped_times + @times[..dropped],
    expired: max(@expired, count) - dropped,
  }
}

spec fn PlainTimed.advanced(self, time: Int) -> PlainTimed {
  require @is_valid()

  later = PlainTimed { ..self, clock: max(@clock else time, time) }
  later.expiring(max(@expired, later.count_outside(@span)))
}

// What the plain lists hold after these calls.
spec fn plain_timed(capacity: Capacity, span: Span, calls: [TimedCall]) -> PlainTimed {
  claim result.is_valid() and result.shortest_span <= result.span

  // No reading is lost before its time, or expires before it.
  claim every time in result.dropped_times { result.is_outside(time, result.shortest_span) }
  claim every at in 0..result.expired { result.is_outside(result.times[at], result.shortest_span) }

  last = calls.last() else return new_plain_timed(span)
  plain = plain_timed(capacity, span, calls[..calls.size - 1])
  match last {
    :advance(time) => plain.advanced(time)
    :set_span(new_span) => {
      next = plain.expiring(plain.count_outside(min(plain.span, new_span)))
      PlainTimed { ..next, span: new_span, shortest_span: min(plain.shortest_span, new_span) }
    }
    :reset => new_plain_timed(plain.span)
    :pop if plain.times.size == 0 => plain
    :pop => PlainTimed {
      ..plain,
      times: plain.times[1..],
      values: plain.values[1..],
      expired: max(plain.expired - 1, 0),
    }
    :push(time, value) => {
      is_late = time < (plain.last_accepted else time) or plain.is_outside(time, plain.span)
      next = plain.advanced(time)
      if is_late or next.times.size == capacity { return plain }
      PlainTimed {
        ..next,
        times: next.times + [time],
        values: next.values + [value],
        last_accepted: time,
      }
    }
  }
}

// Whether the window is in the state that the plain lists describe.
spec fn agrees(window: TimedWindow<Int>, plain: PlainTimed) -> Bool {
  window.holds(plain.times, plain.values)
    and window.clock() == plain.clock
    and window.last_accepted() == (plain.last_accepted else Int.min_value())
    and window.span() == plain.span
    and every at, time in plain.times { window.has_expired(time) == (at < plain.expired) }
}

// ## Promises

// A timed window's main promise, for any calls and any operation. This returns none for "behind".
pub fn timed_promise(
  capacity: Capacity,
  span: Span,
  empty_total: Int,
  take combine: fn(Int, Int) -> Int,
  calls: [TimedCall],
) -> Int? {
  spec plain = plain_timed(capacity, span, calls)
  spec values = plain.values

  // A total is never stale, and is never held back without a reason.
  claim (result is none) == (plain.expired > 0)
  claim result is none or every time in plain.times { not plain.is_outside(time, plain.span) }
  claim if result is some(total) {
    if values.size == 0 { total == empty_total } else { is_total_of(total, values, combine) }
  }

  var window = TimedWindow<Int>.new(capacity, span, empty_total, combine)
  for done, call in calls {
    invariant agrees(window, plain_timed(capacity, span, calls[..done]))

    spec before = plain_timed(capacity, span, calls[..done])
    spec after = plain_timed(capacity, span, calls[..done + 1])
    match call {
      :push(time, value) => {
        window.push(time, value) catch _ {}
        prove agrees(window, after)
      }
      :advance(time) => {
        window.advance(time)
        prove agrees(window, before.advanced(time))
        prove agrees(window, after)
      }
      :set_span(new_span) => {
        window.set_span(new_span)
        prove agrees(window, after)
      }
      :pop => {
        window.pop() catch _ {}
        prove agrees(window, after)
      }
      :reset => {
        window.reset()
        prove agrees(window, after)
      }
    }
  }

  prove if plain.expired > 0 { window.has_expired(plain.times[0]) }
  total = window.total() catch _ { return none }
  total
}

// The queries describe the readings that the window holds.
pub fn timed_queries(window: TimedWindow<Sample>) -> (Size, Int?, Int?, Bool) {
  claim every times: List<Int> {
    every values: List<Sample> {
      if window.holds(times, values) {
        is_behind = window.clock() is not none and any time in times { window.has_expired(time) }
        result == (times.size, times.first(), times.last(), is_behind)
      }
    }
  }

  (window.size(), window.oldest_time(), window.newest_time(), window.is_behind())
}

// Only the oldest readings go, and none that's within both spans. None that had expired revives.
pub fn timed_set_span(edit window: TimedWindow<Sample>, span: Span) {
  claim every times: List<Int> {
    lost = old window.size() - window.size()
    every values: List<Sample> {
      if (old window).holds(times, values) {
        window.holds(times[lost..], values[lost..])
          and every time in times[..lost] {
            window.clock() is some(clock)
              and (is_expired(time, clock, old window.span()) or is_expired(time, clock, span))
          }
          and every time in times[lost..] {
            if (old window).has_expired(time) { window.has_expired(time) }
          }
      }
    }
  }

  window.set_span(span)
}

// No window is stopped for good. Whatever it has been given, it can take a reading at any time.
pub fn timed_recover(edit window: TimedWindow<Sample>, time: Int, value: Sample) fails Late | Full {
  claim succeeds and window.holds([time], [value])
  claim window.clock() == time and not window.is_behind()

  window.reset()
  window.push(time, value)
}

// The README's loop ends, and leaves a total to read.
pub fn timed_catch_up(edit window: TimedWindow<Sample>, now: Int) {
  claim not window.is_behind()
  claim terminates

  while window.is_behind() {
    decreases window.size()

    window.advance(now)
  }
}

// ## Lemmas

// The calls after a reset do just what they'd do to a new window with the span as last set. This is
// about the plain lists, and `timed_promise` shows that a window agrees with those.
pub proof fn reset_is_as_new(
  capacity: Capacity,
  first_span: Span,
  last_span: Span,
  earlier: [TimedCall],
  later: [TimedCall],
) {
  require plain_timed(capacity, first_span, earlier).span == last_span
  decreases later.size
  claim plain_timed(capacity, first_span, earlier + [:reset] + later)
    == plain_timed(capacity, last_span, later)

  if later.size > 0 {
    reset_is_as_new(capacity, first_span, last_span, earlier, later[..later.size - 1])
  }
}
