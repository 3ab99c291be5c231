// The claims about a timed window that need several calls or a particular operation.

part of proved

pub type TimedCall = push(Int, Int) | advance(Int) | pop

// A timed window as plain lists. Each accepted reading is held, popped or dropped.
spec data PlainTimed {
  times: List<Int>,
  values: List<Int>,
  dropped_times: List<Int>,
  clock: Int?,
  last_accepted: Int?,
}

spec fn PlainTimed.advanced(self, time: Int, span: Int) -> PlainTimed {
  require @times.size == @values.size

  clock = max(@clock else time, time)
  dropped = drop_count(@times, clock - span + 1)
  PlainTimed {
    times: @times[dropped..],
    values: @values[dropped..],
    dropped_times: @dropped_times + @times[..dropped],
    clock,
    last_accepted: @last_accepted,
  }
}

spec fn PlainTimed.has_expired(self, time: Int, span: Int) -> Bool {
  @clock is some(clock) and is_expired(time, clock, span)
}

spec fn plain_timed(capacity: Capacity, span: Span, calls: [TimedCall]) -> PlainTimed {
  claim result.times.size == result.values.size

  // No reading is lost before its time.
  claim every time in result.dropped_times { result.has_expired(time, span) }

  last = calls.last() else return PlainTimed {
    times: [],
    values: [],
    dropped_times: [],
    clock: none,
    last_accepted: none,
  }

  plain = plain_timed(capacity, span, calls[..calls.size - 1])
  match last {
    :advance(time) => plain.advanced(time, span)
    :pop if plain.times.size == 0 => plain
    :pop => PlainTimed { ..plain, times: plain.times[1..], values: plain.values[1..] }
    :push(time, value) => {
      is_late = time < (plain.last_accepted else time) or plain.has_expired(time, span)
      next = plain.advanced(time, span)
      if is_late or next.times.size == capacity { return plain }
      PlainTimed {
        ..next,
        times: next.times + [time],
        values: next.values + [value],
        last_accepted: time,
      }
    }
  }
}

// A timed window's main promise, for any calls and any operation. This returns none for "behind".
pub fn timed_total_after(
  capacity: Capacity,
  span: Span,
  empty_total: Int,
  take combine: fn(Int, Int) -> Int,
  calls: [TimedCall],
) -> Int? {
  spec plain = plain_timed(capacity, span, calls)
  spec values = plain.values

  // A total is never stale, and is never held back without a reason.
  claim (result is none) == any time in plain.times { plain.has_expired(time, span) }
  claim if result is some(total) {
    if values.size == 0 { total == empty_total } else { is_total_of(total, values, combine) }
  }

  var window = TimedWindow<Int>.new(capacity, span, empty_total, combine)
  for done, call in calls {
    invariant agrees(window, plain_timed(capacity, span, calls[..done]))

    match call {
      :push(time, value) => window.push(time, value) catch _ {}
      :advance(time) => window.advance(time)
      :pop => window.pop() catch _ {}
    }
  }

  total = window.total() catch _ { return none }
  total
}

spec fn agrees(window: TimedWindow<Int>, plain: PlainTimed) -> Bool {
  window.holds(plain.times, plain.values)
    and window.clock() == plain.clock
    and window.last_accepted() == (plain.last_accepted else Int.min_value())
}

pub fn new_timed_window(
  capacity: Capacity,
  span: Span,
  empty_total: Sample,
) -> TimedWindow<Sample> {
  claim operation never called
  claim never panics

  TimedWindow.new(capacity, span, empty_total, operation)
}

pub fn push_timed(edit window: TimedWindow<Sample>, time: Int, value: Sample) fails Late | Full {
  claim operation.calls.size <= 7
  claim if fails { operation never called }
  claim never panics
  claim terminates

  window.push(time, value)
}

pub fn advance_timed(edit window: TimedWindow<Sample>, time: Int) {
  claim operation.calls.size <= 4
  claim never panics
  claim terminates

  window.advance(time)
}

pub fn pop_timed(edit window: TimedWindow<Sample>) fails Empty {
  claim operation.calls.size <= 1
  claim if fails { operation never called }
  claim never panics
  claim terminates

  window.pop()
}

pub fn timed_total(window: TimedWindow<Sample>) -> Sample fails Behind {
  claim operation.calls.size <= 1
  claim if fails { operation never called }
  claim never panics
  claim terminates

  window.total()
}

pub fn timed_queries(window: TimedWindow<Sample>) -> (Size, Int?, Int?, Bool) {
  claim every times: List<Int> {
    every values: List<Sample> {
      if window.holds(times, values) {
        is_behind = window.clock() is some(clock)
          and any time in times { is_expired(time, clock, window.span()) }
        result == (times.size, times.first(), times.last(), is_behind)
      }
    }
  }

  claim operation never called
  claim never panics

  _ = (window.capacity(), window.span(), window.clock())
  (window.size(), window.oldest_time(), window.newest_time(), window.is_behind())
}

// The README's loop ends, and leaves a total to read.
pub fn catch_up(edit window: TimedWindow<Sample>, now: Int) {
  claim not window.is_behind()
  claim terminates

  while window.is_behind() {
    decreases window.size()

    window.advance(now)
  }
}
