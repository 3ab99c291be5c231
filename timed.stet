// A window of the readings from the latest span of time. It's a Window, with a second ring beside
// it for the readings' times.

part of steady

pub type Span = Int where it >= 1

// This many is more than a push adds, so a window that only pushes still catches up.
const drops_per_call = 4

// A bound that no time is before, so it rules none out.
const no_bound = Int.min_value()

pub type TimedWindow<T: Owned + Copy> {
  window: Window<T>,
  span: Span,

  // This is optional because callers can tell having no clock from having one at the least Int.
  clock: Int? = none,

  // Each held reading's time, at the same index as its slot in the window's ring.
  times: List<Int>,

  // The next two are lower bounds on times. Having no bound is the same as having the least one, so
  // they aren't optional, and a push has no extra case to test.

  // The time of the last accepted reading, even if it has left.
  last_time: Int = no_bound,

  // Readings before this time had expired when the span was set, so a longer one can't revive them.
  expired_before: Int = no_bound,
} where times.size == window.stacks.slots.size, expired_before <= last_time
  // These say which calls can change what, so that each call's own claims only say what it does.
  claim every pub method { @capacity() == old @capacity() }
  claim every pub method except [set_span] { @span == old @span }
  claim every pub method except [advance, push, reset] { @clock == old @clock }
  claim every pub method except [push, reset] { @last_time == old @last_time }
  claim every pub method except [set_span, reset] { @expired_before == old @expired_before }

  // Only a reset moves the clock back.
  claim every pub method except [reset] {
    if old @clock is some(before) { @clock is some(now) and before <= now }
  }

// Whether these are the held readings' times and values, oldest first.
pub spec fn TimedWindow.holds(self, times: [Int], values: [T]) -> Bool {
  @has_times(times) and @window.holds(values)
}

// A push with a time before this is late.
pub spec fn TimedWindow.last_accepted(self) -> Int { @last_time }

// Whether a held reading with this time has expired, by this span or an earlier one.
pub spec fn TimedWindow.has_expired(self, time: Int) -> Bool {
  time < @expired_before or (@clock is some(clock) and is_expired(time, clock, @span))
}

spec fn TimedWindow.has_times(self, times: [Int]) -> Bool {
  times.size == @size()
    and is_in_order(times)
    and (times.size == 0 or times[times.size - 1] == @last_time)
    and every at in 0..times.size { times[at] == @times[@window.stacks.index_of(at)] }
}

pub data Late {}
pub data Behind {}

Late is Shown {
  fn text(self) -> LogLine { "the reading is late" }
}

Behind is Shown {
  fn text(self) -> LogLine { "the window is behind" }
}

// Makes an empty window with no clock. The span is in the same unit as the times, and the other
// arguments are as for Window.new.
pub inline fn TimedWindow.new(
  capacity: Capacity,
  span: Span,
  empty_total: T,
  take combine: fn(T, T) -> T,
) -> TimedWindow<T> {
  claim result.holds([], []) and result.capacity() == capacity and result.span() == span
  claim result.clock() is none and result.last_accepted() == Int.min_value()
  claim result.expired_before == Int.min_value()

  window = Window.new(capacity, empty_total, combine)
  TimedWindow { window, span, times: written_list(capacity, 0) }
}

pub fn TimedWindow.size(self) -> Size { @window.size() }
pub fn TimedWindow.capacity(self) -> Size { @window.capacity() }
pub fn TimedWindow.span(self) -> Span { @span }

// The greatest time that was given to a call that wasn't refused, since any reset.
pub fn TimedWindow.clock(self) -> Int? { @clock }

// The times of the oldest and the newest held reading, whether or not they've expired.
pub fn TimedWindow.oldest_time(self) -> Int? {
  if @size() > 0 { @times[@window.stacks.oldest] } else { none }
}

pub fn TimedWindow.newest_time(self) -> Int? {
  if @size() > 0 { @last_time } else { none }
}

// Whether an expired reading is still held. More calls of `advance` put that right.
pub fn TimedWindow.is_behind(self) -> Bool { @clock is some(now) and @holds_expired(now) }

// Moves the clock on to this time, unless it's there already. If every held reading has expired,
// they're all dropped, and otherwise up to four that have.
pub inline fn TimedWindow.advance(edit self, time: Int) {
  spec clock = max(old @clock else time, time)

  claim @clock == clock
  claim apply.calls.size <= 4
  claim every times: List<Int> {
    dropped = drop_count(times, @cutoff(clock))
    if (old self).has_times(times) { @has_times(times[dropped..]) }
  }

  claim @size() <= old @size()
  claim every values: List<T> {
    if (old @window).holds(values) { @window.holds(values[old @size() - @size()..]) }
  }

  now = @clock_after(time)
  @clock = now
  @drop_before(@cutoff(now))
}

// Changes the span at once. Held readings outside the old span or the new one have expired for
// good, and are dropped as by an advance, so a much shorter span can leave the window behind.
pub inline fn TimedWindow.set_span(edit self, span: Span) {
  claim @span == span
  claim if @size() > 0 and @clock is some(clock) {
    @expired_before == max(old @expired_before, start_of_both(clock, old @span, span))
  }

  claim if @clock is none { @expired_before == old @expired_before }
  claim apply.calls.size <= 4
  claim every times: List<Int> {
    dropped = if @clock is some(clock) {
      drop_count(times, start_of_both(clock, old @span, span))
    } else {
      0
    }

    if (old self).has_times(times) { @has_times(times[dropped..]) }
  }

  claim @size() <= old @size()
  claim every values: List<T> {
    if (old @window).holds(values) { @window.holds(values[old @size() - @size()..]) }
  }

  shorter = min(@span, span)
  @span = span
  now = @clock else return
  start = span_start(now, shorter)

  // Dropping by `cutoff` would also take readings that expired under some earlier span. Setting the
  // span never loses a reading that's within both of these spans, so those wait for an advance.
  @drop_before(start)

  // If `start` is past the last reading, all were just dropped, and none is left to keep expired.
  // Raising the bound then would expire a later push, which a longer span has to accept and keep.
  if start <= @last_time { @expired_before = max(@expired_before, start) }
}

// Advances to the reading's time, and adds it as the newest. A refused push doesn't advance.
pub inline fn TimedWindow.push(edit self, time: Int, take value: T) fails Late | Full {
  spec clock = max(old @clock else time, time)
  spec is_late = time < old @last_time or is_expired(time, clock, old @span)

  claim (fails Late) == is_late
  claim if fails { identical(self, old self) } else { @clock == clock and @last_time == time }
  claim apply.calls.size <= 7
  claim every times: List<Int> {
    dropped = drop_count(times, @cutoff(clock))
    if (old self).has_times(times) and not is_late {
      fails == (times.size - dropped == @capacity())
        and (fails or @has_times(times[dropped..] + [time]))
    }
  }

  claim if succeeds { 0 < @size() <= old @size() + 1 }
  claim every values: List<T> {
    if succeeds and (old @window).holds(values) {
      @window.holds(values[old @size() + 1 - @size()..] + [value])
    }
  }

  now = @clock_after(time)
  if time < @last_time or time < span_start(now, @span) { fail Late {} }
  if @window.is_full() and not @holds_expired(now) { fail Full {} }

  @advance(time)
  newest = @window.stacks.index_of(@size())
  @window.push(value)
  @times[newest] = time
  @last_time = time
}

// Drops the oldest held reading, whether or not it has expired.
pub inline fn TimedWindow.pop(edit self) fails Empty {
  claim fails == (old @size() == 0)
  claim if fails { identical(self, old self) } else { @size() == old @size() - 1 }
  claim apply.calls.size <= 1
  claim every times: List<Int> {
    if succeeds and (old self).has_times(times) { @has_times(times[1..]) }
  }

  claim every values: List<T> {
    if succeeds and (old @window).holds(values) { @window.holds(values[1..]) }
  }

  @window.pop()
}

// Drops every held reading and forgets every time, which leaves the window as a new one with the
// same capacity and span. That's the way back from a wrong time far in the future.
pub inline fn TimedWindow.reset(edit self) {
  claim @holds([], [])
  claim @clock is none and @last_time == Int.min_value() and @expired_before == Int.min_value()
  claim never allocates
  claim never frees

  @window.clear()
  @clock = none
  @expired_before = no_bound
  @last_time = no_bound
}

// Returns the readings that haven't expired or been popped, combined from oldest to newest.
pub inline fn TimedWindow.total(self) -> T fails Behind {
  claim fails == @is_behind()
  claim apply.calls.size <= 1
  claim if succeeds and @size() == 0 { identical(result, @window.empty_total) }
  claim every values: List<T> {
    if succeeds and @window.holds(values) and values.size > 0 {
      is_total_of(result, values, @window.combine)
    }
  }

  if @is_behind() { fail Behind {} }
  @window.total()
}

// Drops every held reading if they're all before the cutoff, and otherwise up to four that are.
inline fn TimedWindow.drop_before(edit self, cutoff: Int) {
  if @last_time < cutoff {
    @window.clear()
    return
  }

  // These invariants are proved along with the claims on `advance` and `set_span`, and
  // `stet prove drop_before` proves them alone. The "Not proved" that `stet prove` prints for them
  // is only about bench/main.stet, which has no timed window and so doesn't build this code.
  for dropped in 0..drops_per_call {
    invariant apply.calls.size <= dropped and @size() == old @size() - dropped
    invariant every times: List<Int> {
      if (old self).has_times(times) {
        @has_times(times[dropped..]) and dropped <= drop_count(times, cutoff)
      }
    }

    // The values leave in step with their times.
    invariant every values: List<T> {
      if (old @window).holds(values) { @window.holds(values[dropped..]) }
    }

    if not @holds_before(cutoff) { return }
    @pop() catch _ { panic("an expired reading is held") }
  }
}

// The earliest time that's within the span. A span can reach back past the least Int.
inline fn span_start(now: Int, span: Span) -> Int { now.checked_sub(span - 1) else Int.min_value() }

// With the clock at `now`, a held reading has expired if its time is before this.
inline fn TimedWindow.cutoff(self, now: Int) -> Int { max(span_start(now, @span), @expired_before) }

inline fn TimedWindow.clock_after(self, time: Int) -> Int { max(@clock else time, time) }

inline fn TimedWindow.holds_expired(self, now: Int) -> Bool { @holds_before(@cutoff(now)) }

// The times are in order, so if any is before the cutoff, the oldest is.
inline fn TimedWindow.holds_before(self, cutoff: Int) -> Bool {
  @size() > 0 and @times[@window.stacks.oldest] < cutoff
}
