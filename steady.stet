// Keeps the combined value of a sliding window, for a control loop that can't afford an occasional
// slow step. Each call takes constant time, even in the worst case.

pub module

must only panic explicitly

import ./expiry { drop_count, is_expired, is_in_order, start_of_both }
import ./pages { written_list }
import ./stacks { Stacks, add_value, apply, drop_value }
import ./totals { is_total_of }

part timed

pub type Capacity = Size where it >= 1

pub type Window<T: Owned + Copy> { stacks: Stacks<T>, empty_total: T, combine: fn(T, T) -> T }
  claim @stacks.is_balanced()

// Whether these are the values in the window, oldest first. The ring doesn't keep them, so the
// claims below say what a call does to any list that the window holds.
pub spec fn Window.holds(self, values: [T]) -> Bool {
  values.size == @stacks.size and @stacks.holds(values, 0, @combine)
}

pub data Full {}
pub data Empty {}

Full is Shown {
  fn text(self) -> LogLine { "the window is full" }
}

Empty is Shown {
  fn text(self) -> LogLine { "the window is empty" }
}

// Makes an empty window. It allocates the ring and writes all of it, so no later call waits for
// the system to supply a page of it.
//
// combine(older, newer) has to be associative. empty_total is what `total` returns for an empty
// window. It's never combined with anything, so it needn't be an identity.
pub inline fn Window.new(
  capacity: Capacity,
  empty_total: T,
  take combine: fn(T, T) -> T,
) -> Window<T> {
  claim result.size() == 0 and result.capacity() == capacity
  claim result.holds([])

  Window { stacks: Stacks.new(capacity, empty_total), empty_total, combine }
}

pub fn Window.size(self) -> Size { @stacks.size }
pub fn Window.capacity(self) -> Size { @stacks.slots.size }
pub fn Window.is_empty(self) -> Bool { @size() == 0 }
pub fn Window.is_full(self) -> Bool { @size() == @capacity() }

// The calls below are inline, so that they and the operation become part of the caller's loop.

// Adds a value as the newest.
pub inline fn Window.push(edit self, take value: T) fails Full {
  claim fails == (old @size() == old @capacity())
  claim if fails { identical(self, old self) } else { @size() == old @size() + 1 }
  claim @capacity() == old @capacity()
  claim apply.calls.size <= 3
  claim every values: List<T> {
    if succeeds and (old self).holds(values) { @holds(values + [value]) }
  } by {
    add_value(old @stacks, values, value, @combine)
  }

  if @is_full() { fail Full {} }
  @stacks.push(value, @combine)
}

// Drops the oldest value. It can't be returned, because a partial total has taken its slot.
pub inline fn Window.pop(edit self) fails Empty {
  claim fails == (old @size() == 0)
  claim if fails { identical(self, old self) } else { @size() == old @size() - 1 }
  claim @capacity() == old @capacity()
  claim apply.calls.size <= 1
  claim every values: List<T> {
    if succeeds and (old self).holds(values) { @holds(values[1..]) }
  } by {
    drop_value(@stacks, values, @combine)
  }

  if @is_empty() { fail Empty {} }
  @stacks.pop(@combine)
}

// Adds a value as the newest, and first drops the oldest if the window is full.
pub inline fn Window.slide(edit self, take value: T) {
  claim @size() == min(old @size() + 1, @capacity())
  claim @capacity() == old @capacity()
  claim apply.calls.size <= 3
  claim every values: List<T> {
    kept = if values.size == @capacity() { values[1..] } else { values }
    if (old self).holds(values) { @holds(kept + [value]) }
  } by {
    add_value(old @stacks, values, value, @combine)
    if values.size == @capacity() {
      // A pop and a push together have many paths, so this takes one stage at a time.
      prove @stacks.holds(values + [value], 1, @combine) by { cases old @stacks.stage }

      // The value that left comes off the list.
      drop_value(@stacks, values + [value], @combine)
    } else {
      prove @stacks.holds(values + [value], 0, @combine)
    }
  }

  @stacks.slide(value, @combine)
}

// Drops every value at once, for a timed window that's reset or whose readings have all expired.
inline fn Window.clear(edit self) {
  claim @holds([]) and @capacity() == old @capacity()

  @stacks.clear()
}

// Returns the window's values combined from oldest to newest.
pub inline fn Window.total(self) -> T {
  claim apply.calls.size <= 1
  claim if @size() == 0 { identical(result, @empty_total) }
  claim every values: List<T> {
    if @holds(values) and values.size > 0 { is_total_of(result, values, @combine) }
  }

  @stacks.total(@empty_total, @combine)
}
