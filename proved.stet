// This file is only here for its claims, which need several calls or a particular operation.
import ./expiry { count_before, is_expired }
import ./stacks { Stacks }
import ./steady { Window, TimedWindow, Capacity, Span, Behind, Empty, Full, Late }
import ./totals { in_order, is_associative, is_total_of, total_is_in_order }

part proved_timed

pub type CountingCall = push(Int) | pop | slide(Int)

// What a plain list holds after these calls.
spec fn plain_counting(capacity: Capacity, calls: [CountingCall]) -> [Int] {
  claim result.size <= capacity

  last = calls.last() else return []
  values = plain_counting(capacity, calls[..calls.size - 1])
  match last {
    :push(value) => if values.size < capacity { values + [value] } else { values }
    :pop => if values.size > 0 { values[1..] } else { values }
    :slide(value) => if values.size < capacity { values + [value] } else { values[1..] + [value] }
  }
}

// The package's main promise, for any calls and any operation. Unlike the claims on each call,
// these don't mention `holds`, so no mistake in that can hide a wrong total.
pub fn counting_promise(
  capacity: Capacity,
  empty_total: Int,
  take combine: fn(Int, Int) -> Int,
  calls: [CountingCall],
) -> Int {
  spec values = plain_counting(capacity, calls)

  claim if values.size == 0 { result == empty_total } else { is_total_of(result, values, combine) }
  claim if values.size > 0 and is_associative(combine) { result == in_order(values, combine) } by {
    total_is_in_order(result, values, combine)
  }

  var window = Window<Int>.new(capacity, empty_total, combine)
  for done, call in calls {
    invariant window.holds(plain_counting(capacity, calls[..done]))

    match call {
      :push(value) => window.push(value) catch _ {}
      :pop => window.pop() catch _ {}
      :slide(value) => window.slide(value)
    }
  }

  window.total()
}

// A claim can't name an operation that it's given, so steady.stet only counts the calls of a
// helper. Here the operation has a name, and each call of it counts, however it's reached. A window
// can't look inside a value, so it makes the same calls of any other operation.
//
// No other window holds this type, so `operation` is the only function that one of these can store.
pub data Sample { level: Int }

fn operation(older: Sample, newer: Sample) -> Sample {
  Sample { level: max(older.level, newer.level) }
}

// If nothing could meet is_associative, the claim on counting_promise that needs it would say
// nothing.
pub proof fn some_operation_is_associative() { claim is_associative(operation) }

pub fn counting_new_limits(capacity: Capacity, empty_total: Sample) -> Window<Sample> {
  claim operation never called
  claim never panics

  Window.new(capacity, empty_total, operation)
}

pub fn counting_push_limits(edit window: Window<Sample>, value: Sample) fails Full {
  claim operation.calls.size <= 3
  claim if fails { operation never called }
  claim never panics
  claim terminates

  window.push(value)
}

pub fn counting_pop_limits(edit window: Window<Sample>) fails Empty {
  claim operation.calls.size <= 1
  claim if fails { operation never called }
  claim never panics
  claim terminates

  window.pop()
}

pub fn counting_slide_limits(edit window: Window<Sample>, value: Sample) {
  claim operation.calls.size <= 3
  claim never panics
  claim terminates

  window.slide(value)
}

pub fn counting_total_limits(window: Window<Sample>) -> Sample {
  claim operation.calls.size <= 1
  claim never panics
  claim terminates

  window.total()
}

pub fn counting_queries(window: Window<Sample>) -> (Size, Size, Bool, Bool) {
  claim every values: List<Sample> {
    if window.holds(values) {
      result == (values.size, result.1, values.size == 0, values.size == result.1)
    }
  }

  claim operation never called
  claim never panics

  (window.size(), window.capacity(), window.is_empty(), window.is_full())
}

// Allocation depends on the values and the operation, so it can't be ruled out for every Window.
// These are about the stacks inside one, with an operation that doesn't allocate.

pub fn stacks_push_limits(edit stacks: Stacks<Int>, value: Int) {
  require stacks.size < stacks.slots.size
  proved require stacks.is_balanced() and stacks.size < stacks.slots.size
  claim never allocates
  claim never frees

  stacks.push(value, max)
}

pub fn stacks_pop_limits(edit stacks: Stacks<Int>) {
  require stacks.size > 0
  proved require stacks.is_balanced() and stacks.size > 0
  claim never allocates
  claim never frees

  stacks.pop(max)
}

pub fn stacks_slide_limits(edit stacks: Stacks<Int>, value: Int) {
  proved require stacks.is_balanced()
  claim never allocates
  claim never frees

  stacks.slide(value, max)
}

pub fn stacks_total_limits(stacks: Stacks<Int>) -> Int {
  claim never allocates
  claim never frees

  stacks.total(0, max)
}
