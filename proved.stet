// This file and its parts are only here for their claims, which need several calls or a particular
// operation. This one has the promises about a window that counts, proved_timed.stet has those
// about a timed one, and proved_limits.stet has the limits on each call of both.
import ./expiry { count_before, is_expired }
import ./stacks { Stacks }
import ./steady { Window, TimedWindow, Capacity, Span, Behind, Empty, Full, Late }
import ./totals { in_order, is_associative, is_total_of, total_is_in_order }

part proved_timed, proved_limits

// The claims that need a particular type and operation use these. No other window holds this type,
// so `operation` is the only function that one of these can store.
pub data Sample { level: Int }

fn operation(older: Sample, newer: Sample) -> Sample {
  Sample { level: max(older.level, newer.level) }
}

// ## The plain list that a window is compared with

pub type CountingCall = push(Int) | pop | slide(Int)

// What a plain list holds after these calls.
spec fn plain_counting(capacity: Capacity, calls: [CountingCall]) -> [Int] {
  claim result.size <= capacity

  last = calls.last() else return []
  values = plain_counting(capacity, calls[..calls.size - 1])
  match last {
    :push(value) => if values.size < capacity { values + [value] } else { values }
    :pop => if values.size > 0 { values[1..] } else { values }
    :slide(value) => if values.size < capacity { values + [value] } else { values[1..] + [value] }
  }
}

// ## Promises

// The package's main promise, for any calls and any operation. Unlike the claims on each call,
// these don't mention `holds`, so no mistake in that can hide a wrong total.
pub fn counting_promise(
  capacity: Capacity,
  empty_total: Int,
  take combine: fn(Int, Int) -> Int,
  calls: [CountingCall],
) -> Int {
  spec values = plain_counting(capacity, calls)

  claim if values.size == 0 { result == empty_total } else { is_total_of(result, values, combine) }
  claim if values.size > 0 and is_associative(combine) { result == in_order(values, combine) } by {
    total_is_in_order(result, values, combine)
  }

  var window = Window<Int>.new(capacity, empty_total, combine)
  for done, call in calls {
    invariant window.holds(plain_counting(capacity, calls[..done]))

    match call {
      :push(value) => window.push(value) catch _ {}
      :pop => window.pop() catch _ {}
      :slide(value) => window.slide(value)
    }
  }

  window.total()
}

// The queries describe the values that the window holds.
pub fn counting_queries(window: Window<Sample>) -> (Size, Size, Bool, Bool) {
  claim every values: List<Sample> {
    if window.holds(values) {
      result == (values.size, result.1, values.size == 0, values.size == result.1)
    }
  }

  (window.size(), window.capacity(), window.is_empty(), window.is_full())
}

// ## Lemmas

// If nothing could meet is_associative, the claim on counting_promise that needs it would say
// nothing.
pub proof fn some_operation_is_associative() { claim is_associative(operation) }
