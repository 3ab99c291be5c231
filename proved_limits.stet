// How often each call uses the operation, and that it ends, doesn't panic and doesn't allocate.
//
// A claim can't name an operation that it's given, so steady.stet only counts the calls of a
// helper. Here the operation has a name, and each call of it counts, however it's reached. A window
// can't look inside a value, so it makes the same calls of any other operation.

part of proved

// ## A window that counts

pub fn counting_new_limits(capacity: Capacity, empty_total: Sample) -> Window<Sample> {
  claim operation never called
  claim never panics

  Window.new(capacity, empty_total, operation)
}

pub fn counting_push_limits(edit window: Window<Sample>, value: Sample) fails Full {
  claim operation.calls.size <= 3
  claim if fails { operation never called }
  claim never panics
  claim terminates

  window.push(value)
}

pub fn counting_pop_limits(edit window: Window<Sample>) fails Empty {
  claim operation.calls.size <= 1
  claim if fails { operation never called }
  claim never panics
  claim terminates

  window.pop()
}

pub fn counting_slide_limits(edit window: Window<Sample>, value: Sample) {
  claim operation.calls.size <= 3
  claim never panics
  claim terminates

  window.slide(value)
}

pub fn counting_total_limits(window: Window<Sample>) -> Sample {
  claim operation.calls.size <= 1
  claim never panics
  claim terminates

  window.total()
}

pub fn counting_query_limits(window: Window<Sample>) -> (Size, Size, Bool, Bool) {
  claim operation never called
  claim never panics

  (window.size(), window.capacity(), window.is_empty(), window.is_full())
}

// ## A timed window

pub fn timed_new_limits(
  capacity: Capacity,
  span: Span,
  empty_total: Sample,
) -> TimedWindow<Sample> {
  claim operation never called
  claim never panics

  TimedWindow.new(capacity, span, empty_total, operation)
}

pub fn timed_push_limits(edit window: TimedWindow<Sample>, time: Int, value: Sample)
    fails Late | Full {
  claim operation.calls.size <= 7
  claim if fails { operation never called }
  claim never panics
  claim terminates

  window.push(time, value)
}

pub fn timed_pop_limits(edit window: TimedWindow<Sample>) fails Empty {
  claim operation.calls.size <= 1
  claim if fails { operation never called }
  claim never panics
  claim terminates

  window.pop()
}

pub fn timed_advance_limits(edit window: TimedWindow<Sample>, time: Int) {
  claim operation.calls.size <= 4
  claim never panics
  claim terminates

  window.advance(time)
}

pub fn timed_set_span_limits(edit window: TimedWindow<Sample>, span: Span) {
  claim operation.calls.size <= 4
  claim never panics
  claim terminates

  window.set_span(span)
}

pub fn timed_reset_limits(edit window: TimedWindow<Sample>) {
  claim operation never called
  claim never panics
  claim terminates

  window.reset()
}

pub fn timed_total_limits(window: TimedWindow<Sample>) -> Sample fails Behind {
  claim operation.calls.size <= 1
  claim if fails { operation never called }
  claim never panics
  claim terminates

  window.total()
}

pub fn timed_query_limits(window: TimedWindow<Sample>) -> (Size, Int?, Int?, Bool) {
  claim operation never called
  claim never panics

  _ = (window.capacity(), window.span(), window.clock())
  (window.size(), window.oldest_time(), window.newest_time(), window.is_behind())
}

// ## Allocation

// Allocation depends on the values and the operation, so it can't be ruled out for every Window.
// These are about the stacks inside one, with an operation that doesn't allocate.

pub fn stacks_push_limits(edit stacks: Stacks<Int>, value: Int) {
  require stacks.size < stacks.slots.size
  proved require stacks.is_balanced() and stacks.size < stacks.slots.size
  claim never allocates
  claim never frees

  stacks.push(value, max)
}

pub fn stacks_pop_limits(edit stacks: Stacks<Int>) {
  require stacks.size > 0
  proved require stacks.is_balanced() and stacks.size > 0
  claim never allocates
  claim never frees

  stacks.pop(max)
}

pub fn stacks_slide_limits(edit stacks: Stacks<Int>, value: Int) {
  proved require stacks.is_balanced()
  claim never allocates
  claim never frees

  stacks.slide(value, max)
}

pub fn stacks_total_limits(stacks: Stacks<Int>) -> Int {
  claim never allocates
  claim never frees

  stacks.total(0, max)
}
