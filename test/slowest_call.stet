// The limits on calls of the operation would still hold if a call went through the whole ring
// without combining anything. Only the clock can show that, so this times every call.
import steady { Empty, Full, Late, TimedWindow, Window }

data SlowCalls { count: Int, first: Int }

// A call takes well under a microsecond, and even copying half of this ring takes hundreds.
const capacity = 2_000_000
const limit = 100us

// The system interrupts some calls in any run, but not the same ones in this many.
const runs = 5

fn larger(older: Int, newer: Int) -> Int { max(older, newer) }

// Runs a call and the query after it, and returns the query's total. If the two were slow, it adds
// the call's number to `slow`. Each run below returns that set.
fn time_call(
  edit slow: Set<Int>,
  call: Int,
  call_and_query: fn() -> Int fails Empty | Full | Late,
) -> Int {
  start = Clock.monotonic()
  total = call_and_query()
  if Clock.monotonic() - start > limit { slow.add(call) }
  total
}

// Fills a window that counts, slides it twice round the ring, does the same by pops and pushes, and
// drains it.
fn slow_counting_calls() -> Set<Int> {
  var window = Window<Int>.new(capacity, 0, larger), slow = Set<Int>(), newest = 0
  for call in 0..8 * capacity {
    lap = call / capacity
    is_pop = lap == 7 or (lap >= 3 and call % 2 == 0)

    total = time_call(edit slow, call, () => {
      if is_pop {
        window.pop()
      } else if lap is 1..=2 {
        window.slide(call)
      } else {
        window.push(call)
      }

      window.total()
    })

    if not is_pop { newest = call }
    if total != if window.is_empty() { 0 } else { newest } { panic("the newest is the highest") }
  }

  slow
}

// Fills a timed window, and pushes once more round the ring. A stall then leaves only its newest
// reading alive, and it catches up. It fills again, and a second stall leaves none alive.
fn slow_timed_calls() -> Set<Int> {
  var window = TimedWindow<Int>.new(capacity, capacity, 0, larger), slow = Set<Int>(), now = 0
  first_stall = 2 * capacity
  caught_up = first_stall + capacity / 4
  second_stall = caught_up + capacity
  for call in 0..=second_stall {
    is_advance = first_stall < call < caught_up
    if call == first_stall { now += capacity - 2 }
    if call == second_stall { now += capacity }
    if not is_advance { now += 1 }

    total = time_call(edit slow, call, () => {
      if is_advance { window.advance(now) } else { window.push(now, now) }
      window.total() catch _ { -1 }
    })

    is_behind = first_stall <= call < caught_up - 1
    if total != if is_behind { -1 } else { now } { panic("it's behind just while it catches up") }
  }

  slow
}

// Sets a full timed window's span over and over. The first time leaves only its newest reading
// alive, and after that the span is long and short in turn, until the window has caught up.
fn slow_timed_span_changes() -> Set<Int> {
  var window = TimedWindow<Int>.new(capacity, capacity, 0, larger), slow = Set<Int>()
  for time in 0..capacity { window.push(time, capacity - time) }

  calls = capacity / 4
  for call in 1..=calls {
    total = time_call(edit slow, call, () => {
      window.set_span(if call % 2 == 1 { 1 } else { capacity })
      window.total() catch _ { -1 }
    })

    if total != if call < calls { -1 } else { 1 } { panic("only the newest is ever in a total") }
  }

  slow
}

// Resets a timed window that's full, one that's behind, and one that's empty, each after going
// further round the ring.
fn slow_timed_resets() -> Set<Int> {
  var window = TimedWindow<Int>.new(capacity, capacity, 0, larger), slow = Set<Int>()
  for call, stall in [0, capacity / 2, capacity] {
    last = capacity + capacity / 3
    for time in 0..=last { window.push(time, time) }
    window.advance(last + stall)

    total = time_call(edit slow, call, () => {
      window.reset()
      window.total() catch _ { -1 }
    })

    if total != 0 { panic("a reset leaves the empty total") }
  }

  slow
}

fn check(find_slow: fn() -> Set<Int> fails Empty | Full | Late) {
  var always_slow = find_slow()
  for _ in 1..runs {
    if always_slow.size == 0 { return }
    always_slow = always_slow.intersection(find_slow())
  }

  if always_slow.keys().min() is some(first) { fail SlowCalls { count: always_slow.size, first } }
}

fn main() {
  check(() => slow_counting_calls())
  check(() => slow_timed_calls())
  check(() => slow_timed_span_changes())
  check(() => slow_timed_resets())
}
