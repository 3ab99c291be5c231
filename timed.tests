// Examples of a timed window's rules, with a section for each rule. timed_model.tests tries them
// all together, against a plain list.
import ./helpers { larger, texts }

// A full window with a span of 100, which holds a to l at the times 0 to 11.
fn twelve_letters() -> TimedWindow<Text> {
  var window = texts(12, 100)
  for time, letter in "abcdefghijkl".char_list() { window.push(time, "{letter}") }
  window
}

// The twelve letters after one advance to 109. It holds e to l, and all but k and l have expired.
fn eight_letters_behind() -> TimedWindow<Text> {
  var window = twelve_letters()
  window.advance(109)
  expect window.size() == 8 and window.is_behind()
  window
}

// ## The clock and expiry

test "a new timed window has no clock and no times" {
  window = texts(8, 10)
  expect window.capacity() == 8 and window.span() == 10 and window.size() == 0
  expect window.clock() is none and window.oldest_time() is none and window.newest_time() is none
  expect window.total() == "-" and not window.is_behind()
}

test "a reading expires once the clock is a whole span past it" {
  var window = texts(8, 10)
  for (time, letter) in [(0, "a"), (4, "b"), (4, "c"), (9, "d")] { window.push(time, letter) }
  expect window.total() == "abcd" and window.oldest_time() == 0 and window.newest_time() == 9
  for (time, total) in [(10, "bcd"), (13, "bcd"), (14, "d"), (19, "-")] {
    window.advance(time)
    expect window.total() == total
  }

  expect window.oldest_time() is none and window.newest_time() is none
}

test "an advance can start the clock, and the empty total is never mixed in" {
  var window = TimedWindow<Int>.new(4, 3, 0, larger)
  window.advance(-7)
  expect window.clock() == -7 and window.total() == 0
  for (time, value, total) in [(-7, -5, -5), (-6, -2, -2), (-5, -9, -2)] {
    window.push(time, value)
    expect window.total() == total
  }

  for (time, total) in [(-3, -9), (-2, 0)] {
    window.advance(time)
    expect window.total() == total
  }
}

test "the least and the greatest times and spans don't overflow" {
  var longest = texts(4, Int.max_value())
  longest.push(Int.min_value(), "a")
  longest.advance(-2)
  expect longest.total() == "a"
  longest.advance(-1)
  expect longest.total() == "-"

  var shortest = texts(4, 1)
  shortest.push(Int.min_value(), "a")
  expect shortest.total() == "a"
  shortest.push(Int.max_value(), "b")
  expect shortest.total() == "b"
}

test "a copy of a timed window has its own readings, span and clock" {
  var original = texts(8, 10)
  for (time, letter) in [(0, "a"), (4, "b"), (9, "c")] { original.push(time, letter) }
  var copied = copy original
  copied.set_span(5)
  expect copied.total() == "c"
  copied.reset()
  expect copied.total() == "-"
  expect original.total() == "abc" and original.span() == 10 and original.clock() == 9
}

// ## Refusals

test "a reading may be before the clock, but not before the last one, or expired" {
  var window = texts(8, 10)
  window.push(5, "a")
  window.advance(12)
  window.push(8, "b")
  expect window.total() == "ab" and window.clock() == 12
  expect window.push(7, "c") fails Late {}
  window.advance(3)
  expect window.total() == "ab" and window.clock() == 12
  window.advance(30)
  expect window.push(20, "d") fails Late {}
  window.push(21, "e")
  expect window.total() == "e"
}

test "a full window takes a reading only if its time frees a slot" {
  var window = texts(2, 10)
  window.push(0, "a")
  window.push(1, "b")
  expect window.push(9, "c") fails Full {}
  expect window.total() == "ab" and window.clock() == 1
  expect window.push(0, "c") fails Late {}
  window.push(10, "c")
  expect window.total() == "bc"
  window.pop()
  expect window.total() == "c"
  window.pop()
  expect window.total() == "-"
  expect window.pop() fails Empty {}
  expect window.push(9, "d") fails Late {}
}

expect "{Late {}}" == "the reading is late" and "{Behind {}}" == "the window is behind"

// ## Being behind, and catching up

test "after a stall, each call drops four readings, and there's no total until it has caught up" {
  var window = twelve_letters()
  window.push(109, "m")
  expect window.size() == 9 and window.oldest_time() == 4 and window.newest_time() == 109
  expect window.is_behind()
  expect window.total() fails Behind {}
  window.advance(109)
  expect window.size() == 5 and window.is_behind()
  expect window.total() fails Behind {}
  window.advance(109)
  expect window.size() == 3 and window.total() == "klm" and not window.is_behind()
}

test "a pop drops just one reading, even while the window is behind" {
  var window = eight_letters_behind()
  for _ in 0..5 { window.pop() }
  expect window.size() == 3 and window.is_behind()
  window.pop()
  expect window.total() == "kl" and window.clock() == 109
}

test "a push before the clock helps to catch up, unless it's late" {
  var window = eight_letters_behind()
  expect window.push(10, "m") fails Late {}
  expect window.size() == 8
  window.push(11, "m")
  expect window.size() == 5 and window.is_behind()
  window.push(11, "n")
  expect window.total() == "klmn" and window.clock() == 109
  expect window.oldest_time() == 10 and window.newest_time() == 11
}

test "setting the span to what it already is helps to catch up" {
  var window = eight_letters_behind()
  window.set_span(100)
  expect window.size() == 4 and window.is_behind()
  window.set_span(100)
  expect window.total() == "kl"
}

// ## Setting the span

test "the span can be set before there's a clock" {
  var window = texts(8, 10)
  window.set_span(3)
  expect window.clock() is none and window.total() == "-"
  window.push(-5, "a")
  window.push(-3, "b")
  expect window.total() == "ab"
  window.push(-2, "c")
  expect window.total() == "bc"
}

test "a shorter span drops the readings that are outside it" {
  var window = texts(8, 10)
  for (time, letter) in [(0, "a"), (4, "b"), (4, "c"), (9, "d")] { window.push(time, letter) }
  for (span, total) in [(9, "bcd"), (6, "bcd"), (5, "d")] {
    window.set_span(span)
    expect window.total() == total
  }

  expect window.span() == 5 and window.clock() == 9 and window.capacity() == 8
  expect window.size() == 1 and window.oldest_time() == 9
}

test "a span that leaves out every reading drops them all at once" {
  var window = twelve_letters()
  window.advance(50)
  window.set_span(39)
  expect window.size() == 0 and window.total() == "-" and window.clock() == 50
  expect window.push(11, "m") fails Late {}
  window.push(12, "m")
  expect window.total() == "m"
}

test "a shorter span leaves the window behind only if more than four readings expire" {
  var four_expire = twelve_letters(), five_expire = twelve_letters()
  four_expire.set_span(8)
  expect four_expire.total() == "efghijkl"

  five_expire.set_span(7)
  expect five_expire.span() == 7 and five_expire.size() == 8
  expect five_expire.total() fails Behind {}
  five_expire.advance(11)
  expect five_expire.total() == "fghijkl"
}

test "a longer span keeps the readings for longer" {
  var window = texts(8, 10)
  for (time, letter) in [(0, "a"), (4, "b"), (9, "c")] { window.push(time, letter) }
  for span in [10, 20] {
    window.set_span(span)
    expect window.total() == "abc"
  }

  window.push(15, "d")
  expect window.total() == "abcd"
  for (time, total) in [(19, "abcd"), (20, "bcd"), (24, "cd")] {
    window.advance(time)
    expect window.total() == total
  }
}

test "a longer span doesn't revive an expired reading that's still held" {
  var window = twelve_letters()
  if each(true, false) { window.set_span(2) } else { window.advance(109) }
  window.set_span(1000)
  expect window.size() == 4
  expect window.total() fails Behind {}

  // Now i and j are within both spans, so they wait for an advance.
  window.set_span(500)
  expect window.size() == 4
  expect window.total() fails Behind {}
  window.advance(11)
  expect window.total() == "kl"
}

test "a longer span takes a reading that was late, and keeps it" {
  var window = texts(8, 10)
  window.push(5, "a")
  window.advance(50)
  time = each(5, 20)
  expect window.push(time, "b") fails Late {}
  window.set_span(100)
  expect window.push(4, "b") fails Late {}
  window.push(time, "b")
  window.advance(51)
  expect window.total() == "b"
}

test "after an advance far into the future, the greatest span takes readings from the last one on" {
  var window = texts(8, 10)
  window.push(0, "a")
  window.push(1, "b")
  window.advance(4_294_967_295)
  expect window.total() == "-" and not window.is_behind()
  expect window.push(2, "c") fails Late {}
  window.set_span(Int.max_value())
  expect window.push(0, "c") fails Late {}
  window.push(2, "c")
  expect window.total() == "c" and window.clock() == 4_294_967_295
}

test "a push is refused as full by the new span" {
  var window = texts(2, 10)
  window.push(0, "a")
  window.push(1, "b")
  window.set_span(20)
  expect window.push(10, "c") fails Full {}
  expect window.total() == "ab" and window.clock() == 1
  window.set_span(1)
  expect window.total() == "b"
  window.push(1, "c")
  expect window.total() == "bc"
}

test "setting the least and the greatest spans doesn't overflow" {
  var window = texts(4, 1)
  window.push(Int.min_value(), "a")
  window.set_span(Int.max_value())
  window.push(-2, "b")
  expect window.total() == "ab"
  window.set_span(1)
  expect window.total() == "b"
}

// ## Resetting

test "a window can take readings again after a time far in the future" {
  var window = texts(8, 10)
  for (time, letter) in [(0, "a"), (1, "b"), (4_294_967_295, "z")] { window.push(time, letter) }
  expect window.push(2, "c") fails Late {}
  expect window.total() == "z"

  window.reset()
  expect window.size() == 0 and window.total() == "-"
  expect window.clock() is none and window.oldest_time() is none and window.newest_time() is none
  expect window.capacity() == 8 and window.span() == 10
  window.push(2, "c")
  window.push(3, "d")
  expect window.total() == "cd" and window.clock() == 3
}

test "a new or an empty window can be reset, and then takes even the least time" {
  var window = texts(4, 10)
  window.reset()
  window.push(0, "a")
  window.advance(Int.max_value())
  expect window.push(1, "b") fails Late {}
  window.reset()
  window.reset()
  expect window.pop() fails Empty {}
  window.push(Int.min_value(), "b")
  expect window.total() == "b"
}

test "a reset forgets what had expired, and keeps the span as last set" {
  var window = twelve_letters()
  window.set_span(1)
  window.set_span(50)
  expect window.size() == 4 and window.is_behind()
  window.reset()
  expect not window.is_behind() and window.total() == "-" and window.span() == 50
  window.push(-5, "m")
  window.push(0, "n")
  expect window.total() == "mn"
  for (time, total) in [(44, "mn"), (45, "n")] {
    window.advance(time)
    expect window.total() == total
  }
}

// This isn't associative, so a total shows its grouping, which decides how rotations round.
fn bracket(older: Text, newer: Text) -> Text { "({older} {newer})" }

test "a reset window groups its totals as a new one does, wherever the ring had got to" {
  capacity = each(1, 2, 3, 8, 13)
  var used = TimedWindow<Text>.new(capacity, capacity, "-", bracket), fresh = copy used
  for time in 0..each(0..=3 * capacity) { used.push(time, "old") }
  used.reset()

  for time in 0..4 * capacity {
    used.push(time, "{time}")
    fresh.push(time, "{time}")
    expect used.total() == fresh.total()
  }

  while fresh.size() > 0 {
    used.pop()
    fresh.pop()
    expect used.total() == fresh.total()
  }
}

// ## The README's four limits on setting up a timed window

test "when a longer span outgrows the capacity, a pop and a second push keep the newest" {
  var window = texts(2, 2)
  window.push(0, "a")
  window.push(1, "b")
  window.set_span(10)
  expect window.push(2, "c") fails Full {}
  expect window.total() == "ab"
  window.pop()
  window.push(2, "c")
  expect window.total() == "bc"
}

test "readings that arrive together expire together" {
  var window = texts(16, 10)
  for letter in "abcdefghi".chars { window.push(0, "{letter}") }
  window.push(5, "j")
  for _ in 0..2 {
    window.advance(10)
    expect window.total() fails Behind {}
  }

  window.advance(10)
  expect window.total() == "j"
}

// A batch comes in every tenth cycle, and expires in a cycle that has no push.
fn cycles_behind(batch: Int, advances: Int) -> Int {
  var window = texts(100, 15), behind = 0
  for now in 0..50 {
    for _ in 0..advances { window.advance(now) }
    if now % 10 == 0 {
      for _ in 0..batch { window.push(now, "a") }
    }

    behind += Int(window.is_behind())
  }

  behind
}

test "a cycle needs one advance for every four readings of a batch" {
  (batch, advances) = each((4, 1), (5, 2), (9, 3), (32, 8), (33, 9))
  expect cycles_behind(batch, advances) == 0
  if advances > 1 { expect cycles_behind(batch, advances - 1) > 0 }
}

test "a delayed reading is late unless the span is longer than its delay" {
  var window = texts(8, 3)
  window.advance(10)
  expect window.push(7, "a") fails Late {}
  window.set_span(4)
  window.push(7, "a")
  expect window.total() == "a"
}

fn add_u16s(older: u16, newer: u16) -> u16 { older + newer }

// The push combines 240 with expired readings, which would overflow a u8.
test "a sum that's sized by the capacity has room for expired readings" {
  var window = TimedWindow<u16>.new(32, 100, 0, add_u16s)
  for time in 0..20 { window.push(time, 10) }
  window.set_span(2)
  window.push(20, 240)
  while window.is_behind() { window.advance(20) }
  expect window.total() == 250
}
