fn join_texts(older: Text, newer: Text) -> Text { older + newer }

fn texts(capacity: Capacity, span: Span) -> TimedWindow<Text> {
  TimedWindow.new(capacity, span, "-", join_texts)
}

test "a new timed window has no clock and no times" {
  window = texts(8, 10)
  expect window.capacity() == 8 and window.span() == 10 and window.size() == 0
  expect window.clock() is none and window.oldest_time() is none and window.newest_time() is none
  expect window.total() == "-" and not window.is_behind()
}

test "a reading expires once the clock is a whole span past it" {
  var window = texts(8, 10)
  for (time, letter) in [(0, "a"), (4, "b"), (4, "c"), (9, "d")] { window.push(time, letter) }
  expect window.total() == "abcd" and window.oldest_time() == 0 and window.newest_time() == 9
  for (time, total) in [(10, "bcd"), (13, "bcd"), (14, "d"), (19, "-")] {
    window.advance(time)
    expect window.total() == total
  }

  expect window.oldest_time() is none and window.newest_time() is none
}

test "a reading may be before the clock, but not before the last one, or expired" {
  var window = texts(8, 10)
  window.push(5, "a")
  window.advance(12)
  window.push(8, "b")
  expect window.total() == "ab" and window.clock() == 12
  expect window.push(7, "c") fails Late {}
  window.advance(3)
  expect window.total() == "ab" and window.clock() == 12
  window.advance(30)
  expect window.push(20, "d") fails Late {}
  window.push(21, "e")
  expect window.total() == "e"
}

test "a full window takes a reading only if its time frees a slot" {
  var window = texts(2, 10)
  window.push(0, "a")
  window.push(1, "b")
  expect window.push(9, "c") fails Full {}
  expect window.total() == "ab" and window.clock() == 1
  expect window.push(0, "c") fails Late {}
  window.push(10, "c")
  expect window.total() == "bc"
  window.pop()
  expect window.total() == "c"
  window.pop()
  expect window.total() == "-"
  expect window.pop() fails Empty {}
  expect window.push(9, "d") fails Late {}
}

test "after a stall, each call drops four readings, and there's no total until it has caught up" {
  var window = texts(12, 100)
  for time, letter in "abcdefghijkl".char_list() { window.push(time, "{letter}") }
  window.push(109, "m")
  expect window.size() == 9 and window.oldest_time() == 4 and window.newest_time() == 109
  expect window.is_behind()
  expect window.total() fails Behind {}
  window.advance(109)
  expect window.size() == 5 and window.is_behind()
  expect window.total() fails Behind {}
  window.advance(109)
  expect window.size() == 3 and window.total() == "klm" and not window.is_behind()
}

test "the least and the greatest times and spans don't overflow" {
  var longest = texts(4, Int.max_value())
  longest.push(Int.min_value(), "a")
  longest.advance(-2)
  expect longest.total() == "a"
  longest.advance(-1)
  expect longest.total() == "-"

  var shortest = texts(4, 1)
  shortest.push(Int.min_value(), "a")
  expect shortest.total() == "a"
  shortest.push(Int.max_value(), "b")
  expect shortest.total() == "b"
}

expect "{Late {}}" == "the reading is late" and "{Behind {}}" == "the window is behind"
