import ./helpers { SmallCapacity, join, larger }

test "the total runs from oldest to newest" {
  var window = Window<Text>.new(3, "", join)
  for letter in ["a", "b", "c"] { window.push(letter) }
  expect window.total() == "abc"
  window.pop()
  expect window.total() == "bc"
  window.push("d")
  expect window.total() == "bcd"
}

test "a push to a full window is refused, and changes nothing" {
  var window = Window<Text>.new(2, "", join)
  window.push("a")
  window.push("b")
  before = window
  expect window.push("c") fails Full {}
  expect window == before
}

test "a pop from an empty window is refused, and changes nothing" {
  var window = Window<Text>.new(2, "", join)
  expect window.pop() fails Empty {}
  window.push("a")
  window.pop()
  before = window
  expect window.pop() fails Empty {}
  expect window == before
}

test "a copy of a window goes its own way" {
  var original = Window<Text>.new(3, "-", join)
  for letter in ["a", "b", "c", "d"] { original.slide(letter) }
  var copied = copy original
  original.slide("e")
  copied.pop()
  expect original.total() == "cde" and copied.total() == "cd"
}

test "sliding keeps the latest values, and never mixes in the empty total" {
  var window = Window<Int>.new(3, 0, larger)
  expect window.total() == 0
  var totals = List<Int>()
  for value in [-5, -1, -7, -8, -9, -2] {
    window.slide(value)
    totals.push(window.total())
  }

  expect totals == [-5, -1, -1, -1, -7, -2]
}

fn join_with(older: Text, newer: Text, separator: Str) -> Text { "{older}{separator}{newer}" }

test "each window keeps its own operation, with the arguments that were filled in" {
  var path = Window<Text>.new(2, "", join_with(_, _, "/"))
  var row = Window<Text>.new(3, "", join_with(_, _, ", "))
  for letter in ["a", "b", "c", "d"] {
    path.slide(letter)
    row.slide(letter)
  }

  expect path.total() == "c/d" and row.total() == "b, c, d"
}

fn add(older: F64, newer: F64) -> F64 { older + newer }

test "a bad value stops mattering as soon as it has left" {
  bad = each(1e300, F64.infinity(), 0.0 / 0.0)
  var window = Window<F64>.new(8, 0.0, add)
  for _ in 0..each(0..20) { window.slide(1.0) }
  window.slide(bad)
  for _ in 0..8 {
    expect not (window.total() <= 8.0)
    window.slide(1.0)
  }

  expect window.total() == 8.0
}

expect "{Full {}}" == "the window is full" and "{Empty {}}" == "the window is empty"

type Step = push | pop | slide

test "it agrees with a plain list" (capacity: SmallCapacity, steps: List<Step>) {
  var window = Window<Text>.new(capacity, "nothing", join), model = List<Text>()
  for number, step in steps {
    value = "{number},"
    match step {
      :push if model.size == capacity => expect window.push(value) fails Full {}
      :push => {
        window.push(value)
        model.push(value)
      }
      :pop if model.is_empty() => expect window.pop() fails Empty {}
      :pop => {
        window.pop()
        _ = model.remove(0)
      }
      :slide => {
        window.slide(value)
        model.push(value)
        if model.size > capacity { _ = model.remove(0) }
      }
    }

    expect window.total() == if model.is_empty() { "nothing" } else { model.join("") }
    expect window.size() == model.size and window.capacity() == capacity
    expect window.is_empty() == model.is_empty() and window.is_full() == (model.size == capacity)
  }
}

// Single steps seldom fill a window and then leave it sliding, which has a path of its own.
test "long runs of slides agree with a plain list" (runs: List<(u8, SmallCapacity)>) {
  capacity = each(9, 16, 41)
  var window = Window<Text>.new(capacity, "", join), model = List<Text>(), number = 0
  for (slides, pops) in runs {
    for _ in 0..slides {
      number += 1
      window.slide("{number},")
      model.push("{number},")
      if model.size > capacity { _ = model.remove(0) }
      expect window.total() == model.join("") and window.size() == model.size
    }

    for _ in 0..min(pops, model.size) {
      window.pop()
      _ = model.remove(0)
      expect window.total() == model.join("") and window.size() == model.size
    }
  }
}
