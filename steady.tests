// Joining texts doesn't commute, and its result shows every value and their order.
fn join(older: Text, newer: Text) -> Text { older + newer }

test "the total runs from oldest to newest" {
  var window = Window<Text>.new(3, "", join)
  for letter in ["a", "b", "c"] { window.push(letter) }
  expect window.total() == "abc"
  window.pop()
  expect window.total() == "bc"
  window.push("d")
  expect window.total() == "bcd"
}

test "a push to a full window is refused, and changes nothing" {
  var window = Window<Text>.new(2, "", join)
  window.push("a")
  window.push("b")
  before = window
  expect window.push("c") fails Full {}
  expect window == before
}

test "a pop from an empty window is refused, and changes nothing" {
  var window = Window<Text>.new(2, "", join)
  expect window.pop() fails Empty {}
  window.push("a")
  window.pop()
  before = window
  expect window.pop() fails Empty {}
  expect window == before
}

expect "{Full {}}" == "the window is full" and "{Empty {}}" == "the window is empty"

type SmallCapacity = Int where 1 <= it <= 12
type Step = push | pop

test "it agrees with a plain list" (capacity: SmallCapacity, steps: List<Step>) {
  var window = Window<Text>.new(capacity, "nothing", join), model = List<Text>()
  for number, step in steps {
    value = "{number},"
    match step {
      :push if model.size == capacity => expect window.push(value) fails Full {}
      :push => {
        window.push(value)
        model.push(value)
      }
      :pop if model.is_empty() => expect window.pop() fails Empty {}
      :pop => {
        window.pop()
        _ = model.remove(0)
      }
    }

    expect window.total() == if model.is_empty() { "nothing" } else { model.join("") }
    expect window.size() == model.size and window.capacity() == capacity
    expect window.is_empty() == model.is_empty() and window.is_full() == (model.size == capacity)
  }
}
