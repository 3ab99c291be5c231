// This file is only here for its claims. Allocation depends on the values and the operation, so it
// can't be ruled out for every Window. These are about the stacks inside one, with an operation
// that doesn't allocate.
import ./stacks { Stacks }

pub fn push_maximum(edit stacks: Stacks<Int>, value: Int) {
  require stacks.size < stacks.slots.size
  proved require stacks.is_balanced() and stacks.size < stacks.slots.size
  claim never allocates
  claim never frees

  stacks.push(value, max)
}

pub fn pop_maximum(edit stacks: Stacks<Int>) {
  require stacks.size > 0
  proved require stacks.is_balanced() and stacks.size > 0
  claim never allocates
  claim never frees

  stacks.pop(max)
}

pub fn slide_maximum(edit stacks: Stacks<Int>, value: Int) {
  proved require stacks.is_balanced()
  claim never allocates
  claim never frees

  stacks.slide(value, max)
}

pub fn maximum(stacks: Stacks<Int>) -> Int {
  claim never allocates
  claim never frees

  stacks.total(0, max)
}
