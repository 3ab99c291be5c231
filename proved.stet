// This file is only here for its claims. Time and allocation depend on the values and the
// operation, so they can't be claimed of every Window. These are about the stacks inside one, with
// an operation that adds nothing to either.
import cost
import ./stacks { Stacks }

pub fn push_maximum(edit stacks: Stacks<Int>, value: Int) {
  proved require stacks.is_balanced() and stacks.size < stacks.slots.size
  claim never allocates
  claim never frees
  claim cost.steps() <= 5

  stacks.push(value, max)
}

pub fn pop_maximum(edit stacks: Stacks<Int>) {
  proved require stacks.is_balanced() and stacks.size > 0
  claim never allocates
  claim never frees
  claim cost.steps() <= 5

  stacks.pop(max)
}

pub fn maximum(stacks: Stacks<Int>) -> Int {
  proved require stacks.size > 0
  claim never allocates
  claim never frees
  claim cost.steps() <= 5

  stacks.total(max)
}
