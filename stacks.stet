// The two stacks of the classic queue, in one ring, with the reversal done a step at a time. The
// schedule is that of DABA Lite (Tangwongsan, Hirzel and Schneider, 2021).
//
// New values go on the back stack, which keeps them as they came, and their total beside them. Old
// ones leave from the front stack, where each slot holds the total from itself to that stack's end.
// So the window's total is the oldest slot combined with the back's total.
//
// The classic queue waits until the front is empty, and then reverses the whole back into it. Here
// the back joins the front as soon as it's as long as the front, and the slots are put right over
// the pushes and pops that follow. From oldest to newest, the window is then:
//
//   part    slots          each slot holds
//   ready   back_size + 1  the total to the end of the front
//   short   steps_left     the total to the end of this part, which is where the front used to end
//   raw     steps_left     a value as it came
//   ready   the rest       the total to the end of the front
//   back    back_size      a value as it came
//
// Each push or pop takes one step, which finishes the first short slot and the last raw one. So the
// oldest slot is always ready, and the work is over before the back can catch up again.

must only panic explicitly

pub type Stacks<T: Owned + Copy> {
  pub readonly slots: List<T>,

  // The index in slots of the oldest value.
  oldest: Size = 0,
  pub readonly size: Size = 0,
  back_size: Size = 0,
  steps_left: Size = 0,

  // The total of the back stack, unless that's empty.
  back_total: T,

  // The total of the values that last joined the front, which is what a short slot lacks.
  joined_total: T,
}
  claim @oldest < @slots.size and @size <= @slots.size

// Whether the parts in the table above fit in the window. That's so between calls.
pub spec fn Stacks.is_balanced(self) -> Bool { 2 * (@back_size + @steps_left) < max(@size, 1) }

// The filler only takes up the slots that aren't in use, and is never combined.
pub fn Stacks.new(capacity: Size, filler: T) -> Stacks<T> {
  require capacity >= 1
  claim result.size == 0 and result.slots.size == capacity and result.is_balanced()

  // List.filled would leave a ring of zeros unwritten, and a push would then wait for each page.
  slots = List.filled_by(capacity, _ => filler)
  Stacks { slots, back_total: filler, joined_total: filler }
}

pub fn Stacks.push(edit self, take value: T, combine: fn(T, T) -> T) {
  proved require @is_balanced() and @size < @slots.size
  claim @is_balanced() and @size == old @size + 1 and @slots.size == old @slots.size

  @back_total = if @back_size == 0 { value } else { apply(combine, @back_total, value) }
  @slots[@index_of(@size)] = value
  @size += 1
  @back_size += 1
  @rebalance(combine)
}

pub fn Stacks.pop(edit self, combine: fn(T, T) -> T) {
  proved require @is_balanced() and @size > 0
  claim @is_balanced() and @size == old @size - 1 and @slots.size == old @slots.size

  @oldest = @index_of(1)
  @size -= 1
  @rebalance(combine)
}

pub fn Stacks.total(self, combine: fn(T, T) -> T) -> T {
  proved require @size > 0

  if @back_size == 0 { @slots[@oldest] } else { apply(combine, @slots[@oldest], @back_total) }
}

// After a push or a pop, the first ready part is one slot too small. This makes it up.
fn Stacks.rebalance(edit self, combine: fn(T, T) -> T) {
  if @steps_left > 0 {
    @finish_short_slot(combine)
    @finish_raw_slot(combine)
    @steps_left -= 1
  } else if @back_size > 0 and 2 * @back_size >= @size {
    // The old front is as long as the back, or is empty if this is the window's first value.
    old_front_size = @size - @back_size
    @back_size = 0
    if old_front_size == 0 { return }

    // This is the first step. The last raw slot ends the front, so it's already its own total.
    @joined_total = @back_total
    @finish_short_slot(combine)
    @steps_left = old_front_size - 1
  }
}

fn Stacks.finish_short_slot(edit self, combine: fn(T, T) -> T) {
  first_short = @index_of(@back_size)
  @slots[first_short] = apply(combine, @slots[first_short], @joined_total)
}

fn Stacks.finish_raw_slot(edit self, combine: fn(T, T) -> T) {
  raw_end = @back_size + 2 * @steps_left
  last_raw = @index_of(raw_end - 1)
  @slots[last_raw] = apply(combine, @slots[last_raw], @slots[@index_of(raw_end)])
}

// Every use of the operation has to go through here, since the limits on calls count this function.
pub inline fn apply<T>(combine: fn(T, T) -> T, older: T, newer: T) -> T { combine(older, newer) }

// Returns the index of the slot that's this many places after the oldest. It wraps by subtracting,
// since a division would take longer than the rest of a step.
fn Stacks.index_of(self, offset: Int) -> Size {
  proved require 0 <= offset <= @slots.size
  claim result < @slots.size

  index = @oldest + offset
  if index < @slots.size { index } else { index - @slots.size }
}
