// The two stacks of the classic queue, in one ring, with the reversal done a step at a time.
//
// New values go on the back stack, which keeps them as they came. Old ones leave from the front
// stack, where each slot holds the total from itself to that stack's end. So the window's total is
// the oldest slot combined with the total of the rest, which is kept up to date beside the ring.
//
// The classic queue waits until the front is empty, and then reverses the whole back into it. Here
// the back joins the front as soon as it's as long as the front. A cursor then goes from the new
// front's end to the oldest slot, and puts one slot right at each step. Meanwhile the window is:
//
//   part    from       each slot holds
//   short   oldest     the total up to middle, which is where the front used to end
//   raw     middle     a value as it came
//   ready   cursor     the total up to front_end
//   back    front_end  a value as it came
//
// Every push takes a step, so the work is over before the back can catch up again. A pop only takes
// one if the raw part would be left longer than the short part, so the oldest slot is never raw.
// Short slots that leave before the cursor reaches them cost nothing.
//
// A full window that only slides is reversing nearly all the time, at one step for each slide. So a
// slide looks ahead for how long nothing else will happen, and the slides in that stretch are
// short.

must only panic explicitly

import ./pages { written_list }
import ./totals { covers }

pub type Stage =
  | front_only  // Every slot is ready, and the back is empty.
  | waiting     // The whole front is ready, and the back is shorter than it.
  | reversing   // The cursor is going through the raw slots.
  | joining     // The cursor is going through the short slots.

pub type Stacks<T: Owned + Copy> {
  pub readonly slots: List<T>,
  pub readonly size: Size = 0,
  pub readonly stage: Stage = :front_only,

  // These are indexes in slots. The last three are only used while the cursor is on its way.
  pub readonly oldest: Size = 0,
  middle: Size = 0,
  cursor: Size = 0,
  front_end: Size = 0,

  // While reversing, this is how much longer the short part is than the raw part. With no cursor,
  // it's how much longer the front is than the back.
  slack: Int = 0,

  // Until oldest reaches this index, a slide takes a raw step, no index wraps and no part begins or
  // ends. It's 0 after a push or a pop.
  stretch_end: Size = 0,

  // The total of the values that the oldest slot doesn't cover, unless the stage is front_only.
  rest_total: T,

  // While the cursor is on its way, these are the total of the back, unless that's empty, and of
  // the raw values that the cursor has passed.
  back_total: T,
  reversed_total: T,
}
  where oldest < slots.size,
    cursor < slots.size,
    size <= slots.size,
    stretch_end < slots.size,
    stretch_end - oldest <= cursor,
    stage is not :reversing or 0 <= slack <= size

// Whether the parts are in order, and the work is on schedule. That's so between calls.
pub spec fn Stacks.is_balanced(self) -> Bool {
  front = @offset_of_end(@front_end)
  unready = @offset_of(@cursor)
  short = @offset_of(@middle)
  is_on_time = @front_end < @slots.size and front <= @size and unready + (@size - front) < front

  // Only a pop uses slack up, so a full ring has some, and the pop in a slide takes no step.
  has_slack = @slack > 0 or (@slack == 0 and @size < @slots.size)
  is_clear_ahead = @stage is :reversing
    and @size == @slots.size
    and front < @size
    and @stretch_end - @oldest < unready - short
  (@stretch_end <= @oldest or is_clear_ahead) and match @stage {
    :front_only => @slack == @size
    :waiting => 0 < @slack < @size and (@size - @slack) % 2 == 0
    :reversing =>
      is_on_time and @middle < @slots.size and 0 < unready - short == short - @slack and has_slack
    :joining => is_on_time and @middle < @slots.size and 0 < unready <= short < front
  }
}

// Whether balanced stacks stand for the values from `first` on, as far as their size. This is the
// table at the top of the file, and the comments on the three totals, by position in `values`.
pub spec fn Stacks.holds(self, values: [T], first: Int, combine: fn(T, T) -> T) -> Bool {
  has_cursor = @stage is :reversing | :joining
  front = first + if has_cursor { @offset_of_end(@front_end) } else { (@size + @slack) / 2 }
  short = if has_cursor { first + @offset_of(@middle) } else { front }
  unready = if has_cursor { first + @offset_of(@cursor) } else { first }
  back_end = first + @size
  are_slots_right = every index in 0..@slots.size {
    at = first + @offset_of(index)
    end = if unready <= at < front { front } else if at < short { short } else { at + 1 }
    at >= back_end or covers(@slots[index], values, at, end, combine)
  }

  are_slots_right
    and (@stage is :front_only or covers(@rest_total, values, short, back_end, combine))
    and (not has_cursor
      or front == back_end
      or covers(@back_total, values, front, back_end, combine))
    and (not has_cursor or covers(@reversed_total, values, max(short, unready), front, combine))
}

// The methods are all inline, so that a caller's loop can keep the fields in registers.

// The filler only takes up the slots that aren't in use, and is never combined.
pub inline fn Stacks.new(capacity: Size, filler: T) -> Stacks<T> {
  require capacity >= 1
  claim result.size == 0 and result.slots.size == capacity and result.is_balanced()

  slots = written_list(capacity, filler)
  Stacks { slots, rest_total: filler, back_total: filler, reversed_total: filler }
}

// Here and in pop, the condition on the size is stated twice. The plain one removes the body's
// guards, and the proved one refuses a caller that would leave it to be tested at run time.
pub inline fn Stacks.push(edit self, take value: T, combine: fn(T, T) -> T) {
  require @size < @slots.size
  proved require @size < @slots.size and @is_balanced()
  claim @is_balanced() and @size == old @size + 1 and @slots.size == old @slots.size

  @stretch_end = 0
  newest = @index_of(@size)
  @size += 1

  // With the slot written second, the compiler keeps the value in a register for both branches.
  @rest_total = if @stage is :front_only { value } else { apply(combine, @rest_total, value) }
  @slots[newest] = value
  if @stage is :front_only | :waiting {
    @stage = :waiting
    @count_down_or_start_reversal()
    return
  }

  @back_total = if newest == @front_end { value } else { apply(combine, @back_total, value) }
  total = @ready_next_slot(combine)
  if @stage is :joining {
    @finish_if_ready()
  } else {
    @reversed_total = total
    @slack += 1
    if @cursor == @middle { @stage = :joining }
  }
}

pub inline fn Stacks.pop(edit self, combine: fn(T, T) -> T) {
  require @size > 0
  proved require @size > 0 and @is_balanced()
  claim @is_balanced() and @size == old @size - 1 and @slots.size == old @slots.size

  @stretch_end = 0
  @size -= 1
  @oldest = if @oldest + 1 == @slots.size { 0 } else { @oldest + 1 }
  match @stage {
    :reversing if @slack > 0 => @slack -= 1
    :reversing => {
      @reversed_total = @ready_next_slot(combine)
      if @cursor == @middle {
        @stage = :joining
        @finish_if_ready()
      }
    }
    :joining => @finish_if_ready()
    :front_only | :waiting => @count_down_or_start_reversal()
  }
}

// Drops every value at once. The slots keep what they held, which is never combined again.
pub inline fn Stacks.clear(edit self) {
  claim @is_balanced() and @size == 0 and @slots.size == old @slots.size

  @stretch_end = 0
  @stage = :front_only
  @size = 0
  @slack = 0
}

// Pushes, after a pop if the ring is full.
pub inline fn Stacks.slide(edit self, take value: T, combine: fn(T, T) -> T) {
  proved require @is_balanced()
  claim @is_balanced() and @size == min(old @size + 1, @slots.size)
  claim @slots.size == old @slots.size

  // This is what a pop and a push come to within a stretch. It repeats `ready_next_slot` and part
  // of `push` for speed, since nearly every slide comes here. Their tests for a wrap and for the
  // stage aren't needed in a stretch.
  if @oldest < @stretch_end {
    @back_total = apply(combine, @back_total, value)
    @rest_total = apply(combine, @rest_total, value)
    @cursor -= 1
    total = apply(combine, @slots[@cursor], @reversed_total)
    @slots[@cursor] = total
    @reversed_total = total
    @slots[@oldest] = value
    @oldest += 1
    return
  }

  if @size == @slots.size { @pop(combine) }
  @push(value, combine)
  if @size == @slots.size and @stage is :reversing and @oldest != @front_end {
    // The stretch stops short of the last raw slot, and at either end of the ring.
    steps = if @cursor > @middle { @cursor - @middle - 1 } else { @cursor }
    @stretch_end = min(@oldest + steps, @slots.size - 1)
  }
}

pub inline fn Stacks.total(self, empty_total: T, combine: fn(T, T) -> T) -> T {
  if @stage is not :front_only { return apply(combine, @slots[@oldest], @rest_total) }
  if @size > 0 { @slots[@oldest] } else { empty_total }
}

// The back has gained one on the front. If it has caught up, the two are joined.
inline fn Stacks.count_down_or_start_reversal(edit self) {
  if @slack > 1 {
    @slack -= 1
    return
  }

  if @size < 2 {
    @stage = :front_only
    @slack = @size
    return
  }

  @start_reversal()
}

// Joins a front and a back of the same length, as the short and the raw part of a new front.
inline fn Stacks.start_reversal(edit self) {
  @middle = @index_of(@size / 2)
  @cursor = @index_of(@size - 1)
  @front_end = @index_of(@size)

  // The newest slot ends the new front, so it's already its own total. That takes it out of the raw
  // part, which leaves the short part longer by one.
  @reversed_total = @slots[@cursor]
  @slack = 1
  @stage = if @size == 2 { :joining } else { :reversing }
}

// Takes one step, and returns the slot's new total. Whether it was raw or short, what it lacked is
// the raw values that the cursor has passed.
inline fn Stacks.ready_next_slot(edit self, combine: fn(T, T) -> T) -> T {
  if @cursor == 0 { @cursor = @slots.size - 1 } else { @cursor -= 1 }
  total = apply(combine, @slots[@cursor], @reversed_total)
  @slots[@cursor] = total
  total
}

// Once the oldest slot is ready, all that it doesn't cover is the back.
inline fn Stacks.finish_if_ready(edit self) {
  if @cursor != @oldest { return }

  front = @offset_of_end(@front_end)
  @rest_total = @back_total
  @slack = front - (@size - front)
  @stage = if front == @size { :front_only } else { :waiting }
}

// Every use of the operation has to go through here, since the limits on calls count this function.
pub inline fn apply<T>(combine: fn(T, T) -> T, older: T, newer: T) -> T { combine(older, newer) }

// Returns the index of the slot that's this many places after the oldest. It wraps by subtracting,
// since a division would take longer than the rest of a step.
pub inline fn Stacks.index_of(self, offset: Int) -> Int {
  proved require 0 <= offset <= @slots.size
  claim 0 <= result < @slots.size
  claim @offset_of(result) == if offset == @slots.size { 0 } else { offset }

  index = @oldest + offset
  if index < @slots.size { index } else { index - @slots.size }
}

spec fn Stacks.offset_of(self, index: Int) -> Int {
  if index >= @oldest { index - @oldest } else { index + @slots.size - @oldest }
}

// Returns how many slots come before this end. If it's at the oldest slot, that's all of them.
inline fn Stacks.offset_of_end(self, end: Size) -> Int {
  if end > @oldest { end - @oldest } else { end + @slots.size - @oldest }
}

// The stacks still hold their values when one more is listed after them.
pub proof fn add_value<T: Owned + Copy>(
  stacks: Stacks<T>,
  values: [T],
  value: T,
  combine: fn(T, T) -> T,
) {
  require stacks.holds(values, 0, combine)
  claim stacks.holds(values + [value], 0, combine)
  claim covers(value, values + [value], values.size, values.size + 1, combine)
}

// They still hold them when one that has left is taken off the list.
pub proof fn drop_value<T: Owned + Copy>(stacks: Stacks<T>, values: [T], combine: fn(T, T) -> T) {
  require stacks.is_balanced(), values.size > 0, stacks.holds(values, 1, combine)
  claim stacks.holds(values[1..], 0, combine)
}
