// Stands for the total of the values numbered from `first` up to, but not including, `end`. The
// stacks can't look inside a value, so if they get these right, they get any associative operation
// right.
data Run { first: Int, end: Int }

const filler = Run { first: -1, end: -2 }

// Stacks, and the run that they should hold. Each method checks what it does to them.
data Checked { stacks: Stacks<Run>, contents: Run = Run { first: 0, end: 0 } }

// Only neighbors that are still in the window may be combined, with the older one first.
fn join_runs(older: Run, newer: Run, contents: Run, edit calls: Int) -> Run {
  expect contents.first <= older.first < older.end
  expect older.end == newer.first
  expect newer.first < newer.end <= contents.end
  calls += 1
  Run { first: older.first, end: newer.end }
}

fn Checked.push(edit self) {
  var calls = 0
  value = Run { first: @contents.end, end: @contents.end + 1 }
  @contents.end += 1
  @stacks.push(value, (older, newer) => join_runs(older, newer, @contents, edit calls))
  expect calls <= 3
  @check_total()
}

fn Checked.pop(edit self) {
  var calls = 0
  @contents.first += 1
  @stacks.pop((older, newer) => join_runs(older, newer, @contents, edit calls))
  expect calls <= 1
  @check_total()
}

fn Checked.slide(edit self) {
  var calls = 0
  value = Run { first: @contents.end, end: @contents.end + 1 }
  @contents.end += 1
  @contents.first = max(@contents.first, @contents.end - @stacks.slots.size)
  @stacks.slide(value, (older, newer) => join_runs(older, newer, @contents, edit calls))
  expect calls <= 3
  @check_total()
}

fn Checked.clear(edit self) {
  @contents.first = @contents.end
  @stacks.clear()
  @check_total()
}

fn Checked.check_total(self) {
  expect @stacks.size == @contents.end - @contents.first

  var calls = 0
  total = @stacks.total(filler, (older, newer) => join_runs(older, newer, @contents, edit calls))
  expect total == if @stacks.size == 0 { filler } else { @contents }
  expect calls <= 1
}

// These numbers decide all that the next call does.
fn Stacks.layout(self) -> List<Int> {
  always: List<Int> = [Int(@stage), @oldest, @size, @stretch_end]
  match @stage {
    :front_only | :waiting => always + [@slack]
    :reversing => always + [@slack, @middle, @cursor, @front_end]
    :joining => always + [@cursor, @front_end]
  }
}

test "each call is right from every layout that a small ring can reach" {
  capacity = each(1..=20)
  var pending: List<Checked> = [Checked { stacks: Stacks.new(capacity, filler) }]
  var seen = Set<List<Int>>()
  while pending.pop() is some(state) {
    if seen.has(state.stacks.layout()) { continue }
    seen.add(state.stacks.layout())

    if state.stacks.size < capacity {
      var pushed = state
      pushed.push()
      pending.push(pushed)
    }

    if state.stacks.size > 0 {
      var popped = state
      popped.pop()
      pending.push(popped)
    }

    var slid = state
    slid.slide()
    pending.push(slid)

    // Different histories leave different leftovers in the same empty layout, so refill each.
    var cleared = state
    cleared.clear()
    pending.push(cleared)
    for _ in 0..min(capacity, 3) { cleared.push() }
  }

  // At the least, the window has had each size at each place in the ring.
  expect seen.size >= capacity * (capacity + 1)
}

test "a large ring takes no more calls to fill, slide and drain" {
  capacity = each(1000, 1024, 30_001)
  var state = Checked { stacks: Stacks.new(capacity, filler) }
  for _ in 0..capacity { state.push() }
  for _ in 0..2 * capacity {
    state.pop()
    state.push()
  }

  for _ in 0..2 * capacity { state.slide() }
  for _ in 0..capacity { state.pop() }
}

// The speed of a slide depends on this, and no answer would show if it stopped being so.
test "a full window slides in long stretches, wherever in the ring it began" {
  capacity = each(300, 301)
  var state = Checked { stacks: Stacks.new(capacity, filler) }
  for _ in 0..each(0, 1, 77, 150, 299) {
    state.push()
    state.pop()
  }

  for _ in 0..2 * capacity { state.slide() }

  var outside = 0
  for _ in 0..capacity {
    outside += Int(state.stacks.oldest >= state.stacks.stretch_end)
    state.slide()
  }

  expect outside <= 12
}

test "bursts of pushes, slides and pops leave a large ring right" (bursts: List<(u8, u8, u8)>) {
  capacity = 300
  var state = Checked { stacks: Stacks.new(capacity, filler) }
  for (pushes, slides, pops) in bursts {
    for _ in 0..min(Int(pushes), capacity - state.stacks.size) { state.push() }
    for _ in 0..slides { state.slide() }
    for _ in 0..min(Int(pops), state.stacks.size) { state.pop() }
  }
}
