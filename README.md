# steady
This package keeps the combined value of a sliding window, such as the highest of the last thousand readings, or how far a camera has turned in the last second. It's for control loops that can't afford an occasional slow step. After setup, every call takes constant time, even in the worst case, and allocates nothing unless your values or your operation do.

You supply the operation that combines two values, and the result over the whole window is called its *total*. The operation has to be associative, so that (ab)c equals a(bc). It needn't commute, or have an inverse or an identity.

There are two kinds of window:
- Choose a **`Window`** to keep a number of values, such as the last thousand. It's the simpler and faster kind, and it always has a total.
- Choose a **`TimedWindow`** to keep a span of time, such as the last second, when readings can come unevenly or stop for a while.

## Getting started
Make a project and add the package to it. DIR is the path of this folder.

    stet new my_loop tool empty
    cd my_loop
    stet add DIR local/steady

Save this as src/main.stet, and run it with `stet run src/main.stet`. The later examples run in the same way.

```stet
import local/steady { Window }

fn larger(older: Int, newer: Int) -> Int { max(older, newer) }

fn main() {
  // The highest of the last three readings. This prints 5, 5, 5, 4 and 3.
  var highest = Window<Int>.new(3, 0, larger)
  for reading in [5, 4, 1, 3, 2] {
    highest.slide(reading)
    Console.print("{highest.total()}")
  }
}
```

## A window that counts
| Call | What it does | Most calls of your operation |
|-|-|-|
| `Window<T>.new(capacity, empty_total, combine)` | Makes an empty window with room for `capacity` values. | 0 |
| `push(value)` | Adds the newest value, or fails with `Full`. | 3 |
| `pop()` | Drops the oldest value, or fails with `Empty`. | 1 |
| `slide(value)` | Adds the newest value, and first drops the oldest if the window is full. | 3 |
| `total()` | Returns the values combined from oldest to newest, or `empty_total` if there are none. | 1 |
| `size()`, `capacity()`, `is_empty()`, `is_full()` | Say how full the window is. | 0 |

These points apply to both kinds of window:
- A call that fails changes nothing.
- The capacity has to be at least 1, and so does a timed window's span. Anything less is a compile error if the compiler can see it, and otherwise a panic. Take care if you compute a span inside your loop.
- `combine(older, newer)` is a named function, which may have some arguments filled in, as in `multiply(_, _, modulus)`. It's never given `empty_total`.
- Your operation can be given the totals of any two neighboring runs of values in the window, so it mustn't overflow on any run. With i8s, a sum of -100, 100 and 100 panics on the last two, though the whole fits. A wider type avoids that, and so does `+%`.
- The window stores partial totals in place of your values, so you can't read a value back, even by popping it.
- A value that owns memory, such as a Text, works, but copying it allocates and takes time. Its memory is kept until it's overwritten, even after a pop or a reset.
- If a total grows with the number of values in it, memory grows with the square of the capacity. Joining 20,000 texts of ten bytes takes about 660 MB.

## A timed window
You give each reading a time, which can be any 64-bit Int, in your own unit. The window never reads a real clock. Its own *clock* is the greatest time given to a call that didn't fail, and there's none at first. A reading has *expired* once the clock is a whole span or more past its time.

An advance drops the expired readings, oldest first, but stops after four so that it stays quick. Only if every held reading has expired does it drop them all at once. So after a stall, the window may still hold some. It's then *behind*, and `total` fails rather than give you a stale answer. More calls of `advance` let it catch up.

```stet
import local/steady { TimedWindow }

fn add(older: Int, newer: Int) -> Int { older + newer }

fn main() {
  // How many readings came in the last 100 ms, with room for 128.
  var recent = TimedWindow<Int>.new(128, 100, 0, add)
  for time in 0..50 { recent.push(time, 1) }

  // The sensor stalls, and 41 readings expire. This loop catches up.
  now = 140
  recent.advance(now)
  while recent.is_behind() { recent.advance(now) }
  Console.print("{recent.total()}")  // This prints 9.
}
```

If you can't spare the time for that loop, make a few advances in each cycle, and do without a total until the window has caught up.

| Call | What it does | Most calls of your operation |
|-|-|-|
| `TimedWindow<T>.new(capacity, span, empty_total, combine)` | Makes an empty window with room for `capacity` readings. | 0 |
| `advance(time)` | Moves the clock on to `time`, unless it's already later, and drops expired readings as above. | 4 |
| `push(time, value)` | Advances to `time` and adds the newest reading, or fails with `Late` or `Full`. | 7 |
| `pop()` | Drops the oldest held reading, expired or not, or fails with `Empty`. | 1 |
| `set_span(span)` | Changes the span at once, and leaves the clock alone. It drops the readings that are outside the old span or the new one, stopping after four unless they're all that it holds. | 4 |
| `reset()` | Drops every reading and forgets every time, which leaves a new window with the span as last set. | 0 |
| `total()` | Returns the held readings combined from oldest to newest, or `empty_total` if there are none, or fails with `Behind`. | 1 |
| `is_behind()` | Says whether an expired reading is held. | 0 |
| `size()`, `capacity()`, `span()` | Say how many readings are held, how many can be, and what the span is. | 0 |
| `clock()`, `oldest_time()`, `newest_time()` | Return the clock, and the times of the oldest and newest held readings, or none. | 0 |

A push is `Late` if its time has already expired by the current span, or is before that of the last accepted reading, even one that has left. Any other time is fine, even one before the clock, and equal times combine in the order pushed. A push that isn't late is `Full` if there's no room, and advancing to its time would make none.

### Four limits on setting one up
1. **The capacity has to hold all that can arrive in the longest span** that you'll set. Otherwise the newest readings are refused as `Full`, and the total is of the older ones. To keep the newest instead, `pop` when a push is `Full`, and push it again. The total then covers less than the span.
2. **Readings with the same time expire together.** To have a total in every cycle, make one advance for every four readings that can expire in a cycle, rounded up. That's 8 for a batch of 32, and 3 for a batch of 9. The loop above makes as many as it takes.
3. **The span has to be longer than your readings' delay,** which is how far the clock is past a reading's time when you push it. With a delay of 150, a span of 150 or less makes every push `Late`.
4. **A sum has to be sized by the capacity, and not by the span,** because a new reading can be combined with expired ones that are still held. Its type has to fit the capacity times your largest reading, of either sign. With a capacity of 32 and readings of up to 240, that's 7,680.

### Changing the span
You can set the span before there's a clock, and as often as every cycle. A much shorter span leaves the window behind, as a stall does. With a reading at each time, going from 1,000 to 100 takes 224 advances to catch up, or about 300 pushes.

A longer span brings nothing back, and the window only grows as new readings come. An expired reading stays expired even if it's still held, so going straight back to 1,000 leaves the window behind. Setting the span doesn't drop a reading that's within both spans, so catch up with `advance`.

### Recovering from a bad time
A window can't tell a corrupt time from a long stall. A time far in the future moves the clock there and expires every reading, and each push with a true time is then `Late`. The window isn't behind, so its total stays at the bad reading, or at `empty_total` if the time came in an advance. A pop doesn't help, and a longer span can't let in a time before the bad reading's.

Only `reset` moves the clock back, and it's quick enough to call inside your loop. You decide when the clock is wrong. This loop does so after three late readings in a row.

```stet
import local/steady { Late, TimedWindow }

fn add(older: Int, newer: Int) -> Int { older + newer }

fn main() {
  var recent = TimedWindow<Int>.new(16, 10, 0, add), late_in_a_row = 0
  for time in [0, 1, 4_294_967_295, 2, 3, 4, 5, 6] {
    recent.push(time, 1) catch Late(_) {
      late_in_a_row += 1
      if late_in_a_row < 3 { continue }
      recent.reset()
      recent.push(time, 1)
    }

    late_in_a_row = 0
    while recent.is_behind() { recent.advance(time) }

    // This prints 1 and 2, then 1 for the bad time, and 1, 2 and 3 from time 4 on.
    Console.print("{recent.total()}")
  }
}
```

## The demo
The demo simulates a camera gimbal, and composes its latest rotations after each of five million readings. Run it from this folder, which takes about four seconds.

    stet build demo/main.stet -o tmp/gimbal && tmp/gimbal

Its first run keeps the latest thousand readings from a reliable gyro. Its second keeps the latest second from a gyro that jitters, loses readings and stalls. In both, `error` is how far the total is from the camera's true turn over those readings, which is only rounding. In the second, `miss` is how far it is from the turn over exactly one second, and `worst` is the largest miss since the line before. That's large around a stall, because one reading covers the whole gap.

## Speed
Inside are the two stacks of the classic queue, which share one ring of slots. The classic queue reverses a stack all at once, but here each call does a little of that work. These are the times for a slide and a total of rotations, on one x86-64 machine. Each slowest step is the best of five runs, to leave out the system's interruptions.

| Window size | Classic, mean | Classic, slowest | steady, mean | steady, slowest |
|-|-|-|-|-|
| 1,000 | 21 ns | 8 µs | 12 ns | 1 µs or less |
| 1,000,000 | 20 ns | 14,000 µs | 13 ns | 1 µs or less |

Most of that time goes on the operation, and a maximum of Ints takes about 2.3 ns. A window of a million rotations takes 32 MB. A slide is quicker than a pop and a push, but in a window of under about 16 values it can take three times as long as in a large one.

The first command below makes that comparison, and the second times longer loops of both kinds of window.

    stet build bench/main.stet -o tmp/bench && tmp/bench
    stet build bench/load.stet -o tmp/load && tmp/load

## What's proved
These hold for both kinds of window, with any capacity and after any calls:
- The total combines just the values that the window holds, each once and from oldest to newest, in some grouping. If your operation is associative, that's exactly what combining them one at a time gives.
- Each call adds and drops just the values that this page says, and fails exactly when it says. The queries describe what the window holds, and its capacity never changes.
- A call that fails changes nothing, and doesn't call your operation. No call uses your operation more often than the tables say.
- With a capacity and a span of at least 1, no call panics unless your operation does. Every call that changes a window ends if your operation does, and so does `total`.

These also hold for a timed window, with any times and spans:
- It's behind exactly when it holds an expired reading, so a total is never stale. The loop that catches up always ends, and leaves a total to read.
- A reading only leaves by a pop or a reset, or after it has expired. Setting the span never loses or reorders one that's within both spans, and never revives one.
- After a reset, a push at any time is accepted, and any further calls give a new window's readings, clock and failures. They give its totals too, if your operation is associative. No other call moves the clock back.

The compiler also checks that `reset`, the demo's two loops and the loops over large windows in test/full_size.stet never allocate or free memory. To have that checked for your values and operation, write `claim never allocates` on your own loop.

The proofs have these limits:
- Totals are proved for Ints, with any operation. The number of calls of the operation, and that calls end and don't panic, are proved for one type and one operation. A window can't look inside a value, so it does the same with yours, but that step is an argument and not a proof.
- Nothing checks that your operation is associative. The proofs assume that it returns, and that memory doesn't run out.
- If a proof of your own relies on a call's claims, Stet proves them again for your type, which can take some seconds the first time.

## What's only tested
- Your operation is only given the totals of neighboring runs that the window holds, and never `empty_total` or a value that has left. The proofs only cover the calls of it whose answers end up in a total.
- No call is slow. In windows of two million Ints, each push, pop and slide of a `Window`, and each push, advance, change of span and reset of a `TimedWindow`, takes under 100 µs in at least one of five runs.
- On Linux, a new window takes no page faults as it fills, because `new` writes all of its memory.
- Rounding doesn't build up. All five million totals in each of the demo's runs are right to within 10⁻¹² radians. A larger window rounds more.
- A reset window groups its totals just as a new one does, so rotations round the same.

## Working on the package
Check a change with `stet prove --thorough`, and then `stet test --thorough --scripts`. The first prints "Not proved" for three lines of timed.stet that are in fact proved, as the comment above them explains. NOTES.md has the rules that must always hold.

| Files | What they hold |
|-|-|
| steady.stet, timed.stet | The two kinds of window, with the claims about each call. |
| stacks.stet, pages.stet | The two stacks, with an account of how they work, and the setup of their memory. |
| totals.stet, expiry.stet | The terms that the claims use. |
| proved.stet, proved_timed.stet, proved_limits.stet | The promises about each kind of window over several calls, and the limits on each call. |
| The .tests files | Examples of each rule, comparisons with plain lists, and every layout of a small ring. |
| test/ | Checks of built programs: full-size windows, slow calls, page faults, and projects that import the package. |
