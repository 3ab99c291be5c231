# steady
Keeps the combined value of a sliding window, for a control loop that can't afford an occasional slow step. You supply an associative operation, which needn't commute or have an inverse or an identity. Every push, pop and query then takes constant time, even in the worst case. A `Window` keeps a number of values, and a `TimedWindow` keeps a span of time.

Add the package to your project with `stet add DIR local/steady`, where DIR is this folder.

```stet
import local/steady { Window }

fn larger(older: Int, newer: Int) -> Int { max(older, newer) }

fn main() {
  // The highest of the last three readings. This prints 5, 5, 5, 4 and 3.
  var highest = Window<Int>.new(3, 0, larger)
  for reading in [5, 4, 1, 3, 2] {
    highest.slide(reading)
    Console.print("{highest.total()}")
  }
}
```

| Call | What it does | Calls of your operation |
|-|-|-|
| `Window<T>.new(capacity, empty_total, combine)` | Makes an empty window, with a ring of `capacity` slots. It writes them all now, so that no later call waits for a fresh page of the ring. | 0 |
| `push(value)` | Adds the newest value, or fails with `Full`. | At most 3 |
| `pop()` | Drops the oldest value, or fails with `Empty`. | At most 1 |
| `slide(value)` | Pushes, after a pop if the window is full. | At most 3 |
| `total()` | Returns the values combined from oldest to newest. | At most 1 |
| `size()`, `capacity()`, `is_empty()`, `is_full()` | Say how full the window is. | 0 |

- `combine(older, newer)` is a named function, which may have some arguments filled in, as in `multiply(_, _, modulus)`. It's given the totals of neighboring runs in the window, so it mustn't overflow on any such run. With i8s, a sum of -100, 100 and 100 panics on the last two, though the whole fits. A wider type avoids that, and so does `+%`.
- `empty_total` is the total of an empty window. It's never combined with your values.
- The ring holds partial totals in place of the values, so you can't read a value back, even by popping it.
- Constant time and no allocation depend on your values too. A value that owns memory, such as a Text, works, but copying it allocates, and its memory is kept until it's overwritten.
- If a total grows with the number of values in it, the ring's memory grows with the square of the capacity. Joining 20,000 texts of ten bytes takes about 660 MB.

Inside are the two stacks of the classic queue, sharing the ring, and each push, pop or slide does a little of the reversal. The ring is all the memory that a window of plain values allocates. The top of stacks.stet explains how.

## A window by time
A `TimedWindow` keeps "the last second". You give it the times, as 64-bit signed numbers in your own unit, and any time works. It never reads a real clock. Its clock is the greatest time given to a call that wasn't refused, since any reset, and a reading has expired once that's a whole span or more past its time.

```stet
import local/steady { TimedWindow }

fn add(older: Int, newer: Int) -> Int { older + newer }

fn main() {
  // How many readings came in the last 100 ms.
  var recent = TimedWindow<Int>.new(128, 100, 0, add)
  for time in 0..50 { recent.push(time, 1) }

  // The sensor stalls, and 41 readings expire. Each call drops four, so this loop catches up.
  now = 140
  recent.advance(now)
  while recent.is_behind() { recent.advance(now) }
  Console.print("{recent.total()}")  // This prints 9.
}
```

A loop that can't spare the time can make a few of those calls in each cycle, and do without a total until it has caught up.

When you set one up, choose its capacity, span and type by these limits:
- **The capacity has to hold all that can arrive in the longest span** that you'll set. Otherwise the newest readings are refused as `Full`, and the total is of the older ones. With a reading at each time, a capacity of 128 and a span of 1,000, that's 872 refusals in a row. To keep the newest reading instead, `pop` when a push is `Full`, and push it again. The total then covers less than the span.
- **Readings that arrive together expire together,** if they have the same time, and an advance drops only four. So to have a total in every cycle, a cycle needs a batch's size divided by four, rounded up, in advances: 8 for a batch of 32, and 3 for a batch of 9. If several batches can expire in one cycle, add up their sizes. The loop above that catches up makes as many as it takes.
- **The span has to be longer than your readings' delay,** which is how far the clock is past a reading's time when you push it. If they come stamped 150 before the time that you've advanced to, a span of 150 or less makes every push `Late`.
- **A sum has to be sized by the capacity, and not by the span.** A new reading can be combined with expired ones that are still held, so the type has to fit the capacity times your largest reading, of either sign. With a capacity of 32 and readings of up to 240, that's 7,680, so a sum of u8s can panic even if the unexpired readings never pass 250.

| Call | What it does | Calls of your operation |
|-|-|-|
| `TimedWindow<T>.new(capacity, span, empty_total, combine)` | Makes an empty window with no clock. The span is at least 1. It writes the ring now, and a time for each slot. | 0 |
| `advance(time)` | Moves the clock on, unless the time is earlier. If every held reading has expired, it drops them all. Otherwise it drops the oldest four, or all that have expired if that's fewer. | At most 4 |
| `push(time, value)` | Advances, and adds the newest reading, or fails with `Late` or `Full`. | At most 7 |
| `set_span(span)` | Changes the span at once, to any that's at least 1. It's never refused, and leaves the clock and the capacity alone. If every held reading is outside the old span or the new one, it drops them all. Otherwise it drops the oldest four, or all that are outside if that's fewer. | At most 4 |
| `pop()` | Drops the oldest held reading, expired or not, or fails with `Empty`. | At most 1 |
| `reset()` | Drops every held reading, and forgets the clock, the last accepted time and what had expired. It's never refused, and keeps the capacity, the span as last set, your operation and `empty_total`. | 0 |
| `total()` | Returns the held readings combined from oldest to newest, or fails with `Behind` while an expired one is held. | At most 1 |
| `is_behind()` | Says whether an expired reading is held. | 0 |
| `size()`, `capacity()`, `span()` | Say how many readings are held, how many can be, and what the span is now. | 0 |
| `clock()`, `oldest_time()`, `newest_time()` | Return the clock, and the times of the oldest and newest held readings, or none. | 0 |

- A push is `Late` if its time is before the last accepted reading's since any reset, even one that has left, or has already expired by the span as it is now. Any other time is fine, even one before the clock, and equal times combine in the order pushed.
- Otherwise it's `Full` if every slot is taken, and advancing to its time would free none. A refused push doesn't advance.
- What's said above about your operation and values applies here too. An expired reading is still a neighbor until it's dropped, so while the window is behind, your operation can be given a run that's longer than the span.

### Changing the span
You can set the span before there's a clock, and as often as every cycle.

```stet
import local/steady { TimedWindow }

fn add(older: Int, newer: Int) -> Int { older + newer }

fn main() {
  var recent = TimedWindow<Int>.new(1000, 1000, 0, add)
  for time in 1..=1000 { recent.push(time, 1) }

  // Keep just the last 100 ms. That expires 900 readings, so catch up as after a stall.
  recent.set_span(100)
  while recent.is_behind() { recent.advance(1000) }
  Console.print("{recent.total()}")  // This prints 100.

  // Go back to a second. The window grows as new readings come.
  recent.set_span(1000)
  for time in 1001..=1050 { recent.push(time, 1) }
  Console.print("{recent.total()}")  // This prints 150.
}
```

- **A much shorter span leaves the window behind.** Setting the span takes constant time, like every call. So if more than four held readings have expired, but not all, the total is `Behind` until the rest are dropped. Above, that takes 224 advances. A loop at 1 kHz that only pushed would go without a total for about 300 ms.
- A longer span brings nothing back. A reading that has expired stays expired, even if it's still held, and the window is behind until it's dropped.

### Recovering from a bad time
A window can't tell a corrupt time from a long stall, so it believes it. A push or an advance with a time far in the future moves the clock there, and expires every reading. Every push with a true time is then `Late`. The total isn't `Behind`: it stays at the bad reading, or at `empty_total` if the bad time came in an advance. A pop doesn't help, and a longer span can't let in a time before the bad reading's.

Only `reset` moves the clock back. The window then accepts any time, and answers as a new one would. A reset takes constant time and allocates nothing, so it's safe inside your loop. You decide when the clock is wrong. This loop does so after three late readings in a row.

```stet
import local/steady { Late, TimedWindow }

fn add(older: Int, newer: Int) -> Int { older + newer }

fn main() {
  var recent = TimedWindow<Int>.new(16, 10, 0, add), late_in_a_row = 0
  for time in [0, 1, 4_294_967_295, 2, 3, 4, 5, 6] {
    recent.push(time, 1) catch Late(_) {
      late_in_a_row += 1
      if late_in_a_row < 3 { continue }
      recent.reset()
      recent.push(time, 1)
    }

    late_in_a_row = 0
    while recent.is_behind() { recent.advance(time) }

    // This prints 1 and 2, then 1 for the bad time, and 1, 2 and 3 from time 4 on.
    Console.print("{recent.total()}")
  }
}
```

## The demo
demo/ simulates a camera gimbal, which composes its latest thousand rotations after each of five million readings. That takes about a second. It prints some of the results, and how far each is from the camera's true turn. Its quaternions come from extra/space, which the package itself doesn't need.

A second run, of about three seconds, keeps the latest second of five million readings from a gyro that jitters, loses 2% of them, and stalls for 40 ms to 2.5 s. Each reading is the turn since the last one that arrived. It prints how many extra `advances` went on catching up, and compares the total with two true turns:
- `miss` is how far it is from the turn over exactly the latest second, and `worst` is the largest miss since the line before. That's large around a stall, because one reading covers the whole gap, and a window keeps all of a reading or none of it.
- `error` is how far it is from the turn over the time that the second's readings cover. That's only rounding.

    stet build demo/main.stet -o tmp/gimbal && tmp/gimbal

## Speed
bench/main.stet times a slide and a query of rotations, against the classic queue, which reverses all at once.

    stet build bench/main.stet -o tmp/bench && tmp/bench

| Window size | Classic, mean | Classic, slowest | steady, mean | steady, slowest |
|-|-|-|-|-|
| 1,000 | 21 ns | 8 µs | 12 ns | 1 µs or less |
| 1,000,000 | 20 ns | 14,000 µs | 13 ns | 1 µs or less |

Those are from one x86-64 machine, with a clock that counts microseconds. Each step is taken at its best of five runs, to leave out the system's interruptions.

bench/load.stet times control loops of 100 million calls, each of which reads the total after every call. These five use a `Window`, and four more push to a `TimedWindow`.

    stet build bench/load.stet -o tmp/load && tmp/load

| Loop | Window size | A call and a total | The program's peak memory |
|-|-|-|-|
| Sliding rotations | 1,000 | 12 ns | 0.3 MB |
| Sliding rotations | 1,000,000 | 13 ns | 32 MB |
| Sliding a maximum of Ints | 1,000 | 2.3 ns | 0.3 MB |
| Sliding a maximum of Ints | 1,000,000 | 2.3 ns | 8 MB |
| Bursts of pushes and pops of rotations | 1,000 | 9 ns | 0.3 MB |

Most of a rotation's time is your operation, which a slide and a total call four times between them. To move a full window along, `slide` is quicker than a pop and a push. A window of under about 16 values starts a reversal every few calls, and a slide can then take up to about three times as long.

## What's proved
These hold for every capacity and every sequence of calls. For a `Window`:
- The total is the window's values combined from oldest to newest, each once, in some grouping, such as (ab)c or a(bc). So no value that has left is part of it, and nor is `empty_total`, which is just what an empty window returns. This asks nothing of the operation, so it holds for rotations too.
- If the operation is associative, the total is exactly what you'd get by combining the values one at a time.
- The window's values are the ones that a plain list would hold after the same pushes, pops and slides, and `size`, `is_empty` and `is_full` agree with that list. The capacity never changes.
- A push is refused exactly when the window is full, and a pop exactly when it's empty. A refusal changes nothing, and doesn't call the operation.
- A push or a slide calls your operation at most 3 times, a pop or a total at most once, and nothing else calls it.
- No index is ever outside the ring, and no call panics unless your operation does. None of that is left to a check at run time. A push, a pop, a slide or a query always ends, if your operation does.

For a `TimedWindow`, with any times, changes of span and resets:
- Its readings and its clock follow the rules in "A window by time", and `size`, `oldest_time` and `newest_time` describe the readings that it holds. The capacity never changes, and the span is the last one that you gave.
- A reading only leaves by a pop or a reset, or after it has expired. The total is `Behind`, and `is_behind` is true, exactly when a held reading has expired. Otherwise the total is the held readings combined from oldest to newest, each once, or `empty_total` if there are none. So it's never stale.
- Setting the span never loses or reorders a held reading that's within both the old span and the new one, and never revives one that has expired.
- A reset is never refused. After one, a window holds nothing and has no clock, and a push at any time is accepted. Its readings, clock and refusals are then those of a new window with the span as last set, through any further calls. So are its totals, if the operation is associative. No other call moves the clock back.
- A push is refused as late or as full, and a pop as empty, exactly when the rules say. A refusal changes nothing, not even the clock, and doesn't call the operation.
- A push calls your operation at most 7 times, an advance or a change of span at most 4, and a pop or a total at most once, however far the clock jumps or the span shrinks. Nothing else calls it.
- No time overflows, and no call panics unless your operation does. An advance, a push, a pop, a change of span, a reset, a total and the loop that catches up always end, if your operation does.

The claims about one call are in steady.stet and timed.stet, and those about several calls or a particular operation are in proved.stet and proved_timed.stet. totals.stet defines a total, and expiry.stet what an advance drops.

### Where the proofs stop
- A proof is checked for particular types. The total is proved for Ints with any operation. The limits on calls of the operation, and that calls end and don't panic, are proved for one type and one operation. A window can't look inside a value, so it does the same with yours, but that step is an argument and not a proof.
- Nothing checks that your operation is associative. What's proved of the total assumes that the operation returns.
- How far rounding can move a total isn't proved, and nor is how long a call takes.
- The proofs assume that memory doesn't run out. It can in `new`, or later if your values or your operation allocate.
- A capacity or a span below 1 is a compile error if the compiler can see it, and otherwise a panic. That goes for `set_span` too.

If a proof of your own relies on a call's claims, Stet proves them again for your type. For `slide`, that takes some seconds the first time.

### Allocation
The compiler checks that the gimbal's two loops never allocate or free memory, and nor do the loops in test/full_size.stet that push, slide or advance, pop and query each kind of window, and reset a timed one or set its span. It checks the same of the stacks with `max` on Ints, and of `reset` itself. A reset frees nothing, so the memory that dropped values own is kept until they're overwritten. To have it checked for your values and operation, write `claim never allocates` on your own loop.

## What's only tested
- Your operation is only given the totals of neighboring runs that the window holds, and never `empty_total` or a value that has left. That matters if it can overflow or panic. The proofs only cover the calls of it whose answers end up in a total.
- A reset window groups its totals just as a new one does, so that rotations round the same.
- The gimbal's totals, of a thousand rotations in F64, are right to within 10⁻¹² radians. The tests compare its first 2,200 totals with composing the readings in order, and all five million with its true turn. A larger window rounds more. The timed run is held to the same bound, against composing in order at every 300th reading of its first 42 seconds, and against the true turn of its readings for all five million.
- On Linux, a new ring takes no page faults as it fills, even if `empty_total` is zero or `none`. Nor do a timed window's times.
- No call is slow. In a window of two million Ints, every push, pop and slide, with a query after it, takes under 100 µs in at least one of five runs. So does every push and advance of a timed window of that size, through stalls that expire nearly all or all of it, every change of its span between two million and 1, and a reset when it's full, behind or empty. None of those calls has recursion, and the only loop is the one that drops expired readings, of four passes at most. Finer times are only measured, by bench/.

Tests also try what's proved, on other types and in built programs:
- generated calls, and long runs of slides, against a plain list of texts;
- a push, a pop and a slide from every layout that a ring of up to 20 slots can reach, and long runs on larger rings, where every call of the operation is counted;
- every total of a window of three million values, as it fills, slides and drains;
- a timed window against a plain list, with generated calls, a sensor that jitters and stalls, and a span that keeps changing, at both ends of the range of times, and with resets after wrong times;
- every total of a timed window of two million, whose span is set in each of six million cycles, and of one that fills again after a reset;
- from a project that imports the package, the calls that its operation really gets, and that it can say `must not panic`.
