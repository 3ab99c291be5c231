# steady
Keeps the combined value of a sliding window, for a control loop that can't afford an occasional slow step. You supply an associative operation, which needn't commute or have an inverse or an identity. Every push, pop and query then takes constant time, even in the worst case.

Add the package to your project with `stet add DIR local/steady`, where DIR is this folder.

```stet
import local/steady { Window }

fn larger(older: Int, newer: Int) -> Int { max(older, newer) }

fn main() {
  // The highest of the last three readings. This prints 5, 5, 5, 4 and 3.
  var highest = Window<Int>.new(3, 0, larger)
  for reading in [5, 4, 1, 3, 2] {
    highest.slide(reading)
    Console.print("{highest.total()}")
  }
}
```

| Call | What it does | Calls of your operation |
|-|-|-|
| `Window<T>.new(capacity, empty_total, combine)` | Makes an empty window, with a ring of `capacity` slots. It writes them all now, so that no later call waits for a fresh page of the ring. | 0 |
| `push(value)` | Adds the newest value, or fails with `Full`. | At most 3 |
| `pop()` | Drops the oldest value, or fails with `Empty`. | At most 1 |
| `slide(value)` | Pushes, after a pop if the window is full. | At most 3 |
| `total()` | Returns the values combined from oldest to newest. | At most 1 |
| `size()`, `capacity()`, `is_empty()`, `is_full()` | Say how full the window is. | 0 |

- `combine(older, newer)` is a named function, which may have some arguments filled in, as in `multiply(_, _, modulus)`. It's given the totals of neighboring runs in the window, so it mustn't overflow on any such run. With i8s, a sum of -100, 100 and 100 panics on the last two, though the whole fits. A wider type avoids that, and so does `+%`.
- `empty_total` is the total of an empty window. It's never combined with your values.
- The ring holds partial totals in place of the values, so you can't read a value back, even by popping it.
- Constant time and no allocation depend on your values too. A value that owns memory, such as a Text, works, but copying it allocates, and its memory is kept until it's overwritten.
- If a total grows with the number of values in it, the ring's memory grows with the square of the capacity. Joining 20,000 texts of ten bytes takes about 660 MB.

Inside are the two stacks of the classic queue, sharing the ring, and each push, pop or slide does a little of the reversal. The ring is all the memory that a window of plain values allocates. The top of stacks.stet explains how.

## The demo
demo/ simulates a camera gimbal, which composes its latest thousand rotations after each of five million readings. That takes about a second. It prints some of the results, and how far each is from the camera's true turn. Its quaternions come from extra/space, which the package itself doesn't need.

    stet build demo/main.stet -o tmp/gimbal && tmp/gimbal

## Speed
bench/main.stet times a slide and a query of rotations, against the classic queue, which reverses all at once.

    stet build bench/main.stet -o tmp/bench && tmp/bench

| Window size | Classic, mean | Classic, slowest | steady, mean | steady, slowest |
|-|-|-|-|-|
| 1,000 | 21 ns | 8 µs | 12 ns | 1 µs or less |
| 1,000,000 | 20 ns | 14,000 µs | 13 ns | 1 µs or less |

Those are from one x86-64 machine, with a clock that counts microseconds. Each step is taken at its best of five runs, to leave out the system's interruptions.

bench/load.stet times five control loops of 100 million calls, each of which reads the total after every call.

    stet build bench/load.stet -o tmp/load && tmp/load

| Loop | Window size | A call and a total | The program's peak memory |
|-|-|-|-|
| Sliding rotations | 1,000 | 12 ns | 0.3 MB |
| Sliding rotations | 1,000,000 | 13 ns | 32 MB |
| Sliding a maximum of Ints | 1,000 | 2.3 ns | 0.3 MB |
| Sliding a maximum of Ints | 1,000,000 | 2.3 ns | 8 MB |
| Bursts of pushes and pops of rotations | 1,000 | 9 ns | 0.3 MB |

Most of a rotation's time is your operation, which a slide and a total call four times between them. To move a full window along, `slide` is quicker than a pop and a push. A window of under about 16 values starts a reversal every few calls, and a slide can then take up to about three times as long.

## What's proved
These hold for every capacity and every sequence of calls.
- The total is the window's values combined from oldest to newest, each once, with the parentheses placed somewhere. So no value that has left is part of it, and nor is `empty_total`, which is just what an empty window returns. This asks nothing of the operation, so it holds for rotations too.
- If the operation is associative, the total is exactly what you'd get by combining the values one at a time.
- The window's values are the ones that a plain list would hold after the same pushes, pops and slides, and `size`, `is_empty` and `is_full` agree with that list. The capacity never changes.
- A push is refused exactly when the window is full, and a pop exactly when it's empty. A refusal changes nothing, and doesn't call the operation.
- The limits in the table hold. The proof counts the calls of the operation itself, from wherever they're made.
- No index is ever outside the ring, and no call panics unless your operation does. None of that is left to a check at run time. A push, a pop, a slide or a query always ends, if your operation does.

The claims about one call are in steady.stet, and those about several calls or a particular operation are in proved.stet. totals.stet defines a total.

### Where the proofs stop
- A proof is checked for particular types. The total is proved for Ints with any operation, and each call's effect on the contents also for the rotations and the other types that this project uses it with. The limits on calls, and that calls end and don't panic, are proved for one type and one operation. A window can't look inside a value, so it does the same with yours, but that step is an argument and not a proof.
- Nothing checks that your operation is associative. What's proved of the total assumes that the operation returns.
- How far rounding can move a total isn't proved, and nor is anything about time.
- `new` can run out of memory. If your code doesn't show that the capacity is at least 1, that's checked at run time.

If a proof of your own relies on a call's claims, Stet proves them again for your type. For `slide`, that takes some seconds the first time.

### Allocation
The compiler checks that the gimbal's loop never allocates or frees memory, and nor does a loop in test/full_size.stet that pushes, slides, pops and queries a window. It checks the same of the stacks with `max` on Ints. To have it checked for your values and operation, write `claim never allocates` on your own loop.

## What's only tested
- The gimbal's totals, of a thousand rotations in F64, are right to within 10⁻¹² radians. The tests compare its first 2,200 totals with composing the readings in order, and all five million with its true turn. A larger window rounds more.
- On Linux, a new ring takes no page faults as it fills, even if `empty_total` is zero or `none`.
- No call is slow. In a window of two million Ints, every push, pop and slide, with a query after it, takes under 100 µs in at least one of five runs. None of those calls has a loop or recursion. Finer times are only measured, by bench/.

Tests also try what's proved, on other types and in built programs:
- generated calls, and long runs of slides, against a plain list of texts;
- a push, a pop and a slide from every layout that a ring of up to 20 slots can reach, and long runs on larger rings, where every call of the operation is counted, and has to join neighbors that are still in the window;
- every total of a window of three million values, as it fills, slides and drains;
- from a project that imports the package, the calls that its operation really gets, and that it can say `must not panic`.
