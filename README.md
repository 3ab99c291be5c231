# steady
Keeps the combined value of a sliding window, for a control loop that can't afford an occasional slow step. You supply an associative operation, which needn't commute or have an inverse or an identity. Every push, pop and query then takes constant time, even in the worst case.

Add the package to your project with `stet add DIR local/steady`, where DIR is this folder.

```stet
import local/steady { Window }

fn larger(older: Int, newer: Int) -> Int { max(older, newer) }

fn main() {
  // The highest of the last three readings. This prints 5, 5, 5, 4 and 3.
  var highest = Window<Int>.new(3, 0, larger)
  for reading in [5, 4, 1, 3, 2] {
    highest.slide(reading)
    Console.print("{highest.total()}")
  }
}
```

| Call | What it does | Calls of your operation |
|-|-|-|
| `Window<T>.new(capacity, empty_total, combine)` | Makes an empty window, with a ring of `capacity` slots. It writes them all now, so that no later call waits for a fresh page. | 0 |
| `push(value)` | Adds the newest value, or fails with `Full`. | At most 3 |
| `pop()` | Drops the oldest value, or fails with `Empty`. | At most 1 |
| `slide(value)` | Pushes, after a pop if the window is full. | At most 3 |
| `total()` | Returns the values combined from oldest to newest. | At most 1 |
| `size()`, `capacity()`, `is_empty()`, `is_full()` | Say how full the window is. | 0 |

- `combine(older, newer)` is a named function, which may have some arguments filled in, as in `multiply(_, _, modulus)`. It's given the totals of neighboring runs in the window, so it mustn't overflow on any such run.
- `empty_total` is the total of an empty window. It's never combined with your values.
- The ring holds partial totals in place of the values, so you can't read a value back, even by popping it.
- Constant time and no allocation depend on your values too. A value that owns memory, such as a Text, works, but copying it allocates, and its memory is kept until it's overwritten.

Inside are the two stacks of the classic queue, sharing the ring, and each push, pop or slide does a little of the reversal. The ring is all the memory that a window of plain values allocates. The top of stacks.stet explains how.

## The demo
demo/ simulates a camera gimbal, which composes its latest thousand rotations after each of five million readings. That takes about a second. It prints some of the results, and how far each is from the camera's true turn. Its quaternions come from extra/space, which the package itself doesn't need.

    stet build demo/main.stet -o tmp/gimbal && tmp/gimbal

## Speed
bench/main.stet times a slide and a query of rotations, against the classic queue, which reverses all at once.

    stet build bench/main.stet -o tmp/bench && tmp/bench

| Window size | Classic, mean | Classic, slowest | steady, mean | steady, slowest |
|-|-|-|-|-|
| 1,000 | 21 ns | 8 µs | 12 ns | 1 µs or less |
| 1,000,000 | 20 ns | 14,000 µs | 13 ns | 1 µs or less |

Those are from one x86-64 machine, with a clock that counts microseconds. Each step is taken at its best of five runs, to leave out the system's interruptions.

bench/load.stet times five control loops of 100 million calls, each of which reads the total after every call.

    stet build bench/load.stet -o tmp/load && tmp/load

| Loop | Window size | A call and a total | The program's peak memory |
|-|-|-|-|
| Sliding rotations | 1,000 | 12 ns | 0.3 MB |
| Sliding rotations | 1,000,000 | 13 ns | 32 MB |
| Sliding a maximum of Ints | 1,000 | 2.3 ns | 0.3 MB |
| Sliding a maximum of Ints | 1,000,000 | 2.3 ns | 8 MB |
| Bursts of pushes and pops of rotations | 1,000 | 9 ns | 0.3 MB |

Most of a rotation's time is your operation, which a slide and a total call four times between them. To move a full window along, `slide` is quicker than a pop and a push. A window of under about 16 values starts a reversal every few calls, and a slide can then take up to about three times as long.

## What's proved
These hold for every capacity. The proofs are checked for windows of Ints.
- A push is refused exactly when the window is full, and a pop exactly when it's empty. A refusal changes nothing.
- Otherwise a push adds one to the size and a pop takes one away. A slide adds one unless the window is full. The capacity never changes.
- The limits in the table hold for `push`, `pop`, `slide` and `total`. The proof counts the calls of the one helper that applies your operation. That no call goes around the helper is only tested.
- No index is ever outside the ring.

The compiler also checks that the gimbal's loop never allocates or frees memory, and nor does a push, a pop, a slide or a query of the stacks with `max` on Ints.

## What's only tested
That the total equals the values combined from oldest to newest is tested, and isn't proved. The tests cover:
- generated calls, and long runs of slides, against a plain list of texts;
- a push, a pop and a slide from every layout that a ring of up to 20 slots can reach, and long runs on larger rings, where every call of the operation is counted, and has to join neighbors that are still in the window;
- every total of a window of three million values, as it fills, slides and drains;
- the gimbal's first 2,200 totals against composing the readings in order, and all five million against its true turn, to within 10⁻¹² radians.

Time itself is only measured, by bench/. Pushes, pops, slides and queries have no loops or recursion. On Linux, a script tests that a new window of zeros takes no page faults as it fills.
