# Reviews
The owner has settled all eight questions below. A bad time is now undone by `reset`. The other answers stay, and the README gives their limits.

## 2027-01-06, after `set_span` (015a17e)
I found no bug.

### What I tried
The callers were separate projects that import the package.
- 100 million random calls of timed windows of 1 to 130 slots, against a plain list of my own. They mixed pushes, pops, advances and changes of span, with many ties, stalls, earlier times, spans from 1 to the largest Int, and both ends of the range of times. Every total, query and refusal agreed, and the operation was only given neighbors.
- 50,000 runs of pushes, pops and slides on windows that count, with known totals.
- 50 million readings, all but one at the same time. Setting the span to 1 took about 1 µs, and catching up gave the right total in 0.2 s.
- Infinities that then leave the window, and a copy of a window, which keeps its own span.
- Seven timed loops that never set the span, built before and after the ticket. Each gave the same checksum, and none was slower.
- The README's three examples, which print what it says and can be released, and the demo.
- Five slips planted in a copy. The proofs refused four. The fifth gave the operation an unused slot's value and threw the answer away. Only the tests caught that, so it belongs under the README's "only tested".

### For the owner to decide
The README or NOTES.md names each of these, but each could hurt a user. Worst first:
1. **Should a shorter span leave the loop without a total?** With capacity 8 and span 10, push a to f at times 0 to 5, and set the span to 1. The ticket asks for "f", with no push or advance. The total is `Behind` until an advance. The ticket's own switch, from 1,000 to 100 with a reading at each time, has no total for 224 advances or 299 pushes. The ticket conflicts here with the rule that every call takes constant time (NOTES.md, question 1).
2. **Should going straight back to the longer span give a total?** Push a 1 at each time from 1 to 1,000 with span 1,000, and set the span to 100 and then to 1,000. The window holds 992 readings, all within the span, but is `Behind` for 223 pushes. Setting the span to 1,000 again, however often, drops no more (NOTES.md, question 2).
3. **Should expired readings be able to overflow a sum?** With a plain sum of u8s, capacity 32 and span 100, push 10 at each time from 0 to 19. Set the span to 2, push 240 at 20, and catch up. The unexpired readings never add up to more than 250, but the sum panics, since 240 is combined with expired ones. So a sum has to be sized by the capacity, and not by the span.
4. **Should a span of 0 stop a running loop?** `set_span` panics on a computed 0, and a literal 0 doesn't compile. The ticket rules that span out, but one that's worked out in each cycle could round down to it.

Two gaps that the owner has already accepted are still as the README says: the i8 sum of -100, 100 and 100 panics, and 20,000 joined texts take about 660 MB.

## 2027-01-06, a second look (7cbb50d)
I found no bug.

### What I tried
The review above tried the rules, so I tried other values, callers and builds, from projects that import the package.
- Both kinds of window against a plain list, for 1.4 million calls with twelve operations. The values were empty records, Bools, optionals, padded records, lists, sets, texts, frozen values, variants that own memory, matrices and permutations. Windows that count were saved and restored along the way, and times crossed 2⁵³. Every total agreed, in an optimized build, a development build and JavaScript.
- Large random rotations, mixed with half turns and gimbal lock, against 60-digit arithmetic in Python. In 541 totals from each kind of window of a thousand, no part of a quaternion was off by as much as 5 × 10⁻¹⁵.
- Three laps of a window of 2³² + 3 bytes, with every total right. Capacities of 0, -1 and 2⁵⁶ panic in setup, as the README says.
- Video frames as arrays, from 4 KB to 6 MB each. At 25 MB the compiler refuses the caller's stack frame, and says to use a List.
- Page faults in copies of a window, and in lists of windows, with zeros or `none` as the empty total. None of those took one in its first lap.
- 20 million texts through each kind of window, with refusals and stalls. Memory stayed level.
- A map of windows with different operations and stored arguments, a window of windows, and four tasks that share one.
- Releasing the package, and a caller with two timed windows that says `must not panic` and `never allocates`. Both pass. The benchmarks also run, and a call takes about as long in a window of a million as in one of a thousand.

### For the owner to decide
Each of these follows the rules in NOTES.md, but could hurt a user. Worst first:
1. **Should one bad time stop a window for good?** With a sum, capacity 8 and span 10, push 1 at 0, 1 at 1, and 7 at 4,294,967,295, as a corrupt stamp might read. The next million pushes, at 2 and on, are all `Late`. The total stays 7 through advances to those times, and is never `Behind`. Neither a pop nor the largest span lets a reading in again, so the loop has to allocate a new window.
2. **Should a span that outgrows the capacity turn away the newest readings?** With capacity 128 and span 100, push a 1 at each time from 1 to 1,000, set the span to 1,000, and keep pushing. In every thousand pushes, 872 in a row are `Full`. At time 1,900 there's still a total, but of the readings from 901 to 1,028. The README doesn't say to size the capacity for the longest span.
3. **Should a span shorter than the sensor's delay empty the window?** With capacity 2,000 and span 1,000, advance to each time, and push a reading that's stamped 150 earlier. Once the span is set to 100, every push is `Late`, and the total is `empty_total`.
4. **Should a healthy sensor that sends batches leave the loop without a total?** With span 1,005 and room to spare, advance once to each time, and push 32 readings at every tenth. Once readings start to expire, the window is `Behind` in half of all cycles, with no stall or change of span. The README's loop that catches up is the remedy, but it's only shown for those two cases.
