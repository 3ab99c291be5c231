# Notes

## Open questions
- Should a pop return the value that leaves? SPEC.md calls this a queue, but asks for a single ring, and the front stack overwrites each value with a partial total. So a pop returns nothing. Returning the value would take twice the memory.
- Is it all right that a sum can panic though the window's total fits? With i8s and `+`, pushing -100, 100 and 100 overflows on the last two, where adding from oldest to newest gives 100. Constant time needs the values regrouped, so the README tells the caller to use a wider type or `+%`. The alternative is a separate window for sums, which subtracts what leaves.
- Do values that own memory have to be supported? They give right totals, but copying them allocates, and takes time: joining 20,000 texts of ten bytes takes about 660 MB. The alternative is to accept only plain values, which would refuse them at compile time.

## Rules that must always hold
1. The total is what I'd get by combining the window's values from oldest to newest: exactly for an exact operation, and to within rounding for rotations.
2. My operation only has to be associative. It needn't commute, or have an inverse or an identity.
3. No push, pop or query calls my operation more than a few times, however large the window is.
4. Pushing to a full window or popping an empty one is refused, and changes nothing. No other push or pop is refused.
5. Nothing is allocated after setup, unless my values or my operation do it, and no call waits for a page of the ring.
6. A value that has left the window has no effect on the total, so errors don't build up however long my loop runs.

## Other rules
- A window's capacity is at least 1.
