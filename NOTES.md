# Notes

## Open questions
- Should a pop return the value that leaves? SPEC.md calls this a queue, but asks for a single ring, and the front stack overwrites each value with a partial total. So a pop returns nothing. Returning the value would take twice the memory.

## Rules that must always hold
1. The total is what I'd get by combining the window's values from oldest to newest: exactly for an exact operation, and to within rounding for rotations.
2. My operation only has to be associative. It needn't commute, or have an inverse or an identity.
3. No push, pop or query calls my operation more than a few times, however large the window is.
4. Pushing to a full window or popping an empty one is refused, and changes nothing. No other push or pop is refused.
5. Nothing is allocated after setup.
6. A value that has left the window has no effect on the total, so errors don't build up however long my loop runs.

## Other rules
- A window's capacity is at least 1.
