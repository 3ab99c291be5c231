# Notes

## Open questions
None.

## Rules that must always hold
1. The total is what I'd get by combining the window's values from oldest to newest: exactly for an exact operation, and to within rounding for rotations.
2. My operation has to be associative, and to work on any run of neighbors that the window holds. It needn't commute, or have an inverse or an identity.
3. Every call after setup takes constant time, and calls my operation at most a few times, however large the window is, however far its clock jumps and however its span changes.
4. A refusal changes nothing, not even the clock. A pop is refused only when the window is empty, and an advance or a reset never is. A window that counts refuses a push only when it's full, and a timed one only as late or full.
5. Nothing is allocated after setup, unless my values or my operation do it, and no call waits for a page of the ring or of its times.
6. A value that has left the window has no effect on the total, so errors don't build up however long my loop runs.
7. A timed total covers exactly the readings accepted since any reset that haven't expired or been popped, from oldest to newest. I'm never given a stale one: while an expired reading is held, the answer is "behind".
8. Setting the span never loses or reorders a held reading that's within both the old span and the new one.
9. A window whose span I never set, or that I never reset, pays nothing for that call, in its answers or its speed.
10. After a reset, a window answers every sequence of calls as a new one would, with the same capacity, operation and empty total, and the span as last set. Nothing else moves the clock back.
11. A reset allocates nothing and never calls my operation, whatever the window holds.

## Other rules
- A window's capacity is at least 1, and so is a timed window's span.
- Times and spans are 64-bit signed whole numbers, and any time works without overflow. The package never reads a real clock.
- A timed window's clock is the greatest time given to a call that wasn't refused, and at first or after a reset there's none. The window never guesses that a time is wrong. A reading has expired once the clock is a whole span or more past its time, and an accepted one then stays expired, even if the span grows.
- An advance drops all the held readings if they've all expired. Otherwise it drops the oldest four, or all that have expired if that's fewer.
- Setting the span is never refused, even before there's a clock, and leaves the clock and the capacity alone. The new span counts at once. Of the held readings outside the old span or the new one, it drops all if no other is held, and otherwise the oldest four at most. So a much shorter span can leave the window behind.
- A timed push advances, and then adds its reading. It's late if its time is before the last accepted reading's since any reset, even one that has left, or has already expired by the span as it is now. Otherwise it's refused as full if every slot is taken and advancing would free none.
- A timed pop drops the oldest held reading, expired or not, and no other.
