# Notes

## Rules that must always hold
1. The total is what I'd get by combining the window's values from oldest to newest: exactly for an exact operation, and to within rounding for rotations. A value that has left has no effect on it, so errors don't build up however long my loop runs.
2. My operation has to be associative, and to work on any run of neighbors that the window holds. It needn't commute, or have an inverse or an identity.
3. Every call after setup takes constant time, and calls my operation at most a few times, however large the window is, however far its clock jumps and however its span changes.
4. A refusal changes nothing, not even the clock. A pop is refused only when the window is empty, and an advance or a reset never is. A window that counts refuses a push only when it's full, and a timed one only as late or full.
5. Nothing is allocated after setup, unless my values or my operation do it, and a reset allocates nothing even then. No call waits for a page of the ring or of its times.
6. A timed total covers exactly the readings accepted since any reset that haven't expired or been popped, from oldest to newest, so setting the span never loses or reorders a held reading that's within both the old span and the new one. I'm never given a stale total: while an expired reading is held, the answer is "behind".
7. A reset never calls my operation, whatever the window holds. After one, a window answers every sequence of calls as a new one would, with the same capacity, operation and empty total, and the span as last set. Nothing else moves the clock back.
