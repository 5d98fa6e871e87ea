# Notes

## Open questions
- **How much is "slow down"?** The spec doesn't say. A refusal pauses every limit that it names,
  and halves the pace of the one with the shortest window. Halving a daily limit's average pace
  would all but stop the scripts.
- **May a later call ever go first?** Yes, if its cost will have left the window before the earlier
  call could go anyway. Otherwise one call that waits for tomorrow's quota would stop every script
  that shares its per-second limit.

## Rules that always hold
1. The costs granted in any sliding window never add up to more than that window's limit.
2. A call is charged to all of its limits, or to none.
3. Cheap calls can't starve an expensive one: nobody who goes first delays the oldest waiting call.
4. A call that could never fit is refused at once.
5. Nobody is let through a limit during a pause that was ordered for it.
6. A restart, a kill or a power cut never makes the daemon forget a grant or a pause that a script
   was told about.
