# Notes

## Open questions
None.

## Rules that always hold
A `try` that gets `go` is a grant like any other.

1. The costs granted in any sliding window never add up to more than that window's limit,
   counting each grant as it was reported, or else in full.
2. A call is charged each of its costs, or none.
3. Cheap calls can't starve an expensive one, whichever limit it's expensive in: nobody who goes
   first delays the oldest waiting call, or an older call that waits only for its own limits.
4. A call that could never fit is refused at once.
5. No grant is made on a limit during a pause that was ordered for it.
6. A slowdown wears off gradually, and leaves no gap behind once it's over.
7. A restart, a kill or a power cut never makes the daemon forget a grant, a pause, an open receipt
   or a report that a script was told about.
8. No more calls are ever left waiting than the queue has places. A full queue lets by just the calls
   that would have gone at once in a longer one, and never turns away an estimate.
9. A limit that has room for a call and all the older waiting calls together doesn't hold that call
   back, unless it's paused or slowed.
10. A limit can spare a `try` its cost just when that fits now, and every waiting call, however far
    back, still has room at its planned turn, outside any gap that the `try` leaves. No `try` takes
    more, even if the room then stands idle. A call that will pass older ones by rule 9 needs their
    room as well.
11. A `try` never waits for room, and one that gets `busy` changes nothing. No number of tries keeps a
    refusal from getting in, or any `try` from a prompt reply.
12. A report gives back only its own grant's unspent cost, and at most once. It never frees another
    call's use, whatever restarts come between, and shortens no pause or gap.
13. No receipt is given twice for one state folder, and at most 10,000 are open.

## Other rules
README.md gives the everyday ones.

### Requests
- A cost or an amount is from 1 to 10^15, or from 0 in `spent`. A window or a pause is at most ten
  years, a name has at most 64 characters, and a request at most 16,384 bytes.
- A limit that any request names twice counts once if its costs agree. Otherwise the request is
  `invalid`.
- A waiting call, a grant that's being saved and an estimate that's being worked out each keep a
  connection. If none is left, any request is told `unavailable the daemon has too many connections`.
  A caller that has connected but sent nothing yet may then be dropped.

### Turns and estimates
- Room is kept at its planned time for a call that's giving way to an older one. If the older call is
  then put off, or a backlog is withdrawn, its turn could come sooner, and cheap calls may have used
  that room. A `try` can also change which waiting calls give way to which.
- Room that a waiting call needs isn't spare for a `try` just because a grant that's still being saved
  might leave the window first.
- Turns are planned as if every reservation will be spent in full. So after a report, a call may
  still wait for one that went ahead of it, though no longer than was planned.
- Calls that reach a full queue together are each judged with the grants before them counted. One
  that goes at once takes no place, and a waiter whose turn has come gives its place to a newcomer.
- Use may stay in a window for up to a thousandth of the window's length too long.
- An estimate supposes that the queue has a place for the call, and that nobody arrives, leaves or is
  refused. Even then it may be off where calls for overlapping sets of limits give way to each other.
  A caller that's still waiting a second after it runs out gets a new one.

### Refusals
- A limit that a refusal only pauses, as its window isn't the shortest, has no gaps afterwards unless
  it was still recovering. It then carries on from the pace that it had.
- Refusals that arrive during a pause can lengthen it, and bring the pace down to 50%, but don't
  halve it again. The pace never falls below 1%.

### Receipts
- A report that names a limit that isn't served is `invalid`, whether or not its receipt is open.
- The oldest receipt is the one that was sent first. A `reserve` that fails closes none.
- A receipt goes by the windows as they're served now, and by the last length of one that's left
  out. If a lengthened window takes back use that had left it, that may stay charged in full.
- A report that gets `unavailable` has either changed nothing, or is in force and still being saved.
  In the second case it gets `stale` when it's sent again. No `stale` is sent until the reports
  before it are saved, and if they can't be, the reply is `unavailable`.

### Restarts and faults
- A grant that may have been sent is charged, and only `spent` ever refunds it. After a crash, one
  whose time wasn't saved counts from the next start.
- Waiting calls don't outlast the daemon. They fail, and have to ask again. But during a shutdown, a
  call that fits may get `go` as the older one that held it back is sent away, or as it goes past
  a full queue.
- While the disk fails, a call whose turn comes is turned away and isn't charged. A refusal or
  a `resume` still takes effect, though its sender is told that it wasn't saved. The daemon tries to
  save all that every five seconds. If it stops first, the next run may charge the call, and forget
  the others.
- Use, pauses and paces are remembered by a limit's name, even if the limit is lowered or left out for
  a while. If a window is lengthened, use that had already left it may be gone, and so may any that's
  older than its newest 10^16 of cost. While a window has that much, a report frees nothing in it.
- A run's `--recovery` applies to earlier runs' refusals too, and a gap that they left ends by the
  time that its pace next doubles.
- The date bridges a reboot. If it jumps forward then, old use expires early. If it goes back, the
  downtime counts as nothing. Within one boot the date is ignored, unless /proc is hidden, when every
  restart counts as a reboot. A change of date while the daemon runs does no harm once it's saved,
  which is within ten seconds if the disk works, or at a shutdown.
