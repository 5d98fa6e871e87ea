# Notes

## Open questions
None.

## Rules that always hold
1. The costs granted in any sliding window never add up to more than that window's limit,
   counting each grant as it was reported, or else in full.
2. A call is charged each of its costs, or none.
3. Cheap calls can't starve an expensive one, whichever limit it's expensive in: nobody who goes
   first delays the oldest waiting call, or an older call that waits only for its own limits.
4. A call that could never fit is refused at once.
5. No grant is made on a limit during a pause that was ordered for it.
6. A restart, a kill or a power cut never makes the daemon forget a grant, a pause, an open receipt
   or a report that a script was told about.
7. A full queue never turns away a call that could go at once, or an estimate.
8. No call goes past a full queue that would have had to wait in a longer one.
9. No more calls are ever left waiting than the queue has places.
10. A report gives back only its own grant's unspent cost, and at most once. It never frees another
    call's use, whatever restarts come between, and shortens no pause or gap.
11. No receipt is given twice for one state folder, and at most 10,000 are open.
12. A `try` never waits for room, and one that gets `busy` changes nothing.
13. A `try` that gets `go` is a grant like any other, so all these rules hold for it.
14. A `try` never takes room that a waiting call will need at its turn, even if that room then
    stands idle.
15. A slowdown wears off gradually, and leaves no gap behind once it's over.
16. A limit that has room for a call and all the older waiting calls together doesn't hold that call
    back, unless it's paused or slowed.
17. No number of tries keeps a refusal from getting in, or any `try` from a prompt reply.

## Other rules
- A limit can spare a `try` its cost if that fits now, and every waiting call would still have room
  at its planned turn, outside any gap that the `try` leaves. That goes for calls far back in the
  queue too, and a call that will pass older ones by rule 16 needs their room as well. Room that a
  waiting call needs isn't spare just because a grant that's still being saved might leave the window
  first. A `try` can still change which waiting calls give way to which.
- Apart from a `try`, calls that name the very same limits go in the order that they arrived,
  whatever their costs.
- A call that waits for a limit holds back later calls on that limit, even cheap ones that would
  fit. But a later call may go first if each limit that they share either has room for all (rule 16),
  or will be clear of its cost before the earlier one could go. So may a `try` that they can spare.
- A limit counts as slowed until its pace has finished loosening.
- Cheap calls may delay a call that's giving way to an older one, but never starve it. Room is kept
  for it at its planned time. If the older call is then put off, or a backlog is withdrawn, its turn
  could come sooner, and cheap calls may have used that room.
- Turns are planned as if every reservation will be spent in full. So after a report, a call may
  still wait for one that went ahead of it, though no longer than was planned.
- A refusal pauses every limit that it names, and halves only the pace of the shortest window. The
  others aren't spaced out afterwards, unless they were still recovering. They then carry on from
  the pace that they had.
- A refusal doesn't take back a grant that's already being saved. On a slow disk, that `go` can come
  seconds after the refusal was sent.
- The date bridges a reboot. If it jumps forward then, old use expires early. If it goes back, the
  downtime counts as nothing. Within one boot the date is ignored, unless /proc is hidden, when every
  restart counts as a reboot. A change of date while the daemon runs does no harm once it's saved,
  which is within ten seconds if the disk works, or at a shutdown.
- A grant's time in its windows starts once it has been sent, so a slow disk delays the calls that
  go after it, even older ones.
- Use may stay in a window for up to a thousandth of the window's length too long.
- An estimate supposes that the queue has a place for the call, and that nobody arrives, leaves or is
  refused. A caller that's still waiting a second after it runs out gets a new one.
- An estimate may be off where calls for overlapping sets of limits give way to each other, even if
  nothing else happens.
- A grant that may have been sent is charged, and only `spent` ever refunds it. After a crash, one
  whose time wasn't saved counts from the next start.
- Refusals that arrive during a pause can lengthen it, and bring the pace down to 50%, but don't
  halve it again. The pace never falls below 1%.
- While the disk fails, a call whose turn comes is turned away and isn't charged. A refusal or
  a `resume` still takes effect, though its sender is told that it wasn't saved. The daemon tries to
  save all that every five seconds. If it stops first, the next run may charge the call, and forget
  the others.
- The daemon doesn't start on a log with an entry that it can't read, and exits with 4.
- Waiting calls don't outlast the daemon. They fail, and have to ask again. But during a shutdown, a
  call that fits may get `go` as the older one that held it back is sent away, or as it goes past
  a full queue. It's charged as usual.
- Use is remembered by a limit's name, even if the limit is lowered or left out for a while. If a
  window is lengthened, use that had already left it may be gone, and so may any that's older than
  its newest 10^16 of cost. While a window has that much, a report frees nothing in it.
- Pauses and paces are remembered in the same way. A run's `--recovery` applies to earlier runs'
  refusals too, and a gap that they left ends by the time that its pace next doubles.
- A limit that a request names twice counts once if its costs agree. Otherwise the request is
  `invalid`. That goes for `spent` too.
- A report that names a limit that isn't served is `invalid`, whether or not its receipt is open.
- The oldest receipt is the one that was sent first. A `reserve` that fails closes none.
- A receipt goes by the windows as they're served now, and by the last length of one that's left
  out. If a lengthened window takes back use that had left it, that may stay charged in full.
- A report that gets `unavailable` has either changed nothing, or is in force and still being saved.
  In the second case it gets `stale` when it's sent again. No `stale` is sent until the reports
  before it are saved, and if they can't be, the reply is `unavailable`.
- At most 2,000 calls wait at once. Where descriptors or memory are short, it's seven eighths of the
  connections that they allow, so that refusals can still be reported. A grant that's being saved
  and an estimate that's being worked out each keep a connection too. If none is left, any request is
  told `unavailable the daemon has too many connections`. A caller that has connected but sent
  nothing yet may then be dropped.
- Calls that reach a full queue together are each judged with the grants before them counted. One
  that goes at once takes no place, and a waiter whose turn has come gives its place to a newcomer.
- A cost or an amount is from 1 to 10^15, or from 0 in `spent`. A window or a pause is at most ten
  years, a name has at most 64 characters, and a request at most 16,384 bytes.
