# Reviews

## 2027-01-07, of 67c822f
Two bugs. Neither lets a limit be exceeded or loses data, and neither shows in everyday use.

### Bugs
**1. Beside a long queue for many sets of limits, tries hold up every other request for seconds or
minutes, and a refusal times out.**
- Input: serve `sec=1/10s`, `day=2000/1d`, `free=10/1s`, and `p0` to `p10` at `10/1s`. Send
  `acquire 1 day` and `refused 600000 sec`. Queue 2,000 calls of `acquire 1 sec day`, each with a
  different subset of the `p` limits. Send 400 of `try 1 day` together, and then run
  `pacer refused --retry-after 1h free` and `pacer status`.
- Right: `busy`, `ok` and the status, promptly. A `try` is for calls that can't wait, and README.md
  and NOTES.md have refusals getting in while the queue is full.
- Seen: the tries took 127 s. Both commands exited with 3 after 60 s, with "no answer from the
  daemon". The pause took effect only afterwards. Behind 100 tries, a refusal took 23 s.

README.md admits that others wait for a `try`, but says that one takes about 0.3 s "at worst". It can
take much longer. (I left that sentence for whoever fixes this.)
- With 13 limits, it took 0.8 s beside 101 sets, and 2.4 s beside 1,000. Serve `sec=100/1s`,
  `calls=900/30s`, and `tokens` and `p0` to `p9` at `1000/2m`. Send `try 1 tokens p0 … p9` 900 times,
  120 ms apart. Queue 100 or 999 of `acquire 1000 tokens`, each with a different subset of the `p`
  limits. Send `acquire 1 calls` and `refused 15000 sec`, queue 1,000 of `acquire 1 sec calls`, and
  run `pacer try calls`.
- In the first queue above, with waiters that each name 25 of 50 limits in place of the `p`s, it took
  0.7 s, and with 120 of 240, 3.5 s. With 450 of 500, the daemon dropped the connection after 11 s,
  and `pacer try` exited with 3 and not 5.
- With 590 of 600, `sec=1/50s`, `day=1900/1d` and nothing used, it exited with 3 after 20 s, and was
  still charged.

**2. A shorter `--recovery` doesn't reach the gap that an earlier run left.**
- Input: `pacer serve --state state --limit day=5000/1d --recovery 1d`, `pacer refused day` and
  `pacer acquire --cost 1000 day`. Restart without `--recovery`, so that it's 2m, and wait 65 s. Run
  `pacer status`, `pacer estimate day` and `pacer try day`.
- Right: an estimate of 0.000, and a `try` that goes. NOTES.md says that "a run's `--recovery` applies
  to earlier runs' refusals too", the pace has recovered, and 4,000 are free.
- Seen: `used=1000/5000 … waiting=0 pace=100% paused_ms=0`, but an estimate of 34494.985 (9.6 hours),
  and `busy`. Nothing in the status shows why. `pacer resume day` clears it.

### For the owner to decide
I tried these, and each could hurt a user. All but the second are named in README.md or NOTES.md.
- **The ticket's lookup will usually still be `busy`** (the open question in NOTES.md). With
  `day=5000/1d`, use 100, and 4,400 more 87 s later, and queue an export of 600. `try 1 day` is `busy`
  while 500 stand idle for the day, though it would delay the export by only 87 s.
- **A `try` that's turned away after its grant still leaves a gap.** With `day=5000/1d`, a second
  after `refused 0 day`, send `try 1 day` and close the sending side, as `echo … | nc -N` does. It gets
  `invalid` and is charged nothing, but for 35 s a proper `try` is `busy`, and an `acquire` has to wait.
- **A mistyped window can wipe a day's use.** Use all of `day=5000/1d`, run with `day=5000/1s` until
  the log is compacted (I sent 25,000 other calls), and put it right. `day` is at 0/5000, with no
  warning. Without the compaction it's still at 5000/5000.
- **A pause that couldn't be saved is gone after a restart,** if the disk fails until then. Its sender
  did get exit code 3.

### What else I tried
- Twelve scripts mixing `try`, `acquire`, `reserve`, repeated `spent` and `refused` on three
  overlapping limits, with kills and shutdowns among them. In 5,000 grants no window was exceeded,
  none came in a pause, and no report counted twice. 45,000 reports added up across three kills.
- Odd names, costs and durations, CR LF, stray bytes, the longest request, silent connections on few
  descriptors, and a wait of 400 s. Estimates for 100 random queues on overlapping limits were right
  in 99, and 0.5 s short in one.
- A log that's cut, damaged, removed, replaced while in use or reached through a link, a disk that
  refuses writes, and a second daemon. All were refused, reported or harmless, with one exception that
  the log's library documents: three grants made straight after the folder was swapped for a copy got
  `go` and were lost, as it takes up to 10 ms to notice.
- Not tried: a real reboot, a power cut, a change of date or a slow disk.

## 2027-01-07, a second review, of dadd5fe
Three more bugs. None lets a limit be exceeded or loses data. The first can show in everyday use.

### Bugs
**1. A backlog on one limit can shut another, idle limit for as long as the backlog lasts.**
- Input: serve `export=1/10m` and `hour=1000/1h`. Send `acquire 1 export`, and queue 100 more of it.
  Queue one `acquire 1 export hour`, which is told to wait 16.8 hours. Run `pacer acquire hour`.
- Right: it goes at once. Nothing of `hour` is used, and its cost will have left that window nearly
  16 hours before the only other call that names it can go. NOTES.md lets a later call go first "if
  its cost will have left the shared windows before the earlier one could go". It does go at once if
  that same earlier call waits just as long for a pause, and not for a backlog.
- Seen: `wait 60599983` (16.8 hours), with `hour used=0/1000`. `pacer try hour` goes at once. With
  1,999 in the backlog, `pacer acquire hour` exits with 3, as "2000 calls are waiting already".
- The wait is real, and not just the estimate. With `export=1/1s`, `api=100/5s`, a backlog of 60 and
  one `acquire 1 export api`, `pacer acquire api` took 60.1 s.

**2. Estimates are still worked out for callers that have left, so later ones time out.**
- Input: serve `all=100/1s`, and `c0` to `c1999` at `10/1m`. Send `refused 3600000 all`, and queue
  `acquire 1 all cN` for each N. Run 500 of `timeout 2 pacer estimate all` together. Once they have
  all ended, run `pacer estimate all`.
- Right: an answer in about 0.2 s, as README.md gives for such a queue. Estimates take turns, but no
  other caller is left, and "closing withdraws the request".
- Seen: it exited with 3 after 60 s, with "no answer from the daemon", and the next took 10 s more.
  Before the 500 it took 0.14 s. Other commands stayed prompt.

**3. After a refusal, a fast limit runs well below its stated pace, and its estimates are too short.**
- Input: serve `a=5000/1s`, send `refused 2000 a`, and queue 2,000 of `acquire 1 a`.
- Right: the last goes 0.8 s after the pause, as it's told. README.md says half the pace, which is
  2,500 a second. Without the refusal, all 2,000 go in 0.1 s, so the machine can keep up.
- Seen: it went after 1.9 s, which is about a fifth of the pace. With `a=1000/1s`, it was told 3.9 s
  and went after 5.9. With `--recovery 1d`, which holds the pace at 50%, `1000/1s` ran at 335 a second,
  `500/1s` at 194, and `100/1s` at 47. It errs on the safe side, and hardly shows below 100 a second.

### For the owner to decide
I tried these, and each could hurt a user. All but the first follow from rules in NOTES.md.
- **The recovery ends in a burst.** With `hour=1000/1h`, send `refused 0 hour` and queue 1,000 calls.
  Thirteen go in the first minute, and then 987 within a tenth of a second. That fits the limit, but
  SPEC.md asks to "recover gradually", and the service had refused a minute before.
- **A pause on one limit stops calls that don't name it.** With `keyA=10/1s`, `keyB=10/1s` and
  `day=5000/1d`, pause `keyA` for an hour, and queue one `acquire 1 keyA day`. A call for `keyB day`
  then has to wait for the hour, with nothing used. README.md gives no warning of this.
- **Beside a full queue, a burst loses refusals, and calls that could go.** Under `ulimit -n 1024`
  with 616 waiting, I sent 300 requests together on the socket. 43 of 300 refusals were told
  `unavailable the daemon has too many connections`, as were 26 of 300 tries on a free limit. With
  20 ms added to each sync, it was 124 of each. Rule 7 and README.md promise more than that.
- **A caller that gives up while its grant is being saved is charged in full.** With syncs of 2 s, I
  sent `acquire 5000 day` and closed it after 0.5 s. `day` was left at 5000/5000, though no `go` could
  have been heard.
- **The last review's mistyped window needs hardly any traffic** to wipe a day's use, since the log is
  also compacted by time. Sixty calls and 320 s were enough.

### What else I tried
- Real syncs that fail (EIO, ENOSPC) or stall, by `strace`, under ten scripts that mixed `try`,
  `acquire`, `reserve` and `spent`. No window was exceeded, and the use was exactly what the scripts
  had been told, before and after a kill. Also a sync of 40 s, and a shutdown during a slow one.
- 96,000 reservations, with as many withdrawn calls, estimates and tries. Memory stayed under 16 MB,
  no descriptor leaked, and the use was exact after a kill.
- 83,000 granted tries beside random queues on three overlapping limits, in a test that I didn't
  commit. None put a waiting call off by more than a tenth of the longest window, which is all that
  the test looked for.
- Closed and full standard streams, SIGHUP, a client that's stopped for 70 s, a socket or state folder
  that's a plain file or behind a link, odd windows and options, and restarts with the boot id hidden.
- Not tried: a real reboot, a power cut or a change of date.
