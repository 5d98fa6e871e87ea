# Reviews

## 2027-01-07, of 67c822f
Two bugs. Neither lets a limit be exceeded or loses data, and neither shows in everyday use.

### Bugs
**1. Beside a long queue for many sets of limits, tries hold up every other request for seconds or
minutes, and a refusal times out.**
- Input: serve `sec=1/10s`, `day=2000/1d`, `free=10/1s`, and `p0` to `p10` at `10/1s`. Send
  `acquire 1 day` and `refused 600000 sec`. Queue 2,000 calls of `acquire 1 sec day`, each with a
  different subset of the `p` limits. Send 400 of `try 1 day` together, and then run
  `pacer refused --retry-after 1h free` and `pacer status`.
- Right: `busy`, `ok` and the status, promptly. A `try` is for calls that can't wait, and README.md
  and NOTES.md have refusals getting in while the queue is full.
- Seen: the tries took 127 s. Both commands exited with 3 after 60 s, with "no answer from the
  daemon". The pause took effect only afterwards. Behind 100 tries, a refusal took 23 s.

README.md admits that others wait for a `try`, but says that one takes about 0.3 s "at worst". It can
take much longer. (I left that sentence for whoever fixes this.)
- With 13 limits, it took 0.8 s beside 101 sets, and 2.4 s beside 1,000. Serve `sec=100/1s`,
  `calls=900/30s`, and `tokens` and `p0` to `p9` at `1000/2m`. Send `try 1 tokens p0 … p9` 900 times,
  120 ms apart. Queue 100 or 999 of `acquire 1000 tokens`, each with a different subset of the `p`
  limits. Send `acquire 1 calls` and `refused 15000 sec`, queue 1,000 of `acquire 1 sec calls`, and
  run `pacer try calls`.
- In the first queue above, with waiters that each name 25 of 50 limits in place of the `p`s, it took
  0.7 s, and with 120 of 240, 3.5 s. With 450 of 500, the daemon dropped the connection after 11 s,
  and `pacer try` exited with 3 and not 5.
- With 590 of 600, `sec=1/50s`, `day=1900/1d` and nothing used, it exited with 3 after 20 s, and was
  still charged.

**2. A shorter `--recovery` doesn't reach the gap that an earlier run left.**
- Input: `pacer serve --state state --limit day=5000/1d --recovery 1d`, `pacer refused day` and
  `pacer acquire --cost 1000 day`. Restart without `--recovery`, so that it's 2m, and wait 65 s. Run
  `pacer status`, `pacer estimate day` and `pacer try day`.
- Right: an estimate of 0.000, and a `try` that goes. NOTES.md says that "a run's `--recovery` applies
  to earlier runs' refusals too", the pace has recovered, and 4,000 are free.
- Seen: `used=1000/5000 … waiting=0 pace=100% paused_ms=0`, but an estimate of 34494.985 (9.6 hours),
  and `busy`. Nothing in the status shows why. `pacer resume day` clears it.

### For the owner to decide
I tried these, and each could hurt a user. All but the second are named in README.md or NOTES.md.
- **The ticket's lookup will usually still be `busy`** (the open question in NOTES.md). With
  `day=5000/1d`, use 100, and 4,400 more 87 s later, and queue an export of 600. `try 1 day` is `busy`
  while 500 stand idle for the day, though it would delay the export by only 87 s.
- **A `try` that's turned away after its grant still leaves a gap.** With `day=5000/1d`, a second
  after `refused 0 day`, send `try 1 day` and close the sending side, as `echo … | nc -N` does. It gets
  `invalid` and is charged nothing, but for 35 s a proper `try` is `busy`, and an `acquire` has to wait.
- **A mistyped window can wipe a day's use.** Use all of `day=5000/1d`, run with `day=5000/1s` until
  the log is compacted (I sent 25,000 other calls), and put it right. `day` is at 0/5000, with no
  warning. Without the compaction it's still at 5000/5000.
- **A pause that couldn't be saved is gone after a restart,** if the disk fails until then. Its sender
  did get exit code 3.

### What else I tried
- Twelve scripts mixing `try`, `acquire`, `reserve`, repeated `spent` and `refused` on three
  overlapping limits, with kills and shutdowns among them. In 5,000 grants no window was exceeded,
  none came in a pause, and no report counted twice. 45,000 reports added up across three kills.
- Odd names, costs and durations, CR LF, stray bytes, the longest request, silent connections on few
  descriptors, and a wait of 400 s. Estimates for 100 random queues on overlapping limits were right
  in 99, and 0.5 s short in one.
- A log that's cut, damaged, removed, replaced while in use or reached through a link, a disk that
  refuses writes, and a second daemon. All were refused, reported or harmless, with one exception that
  the log's library documents: three grants made straight after the folder was swapped for a copy got
  `go` and were lost, as it takes up to 10 ms to notice.
- Not tried: a real reboot, a power cut, a change of date or a slow disk.
