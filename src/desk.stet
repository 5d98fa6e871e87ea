// The state that all connections share. It joins the pacer to the clock and the log, and wakes each
// connection when its turn comes.
import bytes
import tasks
import time
import server/wal
import ./memory { Change, Entry, Memory }
import ./pacer { Costs, Grant, Pacer, Refusal }
import ./pacer/queue { Ticket, calls_in }
import ./protocol { PauseMs, Receipt }
import ./receipts { BadReport, Book, ReceiptChange, Reservation, Spent }
import ./rule { Rule }
import ./timeline { Stamp, Timeline }
import ./window { Span, Time, Use }

// Timers stand still while the machine sleeps, so no wait for a turn is trusted for longer.
const longest_sleep = 10s

const snapshot_retry = 5s
const date_check_interval = 10s

const changed = tasks.Notify.new()
pub const forecast_wanted = tasks.Notify.new()
pub const call_changed = tasks.Notify.new()
const entry_refused = tasks.Notify.new()

pub shared port Desk = State {
  join,
  needs_look_ahead,
  try_grant,
  is_waiting,
  is_closing,
  close,
  take_estimate,
  has_estimate,
  wants_forecast,
  queue,
  hand_out,
  leave,
  report,
  slow_down,
  resume,
  status,
  grant_all_due,
  entry_of,
  receipt_of,
  snapshot,
  refused_entries,
  check_date,
}

// An entry's number in the log, or none if the log refused it.
pub type EntryNumber = Int?

// How a call's wait ended. A grant that the log refused has been given back already.
type Outcome = held(Grant, entry: Int) | unsaved

// What a waiting call that has asked for an estimate is to be told.
type Estimate = wanted | due_at(Time)

// A receipt may be stale because of a report that's still being saved, which is `last_report` at
// the latest.
pub type Reported = taken(entry: Int) | stale(last_report: Int?) | unsaved

pub type State {
  pacer: Pacer,
  book: Book,
  timeline: Timeline,
  last_stamp: Stamp,              // that of the last entry
  left_out: List<Change>,         // limits that an earlier run had, and this one doesn't
  unrecorded: List<Change> = [],  // settlements that the log refused, for its next entry
  unrecorded_receipts: List<ReceiptChange> = [],
  refused_count: Size = 0,  // how many entries the log has refused
  outcomes: Map<Ticket, Outcome> = Map(),
  drafts: Map<Ticket, Reservation> = Map(),  // of the calls that reserve, until they leave
  estimates: Map<Ticket, Estimate> = Map(),
  last_report: Int? = none,  // the number of its entry
  was_closed: Bool = false,
}
  // No more calls are ever left waiting than the queue has places.
  claim calls_in(@pacer.queue.lines) <= @pacer.places

// Carries on from what the log remembers. It fails if the log can't be added to.
pub fn State.new(take remembered: Memory, rules: [Rule], recovery: Span, places: Size) -> State {
  // Each limit starts with all that the log has of it, and a grant that wasn't settled is charged.
  claim if succeeds {
    result.pacer.limits.size == rules.size and every position, rule in rules {
      limit = result.pacer.limits[position]
      held = (old remembered).held_of(rule.name)
      unsettled = if held > 0 { [Use { at: result.pacer.now, cost: held }] } else { [] }
      limit.name == rule.name
        and (limit.window.capacity, limit.window.span) == (rule.capacity, rule.span)
        and limit.window.earlier == memory.after_refunds(
          (old remembered).uses_of(rule.name) + unsettled,
          (old remembered).refunds_of(rule.name),
        )
        and limit.recovery == recovery
        and limit.slowdown
          == (old remembered).slowdown_of(rule.name).carried_over(result.pacer.now, recovery)
    }
  }

  timeline = Timeline.resume(remembered.last_stamp)
  opening = remembered.opening_entry(timeline.stamp(), rules)
  _ = wal.write(bytes.encode(opening))
  remembered.apply(opening)

  now = opening.stamp.time
  prove every name: Text {
    remembered.refunds_of(name) == (old remembered).refunds_of(name)
  }

  limits = rules.map(rule => remembered.restore(rule, recovery, now))
  left_out = remembered.left_out_of(rules, now)
  var book = Book(spans_of(rules, left_out), remembered.next_receipt)
  var closed = List<ReceiptChange>()
  for _, reservation in remembered.reservations { closed.append(book.add(reservation, now)) }

  State {
    pacer: Pacer(limits, now, places),
    book,
    timeline,
    last_stamp: opening.stamp,
    left_out,
    unrecorded_receipts: closed,
  }
}

fn spans_of(rules: [Rule], left_out: [Change]) -> receipts.Spans {
  var spans = Map<Text, Span>()
  for rule in rules { spans[rule.name] = rule.span }
  for change in left_out { spans[change.name] = change.span }
  spans
}

fn State.catch_up(edit self) { @pacer.advance(@timeline.now()) }

// Describes a change that has just been made to each of these limits.
fn State.changes(self, positions: [Size]) -> List<Change> {
  positions.map(position => memory.change_to(@pacer.limits[position]))
}

fn State.record(edit self, changes: [Change], to_receipts: [ReceiptChange] = []) -> EntryNumber {
  // Changes reach the log in order, and only once. A settlement that came late would bring back an
  // old slowdown, and one that came twice would cancel a later grant.
  claim before wal.write(record) {
    bytes.try_decode<Entry>(record) is some(entry)
      and entry.changes == old @unrecorded + changes
      and entry.receipts == old @unrecorded_receipts + to_receipts
      and entry.next_receipt == old @book.next_number
  }

  claim if result is some(number) {
    wal.write returned number and @unrecorded.is_empty() and @unrecorded_receipts.is_empty()
  } else {
    @unrecorded == old @unrecorded and @unrecorded_receipts == old @unrecorded_receipts
  }

  entry = Entry {
    stamp: @timeline.stamp(),
    changes: @unrecorded + changes,
    receipts: @unrecorded_receipts + to_receipts,
    next_receipt: @book.next_number,
  }

  number = wal.write(bytes.encode(entry)) catch e {
    Log.line("the log refused an entry: {e}")
    @refused_count += 1
    entry_refused.wake_all()
    return none
  }

  @unrecorded.clear()
  @unrecorded_receipts.clear()
  @last_stamp = entry.stamp
  number
}

fn State.refused_entries(self) -> Size { @refused_count }

// A reboot's length is measured from the date in the last entry. So a new date has to be saved, or
// the change would count as time that has passed.
fn State.check_date(edit self) {
  if @timeline.stamp().has_date_moved(@last_stamp) { _ = @record([]) }
}

// Returns one entry that can take the place of all those so far.
fn State.snapshot(edit self) -> Entry {
  claim result.changes.size == @pacer.limits.size + @left_out.size
  claim result.changes[@pacer.limits.size..] == @left_out
  claim every position, limit in @pacer.limits {
    change = result.changes[position]
    (change.name, change.span, change.slowdown) == (limit.name, limit.window.span, limit.slowdown)
      and change.uses == limit.window.uses
      and change.held == limit.window.held
      and change.refunds.is_empty()
  }

  claim identical(self, State { ..old self, unrecorded: [], unrecorded_receipts: [] })
  claim result.next_receipt == @book.next_number

  // It leaves any change of date to `check_date`, which can't tell whether a snapshot was saved.
  claim result.stamp.reading.date == @last_stamp.date_at(result.stamp.time)

  @unrecorded.clear()  // The snapshot has their effect, so they mustn't follow it.
  @unrecorded_receipts.clear()
  changes = @pacer.limits.map(limit => memory.whole_state_of(limit)) + @left_out
  var kept = @book.snapshot(@pacer.now)
  for ticket, draft in @drafts {
    if @is_held(ticket) { kept.push(:kept(draft)) }
  }

  var stamp = @timeline.stamp()
  stamp.reading.date = @last_stamp.date_at(stamp.time)
  Entry { stamp, changes, receipts: kept, next_receipt: @book.next_number }
}

fn State.time_until(self, at: Int) -> Duration { (at - @pacer.now) * 1us }

// Puts a call in the queue.
fn State.join(edit self, costs: Costs, wants_receipt: Bool) -> Ticket fails Refusal {
  @catch_up()
  changed.wake_all()
  ticket = @pacer.join(costs)
  if wants_receipt { @drafts[ticket] = @book.draft(costs) }
  if @pacer.queue.waiting_count() > @pacer.places and @pacer.grant_next() is some(grant) {
    @issue(grant)
  }

  ticket
}

fn State.needs_look_ahead(edit self, costs: Costs) -> Bool fails Refusal {
  @catch_up()
  @pacer.needs_look_ahead(costs)
}

// Grants a `try` here and now. It gets no ticket if it's busy, or can't be judged in time.
fn State.try_grant(edit self, costs: Costs, time_limit: Duration) -> Ticket? fails Refusal {
  claim if succeeds and result is none { State.record never called }
  claim @pacer.queue.lines == (old @pacer).queue.lines
  claim if succeeds and result is some(ticket) { not @is_waiting(ticket) }

  @catch_up()
  deadline = Clock.monotonic() + time_limit
  grant = try @pacer.try_grant(costs, () => Clock.monotonic() < deadline)
  changed.wake_all()
  @issue(grant)
  grant.ticket
}

fn State.is_waiting(self, ticket: Ticket) -> Bool { not @outcomes.has(ticket) }

fn State.is_held(self, ticket: Ticket) -> Bool { @outcomes.get(ticket) is some(:held(_, _)) }

fn State.receipt_of(self, ticket: Ticket) -> Receipt? { @drafts.get(ticket)?.receipt }

fn State.entry_of(self, ticket: Ticket) -> EntryNumber {
  if @outcomes[ticket] is :held(_, entry) { entry } else { none }
}

fn State.is_closing(self) -> Bool { @was_closed }

fn State.close(edit self) {
  @was_closed = true
  @check_date()
  for line in @pacer.queue.lines {
    for waiter in [line.first] + line.rest { call_changed.derive(waiter.ticket).wake_all() }
  }
}

// Returns a waiting call's estimate, or else asks for one. The call is woken when that's ready.
fn State.take_estimate(edit self, ticket: Ticket) -> Duration? {
  @catch_up()
  if @estimates.swap_remove(ticket) is some(:due_at(at)) { return @time_until(max(at, @pacer.now)) }

  // Most calls are next, and need no forecast.
  turn = @pacer.next_turn() else panic("this call is waiting")
  if @pacer.queue.lines[turn.line].first.ticket == ticket { return @time_until(turn.at) }

  @estimates[ticket] = :wanted
  forecast_wanted.wake_all()
  none
}

fn State.has_estimate(self, ticket: Ticket) -> Bool { @estimates.get(ticket) is some(:due_at(_)) }

fn State.wants_forecast(self) -> Bool { @estimates.any((_, estimate) => estimate is :wanted) }

fn State.queue(edit self) -> Pacer {
  @catch_up()
  @pacer
}

// A call that joined after the forecast began is left for the next one.
fn State.hand_out(edit self, forecast: Map<Ticket, Time>) {
  for ticket, at in forecast {
    if @estimates.has(ticket) {
      @estimates[ticket] = :due_at(at)
      call_changed.derive(ticket).wake_all()
    }
  }
}

// Ends a call's stay. It's safe to repeat.
fn State.leave(edit self, ticket: Ticket, was_sent: Bool) {
  @catch_up()
  _ = @estimates.swap_remove(ticket)
  draft = @drafts.swap_remove(ticket)
  match @outcomes.swap_remove(ticket) {
    some(:held(grant, _)) => @settle(grant, draft, was_sent)
    some(:unsaved) => {}
    none => @pacer.withdraw(ticket)
  }

  changed.wake_all()
}

fn State.settle(edit self, grant: Grant, draft: Reservation?, was_sent: Bool) {
  @pacer.settle(grant, was_sent)

  changes = grant.limits.map(position => {
    cost = grant.costs[position]
    uses: List<Use> = if was_sent { [Use { at: @pacer.now, cost }] } else { [] }
    memory.change_to(@pacer.limits[position], -cost, uses)
  })

  to_receipts: List<ReceiptChange> = if draft is some(own) {
    @settle_draft(own, was_sent)
  } else {
    []
  }

  // Nobody waits for this entry. If it's lost, the next run charges the grant as it starts.
  if @record(changes, to_receipts) is none {
    @unrecorded.append(changes)
    @unrecorded_receipts.append(to_receipts)
  }
}

// A receipt only opens as its grant is charged, so one that's never sent closes no other.
fn State.settle_draft(edit self, draft: Reservation, was_sent: Bool) -> List<ReceiptChange> {
  if not was_sent { return [:closed(draft.receipt)] }
  reservation = Reservation { ..draft, charged_at: @pacer.now }
  [ReceiptChange.kept(reservation)] + @book.add(reservation, @pacer.now)
}

// Gives back what a grant didn't spend, and closes its receipt.
fn State.report(edit self, receipt: Receipt, spent: Spent) -> Reported fails Refusal | BadReport {
  @catch_up()

  // A report can come before the connection that sent the receipt has settled its grant.
  for ticket in @drafts.keys() {
    if @drafts[ticket].receipt == receipt and @is_held(ticket) { @leave(ticket, true) }
  }

  @refund(receipt, spent)
}

fn State.refund(edit self, receipt: Receipt, spent: Spent) -> Reported fails Refusal | BadReport {
  // Only an open receipt is taken, and it's then closed. Any other report changes nothing.
  claim if succeeds and result is :taken(_) {
    (old @book).open.has(receipt) and not @book.open.has(receipt)
  } else {
    identical(@pacer, old @pacer) and identical(@book, old @book)
  }

  // What's given back is what that receipt's grant didn't spend, once the log has taken its
  // closing.
  claim before Pacer.refund(_, unspent, charged_at) {
    reservation = (old @book).open[receipt].reservation
    reservation.charged_at == charged_at
      and reservation.is_unspent(unspent, spent)
      and any State.record(_, _, to_receipts) returned entry {
        entry is not none and to_receipts == [ReceiptChange.closed(receipt)]
      }
  }

  claim if succeeds and result is :taken(_) { Pacer.refund.calls.size == 1 }

  positions = @pacer.positions_of(spent.keys())
  reservation = @book.find(receipt, @pacer.now) else return :stale(@last_report)
  unspent = reservation.unspent(spent)
  changes = positions.filter_map(position => {
    limit = @pacer.limits[position]
    pacer.refund_to(limit, unspent, reservation.time())
      .map(refund => Change { ..memory.change_to(limit), refunds: [refund] })
  })

  entry = @record(changes, [:closed(receipt)]) else return :unsaved
  @book.close(receipt)
  @pacer.refund(unspent, reservation.time())
  @last_report = entry
  changed.wake_all()
  :taken(entry)
}

fn State.slow_down(edit self, names: [Text], pause: PauseMs) -> EntryNumber fails Refusal {
  // The entry has the whole pause of every limit that was named.
  claim before State.record(state, changes, _) {
    every limit in state.pacer.limits {
      if names.has(limit.name) {
        any change in changes {
          change.name == limit.name
            and change.slowdown.paused_until >= state.pacer.now + pause * 1000
        }
      }
    }
  }

  claim if succeeds { State.record returned result }

  @catch_up()
  changed.wake_all()
  positions = @pacer.slow_down(names, pause * 1000)
  @record(@changes(positions))
}

fn State.resume(edit self, names: [Text]) -> EntryNumber fails Refusal {
  changed.wake_all()
  positions = @pacer.resume(names)
  @record(@changes(positions))
}

fn State.status(edit self) -> List<Text> {
  @catch_up()
  var lines = List<Text>()
  for position, limit in @pacer.limits {
    window = limit.window
    pause = @time_until(max(limit.slowdown.paused_until, @pacer.now))
    lines.push(
      "{limit.name} used={window.used + window.held}/{window.capacity}"
        + " window={time.format_duration(window.span * 1us)}"
        + " waiting={@pacer.queue.waiting_for(position)}"
        + " pace={limit.pace()}% paused_ms={pause.round_up(1ms).ms()}"
    )
  }

  lines
}

// Writes a grant to the log, and wakes its call.
fn State.issue(edit self, grant: Grant) {
  call_changed.derive(grant.ticket).wake_all()
  _ = @estimates.swap_remove(grant.ticket)
  changes = grant.limits.map(position => {
    memory.change_to(@pacer.limits[position], grant.costs[position])
  })

  to_receipts: List<ReceiptChange> = if @drafts.get(grant.ticket) is some(draft) {
    [:kept(draft)]
  } else {
    []
  }

  if @record(changes, to_receipts) is some(entry) {
    @outcomes[grant.ticket] = :held(grant, entry)
  } else {
    @pacer.settle(grant, false)
    @outcomes[grant.ticket] = :unsaved
  }
}

// Grants every call whose turn has come, and returns how long it is until the next one's.
fn State.grant_all_due(edit self) -> Duration {
  @catch_up()
  while @pacer.grant_next() is some(grant) { @issue(grant) }

  turn = @pacer.next_turn() else return forever
  min(@time_until(turn.at), longest_sleep)
}

// The log lacks what it has refused, and there may be no next entry before the daemon stops. So
// this saves a snapshot as soon as the disk will take one.
fn mend_log() {
  var mended = 0
  while entry_refused.wait_until(() => Desk.refused_entries() > mended) {
    refused = Desk.refused_entries()
    if wal.checkpoint_now() { mended = refused }
    if tasks.sleep(snapshot_retry) is not :woke { return }
  }
}

// Hands out turns and keeps the log up to date until the task is canceled. It wakes those who wait
// when a shutdown begins.
pub fn run() {
  _ = tasks.all(
    () => while not tasks.is_canceled() { _ = changed.wait(Desk.grant_all_due()) },
    () => if Signal.wait_for_term() is :stop { Desk.close() },
    mend_log,
    () => while tasks.sleep(date_check_interval) is :woke { Desk.check_date() },
  )
}
