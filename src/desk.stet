// The state that all connections share. It joins the pacer to the clock, and wakes each connection
// when its turn comes.
import tasks
import time
import unix { Process }
import ./limit { Limit }
import ./pacer { Grant, Pacer, Refusal, Ticket }
import ./protocol { PauseMs }
import ./rule { Rule }
import ./window { Cost, Span, Time, Window }

// Timers stand still while the machine sleeps, so no wait for a turn is trusted for longer.
const longest_sleep = 10s

const changed = tasks.Notify.new()
pub const wait_ended = tasks.Notify.new()

pub shared port Desk = State {
  join,
  is_waiting,
  is_closing,
  close,
  wait_of,
  estimate,
  leave,
  slow_down,
  resume,
  status,
  grant_all_due,
}

pub type State { pacer: Pacer, grants: Map<Ticket, Grant> = Map(), was_closed: Bool = false }

// This clock ignores changes to the date, and goes on while the machine sleeps.
fn now() -> Time { Process.read_clock(:since_boot) / 1000 }

pub fn State.new(rules: [Rule], recovery: Span) -> State {
  start = now()
  limits = rules.map(rule => {
    Limit { name: rule.name, window: Window(rule.capacity, rule.span, start), recovery }
  })

  State { pacer: Pacer(limits, start) }
}

fn State.catch_up(edit self) { @pacer.advance(now()) }

fn State.time_until(self, at: Int) -> Duration { (at - @pacer.now) * 1us }

fn State.join(edit self, cost: Cost, names: [Text]) -> Ticket fails Refusal {
  changed.wake_all()
  @pacer.join(cost, names)
}

fn State.is_waiting(self, ticket: Ticket) -> Bool { not @grants.has(ticket) }

fn State.is_closing(self) -> Bool { @was_closed }

fn State.close(edit self) {
  @was_closed = true
  for line in @pacer.lines {
    for waiter in [line.first] + line.rest { wait_ended.derive(waiter.ticket).wake_all() }
  }
}

// Returns the estimated wait, or none if the call's turn has come.
fn State.wait_of(edit self, ticket: Ticket) -> Duration? {
  @catch_up()
  if @grants.has(ticket) { return none }
  @time_until(@pacer.forecast(ticket) else panic("a ticket is waiting or granted until it leaves"))
}

fn State.estimate(edit self, cost: Cost, names: [Text]) -> Duration fails Refusal {
  @catch_up()
  @time_until(@pacer.forecast_new(cost, names))
}

// Ends a call's stay. It's safe to repeat.
fn State.leave(edit self, ticket: Ticket, was_sent: Bool) {
  @catch_up()
  if @grants.swap_remove(ticket) is some(grant) {
    @pacer.settle(grant, was_sent)
  } else {
    @pacer.withdraw(ticket)
  }

  changed.wake_all()
}

fn State.slow_down(edit self, names: [Text], pause: PauseMs) fails Refusal {
  @catch_up()
  _ = @pacer.slow_down(names, pause * 1000)
  changed.wake_all()
}

fn State.resume(edit self, names: [Text]) fails Refusal {
  _ = @pacer.resume(names)
  changed.wake_all()
}

fn State.status(edit self) -> List<Text> {
  @catch_up()
  var lines = List<Text>()
  for position, limit in @pacer.limits {
    window = limit.window
    pause = @time_until(max(limit.slowdown.paused_until, @pacer.now))
    lines.push(
      "{limit.name} used={window.used + window.held}/{window.capacity}"
        + " window={time.format_duration(window.span * 1us)}"
        + " waiting={@pacer.waiting_for(position)}"
        + " pace={limit.percent()}% paused_ms={pause.round_up(1ms).ms()}"
    )
  }

  lines
}

// Grants every call whose turn has come, and returns how long it is until the next one's.
fn State.grant_all_due(edit self) -> Duration {
  @catch_up()
  while @pacer.grant_next() is some(grant) {
    wait_ended.derive(grant.ticket).wake_all()
    @grants[grant.ticket] = grant
  }

  turn = @pacer.next_turn() else return forever
  min(@time_until(turn.at), longest_sleep)
}

// Hands out turns until the task is canceled, and wakes those who wait when a shutdown begins.
pub fn run() {
  _ = tasks.all(
    () => while not tasks.is_canceled() { _ = changed.wait(Desk.grant_all_due()) },
    () => if Signal.wait_for_term() is :stop { Desk.close() },
  )
}
