// Keeps tries from holding up other requests, however many arrive. Judging one can mean playing the
// whole queue forward, and each keeps a connection until it's answered.
import semaphore { Semaphore }
import tasks
import ./desk { Desk }
import ./pacer { Costs }
import ./pacer/queue { Ticket }

// A try that has waited this long to be judged is busy.
const longest_wait = 3s

// Judging only rests after this much work, as a very short sleep would overrun.
const work_before_rest = 10ms

// Makes the tries that need a look at the queue take turns.
pub shared port Judge = Semaphore

pub shared port Load = State { enter, leave, is_crowded, add_judging, take_rest }

pub type State {
  max_connections: Size,
  connections: Size = 0,
  judged_for: Duration = 0s,  // since the last rest
}

pub fn State.new(max_connections: Size) -> State { State { max_connections } }

fn State.enter(edit self) { @connections += 1 }

fn State.leave(edit self) { @connections -= 1 }

// The last sixteenth of the connections is kept from tries. That's half of what a full queue
// leaves.
fn State.is_crowded(self) -> Bool { @connections > @max_connections * 15 / 16 }

fn State.add_judging(edit self, time: Duration) { @judged_for += time }

// The listener takes in only a few callers between any two tries. So judging rests for half as long
// as it has worked, which lets a refusal past the thousands that may be ahead of it.
fn State.take_rest(edit self) -> Duration {
  if @judged_for < work_before_rest { 0s } else { replace(edit @judged_for, 0s) / 2 }
}

// Returns the ticket of a try that has been granted, or none if it's busy.
pub fn judge(costs: Costs) -> Ticket? {
  needs_look_ahead = Desk.needs_look_ahead(costs)
  if Load.is_crowded() { return none }
  if not needs_look_ahead { return Desk.join(costs, :try) }

  semaphore.with_permit(Judge, longest_wait, () => {
    _ = tasks.sleep(Load.take_rest())
    began = Clock.monotonic()
    ticket = Desk.join(costs, :try)
    Load.add_judging(Clock.monotonic() - began)
    ticket
  }) catch tasks.CancelReason(_) {
    none
  }
}
