// Keeps tries from holding up other requests, however many arrive. Judging one can mean playing the
// whole queue forward, and each keeps a connection until it's answered.
import semaphore { Semaphore }
import tasks
import ./connections { Connections }
import ./desk { Desk }
import ./pacer { Costs }
import ./pacer/queue { Ticket }

// Other requests wait while a try is judged, so one that takes longer than this is busy.
const longest_judging = 100ms

// A try that has waited this long to be judged is busy.
const longest_wait = 3s

// Judging only rests after this much work, as a very short sleep would overrun.
const work_before_rest = 10ms

// Makes the tries that need a look at the queue take turns.
pub shared port Judge = Semaphore

pub shared port Rests = Effort { add_work, take_rest }

pub type Effort { since_rest: Duration = 0s }

pub fn Effort.new() -> Effort { Effort {} }

fn Effort.add_work(edit self, time: Duration) { @since_rest += time }

// The listener takes in only a few callers between any two tries. So judging rests for half as long
// as it has worked, which lets a refusal past the thousands that may be ahead of it.
fn Effort.take_rest(edit self) -> Duration {
  if @since_rest < work_before_rest { 0s } else { replace(edit @since_rest, 0s) / 2 }
}

// Returns the ticket of a try that has been granted, or none if it's busy.
pub fn judge(costs: Costs) -> Ticket? {
  // This comes first, so that a wrong try is told so even in a crowd.
  needs_look_ahead = Desk.needs_look_ahead(costs)
  if Connections.is_crowded() { return none }
  if not needs_look_ahead { return Desk.try_grant(costs, longest_judging) }

  semaphore.with_permit(Judge, longest_wait, () => {
    _ = tasks.sleep(Rests.take_rest())
    began = Clock.monotonic()
    ticket = Desk.try_grant(costs, longest_judging)
    Rests.add_work(Clock.monotonic() - began)
    ticket
  }) catch tasks.CancelReason(_) {
    none
  }
}
