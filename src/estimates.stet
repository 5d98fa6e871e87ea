// Works out estimates on a helper thread, from a copy of the queue. With many lines that's slow,
// and grants and refusals mustn't wait for it.
import cores
import semaphore { Semaphore }
import tasks
import ./desk { Desk }
import ./pacer { Costs }

// Makes `estimate` requests take turns, since each needs a copy of its own.
pub shared port Trials = Semaphore

// Returns how long a call would wait if it joined now, or none if the task is canceled.
pub fn for_new_call(costs: Costs) -> Duration? {
  semaphore.with_permit(Trials, () => {
    queue = Desk.queue()
    cores.compute(() => (queue.forecast_new(costs) - queue.now) * 1us)
  }) catch tasks.CancelReason(_) {
    none
  }
}

// Serves the waiting calls until the task is canceled. One forecast does for all that have asked.
pub fn run() {
  while desk.forecast_wanted.wait_until(() => Desk.wants_forecast()) {
    queue = Desk.queue()
    Desk.hand_out(cores.compute(() => queue.forecast()) else return)
  }
}
