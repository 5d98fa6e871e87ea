// Compares the daemon with a plain ledger, over generated calls, reports, refusals and restarts.
import server/scenarios { start_command, wait }
import ../main { Ending, hours_paused, on_machine, restart, run, spent, start_daemon, used }

// Time passes two hours at a step, which is long enough for a compaction. Windows and pauses last
// an odd number of hours, so none ends near a step.
table Quota | hours: Int {
  short     | 5
  long      | 9
}

type SmallAmount = Int where 1 <= it <= 4

// The capacity of each quota in one run. With none, the run leaves that quota out.
table Setup  | short: Int? | long: Int? {
  usual      | 4           | 6
  lowered    | 2           | 3
  only_short | 4           | none
  only_long  | none        | 6
}

fn Setup.capacity_of(self, quota: Quota) -> Int? {
  match quota {
    :short => @short
    :long => @long
  }
}

fn Setup.quotas(self) -> List<Quota> { Quota.all.filter(quota => @capacity_of(quota) is not none) }

fn Setup.limits(self) -> Text {
  Quota.all
    .filter_map(quota => @capacity_of(quota).map(amount => "{quota.name}={amount}/{quota.hours}h"))
    .join(" ")
}

type Action =
  | acquire(SmallAmount, only: Quota?, wants_receipt: Bool)
  | report(choice: u8, Quota, amount: u8)
  | refuse(Quota)
  | resume(Quota)
  | pass_two_hours
  | restart(Ending, Setup)

type Actions = List<Action> where it.size <= 16

// What the scripts were told, which knows nothing of runs or of the log.
data Told { quota: Quota, hour: Int, cost: Int, receipt: Text? }

type Ledger {
  hour: Int = 0,
  grants: List<Told> = [],
  paused_until: Map<Quota, Int> = Map(),
  reported: List<Text> = [],
}

fn Ledger.used(self, quota: Quota) -> Int {
  @grants
    .filter(told => told.quota == quota and told.hour + quota.hours > @hour)
    .sum(told => told.cost)
}

fn Ledger.hours_paused(self, quota: Quota) -> Int {
  max((@paused_until.get(quota) else 0) - @hour, 0)
}

// Returns how a call ends, or none if it has to wait.
fn Ledger.exit_code_of(self, setup: Setup, cost: Int, quotas: [Quota]) -> Int? {
  var has_to_wait = false
  for quota in quotas {
    capacity = setup.capacity_of(quota) else return 2
    if cost > capacity { return 1 }
    if @used(quota) + cost > capacity or @hours_paused(quota) > 0 { has_to_wait = true }
  }

  if has_to_wait { none } else { 0 }
}

// Returns the first word of the reply.
fn Ledger.report(edit self, setup: Setup, receipt: Text, quota: Quota, amount: Int) -> Str {
  if setup.capacity_of(quota) is none { return "invalid" }
  is_inside = @grants.any(told => told.receipt == receipt and told.hour + told.quota.hours > @hour)
  if @reported.has(receipt) or not is_inside { return "stale" }

  edit own = @grants.first_where(told => told.receipt == receipt and told.quota == quota)
    else return "invalid"
  if amount > own.cost { return "invalid" }
  own.cost = amount
  @reported.push(receipt)
  "ok"
}

test "over any restarts, the daemon agrees with a ledger of what scripts were told" (
  actions: Actions,
) with scenarios {
  on_machine(() => {
    var setup = Setup.usual, ledger = Ledger {}
    start_daemon(setup.limits())
    for action in actions + [:pass_two_hours, :restart(:power_cut, :usual)] {
      match action {
        :acquire(cost, only, wants_receipt) => {
          quotas: List<Quota> = if only is some(quota) { [quota] } else { setup.quotas() }
          command = if wants_receipt { "reserve" } else { "acquire" }
          script = start_command("{command} -c {cost} {quotas.map(quota => quota.name).join(" ")}")
          exit_code = script.wait_for_exit(1s)
          expect exit_code == ledger.exit_code_of(setup, cost, quotas)
          if exit_code is none { script.signal(:kill) }
          if exit_code == 0 {
            receipt: Text? = if wants_receipt { script.stdout().trim() } else { none }
            for quota in quotas {
              ledger.grants.push(Told { quota, hour: ledger.hour, cost, receipt })
            }
          }
        }
        :report(choice, quota, draw) => {
          receipts = ledger.grants.filter_map(told => told.receipt)
          receipt: Text = if receipts.is_empty() {
            "nonesuch"
          } else {
            receipts[choice % receipts.size]
          }

          reply = spent(receipt, "{quota.name}={draw % 3}")
          expect reply.cut(' ').0 == ledger.report(setup, receipt, quota, draw % 3)
        }
        :refuse(quota) => if setup.quotas().has(quota) {
          run("refused --retry-after 5h {quota.name}")
          ledger.paused_until[quota] = ledger.hour + 5
        }
        :resume(quota) => if setup.quotas().has(quota) {
          run("resume {quota.name}")
          ledger.paused_until[quota] = 0
        }
        :pass_two_hours => {
          wait(2h)
          ledger.hour += 2
        }
        :restart(ending, next) => {
          ending.happen()
          setup = next
          start_daemon(setup.limits())
        }
      }

      for quota in setup.quotas() {
        expect used(quota.name) == ledger.used(quota)
        expect hours_paused(quota.name) == ledger.hours_paused(quota)
      }
    }
  })
}
