// The rules for turns and tries, on plain lists of the calls that wait and the calls that went. The
// model shares no code with the pacer, which the test at the end compares it with.
import ../pacer { Call, FewPlaces, max_waiting, pacer_with, three_limits }
import ../window { Cost }

data Waiting { ticket: Int, call: Call }
data Went { at: Int, call: Call, spent: [Int; 3]? = none }
type Model { now: Int = 0, waiting: List<Waiting> = [], went: List<Went> = [] }

fn Went.cost_in(self, position: Int) -> Int {
  if @spent is some(spent) { spent[position] } else { @call.cost_in[position] }
}

fn Model.fits_at(self, call: Call, time: Int) -> Bool {
  call.positions().all(position => {
    (_, capacity, span) = three_limits[position]
    inside = @went.filter(went => went.call.uses(position) and went.at + span > time)
    inside.sum(went => went.cost_in(position)) + call.cost_in[position] <= capacity
  })
}

// Returns the first time when a limit has room for this much, if it ever has.
fn Model.room_at(self, position: Int, total: Int) -> Int? {
  (_, capacity, span) = three_limits[position]
  own = @went.filter(went => went.call.uses(position) and went.at + span > @now)
  ([@now] + own.map(went => went.at + span)).first_where(time => {
    own.filter(went => went.at + span > time).sum(went => went.cost_in(position)) + total
      <= capacity
  })
}

// Returns what a waiting call and all the older ones will take from a limit.
fn Model.total_up_to(self, last: Waiting, position: Int) -> Int {
  @waiting[..=@waiting.find(last) else panic("it's waiting")]
    .filter(waiting => waiting.call.uses(position))
    .sum(waiting => waiting.call.cost_in[position])
}

// Returns the soonest that a call could follow those at the head of a limit's queue that name no
// other limit, if their costs could be split between windows.
fn Model.after_backlog(self, last: Waiting, position: Int, first_turn: Int) -> Int {
  (_, capacity, span) = three_limits[position]
  var total: Int = last.call.cost_in[position], delay = 0
  for waiting in @waiting.filter(waiting => waiting.call.uses(position)) {
    if waiting == last or waiting.call.positions().size > 1 { break }
    total += waiting.call.cost_in[position]
  }

  while total > capacity {
    total -= capacity
    delay += span
  }

  delay + max(first_turn, @room_at(position, total) else panic("that much fits"))
}

// Returns the oldest call that may go now, and the limits whose room it shares with older ones.
fn Model.next_sharing(self) -> (Waiting, List<Int>)? {
  var planned = List<Went>()  // when each of the older calls expects to go
  for waiting in @waiting {
    call = waiting.call
    if planned.any(older => older.call.mask == call.mask) { continue }

    ready = call.positions()
        .filter_map(position => @room_at(position, call.cost_in[position]))
        .max()
      else panic("empty windows have room")

    // It waits for each older call that it would be in the way of, or else until they all fit.
    var from = ready, at = ready, shared = List<Int>()
    loop {
      var behind = from
      shared.clear()
      for position in call.positions() {
        needed = planned.filter(older => older.call.uses(position)).map(older => older.at).min()
          else continue
        if from + three_limits[position].2 < needed { continue }
        turn = @after_backlog(waiting, position, needed)
        all_fit = @room_at(position, @total_up_to(waiting, position)) else turn
        if all_fit >= turn { behind = max(behind, turn) }
        at = max(at, min(turn, all_fit))
        shared.push(position)
      }

      if at == behind { break }
      from = at
    }

    if at == @now { return (waiting, shared) }
    planned.push(Went { at, call })
  }

  none
}

fn Model.next(self) -> Waiting? { @next_sharing()?.0 }

fn Model.would_go_at_once(self, call: Call) -> Bool {
  newcomer = Waiting { ticket: -1, call }
  Model { ..self, waiting: @waiting + [newcomer] }.next() == newcomer
}

// A try has to fit now, and beside each waiting call that goes before it has left that window.
fn Model.can_spare(self, call: Call) -> Bool {
  if not @fits_at(call, @now) { return false }

  var future = copy self
  for time in @now..=@now + 200 {
    future.now = time
    while future.next_sharing() is some((next, shared)) {
      // The call mustn't lose the room that lets it pass older ones either.
      for position in shared {
        is_shared = call.uses(position) and time <= @now + three_limits[position].2
        total = future.total_up_to(next, position) + call.cost_in[position]
        if is_shared and future.room_at(position, total) != time { return false }
      }

      future.waiting.retain(waiting => waiting.ticket != next.ticket)
      future.went.push(Went { at: time, call: next.call })
      for position in call.positions() {
        is_shared = next.call.uses(position) and time <= @now + three_limits[position].2
        if is_shared and not future.fits_at(Call { ..call, mask: 1 << position }, time) {
          return false
        }
      }
    }
  }

  true
}

type Step = join(Call) | try(Call) | withdraw(u8) | lose_next_grant | report(u8, [u8; 3])
type Steps = List<Step> where it.size <= 30

test "turns come just as they do in a plain model" (steps: Steps, few_places: FewPlaces?) {
  places: Size = few_places else max_waiting
  var pacer = pacer_with(three_limits, places), model = Model {}, is_next_lost = false
  for step in steps {
    var delay = 0
    match step {
      :join(call) => {
        if model.waiting.size < places or model.would_go_at_once(call) {
          model.waiting.push(Waiting { ticket: pacer.join(call.costs()), call })
        } else {
          expect pacer.join(call.costs()) fails :too_many_waiting(_)
        }

        delay = call.delay
      }
      :try(call) => {
        granted = pacer.try_grant(call.costs(), () => true)
        expect (granted is not none) == model.can_spare(call)
        if granted is some(grant) {
          pacer.settle(grant, true)
          model.went.push(Went { at: model.now, call })
        }

        delay = call.delay
      }
      :withdraw(ticket) => {
        pacer.withdraw(ticket % 8)
        model.waiting.retain(waiting => waiting.ticket != ticket % 8)
      }
      :lose_next_grant => is_next_lost = true
      :report(choice, draws) => if not model.went.is_empty() {
        edit went = model.went[choice % model.went.size]
        if went.spent is not none { continue }
        var spent = [0; 3], unspent = Map<Text, Cost>()
        for position in went.call.positions() {
          cost = went.call.cost_in[position]
          spent[position] = draws[position] % (cost + 1)
          if spent[position] < cost { unspent[three_limits[position].0] = cost - spent[position] }
        }

        went.spent = spent
        pacer.refund(unspent, went.at)
      }
    }

    for time in model.now..=model.now + delay {
      model.now = time
      pacer.advance(time)
      while model.next() is some(next) {
        grant = pacer.grant_next() else panic("the model has a turn now")
        expect grant.ticket == next.ticket
        pacer.settle(grant, not is_next_lost)
        model.waiting.retain(waiting => waiting.ticket != next.ticket)
        if not is_next_lost { model.went.push(Went { at: time, call: next.call }) }
        is_next_lost = false
      }

      expect pacer.grant_next() is none and pacer.queue.waiting_count() == model.waiting.size
    }
  }
}
