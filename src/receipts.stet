// The receipts that are open, and what a report on one would give back.
import clock
import ./pacer { Costs }
import ./protocol { Receipt }
import ./window { Amount, Cost, Span, Time }

pub const max_open = 10_000

// What a call really took from each limit that its report names.
pub type Spent = Map<Text, Amount>

// The length of each limit's window.
pub type Spans = Map<Text, Span>

pub data Reservation {
  receipt: Receipt,
  number: Size,
  costs: Costs,
  charged_at: Time? = none,  // none while the grant is being saved and sent
  // The windows that it had left by the last snapshot. That may have dropped its use, so if one is
  // lengthened, a refund there could only come out of another call's.
  left: Set<Text> = Set(),
}

// What the log says of one receipt.
pub type ReceiptChange = kept(Reservation) | closed(Receipt)

pub type BadReport = not_reserved(Text) | above_reserved(name: Text, reserved: Cost)

pub fn Reservation.time(self) -> Time { @charged_at else panic("an open receipt has been charged") }

fn Reservation.leaves_at(self, name: Text, spans: Spans) -> Int {
  if not @left.has(name) and spans.get(name) is some(span) { @time() + span } else { @time() }
}

// Returns when the grant will have left all of its windows.
pub fn Reservation.ends_at(self, spans: Spans) -> Int {
  @costs.map((name, _) => @leaves_at(name, spans)).max() else panic("a call names a limit")
}

// It's the whole difference on each limit that the report names, and nothing on any other.
pub spec fn Reservation.is_unspent(self, unspent: Costs, spent: Spent) -> Bool {
  every name: Text {
    if @costs.has(name) and spent.has(name) and spent[name] < @costs[name] and not @left.has(name) {
      unspent.has(name) and unspent[name] + spent[name] == @costs[name]
    } else {
      not unspent.has(name)
    }
  }
}

pub fn Reservation.unspent(self, spent: Spent) -> Costs {
  claim fails
    == spent.any((name, amount) => not (@costs.get(name) is some(cost) and amount <= cost))

  claim if succeeds { @is_unspent(result, spent) }

  var unspent = Map<Text, Cost>()
  for name, amount in spent {
    reserved = @costs.get(name) else fail BadReport.not_reserved(name)
    if amount > reserved { fail BadReport.above_reserved(name, reserved) }
    if amount < reserved and not @left.has(name) { unspent[name] = reserved - amount }
  }

  unspent
}

pub data Open { reservation: Reservation, until: Int }

pub type Book {
  spans: Spans,
  pub readonly places: Size,       // how many receipts may be open at once
  pub readonly next_number: Size,  // carries on from one run to the next
  // Those that have run out stay here until their places are needed.
  pub readonly open: Map<Receipt, Open> = Map(),
}
  claim @open.size <= @places
  claim every method { @next_number >= old @next_number }

pub fn Book.new(take spans: Spans, next_number: Size, places: Size = max_open) -> Book {
  Book { spans, places, next_number }
}

// Makes a reservation that isn't open yet. Its number makes the receipt unique. The random part
// keeps a mistyped receipt, or one from another state folder, from being taken for it.
pub fn Book.draft(edit self, take costs: Costs) -> Reservation {
  claim result.number == old @next_number and result.number < @next_number

  number = @next_number
  @next_number += 1

  // allow(slow-guard): it reads the 31 characters or fewer of one receipt, once for each reserve
  Reservation { receipt: "r{number}x{clock.random_id(1 << 48).hex(12)}", number, costs }
}

// Opens the receipt of a grant that has been charged, and returns those that closed to make room.
pub fn Book.add(edit self, take reservation: Reservation, now: Time) -> List<ReceiptChange> {
  @open[reservation.receipt] = Open { until: reservation.ends_at(@spans), reservation }
  if @open.size <= @places { return [] }

  var closing = 0
  for position in 0..@open.size {
    open = @open.value_at(position)
    if open.until <= now {
      closing = position
      break
    }

    if open.reservation.is_older_than(@open.value_at(closing).reservation) { closing = position }
  }

  receipt = copy @open.key_at(closing)
  @open.swap_remove(receipt)
  [:closed(receipt)]
}

fn Reservation.is_older_than(self, other: Reservation) -> Bool {
  (@time(), @number) < (other.time(), other.number)
}

pub fn Book.find(self, receipt: Receipt, now: Time) -> Reservation? {
  open = try @open.get(receipt)
  if open.until > now { open.reservation } else { none }
}

pub fn Book.close(edit self, receipt: Receipt) { @open.swap_remove(receipt) }

// Returns the open receipts, for a snapshot that has the windows as they are at `now`.
pub fn Book.snapshot(self, now: Time) -> List<ReceiptChange> {
  var changes = List<ReceiptChange>()
  for _, open in @open {
    if open.until <= now { continue }
    var left = Set<Text>()
    for name, _ in open.reservation.costs {
      if open.reservation.leaves_at(name, @spans) <= now { left.add(name) }
    }

    changes.push(:kept(Reservation { ..open.reservation, left }))
  }

  changes
}
