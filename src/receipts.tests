fn book_with(places: Size) -> Book {
  Book(Map.of_pairs([("short", 10), ("long", 100)]), 0, places)
}

fn Book.reserve(edit self, names: [Text], now: Time) -> Receipt {
  reservation = @draft(Map.of(names, name => (name, Cost(5))))
  _ = @add(Reservation { ..reservation, charged_at: now }, now)
  reservation.receipt
}

fn Book.is_open(self, receipt: Receipt, now: Time) -> Bool { @find(receipt, now) is not none }

test "a receipt is open until its grant has left all of its windows" {
  var book = book_with(3)
  receipt = book.reserve(["short", "long"], 7)
  expect book.is_open(receipt, 106) and not book.is_open(receipt, 107)
  expect book.snapshot(16) is [:kept(early)] and early.left.is_empty()
  expect book.snapshot(17) is [:kept(late)] and late.left.keys() == ["short"]
  expect book.snapshot(107).is_empty()
}

type Step = reserve(is_long: Bool) | report(u8) | wait(u8)

test "one more closes the oldest, and those that are reported or have run out don't count" (
  steps: List<Step>,
) {
  var book = book_with(3), now = 0, given = List<Receipt>(), open = List<(Receipt, Int)>()
  for step in steps {
    match step {
      :reserve(is_long) => {
        receipt = book.reserve([if is_long { "long" } else { "short" }], now)
        expect not given.has(receipt)
        given.push(receipt)
        open.push((receipt, now + if is_long { 100 } else { 10 }))
        if open.size > 3 { _ = open.remove(0) }
      }
      :report(choice) => if not open.is_empty() { book.close(open.remove(choice % open.size).0) }
      :wait(time) => now += time % 16
    }

    open.retain(each => each.1 > now)
    expect given.filter(receipt => book.is_open(receipt, now)) == open.map(each => each.0)
  }
}

test "a report gives back the difference, on the limits that it names" {
  var book = book_with(1)
  reservation = book.draft(Map.of_pairs([("a", 5), ("b", 5), ("c", 5)]))
  expect reservation.unspent(Map.of_pairs([("a", 1), ("b", 5)])) == Map.of_pairs([("a", 4)])
  expect reservation.unspent(Map.of_pairs([("a", 0), ("b", 6)])) fails :above_reserved("b", 5)
  expect reservation.unspent(Map.of_pairs([("d", 0)])) fails :not_reserved("d")
}
