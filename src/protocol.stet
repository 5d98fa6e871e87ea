// The lines that go over the socket. A connection carries one request, and then its replies.
import ./pacer { Costs }
import ./receipts { Spent }
import ./window { Amount, Cost, max_span }

pub const max_line_bytes = 16_384

pub type Name = Text where is_name(it), "a limit's name is 1 to 64 letters, digits and . _ -"
pub type Names = List<Name> where it.size > 0, "name at least one limit"
pub type Receipt = Text where is_receipt(it), "a receipt is 1 to 64 letters and digits"
pub type PauseMs = Int where 0 <= it <= max_span / 1000

fn is_name(text: Str) -> Bool {
  1 <= text.size <= 64
    and text.bytes.all(byte => byte.is_letter() or byte.is_digit() or byte is '.' | '_' | '-')
}

fn is_receipt(text: Str) -> Bool {
  1 <= text.size <= 64 and text.bytes.all(byte => byte.is_letter() or byte.is_digit())
}

// A limit as a call names it. Without a cost of its own, it takes the call's.
pub data Term { name: Name, cost: Cost? = none }
pub type Terms = List<Term> where it.size > 0, "name at least one limit"

pub Term is Shown {
  fn text(self) -> Text {
    if @cost is some(cost) { "{@name}={cost}" } else { @name }
  }
}

pub Term is FromText {
  misfit = "must be NAME or NAME=COST. A name is 1 to 64 letters, digits and . _ -, and a cost is from 1 to 10^15"

  fn read(text: Str) -> Term? {
    (name, cost) = text.cut('=')
    var term = Term { name: try Name.of(name) }
    if cost is some(digits) { term.cost = try parse_cost(digits) }
    term
  }
}

// What a call really took from one limit.
pub data Expense { name: Name, amount: Amount }
pub type Expenses = List<Expense> where it.size > 0, "name at least one limit"

pub Expense is Shown {
  fn text(self) -> Text { "{@name}={@amount}" }
}

pub Expense is FromText {
  misfit = "must be NAME=COST, as in tokens=500"

  fn read(text: Str) -> Expense? {
    (name, some(digits)) = text.cut('=') else return none
    Expense { name: try Name.of(name), amount: try Amount.of(try digits.parse_digits(10)) }
  }
}

// A request names this limit twice, and the costs don't agree.
pub data TwoCosts { name: Text }

pub fn costs_of(call_cost: Cost, terms: [Term]) -> Costs {
  claim if succeeds {
    every term in terms { result.get(term.name) == (term.cost else call_cost) }
  }

  claim if succeeds {
    every name, _ in result { terms.any(term => term.name == name) }
  }

  var costs = Map<Text, Cost>()
  for term in terms {
    cost = term.cost else call_cost
    if costs.get_or_insert(term.name, cost) != cost { fail TwoCosts { name: term.name } }
  }

  costs
}

pub fn spent_of(expenses: [Expense]) -> Spent {
  var spent = Map<Text, Amount>()
  for expense in expenses {
    if spent.get_or_insert(expense.name, expense.amount) != expense.amount {
      fail TwoCosts { name: expense.name }
    }
  }

  spent
}

pub type Request =
  | acquire(Cost, Terms)
  | reserve(Cost, Terms)
  | try(Cost, Terms)
  | spent(Receipt, Expenses)
  | estimate(Cost, Terms)
  | refused(PauseMs, Names)
  | resume(Names)
  | status

pub type Reply =
  | wait(ms: Size)
  | go(Receipt?)
  | ok
  | busy               // a try's limits can't spare its costs
  | stale              // the receipt isn't open
  | limit(Text)        // one line of the status
  | impossible(Text)   // the call could never fit
  | invalid(Text)      // the request is wrong
  | unavailable(Text)  // the same request may work later

pub fn Request.line(self) -> Text {
  match self {
    :acquire(cost, terms) => "acquire {cost} {as_words(terms)}\n"
    :reserve(cost, terms) => "reserve {cost} {as_words(terms)}\n"
    :try(cost, terms) => "try {cost} {as_words(terms)}\n"
    :spent(receipt, expenses) => "spent {receipt} {as_words(expenses)}\n"
    :estimate(cost, terms) => "estimate {cost} {as_words(terms)}\n"
    :refused(pause, names) => "refused {pause} {names.join(" ")}\n"
    :resume(names) => "resume {names.join(" ")}\n"
    :status => "status\n"
  }
}

fn as_words<T: Shown>(items: [T]) -> Text { items.map(item => "{item}").join(" ") }

pub fn parse_request(line: [u8]) -> Request? {
  words = (try line.utf8()).words().list()
  match words {
    ["acquire", cost, ..] => :acquire(try parse_cost(cost), try parse_terms(words[2..]))
    ["reserve", cost, ..] => :reserve(try parse_cost(cost), try parse_terms(words[2..]))
    ["try", cost, ..] => :try(try parse_cost(cost), try parse_terms(words[2..]))
    ["spent", receipt, ..] => :spent(try Receipt.of(receipt), try parse_expenses(words[2..]))
    ["estimate", cost, ..] => :estimate(try parse_cost(cost), try parse_terms(words[2..]))
    ["refused", pause, ..] => :refused(try parse_pause(pause), try parse_names(words[2..]))
    ["resume", ..] => :resume(try parse_names(words[1..]))
    ["status"] => :status
    else => none
  }
}

pub fn parse_cost(word: Str) -> Cost? { Cost.of(try word.parse_digits(10)) }

fn parse_pause(word: Str) -> PauseMs? { PauseMs.of(try word.parse_digits(10)) }

fn parse_names(words: [Str]) -> Names? { Names.of(try parse_all(words, word => Name.of(word))) }

fn parse_terms(words: [Str]) -> Terms? { Terms.of(try parse_all(words, Term.read)) }

fn parse_expenses(words: [Str]) -> Expenses? { Expenses.of(try parse_all(words, Expense.read)) }

fn parse_all<T>(words: [Str], parse: fn(Str) -> T?) -> List<T>? {
  var items = List<T>()
  for word in words { items.push(try parse(word)) }
  items
}

pub fn Reply.line(self) -> Text {
  match self {
    :wait(ms) => "wait {ms}\n"
    :go(none) => "go\n"
    :go(some(receipt)) => "go {receipt}\n"
    :ok => "ok\n"
    :busy => "busy\n"
    :stale => "stale\n"
    :limit(text) => "limit {text}\n"
    :impossible(reason) => "impossible {reason}\n"
    :invalid(reason) => "invalid {reason}\n"
    :unavailable(reason) => "unavailable {reason}\n"
  }
}

pub fn parse_reply(line: [u8]) -> Reply? {
  match (try line.utf8()).cut(' ') {
    ("wait", some(ms)) => :wait(try Size.of(try ms.parse_digits(10)))
    ("go", none) => :go(none)
    ("go", some(receipt)) => :go(try Receipt.of(receipt))
    ("ok", none) => :ok
    ("busy", none) => :busy
    ("stale", none) => :stale
    ("limit", some(text)) => :limit(text)
    ("impossible", some(reason)) => :impossible(reason)
    ("invalid", some(reason)) => :invalid(reason)
    ("unavailable", some(reason)) => :unavailable(reason)
    else => none
  }
}
