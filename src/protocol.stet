// The lines that go over the socket. A connection carries one request, and then its replies.
import ./window { Cost, max_span }

pub const max_line_bytes = 16_384

pub type Name = Text where is_name(it), "a limit's name is 1 to 64 letters, digits and . _ -"
pub type Names = List<Name> where it.size > 0, "name at least one limit"
pub type PauseMs = Int where 0 <= it <= max_span / 1000

fn is_name(text: Str) -> Bool {
  1 <= text.size <= 64
    and text.bytes.all(byte => byte.is_letter() or byte.is_digit() or byte is '.' | '_' | '-')
}

pub type Request =
  | acquire(Cost, Names)
  | estimate(Cost, Names)
  | refused(PauseMs, Names)
  | resume(Names)
  | status

pub type Reply =
  | wait(ms: Size)
  | go
  | ok
  | limit(Text)        // one line of the status
  | impossible(Text)   // the call could never fit
  | invalid(Text)      // the request is wrong
  | unavailable(Text)  // the same request may work later

pub fn Request.line(self) -> Text {
  match self {
    :acquire(cost, names) => "acquire {cost} {names.join(" ")}\n"
    :estimate(cost, names) => "estimate {cost} {names.join(" ")}\n"
    :refused(pause, names) => "refused {pause} {names.join(" ")}\n"
    :resume(names) => "resume {names.join(" ")}\n"
    :status => "status\n"
  }
}

pub fn parse_request(line: [u8]) -> Request? {
  words = (try line.utf8()).words().list()
  match words {
    ["acquire", cost, ..] => :acquire(try parse_cost(cost), try parse_names(words[2..]))
    ["estimate", cost, ..] => :estimate(try parse_cost(cost), try parse_names(words[2..]))
    ["refused", pause, ..] => :refused(try parse_pause(pause), try parse_names(words[2..]))
    ["resume", ..] => :resume(try parse_names(words[1..]))
    ["status"] => :status
    else => none
  }
}

pub fn parse_cost(word: Str) -> Cost? { Cost.of(try word.parse_digits(10)) }

fn parse_pause(word: Str) -> PauseMs? { PauseMs.of(try word.parse_digits(10)) }

fn parse_names(words: [Str]) -> Names? {
  var names = List<Name>()
  for word in words { names.push(try Name.of(word)) }
  Names.of(names)
}

pub fn Reply.line(self) -> Text {
  match self {
    :wait(ms) => "wait {ms}\n"
    :go => "go\n"
    :ok => "ok\n"
    :limit(text) => "limit {text}\n"
    :impossible(reason) => "impossible {reason}\n"
    :invalid(reason) => "invalid {reason}\n"
    :unavailable(reason) => "unavailable {reason}\n"
  }
}

pub fn parse_reply(line: [u8]) -> Reply? {
  match (try line.utf8()).cut(' ') {
    ("wait", some(ms)) => :wait(try Size.of(try ms.parse_digits(10)))
    ("go", none) => :go
    ("ok", none) => :ok
    ("limit", some(text)) => :limit(text)
    ("impossible", some(reason)) => :impossible(reason)
    ("invalid", some(reason)) => :invalid(reason)
    ("unavailable", some(reason)) => :unavailable(reason)
    else => none
  }
}
