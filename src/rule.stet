// A limit as the operator writes it, such as api.hour=1000/1h.
import time
import ./protocol { Name }
import ./window { Cost, Span }

pub data Rule { name: Name, capacity: Cost, span: Span }

pub Rule is Shown {
  fn text(self) -> Text { "{@name}={@capacity}/{time.format_duration(@span * 1us)}" }
}

pub Rule is FromText {
  misfit = "must be NAME=AMOUNT/WINDOW, as in api.hour=1000/1h"

  fn read(text: Str) -> Rule? {
    (name, some(rate)) = text.cut('=') else return none
    (capacity, some(span)) = rate.cut('/') else return none
    Rule {
      name: try Name.of(name),
      capacity: try protocol.parse_cost(capacity),
      span: try Span.of((try time.parse_duration(span)).micros()),
    }
  }
}

expect Rule.read("api.day=5000/1d")
  == Rule { name: "api.day", capacity: 5000, span: 86_400_000_000 }

expect Rule.read(each("a", "a=1", "=1/1s", "a b=1/1s", "a=0/1s", "a=1/0s", "a=1/-1s", "a=1/s"))
  is none
