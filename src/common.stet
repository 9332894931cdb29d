// What the requests of several routes have in common.
import error
import json { Json }
import server/http
import server/owned

pub type Name = Text
  where 1 <= it.char_count() <= 100 and not it.is_blank(),
    "must have 1 to 100 characters, and can't be blank"

// Reads a list's `after` and `limit` from the query string.
pub type Paging = owned.Wanted<50>

// Every write takes this, so that one with a query parameter gets 400.
pub type NoQuery {}

pub NoQuery is http.Input {
  source = :query

  fn read(request: http.Request, _name: Str) -> NoQuery {
    (_, query) = request.target().cut('?')
    if query is some(text) and not text.is_empty() {
      fail error.bad_request("A write takes no query parameters.")
    }

    NoQuery {}
  }
}

// The body of a write that takes no fields. Any but an empty one or an empty object gets 400.
pub type NoFields {}

data EmptyObject is Json {}

pub NoFields is http.Input {
  source = :body

  fn read(request: http.Request, _name: Str) -> NoFields {
    sent = request.any_sent()
    if not sent.body().is_empty() { _ = sent.json_strict<EmptyObject>() }
    NoFields {}
  }
}

// These bounds are far past any ferry's. They keep every total well inside an Int.
pub type Centimeters = Int where 1 <= it <= 10_000_000
pub type Kilograms = Int where 1 <= it <= 1_000_000_000

// A higher priority is rebooked sooner.
pub type Priority = Int where 0 <= it <= 1000

// A port has one spelling, or rebooking would take "Oban" and "OBAN " for different places.
pub type PortCode = Text
  where 1 <= it.size <= 20 and it.bytes.all(b => b is 'A'..='Z' | '0'..='9'),
    "must be 1 to 20 capital letters or digits"

pub data NewSailing { vessel_id: Int, origin: PortCode, destination: PortCode, departs_at: Moment }

pub NewSailing is Json

// If `step` refuses the request, the refusal names this entry of one of its lists.
pub fn in_entry<R>(list: Literal, at: Int, step: fn() -> R fails error.Error) -> R {
  step() catch refusal { fail error.with_field(refusal, "{list}[{at}]") }
}
