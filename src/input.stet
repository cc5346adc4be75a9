// A write is refused unless all that was sent is used, since few can be undone. The library does
// that for a JSON body that a handler reads, and these cover the rest.
import error
import json { Json }
import server/http

// No write has a query parameter.
pub fn check_no_query(request: http.Request) {
  (_, query) = request.target().cut('?')
  error.check(query is none or query == some(""), "a write takes no query parameters")
}

// The body of a write that takes none. It's empty or `{}`.
pub data NoBody {}

data NoFields is Json {}

pub NoBody is http.Input {
  source = :body

  fn read(request: http.Request, _name: Str) -> NoBody {
    sent = request.any_sent()
    if not sent.body().is_empty() { _ = sent.json_strict<NoFields>() }
    NoBody {}
  }
}
