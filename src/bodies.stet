// The input for a write that needs no body. A handler with no input for its body would ignore
// whatever was sent, even if that said not to go ahead.
import json { Json }
import server/http { Request }

// No body, an empty one or `{}`. Any other is refused, as it is where a route takes a record.
pub type NoBody {}

data NoMembers is Json {}

pub NoBody is http.Input {
  source = :body

  fn read(request: Request, _name: Str) -> NoBody {
    sent = request.any_sent()
    if not sent.body().is_empty() { _ = sent.read<NoMembers>() }
    NoBody {}
  }
}
