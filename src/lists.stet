// What the lists of panels and drafts share. The libraries ignore a query parameter that they don't
// know, and start over on a cursor that they can't read. A list has to refuse both.
import error
import url
import server/http { Request }

pub type PageSize = Int where 1 <= it <= 200

pub fn check_parameters(request: Request, known: [Str]) {
  (_, query) = request.target().cut('?')
  for parameter in url.parse_query(query else "") {
    if not known.has(parameter.name) {
      refusal = error.new(400, "isn't a known parameter", code: "unknown_name")
      fail error.with_field(refusal, parameter.name)
    }
  }
}

// The `next` of a page that ends at this id. `list` names the list and its filters, since a place
// in one list would skip or repeat rows in another.
pub fn cursor(list: Str, id: Str) -> Text { "{list}.{id}" }

// The id that a page comes after, which is "" for the first. No row is ever deleted, so a cursor
// whose id isn't stored was damaged.
pub fn last_id(list: Str, from: Str, is_stored: fn(Str) -> Bool) -> Text {
  if from.is_empty() { return "" }
  if from.strip_prefix("{list}.") is some(id) and is_stored(id) { return id }
  fail error.with_field(error.bad_request("isn't a next of this list, with these filters"), "from")
}
