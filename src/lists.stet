// What the lists of panels and drafts share. The libraries ignore a query parameter that they don't
// know, and start over on a cursor that they can't read. A list has to refuse both.
import error
import format
import url
import server/http { Request }
import server/store

pub type PageSize = Int where 1 <= it <= 200

pub const default_page_size: PageSize = 50

const parameter_names<Wanted: http.Query>: List<Str> = format.names_of<Wanted, http.InQuery>()

// Refuses any parameter that isn't a field of Wanted, the record that the query is read into.
pub fn check_parameters<Wanted: http.Query>(request: Request) {
  (_, query) = request.target().cut('?')
  for parameter in url.parse_query(query else "") {
    if not parameter_names<Wanted>.has(parameter.name) {
      refusal = error.new(400, "isn't a known parameter", code: "unknown_name")
      fail error.with_field(refusal, parameter.name)
    }
  }
}

// A row as a list shows it.
pub trait Summary { row_id(self) -> Str }

// Where a page starts. `list` names the list and its filters, since a place in one list would skip
// or repeat rows in another. `last_id` is "" for the first page.
pub data Cursor { list: Text, last_id: Text }

// No row is ever deleted, so a cursor whose id isn't stored was damaged.
pub fn Cursor.read(list: Str, from: Str, is_stored: fn(Str) -> Bool) -> Cursor {
  if from.is_empty() { return Cursor { list, last_id: "" } }
  if from.strip_prefix("{list}.") is some(last_id) and is_stored(last_id) {
    return Cursor { list, last_id }
  }

  fail error.with_field(error.bad_request("isn't a next of this list, with these filters"), "from")
}

// `rows_left` is the list's rows after `last_id`. `summarize` returns none to leave one out.
pub fn Cursor.page<Row: Copy + Owned, Order: store.Order<Text, Row, store.InMemory>, Item: Summary + Owned>(
  self,
  take rows_left: store.Iter<Text, Row, store.InMemory, Order>,
  limit: PageSize,
  summarize: fn(Text, Row) -> Item?,
) -> store.Page<Item> {
  // The store's own cursors aren't used. So this asks for its first page of the rows that are left,
  // and takes its `next` only to mean that there are more.
  var page = rows_left.page("", limit, summarize)
  if page.next is not none {
    page.next = "{@list}.{page.items[page.items.size - 1].row_id()}"
  }

  page
}
