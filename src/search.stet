// Filtering and sorting the book.
import filters
import json { Json }
import sql { Row }
import time { Date }
import server/db { Page }
import server/db_query { column }
import server/http { SignedIn }
import server/owned
import server/verbs { Verbs }
import ./access
import ./book { Quote, Status }
import ./terms { Symbol }
import ./turns

pub fn add_routes(edit router: http.Router<Text>) { router.read("GET /quotes", list_quotes) }

pub type Expression = Text where it.size <= 4000

// A quote has to match every part that's given. `filter` is a condition on any of its fields, and
// `sort` lists fields to order by, with a minus sign for descending.
pub data Search is Json, Row, http.Query {
  underlying: Symbol? = none,
  expiry: Date? = none,
  status: Status? = none,
  filter: Expression = "",
  sort: Expression = "",
}

pub type Paging = owned.Wanted<1000>

fn list_quotes(caller: SignedIn<Text>, search: Search, paging: Paging) -> Page<Quote> {
  search.page(caller, paging)
}

pub fn Search.page(self, caller: SignedIn<Text>, paging: Paging) -> Page<Quote> {
  query = @query(caller)
  turns.take_turn(caller.id, :search, () => query.page<Quote>(paging.page()))
}

// Fails with 400 if the filter or the sort order can't be read, or doesn't fit the book's fields.
pub fn Search.query(self, caller: SignedIn<Text>) -> db_query.Query {
  db_query.build("quotes", @condition(), filters.parse_sort(@sort), _ => quote_table(caller))
}

fn Search.condition(self) -> filters.Filter {
  var parts = List<filters.Filter>()
  if @underlying is some(symbol) {
    parts.push(filters.compare("underlying", :equal, :text(symbol)))
  }

  if @expiry is some(day) { parts.push(filters.compare("expiry", :equal, :date(day))) }
  if @status is some(status) {
    parts.push(filters.compare("status", :equal, :text(status.name)))
  }

  if not @filter.is_blank() { parts.push(filters.parse(@filter)) }
  :all_of(parts)
}

fn quote_table(caller: SignedIn<Text>) -> db_query.Table {
  from constants

  db_query.table(
    access.book(caller),
    fields: [
      column("id", :int),
      column("underlying", :text),
      column("kind", :text),
      column("strike", :float),
      column("expiry", :date),
      column("quoted_on", :date),
      column("spot", :float),
      column("rate", :float),
      column("dividend_yield", :float),
      column("price", :float),
      column("status", :text),
      column("volatility", :float),
      column("reason", :text),
      column("lower_bound", :float),
      column("upper_bound", :float),
      column("iterations", :int),
    ],
    rule: filters.everything(),
  )
}
