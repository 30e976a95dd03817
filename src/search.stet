// Filtering and sorting the book.
import error
import filters
import format
import json { Json }
import sql { Row }
import time { Date }
import url
import server/db { Page }
import server/db_query { column }
import server/http { Request, SignedIn }
import server/verbs { Verbs }
import ./access { Quotes }
import ./book { Quote, Reason, Status }
import ./terms { Kind, Symbol }
import ./turns

pub fn add_routes(edit router: http.Router<Text>) { router.read("GET /quotes", list_quotes) }

pub type Expression = Text where it.size <= 4000

// A quote has to match every part that's given. `filter` is a condition on any of its fields, and
// `sort` lists fields to order by, with a minus sign for descending.
pub data Search is Json, Row, http.Query {
  underlying: Symbol? = none,
  expiry: Date? = none,
  status: Status? = none,
  filter: Expression = "",
  sort: Expression = "",
}

const max_page_size = 1000
pub type PageSize = Int where 1 <= it <= max_page_size

// Unlike `owned.Wanted`, this takes an empty `limit` as one that's left out.
pub data Paging is http.Query { limit: PageSize? = none, after: Text? = none }

pub const search_parameters: List<Str> = format.names_of<Search, http.InQuery>()
pub const paging_parameters: List<Str> = format.names_of<Paging, http.InQuery>()

// The router ignores a parameter that no input has, and a search that did so would look like a real
// answer. So each route that searches the book begins with this.
pub fn refuse_other_parameters(request: Request, known: [Str]) {
  (_, query) = request.target().cut('?')
  for parameter in url.parse_query(query else "") {
    if not known.has(parameter.name) {
      fail error.with_field(error.bad_request("this route has no such parameter"), parameter.name)
    }
  }
}

fn list_quotes(
  caller: SignedIn<Text>,
  request: Request,
  search: Search,
  paging: Paging,
) -> Page<Quote> {
  refuse_other_parameters(request, search_parameters + paging_parameters)
  search.page(caller, paging)
}

pub fn Search.page(self, caller: SignedIn<Text>, paging: Paging) -> Page<Quote> {
  query = @query(caller)
  wanted = db.PageRequest { after: paging.after, limit: paging.limit else max_page_size }
  turns.take_turn(caller.id, :search, () => query.page<Quote>(wanted))
}

// Fails with 400 if the filter or the sort order can't be read, or doesn't fit the book's fields.
pub fn Search.query(self, caller: SignedIn<Text>) -> db_query.Query {
  db_query.build("quotes", @condition(), @order(), _ => quote_table(caller))
}

fn Search.condition(self) -> filters.Filter {
  var parts = List<filters.Filter>()
  if @underlying is some(symbol) {
    parts.push(filters.compare("underlying", :equal, :text(Text(symbol))))
  }

  if @expiry is some(day) { parts.push(filters.compare("expiry", :equal, :date(day))) }
  if @status is some(status) {
    parts.push(filters.compare("status", :equal, :text(status.name)))
  }

  if not @filter.is_blank() { parts.push(filters.parse(@filter)) }
  for part in parts { refuse_impossible_words(part) }
  :all_of(parts)
}

// A misspelled word matches nothing, which would look like a real answer. `!=` and `not in` are
// parsed as a `:none_of` around `=` and `in`.
fn refuse_impossible_words(filter: filters.Filter) {
  match filter {
    :all_of(parts) | :any_of(parts) | :none_of(parts) => {
      for part in parts { refuse_impossible_words(part) }
    }
    :compare(:field(field), :equal, :value(value)) => refuse_if_never(field.text, value)
    :compare(:value(value), :equal, :field(field)) => refuse_if_never(field.text, value)
    :one_of(:field(field), values) => for value in values { refuse_if_never(field.text, value) }
    :compare(_, _, _) | :one_of(_, _) | :is_null(_) => {}
    :exists(_, _) => {}  // A quote has no relations, so the query refuses this.
  }
}

fn refuse_if_never(field: Str, value: filters.Value) {
  :text(word) = value else return
  is_possible = match field {
    "kind" => Kind.from_name(word) is not none
    "status" => Status.from_name(word) is not none
    "reason" => Reason.from_name(word) is not none
    else => true
  }

  if is_possible { return }
  why = error.any_text("a quote's {field} is never {quoted_line(word)}")
  fail error.with_field(error.bad_request(why), "filter")
}

// A field that a search can name. It's optional if some quotes have no value in it.
data Field { column: db_query.FieldOf<Quotes>, is_optional: Bool = false }

const fields: List<Field> = [
  Field { column: column("id", :int) },
  Field { column: column("underlying", :text) },
  Field { column: column("kind", :text) },
  Field { column: column("strike", :float) },
  Field { column: column("expiry", :date) },
  Field { column: column("quoted_on", :date) },
  Field { column: column("spot", :float) },
  Field { column: column("rate", :float) },
  Field { column: column("dividend_yield", :float) },
  Field { column: column("price", :float) },
  Field { column: column("status", :text) },
  Field { column: column("volatility", :float), is_optional: true },
  Field { column: column("reason", :text), is_optional: true },
  Field { column: column("lower_bound", :float), is_optional: true },
  Field { column: column("upper_bound", :float), is_optional: true },
  Field { column: column("iterations", :int) },
  Field { column: column("tick", :float) },
  Field { column: column("vega", :float), is_optional: true },
  Field { column: column("firm", :bool) },
]

// A quote with no value comes last, whichever way its field is sorted. Asking that of a field that
// always has a value would keep Postgres from using its index.
fn Search.order(self) -> List<filters.Sort> {
  filters.parse_sort(@sort).map(key => {
    is_optional = fields.any(field => field.is_optional and key.path.has(field.column.name))
    filters.Sort { ..key, null_is_smallest: key.descending and is_optional }
  })
}

fn quote_table(caller: SignedIn<Text>) -> db_query.Table {
  from constants

  db_query.table(
    access.book(caller),
    fields: fields.map(field => copy field.column),
    rule: filters.everything(),
  )
}
