// An analyst saves a search under a name, and runs it against the book as it then is.
import error
import format { Flat }
import json { Json }
import sql { Row }
import server/db { Page, Tx }
import server/http { Created, Request, SignedIn }
import server/owned
import server/row_ids { Id }
import server/verbs { Verbs }
import ./access { SavedFilters }
import ./book { Quote }
import ./export
import ./search { Paging, Search, paging_parameters, refuse_other_parameters }

pub fn add_routes(edit router: http.Router<Text>) {
  router.change("POST /filters", add_filter)
  router.read("GET /filters", list_filters)
  router.change("DELETE /filters/:id", delete_filter)
  router.read("GET /filters/:id/quotes", run_filter)
  router.with(export.limits, group => group.stream("GET /filters/:id/quotes.csv", export_filter))
}

type Name = Text where 1 <= it.char_count() <= 200

data NewFilter is Json { name: Name, search: Flat<Search> }
data SavedFilter is Json, Row { id: Id<SavedFilters>, name: Text, search: Flat<Search> }

fn add_filter(caller: SignedIn<Text>, edit tx: Tx, new: NewFilter) -> Created<SavedFilter> {
  wanted = new.search.value
  _ = wanted.query(caller)  // A filter that can't run is refused now, and not when it's needed.
  Created(
    tx.execute_one<SavedFilter>("""
      insert into {access.own_filters(caller)} (name, underlying, expiry, status, filter, sort)
      values (
        {new.name}, {wanted.underlying}, {wanted.expiry}, {wanted.status}, {wanted.filter},
        {wanted.sort})
      on conflict (owner_id, name) do nothing returning *
      """)
      else fail error.conflict("You already have a filter with that name.", code: "name_taken")
  )
}

fn list_filters(caller: SignedIn<Text>, paging: owned.Wanted<1000>) -> Page<SavedFilter> {
  db.page<SavedFilter>(access.own_filters(caller), "name", paging.page())
}

fn delete_filter(caller: SignedIn<Text>, edit tx: Tx, id: Id<SavedFilters>) {
  tx.must_change("delete from {access.own_filters(caller)} where id = {id}")
}

// Another analyst's filter gets 404, as if it didn't exist.
fn saved_search(caller: SignedIn<Text>, id: Id<SavedFilters>) -> Search {
  error.found(db.one<Search>("select * from {access.own_filters(caller)} where id = {id}"))
}

fn run_filter(
  caller: SignedIn<Text>,
  request: Request,
  id: Id<SavedFilters>,
  paging: Paging,
) -> Page<Quote> {
  refuse_other_parameters(request, paging_parameters)
  saved_search(caller, id).page(caller, paging)
}

fn export_filter(
  caller: SignedIn<Text>,
  edit out: http.Stream,
  request: Request,
  id: Id<SavedFilters>,
) {
  refuse_other_parameters(request, [])
  export.send(caller, edit out, saved_search(caller, id))
}
