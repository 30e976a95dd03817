// The routes that save quotes.
import format { Flat }
import json { Json }
import sql { Row }
import server/db { Tx }
import server/http { Created, SignedIn }
import server/row
import server/row_ids { Id }
import server/verbs { Verbs }
import ./access { Quotes }
import ./terms { Terms }

pub fn add_routes(edit router: http.Router<Text>) { router.change("POST /quotes", add_quote) }

pub data Quote is Json, Row { id: Id<Quotes>, terms: Flat<Terms> }

fn add_quote(caller: SignedIn<Text>, edit tx: Tx, new: Terms) -> Created<Quote> {
  id = row.required(tx.execute_one<Id<Quotes>>("select nextval('quote_id_seq')"))
  quote = Quote { id, terms: Flat(new) }
  tx.insert(access.book(caller), quote)
  Created(quote)
}
