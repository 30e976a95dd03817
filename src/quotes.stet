// The routes that save, show, fix and delete quotes.
import json { Json }
import server/db { Tx }
import server/http { Created, SignedIn }
import server/row_ids { Id }
import server/verbs { Verbs }
import ./access { Quotes }
import ./book { Quote }
import ./terms { Submission }

pub fn add_routes(edit router: http.Router<Text>) {
  router.change("POST /quotes", add_quote)
  router.query("GET /quotes/:id", show_quote)
  router.change("PATCH /quotes/:id", fix_quote)
  router.change("DELETE /quotes/:id", delete_quote)

  // "_" is an analyst's session, and "key" is a script's key.
  router.with(http.Options { max_body: 1 << 20, caller_kinds: ["_", "key"] }, group => {
    group.change("POST /quotes/bulk", add_batch)
  })
}

// A quote that can't be solved is saved too, so that a trader can find it and fix it.
fn add_quote(caller: SignedIn<Text>, edit tx: Tx, new: Submission) -> Created<Quote> {
  Created(book.add_all(edit tx, caller, [new])[0])
}

// At this size the reply is under 1 MiB, so it can be kept for a script that retries.
type Submissions = List<Submission> where it.size <= 1000, "must have at most 1000 quotes"

data Batch is Json { quotes: Submissions }
data SavedBatch is Json { quotes: List<Quote> }

fn add_batch(caller: SignedIn<Text>, edit tx: Tx, batch: Batch) -> Created<SavedBatch> {
  Created(SavedBatch { quotes: book.add_all(edit tx, caller, batch.quotes) })
}

fn show_quote(caller: SignedIn<Text>, edit tx: Tx, id: Id<Quotes>) -> Quote {
  book.find(edit tx, caller, id)
}

fn fix_quote(
  caller: SignedIn<Text>,
  edit tx: Tx,
  id: Id<Quotes>,
  patch: http.Patch<Submission>,
) -> Quote {
  book.revise(edit tx, caller, id, patch)
}

fn delete_quote(caller: SignedIn<Text>, edit tx: Tx, id: Id<Quotes>) {
  book.remove(edit tx, caller, id)
}
