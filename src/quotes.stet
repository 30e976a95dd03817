// The routes that save, show, fix and delete quotes.
import json { Json }
import server/db { Tx }
import server/http { Created, SignedIn }
import server/row_ids { Id }
import server/verbs { Verbs }
import ./access { Quotes, Submitter }
import ./book { Quote }
import ./previous { WithPrevious }
import ./terms { Submission }

pub fn add_routes(edit router: http.Router<Text>) {
  router.change("POST /quotes", add_quote)
  router.query("GET /quotes/:id", show_quote)
  router.change("PATCH /quotes/:id", fix_quote)
  router.change("DELETE /quotes/:id", delete_quote)

  // "_" is an analyst's session, and "key" is a script's key.
  router.with(http.Options { max_body: 1 << 20, caller_kinds: ["_", "key"] }, group => {
    group.change_after("POST /quotes/bulk", look_back, add_batch)
  })
}

// A quote that can't be solved is saved too, so that a trader can find it and fix it.
fn add_quote(caller: SignedIn<Text>, edit tx: Tx, new: Submission) -> Created<WithPrevious> {
  saved = book.add_all(edit tx, caller, [new])
  Created(previous.in_book(edit tx, caller, saved[0]))
}

// At this size the reply is under 1 MiB, so it can be kept for a script that retries. With the
// longest names and numbers it's only just under, so there's no room for another field in a quote.
type Submissions = List<Submission> where it.size <= 1000, "must have at most 1000 quotes"

data Batch is Json { quotes: Submissions }

// Where a batch's previous quotes were looked for. The book includes the batch.
type Source = batch | book

data SavedBatch is Json { quotes: List<WithPrevious>, previous_from: Source }

// A batch that's about to be saved, and the book's quotes that its reply may show. Those are none
// if the book wasn't looked at.
data Pending { batch: Batch, earlier: List<Quote>? }

// This runs before the batch's transaction. Inside it, so many reads would make batches that are
// sent at once conflict, and be saved one at a time.
fn look_back(caller: Submitter, take _: http.CallKey, batch: Batch) -> Pending {
  claim if succeeds { (result.earlier is none) == caller.is_script() }

  if caller.is_script() { return Pending { batch, earlier: none } }
  wanted = batch.quotes.map(sent => sent.terms.value)
  Pending { batch, earlier: db.snapshot(tx => previous.latest_before(edit tx, caller.by, wanted)) }
}

fn add_batch(caller: Submitter, edit tx: Tx, pending: Pending) -> Created<SavedBatch> {
  claim never uses access.book
  claim if succeeds {
    (result.value.previous_from is :batch) == (pending.earlier is none)
  }

  saved = book.add_all(edit tx, caller.by, pending.batch.quotes)
  Created(match pending.earlier {
    some(earlier) => SavedBatch {
      quotes: previous.among(earlier + saved, saved),
      previous_from: :book,
    }
    none => SavedBatch { quotes: previous.among(saved, saved), previous_from: :batch }
  })
}

fn show_quote(caller: SignedIn<Text>, edit tx: Tx, id: Id<Quotes>) -> WithPrevious {
  quote = book.find(edit tx, caller, id)
  previous.in_book(edit tx, caller, quote)
}

fn fix_quote(
  caller: SignedIn<Text>,
  edit tx: Tx,
  id: Id<Quotes>,
  patch: http.Patch<Submission>,
) -> WithPrevious {
  fixed = book.revise(edit tx, caller, id, patch)
  previous.in_book(edit tx, caller, fixed)
}

fn delete_quote(caller: SignedIn<Text>, edit tx: Tx, id: Id<Quotes>) {
  book.remove(edit tx, caller, id)
}
