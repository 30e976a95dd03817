// Exporting quotes as CSV.
import csv { Csv }
import server/db
import server/http { Request, SignedIn }
import server/sheets
import server/verbs { Verbs }
import ./book { Quote }
import ./search { Search, refuse_other_parameters, search_parameters }
import ./turns

// An export holds a database connection until its client has read it all, so it has a time limit.
pub const limits = http.Options { time_limit: 10m, priority: :low }

pub fn add_routes(edit router: http.Router<Text>) {
  router.with(limits, group => group.stream("GET /quotes.csv", export_quotes))
}

fn export_quotes(caller: SignedIn<Text>, edit out: http.Stream, request: Request, search: Search) {
  refuse_other_parameters(request, search_parameters)
  send(caller, edit out, search)
}

// The rows come from one snapshot, so none is missed or repeated if the book changes meanwhile.
pub fn send(caller: SignedIn<Text>, edit out: http.Stream, search: Search) {
  matches = search.query(caller).select<Quote>()
  head = http.bytes(200, sheets.content_type, []).as_attachment("quotes.csv")
  turns.take_turn(caller.id, :export, () => out.send_with(head, to => {
    var sheet = csv.Writer.for_people(',')
    sheet.write_header<Quote>()
    to.add("\u{feff}{sheet.take_text()}")  // Excel needs this mark to read UTF-8.
    db.each_batch(matches, (quotes: List<Quote>) => {
      for quote in quotes {
        sheet.write_record(quote) catch _ { panic("a quote fits a row") }
      }

      to.add(sheet.take_text())
    })
  }))
}
