// Exporting quotes as CSV.
import csv { Csv }
import time
import unicode
import server/db
import server/http { Request, SignedIn }
import server/sheets
import server/verbs { Verbs }
import ./book { Quote }
import ./search { Search, refuse_other_parameters, search_parameters }
import ./turns

// An export holds a database connection until its client has read it all, so it has a time limit.
pub const limits = http.Options { time_limit: 10m, priority: :low }

pub fn add_routes(edit router: http.Router<Text>) {
  router.with(limits, group => group.stream("GET /quotes.csv", export_quotes))
}

fn export_quotes(caller: SignedIn<Text>, edit out: http.Stream, request: Request, search: Search) {
  refuse_other_parameters(request, search_parameters)
  send(caller, edit out, search)
}

// The rows come from one snapshot, so none is missed or repeated if the book changes meanwhile.
pub fn send(caller: SignedIn<Text>, edit out: http.Stream, search: Search) {
  matches = search.query(caller).select<Quote>()
  head = http.bytes(200, sheets.content_type, []).as_attachment("quotes.csv")
  turns.take_turn(caller.id, :export, () => out.send_with(head, to => {
    var sheet = Sheet.new()
    to.add(sheet.header())
    db.each_batch(matches, (quotes: List<Quote>) => to.add(sheet.rows(quotes)))
  }))
}

// A writer for people puts a ' before most names that a spreadsheet would alter, but not before one
// that it would take for a date, such as DEC27. Calling the column `:codes` gives DEC27 its ', but
// also gives one to every other name with a digit, such as SX5E. So there are two writers, and only
// a quote whose name looks like a date goes through the one with `:codes`.
type Sheet { usual: csv.Writer, for_date_like_names: csv.Writer }

fn Sheet.new() -> Sheet {
  var for_date_like_names = csv.Writer.for_people(',', [:general, :codes])  // id, underlying
  for_date_like_names.use_header(csv.column_names<Quote>())
  Sheet { usual: csv.Writer.for_people(','), for_date_like_names }
}

// This has to come before any rows.
fn Sheet.header(edit self) -> Text {
  @usual.write_header<Quote>()
  "\u{feff}{@usual.take_text()}"  // Excel needs this mark to read UTF-8.
}

fn Sheet.rows(edit self, quotes: [Quote]) -> Text {
  var text = ""
  for quote in quotes {
    name = Str(quote.terms.value.underlying)
    edit writer = if looks_like_a_date(name) { @for_date_like_names } else { @usual }
    writer.write_record(quote) catch _ { panic("a quote fits a row") }
    text.add(writer.take_text())
  }

  text
}

// Whether a name has a digit, and its letters are an English month's, as in DEC27 or 1-Sept.
fn looks_like_a_date(name: Str) -> Bool {
  if not name.bytes.any(byte => byte.is_digit()) { return false }
  var letters = ""
  for c in name.chars {
    if unicode.is_letter(c) { letters.push_char(c) }
  }

  letters.equals_no_case_ascii("Sept") or time.month_names.any(month => {
    letters.equals_no_case_ascii(month) or letters.equals_no_case_ascii(month.first_bytes(3))
  })
}
