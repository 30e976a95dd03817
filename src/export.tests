import csv
import json
import tasks
import server/scenarios { Reply, TestClient, wait, write }
import ./bodies { batch_of, quote_json }
import ./desk { disable, fill_book, new_analyst, signed_in, with_server }

with scenarios

fn cells(reply: Reply) -> List<List<Text>> { csv.rows(reply.body.trim_prefix("\u{feff}"), ',') }

const column_names: Str =
  "id,underlying,kind,strike,expiry,quoted_on,spot,rate,dividend_yield,price,"
    + "status,volatility,reason,lower_bound,upper_bound,iterations,tick,vega,firm"

test "an export has the matching quotes, with every digit of each volatility" {
  with_server(() => {
    ann = new_analyst("ann")
    fill_book(ann)
    expect cells(ann.get("/quotes.csv")).size == 6

    exported = ann.get("/quotes.csv?underlying=ACME&expiry=2028-02-29&sort=-id")
    expect exported.header("content-type") == "text/csv; charset=utf-8"
    [header, rejected, solved] = cells(exported) else panic("there are three lines")
    expect header.join(",") == column_names
    expect rejected[..13].join(",")
      == "2,ACME,call,100,2028-02-29,2027-03-01,100,0.05,0,101,rejected,,above_upper_bound"
    expect solved[11] == ann.get("/quotes/1").json_at("volatility")
    expect solved[16..].join(",") == "0.01,{ann.get("/quotes/1").json_at("vega")},true"
    expect rejected[16..].join(",") == "0.01,,false"
  })
}

test "an empty export is a file with just its header, and a bad search gets an error" {
  with_server(() => {
    ann = new_analyst("ann")
    exported = ann.get("/quotes.csv")
    expect exported.header("content-disposition")
      == `attachment; filename="quotes.csv"; filename*=UTF-8''quotes.csv`
    expect exported.bytes() == concat([[0xef, 0xbb, 0xbf], column_names, "\r\n"])
    expect ann.get("/quotes.csv?sort=delta").status() == 400
  })
}

test "an underlying can't run as a spreadsheet's formula" {
  with_server(() => {
    ann = new_analyst("ann")
    _ = ann.post("/quotes", quote_json(underlying: "=1+1", price: 10.0))
    expect cells(ann.get("/quotes.csv"))[1][1] == "'=1+1"
  })
}

test "an export keeps a spreadsheet from altering a name, and the list has it as it is" {
  name = each("0700", "TRUE")
  with_server(() => {
    ann = new_analyst("ann")
    _ = ann.post("/quotes", quote_json(underlying: name, price: 10.0))
    expect cells(ann.get("/quotes.csv"))[1][1] == "'{name}"
    expect ann.get("/quotes").text_at("items.0.underlying") == name
  })
}

// Saves a quote on each name, and returns how an export writes them.
fn exported_names(names: [Text]) -> List<Text> {
  ann = new_analyst("ann")
  saved =
    ann.post("/quotes/bulk", batch_of(names.map(name => quote_json(underlying: name, price: 10.0))))
  expect saved.status() == 201
  listed = json.parse(ann.get("/quotes").body)
  for i, name in names {
    expect listed.at("items").item(i).at("underlying").text() == name
  }

  cells(ann.get("/quotes.csv"))[1..].map(row => copy row[1])
}

test "an export keeps a spreadsheet from turning a name into a date" {
  marked: List<Text> = [
    "DEC27", "MAR12", "Mar-27", "DEC 27", "27dec", "1-Sept", "March 2027", "0700",
  ]
  bare: List<Text> = ["ESZ7", "SX5E", "7203.T", "7203", "MAY", "DECK2", "DEC27C"]
  with_server(() => expect exported_names(marked + bare) == marked.map(name => "'{name}") + bare)
}

const months: Str = "january february march april may june july august september october november "
  + "december jan feb mar apr jun jul aug sep sept oct nov dec"

const near_months: Str = "ma marc janu septe decs xdec decé dec株 mai marmar"

// Something that's not a letter, and the place among a word's letters where it goes.
data Filler { pick: Int, place: Int } where 0 <= pick < 14, 0 <= place <= 9
type Fillers = List<Filler> where it.size <= 4

const filler_texts: [Str] = [
  "0", "7", "27", "2027", "-", "- -", "/", ".", "+", "=", "'", "\"", ",=", "€",
]

fn disguised(word: Str, capitals: u16, fillers: [Filler]) -> Text {
  var pieces = word.char_list().map(letter => "{letter}")
  for i, edit piece in pieces {
    if (capitals >> i) & 1 == 1 { piece = piece.upper_ascii() }
  }

  for filler in fillers {
    pieces.insert(min(filler.place, pieces.size), filler_texts[filler.pick])
  }

  pieces.join("")
}

// How the CSV library writes a name that it's told nothing about.
fn as_a_word(name: Text) -> Text {
  var sheet = csv.Writer.for_people(',', [:words])
  sheet.write_row([name])
  csv.rows(sheet.take_text(), ',')[0][0]
}

test "a month with a digit gets one ', however it's written, and a near miss is written as any word is" (
  capitals: u16,
  fillers: Fillers,
) {
  set_time_limit(2m)
  has_digit = fillers.any(filler => filler.pick < 4)
  var names = List<Text>(), expected = List<Text>()
  for word in "{months} {near_months}".words() {
    name = disguised(word, capitals, fillers)
    usual = as_a_word(name)
    is_date = has_digit and months.words().has(word)
    expected.push(if is_date and not usual.starts_with("'") { "'{usual}" } else { usual })
    names.push(name)
  }

  with_server(() => expect exported_names(names) == expected)
}

// Saves quotes 1 to 3000. Their export is about five times what a scene's connection holds unread.
fn fill_large_book(analyst: TestClient) {
  for price in [10.0, 11.0, 12.0] {
    expect analyst.post("/quotes/bulk", batch_of(List.filled(1000, quote_json(price: price))))
        .status()
      == 201
  }
}

// Asks for an export and reads none of it, so that the server is held up partway through.
fn begin_export(analyst: TestClient, path: Str, connection: Str = "slow reader") {
  headers = analyst.headers.map(((name, value)) => "{name}: {value}\r\n").join("")
  _ = write(connection, "GET {path} HTTP/1.1\r\nhost: 127.0.0.1\r\n{headers}\r\n", 0s)
  wait(2s)
}

fn finish_export() -> Reply {
  [reply] = write("slow reader", "", 5s) else panic("there's one reply")
  reply
}

test "an export shows the book as it was, while quotes are fixed, deleted and added" {
  set_time_limit(2m)
  path = each("/quotes.csv", "/quotes.csv?status=solved&sort=price", "/filters/1/quotes.csv")
  with_server(() => {
    (ann, bo) = (new_analyst("ann"), new_analyst("bo"))
    _ = ann.post("/filters", `{"name":"Marks","status":"solved","sort":"price"}`)
    fill_large_book(ann)
    before = ann.get(path)
    expect cells(before).size == 3001

    // Quotes 1 to 3 have been sent by now, and those from 2998 haven't. These changes move a quote
    // each way across that line, and take one on each side out of the search and out of the book.
    begin_export(ann, path)
    statuses = tasks.map_index(7, i => match i {
      0 => bo.patch("/quotes/1", `{"price":13}`).status()
      1 => bo.patch("/quotes/3000", `{"price":9}`).status()
      2 => bo.patch("/quotes/2", `{"price":101}`).status()
      3 => bo.patch("/quotes/2999", `{"price":101}`).status()
      4 => bo.delete("/quotes/3").status()
      5 => bo.delete("/quotes/2998").status()
      else => bo.post("/quotes", quote_json(price: 14.0)).status()
    })

    expect statuses == [200, 200, 200, 200, 204, 204, 201]
    expect finish_export().body == before.body
    expect ann.get(path).body != before.body
  })
}

// This also shows that `begin_export` does leave an export unfinished.
test "a stalled export is cut off, and can't be taken for a whole one" {
  set_time_limit(2m)
  with_server(() => {
    ann = new_analyst("ann")
    fill_large_book(ann)
    begin_export(ann, "/quotes.csv")
    wait(90s)
    expect finish_export().end is :truncated
  })
}

test "an export is cut off soon after its analyst is shut out" {
  set_time_limit(2m)
  with_server(() => {
    (ann, admin) = (new_analyst("ann"), signed_in("admin"))
    fill_large_book(ann)
    begin_export(ann, "/quotes.csv")
    expect disable(admin, "ann") == 204
    wait(31s)
    expect finish_export().end is :truncated
  })
}

test "one analyst's slow downloads don't hold up another's export" {
  set_time_limit(2m)
  with_server(() => {
    (ann, bo) = (new_analyst("ann"), new_analyst("bo"))
    fill_large_book(ann)
    for i in 0..4 { begin_export(ann, "/quotes.csv", "slow reader {i}") }
    began = Clock.monotonic()
    expect cells(bo.get("/quotes.csv?filter=id%3D1")).size == 2
    expect Clock.monotonic() - began < 1s
  })
}

test "an analyst's next export begins when their last one ends" {
  set_time_limit(2m)
  with_server(() => {
    ann = new_analyst("ann")
    fill_large_book(ann)
    begin_export(ann, "/quotes.csv")
    (first, second) = tasks.all(
      () => {
        wait(10s)
        finish_export()
      },
      () => ann.get("/quotes.csv"),
    )

    expect cells(first).size == 3001 and second.body == first.body
  })
}
