import server/scenarios { Reply }
import ./desk { call_at, fill_book, new_analyst, with_server }

with scenarios

// None of these tests' cells has a comma in it.
fn cells(reply: Reply) -> List<List<Text>> {
  reply.body.trim_prefix("\u{feff}")
    .lines()
    .map(line => { line.split(',').map(cell => copy cell.trim_chars("\"")) })
}

test "an export has the matching quotes, with every digit of each volatility" {
  with_server(() => {
    ann = new_analyst("ann")
    fill_book(ann)
    expect cells(ann.get("/quotes.csv")).size == 6

    exported = ann.get("/quotes.csv?underlying=ACME&expiry=2028-02-29&sort=-id")
    expect exported.header("content-type") == "text/csv; charset=utf-8"
    [header, rejected, solved] = cells(exported) else panic("there are three lines")
    expect header.join(",")
      == "id,underlying,kind,strike,expiry,quoted_on,spot,rate,dividend_yield,price,"
        + "status,volatility,reason,lower_bound,upper_bound,iterations"
    expect rejected[..13].join(",")
      == "2,ACME,call,100,2028-02-29,2027-03-01,100,0.05,0,101,rejected,,above_upper_bound"
    expect solved[11] == ann.get("/quotes/1").json_at("volatility")
  })
}

test "an empty export has its header, and a bad search gets an error" {
  with_server(() => {
    ann = new_analyst("ann")
    expect cells(ann.get("/quotes.csv")).size == 1
    expect ann.get("/quotes.csv?sort=delta").status() == 400
  })
}

test "an underlying can't run as a spreadsheet's formula" {
  with_server(() => {
    ann = new_analyst("ann")
    _ = ann.post("/quotes", call_at(10.0, underlying: "=1+1"))
    expect cells(ann.get("/quotes.csv"))[1][1] == "'=1+1"
  })
}
