import tasks
import server/scenarios
import ./bodies { quote_json }
import ./desk { fill_book, listed_ids, new_analyst, save_filter, with_server }

with scenarios

const dear_acme: Str =
  `{"name":"Dear ACME","underlying":"ACME","filter":"volatility > 0.1","sort":"-volatility"}`

test "a saved filter pages and exports the book as it is now" {
  with_server(() => {
    ann = new_analyst("ann")
    expect ann.post("/filters", dear_acme).status() == 201
    expect listed_ids(ann, "/filters/1/quotes") == []

    fill_book(ann)
    _ = ann.post("/quotes", quote_json(price: 50.0))
    expect listed_ids(ann, "/filters/1/quotes") == [6, 3, 1]
    same = "underlying=ACME&filter=volatility%3E0.1&sort=-volatility"
    expect ann.get("/filters/1/quotes.csv").body == ann.get("/quotes.csv?{same}").body

    _ = ann.post("/filters", `{"name":"Bad June","expiry":"2027-06-18","status":"rejected"}`)
    expect listed_ids(ann, "/filters/2/quotes") == [5]
    expect listed_ids(ann, "/filters") == [2, 1]

    expect ann.delete("/filters/1").status() == 204
    expect ann.get("/filters/1/quotes").status() == 404
  })
}

test "a filter that can't run, or whose name is taken, isn't saved" {
  with_server(() => {
    ann = new_analyst("ann")
    expect ann.post("/filters", `{"name":"Greeks","filter":"delta > 0.5"}`).status() == 400
    expect ann.post("/filters", `{"name":"Greeks","sort":"delta"}`).status() == 400
    expect ann.post("/filters", `{"name":"Typo","underlier":"ACME"}`).status() == 400
    statuses = tasks.map_index(2, _ => ann.post("/filters", dear_acme).status())
    expect statuses.sorted() == [201, 409]
    expect ann.get("/filters").int_at("items.size") == 1
  })
}

test "a filter's name may have 200 characters, and its condition 4,000 bytes" {
  with_server(() => {
    ann = new_analyst("ann")
    expect save_filter(ann, "é".repeat(200), "").status() == 201
    long_name = save_filter(ann, "é".repeat(201), "")
    expect long_name.status() == 400 and long_name.text_at("field") == "name"

    expect save_filter(ann, "Longest", "price > 0".pad_end(4000)).status() == 201
    long_filter = save_filter(ann, "Too long", "price > 0".pad_end(4001))
    expect long_filter.status() == 400 and long_filter.text_at("field") == "filter"
  })
}

test "an analyst's filters are their own" {
  with_server(() => {
    (ann, bo) = (new_analyst("ann"), new_analyst("bo"))
    _ = ann.post("/filters", dear_acme)
    expect listed_ids(bo, "/filters") == []
    expect bo.get("/filters/1/quotes").status() == 404
    expect bo.get("/filters/1/quotes.csv").status() == 404
    expect bo.delete("/filters/1").status() == 404
    expect bo.post("/filters", dear_acme).status() == 201
  })
}
