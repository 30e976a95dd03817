import server/scenarios
import ./desk { fill_book, listed_ids, new_analyst, with_server }

with scenarios

test "the book is filtered by underlying, expiry and status" {
  with_server(() => {
    ann = new_analyst("ann")
    fill_book(new_analyst("bo"))
    expect listed_ids(ann, "/quotes") == [1, 2, 3, 4, 5]
    expect listed_ids(ann, "/quotes", "underlying=BOLT") == [4, 5]
    expect listed_ids(ann, "/quotes", "expiry=2027-06-18") == [3, 5]
    expect listed_ids(ann, "/quotes", "status=rejected") == [2, 5]
    expect listed_ids(ann, "/quotes", "status=unconverged") == []
    expect listed_ids(ann, "/quotes", "underlying=ACME&expiry=2028-02-29&status=solved") == [1]
    expect ann.get("/quotes").json_at("items.0") == ann.get("/quotes/1").body
  })
}

test "a filter and a sort order can use any field" {
  with_server(() => {
    ann = new_analyst("ann")
    fill_book(ann)
    filter = `volatility > 0.15 or reason = "above_upper_bound"`.percent_encode()
    expect listed_ids(ann, "/quotes", "filter={filter}") == [1, 2, 3]
    expect listed_ids(ann, "/quotes", "filter={filter}&status=solved&sort=-volatility") == [3, 1]
    expect listed_ids(ann, "/quotes", "filter={"expiry < 2028-01-01".percent_encode()}") == [3, 5]

    // Pages don't lose the quotes that have no volatility.
    expect listed_ids(ann, "/quotes", "sort=volatility") == [4, 1, 3, 2, 5]
  })
}

test "a search that makes no sense is refused" {
  with_server(() => {
    ann = new_analyst("ann")
    for query in [
      "status=stale", "expiry=soon", "filter=price%3E", "filter=delta%3E1", "sort=delta",
    ] {
      expect ann.get("/quotes?{query}").status() == 400
    }
  })
}
