import server/scenarios
import ./desk {
  batch_of, call_at, float_at, listed_ids, new_analyst, with_server, write_as_old_release,
}

with scenarios

test "an underlying that's pasted with an unseen space at one end is refused" {
  with_server(() => {
    ann = new_analyst("ann")
    for name in ["ZED\u{a0}", "\u{3000}ZED", "ZED\u{200b}", "\u{feff}ZED"] {
      pasted = call_at(10.4506, underlying: name)
      alone = ann.post("/quotes", pasted)
      expect alone.status() == 400 and alone.text_at("field") == "underlying"
      batch = ann.post("/quotes/bulk", batch_of([call_at(10.4506, underlying: "ZED"), pasted]))
      expect batch.status() == 400 and batch.text_at("field") == "quotes[1].underlying"
    }

    expect listed_ids(ann, "/quotes") == []
    expect ann.get("/quotes?underlying=ZED%C2%A0").status() == 400
    expect ann.post("/quotes", call_at(10.4506, underlying: "BRK\u{a0}B")).status() == 201
  })
}
