import tasks

// Returns 200 if the work had its turn.
fn status_of(analyst_id: Str, work: Work, duration: Duration) -> Int {
  _ = take_turn(analyst_id, work, () => tasks.sleep(duration)) catch e { return e.status }
  200
}

test "work that can't get a turn in time is refused, and takes nobody else's" {
  (work, other_work) = each((Work.search, Work.export), (Work.export, Work.search))
  (anns, others) = tasks.all(
    () => tasks.map_index(work.at_once + 1, _ => status_of("ann", work, 10m)),
    () => {
      _ = tasks.sleep(1s)
      [status_of("bo", work, 1s), status_of("ann", other_work, 1s)]
    },
  )

  expect anns.count(status => status == 200) == work.at_once and anns.has(429)
  expect others == [200, 200]
}
