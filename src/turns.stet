// A search or an export can keep a database connection for a long time, and the team shares those.
// So only a few of one analyst's run at once, and the rest wait without a connection.
import error
import server/slots

// The library gives exports a quarter of the connections, which is 4 of the usual 16.
pub table Work | at_once: Int | longest_wait: Duration {
  search       | 4            | 25s
  export       | 1            | 5m
}

pub fn take_turn<R>(analyst_id: Str, work: Work, f: fn() -> R fails error.Error) -> R {
  slots.run_when_free("{work.name} {analyst_id}", () => work.at_once, work.longest_wait, f)
    else fail error.new(429, "Your earlier searches or exports are still running.", code: "busy")
}
