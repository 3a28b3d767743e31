// Has tables take turns to be worked out. In a large outage each takes megabytes, and every agent
// wants one at once.
import server/http
import server/slots

const max_tables_at_once = 8

// Requests have a queue of their own, so that one doesn't wait behind a thousand streams. Returns
// none if the request ends before its turn.
pub fn for_request<R, E>(work: fn() -> R fails E) -> R? fails E {
  slots.run_when_free("shown tables", () => max_tables_at_once, forever, work)
}

// Returns none if the stream ends before its turn.
pub fn for_stream<R, E>(work: fn() -> R fails E) -> R? fails E {
  slots.run_when_free("streamed tables", turns_for_streams, forever, work)
}

// With none, the streams that are waiting give up, and so don't delay a shutdown.
fn turns_for_streams() -> Int? {
  if http.is_draining() { none } else { max_tables_at_once }
}
