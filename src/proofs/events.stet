// Why an agent ends up with the right repairs, however often it reconnects. Nothing calls these.
part of events

// Where a stream is once its agent has this state's table.
fn up_to_date(state: State, router: Name) -> Position {
  Position { revision: state.revision, event_id: id_of(json.encode(table_for(state, router))) }
}

// Whatever id an agent comes back with, its stream's first look brings it up to date.
pub fn a_new_stream_catches_up(state: State, router: Name, last_event_id: Text?) -> Bool {
  claim result

  (_, reached) = next_event(state, router, Position.resuming(last_event_id))
  reached == up_to_date(state, router)
}

// Each later look keeps it so, whatever was saved in between. So the two end in the same place.
pub fn an_open_stream_keeps_up(earlier: State, later: State, router: Name) -> Bool {
  proved require later.follows(earlier)
  claim result

  (_, reached) = next_event(later, router, up_to_date(earlier, router))
  reached == up_to_date(later, router)
}
