// Decides what a stream should send next.
//
// An event has all of a router's repairs as they are now. There's no log of earlier events to
// replay, since one of those may use something that has failed since.
part proofs/events

import codec
import json
import sha256
import ./repair_table { RepairTable }
import ./state { State }
import ./topology { Name }

pub fn table_for(state: State, router: Name) -> RepairTable {
  claim result.version == state.version_in_use
  claim result.is_right(state.plan(), state.outage(), router)

  // `is_right` speaks for the rest of each path.
  claim every sent in result.repairs {
    not state.has_failed(:link, sent.link) and not state.has_failed(:router, sent.neighbor)
  }

  claim every sent in result.tunnels {
    not state.has_failed(:link, sent.link) and not state.has_failed(:router, sent.neighbor)
  }

  RepairTable.of(state.version_in_use, state.plan(), state.outage(), router)
}

pub data Event { id: Text, data: Text }

// A table's JSON has no line breaks, so it fits in one field.
pub fn Event.text(self) -> Text { "id: {@id}\nevent: repairs\ndata: {@data}\n\n" }

// An event's id is a hash of its table, so it says what the agent has even after a restart or a
// restore from a backup.
fn id_of(table: Str) -> Text { codec.hex(sha256.sha256(table)[..16]) }

// How far a stream has got: the revision that it last looked at, and the event that its agent has.
pub data Position { revision: Int? = none, event_id: Text? }

pub fn Position.resuming(last_event_id: Text?) -> Position { Position { event_id: last_event_id } }

// Returns the event, or none if the agent is up to date, and where the stream is after that.
pub fn next_event(state: State, router: Name, from: Position) -> (Event?, Position) {
  claim if result.0 is some(event) { json.means(event.data, table_for(state, router)) }

  // The position only moves to a table that the agent is sent.
  claim match result.0 {
    some(event) => event.id == id_of(event.data) and result.1.event_id == event.id
    none => result.1.event_id == from.event_id
  }

  if from.revision == state.revision { return (none, from) }
  table = json.encode(table_for(state, router))
  id = id_of(table)
  reached = Position { revision: state.revision, event_id: id }
  if from.event_id == id { return (none, reached) }
  (Event { id, data: table }, reached)
}
