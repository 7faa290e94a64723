// Sending a worker's taps. On a slow network, a row may be tapped again before its last tap is
// answered. So each row's taps are sent in turn, and each goes over what the one before it left.
import calls { Seen }
import time
import ../../share/shelves { Outcome }
import ../../src/visits { Entry }
import ./still_rows
import ./visit_undo

pub type RowKey = (Text, time.Date)

pub fn key_of(entry: Entry) -> RowKey { (entry.pantry_id, entry.day) }

// `seen` is what a row's next tap is to replace. It's never taken from a refresh while taps are on
// their way, since that may bring someone else's record, which the worker hasn't seen.
data Run { seen: Seen<Entry>, unsent: Int = 0 }

var runs = Map<RowKey, Run>()

pub fn is_sending(entry: Entry) -> Bool { send.running_for(key_of(entry)) }

pub fn is_sending_any() -> Bool { send.running }

// With no outcome, this clears the record. It offers an undo if `overdue_pantry` gives a name.
pub fn tap(seen: Seen<Entry>, outcome: Outcome?, overdue_pantry: Text? = none) {
  key = key_of(seen.value)
  if not send.running_for(key) { @runs[key] = Run { seen } }
  @runs[key].unsent += 1
  send(key, outcome, overdue_pantry)
}

action send(key: RowKey, outcome: Outcome?, overdue_pantry: Text?) {
  queue if running for key

  @runs[key].unsent -= 1
  seen = copy @runs[key].seen
  await Server.visits.record(seen, outcome) catch refusal {
    // Had they waited, their next tap would have taken this message away.
    if @runs[key].unsent > 0 and refusal.kind is not :uncertain { return }
    fail refusal
  }

  if outcome == seen.value.outcome { return }

  // allow(unchecked-edit): this is the record that they've just made, and any other is refused.
  made = Seen.of(Entry { ..seen.value, outcome, is_anothers: false })
  @runs[key].seen = made
  still_rows.show_record(made.value)
  visit_undo.renew_offer(made, overdue_pantry)
}
