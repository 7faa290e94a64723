// Sending a worker's taps. On a slow network, a row may be tapped again before its last tap is
// answered. So each row's taps are sent in turn, and each goes over what the one before it left.
import calls { Seen }
import time
import widgets/toasts
import ../../share/shelves { Outcome }
import ../../src/visits { DaySheet, Entry, VisitRow }
import ./sliding

type RowKey = (Text, time.Date)

fn key_of(entry: Entry) -> RowKey { (entry.pantry_id, entry.day) }

// `seen` is what a row's next tap is to replace. It's never taken from a refresh while taps are on
// their way, since that may bring someone else's record, which the worker hasn't seen.
data Run { seen: Seen<Entry>, unsent: Int = 0 }

var runs = Map<RowKey, Run>()

pub fn is_sending(entry: Entry) -> Bool { send.running_for(key_of(entry)) }

// With no outcome, this clears the record. It offers an undo if `overdue_pantry` gives a name.
pub fn tap(seen: Seen<Entry>, outcome: Outcome?, overdue_pantry: Text? = none) {
  key = key_of(seen.value)
  if not send.running_for(key) { @runs[key] = Run { seen } }
  @runs[key].unsent += 1
  send(key, outcome, overdue_pantry)
}

action send(key: RowKey, outcome: Outcome?, overdue_pantry: Text?) {
  queue if running for key

  @runs[key].unsent -= 1
  seen = copy @runs[key].seen
  await Server.visits.record(seen, outcome) catch refusal {
    // Had they waited, their next tap would have taken this message away.
    if @runs[key].unsent > 0 and refusal.kind is not :uncertain { return }
    fail refusal
  }

  if outcome == seen.value.outcome { return }

  // allow(unchecked-edit): this is the record that they've just made, and any other is refused.
  made = Seen.of(Entry { ..seen.value, outcome, is_anothers: false })
  @runs[key].seen = made
  if edit @held is some(sheet) {
    set_entry(edit sheet.rows, made.value)
    set_entry(edit sheet.overdue, made.value)
  }

  offer_undo.stop_for(key)
  if overdue_pantry is some(pantry) and outcome is not none { offer_undo(key, made, pantry) }
}

// ## Holding the rows still
// A tap can take its row off the sheet, and the next tap may be meant to correct it. So no row
// comes or goes until the worker has paused.

var held: DaySheet? = none

pub action hold(shown: DaySheet) {
  restart if running

  @held = shown
  await until not send.running
  await sleep(2s)
  @held = none
}

// The rows that are being held, each with its latest record, or else just the latest sheet.
pub fn to_show(latest: DaySheet) -> DaySheet {
  sheet = @held else return latest
  if sheet.day != latest.day { return latest }
  DaySheet {
    ..sheet,
    rows: refreshed(sheet.rows, latest.rows),
    overdue: refreshed(sheet.overdue, latest.overdue),
  }
}

fn refreshed(rows: [VisitRow], latest: [VisitRow]) -> List<VisitRow> {
  by_key = Map.of(latest, row => (key_of(row.entry), row))
  rows.map(row => by_key.get(key_of(row.entry)) else row)
}

// The server no longer sends a row that has left the sheet, so the page fills in its own record.
fn set_entry(edit rows: List<VisitRow>, entry: Entry) {
  for edit row in rows {
    if key_of(row.entry) == key_of(entry) { row.entry = entry }
  }
}

// ## Undoing

// An overdue row leaves its list once it's recorded, so a slip of the finger would be hard to
// notice or to find again.
action offer_undo(key: RowKey, made: Seen<Entry>, pantry: Text) {
  restart if running for key

  @undo_count += 1
  on_exit(() => {
    note_undos_moving()
    @undo_count -= 1
  })

  what = made.value.outcome?.shelves()?.name else "missed"
  loop {
    note_undos_moving()
    if not await toasts.show_with_button("Recorded as {what} for {pantry}.", "Undo") { return }
    if not settle_undos.running { break }
  }

  tap(made, none)
}

// When there are several toasts, one that comes or goes can put another pantry's Undo under the
// finger. If one is pressed before they've settled, it's only offered again.
var undo_count = 0

fn note_undos_moving() {
  if @undo_count > 1 { settle_undos() }
}

action settle_undos() {
  restart if running

  await sleep(sliding.aiming_time)
}
