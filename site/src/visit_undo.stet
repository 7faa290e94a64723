// Offering to undo the record of an overdue row. Such a row leaves its list once it's recorded, so
// a slip of the finger would be hard to notice or to find again.
import calls { Seen }
import widgets/toasts
import ../../src/visits { Entry }
import ./sliding
import ./visit_taps { RowKey, key_of }

// Withdraws any offer for that row, and makes a new one if `overdue_pantry` gives a name and the
// row has a record.
pub fn renew_offer(made: Seen<Entry>, overdue_pantry: Text?) {
  key = key_of(made.value)
  offer.stop_for(key)
  if overdue_pantry is some(pantry) and made.value.outcome is not none { offer(key, made, pantry) }
}

action offer(key: RowKey, made: Seen<Entry>, pantry: Text) {
  restart if running for key

  @toast_count += 1
  on_exit(() => {
    note_toasts_moving()
    @toast_count -= 1
  })

  what = made.value.outcome?.shelves()?.name else "missed"
  loop {
    note_toasts_moving()
    if not await toasts.show_with_button("Recorded as {what} for {pantry}.", "Undo") { return }
    if not settle.running { break }
  }

  visit_taps.tap(made, none)
}

// When there are several toasts, one that comes or goes can put another pantry's Undo under the
// finger. If one is pressed before they've settled, it's only offered again.
var toast_count = 0

fn note_toasts_moving() {
  if @toast_count > 1 { settle() }
}

action settle() {
  restart if running

  await sleep(sliding.aiming_time)
}
