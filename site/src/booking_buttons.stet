// Giving up a place in a published week, and taking one that's free.
import calls { Seen }
import icons { Icon }
import widgets/dialog
import widgets/menus
import ../../share/slots { Slot }
import ../../src/calendar { Booking, CalendarEntry }
import ./wording { slot_text }

pub view CancelButton(pantry: Text, booking: Booking, slot: Slot) {
  live decision = calls.deciding_on(booking)

  <button
    class="ghost icon small"
    aria-label="Give up the place for {pantry}"
    data-tip="Give up this place"
    on.click={
      question = "Give up {slot_text(slot)} for {pantry}?"
      detail = "Another pantry can then take it. This doesn't change anyone's priority."
      if await dialog.confirm(
        question,
        detail,
        accept: "Give it up",
        decline: "Keep it",
        is_destructive: true,
      ) {
        await Server.calendar.change(@decision.seen, none)
      }
    }
  >
    <Icon name={icons.x}/>
  </button>
}

// A pantry's people can only book their own, and a coordinator chooses which.
pub view TakeButton(candidates: List<CalendarEntry>, slot: Slot) {
  if candidates is [only] and only.is_own {
    <button class="small" aria-label="Take {slot_text(slot)}" on.click={take_place(only, slot)}>
      "Take it"
    </button>
  } else if not candidates.is_empty() {
    <menus.Menu class="small" aria-label="Book {slot_text(slot)}">
      view label() { "Book" }
      for entry in candidates.sorted_by(it => it.slot is not none) {
        <menus.MenuItem on.click={take_place(entry, slot)}>
          if entry.slot is none { "Book {entry.pantry}" } else { "Move {entry.pantry} here" }
        </menus.MenuItem>
      }
    </menus.Menu>
  }
}

// The server refuses if the booking is no longer the one that the question described.
action take_place(entry: CalendarEntry, slot: Slot) {
  skip if running

  booking = entry.changeable else return
  detail = entry.slot.map(held => "That gives up {slot_text(held)}.") else ""
  if await dialog.confirm("Book {entry.pantry} for {slot_text(slot)}?", detail, accept: "Book it") {
    // allow(unchecked-edit): the question was worded from this copy, which no refresh changes.
    await Server.calendar.change(Seen.of(booking), slot)
  }
}
