// Giving up a place in a published week, and taking one that's free.
import icons { Icon }
import widgets/dialog
import widgets/menus
import ../../share/slots { Slot }
import ../../src/calendar { Booking, CalendarEntry }
import ./booking_changes { Rebooking, expected_slot, rebook }
import ./wording { slot_text }

pub view CancelButton(pantry: Text, booking: Booking, on.ask: Rebooking) {
  <button
    class="ghost icon small"
    aria-label="Give up the place for {pantry}"
    data-tip="Give up this place"
    on.click={on.ask(Rebooking(pantry, booking, none))}
  >
    <Icon name={icons.x}/>
  </button>
}

// A pantry's people can only book their own, and a coordinator chooses which.
pub view TakeButton(candidates: List<CalendarEntry>, slot: Slot, on.ask: Rebooking) {
  fn ask_for(entry: CalendarEntry) {
    booking = entry.changeable else return
    on.ask(Rebooking(entry.pantry, booking, slot))
  }

  if candidates is [only] and only.is_own {
    <button class="small" aria-label="Take {slot_text(slot)}" on.click={ask_for(only)}>
      "Take it"
    </button>
  } else if not candidates.is_empty() {
    <menus.Menu class="small" aria-label="Book {slot_text(slot)}">
      view label() { "Book" }
      for entry in candidates.sorted_by(it => it.slot is not none) {
        <menus.MenuItem on.click={ask_for(entry)}>
          if entry.slot is none { "Book {entry.pantry}" } else { "Move {entry.pantry} here" }
        </menus.MenuItem>
      }
    </menus.Menu>
  }
}

pub view RebookingDialog(change: Rebooking, may_hold_back: Bool, on.close) {
  live is_giving_up = change.wanted is none
  live held = expected_slot(change)
  var holds_back = false

  <dialog.AlertDialog aria-label={question(change, @held)} on.close={on.close()}>
    <h2>{question(change, @held)}</h2>
    if @held is some(held) and held != change.wanted {
      if not @is_giving_up { <p>"That gives up {slot_text(held)}."</p> }
      if @holds_back {
        <p>"The place will stay free, and no waiting pantry will be emailed."</p>
      } else {
        <p>"The place may go straight to another pantry."</p>
      }
      if may_hold_back {
        <label>
          <input type="checkbox" data-never-store="" checked={edit @holds_back}/>
          "Hold the place back"
        </label>
      }
    }
    <footer>
      <button autofocus={@is_giving_up} on.click={on.close()}>
        if @is_giving_up { "Keep it" } else { "Cancel" }
      </button>
      <button
        class={if @is_giving_up { "danger" } else { "primary" }}
        autofocus={not @is_giving_up}
        on.click={
          rebook(change, @holds_back)
          on.close()
        }
      >
        if @is_giving_up { "Give it up" } else { "Book it" }
      </button>
    </footer>
  </dialog.AlertDialog>
}

fn question(change: Rebooking, held: Slot?) -> Text {
  if change.wanted is some(slot) { return "Book {change.pantry} for {slot_text(slot)}?" }

  // Their last change may be giving it up already.
  given_up = held else change.booking.slot else panic("only a booked time is given up")
  "Give up {slot_text(given_up)} for {change.pantry}?"
}
