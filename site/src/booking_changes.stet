// Sending changes to bookings. On a slow network, the calendar may not yet show the person's last
// change when they ask for the next. So each goes over what their earlier ones left, and never over
// what a refresh has brought since, which may be someone else's.
import calls { Seen }
import ../../share/slots { Slot }
import ../../src/calendar { Booking }

// With nothing `wanted`, it gives the booking up. `booking` is as it was shown, when this page had
// made `made_before` moves.
pub type Rebooking {
  pub readonly pantry: Text,
  pub readonly booking: Booking,
  pub readonly wanted: Slot?,
  made_before: Size,
}

pub fn Rebooking.new(pantry: Str, booking: Booking, wanted: Slot?) -> Rebooking {
  Rebooking { pantry, booking, wanted, made_before: @made.size }
}

data Move { from: Booking, to: Slot? }

// What this page's changes have done, including the places that they passed on, and those that are
// still unanswered. Both are oldest first.
var made = List<Move>()
var unanswered = List<Rebooking>()

fn after_own_moves(change: Rebooking) -> Booking {
  var booking = copy change.booking
  for move in @made[change.made_before..] {
    if move.from == booking { booking.slot = move.to }
  }

  booking
}

// The time that the pantry will have when this change is sent, if those before it are accepted.
pub fn expected_slot(change: Rebooking) -> Slot? {
  Booking { monday, pantry_id, .. } = change.booking
  last =
    @unanswered.last_where(it => it.booking.monday == monday and it.booking.pantry_id == pantry_id)
  if last is some(earlier) { earlier.wanted } else { after_own_moves(change).slot }
}

pub fn rebook(change: Rebooking, holds_back: Bool) {
  @unanswered.push(change)
  send(change, holds_back)
}

action send(change: Rebooking, holds_back: Bool) {
  queue if running

  on_exit(() => _ = @unanswered.remove(0))
  from = after_own_moves(change)

  // allow(unchecked-edit): this is what they were shown, changed only by their own moves.
  heir = await Server.calendar.change(Seen.of(from), change.wanted, holds_back)
  @made.push(Move { from, to: change.wanted })
  if heir is some(pantry_id) {
    @made.push(Move { from: Booking { monday: from.monday, pantry_id, slot: none }, to: from.slot })
  }
}
