// Who may see and do what. An export that isn't only for coordinators starts by getting a Viewer,
// and doesn't test the user itself.
import calls
import time
import server/backend { User }
import server/private_rows { Private }
import ./history
import ./roles
import ./roles { Role }
import ./state { Correction, Pantry, State, Visit }

// Someone who has a pantry or a role. Only this module can make one.
pub check Viewer { pub readonly role: Role, pub readonly pantry_id: Text? }

pub fn viewer(db: State, user: User) -> Viewer {
  claim fails == (user.role < Role.worker.rank() and db.memberships.row(user.id) is none)
  claim if succeeds { result.pantry_id == db.memberships.row(user.id) }
  claim if succeeds {
    (result.role is :coordinator) == (user.role >= Role.coordinator.rank())
      and (result.role is :member) == (user.role < Role.worker.rank())
  }

  (role, pantry_id) = (roles.with_rank(user.role), db.memberships.get(user.id))
  if role is :member and pantry_id is none {
    fail calls.forbidden("Ask the coordinator to add you to your pantry first.")
  }

  Viewer { role, pantry_id }
}

pub fn Viewer.own_pantry(self) -> Text {
  @pantry_id else fail calls.forbidden("That's only for people who belong to a pantry.")
}

pub fn coordinator(db: State, user: User) -> Viewer {
  if user.role < Role.coordinator.rank() { fail calls.forbidden("That's only for coordinators.") }
  viewer(db, user)
}

pub fn Viewer.acts_for(self, pantry_id: Str) -> Bool {
  @role is :coordinator or @pantry_id == pantry_id
}

pub fn Viewer.may_see_who_waits(self) -> Bool { @role is :coordinator }

pub fn check_may_book(db: State, user: User, pantry_id: Str) {
  if not viewer(db, user).acts_for(pantry_id) {
    fail calls.forbidden("You can only change your own pantry's booking.")
  }
}

pub fn Viewer.may_hold_back(self) -> Bool { @role is :coordinator }

pub fn check_may_hold_back(db: State, user: User) {
  if not viewer(db, user).may_hold_back() {
    fail calls.forbidden("Only a coordinator can hold a place back.")
  }
}

// Returns a pantry whose page the viewer may see.
pub fn pantry(db: State, viewer: Viewer, id: Str) -> Pantry {
  if viewer.acts_for(id) and db.pantries.get(id) is some(found) { return found }
  fail calls.not_found("There's no such pantry, or it isn't yours.")
}

// Returns a pantry's visits by day, oldest first.
pub fn visits_of(db: State, viewer: Viewer, pantry_id: Str) -> List<(time.Date, Visit)> {
  claim succeeds == (viewer.role is not :member or viewer.pantry_id == pantry_id)
  claim if succeeds {
    identical(result.map(((day, visit)) => (day, visit.outcome)), history.outcomes(db, pantry_id))
  }

  if viewer.role is :member and viewer.pantry_id != pantry_id { fail calls.not_found() }
  rows = db.visits.all().under(pantry_id).to_list()
  proof same_members_sorted(rows, history.visit_rows(db, pantry_id), (a, b) => a.0 < b.0)
  rows.map((((_, day), visit)) => (day, visit))
}

// Returns the corrections to a pantry's visits with their keys, oldest first.
pub fn corrections_of(
  db: State,
  viewer: Viewer,
  pantry_id: Str,
) -> List<((Text, Int), Correction)> {
  claim succeeds == (viewer.role is :coordinator or viewer.pantry_id == pantry_id)
  claim if succeeds { identical(result, history.correction_rows(db, pantry_id)) }

  if not viewer.acts_for(pantry_id) { fail calls.not_found() }
  rows = db.corrections.all().under(pantry_id).to_list()
  proof same_members_sorted(rows, history.correction_rows(db, pantry_id), (a, b) => a.0 < b.0)
  rows
}

// Looks inside a row that belongs to a pantry. Only the waiting list can too, as main.stet claims.
pub fn open<T>(viewer: Viewer, stored: Private<T>) -> read T {
  from stored

  claim if succeeds {
    viewer.role is :coordinator or viewer.pantry_id == stored.owner
  }

  if viewer.role is not :coordinator and viewer.pantry_id != stored.owner { fail calls.not_found() }
  stored.read(private_rows.read_as(stored.owner)) else panic("that reader is for its owner")
}

// A warehouse worker or a coordinator. They may see every pantry's visits.
pub check Recorder { pub readonly user_id: Text, pantry_id: Text? }

pub fn recorder(db: State, user: User) -> Recorder {
  if user.role < Role.worker.rank() {
    fail calls.forbidden("Only warehouse workers record visits.")
  }

  Recorder { user_id: user.id, pantry_id: db.memberships.get(user.id) }
}

pub fn Recorder.belongs_to(self, pantry_id: Str) -> Bool { @pantry_id == pantry_id }

pub fn Recorder.is_impartial(self) -> Bool { @pantry_id is none }

// Someone who belongs to a pantry could put it first by marking the others up. So they only make
// the first record of a booked collection, and only change a record that names them.
pub fn Recorder.may_record(self, db: State, pantry_id: Str, day: time.Date) -> Bool {
  if @is_impartial() { return true }
  if @belongs_to(pantry_id) { return false }
  visit = db.visits.get((pantry_id, day)) else return db.booking_on(day, pantry_id) is not none
  visit.recorded_by == @user_id
}

pub fn check_not_own_pantry(db: State, user: User, pantry_id: Str) {
  if recorder(db, user).belongs_to(pantry_id) {
    fail calls.forbidden("You can't rate your own pantry's visits. Ask another worker.")
  }
}

// A worker who belongs to no pantry always passes this.
pub fn check_booked_or_own_record(db: State, user: User, pantry_id: Str, day: time.Date) {
  if not recorder(db, user).may_record(db, pantry_id, day) {
    fail calls.forbidden(
      "You can only record booked collections, and change your own records. Ask a worker who belongs to no pantry."
    )
  }
}
