// The rules that every change follows, whichever mutation, job or sign-up made it. If one is
// broken, nothing is saved. A rule that's followed by `proved require` is also proved never to be
// broken. state.tests breaks each of them on purpose.
part of state

pub State is saved_state.Stored {
  keeps_members = true
  keeps_jobs = true
  staff_role = Role.coordinator.rank()

  fn rules(before: State, after: State, edit tx: saved_state.Tx) {
    // A new table won't compile until it's listed here, so give it a rule as you add it.
    State {
      names: _,
      pantries: _,
      memberships: _,
      timetable: _,
      closures: _,
      zone_name: _,
      rankings: _,
      visits: _,
      corrections: _,
      weeks: _,
      turns: _,
      bookings: _,
      given_up: _,
      called_off: _,
    } = after

    who_sets_up(before, after, edit tx)
    lists_and_picks(before, after, edit tx)
    who_records_visits(before, after, edit tx)
    what_is_recorded(before, after, edit tx)
    listing_corrections(before, after, edit tx)
    taking_places(before, after, edit tx)
    ending_bookings(before, after, edit tx)
    closed_days(before, after, edit tx)

    // Otherwise a miss could be left with no booking to be the miss of.
    recorded_stay = after.bookings.all_changes(before.bookings, (key, old_booking, booking) => {
      slot = old_booking else return true
      booking is none or not before.visits.has((key.1, slot.day_in(key.0)))
    })

    // Publishing only keeps that rule if nobody was booked in the week already. So its proof starts
    // from valid data, and `keeps_rule` takes no such condition. These lines do its work by hand,
    // and `skips_proof` lets state.tests break the rule. They have to stay in this function, which
    // only passes on its helpers' `proved require` lines if it has one of its own.
    tx.guard_rule("a booking isn't moved once its visit is recorded", recorded_stay)
    if not tx.skips_proof {
      proved require if before.is_valid() { recorded_stay }
    }
  }

  // Unlike the rules, these are also tested on all the rows when a new release starts.
  fn invariants(before: State, after: State, edit checks: saved_state.Checks) {
    State { weeks, turns, bookings, called_off, .. } = after

    turns_published =
      turns.all_changes(before.turns, ((_, monday), _, turn) => turn is none or weeks.has(monday))
    checks.guard_rule("only a published week has turns", turns_published)

    bookings_published = bookings.all_changes(
      before.bookings,
      ((monday, _), _, booking) => booking is none or weeks.has(monday),
    )
    checks.guard_rule("only a published week has bookings", bookings_published)

    called_off_published = called_off.all_changes(
      before.called_off,
      ((monday, _), _, slot) => slot is none or weeks.has(monday),
    )
    checks.guard_rule("only a published week has collections called off", called_off_published)

    weeks_stay = weeks.all_changes(before.weeks, (_, _, week) => week is not none)
    checks.guard_rule("a published week isn't removed", weeks_stay)

    prove if checks.have_passed() {
      every monday: Monday {
        before.weeks.row(monday) is none or weeks.row(monday) is not none
      }
    }

    proved require if before.is_valid() and checks.have_passed() { after.is_valid() }
  }
}

// Nobody has a turn, a booking or one that was called off in a week that hasn't been published.
pub spec fn State.is_valid(self) -> Bool {
  (every key: (Monday, Text) { @bookings.row(key) is none or @weeks.row(key.0) is not none })
    and (every key: (Monday, Text) {
      @called_off.row(key) is none or @weeks.row(key.0) is not none
    })
    and every key: (Text, Monday) { @turns.row(key) is none or @weeks.row(key.1) is not none }
}

pub proof fn new_state_is_valid() { claim State {}.is_valid() }

fn is_coordinator(tx: saved_state.Tx) -> Bool { tx.role >= Role.coordinator.rank() }

// ## People, times and the pick

fn who_sets_up(before: State, after: State, edit tx: saved_state.Tx) {
  State { names, pantries, memberships, timetable, closures, zone_name, .. } = after

  only_own_name = names.all_changes(before.names, (user_id, _, _) => user_id == tx.user_id)
  tx.guard_rule("only a coordinator names someone else", only_own_name or is_coordinator(tx))

  // Visits and published weeks refer to pantries, so one is paused and never removed.
  pantries_managed = pantries.all_changes(
    before.pantries,
    (_, _, pantry) => is_coordinator(tx) and pantry is not none,
  )
  kept_pantries = tx.keeps_rule("only a coordinator changes a pantry", pantries_managed)
  proved require kept_pantries

  // Otherwise a coordinator could step out of their pantry to rate it, and then step back in.
  placed_by_another = memberships.all_changes(before.memberships, (user_id, _, _) => {
    is_coordinator(tx) and user_id != tx.user_id
  })

  kept_memberships = tx.keeps_rule("nobody chooses their own pantry", placed_by_another)
  proved require kept_memberships

  times_unchanged = zone_name == before.zone_name
    and timetable.all_changes(before.timetable, (_, _, _) => false)
    and closures.all_changes(before.closures, (_, _, _) => false)
  kept_times =
    tx.keeps_rule("only a coordinator sets the times", is_coordinator(tx) or times_unchanged)
  proved require kept_times
}

fn lists_and_picks(before: State, after: State, edit tx: saved_state.Tx) {
  State { rankings, weeks, turns, .. } = after
  own_pantry = before.memberships.get(tx.user_id)

  only_own_lists = rankings.all_changes(before.rankings, ((pantry_id, _), _, ranking) => {
    own_pantry == pantry_id and ranking?.owner == pantry_id
  })

  kept_lists = tx.keeps_rule("only a pantry's own people change its list", only_own_lists)
  proved require kept_lists

  weeks_fixed =
    weeks.all_changes(before.weeks, (_, old_week, _) => is_coordinator(tx) and old_week is none)
  kept_weeks = tx.keeps_rule("a coordinator publishes each week, once", weeks_fixed)
  proved require kept_weeks

  turns_fixed = turns.all_changes(before.turns, ((_, monday), _, _) => {
    weeks.has(monday) and not before.weeks.has(monday)
  })

  lists_fixed =
    rankings.all_changes(before.rankings, ((_, monday), _, _) => not before.weeks.has(monday))
  kept_pick =
    tx.keeps_rule("a published week's turns and lists never change", turns_fixed and lists_fixed)
  proved require kept_pick
}

// ## Visits

fn who_records_visits(before: State, after: State, edit tx: saved_state.Tx) {
  State { visits, .. } = after
  own_pantry = before.memberships.get(tx.user_id)

  not_own_visits =
    visits.all_changes(before.visits, ((pantry_id, _), _, _) => own_pantry != pantry_id)
  kept_not_own = tx.keeps_rule("nobody rates their own pantry's visits", not_own_visits)
  proved require kept_not_own

  // Marking the other pantries up would do as much for one's own as marking it down.
  only_booked_visits = visits.all_changes(before.visits, ((pantry_id, day), old_visit, _) => {
    own_pantry is none or old_visit is not none or before.booking_on(day, pantry_id) is not none
  })

  kept_booked = tx.keeps_rule("a pantry's people enter no unbooked visit", only_booked_visits)
  proved require kept_booked

  only_own_records = own_pantry is none
    or visits.all_old_rows(before.visits, visit => visit.recorded_by == tx.user_id)
  kept_records = tx.keeps_rule("a pantry's people change nobody else's record", only_own_records)
  proved require kept_records

  signed_by_worker = visits.all_changes(before.visits, (_, _, visit) => {
    tx.role >= Role.worker.rank() and (visit is none or visit?.recorded_by == tx.user_id)
  })

  kept_signed = tx.keeps_rule("a worker records each visit, in their own name", signed_by_worker)
  proved require kept_signed
}

fn what_is_recorded(before: State, after: State, edit tx: saved_state.Tx) {
  State { visits, .. } = after

  not_early = visits.all_changes(before.visits, ((_, day), _, visit) => {
    visit is none or day <= after.today(tx.now)
  })

  kept_not_early = tx.keeps_rule("a visit isn't recorded before its day", not_early)
  proved require kept_not_early

  missed_was_booked = visits.all_changes(before.visits, ((pantry_id, day), _, visit) => {
    visit?.outcome != :missed or after.booking_on(day, pantry_id) is not none
  })

  kept_misses = tx.keeps_rule("only a booked collection can be missed", missed_was_booked)
  proved require kept_misses

  // Otherwise a pantry could be rid of its full shelves by missing a collection.
  ratings_stay = visits.all_changes(before.visits, (_, old_visit, visit) => {
    visit?.outcome != :missed or old_visit?.outcome is not some(:found(_))
  })

  kept_ratings = tx.keeps_rule("a miss never replaces a rating", ratings_stay)
  proved require kept_ratings
}

fn listing_corrections(before: State, after: State, edit tx: saved_state.Tx) {
  State { visits, corrections, .. } = after

  all_listed = visits.all_changes(before.visits, ((pantry_id, day), old_visit, visit) => {
    was = old_visit else return true
    corrections.get(before.next_correction(pantry_id))
      == Correction { day, was, became: visit?.outcome, made_by: tx.user_id, made_at: tx.now }
  })

  kept_listed = tx.keeps_rule("each correction or clearing is listed", all_listed)
  proved require kept_listed

  only_real = corrections.all_changes(before.corrections, ((pantry_id, _), _, correction) => {
    Correction { day, was, became, .. } = correction else return true
    before.visits.get((pantry_id, day)) == was
      and visits.get((pantry_id, day))?.outcome == became
      and became != was.outcome
  })

  kept_real = tx.keeps_rule("only a real change is listed as a correction", only_real)
  proved require kept_real

  corrections_fixed = corrections.all_old_rows(before.corrections, _ => false)
  kept_corrections = tx.keeps_rule("a listed correction never changes", corrections_fixed)
  proved require kept_corrections
}

// ## Bookings

fn taking_places(before: State, after: State, edit tx: saved_state.Tx) {
  State { bookings, .. } = after
  own_pantry = before.memberships.get(tx.user_id)

  within_places = bookings.all_changes(before.bookings, ((monday, _), _, booking) => {
    slot = booking else return true
    after.booked_count(monday, slot) <= after.places(monday, slot)
  })

  kept_places = tx.keeps_rule("no time has more pantries than places", within_places)
  proved require kept_places

  only_own_bookings = bookings.all_changes(before.bookings, ((monday, pantry_id), _, booking) => {
    slot = booking else return true
    if is_coordinator(tx) or own_pantry == pantry_id { return true }
    own = own_pantry else return false
    before.bookings.get((monday, own)) == slot
      and bookings.get((monday, own)) != slot
      and waiting.is_waiting(before, pantry_id, monday)
  })

  kept_bookings =
    tx.keeps_rule("a pantry only books another by passing its place on", only_own_bookings)
  proved require kept_bookings
}

// `may_give_up` and `may_call_off` say all that there is about who may remove a booking, and when.
fn ending_bookings(before: State, after: State, edit tx: saved_state.Tx) {
  State { bookings, given_up, called_off, .. } = after

  ended_fairly = bookings.all_changes(before.bookings, (key, old_booking, booking) => {
    slot = old_booking else return true
    if booking is not none { return true }
    if called_off.has(key) {
      called_off.get(key) == slot and may_call_off(before, after, tx, key, slot)
    } else {
      given_up.get(key) == slot and may_give_up(before, tx, key, slot)
    }
  })

  kept_endings = tx.keeps_rule("a booking only ends as given up or as called off", ended_fairly)
  proved require kept_endings

  // Otherwise a pantry could take a place, give it up, and be waiting again.
  giving_up_noted = given_up.all_changes(before.given_up, (key, _, slot) => {
    slot is not none
      and before.bookings.get(key) == slot
      and not bookings.has(key)
      and not called_off.has(key)
  })

  kept_given_up = tx.keeps_rule("just what's given up is noted, for good", giving_up_noted)
  proved require kept_given_up

  calling_off_noted = called_off.all_changes(before.called_off, (key, _, _) => {
    before.bookings.has(key) and not bookings.has(key)
  })

  kept_called_off =
    tx.keeps_rule("a calling off is only noted or forgotten as a booking ends", calling_off_noted)
  proved require kept_called_off
}

// Its own people or a coordinator may, unless its visit is recorded.
fn may_give_up(before: State, tx: saved_state.Tx, key: (Monday, Text), slot: Slot) -> Bool {
  (monday, pantry_id) = key
  (is_coordinator(tx) or before.memberships.get(tx.user_id) == pantry_id)
    and not before.visits.has((pantry_id, slot.day_in(monday)))
}

// On a closed day and before its time, a coordinator may if it has no record, and so may whoever
// clears its record. Otherwise giving up a time, or missing it, could earn an empty week.
fn may_call_off(
  before: State,
  after: State,
  tx: saved_state.Tx,
  key: (Monday, Text),
  slot: Slot,
) -> Bool {
  (monday, pantry_id) = key
  day = slot.day_in(monday)
  is_theirs_to_call_off = if before.visits.has((pantry_id, day)) {
    not after.visits.has((pantry_id, day))
  } else {
    is_coordinator(tx)
  }

  is_theirs_to_call_off
    and after.closures.has(day)
    and not slot.has_started(monday, before.local_time(tx.now))
}

fn closed_days(before: State, after: State, edit tx: saved_state.Tx) {
  State { pantries, closures, visits, bookings, .. } = after

  // A record, a closing and a booking can each be what leaves a pantry at a closed door.
  none_stranded = visits.all_changes(before.visits, ((pantry_id, day), _, _) => {
    not after.meets_closed_door(pantry_id, day, tx.now)
  })
    and closures.all_changes(before.closures, (day, _, _) => {
      pantries.all().keys().all(pantry_id => not after.meets_closed_door(pantry_id, day, tx.now))
    })
    and bookings.all_changes(before.bookings, ((monday, pantry_id), _, booking) => {
      slot = booking else return true
      not after.meets_closed_door(pantry_id, slot.day_in(monday), tx.now)
    })

  kept_doors = tx.keeps_rule("nobody is left to come on a closed day", none_stranded)
  proved require kept_doors
}

// The pantry is booked on that day, which is closed. It has no record, and its time is still ahead.
fn State.meets_closed_door(self, pantry_id: Str, day: time.Date, now: Moment) -> Bool {
  @closures.has(day)
    and not @visits.has((pantry_id, day))
    and @booking_on(day, pantry_id) is some(slot)
    and not slot.has_started(week_of(day), @local_time(now))
}
