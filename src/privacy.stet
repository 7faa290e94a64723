// Proves that nobody but a pantry's own people and the coordinators can learn anything from its
// saved lists and turns. Nothing calls this code.
import time
import server/backend { Now, User }
import server/private_rows { Private }
import ../share/slots { Monday }
import ../share/turns { Turn }
import ./account
import ./calendar
import ./history
import ./pantries
import ./profile
import ./proposal
import ./rankings
import ./roles { Role }
import ./shelf_report
import ./state { Ranking, State }
import ./visits

// One row of a pantry's, with any contents at all.
pub type Secret =
  | list(key: (Text, Monday), row: Private<Ranking>)
  | turn(key: (Text, Monday), row: Private<Turn>)

type Answer<T, E> = replied(T) | refused(E)

fn answer<T: Owned, E>(db: State, query: fn(State) -> T fails E) -> Answer<T, E> {
  :replied(query(db) catch refusal { return :refused(refusal) })
}

// Whether the query gives an outsider the same reply or refusal once the secret has been saved.
fn hides<T: Owned, E>(
  edit db: State,
  user: User,
  secret: Secret,
  query: fn(State) -> T fails E,
) -> ProofOnly<Bool> {
  pantry_id = match secret {
    :list(key, _) | :turn(key, _) => key.0
  }

  // This doesn't ask access.stet, or a mistake there would change the rule along with the code.
  if user.role >= Role.coordinator.rank() or db.memberships.get(user.id) == pantry_id {
    return proof_only(true)
  }

  before = answer(db, query)
  match secret {
    :list(key, row) => db.rankings.put(key, row)
    :turn(key, row) => db.turns.put(key, row)
  }

  after = answer(db, query)
  proof_only(identical(before, after))
}

// ## Each query that doesn't take `Staff`
// A new one needs a function here.

pub fn account_hides(edit db: State, user: User, secret: Secret) -> ProofOnly<Bool> fails nothing {
  claim result

  hides(edit db, user, secret, it => account.me(user, it))
}

pub fn calendar_hides(
  edit db: State,
  user: User,
  now: Now,
  week: Monday?,
  secret: Secret,
) -> ProofOnly<Bool> fails nothing {
  claim result

  hides(edit db, user, secret, it => calendar.week(user, it, now, week))
}

pub fn pantry_list_hides(
  edit db: State,
  user: User,
  now: Now,
  disabled_ids: Set<Text>,
  secret: Secret,
) -> ProofOnly<Bool> fails nothing {
  claim result

  hides(edit db, user, secret, it => pantries.rows_for(user, it, now, disabled_ids))
}

pub fn profile_hides(
  edit db: State,
  user: User,
  now: Now,
  id: Text?,
  secret: Secret,
) -> ProofOnly<Bool> fails nothing {
  claim result

  spec was = db
  is_hidden = hides(edit db, user, secret, it => profile.get(user, it, now, id))
  proof if db.memberships.row(user.id) is some(own) {
    own_rows_stay(db, was, own)
    history.same_empty_weeks(db, was, own)
  }

  prove is_hidden by { cases secret }
  is_hidden
}

pub fn plan_hides(
  edit db: State,
  user: User,
  now: Now,
  week: Monday?,
  secret: Secret,
) -> ProofOnly<Bool> fails nothing {
  claim result

  hides(edit db, user, secret, it => proposal.plan(user, it, now, week))
}

pub fn ranking_sheet_hides(edit db: State, user: User, now: Now, secret: Secret) -> ProofOnly<Bool>
    fails nothing {
  claim result

  spec was = db
  is_hidden = hides(edit db, user, secret, it => rankings.sheet(user, it, now))
  proof if db.memberships.row(user.id) is some(own) { own_rows_stay(db, was, own) }

  prove is_hidden by { cases secret }
  is_hidden
}

pub fn shelf_report_hides(edit db: State, user: User, now: Now, secret: Secret) -> ProofOnly<Bool>
    fails nothing {
  claim result

  hides(edit db, user, secret, it => shelf_report.by_weekday(user, it, now))
}

pub fn visit_sheet_hides(
  edit db: State,
  user: User,
  now: Now,
  day: time.Date?,
  secret: Secret,
) -> ProofOnly<Bool> fails nothing {
  claim result

  hides(edit db, user, secret, it => visits.sheet(user, it, now, day))
}

// A pantry's latest list and turn don't depend on any other pantry's rows.
proof fn own_rows_stay(db: State, was: State, own: Text) {
  require every week: Monday {
    identical(db.rankings.row((own, week)), was.rankings.row((own, week)))
  }

  require every week: Monday {
    identical(db.turns.row((own, week)), was.turns.row((own, week)))
  }

  claim identical(
    db.turns.entries().last_where(row => row.0.0 == own),
    was.turns.entries().last_where(row => row.0.0 == own),
  )
  claim every monday: Monday {
    identical(
      db.rankings.entries().last_where(row => row.0.0 == own and row.0.1 <= monday),
      was.rankings.entries().last_where(row => row.0.0 == own and row.0.1 <= monday),
    )
  }
}
