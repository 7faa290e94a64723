import ../share/shelves { Experience, Shelves }
import ../share/slots { Weekday }
import ./dates { at_nine, friday, monday, tuesday }

fn entrant(id: Str, found: [Shelves], days: [Weekday] = [], last_turn: Size? = none) -> Entrant {
  recent = found.map(it => Experience.found(it))
  Entrant { pantry_id: id, recent, last_turn, choices: days.map(at_nine) }
}

// There's one place on Monday and two on Tuesday, and the rest of the week is closed.
const week: List<Opening> = [
  Opening { slot: at_nine(monday), places: 1 },
  Opening { slot: at_nine(tuesday), places: 2 },
]

// Lists each pantry in turn with the number of its weekday, or 0 if it got no time.
fn outline(turns: [Turn]) -> Text {
  turns.map(turn => "{turn.entrant.pantry_id} {turn.slot?.weekday else 0}").join(", ")
}

expect pick([], week).is_empty()

test "the worst served chooses first, and a newcomer counts as fair" {
  days: List<Weekday> = [monday, tuesday]
  entrants = [
    entrant("full", [:full], days),
    entrant("above", [:fair, :fair, :fair, :full], days),
    entrant("new", [], days),
    entrant("below", [:fair, :fair, :fair, :thin], days),
  ]

  expect outline(pick(entrants, week)) == "below 1, new 2, above 2, full 0"
}

test "a closed time is passed over, and nobody gets a time that they didn't rank" {
  turns = pick([entrant("a", [:thin], [friday, monday]), entrant("b", [:full], [monday])], week)
  expect outline(turns) == "a 1, b 0"
  expect turns.map(turn => turn.closed) == [[at_nine(friday)], []]
}

test "a tie goes to a first turn, then to the later last turn, then to the older pantry" {
  entrants = [
    entrant("early", [:fair], last_turn: 1),
    entrant("late", [:thin, :full], last_turn: 5),
    entrant("new", []),
    entrant("newer", []),
    entrant("full", [:full]),
  ]

  turns = pick(entrants, [])
  expect outline(turns) == "new 0, newer 0, late 0, early 0, full 0"
  expect turns.map(turn => turn.won_tie)
    == [:added_earlier, :first_turn, :later_last_time, none, none]
  expect turns.map(turn => turn.lost_tie)
    == [none, :added_earlier, :first_turn, :later_last_time, none]
}

test "every turn of a long pick has its own position" {
  entrants = List.filled_by(40, i => entrant(i.zero_pad(2), [], last_turn: i + 1))
  turns = pick(entrants, week)
  expect turns.map(turn => Int(turn.position)) == List.filled_by(40, i => i + 1)
  expect turns.map(turn => turn.entrant) == entrants.reversed()
}
