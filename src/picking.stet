// The weekly pick: who chooses when, and what each gets. Nothing here reads the store or the clock.
import ../share/slots { Opening, Slot, places_at }
import ../share/turns { Entrant, TieBreak, Turn }

// The order that NOTES.md asks for. Ids sort in the order that the pantries were added in.
pub spec fn goes_before(first: Entrant, second: Entrant) -> Bool {
  if first.average() != second.average() { return first.average() < second.average() }
  if first.last_turn == second.last_turn { return first.pantry_id < second.pantry_id }
  first_turn = first.last_turn else return true
  second.last_turn is some(second_turn) and first_turn > second_turn
}

pub spec fn are_in_order_added(entrants: [Entrant]) -> Bool {
  every j in 0..entrants.size {
    every i in 0..j { entrants[i].pantry_id < entrants[j].pantry_id }
  }
}

// What two neighbors in the order are told about their tie, if they had one.
spec fn explains(told: TieBreak?, first: Entrant, second: Entrant) -> Bool {
  reason = told else return first.average() < second.average()
  first.average() == second.average() and match reason {
    :first_turn => first.last_turn is none and second.last_turn is not none
    :later_last_time => first.last_turn is some(a) and second.last_turn is some(b) and a > b
    :added_earlier => first.last_turn == second.last_turn
  }
}

// Gives each entrant a turn, starting with the worst served. `entrants` is in the order that the
// pantries were added in, which settles the last ties.
pub fn pick(entrants: [Entrant], openings: [Opening]) -> List<Turn> {
  // Everyone gets one turn, and a lower average never waits for a higher one.
  claim is_permutation(result.map(turn => turn.entrant), entrants)
  claim every j in 0..result.size {
    every i in 0..j { result[i].entrant.average() <= result[j].entrant.average() }
  }

  // Ties are settled as NOTES.md says, and a turn's position is its place in the order.
  claim if are_in_order_added(entrants) {
    every j in 0..result.size {
      every i in 0..j { goes_before(result[i].entrant, result[j].entrant) }
    }
  }

  claim every i, turn in result { turn.position == i + 1 }

  // The reasons that it gives are the true ones.
  claim every i in 1..result.size {
    explains(result[i].lost_tie, result[i - 1].entrant, result[i].entrant)
  }

  claim every i in 1..result.size { result[i - 1].won_tie == result[i].lost_tie }

  claim result.first()?.lost_tie is none and result.last()?.won_tie is none
  claim every turn in result {
    turn.closed == turn.entrant.choices.filter(slot => places_at(openings, slot) == 0)
  }

  // Each gets the highest of its choices that the turns before it haven't filled.
  claim every i, turn in result {
    turn.slot == turn.entrant.choices.first_where(slot => {
      result[..i].count(earlier => earlier.slot == slot) < places_at(openings, slot)
    })
  }

  // No time is given to more pantries than it has places.
  claim every slot: Slot {
    result.count(turn => turn.slot == slot) <= places_at(openings, slot)
  }

  queue = in_order(entrants)
  var turns = List<Turn>()
  for i, entrant in queue {
    invariant turns.map(turn => turn.entrant) == queue[..i]
    invariant every at, turn in turns {
      turn.slot == highest_free(turn.entrant.choices, turns[..at], openings)
    }

    invariant every at, turn in turns {
      turn.lost_tie == (if at > 0 { tie_break(queue[at - 1], queue[at]) } else { none })
        and turn.won_tie
          == (if at + 1 < queue.size { tie_break(queue[at], queue[at + 1]) } else { none })
    }

    turns.push(Turn {
      entrant,
      position: i + 1,
      slot: highest_free(entrant.choices, turns, openings),
      closed: entrant.choices.filter(slot => places_at(openings, slot) == 0),
      lost_tie: if i > 0 { tie_break(queue[i - 1], entrant) } else { none },
      won_tie: if queue.get(i + 1) is some(next) { tie_break(entrant, next) } else { none },
    })
  }

  prove every at, turn in turns { turn.entrant == queue[at] }
  prove every at in 1..queue.size {
    explains(tie_break(queue[at - 1], queue[at]), queue[at - 1], queue[at])
  }

  turns
}

// A tie goes to whoever chose later last time, so equals take turns at going first. One that has
// never chosen counts as having waited longest.
fn in_order(entrants: [Entrant]) -> List<Entrant> {
  claim if are_in_order_added(entrants) {
    every j in 0..result.size {
      every i in 0..j { goes_before(result[i], result[j]) }
    }
  }

  entrants.sorted_by(entrant => (entrant.average(), -(entrant.last_turn else Int.max_value())))
}

fn highest_free(choices: [Slot], earlier: [Turn], openings: [Opening]) -> Slot? {
  choices.first_where(slot => earlier.count(turn => turn.slot == slot) < places_at(openings, slot))
}

// Says what put `first` just ahead of `second`, unless their averages did.
fn tie_break(first: Entrant, second: Entrant) -> TieBreak? {
  if first.average() != second.average() { return none }
  if first.last_turn == second.last_turn { return :added_earlier }
  if first.last_turn is none { :first_turn } else { :later_last_time }
}

// The harm that the pick is there to prevent: a pantry that has found more never walks off with a
// time that a worse-served one would rather have had.
pub proof fn nobody_loses_to_the_better_served(
  entrants: [Entrant],
  openings: [Opening],
  worse: Size,
  better: Size,
  wanted: Size,
) {
  spec turns = pick(entrants, openings)

  require worse < turns.size and better < turns.size

  spec choices = turns[worse].entrant.choices

  require turns[worse].entrant.average() < turns[better].entrant.average()
  require wanted < choices.size and turns[better].slot == choices[wanted]

  claim any at in 0..=wanted { turns[worse].slot == choices[at] }

  // The worse-served one went first, and that time was free then too.
  spec slot = choices[wanted]
  prove worse < better
  prove turns[..worse].count(earlier => earlier.slot == slot) < places_at(openings, slot)
}
