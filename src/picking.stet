// The weekly pick: who chooses when, and what each gets. Nothing here reads the store or the clock.
import ../share/slots { Opening, Slot, places_at }
import ../share/turns { Entrant, TieBreak, Turn }

// Gives each entrant a turn, starting with the worst served. `entrants` is in the order that the
// pantries were added in, which settles the last ties.
pub fn pick(entrants: [Entrant], openings: [Opening]) -> List<Turn> {
  // Everyone gets one turn, and a lower average never waits for a higher one.
  claim is_permutation(result.map(turn => turn.entrant), entrants)
  claim every j in 0..result.size {
    every i in 0..j { result[i].entrant.average() <= result[j].entrant.average() }
  }

  // Each gets the highest of its choices that the turns before it haven't filled.
  claim every i, turn in result {
    turn.slot == turn.entrant.choices.first_where(slot => {
      result[..i].count(earlier => earlier.slot == slot) < places_at(openings, slot)
    })
  }

  // No time is given to more pantries than it has places.
  claim every slot: Slot {
    result.count(turn => turn.slot == slot) <= places_at(openings, slot)
  }

  queue = in_order(entrants)
  var turns = List<Turn>()
  for i, entrant in queue {
    invariant turns.map(turn => turn.entrant) == queue[..i]
    invariant every at, turn in turns {
      turn.slot == highest_free(turn.entrant.choices, turns[..at], openings)
    }

    turns.push(Turn {
      entrant,
      position: i + 1,
      slot: highest_free(entrant.choices, turns, openings),
      closed: entrant.choices.filter(slot => places_at(openings, slot) == 0),
      lost_tie: if i > 0 { tie_break(queue[i - 1], entrant) } else { none },
      won_tie: if queue.get(i + 1) is some(next) { tie_break(entrant, next) } else { none },
    })
  }

  turns
}

// A tie goes to whoever chose later last time, so equals take turns at going first. One that has
// never chosen counts as having waited longest.
fn in_order(entrants: [Entrant]) -> List<Entrant> {
  entrants.sorted_by(entrant => (entrant.average(), -(entrant.last_turn else Int.max_value())))
}

fn highest_free(choices: [Slot], earlier: [Turn], openings: [Opening]) -> Slot? {
  choices.first_where(slot => earlier.count(turn => turn.slot == slot) < places_at(openings, slot))
}

// Says what put `first` just ahead of `second`, unless their averages did.
fn tie_break(first: Entrant, second: Entrant) -> TieBreak? {
  if first.average() != second.average() { return none }
  if first.last_turn == second.last_turn { return :added_earlier }
  if first.last_turn is none { :first_turn } else { :later_last_time }
}

// The harm that the pick is there to prevent: a pantry that has found more never walks off with a
// time that a worse-served one would rather have had.
pub proof fn nobody_loses_to_the_better_served(
  entrants: [Entrant],
  openings: [Opening],
  worse: Size,
  better: Size,
  wanted: Size,
) {
  spec turns = pick(entrants, openings)

  require worse < turns.size and better < turns.size

  spec choices = turns[worse].entrant.choices

  require turns[worse].entrant.average() < turns[better].entrant.average()
  require wanted < choices.size and turns[better].slot == choices[wanted]

  claim any at in 0..=wanted { turns[worse].slot == choices[at] }
}
