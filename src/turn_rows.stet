// A turn as it's shown, whether to the coordinator or to the pantry that took it. It names no other
// pantry.
import ../share/shelves { Average, Experience }
import ../share/slots { Slot }
import ../share/turns { TieBreak, Turn }
import ./state { State }

// A choice that the pantry didn't get. If it wasn't closed, earlier turns had filled it.
pub data PassedOver { slot: Slot, is_closed: Bool }

pub data TurnRow {
  key pantry_id: Text,
  pantry: Text,
  position: Int,
  recent: List<Experience>,
  average: Average,
  lost_tie: TieBreak?,
  won_tie: TieBreak?,
  passed_over: List<PassedOver>,
  slot: Slot?,
}

pub spec fn TurnRow.shows(self, turn: Turn) -> Bool {
  @pantry_id == turn.entrant.pantry_id
    and @position == turn.position
    and @recent == turn.entrant.recent
    and @average == turn.entrant.average()
    and @lost_tie == turn.lost_tie
    and @won_tie == turn.won_tie
    and @slot == turn.slot
    and @passed_over.size <= turn.entrant.choices.size
    and (every i, passed in @passed_over {
      passed.slot == turn.entrant.choices[i]
        and passed.slot != turn.slot
        and passed.is_closed == turn.closed.has(passed.slot)
    })
    and (@passed_over.size == turn.entrant.choices.size
      or turn.slot == turn.entrant.choices[@passed_over.size])
}

pub fn TurnRow.new(db: State, turn: Turn) -> TurnRow {
  claim result.shows(turn)

  Turn { entrant, position, slot, closed, lost_tie, won_tie } = turn
  reached = entrant.choices.find_where(choice => slot == choice) else entrant.choices.size
  TurnRow {
    pantry_id: entrant.pantry_id,
    pantry: db.pantry_name(entrant.pantry_id),
    position,
    recent: entrant.recent,
    average: entrant.average(),
    lost_tie,
    won_tie,
    passed_over: entrant.choices[..reached].map(it => PassedOver {
      slot: it,
      is_closed: closed.has(it),
    }),
    slot,
  }
}
