// A pantry's turn in the weekly pick, with all that's needed to explain it.
import ./shelves
import ./shelves { Average, Recent }
import ./slots { Slot }

// What a pantry brings to the pick. `last_turn` is its position in the last week that it took part
// in and that had an open time, counting from 1. `choices` starts with its favorite.
pub data Entrant { pantry_id: Text, recent: Recent, last_turn: Size?, choices: List<Slot> }

pub fn Entrant.average(self) -> Average {
  claim shelves.is_average_of(result, @recent)

  shelves.average(@recent)
}

// Why one pantry went before another that has the same average.
pub type TieBreak = first_turn | later_last_time | added_earlier

pub data Turn {
  entrant: Entrant,
  position: Size,       // The first is 1.
  slot: Slot?,          // It's none if all of its choices had gone.
  closed: List<Slot>,   // Those of its choices that nobody could have that week.
  lost_tie: TieBreak?,  // with the turn just before
  won_tie: TieBreak?,   // with the turn just after
}
