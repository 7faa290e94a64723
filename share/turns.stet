// A pantry's turn in the weekly pick, with all that's needed to explain it.
import bytes { Bytes }
import ./shelves
import ./shelves { Average, Experience, Recent, Shelves }
import ./slots { Slot }

// What a pantry brings to the pick. `last_turn` is its position in the last week that it took part
// in and that had an open time, counting from 1. `choices` starts with its favorite.
pub data Entrant { pantry_id: Text, recent: Recent, last_turn: Size?, choices: List<Slot> }

pub Entrant is Bytes {
  version = 2

  fn upgrade(take saved: EntrantV1) -> Entrant {
    Entrant {
      pantry_id: saved.pantry_id,
      recent: saved.recent.map(it => Experience.found(it)),
      last_turn: saved.last_turn,
      choices: saved.choices,
    }
  }
}

// This is an Entrant as it was saved before empty weeks counted.
data EntrantV1 { pantry_id: Text, recent: RecentV1, last_turn: Size?, choices: List<Slot> }

type RecentV1 = List<Shelves> where it.size <= 4

pub EntrantV1 is Bytes

pub fn Entrant.average(self) -> Average {
  claim shelves.is_average_of(result, @recent)

  shelves.average(@recent)
}

// Why one pantry went before another that has the same average.
pub type TieBreak = first_turn | later_last_time | added_earlier

pub data Turn {
  entrant: Entrant,
  position: Size,       // The first is 1.
  slot: Slot?,          // It's none if all of its choices had gone.
  closed: List<Slot>,   // Those of its choices that nobody could have that week.
  lost_tie: TieBreak?,  // with the turn just before
  won_tie: TieBreak?,   // with the turn just after
}
