import time

test "an entrant that was saved before empty weeks counted is read as it was" {
  choices: List<Slot> = [
    Slot { weekday: 5, starts: time.TimeOfDay { hour: 9, minute: 0, second: 0, ms: 0 } },
  ]
  saved = EntrantV1 { pantry_id: "east", recent: [:thin, :full], last_turn: 3, choices }
  var row = List<u8>()
  bytes.write_row(saved, edit row)
  expect bytes.read_row<Entrant>(row)
    == Entrant { pantry_id: "east", recent: [:found(:thin), :found(:full)], last_turn: 3, choices }
}
