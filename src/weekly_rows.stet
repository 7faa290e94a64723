// Finding a pantry's latest list or turn, in a table that's kept by pantry and week.
import server/store
import ../share/slots { Monday }

// Returns the pantry's last row for a week that counts, however long ago that was. This doesn't
// narrow the walk with `before`, since a proof can't follow that for a key that has a date in it.
pub fn latest<V: Copy + Owned>(
  table: store.Table<(Text, Monday), V>,
  pantry_id: Str,
  counts: pure fn(Monday) -> Bool,
) -> ((Text, Monday), V)? {
  claim identical(
    result,
    table.entries().last_where(row => row.0.0 == pantry_id and counts(row.0.1)),
  )

  for row in table.all().under(pantry_id).reversed() {
    invariant every week: Monday {
      table.row((pantry_id, week)) is none
        or not counts(week)
        or _rest.rows_left().has((pantry_id, week))
    }

    if not counts(row.key().1) { continue }
    prove table.entries().has((row.key(), row.value()))
    prove every other in table.entries() {
      other.0.0 != pantry_id or not counts(other.0.1) or other.0 <= row.key()
    }

    return (row.key(), row.value())
  }

  none
}
