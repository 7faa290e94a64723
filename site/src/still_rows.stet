// Keeping the Visits screen's rows from moving under a finger. While the worker is tapping, no row
// comes or goes. When one does, those that may have moved take no tap until they're steady again.
import time
import ../../src/visits { DaySheet, Entry, VisitRow }
import ./sliding
import ./visit_taps { key_of }

// ## Holding the rows

// A tap can take its row off the sheet, and the next tap may be meant to correct it. So the rows
// are held for this long after the last tap has been answered.
const time_to_correct = 2s

var held: DaySheet? = none

pub action hold(shown: DaySheet) {
  restart if running

  @held = shown
  await until not visit_taps.is_sending_any()
  await sleep(time_to_correct)
  @held = none
}

// The rows that are being held, each with its latest record, or else just the latest sheet.
pub fn to_show(latest: DaySheet) -> DaySheet {
  sheet = @held else return latest
  if sheet.day != latest.day { return latest }
  DaySheet {
    ..sheet,
    rows: refreshed(sheet.rows, latest.rows),
    overdue: refreshed(sheet.overdue, latest.overdue),
  }
}

fn refreshed(rows: [VisitRow], latest: [VisitRow]) -> List<VisitRow> {
  by_key = Map.of(latest, row => (key_of(row.entry), row))
  rows.map(row => by_key.get(key_of(row.entry)) else row)
}

// The server no longer sends a row that has left the sheet, so the page fills in its own record.
pub fn show_record(entry: Entry) {
  if edit @held is some(sheet) {
    set_entry(edit sheet.rows, entry)
    set_entry(edit sheet.overdue, entry)
  }
}

fn set_entry(edit rows: List<VisitRow>, entry: Entry) {
  for edit row in rows {
    if key_of(row.entry) == key_of(entry) { row.entry = entry }
  }
}

// ## Which rows are steady

// Counts the rows at the top of each of the sheet's two lists that haven't moved lately. Whatever
// changes above the overdue rows moves them too, so the whole screen is watched as one list.
pub helper steady(day: time.Date?, sheet: DaySheet) {
  live above_overdue = sheet.rows.map(line_of) + [line_between_lists(sheet)]

  live lines = sliding.steady(
    "visits on {day.map(it => "{it}") else "today"}",
    @above_overdue + sheet.overdue.map(line_of),
  )

  pub live row_count: Int = min(@lines.count, sheet.rows.size)
  pub live overdue_count: Int = max(0, @lines.count - @above_overdue.size)
}

// A row that has buttons is as tall whatever its record is.
fn line_of(row: VisitRow) -> Text {
  has_label = not row.may_record and row.entry.outcome is not none
  "{row.pantry} {row.entry.day} {row.phone} {row.may_record} {has_label}"
}

// That's where the button that adds a visit is, or a note in its place, or nothing.
fn line_between_lists(sheet: DaySheet) -> Text {
  "{sheet.day} {sheet.others.is_empty()} {sheet.may_add}"
}
