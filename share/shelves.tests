import ./slots { days_after }

// Monday, March 1 is day 0.
fn day(number: Int) -> time.Date {
  days_after(time.Date { year: 2027, month: 3, day: 1 }, number)
}

// There's a visit each Tuesday.
fn weekly(history: [Outcome]) -> List<(time.Date, Outcome)> {
  List.filled_by(history.size, i => (day(7 * i + 1), history[i]))
}

fn average_of(history: [Outcome], empty_weeks: [Monday] = []) -> Text {
  average_text(average(recent(weekly(history), empty_weeks)))
}

expect average_of([]) == "2.00"
expect average_of([:missed, :missed]) == "2.00"
expect average_of([:found(:thin)]) == "1.00"
expect average_of([:found(:thin), :missed, :found(:full), :found(:thin)]) == "1.67"
expect average_of([], empty_weeks: [day(7)]) == "0.00"
expect average_of([:found(:full), :missed], empty_weeks: [day(14)]) == "1.50"

test "only the last four rated visits count" {
  history: List<Outcome> = [
    :found(:thin), :found(:full), :found(:full), :missed, :found(:fair), :found(:full), :missed,
  ]
  expect recent(weekly(history), []) == [:found(:full), :found(:full), :found(:fair), :found(:full)]
  expect average_of(history) == "2.75"
}

test "empty weeks take their places among the visits, by their Mondays" {
  visits: List<(time.Date, Outcome)> = [
    (day(-1), :found(:fair)), (day(13), :found(:full)), (day(21), :found(:thin)),
  ]
  expect recent(visits, [day(-7), day(0), day(14)])
    == [:empty_week(day(0)), :found(:full), :empty_week(day(14)), :found(:thin)]
}
