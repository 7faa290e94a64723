fn average_of(history: [Outcome]) -> Text { average_text(average(recent(history))) }

expect average_of([]) == "2.00"
expect average_of([:missed, :missed]) == "2.00"
expect average_of([:found(:thin)]) == "1.00"
expect average_of([:found(:thin), :missed, :found(:full), :found(:thin)]) == "1.67"

test "only the last four rated visits count" {
  history: List<Outcome> = [
    :found(:thin), :found(:full), :found(:full), :missed, :found(:fair), :found(:full), :missed,
  ]
  expect recent(history) == [:full, :full, :fair, :full]
  expect average_of(history) == "2.75"
}
