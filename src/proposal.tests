import test_tabs { css }
import time
import server/scenarios
import ./food_bank { food_bank, ranked_food_bank }
import ./main { play }
import ./timetable { at_nine, friday, march, monday, wednesday }
import ./visits

with scenarios

test "the coordinator sees the order, each reason and the week that results" with test_tabs {
  play(() => {
    tab = ranked_food_bank().coordinator.open_tab("/")
    expect tab.texts(css("h1")) == ["The pick for Mar 8 – Mar 14"]
    expect tab.texts(css(".turn-position")) == ["1", "2", "3"]
    expect tab.texts(css(".turn-story strong")) == ["Westfield", "Northgate", "Eastside"]
    expect tab.texts(css(".average")) == ["1.33", "2.00", "2.75"]
    expect tab.texts(css(".position-reason")) == [
      "Found thin, fair, and thin shelves on its last 3 visits.",
      "No rated visits yet, which counts as fair shelves.",
      "Found full, full, fair, and full shelves on its last 4 visits.",
    ]
    expect tab.texts(css(".time-reason"))
      == ["Already taken: Friday 9:00 AM.", "Already taken: Friday 9:00 AM and Wednesday 9:00 AM."]
    expect tab.texts(css(".turn-result strong"))
      == ["Friday 9:00 AM", "Wednesday 9:00 AM", "No time"]
    expect tab.texts(css(".turn-result .badge"))
      == ["1st choice", "2nd choice", "No choice was free"]
    expect tab.texts(css(".stats dd")) == ["3", "1", "1", "1"]
    expect tab.count(css(".turn:first-child .shelf-mark .bare")) == 2 + 1 + 2

    tab.click("Day by day")
    expect tab.texts(css(".day h2")) == ["Monday", "Wednesday", "Friday"]
    expect tab.texts(css(".slot > :not(small)")) == ["1 free", "Northgate", "Westfield"]
  })
}

test "a closed day is passed over, a tie is explained, and absent pantries are listed"
    with test_tabs {
  play(() => {
    bank = food_bank()
    bank.coordinator.send(Server.timetable.close_day(march(12), ""))
    bank.east.rank([at_nine(friday), at_nine(monday)])
    bank.north.rank([at_nine(wednesday)])
    tab = bank.coordinator.open_tab("/pick")
    expect tab.texts(css(".time-reason")) == ["Not open: Friday 9:00 AM."]
    new = "No rated visits yet, which counts as fair shelves."
    expect tab.texts(css(".position-reason")) == [
      "{new} Wins a tie with the next pantry, since it was added to the food bank first.",
      "{new} Tied with the pantry before, which was added to the food bank first.",
    ]
    expect tab.texts(css(".stats dd")) == ["2", "1", "0", "0"]

    bank.east.rank([at_nine(monday)], is_skipping: true)
    tab.reload()
    expect tab.texts(css(".turn-story strong")) == ["Northgate"]
    expect tab.texts(css(".sitting-out small"))
      == ["Isn't collecting that week", "Hasn't ranked any times"]
  })
}

test "a visit that's recorded late takes its place in the history by its day" {
  play(() => {
    bank = ranked_food_bank()
    long_ago = time.Date { year: 2026, month: 6, day: 1 }
    bank.worker.send(Server.visits.add(long_ago, bank.east.id, :thin))
    expect bank.coordinator.send(Server.proposal.plan(none)).rows[2].recent
      == [:full, :full, :fair, :full]
  })
}
