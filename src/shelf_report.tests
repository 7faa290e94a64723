import test_tabs { css }
import server/scenarios
import ../share/slots { days_after }
import ./dates { march }
import ./food_bank { food_bank }
import ./main { play }
import ./visits

test "each weekday's shelves are added up over eight weeks" with scenarios, test_tabs {
  play(() => {
    bank = food_bank()

    // The first of these nine Mondays is more than eight weeks ago, and the second is just eight.
    bank.record_history(bank.east, [:thin, :thin, :full, :full, :full, :fair, :full, :full, :fair])
    bank.record_history(bank.west, [:full])
    bank.worker.send(Server.visits.add(days_after(march(1), -3), bank.west.id, :thin))

    tab = bank.north.member.open_tab(each("/rank", "/calendar"))
    expect tab.texts(css(".tally small")) == ["6 full, 2 fair", "1 thin"]
    expect tab.attribute(css(".tally-bar .full"), "style")?.contains("6") == true
    expect tab.attribute(css(".tally-bar .fair"), "style")?.contains("2") == true
  })
}
