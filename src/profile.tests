import test_tabs { css }
import server/scenarios { becomes_true, day, wait }
import ./food_bank { published_food_bank, ranked_food_bank }
import ./main { play }
import ./timetable { march }
import ./visits { recording }

with scenarios

test "a pantry sees its time and its reason once the week is published" with test_tabs {
  play(() => {
    bank = ranked_food_bank()
    tab = bank.north.member.open_tab("/")
    expect tab.texts(css(".summary > strong")) == ["Not published", "Not published"]
    expect tab.texts(css(".summary li"))
      == ["Friday 9:00 AM", "Wednesday 9:00 AM", "Monday 9:00 AM"]
    expect tab.count(css(".turn")) == 0 and tab.is_visible("No visits have been recorded yet.")

    bank.coordinator.send(bank.publishing())
    expect becomes_true(5s, () => tab.is_visible("Wednesday, Mar 10 at 9:00 AM"))
    expect tab.texts(css(".turn-position")) == ["2"]
    expect tab.texts(css(".time-reason")) == ["Already taken: Friday 9:00 AM."]
    expect not tab.has_text(css("body"), "Westfield")
  })
}

test "a pantry's average follows its visits, and its published turn doesn't" with test_tabs {
  play(() => {
    bank = published_food_bank()
    wait(11 * day)
    bank.worker.send(recording(bank.west.id, march(12), :found(:full)))
    tab = bank.west.member.open_tab("/our-pantry")
    expect tab.texts(css(".priority strong")) == ["1.75"]
      and tab.texts(css(".turn .average")) == ["1.33"]
    expect tab.texts(css("tbody .outcome")) == ["Full", "Thin", "Fair", "Thin"]
    expect tab.texts(css(".summary > strong")) == ["Friday, Mar 12 at 9:00 AM", "Not published"]
    expect tab.texts(css(".summary .outcome")) == ["Full"] and not tab.is_visible("Edit or pause")
  })
}

test "only its own people and the coordinator can open a pantry's page" {
  play(() => {
    bank = published_food_bank()
    opening = Server.profile.get(bank.west.id)
    for insider in [bank.west.member, bank.coordinator] {
      expect insider.send(opening).average == 16
    }

    for outsider in [bank.east.member, bank.worker] {
      expect outsider.send(opening) fails e and e.kind is :not_found
    }
  })
}

test "a pantry is shown its latest turn" {
  play(() => {
    bank = published_food_bank()
    wait(7 * day)
    bank.coordinator.send(bank.publishing())
    expect bank.west.member.send(Server.profile.get(none)).latest_turn?.monday == march(15)
  })
}
