// A worker's quick taps on a slow network. It's 10:00 on Northgate's Wednesday.
import test_tabs { css }
import server/scenarios { wait }
import ../share/shelves { Outcome }
import ./food_bank { FoodBank, tied_wednesday }
import ./main { play }
import ./profile
import ./timetable { march }
import ./visits { outcomes_on, recording }

with scenarios, test_tabs

fn corrections(bank: FoodBank) -> List<(Outcome, Outcome?)> {
  bank.north.member.send(Server.profile.get(none)).corrections.map(it => (it.was, it.became))
}

test "a quick second tap corrects the first" {
  play(() => {
    bank = tied_wednesday()
    tab = bank.worker.open_tab("/visits")
    tab.set_network(each(:late_request(3s), :late_reply(3s)))
    tab.click("Thin for Northgate")
    tab.click("Fair for Northgate")
    wait(10s)
    expect outcomes_on(bank.worker, march(10)) == [some(:found(:fair))]
    expect corrections(bank) == [(:found(:thin), some(:found(:fair)))]
    expect tab.texts(css("[aria-pressed=true]")) == ["Fair"]
    expect not tab.has_text(css("body"), "Someone else has just recorded")
  })
}

test "a quick miss doesn't replace the rating before it" {
  play(() => {
    bank = tied_wednesday()
    tab = bank.worker.open_tab("/visits")
    tab.set_network(each(:late_request(3s), :late_reply(3s)))
    tab.click("Thin for Northgate")
    tab.click("Missed by Northgate")
    wait(10s)
    expect outcomes_on(bank.worker, march(10)) == [some(:found(:thin))]
    expect tab.has_text(css("body"), "If that's a mistake, clear it first.")
  })
}

test "a slow tap doesn't replace what someone else recorded meanwhile" {
  play(() => {
    bank = tied_wednesday()
    tab = bank.worker.open_tab("/visits")
    tab.set_network(:late_request(3s))
    tab.click("Thin for Northgate")
    bank.coordinator.send(recording(bank.north.id, march(10), :found(:full)))
    wait(10s)
    expect outcomes_on(bank.worker, march(10)) == [some(:found(:full))]
    expect tab.has_text(css("body"), "Someone else has just recorded that visit.")
  })
}
