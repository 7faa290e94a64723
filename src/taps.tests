// A worker's quick taps on a slow network. It's 10:00 on Northgate's Wednesday.
import random
import test_tabs { css }
import server/scenarios { wait }
import ../share/shelves { Outcome, Shelves }
import ./dates { march }
import ./food_bank { recording, replacing, tied_wednesday }
import ./main { play }
import ./visits

with scenarios, test_tabs

test "a quick second tap corrects the first" {
  play(() => {
    bank = tied_wednesday()
    tab = bank.worker.open_tab("/visits")
    tab.set_network(each(:late_request(3s), :late_reply(3s)))
    tab.click("Thin for Northgate")
    tab.click("Fair for Northgate")
    wait(10s)
    expect bank.outcomes_on(march(10)) == [some(:found(:fair))]
    expect bank.north.corrections() == [(:found(:thin), some(:found(:fair)))]
    expect tab.texts(css("[aria-pressed=true]")) == ["Fair"]
    expect not tab.has_text(css("body"), "Someone else has just recorded")
  })
}

test "a quick miss doesn't replace the rating before it" {
  play(() => {
    bank = tied_wednesday()
    tab = bank.worker.open_tab("/visits")
    tab.set_network(each(:late_request(3s), :late_reply(3s)))
    tab.click("Thin for Northgate")
    tab.click("Missed by Northgate")
    wait(10s)
    expect bank.outcomes_on(march(10)) == [some(:found(:thin))]
    expect tab.has_text(css("body"), "If that's a mistake, clear it first.")
  })
}

test "a slow tap doesn't replace what someone else recorded meanwhile" {
  play(() => {
    bank = tied_wednesday()
    tab = bank.worker.open_tab("/visits")
    tab.set_network(:late_request(3s))
    tab.click("Thin for Northgate")
    bank.coordinator.send(recording(bank.north.id, march(10), :found(:full)))
    wait(10s)
    expect bank.outcomes_on(march(10)) == [some(:found(:full))]
    expect tab.has_text(css("body"), "Someone else has just recorded that visit.")
  })
}

test "a quick second tap counts though the first takes an overdue row off its list" {
  play(() => {
    bank = tied_wednesday()
    tab = bank.worker.open_tab("/visits")
    tab.set_network(each(:late_request(3s), :late_reply(3s)))
    tab.click("Thin for Westfield")
    tab.click("Fair for Westfield")
    tab.click("Full for Northgate")
    wait(5s)
    expect bank.outcomes_on(march(8)) == [some(:found(:fair))]
    expect bank.outcomes_on(march(10)) == [some(:found(:full))]
    expect tab.is_visible("Recorded as fair for Westfield.") and tab.count("Undo") == 1
    tab.click("Undo")
    expect bank.outcomes_on(march(8)) == [none]
  })
}

test "quick taps are all stopped by a record that the worker may not have noticed" {
  play(() => {
    bank = tied_wednesday()
    tab = bank.worker.open_tab("/visits")
    bank.coordinator.send(recording(bank.north.id, march(10), :found(:full)))
    wait(5s)
    tab.set_network(:late_reply(3s))
    for button in ["Thin for Westfield", "Thin for Northgate", "Fair for Northgate"] {
      tab.click(button)
    }

    wait(10s)
    expect bank.outcomes_on(march(10)) == [some(:found(:full))]
    expect tab.has_text(css("body"), "this has changed since you opened it")
  })
}

// ## Any run of taps

const taps: List<Outcome?> = [:found(:full), :found(:fair), :found(:thin), :missed, none]

table button_for(tap: Outcome?) -> Text {
  some(:found(shelves)) => "{shelves.label} for Northgate"
  some(:missed)         => "Missed by Northgate"
  none                  => "Clear the record for Northgate"
}

test "quick taps end as they would if the worker had waited after each" {
  set_time_limit(2m)
  seed = each(0..6)
  play(() => {
    bank = tied_wednesday()
    tab = bank.worker.open_tab("/visits")
    var rng = random.new(seed), record: Outcome? = none, listed = List<(Outcome, Outcome?)>()
    for _ in 0..10 {
      tab.set_network(match rng.below(4) {
        0 => :late_request(3s)
        1 => :late_reply(3s)
        2 => :lost_request(1)
        else => :lost_reply(1)
      })

      var is_refused = false
      for _ in 0..2 + rng.below(4) {
        // With no record, there's nothing to clear.
        tap = taps[rng.below(if record is none { 4 } else { 5 })]
        expect tab.is_enabled(button_for(tap))
        tab.click(button_for(tap))
        wait(Duration.from_ms(rng.below(1500)))
        is_refused = tap == :missed and record is some(:found(_))
        if is_refused or tap == record { continue }
        if record is some(was) { listed.push((was, tap)) }
        record = tap
      }

      wait(10s)
      expect bank.outcomes_on(march(10)) == [record] and bank.north.corrections() == listed
      expect tab.has_text(css("body"), "clear it first") == is_refused
      expect not tab.has_text(css("body"), "Someone else has just recorded")
    }
  })
}

test "no quick tap replaces another person's record that the worker hasn't seen" {
  set_time_limit(2m)
  (has_arrived, theirs, second) = (each(false, true), each(Shelves.thin, Shelves.full), each(taps))
  play(() => {
    bank = tied_wednesday()
    (tab, north) = (bank.worker.open_tab("/visits"), bank.north.id)
    tab.set_network(if has_arrived { :late_reply(3s) } else { :late_request(3s) })
    tab.click("Thin for Northgate")
    tab.click(button_for(second))
    tab.click("Fair for Northgate")
    if has_arrived {
      bank.coordinator.send(replacing(bank.coordinator, north, march(10), none))
    }

    bank.coordinator.send(recording(north, march(10), :found(theirs)))
    wait(10s)
    row = bank.worker.send(Server.visits.sheet(none)).rows[0]
    expect row.entry.outcome == :found(theirs) and row.recorded_by == "Coordinator"
    expect tab.has_text(css("body"), "Someone else has just recorded that visit.")
  })
}
