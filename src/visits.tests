import test_tabs { css }
import server/scenarios { TestClient }
import ../share/slots { days_after }
import ./food_bank { food_bank }
import ./main { play }
import ./people { invited }
import ./roles { Role }
import ./timetable { march }

with scenarios

fn outcomes_on(worker: TestClient, day: time.Date) -> List<Outcome?> {
  worker.send(Server.visits.sheet(day)).rows.map(row => row.entry.outcome)
}

pub fn recording(
  pantry_id: Str,
  day: time.Date,
  outcome: Outcome?,
  over: Outcome? = none,
) -> calls.ExportCall<()> {
  Server.visits.record(Seen.of(Entry { pantry_id, day, outcome: over }), outcome)
}

test "a worker adds a visit, corrects it and clears it" with test_tabs {
  play(() => {
    bank = food_bank()
    tab = bank.worker.open_tab("/")
    expect tab.is_visible("Monday, Mar 1") and tab.is_visible("No pantries on this day")
    tab.click("Add a visit that wasn't booked")
    tab.type("Pantry", bank.north.id)
    tab.click("Thin")
    tab.click("Record the visit")
    expect tab.texts(css(".visitor strong")) == ["Northgate"] and tab.is_visible("Recorded by wes")
    expect tab.texts(css("[aria-pressed=true]")) == ["Thin"]

    tab.click("Full for Northgate")
    expect outcomes_on(bank.worker, march(1)) == [some(:found(:full))]
    tab.click("Clear the record for Northgate")
    expect tab.is_visible("No pantries on this day")
  })
}

test "nobody rates their own pantry, even as a worker or a coordinator" with test_tabs {
  play(() => {
    bank = food_bank()
    (di, _) = invited("di", each(Role.worker, Role.coordinator), bank.east.id)
    bank.worker.send(Server.visits.add(march(1), bank.east.id, :full))
    di.send(Server.visits.add(march(1), bank.west.id, :full))
    tab = di.open_tab("/visits")
    expect tab.is_visible("Thin for Westfield") and not tab.is_visible("Thin for Eastside")

    attempts = [
      Server.visits.add(days_after(march(1), -1), bank.east.id, :thin),
      recording(bank.east.id, march(1), :found(:thin), over: :found(:full)),
      recording(bank.east.id, march(1), none, over: :found(:full)),
    ]

    for attempt in attempts {
      expect di.send(attempt) fails e and e.message.contains("can't rate your own pantry's visits")
      expect bank.east.member.send(attempt) fails e and e.kind is :forbidden
    }
  })
}

test "a visit can't be early, recorded twice, or missed without a booking" {
  play(() => {
    bank = food_bank()
    (worker, east) = (bank.worker, bank.east.id)
    expect worker.send(Server.visits.add(march(2), east, :thin)) fails e
      and e.message.contains("before its day")
    expect worker.send(recording(east, march(1), :missed)) fails e
      and e.message.contains("Only a booked collection")
    expect worker.send(Server.visits.add(march(1), "nobody", :thin)) fails e
      and e.kind is :not_found

    worker.send(recording(east, march(1), :found(:fair)))
    expect worker.send(Server.visits.add(march(1), east, :thin)) fails e and e.kind is :invalid
    expect bank.coordinator.send(recording(east, march(1), :found(:thin))) fails e
      and e.message == "Someone else has just recorded that visit."
    expect outcomes_on(worker, march(1)) == [some(:found(:fair))]
  })
}
