import server/scenarios { Checkpoint, checkpoint, wait }
import ./calendar { rebooking }
import ./food_bank { published_food_bank, ranked_food_bank }
import ./main { play }
import ./people { invited }
import ./timetable { at_nine, friday, march, monday }

with scenarios

// Returns the first line of each mail to someone.
pub fn mails_to(name: Str, since: Checkpoint) -> List<Text> {
  since.outgoing_calls("MAIL {name}@example.com").map(call => Text(call.body.lines()[0]))
}

test "publishing tells each pantry's people their own time, unless they've been disabled" {
  play(() => {
    bank = ranked_food_bank()
    (_, di_id) = invited("di", :member, bank.west.id)
    bank.coordinator.send(Server.people.set_disabled(di_id, true))
    since = checkpoint()
    bank.coordinator.send(bank.publishing())
    wait(1m)
    expect mails_to("cy", since) == ["Westfield collects on Friday, March 12, 2027 at 9:00 AM."]
    expect mails_to("ann", since) == [
      "Eastside has no collection in the week of March 8, 2027. It's waiting for a place, and may be booked if a time on its list is given up.",
    ]
    expect mails_to(each("di", "wes"), since).is_empty()
  })
}

test "publishing a week with no open time tells the pantries that they have no collection" {
  play(() => {
    bank = ranked_food_bank()
    for closed in [march(8), march(10), march(12)] {
      bank.coordinator.send(Server.timetable.close_day(closed, "Holiday"))
    }

    since = checkpoint()
    bank.coordinator.send(bank.publishing())
    wait(1m)
    expect mails_to("cy", since) == ["Westfield has no collection in the week of March 8, 2027."]
  })
}

test "a pantry is told when the coordinator changes its booking, but not when it does" {
  play(() => {
    bank = published_food_bank()
    wait(1m)
    since = checkpoint()
    bank.west.member.send(rebooking(bank.west.id, at_nine(friday), at_nine(monday)))
    wait(1m)
    bank.coordinator.send(rebooking(bank.west.id, at_nine(monday), none))
    wait(1m)
    expect mails_to("cy", since) == ["Westfield has no collection in the week of March 8, 2027."]
  })
}
