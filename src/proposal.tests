import random
import tasks
import test_tabs { css }
import time
import server/scenarios { day, kill, start, wait }
import ../share/shelves { Shelves }
import ./dates { at_nine, friday, march, monday, wait_until, wednesday }
import ./food_bank {
  food_bank, pantry_with_member, published_food_bank, ranked_food_bank, recording, short_food_bank,
  tied_food_bank, waiting_food_bank,
}
import ./main { play }
import ./people { invited }
import ./rankings { Wishes }
import ./calendar
import ./timetable

with scenarios

test "the coordinator sees the order, each reason and the week that results" with test_tabs {
  play(() => {
    tab = ranked_food_bank().coordinator.open_tab("/")
    expect tab.texts(css("h1")) == ["The pick for Mar 8 – Mar 14"]
    expect tab.texts(css(".turn-position")) == ["1", "2", "3"]
    expect tab.texts(css(".turn-story strong")) == ["Westfield", "Northgate", "Eastside"]
    expect tab.texts(css(".average")) == ["1.33", "2.00", "2.75"]
    expect tab.texts(css(".position-reason")) == [
      "Found thin, fair, and thin shelves on its last 3 visits.",
      "No rated visits yet, which counts as fair shelves.",
      "Found full, full, fair, and full shelves on its last 4 visits.",
    ]
    expect tab.texts(css(".time-reason"))
      == ["Already taken: Friday 9:00 AM.", "Already taken: Friday 9:00 AM and Wednesday 9:00 AM."]
    expect tab.texts(css(".turn-result strong"))
      == ["Friday 9:00 AM", "Wednesday 9:00 AM", "No time"]
    expect tab.texts(css(".turn-result .badge"))
      == ["1st choice", "2nd choice", "No choice was free"]
    expect tab.texts(css(".stats dd")) == ["3", "1", "1", "1"]
    expect tab.count(css(".turn:first-child .shelf-mark .bare")) == 2 + 1 + 2

    tab.click("Day by day")
    expect tab.texts(css(".day h2")) == ["Monday", "Wednesday", "Friday"]
    expect tab.texts(css(".slot > :not(small)")) == ["1 free", "Northgate", "Westfield"]
  })
}

test "a closed day is passed over, a tie is explained, and absent pantries are listed"
    with test_tabs {
  play(() => {
    bank = food_bank()
    bank.coordinator.send(Server.timetable.close_day(march(12), ""))
    bank.east.rank([at_nine(friday), at_nine(monday)])
    bank.north.rank([at_nine(wednesday)])
    tab = bank.coordinator.open_tab("/pick")
    expect tab.texts(css(".time-reason")) == ["Not open: Friday 9:00 AM."]
    new = "No rated visits yet, which counts as fair shelves."
    expect tab.texts(css(".position-reason")) == [
      "{new} Wins a tie, since it was added to the food bank first.",
      "{new} Tied with the pantry before, which was added to the food bank first.",
    ]
    expect tab.texts(css(".stats dd")) == ["2", "1", "0", "0"]

    bank.east.rank([at_nine(monday)], is_skipping: true)
    tab.reload()
    expect tab.texts(css(".turn-story strong")) == ["Northgate"]
    expect tab.texts(css(".sitting-out small"))
      == ["Isn't collecting that week", "Hasn't ranked any times"]
  })
}

test "the reason for a pantry with one visit tells of that, and later of its empty week"
    with test_tabs {
  play(() => {
    bank = short_food_bank(south_found: [:full])
    tab = bank.coordinator.open_tab("/pick")
    expect bank.proposed(march(8))
      == "Westfield 1.00 5, Northgate 2.00 3, Eastside 3.00 0, Southside 3.00 0"
    expect tab.texts(css(".position-reason"))[3]
      == "Found full shelves on its one rated visit. Tied with the pantry before, which was added to the food bank first."

    bank.coordinator.send(bank.publishing())
    tab.visit("/pick?week=2027-03-15")
    expect bank.proposed(march(15))
      == "Westfield 1.00 5, Southside 1.50 0, Northgate 2.00 3, Eastside 2.25 0"
    expect tab.texts(css(".position-reason"))[1]
      == "Found full shelves on its last visit. Left without a time in the week of Mar 8, which counts as an empty week."
  })
}

test "a new pantry wins a tie, and both are told why" with test_tabs {
  play(() => {
    bank = waiting_food_bank()
    pantry_with_member(bank.coordinator, "Hillside", "hal").rank([at_nine(monday)])
    expect bank.proposed(march(15))
      == "Westfield 1.00 5, Hillside 2.00 1, Northgate 2.00 3, Eastside 2.25 0, Southside 2.25 0"
    reasons = bank.coordinator.open_tab("/pick?week=2027-03-15").texts(css(".position-reason"))
    expect reasons[1]
      == "No rated visits yet, which counts as fair shelves. Wins a tie, since it hadn't had a turn yet."
    expect reasons[2].ends_with("Tied with the pantry before, which hadn't had a turn yet.")
  })
}

test "a time with several places takes that many pantries, and shows what's left" with test_tabs {
  play(() => {
    bank = ranked_food_bank()
    bank.coordinator.send(Server.timetable.set_times([friday], at_nine(friday).starts, 5))
    tab = bank.coordinator.open_tab("/pick")
    expect tab.texts(css(".stats dd")) == ["3", "3", "0", "4"]
    tab.click("Day by day")
    expect tab.texts(css(".day:last-child .slot > :not(small)"))
      == ["Westfield", "Northgate", "Eastside", "2 free"]

    bank.coordinator.send(bank.publishing())
    tab.click("Calendar")
    expect tab.texts(css(".booked > :first-child"))
      == ["1 free", "1 free", "Eastside", "Northgate", "Westfield", "2 free"]
  })
}

test "a visit that's recorded late takes its place in the history by its day" {
  play(() => {
    bank = ranked_food_bank()
    long_ago = time.Date { year: 2026, month: 6, day: 1 }
    bank.worker.send(Server.visits.add(long_ago, bank.east.id, :thin))
    expect bank.coordinator.send(Server.proposal.plan(none)).rows[2].recent
      == [:found(:full), :found(:full), :found(:fair), :found(:full)]
  })
}

// ## Publishing

test "a published order stays as it was, whatever is recorded or ranked later" with test_tabs {
  play(() => {
    bank = ranked_food_bank()
    tab = bank.coordinator.open_tab("/pick")
    tab.click("Publish the week")
    expect tab.has_text(css("dialog"), "1 pantry will be left without a time.")
    tab.click("Publish")
    expect tab.is_visible("Published by Coordinator on Monday, Mar 1")

    published = bank.coordinator.send(Server.proposal.plan(march(8)))
    bank.worker.send(Server.visits.add(march(1), bank.north.id, :thin))
    bank.west.rank([at_nine(monday)])
    bank.coordinator.send(Server.timetable.remove_time(at_nine(friday)))
    kill()
    start([])
    expect bank.coordinator.send(Server.proposal.plan(march(8))) == published
    expect bank.order_in(march(8)) == ["Westfield", "Northgate", "Eastside"]
    expect bank.order_in(march(15)) == ["Northgate", "Westfield", "Eastside"]
  })
}

test "a proposal isn't published if it has changed, or been tampered with" {
  play(() => {
    bank = ranked_food_bank()
    var forged = copy bank.coordinator.send(Server.proposal.plan(none)).outline
    forged.picks.reverse()
    expect bank.coordinator.send(Server.proposal.publish(Seen.of(forged))) fails e
      and e.code == "changed_elsewhere"

    stale = bank.publishing()
    bank.north.rank([at_nine(monday)])
    expect bank.coordinator.send(stale) fails e and e.message.contains("The proposal has changed")
    expect bank.worker.send(bank.publishing()) fails e and e.kind is :forbidden
    bank.coordinator.send(bank.publishing())
  })
}

test "of two coordinators who publish at once, one is told that it's done" {
  play(() => {
    bank = ranked_food_bank()
    (both, publishing) = ([copy bank.coordinator, invited("di", :coordinator).0], bank.publishing())
    replies = tasks.map_index(2, i => both[i].post_call(publishing))
    expect replies.count(reply => reply.status() == 200) == 1
    expect replies.count(reply => reply.contains("already been published")) == 1
  })
}

test "a list that races with publishing is either refused or stops it" {
  play(() => {
    bank = ranked_food_bank()
    new_wishes = Wishes { choices: [at_nine(monday)], is_skipping: false }
    saving = Server.rankings.save(march(8), calls.Edit.of(bank.west.wishes(), new_wishes))
    publishing = bank.publishing()
    simulate(only: [], () => {
      replies = tasks.map_index(2, i => {
        if i == 0 {
          bank.coordinator.post_call(publishing)
        } else {
          bank.west.member.post_call(saving)
        }
      })

      expect replies.count(reply => reply.status() == 200) == 1
      is_published = replies[0].status() == 200
      plan = bank.coordinator.send(Server.proposal.plan(march(8)))
      expect (plan.stage is :published(..)) == is_published
      expect plan.rows[0].slot == at_nine(if is_published { friday } else { monday })
    })
  })
}

test "a list that arrives after publishing is refused, and the week after opens" {
  play(() => {
    bank = published_food_bank()
    late =
      calls.Edit.of(bank.east.wishes(), Wishes { choices: [at_nine(monday)], is_skipping: false })
    expect bank.east.member.send(Server.rankings.save(march(8), late)) fails e
      and e.message.contains("has just been published")
    expect bank.east.member.send(Server.rankings.sheet()).monday == march(15)
    expect bank.coordinator.send(bank.publishing(march(15))) fails e
      and e.message.contains("until the Monday before")
  })
}

test "a week that's too far off is only a preview, and one that's over has no pick" with test_tabs {
  play(() => {
    bank = short_food_bank()
    bank.coordinator.send(bank.publishing())
    tab = bank.coordinator.open_tab("/pick?week=2027-03-15")
    expect tab.is_visible("This is only a preview")
    expect tab.is_visible("You can publish it from Monday, Mar 8.")
    expect tab.count("Publish the week") == 0

    tab.visit("/pick?week=2027-02-22")
    expect tab.is_visible("That week is over") and tab.is_visible("It was never published.")
  })
}

test "a week that's published late leaves out the times that have passed" {
  play(() => {
    bank = ranked_food_bank()
    wait_until(march(10), 9h)

    // This list is for the week after, so it mustn't count.
    bank.west.rank([at_nine(monday)])
    plan = bank.coordinator.send(Server.proposal.plan(march(8)))
    expect plan.rows.map(row => row.slot) == [at_nine(friday), none, none]
    bank.coordinator.send(bank.publishing(march(8)))
    expect bank.coordinator.send(bank.publishing(march(1))) fails e
      and e.message == "That week is over."
  })
}

test "pantries that stay tied take turns at going first" {
  play(() => {
    bank = food_bank()
    bank.coordinator.send(Server.timetable.set_times([friday], at_nine(friday).starts, 2))
    for pantry in [bank.east, bank.west] { pantry.rank([at_nine(friday)]) }
    bank.coordinator.send(bank.publishing())
    wait_until(march(8), 9h)
    bank.coordinator.send(bank.publishing())
    expect bank.order_in(march(8)) == ["Eastside", "Westfield"]
    expect bank.order_in(march(15)) == ["Westfield", "Eastside"]
    expect bank.order_in(march(22)) == ["Eastside", "Westfield"]
  })
}

test "missing a collection doesn't win a tie" {
  play(() => {
    bank = food_bank()
    bank.east.rank([at_nine(monday)])
    bank.west.rank([at_nine(friday)])
    bank.coordinator.send(bank.publishing())
    wait_until(march(8), 9h)
    before = bank.coordinator.send(Server.proposal.plan(none)).rows
    bank.worker.send(recording(bank.east.id, march(8), :missed))
    expect bank.order_in(march(15)) == ["Westfield", "Eastside"]
    expect bank.coordinator.send(Server.proposal.plan(none)).rows == before
  })
}

test "a tie goes by a pantry's last turn, however many weeks it has skipped since" {
  play(() => {
    var bank = food_bank()
    bank.coordinator.send(Server.timetable.set_times([friday], at_nine(friday).starts, 3))
    for pantry in [bank.east, bank.north, bank.west] { pantry.rank([at_nine(friday)]) }
    bank.coordinator.send(bank.publishing())
    for _ in 0..each(1, 9) {
      bank.wait_and_sign_in(7 * day)
      for pantry in [bank.east, bank.north] { pantry.rank([at_nine(friday)], is_skipping: true) }
      bank.coordinator.send(bank.publishing())
    }

    // Northgate last went second, and each of the others last went first.
    bank.wait_and_sign_in(7 * day)
    rows = bank.coordinator.send(Server.proposal.plan(none)).rows
    expect rows.map(row => row.pantry) == ["Northgate", "Eastside", "Westfield"]
    expect rows.map(row => row.won_tie) == [:later_last_time, :added_earlier, none]
  })
}

test "a week that's published with every day closed is nobody's turn" {
  play(() => {
    bank = tied_food_bank()
    for closed in [march(8), march(10), march(12)] {
      bank.coordinator.send(Server.timetable.close_day(closed, "Holiday"))
    }

    holiday = bank.coordinator.send(Server.proposal.plan(march(8))).rows
    week_after = bank.coordinator.send(Server.proposal.plan(march(15))).rows
    bank.coordinator.send(bank.publishing())
    expect holiday.map(row => row.slot) == [none, none, none]
    expect bank.coordinator.send(Server.proposal.plan(march(8))).rows == holiday

    // It's the times that the week was published with that matter.
    bank.coordinator.send(Server.timetable.reopen_day(march(12)))
    expect bank.order_in(march(15)) == ["Eastside", "Northgate", "Westfield"]
    expect week_after.map(row => row.slot?.weekday) == [friday, wednesday, monday]
    expect bank.coordinator.send(Server.proposal.plan(march(15))).rows == week_after
  })
}

test "a week with one open time is a turn even for those who got none" {
  play(() => {
    bank = tied_food_bank()
    for closed in [march(8), march(10)] {
      bank.coordinator.send(Server.timetable.close_day(closed, "Holiday"))
    }

    bank.coordinator.send(bank.publishing())
    expect bank.order_in(march(15)) == ["Westfield", "Northgate", "Eastside"]
  })
}

test "a long order is read back as it was published, and settles the next week's ties" {
  play(() => {
    bank = food_bank()
    names = List.filled_by(8, i => "Pantry {i + 1}")
    for i, name in names {
      pantry_with_member(bank.coordinator, name, "member{i}").rank([at_nine(friday)])
    }

    for (week, order) in [(march(8), copy names), (march(15), names.reversed())] {
      bank.coordinator.send(bank.publishing(week))
      rows = bank.coordinator.send(Server.proposal.plan(week)).rows
      expect rows.map(row => row.pantry) == order
      expect rows.map(row => row.position) == [1, 2, 3, 4, 5, 6, 7, 8]
      wait(7 * day)
    }
  })
}

test "a week is published whole or not at all, even if the server crashes or its disk fails" {
  play(() => {
    bank = ranked_food_bank()
    (same_call, publishing) =
      (bank.coordinator.with_header("idempotency-key", "k"), bank.publishing())
    _ = simulate(() => same_call.post_call(publishing))
    same_call.send(publishing)
    expect bank.order_in(march(8)) == ["Westfield", "Northgate", "Eastside"]
    entries = bank.worker.send(Server.calendar.week(march(8))).entries
    expect entries.map(entry => "{entry.pantry} {entry.slot?.weekday else 0}")
      == ["Northgate {wednesday}", "Westfield {friday}"]
  })
}

test "a proposal that changes while the coordinator is confirming isn't published" with test_tabs {
  play(() => {
    bank = ranked_food_bank()
    tab = bank.coordinator.open_tab("/pick")
    tab.click("Publish the week")
    bank.worker.send(Server.visits.add(march(1), bank.north.id, :thin))
    wait(5s)
    tab.click("Publish")
    expect tab.has_text(css("body"), "has changed since")
    expect bank.coordinator.send(Server.proposal.plan(none)).stage is :ready
    expect tab.texts(css(".turn-story strong")) == ["Northgate", "Westfield", "Eastside"]
  })
}

// ## Against a plain model
// The pick itself is proved. This checks the code around it, which gathers each pantry's visits and
// list, and saves and shows what the pick gives.

fn model_average(found: [Shelves]) -> F64 {
  last_four = found.reversed().map(it => match it {
    :thin => 1.0
    :fair => 2.0
    :full => 3.0
  })

  counted = last_four[..min(4, last_four.size)]
  if counted.is_empty() { 2.0 } else { counted.sum() / F64(counted.size) }
}

test "a published calendar matches a plain model" {
  set_time_limit(2m)
  seed = each(0..12)
  play(() => {
    var rng = random.new(seed)
    bank = food_bank()
    var wanting = List<(F64, Text, List<Slot>)>()
    for (name, pantry) in [
      ("Eastside", bank.east),
      ("Northgate", bank.north),
      ("Westfield", bank.west),
    ] {
      var found = List<Shelves>(), choices: List<Slot> = [monday, wednesday, friday].map(at_nine)
      for _ in 0..rng.below(7) { found.push(Shelves.all[rng.below(3)]) }
      rng.shuffle(edit choices)
      choices.truncate(1 + rng.below(3))
      bank.record_history(pantry, found)
      pantry.rank(choices)
      wanting.push((model_average(found), name, choices))
    }

    // In a first week, a tie goes to the pantry that was added first, as this stable sort does.
    var expected = Map<Slot, Text>()
    for (_, name, choices) in wanting.sorted_by(it => it.0) {
      if choices.first_where(slot => not expected.has(slot)) is some(slot) { expected[slot] = name }
    }

    bank.coordinator.send(bank.publishing())
    entries = bank.worker.send(Server.calendar.week(march(8))).entries
    expect Map.of(entries, entry => (entry.slot else panic("it's booked"), entry.pantry))
      == expected
  })
}
