import calls { Edit }
import tasks
import server/saved_state
import server/scenarios {
  Behavior, PeerResponse, checkpoint, kill, set_peer, set_peer_behavior, start, wait,
}
import ./dates { at_nine, friday, march, monday, wait_until }
import ./food_bank {
  published_food_bank, ranked_food_bank, rebooking, short_food_bank, two_on_friday,
  waiting_food_bank,
}
import ./mailbox { mailed, mails_to }
import ./main { play }
import ./people { Placement, invited }
import ./visits
import ./timetable

with scenarios

test "publishing tells each pantry's people their own time, unless they've been disabled" {
  play(() => {
    bank = ranked_food_bank()
    (_, di_id) = invited("di", :member, bank.west.id)
    bank.coordinator.send(Server.people.set_disabled(di_id, true))
    since = checkpoint()
    bank.coordinator.send(bank.publishing())
    wait(1m)
    expect mails_to("cy", since) == ["Westfield collects on Friday, March 12, 2027 at 9:00 AM."]
    expect mails_to("ann", since) == [
      "Eastside has no collection in the week of March 8, 2027. It's waiting for a place, and may be booked if a time on its list is given up.",
    ]
    expect mails_to(each("di", "wes"), since).is_empty()
  })
}

test "publishing a week with no open time tells the pantries that they have no collection" {
  play(() => {
    bank = ranked_food_bank()
    for closed in [march(8), march(10), march(12)] {
      bank.coordinator.send(Server.timetable.close_day(closed, "Holiday"))
    }

    since = checkpoint()
    bank.coordinator.send(bank.publishing())
    wait(1m)
    expect mails_to("cy", since) == ["Westfield has no collection in the week of March 8, 2027."]
  })
}

test "a pantry is told when the coordinator changes its booking, but not when it does" {
  play(() => {
    bank = published_food_bank()
    wait(1m)
    since = checkpoint()
    _ = bank.west.member.send(rebooking(bank.west.id, at_nine(friday), at_nine(monday)))
    wait(1m)
    _ = bank.coordinator.send(rebooking(bank.west.id, at_nine(monday), none))
    wait(1m)
    expect mails_to("cy", since) == ["Westfield has no collection in the week of March 8, 2027."]
  })
}

test "each kind of mail has its own subject, and ends with a link to the pantry's page" {
  play(() => {
    since = checkpoint()
    bank = waiting_food_bank()
    bank.close(march(10))
    wait_until(march(11), 9h + 1m)
    bank.west.give_up(friday)
    wait(1m)
    for (name, subject) in [
      ("cy", "Your collection time"),
      ("bo", "Your collection has been called off"),
      ("sue", "A collection time is free"),
    ] {
      last = since.outgoing_calls("MAIL {name}@example.com").last() else panic("they have mail")
      expect last.header("subject") == subject
      expect last.body.trim().ends_with(" https://app.example/our-pantry")
    }
  })
}

// ## Closing a day

test "a closing mails each person at the pantries that lose by it once, and nobody else" {
  play(() => {
    bank = two_on_friday()
    (closer, _) = invited("di", :coordinator, bank.west.id)
    wait(1m)
    since = checkpoint()
    closer.send(bank.closing(march(12), reason: "Snow"))
    wait(1m)
    expect mailed(since) == ["cy", "di", "sue"]
    for (name, pantry) in [("cy", "Westfield"), ("di", "Westfield"), ("sue", "Southside")] {
      expect mails_to(name, since) == [
        "The collection for {pantry} on Friday, March 12, 2027 at 9:00 AM has been called off, because that day was closed (Snow). {pantry} is now waiting for a place that week.",
      ]
    }
  })
}

test "a closing at short notice tells nobody of a free place, and needs no reason" {
  play(() => {
    bank = waiting_food_bank()
    wait_until(march(10), 7h)
    since = checkpoint()
    bank.close(march(10), reason: each("", " "))
    wait(1m)
    expect mailed(since) == ["bo"]
    expect mails_to("bo", since) == [
      "The collection for Northgate on Wednesday, March 10, 2027 at 9:00 AM has been called off, because that day was closed. Northgate is now waiting for a place that week.",
    ]
  })
}

test "a pantry that has already come that week is told that it isn't waiting" {
  play(() => {
    bank = waiting_food_bank()
    wait_until(march(9), 12h)
    bank.worker.send(Server.visits.add(march(9), bank.west.id, :thin))
    since = checkpoint()
    bank.close(march(12))
    wait(1m)
    expect mails_to("cy", since) is [only]
      and only.ends_with("Westfield isn't waiting for a place that week.")
    expect bank.waiting() == ["Southside", "Eastside"]
  })
}

test "closing a free day, closing a day again and reopening one mail nobody" {
  play(() => {
    bank = waiting_food_bank()
    bank.close(march(12))
    wait(1m)
    since = checkpoint()
    bank.close(march(8))
    bank.close(march(12), reason: "Ice")
    bank.coordinator.send(Server.timetable.reopen_day(march(12)))
    wait(1m)
    expect mailed(since).is_empty()
  })
}

test "a mail about a closing that's held up keeps its reason, and says what has happened since" {
  play(() => {
    bank = waiting_food_bank()
    set_peer("smtp", :down)
    bank.close(march(12), reason: "Snow")
    wait(1m)
    bank.coordinator.send(Server.timetable.reopen_day(march(12)))
    _ = bank.west.member.send(rebooking(bank.west.id, none, at_nine(monday)))
    kill()
    start([])
    since = checkpoint()
    set_peer("smtp", :ok, optional: true)
    wait(1h)
    expect mails_to("cy", since) == [
      "The collection for Westfield on Friday, March 12, 2027 at 9:00 AM has been called off, because that day was closed (Snow). The day has since been reopened. Westfield now collects on Monday, March 8, 2027 at 9:00 AM.",
    ]
  })
}

// ## Mail that's held up

const snowed_off = "The collection for Westfield on Friday, March 12, 2027 at 9:00 AM has been called off, because that day was closed (Snow). Westfield is now waiting for a place that week."

test "a mail about a closing is sent after an outage of days, unless its week is over" {
  play(() => {
    bank = waiting_food_bank()
    _ = invited("di", :member, bank.west.id)
    wait_until(march(5), 16h)
    (since, is_in_time) = (checkpoint(), each(true, false))
    set_peer("smtp", :down)
    bank.close(march(12), reason: "Snow")
    wait_until(march(7), 0h)
    kill()
    start([])
    if is_in_time { wait_until(march(8), 17h) } else { wait_until(march(15), 1h) }
    set_peer("smtp", :ok, optional: true)
    wait(1h)
    for name in ["cy", "di"] {
      expect mails_to(name, since) == if is_in_time { [snowed_off] } else { [] }
    }
  })
}

test "a mail is sent once a full mailbox has room" {
  play(() => {
    bank = waiting_food_bank()
    since = checkpoint()
    set_peer("smtp", :status(552))
    bank.close(march(12), reason: "Snow")
    wait(1h)
    set_peer("smtp", :ok, optional: true)
    wait(1h)
    expect mails_to("cy", since) == [snowed_off]
  })
}

test "a published week's mail is sent after an outage of days" {
  play(() => {
    bank = short_food_bank()
    since = checkpoint()
    set_peer("smtp", :down)
    bank.coordinator.send(bank.publishing())
    wait_until(march(5), 9h)
    set_peer("smtp", :ok, optional: true)
    wait(1h)
    expect mails_to("cy", since) == ["Westfield collects on Friday, March 12, 2027 at 9:00 AM."]
  })
}

test "a mail that's held up has the pantry's latest time, and isn't sent to someone who has left" {
  play(() => {
    bank = short_food_bank()
    (_, di_id) = invited("di", :member, bank.west.id)
    since = checkpoint()
    set_peer("smtp", :down)
    bank.coordinator.send(bank.publishing())
    wait_until(march(2), 9h)
    _ = bank.west.member.send(rebooking(bank.west.id, at_nine(friday), at_nine(monday)))
    was = Placement { role: :member, pantry_id: bank.west.id }
    move = Edit.of(was, Placement { ..was, pantry_id: bank.north.id })
    _ = bank.coordinator.send(Server.people.place(di_id, move))
    wait_until(march(3), 9h)
    set_peer("smtp", :ok, optional: true)
    wait(1h)
    expect mails_to("cy", since) == ["Westfield collects on Monday, March 8, 2027 at 9:00 AM."]
    expect mails_to("di", since).is_empty()
  })
}

test "an address that's always refused holds up nobody else's mail, even at its pantry" {
  set_time_limit(2m)
  play(() => {
    bank = waiting_food_bank()
    _ = invited("di", :member, bank.west.id)
    refusal = Behavior { response: :status(each(452, 550, 552, 554)), path: "cy@example.com" }
    set_peer_behavior("smtp", refusal)

    // Mail for that address piles up, far past what's tried at once.
    var held = at_nine(friday), free = at_nine(monday)
    for _ in 0..30 {
      since = checkpoint()
      _ = bank.coordinator.send(rebooking(bank.west.id, held, free, holds_back: true))
      (held, free) = (copy free, copy held)
      wait(5s)
      expect mailed(since) == ["di"]
    }

    wait(1h)
    since = checkpoint()
    bank.close(march(12), reason: "Snow")
    wait(5s)
    expect mailed(since) == ["di"]
  })
}

// With UPGRADES set, this first gives up on any mail that's waiting, as an older release might
// have.
fn upgrading_main() -> u8 {
  if Env.get("UPGRADES") is not none {
    give_up_on_all() catch _ { return 1 }
  }

  main.main()
}

fn give_up_on_all() {
  with saved_state.Store = database.open(state.store_options) {
    _ = tasks.race(
      () => tasks.sleep(5s),
      () => Notices {}.run_calls(database, :one_peer, _ => fail jobs.give_up(error.other("no"))),
    )
  }
}

test "a mail that an older release gave up on is sent" {
  scenarios.run(upgrading_main, settings: main.scene_settings(), () => {
    bank = waiting_food_bank()
    since = checkpoint()
    set_peer("smtp", :down)
    bank.close(march(12), reason: "Snow")
    kill()
    set_peer("smtp", :ok, optional: true)
    start(["UPGRADES=1"])
    wait(1m)
    expect since.was_logged("gave up") and mails_to("cy", since) == [snowed_off]
  })
}

test "each kind of notice that an earlier release queued is read as that kind" {
  friday_json = `{"weekday":5,"starts":"09:00:00"}`
  cases: List<(Text, News)> = [
    ("", :own_time),
    (`,"freed":` + friday_json, :free_place(at_nine(friday))),
    (
      `,"closing":{"slot":` + friday_json + `,"reason":"Snow"}`,
      :called_off(Closing { slot: at_nine(friday), reason: "Snow" }),
    ),
  ]

  for (fields, news) in cases {
    saved = `{"user_id":"cy","pantry_id":"west","monday":"2027-03-08"` + fields + `}`
    notice = Notice { user_id: "cy", pantry_id: "west", monday: march(8), news }
    expect json.decode_saved<Notice>(saved) == notice
    expect json.decode_saved<Notice>(json.encode(notice)) == notice
  }
}

type Event = published | passed_on | moved | called_off

table Trouble     | response: PeerResponse {
  down            | :down
  busy            | :status(421)
  deferred        | :status(452)
  unknown_address | :status(550)
  mailbox_full    | :status(552)
  over_limit      | :status(554)
}

// These count from when the scene's first Monday began, so the week of March 8 is over at 336.
type Hours = Int where 36 <= it <= 400

test "any mail about a collection is sent once, just if the relay is back before its week is over" (
  event: Event,
  trouble: Trouble,
  back_at: Hours,
  restarts: Bool,
) {
  set_time_limit(2m)
  play(() => {
    bank = if event is :published { short_food_bank() } else { waiting_food_bank() }
    since = checkpoint()
    set_peer("smtp", trouble.response)
    match event {
      :published => bank.coordinator.send(bank.publishing())
      :passed_on => bank.west.give_up(friday)
      :moved => _ = bank.coordinator.send(rebooking(bank.west.id, at_nine(friday), at_nine(monday)))
      :called_off => bank.close(march(12))
    }

    wait_until(march(1), back_at * 1h - 30m)
    if restarts {
      kill()
      start([])
    }

    wait(30m)
    set_peer("smtp", :ok, optional: true)
    wait(2h)
    mails = mails_to(if event is :passed_on { "sue" } else { "cy" }, since)
    expect mails.size == if back_at < 336 { 1 } else { 0 }
  })
}
