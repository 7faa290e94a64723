# First Pick of the Shelves

A food bank's collection calendar, which gives the earliest choice of times to the pantries that have lately found the least. Pantries rank next week's times. At each visit, a warehouse worker records whether the shelves were full, fair or thin. The coordinator sees a proposed week, with the reason for each position, and publishes it. A pantry that gets no time waits for a place to be given up, and if none comes, the week counts in its favor. So does a week in which its collection is called off, when the coordinator closes a day for snow. NOTES.md has the rules.

## Starting it
It's written in Stet, and `stet run --watch` and the tests need Node 22.15 or later.

    ADMIN_EMAIL=you@example.com ADMIN_PASSWORD=… stet run --watch

Open http://127.0.0.1:8081 and sign in with those, which makes you the coordinator. The first screen lists what to set up. `stet run` prints each email, including the invitations, in place of sending it.

    stet prove --thorough && stet test --thorough --scripts    # what a change has to pass
    stet accept                                                # after a saved type changes

## What's proved
About the week that the coordinator is proposed, whatever has been saved:
- Each pantry that has a list, and isn't paused or skipping, gets one turn. The times on offer are the usual ones, less closed days and those that have passed.
- A pantry's average is that of its last four rated visits and earlier empty weeks together, and with neither it counts as fair. The same goes for the average on its own page and in the list of pantries, where every empty week counts.
- A lower average always goes first. A tie goes to a pantry that has never had a turn, then to the one that chose later last time, however long ago that was, and then to the one that was added first. A week that was published with no open time is nobody's turn. The reason that's given for a tie is the true one, and positions count 1, 2, 3 and so on.
- Each gets its highest choice that's still free at its turn, from the last list that it saved for that week or an earlier one. So a pantry that has found more never gets a time that a worse-served one would rather have had. The choices that it's said to have passed over are just those above the one that it got.
- Marking a collection as missed changes no proposed order, average or time.
- Publishing a week with no open time changes no other week's proposed order, average, time or reason for a tie.

About going without:
- A pantry waits for a week in just two cases. One is that its last booking was called off. The other is that it had a turn, got no time though a choice was open, and has given none up. It never waits while it has a booking or a rated visit that week.
- The weeks that it waits for, or was left waiting for, are its empty weeks, and its page is sent just those.
- Publishing a week starts no wait for a pantry that skips it, is paused or has no list. Taking, moving or giving up a booking starts nobody waiting.
- When a booking is given up or moved, no other is moved or lost. The place that it leaves goes to the first waiting pantry in the published order that isn't paused and had that time on its list. Nobody else is booked. The reply names that pantry just if a coordinator made the change.
- That place stays free only if there's no such pantry, the day is closed, the place is held back, or it's short notice, a day or less before its time. In those cases it always does.
- Only a coordinator holds a place back, and the calendar sends nobody else a list of who's waiting.

About what people do:
- Publishing is accepted just when a coordinator sends the order, averages and times of the current pick, someone has a turn, and it's this week or next and isn't yet published. It saves every turn, books each pantry at just the time that was shown, and changes no other booking, and no visit or list. The coordinator is then shown the saved turns, by position.
- Adding a visit never replaces a record, not even a miss. It's accepted from a worker who belongs to no pantry for any pantry that has none that day, up to today.
- Correcting or clearing a visit changes just that record and its pantry's list of changes, unless it calls off a collection on a closed day, and only if it's still what the worker saw. Pressing what's already recorded changes nothing. A collection is only marked as missed once its time has come, and if it has no rating. Nothing else is refused to a worker for a day up to today, apart from what the rules below forbid.
- Changing a booking changes no visit, list or turn. A time that has come, or whose day has that pantry's visit on record, is neither given up nor taken. Nobody takes one that's full or on a closed day, and a paused pantry takes none. Its own people or a coordinator can take or give up any other place, if they saw the booking as it now stands.
- The coordinator is only reminded to publish a week that still has an open time.
- The list that a pantry is told was saved is the one that it sent, and is the one that then counts for that week. No other saved list changes.

About closing a day:
- The coordinator is sent just the pantries that are booked that day, with their times, less those whose time has come or whose visit is recorded. Closing is accepted just when they send back that list as it now stands, for a day from today on.
- The day is closed and each of those collections is called off, or nothing changes.
- A pantry whose time has come, or whose visit is recorded, stays booked. Clearing that record while the day is closed, and before its time, calls off that one collection. No other change to a record does.
- No other booking is lost, and none is added or moved. No visit, list or turn changes.
- Each pantry that loses its collection waits, unless it has a rated visit that week. Nobody else starts or stops waiting.
- Reopening a day changes nothing but its being closed.

About saved data, for every change that the server can make. These are also checked at each change:
- Nobody records, corrects or clears a visit of the pantry that they belong to, and nobody changes which pantry that is for themselves.
- Someone who belongs to a pantry never enters an unbooked visit, and never changes a record that names someone else.
- No record is corrected or cleared without an entry that says what it was, what it became, who changed it and when. Each entry tells of a real change, and none is ever edited or removed.
- Only a worker or a coordinator records a visit, in their own name and not before its day. Only a booked collection is missed, a miss never replaces a rating, and a booking stays while its visit is on record.
- Only a pantry's own people change its list. Only they or a coordinator change its booking, except that a waiting pantry can be booked at the time that the caller's own pantry has just left, and a clearing can call one off.
- Whenever a pantry is left without its booking, it's saved as given up or as called off, and neither is saved at any other time. The record that it gave one up is never removed.
- A collection is only called off by a coordinator or by clearing its record, on a day that's closed and before its time has come.
- No closing, booking or change to a record leaves that pantry booked on a closed day, unrecorded and with its time still ahead.
- Only a coordinator changes the pantries, the times or who belongs where, or publishes a week.
- A published week's places, turns and lists never change, and no booking takes a time over its places.
- Only a published week has turns, bookings or collections that were called off. A new release checks this one on all the rows before it starts.

About privacy:
- Only a pantry's own people and the coordinators can open its page. It's sent each of that pantry's changes, with its day and what the record was and became, and no other pantry's.
- For anyone else, no reply or refusal from the eight queries in src/privacy.stet depends on that pantry's saved lists or turns. That the other queries are only for coordinators is only tested. The published calendar does show the time that each pantry got, in the pick or when a place was passed on.

### Where the proofs stop
- They end at the server's replies, and say nothing of the page, the emails, timing or a call that panics.
- For the list of pantries, they start once the saved data and the disabled accounts have been fetched.
- They trust Stet's store, and that sign-in finds the right account and role.
- The claims and the code share the sums on dates: which day it is at the warehouse, which week a day is in, whether a booking falls on a visit's day, whether a time has come, and whether it's short notice. Those are only tested, and so is the fact that the pantries' ids are in the order that they were added in.
- They don't show that a fair list is accepted, that a pantry's page does open for its own people, or that the reminder to publish does appear. Those are only tested.
- The rules about saved data cover this release's changes, and not rows that another release saved.

## What's only tested
- How it all fits together over time. src/season.tests plays ten weeks of seven pantries against a plain model, with misses, corrections, skips, pauses, closed days and weeks, collections that are called off, rebookings, places that are passed on or held back, empty weeks and restarts.
- That a week is published whole, a place is left and passed on together, and a day is closed and called off together, through crashes and disk faults, and what happens when calls race. Each race is tried in only a few orders.
- That a worker's quick taps end as if they had waited. src/taps.tests tries drawn runs of them, with late and lost requests and replies.
- That quick booking changes do too, and replace nobody else's. src/rebookings.tests compares drawn runs of them with a plain model.
- That a tap never counts for a row that has just slid under it. src/sliding.tests aims drawn taps at a phone's and a desktop's screen in Chromium, while rows come and go.
- That no other call, such as unpausing, passes a place on, and that only one pantry gets each place.
- That a pantry is told that its changes don't count just when they didn't, with late and lost requests and replies.
- That an email that's held up is sent once if the relay is back before its week is over, and otherwise never. src/notices.tests draws outages and refusals of any length.
- That a turn that was saved before empty weeks counted is read as it was.
- Which collections are chased for having no record. That's tried at drawn hours of seven weeks.
- On a pantry's own page, the time that it's told to come, whether it's told that it's waiting, and which list, turn and visits it's shown.
- The names and the times in a pantry's list of changes, and that the newest comes first.
- What the calendar, its waiting list and the workers' sheet list, whom the list of pantries names, the pantries' names beside their turns and in the question before a closing, the wording of the reasons, the emails, and everything on the page.
- That only a coordinator gives roles, or uses the coordinators' other calls. The access test tries every call as each kind of user.
- That outsiders can't learn a pantry's visits, the changes to them or its phone number, or anyone's email address, and that no call that saves something gives away a list. The figures for each weekday do give recent ratings away, as NOTES.md explains.
- That only a coordinator changes someone else's name. This is also checked at each change.

## What coordinators are trusted with
The app knows accounts and not people. It can't tell that a worker helps at a pantry unless a coordinator says so, or that two accounts are one person's. So coordinators are trusted about who belongs where. They're also trusted with pausing and booking: one who belongs to a pantry can still pause another, or cancel its time, hold the place back and take it. They could also earn their own pantry an empty week by closing its day.

Nobody can set their own pantry. So a sole coordinator who helps at one needs a second coordinator to record that, and until then is treated as belonging to none.

## Finding your way around
- share/shelves.stet has the average, and src/picking.stet has the pick. Start there.
- src/waiting.stet works out who's waiting, and `pass_on` in src/calendar.stet gives them a place. src/bookings.stet has how a booking ends.
- src/history.stet says plainly what the saved rows mean, for the claims to use. src/fairness.stet and src/privacy.stet hold proofs and nothing else, and proofs/ has those that took a long search.
- src/state.stet has the saved data, src/rules.stet the rules for changing it, and src/access.stet who may see and do what. Most other files in src/ serve one screen.
- site/src/ is the page, with a `_screen` file for each address. A list whose buttons act with no question needs `steady` from site/src/sliding.stet. The tests are beside the code, and src/food_bank.tests has the food bank that most of them start from.

The page uses Stet's look, data tables, sortable list, dialogs, menus, tabs, toasts, tooltips and combobox. The order of the pick and a day's visits are plain lists and not data tables, since their order means something and mustn't be sorted or filtered away. So is the waiting list, and a pantry's empty weeks are just a list of dates. The question before a booking changes is a dialog and not `dialog.confirm`, since it has a checkbox. A pantry is chosen with a plain select and not the combobox, since a food bank has few enough.

## Putting it online
For a hosting service, run `stet release --verify --target x86_64-linux-gnu` and then `stet deploy docker`, which adds a Dockerfile and out/backup. Ship everything in out/, and give it these settings. `stet doc DEPLOY BACKUPS` has the rest.
- HOST=0.0.0.0 serves other machines, and PORT is 8080 by default. HOSTS lists the names that people call it by, separated by commas, such as notes.example.com or a router's nas.lan or nas.fritz.box. The server refuses any other, apart from an address or a local name such as localhost.
- STET_BEHIND_PROXY=https says that a proxy in front of it handles TLS. With no proxy, as on a local network, set it to `none`. Passwords and cookies then travel unencrypted.
- DATA is the folder that it saves in, which has to be on a disk that lasts. After the first start, set DATA_THERE=1, so that it won't start empty if that disk is missing. Back it up with `out/backup --from FOLDER --to NEW_FOLDER`, and never with cp.
- ADMIN_EMAIL and ADMIN_PASSWORD add a coordinator. Use an address that's yours, since its mail can reset the password. Coordinators can demote or disable each other, and if none can sign in, a new address adds another.
- SMTP is the mail relay's HOST:PORT, and SMTP_LOGIN is user:password@HOST if it needs a login. MAIL_FROM is the sender's address, and SITE_URL is where a mail's links lead. Without them the server starts, but nobody can join or be invited. To try it out, SMTP=log prints the mail.
- If the relay is down or refuses an email about a collection, it's tried again about every ten minutes until that collection's week is over, at midnight on Sunday by the warehouse's clock. It's then dropped, even if it's about a closing.
- An address that the relay keeps refusing holds up nobody else's email, unless the relay answers it with "530", asking for a login. That can delay other people's emails too.
- Anyone can create an account, and sees nothing until a coordinator gives them a pantry or a role. To allow only invitations, change share/joining.stet.
