# First Pick of the Shelves

This is a web app for a food bank, whose local pantries collect donated food from its warehouse. The shelves are fuller on some days than on others, so the app gives the first choice of collection times to the pantries that have lately found the least.

Each pantry ranks next week's times. At every visit, a warehouse worker records whether the shelves were full, fair or thin. The app averages each pantry's last four visits, and lets the lowest average choose first. That's called the *pick*. The coordinator sees the week that it proposes, with the reason for each position, and publishes it.

A pantry that gets no time waits for a place to be given up. So does one whose collection is *called off*, as when the coordinator closes a day for snow. If it never gets a place, that's an *empty week*, which counts in its favor in later picks. NOTES.md has the exact rules.

## Publishing your first week
The app is written in Stet. This example works on any date, and saves its data in a new folder, tmp/example. To start over, stop the server and delete that folder.

    DATA=tmp/example ADMIN_EMAIL=you@example.com ADMIN_PASSWORD=first-pick-demo stet run

1. Open http://127.0.0.1:8080, and sign in with that address and password. You're the coordinator.
2. Under **Times**, tick Mon and Wed, set "Starts at" to 9:00 AM, and press "Save the time". Each time has one place.
3. Under **Pantries**, use "Add a pantry" to add Eastside, Northgate and Westfield.
4. Under **Visits**, use "Add a visit that wasn't booked" to record Full for Eastside, and then Thin for Westfield.
5. Under **People**, use "Invite someone" to invite ann@example.com to Eastside, bo@example.com to Northgate and cy@example.com to Westfield. Give them any names. No email is sent, and each invitation's link is printed in your terminal instead.
6. For each of the three, open their link, set a password, press "Sign in with it", and sign in as them. Under **Rank times**, press Wednesday's time and then Monday's, and press "Save our list".
7. Press the name in the corner, sign out, and sign in again as you@example.com. **The pick** now proposes this for next week:

   | Position | Pantry | Average | Reason | Time |
   |-|-|-|-|-|
   | 1 | Westfield | 1.00 | Found thin shelves on its one rated visit. | Wednesday 9:00 AM |
   | 2 | Northgate | 2.00 | No rated visits yet, which counts as fair shelves. | Monday 9:00 AM |
   | 3 | Eastside | 3.00 | Found full shelves on its one rated visit. | No time |

8. Press "Publish the week", "Publish" and then "Open the calendar". Northgate has Monday, Westfield has Wednesday, and Eastside is under "Waiting for a place". The terminal shows the email that each pantry would get.

## What's proved
Stet's compiler proves these of the server's code, for every input. Those that are marked † are proved only if the saved data is valid to begin with, which means that no unpublished week has a turn, a booking or a collection that was called off. The server checks that at each change, and checks older data before it starts on it.

**The pick is fair.** Each pantry that has a list, and isn't paused or skipping, gets one turn. The averages, the order and the reasons for ties follow NOTES.md, and each pantry gets its highest choice that's still free. So one that has found more never gets a time that a worse-served one would rather have had. Marking a collection as missed changes no proposed order, average or time. Nor does publishing another week that has no open time.†

**What's published is what was shown.** Publishing is refused unless a coordinator sends back the current order, averages and times, and it saves every turn. If they do, the week is due and some pantry has a turn, it's accepted, and each pantry is booked at just the time that they saw.† A pantry that sat the week out doesn't wait for it.† A published week's places, turns and lists never change, and no booking takes a time over its places.

**Places are passed on in order.** Who waits, and which weeks count as empty, follow NOTES.md. Giving up or moving a booking starts nobody waiting, and costs no other pantry its booking. The place goes to the first waiting pantry that can have it, unless it's short notice or a coordinator holds it back, and to nobody else. A pantry that asks to change its booking is refused if its time has come or its visit is recorded.

**Closing a day calls off just the right collections.** Those are the ones that are still to come, and the coordinator has to have seen them. The day is closed and they're all called off, or nothing changes. Clearing a record on a closed day, before its time, calls off that one too. No closing, booking or change to a record leaves that pantry to come on a closed day, and reopening a day changes no booking.

**Records can be trusted.** Only a worker or a coordinator records a visit, in their own name, and never for their own pantry. Someone who belongs to a pantry enters no unbooked visit, and changes nobody else's record. Only a booked collection can be missed, and a miss never replaces a rating. Every correction or clearing is listed, and that list is never edited. A booking stays for as long as its visit is on record.†

**Lists are private.** Only a pantry's own people change its list, and only they and the coordinators can open its page. For anyone else, no reply from the eight queries in src/privacy.stet depends on its saved lists or turns. The published calendar does show the time that it got, in the pick or when a place was passed on, and so gives away that this time was on its list.

The proofs end at the server's replies, and say nothing of timing or of a call that panics. They trust Stet's store, that sign-in finds the right account and role, and that the list of pantries fetches the right data to start from. They cover the changes that this release makes, and not rows that another release saved. The `claim` lines in the code and the rules in src/rules.stet say exactly what's proved, which includes some smaller things too.

## What's only tested
- Everything on the page is only tested, including the wording of the reasons, the example above, and that a quick or stray tap or booking change does no harm on a slow network.
- So are the emails: who gets them, what they say, and what happens while the mail relay is down.
- The claims share the code's sums on dates, such as which day it is at the warehouse, whether a time has come and whether it's short notice. Tests check those, and that the pantries' ids are in the order that they were added in.
- Tests check that a valid list is accepted, that a pantry's page does open for its own people, and that the reminders appear. They also check what the calendar, the workers' sheet and the list of pantries name, and the rest of a pantry's page apart from its average, its empty weeks and its corrections.
- The access tests try every call as each kind of user. Only they show that the coordinators' other calls are refused to everyone else, that no call that saves something gives a list away, and that outsiders can't learn a pantry's visits, its phone number or anyone's email address. The figures for each weekday do give recent ratings away, as NOTES.md explains.
- Tests crash the server and fail its disk while a week is published, a place is passed on or a day is closed. They race calls too, though each race is tried in only a few orders.
- Tests check that no other call, such as unpausing, passes a place on, and that turns and emails that an earlier release saved are read as they were.
- src/season.tests checks how it all fits together, by playing ten weeks of seven pantries against a plain model.

## What coordinators are trusted with
The app knows accounts and not people. It can't tell that a worker helps at a pantry unless a coordinator says so, or that two accounts are one person's. So coordinators are trusted about who belongs where. They're also trusted with pausing and booking: one who belongs to a pantry can still pause another, or cancel its time, hold the place back and take it. They could also earn their own pantry an empty week by closing its day.

Nobody can set their own pantry. So a sole coordinator who helps at one needs a second coordinator to record that, and until then is treated as belonging to none.

## Changing it
The tests and `stet run --watch` need Node 22.15 or later.

    stet run --watch                                           # rebuilds as you edit, on port 8081
    stet prove --thorough && stet test --thorough --scripts    # what a change has to pass
    stet accept                                                # after a saved type changes

- Start with share/shelves.stet, which has the average, and src/picking.stet, which has the pick. src/track_record.stet gathers what's averaged.
- src/waiting.stet works out who's waiting, and `pass_on` in src/calendar.stet gives them a place. src/bookings.stet has how a booking ends.
- src/state.stet has the saved data, src/rules.stet has the rules for changing it, and src/access.stet says who may see and do what. Most other files in src/ serve one screen.
- src/history.stet says plainly what the saved rows mean, for the claims to use. src/fairness.stet and src/privacy.stet hold proofs and nothing else, and proofs/ has those that took a long search.
- site/src/ is the page, with a `_screen` file for each address. A list whose buttons act with no question needs `steady` from site/src/sliding.stet.
- The tests are beside the code. Their shared helpers are in src/food_bank.tests, src/dates.tests and src/mailbox.tests, apart from those for signing in, which are in src/account.tests and src/people.tests.

The page uses Stet's look, data tables, sortable list, dialogs, menus, tabs, toasts, tooltips and combobox. The order of the pick and a day's visits are plain lists and not data tables, since their order means something and mustn't be sorted or filtered away. So is the waiting list, and a pantry's empty weeks are just a list of dates. The question before a booking changes is a dialog and not `dialog.confirm`, since it has a checkbox. A pantry is chosen with a plain select and not the combobox, since a food bank has few enough.

## Putting it online
For a hosting service, run `stet release --verify --target x86_64-linux-gnu` and then `stet deploy docker`, which adds a Dockerfile and out/backup. Ship everything in out/, and give it these settings. `stet doc DEPLOY BACKUPS` has the rest.
- HOST=0.0.0.0 serves other machines, and PORT is 8080 by default. HOSTS lists the names that people call it by, separated by commas, such as notes.example.com or a router's nas.lan or nas.fritz.box. The server refuses any other, apart from an address or a local name such as localhost.
- STET_BEHIND_PROXY=https says that a proxy in front of it handles TLS. With no proxy, as on a local network, set it to `none`. Passwords and cookies then travel unencrypted.
- DATA is the folder that it saves in, which has to be on a disk that lasts. After the first start, set DATA_THERE=1, so that it won't start empty if that disk is missing. Back it up with `out/backup --from FOLDER --to NEW_FOLDER`, and never with cp.
- ADMIN_EMAIL and ADMIN_PASSWORD add a coordinator. Use an address that's yours, since its mail can reset the password. Coordinators can demote or disable each other, and if none can sign in, a new address adds another.
- SMTP is the mail relay's HOST:PORT, and SMTP_LOGIN is user:password@HOST if it needs a login. MAIL_FROM is the sender's address, and SITE_URL is where a mail's links lead. Without them the server starts, but nobody can join or be invited. To try it out, SMTP=log prints the mail.
- If the relay is down or refuses an email about a collection, it's tried again about every ten minutes until that collection's week is over, at midnight on Sunday by the warehouse's clock. It's then dropped, even if it's about a closing.
- An address that the relay keeps refusing holds up nobody else's email, unless the relay answers it with "530", asking for a login. That can delay other people's emails too.
- Anyone can create an account, and sees nothing until a coordinator gives them a pantry or a role. To allow only invitations, change share/joining.stet.
