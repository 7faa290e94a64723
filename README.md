# First Pick of the Shelves

A food bank's collection calendar, which gives the earliest choice of times to the pantries that have lately found the least. Pantries rank next week's times. At each visit, a warehouse worker records whether the shelves were full, fair or thin. The coordinator sees a proposed week, with the reason for each position, and publishes it. NOTES.md has the rules, and the questions that the spec leaves open.

## Starting it
It's written in Stet, and `stet run --watch` and the tests need Node 22.15 or later.

    ADMIN_EMAIL=you@example.com ADMIN_PASSWORD=… stet run --watch

Open http://127.0.0.1:8081 and sign in with those, which makes you the coordinator. The first screen lists what to set up. `stet run` prints each email, including the invitations, in place of sending it.

    stet prove --thorough && stet test --thorough --scripts    # what a change has to pass
    stet accept                                                # after a saved type changes

## What's proved
About the pick, for any pantries, lists and times:
- A pantry's average is that of its last four rated visits, and with none it counts as fair. A missed collection, wherever it falls in that history, changes nothing.
- Each pantry that's entered gets one turn, and a lower average always goes before a higher one.
- Each gets its highest choice that's still free at its turn. So a pantry that has found more never gets a time that a worse-served one would rather have had.

About saved data, for every change that the server can make:
- Nobody records, corrects or clears a visit of the pantry that they belong to, and nobody changes which pantry that is for themselves.
- Only a worker or a coordinator records a visit, and in their own name.
- Only a pantry's own people change its list. Only they or a coordinator change its booking.
- Only a coordinator changes the pantries, the times or who belongs where, or publishes a week.
- A published week's places, turns and lists never change, and no booking takes a time over its places.

It's also proved that a pantry's saved lists and turns can only be opened for its own people or a coordinator, given who the caller is. Working that out from their account is only tested.

## What's only tested
- Gathering each pantry's visits and list for the pick, and that what's published is what the coordinator saw. Tests compare the published calendar with a plain model, and publish through crashes and disk faults.
- How ties are broken, the reasons, the emails, and everything on the page.
- Who can see visits, phone numbers and email addresses, and the deadlines for ranking, publishing and changing a booking.
- That a visit isn't recorded before its day, and that only a booked collection is missed. These two are also checked on every change.

The app knows accounts and not people. It can't tell that a worker helps at a pantry unless the coordinator says so, or that two accounts are one person's.

## Finding your way around
- share/shelves.stet has the average, and src/picking.stet has the pick. Start there.
- src/state.stet has the saved data, src/rules.stet the rules for changing it, and src/access.stet who may see and do what. Most other files in src/ serve one screen.
- site/src/ is the page, with a `_screen` file for each address. The tests are beside the code, and src/food_bank.tests has the food bank that most of them start from.

The page uses Stet's look, data tables, sortable list, dialogs, menus, tabs, toasts, tooltips and combobox. The order of the pick and a day's visits are plain lists and not data tables, since their order means something and mustn't be sorted or filtered away. A pantry is chosen with a plain select and not the combobox, since a food bank has few enough.

## Putting it online
For a hosting service, run `stet release --verify --target x86_64-linux-gnu` and then `stet deploy docker`, which adds a Dockerfile and out/backup. Ship everything in out/, and give it these settings. `stet doc DEPLOY BACKUPS` has the rest.
- HOST=0.0.0.0 serves other machines, and PORT is 8080 by default. HOSTS lists the names that people call it by, separated by commas, such as notes.example.com or a router's nas.lan or nas.fritz.box. The server refuses any other, apart from an address or a local name such as localhost.
- STET_BEHIND_PROXY=https says that a proxy in front of it handles TLS. With no proxy, as on a local network, set it to `none`. Passwords and cookies then travel unencrypted.
- DATA is the folder that it saves in, which has to be on a disk that lasts. After the first start, set DATA_THERE=1, so that it won't start empty if that disk is missing. Back it up with `out/backup --from FOLDER --to NEW_FOLDER`, and never with cp.
- ADMIN_EMAIL and ADMIN_PASSWORD add a coordinator. Use an address that's yours, since its mail can reset the password. Coordinators can demote or disable each other, and if none can sign in, a new address adds another.
- SMTP is the mail relay's HOST:PORT, and SMTP_LOGIN is user:password@HOST if it needs a login. MAIL_FROM is the sender's address, and SITE_URL is where a mail's links lead. Without them the server starts, but nobody can join or be invited. To try it out, SMTP=log prints the mail.
- Anyone can create an account, and sees nothing until a coordinator gives them a pantry or a role. To allow only invitations, change share/joining.stet.
