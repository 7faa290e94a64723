# Reviews

These tell of the code as it was. Their bugs have since been fixed, apart from the search of People, which the owner chose to leave. The owner has settled their questions as built, apart from rows that move under a tap, which rule 26 in NOTES.md now covers.

## 2027-01-09, after "Close a day in one go"
### What was tried
- In scenes, some of them in Chromium: closing a day before, at and after its times; double clicks, lost replies, a slow network and none; a list or a proposal that changes while it's open; mail that's held up; the edge of short notice in Chicago; addresses with the years 0 to 9999; and the gaps that README.md and NOTES.md name.
- On the built server, with a mail relay: a stranger, a repeated closing, six publishes at once, two pantries racing a closing, a kill just after one, a refused address among good ones, and markup, line breaks and emoji in names and reasons. All of those were right. With 302 pantries and 14,500 visits, but only one published week of 12 pantries, each of six screens' queries took under 10 ms.
- Not tried: damaged data files, data from an older release, and years of published weeks.

The cases below use the tests' food bank for the week of March 8, 2027. Westfield (1.00) has Friday at 9:00 and Northgate (2.00) has Wednesday. Southside and Eastside wait, and Monday is free. That's `waiting_food_bank()`. In `two_on_friday()`, Southside (2.75) has Friday too.

### Bugs, worst first
1. **A pantry can be left booked on a closed day, and be told nothing.**
   - Input: `two_on_friday()`. At 7:00 on Friday, March 12, a worker taps Full for Southside by mistake. The coordinator closes the day for "Snow", is shown only Westfield, and confirms. At 7:10 the worker clears the mistake.
   - Right: Southside hasn't come and its time is still ahead, so it should end as Westfield does: called off, emailed, and waiting at 2.25. At the least, someone should be told. Rule 23 says that a closed day's collections that are still to come are called off, and otherwise the pantry drives to a shut warehouse.
   - Seen: Southside's page still says "Friday, Mar 12 at 9:00 AM", with no word of the closing. It gets no email, doesn't wait, and stays at 2.75. Workers are reminded to record it, and can mark it as missed. Closing the day a second time before 9:00 puts it right, but nothing prompts that. After 9:00 that does nothing, and canceling the booking earns no empty week.
2. **On a slow network, a pantry's second booking change is refused as someone else's.**
   - Input: `waiting_food_bank()`, with Westfield's calendar open and `set_network(:late_request(5s))`. It gives up Friday, and before that's answered, takes the free Monday.
   - Right: Westfield has Monday, as it does if it waits between the two. Nobody else touched its booking, and a worker's quick taps were mended for the same reason.
   - Seen: Friday goes to Southside, and Monday is refused with "Someone else has just changed that pantry's booking." Westfield has no time and isn't waiting, until it tries again.
3. **The email about a closing is dropped if it's held up past the end of that week.** The harm is small, since the day has gone by then.
   - Input: `waiting_food_bank()`. The mail relay is down from 7:00 on Friday, March 12, when that day is closed for "Snow", until 1:00 on Monday, March 15.
   - Right: Westfield's people get the email. NOTES.md says of held-up emails that "One about a closing still goes", with no limit.
   - Seen: it's never sent. If the relay is back on Sunday evening, it is.

### For the owner to decide
Each of these follows the rules as they're written, and each was tried.
- **Should an empty week count before it's over?** A short list needn't cost a week's food. Give Southside no visits, and only Friday on its list. It waits for March 8, so when March 15 is published at 7:00 on March 8, it's first at 0.00 and takes Friday from Westfield, which gets nothing. It then takes that morning's free place. It has collected in both weeks, and the order stands.
- **Should a closing call off a collection whose time has just come?** (Open in NOTES.md.) In `two_on_friday()`, closing Friday at 9:05 asks no question, so it looks as if nobody was booked. Neither pantry is emailed or earns an empty week, and workers are reminded to record both.
- **Should a worker who belongs to a pantry record another's collection before its time?** One from Eastside recorded Full for Westfield at 0:10 on Friday, and the day was closed at 7:00. Westfield wasn't called off or emailed, and went to 1.50 in place of 0.75.
- **Should a pantry that skipped a week earn an empty one?** (Open in NOTES.md.) Eastside skipped, took the free Monday, and went from 3.00 to 2.25 when that was closed. A pantry could do that on purpose when snow is forecast.
- **Should a pantry be told when its whole list is removed?** The coordinator changed Friday from 9:00 to 10:00 and published. Westfield and Southside had no turn, no wait and no empty week, and Westfield got no email. The coordinator was told that they "haven't ranked any times".
- **Should a late publish give a place to a pantry that has already come that day?** Westfield came at 8:00 on Friday, and the week was then published. It got Friday's only place, which even the coordinator can't cancel, while two pantries waited.
- **Is it enough to trust a coordinator who belongs to a pantry?** One from Northgate closed its Wednesday, reopened it, published the next week with Northgate at 1.50, and took Wednesday back. One also invited a second address of their own as a worker, and rated their own pantry from it.
- **Should a record keep the name that it was made under?** A worker from Eastside changed Northgate's thin to full, and then took another worker's name. Northgate's page now gives that name for both the record and the change.
- **Should the weekday figures give a rating away?** Eastside saw Wednesday gain one thin as Northgate's visit was recorded, and the calendar shows whose day that is.

## 2027-01-09, a second look at the same code
### What was tried
- Saved data, on the built server. Ten weeks from each of three older releases kept their picks, bookings, visits and unsent emails, and going back to the older release was refused. A data file that was cut short, changed by a bit or missing stopped the server from starting, as did a second server on the same folder. One that was replaced while in use had the next change refused, and a linked folder worked. With 60 pantries and five years of published weeks, each of seven queries took under 40 ms. Those weeks were entered through copies of the program whose clock could be set back.
- Accounts and mail: two coordinators who demote each other at once, joining with an invited address, ADMIN_EMAIL set to someone who's already there, a session that ends or a person who's moved while a list is being edited, and a relay that defers, refuses or is down for days.
- The page, in scenes and in Chromium with a mouse and by touch: rows that move between taps, a save whose reply is late or lost, Back or midnight while a dialog is open, other languages and zones, searches, and 60 long names on a phone.
- Not tried: the Docker files and out/backup, since this machine lacks the tool that writes them.

The three bugs above are still open, and aren't repeated here.

### Bugs, worst first
1. **A worker's quick second tap rates the wrong pantry.**
   - Input: in Chromium, on a phone or a desktop, "Still to record" lists Eastside and then Northgate. The worker taps Thin for Eastside by mistake, and 0.3 s later taps where its Fair button was. The network adds 100 ms or less.
   - Right: Eastside is fair and Northgate has no record, as happens when the network adds a second. At the least, the second tap should do nothing, as that of a double tap does. A test is named "a quick second tap counts though the first takes an overdue row off its list", and nobody meant to rate Northgate.
   - Seen: Eastside stays thin, and so goes ahead at 1.00. Northgate is recorded as fair, and nobody is reminded of it again. Each gets a toast with Undo.
   - It can also happen with no message. Another worker has entered unbooked visits today, full for Eastside and thin for Northgate. The worker taps Eastside's eraser and then, 0.3 s later, its Fair. Eastside has no record, and Northgate's thin is replaced by fair, which takes it from 1.00 to 2.00.
2. **An email that's held up for three days is never sent, even if the collection is still ahead.** Bug 3 above was about a week that had ended.
   - Input: `waiting_food_bank()`. The relay is down from 16:00 on Friday, March 5, when March 12 is closed for "Snow", until 17:00 on Monday, March 8.
   - Right: Westfield's people get the email, nearly four days before they'd set out. NOTES.md says of held-up emails that "One about a closing still goes", and the coordinator was told that they'd be emailed.
   - Seen: it never comes, even after a restart, so the last email that they have says to come on Friday. Only the server's log says so. If the relay is back at 15:00, it's sent. The emails for a published week are lost in the same way, and a single "552 Mailbox full" loses that person's email at once.
3. **A pantry is told that its changes don't count, when they did.**
   - Input: `ranked_food_bank()`, with Westfield's list open and `set_network(:late_reply(5s))`. It ticks "We aren't collecting that week" and saves. Two seconds later, the coordinator publishes the week.
   - Right: the skip was saved in time and counted, so the page should say that, or nothing. NOTES.md keeps the warning for changes "that weren't saved in time".
   - Seen: "Mar 8 – Mar 14 closed before you saved, so your changes don't count for it", which is still there ten minutes later. Westfield has no turn and gets no email, though it has been told that it wasn't skipping. The same warning follows a changed list. If the reply is lost and the phone is offline for ten minutes, during which the week is published, it's shown beside "The change that this page was checking on was saved after all."
4. **Searching People for a role, as it's shown, finds nobody.** The harm is small.
   - Input: `tied_food_bank()`. The coordinator searches People for "Warehouse worker", "warehouse" or "Pantry member".
   - Right: the people whose Role column says that. A search for "worker" does find wes.
   - Seen: no rows.

### For the owner to decide
Each of these was tried.
- **Should reopening a day that was closed before publishing give it its places?** The ticket says of a reopened day that "Its places are free", and NOTES.md that such a day is left out for good. Friday was closed for snow, the week was published, and Friday was reopened, with no warning. It isn't on the calendar, and even the coordinator is told "That time has no free place now". Westfield, whose list was only Friday, has no time, no wait and no empty week, while Eastside waits.
- **Should an invitation that hasn't been accepted count as one of a pantry's people?** A mistyped address was emailed Eastside's time when the week was published. The list of pantries names that person as a contact too.
- **Should "Still to record" hold still while someone else is recording?** On a desktop, one worker recorded the first row 0.3 s before another clicked Thin for the second. The rows had moved up, so the third pantry was rated. A toast named it.
- **Should the form for an unbooked visit keep the day that it was opened for?** After Back, or at midnight, it stays open with what was chosen, and only its heading shows that it's now for another day.
- **Should a waiting pantry be told of the same free place only once?** At short notice, Westfield gave up Friday and took it back 20 times, and Southside's people got 20 emails.
