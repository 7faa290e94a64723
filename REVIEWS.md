# Reviews

## 2027-01-09, after "Close a day in one go"
### What was tried
- In scenes, some of them in Chromium: closing a day before, at and after its times; double clicks, lost replies, a slow network and none; a list or a proposal that changes while it's open; mail that's held up; the edge of short notice in Chicago; addresses with the years 0 to 9999; and the gaps that README.md and NOTES.md name.
- On the built server, with a mail relay: a stranger, a repeated closing, six publishes at once, two pantries racing a closing, a kill just after one, a refused address among good ones, and markup, line breaks and emoji in names and reasons. All of those were right. With 302 pantries and 14,500 visits, but only one published week of 12 pantries, each of six screens' queries took under 10 ms.
- Not tried: damaged data files, data from an older release, and years of published weeks.

The cases below use the tests' food bank for the week of March 8, 2027. Westfield (1.00) has Friday at 9:00 and Northgate (2.00) has Wednesday. Southside and Eastside wait, and Monday is free. That's `waiting_food_bank()`. In `two_on_friday()`, Southside (2.75) has Friday too.

### Bugs, worst first
1. **A pantry can be left booked on a closed day, and be told nothing.**
   - Input: `two_on_friday()`. At 7:00 on Friday, March 12, a worker taps Full for Southside by mistake. The coordinator closes the day for "Snow", is shown only Westfield, and confirms. At 7:10 the worker clears the mistake.
   - Right: Southside hasn't come and its time is still ahead, so it should end as Westfield does: called off, emailed, and waiting at 2.25. At the least, someone should be told. Rule 23 says that a closed day's collections that are still to come are called off, and otherwise the pantry drives to a shut warehouse.
   - Seen: Southside's page still says "Friday, Mar 12 at 9:00 AM", with no word of the closing. It gets no email, doesn't wait, and stays at 2.75. Workers are reminded to record it, and can mark it as missed. Closing the day a second time before 9:00 puts it right, but nothing prompts that. After 9:00 that does nothing, and canceling the booking earns no empty week.
2. **On a slow network, a pantry's second booking change is refused as someone else's.**
   - Input: `waiting_food_bank()`, with Westfield's calendar open and `set_network(:late_request(5s))`. It gives up Friday, and before that's answered, takes the free Monday.
   - Right: Westfield has Monday, as it does if it waits between the two. Nobody else touched its booking, and a worker's quick taps were mended for the same reason.
   - Seen: Friday goes to Southside, and Monday is refused with "Someone else has just changed that pantry's booking." Westfield has no time and isn't waiting, until it tries again.
3. **The email about a closing is dropped if it's held up past the end of that week.** The harm is small, since the day has gone by then.
   - Input: `waiting_food_bank()`. The mail relay is down from 7:00 on Friday, March 12, when that day is closed for "Snow", until 1:00 on Monday, March 15.
   - Right: Westfield's people get the email. NOTES.md says of held-up emails that "One about a closing still goes", with no limit.
   - Seen: it's never sent. If the relay is back on Sunday evening, it is.

### For the owner to decide
Each of these follows the rules as they're written, and each was tried.
- **Should an empty week count before it's over?** A short list needn't cost a week's food. Give Southside no visits, and only Friday on its list. It waits for March 8, so when March 15 is published at 7:00 on March 8, it's first at 0.00 and takes Friday from Westfield, which gets nothing. It then takes that morning's free place. It has collected in both weeks, and the order stands.
- **Should a closing call off a collection whose time has just come?** (Open in NOTES.md.) In `two_on_friday()`, closing Friday at 9:05 asks no question, so it looks as if nobody was booked. Neither pantry is emailed or earns an empty week, and workers are reminded to record both.
- **Should a worker who belongs to a pantry record another's collection before its time?** One from Eastside recorded Full for Westfield at 0:10 on Friday, and the day was closed at 7:00. Westfield wasn't called off or emailed, and went to 1.50 in place of 0.75.
- **Should a pantry that skipped a week earn an empty one?** (Open in NOTES.md.) Eastside skipped, took the free Monday, and went from 3.00 to 2.25 when that was closed. A pantry could do that on purpose when snow is forecast.
- **Should a pantry be told when its whole list is removed?** The coordinator changed Friday from 9:00 to 10:00 and published. Westfield and Southside had no turn, no wait and no empty week, and Westfield got no email. The coordinator was told that they "haven't ranked any times".
- **Should a late publish give a place to a pantry that has already come that day?** Westfield came at 8:00 on Friday, and the week was then published. It got Friday's only place, which even the coordinator can't cancel, while two pantries waited.
- **Is it enough to trust a coordinator who belongs to a pantry?** One from Northgate closed its Wednesday, reopened it, published the next week with Northgate at 1.50, and took Wednesday back. One also invited a second address of their own as a worker, and rated their own pantry from it.
- **Should a record keep the name that it was made under?** A worker from Eastside changed Northgate's thin to full, and then took another worker's name. Northgate's page now gives that name for both the record and the change.
- **Should the weekday figures give a rating away?** Eastside saw Wednesday gain one thin as Northgate's visit was recorded, and the calendar shows whose day that is.
