# Notes

## Open questions
None.

## Rules that must always hold
### Choosing
1. The pantry with the lowest average chooses first. An empty week counts as 0, thin shelves as 1, fair as 2 and full as 3, over its last four rated visits and empty weeks together, however old. With none of either, it counts as having found fair shelves.
2. A tie goes to a pantry that has never had a turn, then to the one whose last turn, however long ago, came later in its week, then to the one that was added first. A week that was published with no open time is nobody's turn, and changes no later order.
3. A missed collection never improves a pantry's priority. It's left out of the average, and costs nothing.
4. Each pantry gets its highest choice that's still free at its turn, and the pick never gives it a time that it didn't rank. If its choices have all gone, it gets no time in the pick.
5. No time has more pantries than it has places, and no pantry has two times in one week.
6. The coordinator publishes the order and the times that they were shown, or nothing. Nobody can rearrange them by hand.
7. A published week's order, its reasons, the lists behind it and the times that it was published with never change.

### Recording visits
8. Only warehouse workers and coordinators record visits, and each record names who made it.
9. Nobody records, corrects or clears a visit of their own pantry, whatever their role.
10. A visit isn't recorded before its day. Only a booked collection can be missed, and a miss never replaces a rating, so a wrong rating has to be cleared first.
11. Someone who belongs to a pantry never enters an unbooked visit, and never changes a record that names someone else. They may record another pantry's booked collection while it has no record, and correct or clear a record that names them.
12. No record is corrected or cleared, by anyone, without an entry on that pantry's page. An entry gives the visit's day, what the record was and whom it named, what it became, who changed it, and when. Entries are listed newest first, are never changed or removed, and count in no average.

### Who may see and do what
| Who | Sees | Does |
|-|-|-|
| A visitor | Nothing | Joins or signs in |
| Someone who has joined, and has no pantry or role yet | Only their own account | Waits for the coordinator |
| A pantry's people | Their own pantry's list, visits, empty weeks, changes to its records, turn and reason, and whether it's waiting. The published calendar, and how the shelves have been on each weekday | Rank the times, skip a week, and give up or take a free place in a published week |
| A warehouse worker | The published calendar, the pantries' phone numbers and every visit | Records visits, within rule 11 |
| A coordinator | Everything | What a worker does. Also sets the times, closes days, manages pantries and people, publishes each week, books or cancels for any pantry, and holds a place back |

13. Only a pantry's own people change its list, and no other pantry or worker can see it.
14. Only a coordinator says which pantry someone belongs to, and nobody changes their own. A worker or a coordinator can belong to one too.
15. Only coordinators are told who else is waiting, or how many are.

### Going without
16. A pantry waits for a published week if it had a turn and got no time, though one of its choices was open when the week was published. It also waits if its collection is called off, whatever it had taken or given up before, and it keeps its position and its list for that pick. It stops once it's booked that week, by any route, and only another calling off starts it again. It doesn't wait while it has a rated visit on record in that week.
17. The place that a booking leaves, when it's given up or moved, goes at once to the first waiting pantry in that week's published order that isn't paused and had that time on its list for that pick. No other booking is moved or lost for it, and nothing else passes a place on.
18. A place is only passed on before the same time on the previous day. After that it stays free, and each waiting pantry that could have had it is emailed.
19. Only a coordinator holds a place back. It then stays free, and no waiting pantry is emailed.
20. A week that a pantry waits for, or was still waiting for when it ended, is an empty one for it, even if it's paused. It's dated its Monday, and counts from publishing, in the picks for later weeks only. It isn't a visit.
21. Skipping a week, giving up a time or missing a collection never earns an empty week. Nor does a booking that was canceled before its day was closed.

### Closing a day
A collection is *still to come* while its time is ahead and its visit has no record.

22. A coordinator may close any day from today on. That calls off just the day's collections that are still to come, which they're shown first, if there are any. The day is closed and those are called off together, or nothing changes, as when the pantries or their times have changed since they were shown.
23. Clearing a record calls off that one collection, with the reason that its day is closed for, if it's then still to come on a closed day. So neither a closing nor a clearing leaves a pantry to come on that day. Nothing else calls a collection off, not even a change of time zone that puts one on a closed day ahead again. Closing that day once more does.
24. A place on a closed day goes to nobody, and nobody is told that it's free. Reopening the day restores no booking, passes nothing on and ends nobody's wait.

### Quick taps and changes
25. A tap never changes the record of a pantry that has just slid under it.
26. No quick tap or booking change replaces another person's that its maker hasn't seen. It's refused, and so are that row's taps behind it.

## Other rules
### Times and lists
- A week runs from Monday to Sunday, and every day and time is on the warehouse's clock, whose zone the coordinator sets. A time has 1 to 20 places.
- Pantries rank next week until it's published, and then the week after. Changes that weren't saved in time don't count. The page says so, and offers that list for the week after, but not a skip. It says nothing while a save is unanswered, or of one that turns out to have been in time. If it can't learn how a save ended, it says that the changes may not count.
- A list carries over until it's changed, less any time that has been removed. If that time is offered again before the list is next saved, it counts again. Skipping lasts for one week.
- A pantry takes no turn if it's paused, is skipping the week, or has an empty list. A paused one can't take a free place, but keeps its history and its bookings.
- A week can be published from the Monday before it until it's over, if some pantry has a turn, even with no open time. Closed days, and times that have passed, are left out of it for good. If it's published late, it can give a pantry a time on a day when it has already come, and that visit is then the booking's record.

### Bookings and waiting
- After publishing, a place that's free goes to whoever takes it first. A booking only changes a pantry's priority by ending its wait, or by being called off.
- A booking can only be changed or called off while it's still to come. So a pantry that was snowed out at 9:00 gets nothing from a closing at 9:05.
- A pantry that had no turn, and waits because its collection was called off, is listed last and is passed no place.
- A reason words every empty week as one in which the pantry was left without a time.
- In a week that was published before there was a waiting list, a pantry that took a place and gave it up counts as waiting, since nothing recorded that.

### Visits
- A pantry has at most one visit a day, so it can't take a place on a day when it has already come. One that wasn't booked counts like any other, and a worker who belongs to no pantry may enter it for any past day.
- A collection can be marked as missed once its time has come. One that nobody records counts for nothing, and workers and the coordinator are reminded of it from that time on, for four weeks.
- A correction replaces the record, so a miss can be corrected to a rating. Adding an unbooked visit never does, even if the record is a miss.
- A rated visit that's entered or cleared after its week has ended still takes away that empty week, or brings it back.
- Pressing what's already recorded changes nothing, not even whom the record names. Neither that nor a first record, even after a clearing, is listed as a change. A listed change shows people by the names that they have now.
- The figures for each weekday cover eight weeks and name no pantry. They change as each visit is recorded, so a pantry that watches them beside the calendar can tell whose rating it was.

### On the page
- Quick taps and quick booking changes on one page end as they would have if the person had waited after each, even for a pantry to which one of them has passed a place. Of a row's quick taps, only the last one's refusal is shown. Each question about a booking tells of it as the changes before it will leave it.
- No row of visits comes or goes until two seconds after the worker's last tap has been answered, so a quick correction finds its row. A row that may have moved is dimmed and takes no tap for just over a second, and so is a closed day's Reopen. An Undo that's pressed that soon after another has come or gone is only offered again.

### Emails
- A pantry's people are emailed its time when a week in which it had a turn is published, when a place is passed to it, and when a coordinator from outside it changes its booking.
- When a collection is called off, each of that pantry's people gets one email, even the coordinator who closed the day. It has the day, any reason, and whether the pantry is waiting. Nobody else is emailed, and reopening emails nobody.
- Someone who has been invited to a pantry is named among its people, and gets its emails, before they accept.
- An email that's held up tells of things as they are when it's sent. It's dropped if that person has left the pantry or been disabled, and one about a free place is dropped if the pantry could no longer have it. One about a closing keeps the reason that was given then, and says if the day has been reopened or the pantry has another time.

### Pantries and people
- Someone belongs to at most one pantry. No two pantries have the same name, and none is ever deleted.
- The list of pantries leaves disabled people out, and warns if a pantry has nobody else. That pantry keeps its list and its turn, and enabling them brings them back.
