# Notes

## Open questions
None.

## Rules that must always hold
1. My child's work is never shown as overdue or missing before one plane could have delivered it and a later one brought it back.
2. A unit is packed only when its prerequisites have been sent or excused.
3. Every item sent is returned, excused, reported lost or still open: exactly one of those, and none ever drops off the record. A pack that's taken back was never sent.
4. A piece that arrives is credited once, and never to another family's child or to a guess between siblings.
5. No unit is sent to my child twice, and each resubmission goes out once.
6. If my child will have no work on a study day before another delivery, the teacher can see it, however the work in a bag was split into packs.
7. No other family can see or change my child's records.
8. Once the school has the right planes and breaks, a child who works on each study day and mails by the next plane is never shown as overdue, however late the breaks were entered, and in whatever order they do a bag's work.
9. A deadline never comes forward because a break is added or another pack joins its bag. With the same planes, a pack's `mail_by` is never earlier than the one that the family saw when it was made, even if work is handed in early, a break is removed or another pack is taken back.
10. A mistake can be undone. Undoing a mailing, an arrival, an excusal or a request for another copy leaves the item as it stood, with its mailing, its loss, its note and any request, and nothing is sent twice because of it. Removing a new break or taking back a new pack, with nothing else done in between, leaves my child's items, deadlines, next pack and warnings as they were.
11. A pack whose bag has closed is never taken back.

## Other rules
These are the ones that neither SPEC.md nor README.md gives.

Mail days
- The service knows only the mail days that the office has entered. Work waits, and is never late, for as long as no plane is listed.
- Past days can be added or canceled, and every deadline follows. Posting a day again replaces it, which is how a delayed bag is recorded.
- A later plane's bag can't close before an earlier one's.
- A pack goes in the first bag that closes on or after the day that it's packed. If that plane is canceled, it goes on the next.

Breaks
- Weekends are study days until they're entered as a break. A weekday that's listed twice is kept once.
- A teacher gets 403 for changing the break of a family that they reach, and 404 for any other family's.

Deadlines
- An item is late from the day after its bag is due at the school.
- All of a pack, with its equipment, is due together. A pack of equipment alone needs no study day, so a break puts it off only by putting off other work.
- The work in hand that a bag waits for is what was left on the day that its last pack was made.
- The next pack's `finish_by` leaves out work in its bag that's already lost, excused or done, so its items may get a later `mail_by` than that suggests.
- A pack is put off if the child turns out to have had more in hand than was thought when it was packed, as when an earlier pack was held up or a report is undone. It gets the day that it would have been given then.
- A break that's entered late goes by the planes and reports that were known when each pack was made, and a pack that has been put off further keeps its later day. A pack from before there were breaks has no such record, so it goes by what's now known of that day. Removing a break takes its time away again, as far as rule 9 allows.

Packs
- A unit can't be changed once it's added, and can only need older units. A piece's code is unique in the school, whatever its case.
- A prerequisite counts as sent if it's ahead in the same bag, and also if it's lost.
- If no plane is known after the next, a pack is filled as if one came a calendar week later.
- Resubmissions and lost work go in the next bag even in a holiday, and so do new units if the child has fewer than the spare days in hand.
- An empty pack is refused. A second pack for the same bag has only what has been needed since.
- A unit that has been sent can't be excused, though its items can. A unit's excusal can't be withdrawn once a unit that needs it has gone.
- A child who isn't enrolled gets no packs and is on no list but that of late items.

Warnings and the size of packs
- A bag's day to be finished is the latest of its packs'.
- The forecast leaves out work that's mailed, closed or past its day to be finished, and work that a child who worked on each study day would have done by now, even if it isn't reported. It can't see that a child is ahead of that pace until the work is reported or arrives, and from that day it takes the child to be working on the rest.
- It assumes that lost or excused work wasn't done, unless it was mailed or was past its day to be finished, or is lost work that came back. Deadlines assume that it may have been done.
- With no spare days, a unit that's ready waits for a break's last bag. A child who runs out before the break is `waiting_for_mail` for that one.
- Shortages count on the office packing the next bag. The packing list is the reminder.

Taking a pack back
- It can be done for as long as the pack has no plane, and the child needn't be enrolled.
- Its labels aren't used again. Any report that one of its items was mailed, lost or excused goes with it.
- A resubmission or lost work that it held goes again with its note, unless the lost item has arrived since.
- It no longer puts off the child's other packs if a plane is canceled, unless they're from before there were breaks. A break that's entered late still gives them the day that they would have been packed with.

Items
- Work can be reported mailed from the day that it's packed, and keeps the day that's reported. It's taken to be on the first plane that lands on or after that day and later than the plane that delivers its pack. With no such plane, it's traveling and has no day to be back.
- Reporting a mailing again changes its day. Repeating an open item's day changes nothing, and needs no undoing.
- A report of several items is refused whole if one of them is wrong.
- Lost work doesn't go again if it's excused, mailed or returned first. Lost equipment goes again only if a teacher asks for a resubmission.
- A resubmission can be asked of a returned or a lost item, and withdrawn until it's packed. The new copy is an item of its own.
- A lost or excused item that arrives is returned. If its replacement has gone, that stays open until the teacher excuses it.
- A label matches even if the timetable says that the item couldn't be back. A match stays as it was logged, even if the mail days change. A piece that matches nothing stays in the log.

The limits of undoing (rule 10)
- An arrival can't be struck out while its item has a resubmission, and an excusal can't be taken back once its item has arrived.
- Deadlines, warnings and the next pack follow an undoing, so the item may be overdue at once. Packs that were made in between keep their contents.
- If a lost item was reported mailed more than once, the second undoing leaves it lost, with the mailing that it had then.
- A request for another copy comes back without its note if a second request has been made since.
- A mailing that an older build replaced can't be brought back. An item that was excused before excusals could be taken back comes back without its earlier note or request.

Ids and sizes
- Labels and other ids come from counters that the school shares. A gap shows how many rows others were given, though not whose or what, and that's acceptable.
- A unit has up to 50 pieces and 50 prerequisites, and a plan 1,000 units. A piece takes up to 366 days.
- One request has up to 200 mailed items or arriving pieces, or two years of mail days, of a break or of study days. Dates are in the years 2000 to 2199.
