# Notes

## Open questions
None.

## Rules that must always hold
1. My child's work is never shown as overdue or missing before one plane could have delivered it and a later one brought it back.
2. A unit is packed only when its prerequisites have been sent or excused.
3. Every item sent is returned, excused, reported lost or still open: exactly one of those, and none ever drops off the record. A pack that's taken back was never sent.
4. A piece that arrives is credited once, and never to another family's child or to a guess between siblings.
5. No unit is sent to my child twice, and each resubmission goes out once.
6. If my child will have no work on a study day before another delivery, the teacher can see it, however the work in a bag was split into packs.
7. No other family can see or change my child's records.
8. An excusal that's taken back leaves the item as it stood, and nothing is sent twice because of it.
9. Once the school has the right planes and breaks, a child who works on each study day and mails by the next plane is never shown as overdue, however late the breaks were entered, and in whatever order they do a bag's work.
10. Adding a break never brings a deadline forward. Removing it, with nothing else done in between, leaves everything as it was.
11. Making a pack and taking it back, with nothing else done in between, leaves my child's items, deadlines, next pack and warnings as they were.
12. A pack whose bag has closed is never taken back.
13. With the same planes and breaks, a pack's `mail_by` is never earlier than the one that the family saw when it was made.
14. Making a mistaken report of a mailing and undoing it leaves the item as it stood.

## Other rules
Mail days
- The service knows only the mail days that the office has entered. Work waits, and is never late, for as long as no plane is listed.
- Past days can be added or canceled, and every deadline follows. Posting a day again replaces it, which is how a delayed bag is recorded.
- A later plane's bag can't close before an earlier one's.
- A pack goes in the first bag that closes on or after the day that it's packed. If that plane is canceled, it goes on the next.

Breaks
- A child's study days are the days that no break of the school's, the family's or the child's covers. Weekends are study days until they're entered as a break.
- The mail ignores breaks. Planes deliver and collect on days off, work can be reported and logged on them, and mailed work goes missing on the same day.
- A teacher gets 403 for changing the break of a family that they reach, and 404 for any other family's.
- A weekday that's listed twice is kept once.

Deadlines
- Work is counted in study days, and the mail in calendar days at the school. An item is late from the day after its bag is due there.
- A pack of equipment alone needs no study day, so a break puts it off only by putting off other work.
- All of a pack, with its equipment, is due together. Its time starts after the work that the child had in hand, and handing work in early never brings a deadline ahead of the one that it was packed with.
- Packs that land on the same plane each get the time for all of them, starting after the work from earlier planes that was in hand on the day that the last was packed. A pack that joins a bag never brings another's day forward.
- The next pack's `finish_by` leaves out work in its bag that's already lost, excused or done, so its items may get a later `mail_by` than that suggests.
- A pack is put off if the child turns out to have had more in hand than was thought when it was packed, as when an earlier pack was held up or a report is undone. It gets the day that it would have been given then.
- A break that's entered late gives each pack the day that it would have been packed with, by the planes and reports that were known then, or a later one if it has been put off since. A pack from before there were breaks has no record of what was known, so it goes by what's now known of the day that it was packed.
- Removing a break takes its time away again, but never brings a deadline ahead of the one that the pack was made with.
- Work can be reported mailed from the day that it's packed, and keeps the day that's reported. It's taken to be on the first plane that lands on or after that day and later than the plane that delivers its pack. With no such plane, it's traveling and has no day to be back. Reporting it again changes the day. Repeating an open item's day changes nothing, and needs no undoing.

Packs
- A unit can't be changed once it's added, and can only need older units. A piece's code is unique in the school, whatever its case.
- A prerequisite counts as sent if it's ahead in the same bag, and also if it's lost. Its replacement is packed ahead of any new unit.
- If no plane is known after the next, a pack is filled as if one came a calendar week later.
- Resubmissions and lost work go in the next bag even in a holiday, and so do new units if the child has fewer than the spare days in hand.
- An empty pack is refused. A second pack for the same bag has only what has been needed since.
- A unit that has been sent can't be excused, though its items can. A unit's excusal can't be withdrawn once a unit that needs it has gone.
- A child who isn't enrolled gets no packs and is on no list but that of late items.
- For warnings and the size of packs, those that land on the same plane are one pack, whose day to be finished is the latest of theirs.
- The forecast leaves out work that's mailed, closed or past its day to be finished, and work that a child who worked on each study day would have done by now, even if it isn't reported. It can't see that a child is ahead of that pace until the work is reported or arrives, and from that day it takes the child to be working on the rest.
- Warnings and the size of packs assume that lost or excused work wasn't done, unless it was mailed, came back or was past its day to be finished. For excused work, coming back doesn't count. Deadlines assume that it may have been done.
- With no spare days, a unit that's ready waits for a break's last bag. A child who runs out before the break is `waiting_for_mail` for that one.
- Shortages count on the office packing the next bag. The packing list is the reminder.

Taking a pack back
- It can be done up to and including the day that its bag closes, by the mail days as they now stand, or for as long as it has no plane. The child needn't be enrolled.
- Its units are unsent again, and its labels aren't used again. Any report that one of its items was mailed, lost or excused goes with it.
- A resubmission or lost work that it held is due to go again with its note, unless the lost item has arrived since.
- The child's other packs keep the time that they were made with, even what allowed for this one, but it no longer puts them off if a plane is canceled, unless they're from before there were breaks. A break that's entered late still gives them the day that they would have been packed with.

Items
- Lost work goes in the next pack, unless it's excused, mailed or returned first. Lost equipment goes again only if a teacher asks for a resubmission.
- A resubmission can be asked of a returned or a lost item, and withdrawn until it's packed. The new copy is an item of its own.
- A lost or excused item that arrives is returned. If its replacement has gone, that stays open until the teacher excuses it.
- A label matches even if the timetable says that the item couldn't be back. A match stays as it was logged, even if the mail days change.
- A piece that matches nothing stays in the log. An arrival can't be struck out while its item has a resubmission.
- Undoing a mailing or an arrival, or withdrawing a resubmission, puts the item back as it stood. One that had been lost is lost again, and a teacher's request for another stands again, though without its note if a second request has been made since.
- Undoing a mailing brings back the one that it replaced. Undoing again leaves the item unmailed, however many mailings there were, or if it had been lost, lost with the mailing that it had then. A mailing that an older build replaced can't be brought back.
- The child's teacher can take back an item's excusal while the item is excused, so not once it has arrived. It's then open or lost again, with its mailing, its note and any request for another copy. Deadlines, warnings and the next pack follow, so it may be overdue at once. Packs that have been made keep their contents.
- An item that was excused before excusals could be taken back comes back without its earlier note, and without a request that stood when it was excused.
- A report of several items is refused whole if one of them is wrong.

Ids
- Labels and other ids come from counters that the school shares. A gap shows how many rows others were given, though not whose or what, and that's acceptable.

Sizes
- A unit has up to 50 pieces and 50 prerequisites, and a plan 1,000 units. A piece takes up to 366 days.
- One request has up to 200 mailed items or arriving pieces, or two years of mail days, of a break or of study days. Dates are in the years 2000 to 2199.
