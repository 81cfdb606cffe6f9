# Notes

## Open questions
- **Does a prerequisite in the same mailbag count as sent?** It does here, if it's packed ahead of the unit that needs it. Otherwise a course in which each unit needs the last would move one unit a plane.
- **Do weekends and school holidays count as study days?** They do here: a piece's `days` are calendar days, so teachers have to allow for breaks when they set them.
- **Does a lost prerequisite still count as sent?** It does here. Its replacement is packed ahead of any new unit.
- **Had the child already done a piece that's lost or excused?** Nobody reports that, so the service takes the safer side each time. The forecast and the size of packs assume not, unless the piece was mailed, came back or was past its day to be finished. Deadlines assume that it may have been. So if it had been done, later warnings come that many days early, and the child has that much more work in hand.
- **Should a mailing be refused if it's dated before the pack could have landed?** It's accepted here, since someone may have fetched the pack from town. If it was a slip, the item shows as missing once that plane's bag is due, which can be before any plane could have brought it back. Undoing the mailing mends that.
- **Should a teacher be able to take back an item's excusal?** They can't here, and they can't ask for another copy of an excused item unless it comes back. So a piece that's excused by mistake has to be set again in a new unit.
- **Should a teacher be warned when a bag is about to close with nothing packed?** The shortages count on the office packing the next bag, and `/packing-list` shows who still needs one. If the office misses a bag, the warning comes only once it has closed.
- **May a family learn how much the school sends to others?** It can here. Labels and other ids come from counters that the school shares, so a gap shows how many rows others were given, though not whose or what.

## Rules that must always hold
1. My child's work is never marked overdue before a mail run could have brought it back.
2. A unit is packed only when its prerequisites have been sent or excused.
3. Every item sent is returned, excused, reported lost or still open: exactly one of those, and none ever drops off the record.
4. A piece that arrives is credited once, and never to another family's child or to a guess between siblings.
5. No unit is sent to my child twice, and each resubmission goes out once.
6. If my child will run out of work before another delivery, the teacher can see it.
7. No other family can see or change my child's records.

## Other rules
Mail days
- The service knows only the mail days that the office has entered. Work waits, and is never late, for as long as no plane is listed.
- Past days can be added or canceled, and every deadline follows. Posting a day again replaces it, which is how a delayed bag is recorded.
- A later plane's bag can't close before an earlier one's.
- A pack goes in the first bag that closes on or after the day that it's packed. If that plane is canceled, it goes on the next.

Deadlines
- Days are calendar days at the school, and an item is late from the day after its bag is due there.
- All of a pack, with its equipment, is due together. Its time starts after the work that the child had in hand, and handing work in early never brings a deadline ahead of the one that it was packed with.
- Packs that land on the same plane each get the time for all of them.
- A pack is put off if the child turns out to have had more in hand than was thought when it was packed, as when an earlier pack was held up or a report is undone. It gets the day that it would have been given then.
- Work that's reported mailed on a plane's day is taken to be on that plane. Reporting it again changes the day.

Packs
- A unit can't be changed once it's added, and can only need older units. A piece's code is unique in the school, whatever its case.
- If no plane is known after the next, a pack is filled as if one came a week later.
- A pack can't be taken back, and an empty one is refused. A second pack for the same bag has only what has been needed since.
- A unit that has been sent can't be excused, though its items can. An excusal can't be withdrawn once a unit that needs it has gone.
- A child who isn't enrolled gets no packs and is on no list but that of late items.
- The forecast leaves out work that's mailed, closed or past its day to be finished, and work that a child who studied every day would have done by now, even if it isn't reported. It counts on the office packing the next bag. It can't see that a child is ahead of that pace until the work is reported or arrives, and from that day it takes the child to be working on the rest.

Items
- Lost work goes in the next pack, unless it's excused, mailed or returned first. Lost equipment goes again only if a teacher asks for a resubmission.
- A resubmission can be asked of a returned or a lost item, and withdrawn until it's packed. The new copy is an item of its own.
- A lost or excused item that arrives is returned. If its replacement has gone, that stays open until the teacher excuses it.
- A label matches even if the timetable says that the item couldn't be back. A code matches the newest copy that a plane could have picked up, or else the newest that could have landed.
- A piece that matches nothing stays in the log. An arrival can't be struck out while its item has a resubmission.
- Undoing a mailing or an arrival, or withdrawing a resubmission, puts the item back as it stood. One that had been lost is lost again, and a teacher's request for another stands again, though without its note if a second request has been made since.
- A report of several items is refused whole if one of them is wrong.

Sizes
- A unit has up to 50 pieces and 50 prerequisites, and a plan 1,000 units. A piece takes up to 366 days.
- One request has up to 200 mailed items or arriving pieces, or two years of mail days. Dates are in the years 2000 to 2199.
