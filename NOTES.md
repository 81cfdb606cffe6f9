# Notes

## Open questions
- **Does a prerequisite in the same mailbag count as sent?** It does here, if it's packed ahead of the unit that needs it. Otherwise a course in which each unit needs the last would move one unit a plane.
- **Do weekends and school holidays count as study days?** They do here: a piece's `days` are calendar days, so teachers have to allow for breaks when they set them.
- **Does a lost prerequisite still count as sent?** It does here. Its replacement is packed ahead of any new unit.

## Rules that must always hold
1. My child's work is never marked overdue before a mail run could have brought it back.
2. A unit is packed only when its prerequisites have been sent or excused.
3. Every item sent is returned, excused, reported lost or still open: exactly one of those, and none ever drops off the record.
4. A piece that arrives is credited once, and never to another family's child or to a guess between siblings.
5. No unit is sent to my child twice, and each resubmission goes out once.
6. If my child will run out of work before another delivery, the teacher can see it.
7. No other family can see or change my child's records.
