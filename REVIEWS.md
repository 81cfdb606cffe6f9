# Reviews

## 8 January 2027, at ced2c5b
I ran the built server on Postgres, and passed the days by moving every date in a scratch database back.
- 220 drawn children went through the routes for 50 or 70 days, beside a model of my own. They had planes 3 to 14 days apart, late breaks, canceled planes, losses, excusals, resubmissions, and about 1,000 packs taken back. Nobody who kept up was late or idle without warning, and rules 10 to 12 held.
- Nothing went wrong with strangers, repeats, 32 callers at once, a restart, odd text, ids or dates, or 100 children with 13 years of packs each. I didn't try the older builds.

The cases begin on Monday 1 March 2027, with no breaks. Planes land every Thursday from the 4th, with `days_out` 2 and `days_back` 4. Dates are in March unless a month is given.

### Bugs, worst first
**1. Taking back a pack can bring another's deadline ahead of the one that it was made with.**
- Input: A and B each have one piece of 7 days. The plan is A, packed on the 1st, and the teacher excuses A's item. On the 2nd the plan becomes B, and a second pack has B, whose item shows `mail_by` the 18th and `due_back_on` the 22nd. The office then takes the first pack back.
- Right answer: B keeps `mail_by` the 18th, and is `with_child` on the 16th, as it is if the first pack stays. The ticket gives the other packs "at least the time that they were made with", and NOTES.md adds "even what allowed for this one". The preview of B's pack did have `finish_by` the 11th, but `mail_by` is all that a family sees. Excusing the items was the only remedy for a wrong pack until this ticket, so staff may well do both.
- What it did: B's `mail_by` became the 11th. On the 16th it was `overdue`, and in `/late-items`.

**2. Undoing a mistaken mailing also erases the true one before it.**
- Input: one unit with two pieces of 7 days is packed on the 1st. The first is reported mailed on the 11th. On the 16th it's reported lost, and the plan gets 30 more units of 1 day. The tutor then reports its label mailed by mistake, and undoes that with `DELETE /items/:id/mailing`.
- Right answer: it's lost with `mailed_on` the 11th, and there's no shortage, as before the mistake. NOTES.md says that undoing a mailing "puts the item back as it stood".
- What it did: the item was lost with no `mailed_on`. `/shortages` said that the child runs out on the 16th, though there's work until the next pack lands on the 18th.
- It happens without a loss too. A lone piece of 7 days that was mailed on the 11th is `missing` on the 16th. After the same mistake and undoing it's `overdue`, which blames the family.

**3. One child's largest pack makes the whole school's `/late-items` fail.** It's within every limit, but far beyond an ordinary school.
- Input: a family has a daily plane for two years. The plan has 200 units, each of a day's work and 49 pieces of equipment, with `spare_days` 366. Packing gets 201, with 10,000 items. Then ask for `/children/:id/items`, or as the office for `/late-items`. test/largest_lists.py makes a larger pack than this, but takes it back before it reads either.
- Right answer: 200, with the 10,000 items and with no late ones. Neither list has pages, so there's no way to ask for less.
- What it did: both got 500, "this needs more CPU time than a request's limit of 250 ms", on every try. With 8,000 items they worked, so the edge will vary with the machine.
- With weekly planes and 100 children who each have 3,000 open items, `/shortages`, `/packing-list` and `/late-items` all got the same 500. At 2,000 each `/packing-list` did, and at 1,000 none.

### For the owner to decide
None of these goes against the finer rules in NOTES.md, but each could hurt someone.
1. **Excused work that comes back blank counts as done, and the child runs out with no warning.** A pack of the 1st has pieces of 7, 7 and 14 days, with `spare_days` 0. The first is excused on the 4th, and the second mailed on the 11th. Both are logged on the 15th, the first untouched. `runs_out_on` is then the 29th, and not the 25th. With plenty more planned, the pack of the 22nd has 3 days of work and not 7. The child is idle from the 28th to the 31st, and isn't in `/shortages` on the 22nd, the 24th or the 29th. Should rule 6 win here?
2. **A loss can't be undone.** If a tutor mistypes a label, or finds the sheet under the bed, nothing makes it open again short of reporting it mailed. A second copy goes in the next pack unless the item is excused.
3. **A delivered pack can be deleted for good while the timetable is being replaced.** An item is mailed on the 11th, and `missing` on the 16th. The office cancels all the planes, past ones too. Taking the pack back then gets 204. With the planes entered again, the item and its mailing are gone, and the unit is in the next pack. Should a reported mailing keep a pack, as an arrival does?
4. **A mistaken break fixes the deadline of any pack that's made under it.** Weekends to 31 December are entered without `weekdays`, a pack of 7 days is made, and the break is removed. Its `mail_by` stays in January 2028. Once the bag has closed, nothing can mend that.
5. **The order of a bag's pieces changes the match.** A lost sheet and its replacement come back together. If the old one is listed first, by its code, it takes the replacement's credit. The replacement's own label is then `not_awaited`, and the old item stays lost until that entry is matched to it by hand.
6. **Three refusals aren't in the ticket.** `needed_by_later_pack`, `already_resent` and `already_returned` are still the open question in NOTES.md. I met the first two, and they seem right to me.
