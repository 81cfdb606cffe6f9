# Reviews

## 8 January 2027, at ced2c5b
I ran the built server on Postgres, and passed the days by moving every date in a scratch database back.
- 220 drawn children went through the routes for 50 or 70 days, beside a model of my own. They had planes 3 to 14 days apart, late breaks, canceled planes, losses, excusals, resubmissions, and about 1,000 packs taken back. Nobody who kept up was late or idle without warning, and rules 10 to 12 held.
- Nothing went wrong with strangers, repeats, 32 callers at once, a restart, odd text, ids or dates, or 100 children with 13 years of packs each. I didn't try the older builds.

The cases begin on Monday 1 March 2027, with no breaks. Planes land every Thursday from the 4th, with `days_out` 2 and `days_back` 4. Dates are in March unless a month is given.

### Bugs, worst first
**1. Taking back a pack can bring another's deadline ahead of the one that it was made with.**
- Input: A and B each have one piece of 7 days. The plan is A, packed on the 1st, and the teacher excuses A's item. On the 2nd the plan becomes B, and a second pack has B, whose item shows `mail_by` the 18th and `due_back_on` the 22nd. The office then takes the first pack back.
- Right answer: B keeps `mail_by` the 18th, and is `with_child` on the 16th, as it is if the first pack stays. The ticket gives the other packs "at least the time that they were made with", and NOTES.md adds "even what allowed for this one". The preview of B's pack did have `finish_by` the 11th, but `mail_by` is all that a family sees. Excusing the items was the only remedy for a wrong pack until this ticket, so staff may well do both.
- What it did: B's `mail_by` became the 11th. On the 16th it was `overdue`, and in `/late-items`.

**2. Undoing a mistaken mailing also erases the true one before it.**
- Input: one unit with two pieces of 7 days is packed on the 1st. The first is reported mailed on the 11th. On the 16th it's reported lost, and the plan gets 30 more units of 1 day. The tutor then reports its label mailed by mistake, and undoes that with `DELETE /items/:id/mailing`.
- Right answer: it's lost with `mailed_on` the 11th, and there's no shortage, as before the mistake. NOTES.md says that undoing a mailing "puts the item back as it stood".
- What it did: the item was lost with no `mailed_on`. `/shortages` said that the child runs out on the 16th, though there's work until the next pack lands on the 18th.
- It happens without a loss too. A lone piece of 7 days that was mailed on the 11th is `missing` on the 16th. After the same mistake and undoing it's `overdue`, which blames the family.

**3. One child's largest pack makes the whole school's `/late-items` fail.** It's within every limit, but far beyond an ordinary school.
- Input: a family has a daily plane for two years. The plan has 200 units, each of a day's work and 49 pieces of equipment, with `spare_days` 366. Packing gets 201, with 10,000 items. Then ask for `/children/:id/items`, or as the office for `/late-items`. test/largest_lists.py makes a larger pack than this, but takes it back before it reads either.
- Right answer: 200, with the 10,000 items and with no late ones. Neither list has pages, so there's no way to ask for less.
- What it did: both got 500, "this needs more CPU time than a request's limit of 250 ms", on every try. With 8,000 items they worked, so the edge will vary with the machine.
- With weekly planes and 100 children who each have 3,000 open items, `/shortages`, `/packing-list` and `/late-items` all got the same 500. At 2,000 each `/packing-list` did, and at 1,000 none.

### For the owner to decide
None of these goes against the finer rules in NOTES.md, but each could hurt someone.
1. **Excused work that comes back blank counts as done, and the child runs out with no warning.** A pack of the 1st has pieces of 7, 7 and 14 days, with `spare_days` 0. The first is excused on the 4th, and the second mailed on the 11th. Both are logged on the 15th, the first untouched. `runs_out_on` is then the 29th, and not the 25th. With plenty more planned, the pack of the 22nd has 3 days of work and not 7. The child is idle from the 28th to the 31st, and isn't in `/shortages` on the 22nd, the 24th or the 29th. Should rule 6 win here?
2. **A loss can't be undone.** If a tutor mistypes a label, or finds the sheet under the bed, nothing makes it open again short of reporting it mailed. A second copy goes in the next pack unless the item is excused.
3. **A delivered pack can be deleted for good while the timetable is being replaced.** An item is mailed on the 11th, and `missing` on the 16th. The office cancels all the planes, past ones too. Taking the pack back then gets 204. With the planes entered again, the item and its mailing are gone, and the unit is in the next pack. Should a reported mailing keep a pack, as an arrival does?
4. **A mistaken break fixes the deadline of any pack that's made under it.** Weekends to 31 December are entered without `weekdays`, a pack of 7 days is made, and the break is removed. Its `mail_by` stays in January 2028. Once the bag has closed, nothing can mend that.
5. **The order of a bag's pieces changes the match.** A lost sheet and its replacement come back together. If the old one is listed first, by its code, it takes the replacement's credit. The replacement's own label is then `not_awaited`, and the old item stays lost until that entry is matched to it by hand.
6. **Three refusals aren't in the ticket.** `needed_by_later_pack`, `already_resent` and `already_returned` are still the open question in NOTES.md. I met the first two, and they seem right to me.

## 8 January 2027, second review, at f7d3f32
The code is as it was, so the findings above still stand. I passed the days in the same way, and the cases begin in the same way. `spare_days` is 7 unless it's given. I tried children who don't work in the order of packing, reports that come late or out of order, and the gaps that NOTES.md names. These were sound:
- Upgrades. Three schools of 24 children went through the builds e725870, e5aa6df, d086adc, ffecf77 and this one, with two builds sharing the database at each change. They had 110 days of drawn reports, with planes 1 to 28 days apart. No item or report changed in an upgrade, no deadline came forward, and nothing got 500.
- Crashes. 300 children's packs, mailings and arrivals went through two copies, while I killed one six times and cut the database's connections six times. With retries under an `idempotency-key`, each was saved once.
- Paging, misspelled fields, a change of teacher, four time zones, a database that writes the day first, and a full page of the largest units.
- 500 families with 14 years of planes, weekends and holidays, and a term's work late. The slowest list took 1.1 s.

### Bugs, worst first
All three have two packs that land on the same plane, as happens when a plane is canceled or a bag is topped up. With the same work in one pack, each gets the right answer.

**1. A child has no work for a week, and the teacher gets no warning.**
- Input: A and B each have one piece of 7 days. The plan is A, packed on the 1st. On the 2nd it becomes A, B, and a second pack has B. Both land on the 4th, with `mail_by` the 18th. The child does B from the 4th to the 10th. On the 11th A can't be found and is reported lost, and the plan gets 30 more units of 1 day. B isn't mailed yet.
- Right answer: a shortage with `runs_out_on` the 11th and the cause `waiting_for_mail` (rule 6). Only 7 days of work were left to do from the 4th, in any order. NOTES.md gives both packs "the time for all of them", so A was lost a week before its time was up, and should count as not done. Losing B and not A does give this warning.
- What it did: `/shortages` was empty on every day from the 11th to the 17th. It's the same if A is excused.
- A canceled plane does it too. Nine units of 7 days are planned with `spare_days` 0, and packed for on the 1st and the 8th. On the 9th the plane of the 4th is canceled. The first item, with `mail_by` the 25th, is reported lost on the 18th. The child is idle from the 18th to the 24th, and isn't listed on any of those days.

**2. The first of two packs in a bag doesn't get the time for both, so a child who works every day is overdue.**
- Input: A, B and C each have one piece, of 14, 5 and 7 days. The plan is A, B, so A is packed on the 1st and B on the 8th. On the 9th C is added and packed. B and C both land on the 11th. The child does A until the 17th, C until the 24th and B until the 29th. A is mailed on the 18th and C on the 25th, and B waits for the plane of 1 April.
- Right answer: B and C both have `mail_by` 1 April, and nothing is late (rule 9). NOTES.md says that a pack's time "starts after the work that the child had in hand", and that "packs that land on the same plane each get the time for all of them". That's 12 days from the 18th.
- What it did: B had `mail_by` the 25th, and only C had 1 April. On the 30th B was `overdue`, and in `/late-items`.

**3. A child who does the second pack first is shown as out of work for a week.**
- Input: A and B are packed as in bug 1. The child does B, which is reported mailed on the 11th, and then starts A. The plan gets 30 more units of 1 day.
- Right answer: no shortage, as when A is the one that's mailed. Only 7 of the 14 days of work can have been done at the usual pace, and A is open until the 18th, when the next pack lands. NOTES.md says that from the day of a report the forecast "takes the child to be working on the rest".
- What it did: on each day from the 11th to the 17th, `/shortages` said that the child runs out that day.

### For the owner to decide
1. **A tutor's late report of a mailing cancels a loss, and the teacher's request with it.** A sheet of 7 days and a kit are packed on the 1st. On the 16th the teacher reports both lost, and asks for another kit. On the 17th the tutor reports that they were mailed on the 11th. Both become `missing`, and leave the next pack. Reporting the losses again brings back the sheet, but not the kit or its note. Should a mailing that's dated before the loss count as finding it?
2. **An excusal that's entered a day later moves the warning by a week.** The pack of the 1st has two pieces of 7 days, and that of the 8th has the plan's last unit, of 14. The first piece is mailed on the 11th, and the child skips the second, so the work ends on the 24th. If it's excused on the 17th, `runs_out_on` is the 25th. If it's excused on the 18th, there's no warning until the 24th, and that says 1 April. Neither an excusal nor a loss can be given an earlier date.
3. **Work that arrives unreported counts as done when it arrives, though it left the station days before.** Two pieces of 14 days are packed on the 1st, with `spare_days` 0 and 40 more units of 1 day. The child sends the first on the 11th and starts the second. It's logged on the 15th. The pack of the 22nd has 3 days of work and not 7, and the child is idle from the 28th to the 31st with no warning.
4. **A unit that's waiting for a prerequisite isn't shown until the plan runs dry.** The plan starts with B, which needs the unplanned A, and has ten other units of 7 days. The next pack's `held_back` is empty for nine weekly packs, and first names B on 3 May. README.md says that the route shows "what's held back", and not that it does so only for a short pack.
5. **Work and the kit that it needs are timed apart.** A sheet of 7 days and its kit are packed on the 1st. If the kit is lost and packed again on the 10th, the sheet is `overdue` on the 16th, two days before the new kit lands. If the sheet is lost and packed again on the 8th, the kit is `overdue` on the 16th, while the child still needs it. If both are lost, the sheet goes alone, and no staff list shows the kit.
6. **A lost sheet that's found after its replacement is packed can't be reported mailed or sent for resubmission.** Both get 409 `already_resent`, and the mailing's other items are refused with it. If the sheet arrives and its spare copy is excused, as NOTES.md suggests, neither copy can be given a resubmission.
7. **A code that's logged twice is credited to a sibling.** Two siblings are sent the same piece on the 1st and the 8th. On the 15th the first child's is logged by code and child, and then again by code alone. The sibling's is marked returned, though no plane has come since the one that delivered it.
8. **Work can be shown as late while it's still on its way.** A piece that goes into the bag just after Thursday's plane has left, and is reported that day, is `missing` on Tuesday. And if the bag of the 11th is recorded as delayed until the 26th, a piece that was sent early in it, unreported and with `mail_by` the 18th, is `overdue` on the 23rd.
