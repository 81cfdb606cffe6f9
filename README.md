# Schoolwork by Mail Plane

A distance school's HTTP service, on Postgres. It matches returned work to the packs sent out, uses each family's mail days to tell late work from work that's still traveling, builds each child's next pack, and shows teachers who will run out of work. NOTES.md has the open questions and the finer rules.

## Running it
`stet build` writes tmp/main, and `stet release` writes a build to ship to out/. It needs a database on Postgres 14 or later, and makes its own tables. Several copies can share one. A build without `DELETE /packs/:id` can't read the records of a child whose pack has been taken back, so stop any such copy before using that route.

    export DATABASE_URL=postgres://localhost/school ADMIN_TOKEN=$(openssl rand -hex 16)
    tmp/main &

It listens on 127.0.0.1:8080, unless you set HOST or PORT. Dates are days in SCHOOL_ZONE, which is Australia/Darwin unless you set it. ADMIN_TOKEN signs in as the office.

This sets up one child, sends a pack, and logs a piece that comes back:

    call() { curl -s -X "$2" "127.0.0.1:8080$3" -H "Authorization: Bearer $1" ${4:+--json "$4"}; echo; }
    office=$ADMIN_TOKEN
    call $office POST /accounts '{"name":"Ms Reid","role":"teacher"}'
    teacher=$(call $office POST /accounts/2/token | cut -d '"' -f 4)
    call $office POST /families '{"name":"Kelly","station":"Mulga Downs"}'
    call $office POST /families/1/children '{"name":"Mia","teacher_id":2}'
    call $office POST /families/1/mail-days '{"first":"2027-01-07","last":"2028-12-14","days_out":2,"days_back":4}'
    call $office POST /breaks '{"first":"2027-01-01","last":"2028-12-31","reason":"Weekends","weekdays":["sat","sun"]}'

    call $teacher POST /units '{"title":"Fractions","pieces":[
      {"code":"FRAC-1","title":"Halves and quarters","kind":"work","days":10},
      {"code":"FRAC-KIT","title":"Fraction tiles","kind":"equipment"}]}'
    call $teacher PUT /children/1/plan '{"units":[1]}'
    call $office POST /children/1/packs
    call $teacher GET /shortages

    call $office POST /families/1/arrivals '{"pieces":[{"label":1}]}'
    call $teacher GET /children/1/items

## How it decides
A **unit** has **pieces**, which are work or equipment. An **item** is one copy of a piece that was sent to one child, and its id is the number on its label. A **mail run** has a day when its bag closes at the school, a day when the plane lands, and a day when the station's bag reaches the school.

A **break** is a span of days off, or some weekdays within one, for the school, a family or a child. A child's **study days** are those that no break of theirs covers. A piece's `days`, a plan's `spare_days`, and a pack's `study_days` and `days_short` count study days. A break that's entered afterward puts off the packs that it would have, and the mail ignores breaks.

**The next pack** has the resubmissions and lost work, and then the first units in the child's plan whose prerequisites are cleared. It's filled until the child has work for each study day before the plane after this one, and for the plan's `spare_days` beyond that.

**A pack can be taken back** up to and including the day that its bag closes, and then counts as never sent. Its units are unsent again, and its resubmissions and lost work are due to go again. A refusal is a 409 with one of these codes:

| Code | Meaning |
|-|-|
| `bag_closed` | Its bag has closed, by the mail days as they now stand |
| `needed_by_later_pack` | A later pack has a unit that needs one of its units. Take that pack back first |
| `already_resent` | A later pack has a new copy of one of its items. Take that pack back first |
| `already_returned` | One of its items is logged as arrived. If that's a mistake, strike it out first |

**An item** is `open`, `returned`, `excused` or `lost`. A pack should be mailed on the first plane after the child has had time for all the packs that landed with it, starting after the work in hand from earlier planes. An open item's `mail.progress` is one of these:

| Progress | Meaning |
|-|-|
| `outbound` | Its pack hasn't landed |
| `with_child` | The plane that should pick it up hasn't come |
| `traveling` | It's reported mailed, or may be in a bag that hasn't reached the school |
| `overdue` | The bag that it should have been in has come, and nobody says that it was mailed |
| `missing` | It's reported mailed, but its bag has come without it. That's never the bag of the plane that delivered it, or of an earlier one |

**A shortage** is a study day with no work before the bag after the next one lands. Its cause is `waiting_for_mail`, `nothing_to_send` or `no_mail_day`. Shortages and the size of the next pack take the packs on one plane as one. The log can't say whether a sheet was done, so they also count an excused item that arrives as still excused, though it's shown as returned. If the child did do it, a warning may be early and the next pack larger than it need be.

**A piece that arrives** is matched by its label, or else by its code. A code can't say which copy it is, so there's one rule. Of the planes that have landed by the day of arrival, take the one whose bag is due nearest that day, or the later in a tie. The credit goes to the newest copy that this plane could have picked up, or else the newest that has landed. That can be the wrong copy, as when a bag is far from its day or a lost copy turns up after its replacement could have left. Then strike the entry out, and log it by its label. A code that could be either sibling's is left for the office to match.

## Routes
Send a token as `Authorization: Bearer`. A tutor reaches their own family's children, a teacher their own pupils, and the office everyone. Anyone else's gets 404. *Staff* are teachers and the office.

| Route | Who | Body or query (`?` is optional) |
|-|-|-|
| `GET`, `POST /accounts` | office | `name`, `role` (`office`, `teacher` or `tutor`), a tutor's `family_id` |
| `POST`, `DELETE /accounts/:id/token` | office | Issues a new token, or revokes it |
| `GET /families`, `/children`, `/units`, `/families/:id/mail-days` | all | |
| `POST /families` | office | `name`, `station` |
| `POST /families/:id/children` | office | `name`, `teacher_id` |
| `PUT /children/:id` | office | `name`, `teacher_id`, `is_enrolled` |
| `POST /families/:id/mail-days` | office | `first`, `last`, `every_days?` (7), `days_out`, `days_back` |
| `DELETE /families/:id/mail-days` | office | Cancels the planes from `first` to `last`, in the query |
| `GET /breaks` | all | The school's, and those of the families and children that the caller reaches |
| `POST /breaks` | staff | `first`, `last`, `reason`, `weekdays?` (of `mon` to `sun`), and `family_id?` or `child_id?`. A teacher's has to be for their own pupil |
| `DELETE /breaks/:id` | staff | A teacher removes only a pupil's own |
| `GET /children/:id/study-days` | all | `first` and `last`, in the query |
| `POST /units` | teacher | `title`, `prerequisites?`, `pieces` of `code`, `title`, `kind` and work's `days` |
| `GET /children/:id/plan` | all | |
| `PUT /children/:id/plan` | teacher | `units` in order, `spare_days?` (7) |
| `PUT`, `DELETE /children/:id/excused-units/:unit_id` | teacher | `reason` |
| `GET /children/:id/next-pack` | staff | Shows what would be packed, and what's held back |
| `POST /children/:id/packs` | staff | Packs it, and returns the slip |
| `GET /packs/:id` | all | |
| `DELETE /packs/:id` | staff | Takes it back |
| `GET /children/:id/items` | all | `state?` |
| `POST /mailings` | all | `items`, `mailed_on?` (today) |
| `DELETE /items/:id/mailing` | all | |
| `POST /items/:id/loss` | all | |
| `POST`, `DELETE /items/:id/excusal` | teacher | `reason` |
| `POST`, `DELETE /items/:id/resubmission` | teacher | `note` |
| `POST /families/:id/arrivals` | office | `arrived_on?` (today), `pieces` of `label?` or else `code?` and `child_id?`, and `note?` |
| `GET /arrivals` | office | `unmatched?` |
| `POST /arrivals/:id/match` | office | `item_id` |
| `DELETE /arrivals/:id` | office | Strikes out a mistake |
| `GET /shortages`, `/packing-list`, `/late-items` | staff | |
| `GET /healthz` | anyone, with no token | |

A list that has a `next` goes on at `?after=NEXT`. A write that's repeated with the same `idempotency-key` header is done once. A refusal has an `error`, and often a `code`.

## Known limits
- A loss can't be undone, and neither a loss nor an excusal can be backdated. If a lost sheet is found, report it mailed or log its arrival before the next pack is made, and no second copy goes.
- Any later report of a mailing cancels a loss, even if the mailing is dated before it. Undoing that mailing brings back the loss, and any request for another copy.
- Undoing a mailing twice leaves the item unmailed, however many mailings were reported. That's intended. If one of them was true, report it again with its `mailed_on`.
- While all of a family's planes are canceled, a pack that was delivered can be taken back, and its items are then gone for good. When you replace a timetable, cancel only the planes that didn't or won't come.
- A pack that's made under a mistaken break keeps its far deadline when the break is removed. While its bag is open, you can take the pack back and make it again.
- The order of a bag's pieces can change a match, and a code that's logged twice can go to a sibling. List the labels first, and give a `child_id` with each code. A wrong entry can be struck out, and an unmatched one can be matched by hand.
- Work that arrives unreported counts as done only on that day, so a warning can be missed. Ask tutors to report what they mail.
- The next pack's `held_back` is filled only when the pack is short. Until then, a unit that waits for a prerequisite is just missing from `sent` in the child's plan.
- A sheet and its kit are timed apart once either is sent again, so one can be overdue while the child needs the other. If both are lost, ask for a resubmission of the kit before packing, and they go together.
- A lost sheet that has been replaced can't be reported mailed or given a resubmission. If it turns up, leave it out of the mailing, and log it by its label when it arrives.
- Work that just misses a plane can show as missing, and work that goes early and unreported in a delayed bag can show as overdue. Report the first again with the next day's date, and the second with the day that it went.

## What's proved, and what's tested
The numbers are those of the rules in NOTES.md.

### Proved
These hold of the functions that decide, for any input on which they return. The work around them is only tested: gathering a child's planes, breaks, open work and items to send again, and then saving or listing the answers.
- **Study days.** A child's days off are exactly those that their breaks cover, and counts of study days leave out just those. Which days one break covers is only tested.
- **Late work (1).**
  - Work is overdue or missing only if one plane could have delivered it, a later one could have picked it up, and that plane's bag was due at the school before today.
  - Work is overdue only if that later plane came after the child had had the pack's study days, and not before the `finish_by` that it was packed with.
  - Each pack's day to be finished allows for all the work on its plane, counted from the landing, and is never before the day that was saved with it (9).
  - Work that's reported mailed is never overdue. It's due back with the first plane that could have taken it, and is missing from the day after that bag is due.
  - The rest of a deadline is only tested: the `mail_by` that a family sees, the time for work from earlier planes and for late breaks, and that it's no later than it should be (9, 10, 13).
- **The next pack (2, 5).**
  - A pack is proposed whenever a bag is open.
  - Each of its units is in the plan, is there once, and hasn't been sent or excused. Every prerequisite is sent, excused or ahead of it in the pack.
  - It's reported short only if no other unit is ready.
  - It has a new copy of each item that's due to go again. Whatever isn't such a copy is a piece of one of its units.
  - How many days to fill is only tested.
- **Closed bags (12).** A pack's bag counts as open up to and including its closing day, and as closed after that. With no plane, it stays open. The bag of overdue or missing work always counts as closed. This relies on no bag overtaking another, which is checked whenever mail days are added. Taking a pack back, with its refusals, isn't proved (11), but see the database's checks below.
- **Items (3, 5, 14).**
  - The tally counts each item once, under its own state.
  - An item is closed only by a report that says so, or by an undoing that leaves it lost or excused as it was before. One that's back can't be credited again.
  - Only lost work and what a teacher asks for is due to go again, and never once it has been replaced.
  - If an arrival, a mailing or a request for another copy is undone before anything else happens to the item, it has the dates that it had, and is due to go again exactly if it was before. That leaves out a second request for an item that already had one. Repeating an open item's mailing with the same day changes nothing.
  - Undoing several reports in turn, and keeping the notes, is only tested.
- **Excusals (8).** An item's excusal can be taken back exactly while the item is excused. The item then has the dates and the request for another copy that it had, and is due to go again exactly if it was before. That holds even if it was logged by mistake in between, and struck out. Getting its note back, excusals from an older build, and the effect on deadlines, warnings and packs are only tested.
- **Matching (4).** A piece is matched only to an item with its label, or to one with its code that could have landed. It's never a guess between siblings. Among a child's copies that aren't back, a code goes to one that the bag's plane could have picked up, if there is one. Of the planes that have landed, that's the one whose bag is due nearest the day, or the later in a tie. Working out which items have landed or could have been picked up, and choosing the newest, is only tested.
- **Shortages (6).**
  - A child has no shortage only if enough open work lands in time to fill each study day until the bag after the next one lands. That counts on the next bag being packed as proposed. Until it lands, some of the open work also has to be within its bag's time.
  - A shortage's `runs_out_on` is a study day, and there's enough open work for each study day before it.
  - An excused item's arrival doesn't change whether it counts as done or dropped, or on what day.
  - The proof takes all open work as still to do, so it doesn't show that a real child is warned in time. Allowing for work that's done but not reported, or for a child who is ahead, is only tested, as are raising no false alarm and giving the same answer however a bag was split.

### Checked by the database at each commit
- A unit goes to a child once, with all of its pieces, and only with its prerequisites cleared. Each item is of a unit that was sent (2, 5).
- A pack is taken back whole and for good, on a day when its bag hasn't closed, and not while another pack needs one of its units (2, 12).
- An item is deleted only with a pack that's taken back. It's replaced at most once, and only if it's lost or asked for (3, 5).
- A returned item has exactly one arrival, and that's from its own family's bag (4).

### Only tested
- src/term.tests draws terms with canceled and unlisted planes, breaks that are entered late or by mistake, bags that are filled a pack at a time, packs that are taken back, lost work, excused work that may come back blank, resubmissions, a child who gets ahead and does a bag's work in one of four orders, and a tutor who reports late, never or by mistake. Once the office knows which planes came and which days were off, a child who works on each study day is never marked late, and never runs out without warning. The warning is for the exact day unless work was lost or excused. A new break brings no deadline forward, and a late one gives the same deadlines as if it had been known from the start. A pack that's made and taken back at once makes no difference for the rest of the term, and no pack is ever due before the day that it was made with (1, 6, 9 to 11, 13).
- src/mailbag.tests splits a bag's work into packs in drawn ways, and expects the same warnings and next pack as from one. src/shared_bags.tests has examples through the routes (6, 9).
- src/weeks.tests follows two siblings through the routes for eight weeks, as breaks are added and removed and packs are taken back, and compares each day's states, deadlines, matches and late items with a plain model. It also checks that warnings and the size of packs are what the forecast gives for the model's own records (1 to 6, 8, 10 to 12).
- src/taking_back.tests has examples of taking a pack back and of each refusal, including packs from an older build, and requests that race with packing or an arrival (2 to 5, 11 to 13).
- src/holidays.tests has examples of deadlines, packs and shortages around breaks, including packs from an older build, and twenty weeks of a child who works on weekdays in term (6, 9, 10).
- src/lists.tests draws a child who hands work in early, a few pieces at a time, and expects a warning for the exact day. It also checks every entry of each list, in a school of 350 children (6).
- src/arrivals.tests logs a piece for each past day, and expects the match to go by that day and not by today. It also draws how long each bag takes (4).
- src/reports.tests draws an item's past, makes up to four mistaken reports or excusals and undoes them, and finds the child's items and next pack as they were (3, 5, 8, 14).
- src/access.tests tries the routes as another family, in each role, and as someone who has left. src/privacy.tests checks that no reply to a family or its teacher changes with another family's records, apart from gaps in ids. It doesn't compare how long a reply takes (7).
- Requests at the same time, lost replies and the largest requests, including the lists for 100 children with the longest plans, timetables and breaks.
