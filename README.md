# Schoolwork by Mail Plane

This is an HTTP service for a distance school whose pupils live on remote stations, and get their lessons by mail plane. Teachers plan each child's units, the office packs them and logs what comes back, and home tutors report what they've mailed.

The service decides what goes into each child's next pack, and matches returned work to what was sent. It uses each family's mail days to tell late work from work that's still traveling, and it warns teachers of any child who will run out of work before another delivery. It keeps its data in Postgres.

## Trying it
You need Stet, Postgres 14 or later, openssl, and curl 7.82 or later. Run these commands in one shell, from this folder. They build the server, start it on a new and empty database, and wait until it answers.

    stet build
    unset DATABASE_URL
    export ADMIN_TOKEN=$(openssl rand -hex 16)
    DATA=$(mktemp -d) kit/bin/with-database tmp/main > server.log 2>&1 &
    curl -fs -o /dev/null --retry 60 --retry-delay 1 --retry-connrefused 127.0.0.1:8080/healthz && echo ready

When it prints `ready`, set up a teacher and one child, with a weekly plane and weekends off. The teacher then adds a unit and puts it in the child's plan. Most of these calls print what they added, and the others print an empty line.

    call() { curl -s -X "$2" "127.0.0.1:8080$3" -H "Authorization: Bearer $1" --json "${4-}"; echo; }
    office=$ADMIN_TOKEN
    span='"first":"'$(date +%F)'","last":"'$(($(date +%Y) + 1))'-12-31"'
    call $office POST /accounts '{"name":"Ms Reid","role":"teacher"}'
    teacher=$(call $office POST /accounts/2/token | cut -d '"' -f 4)
    call $office POST /families '{"name":"Kelly","station":"Mulga Downs"}'
    call $office POST /families/1/children '{"name":"Mia","teacher_id":2}'
    call $office POST /families/1/mail-days '{'"$span"',"days_out":2,"days_back":4}'
    call $office POST /breaks '{'"$span"',"reason":"Weekends","weekdays":["sat","sun"]}'
    call $teacher POST /units '{"title":"Fractions","pieces":[
      {"code":"FRAC-1","title":"Halves and quarters","kind":"work","days":10},
      {"code":"FRAC-KIT","title":"Fraction tiles","kind":"equipment"}]}'
    call $teacher PUT /children/1/plan '{"units":[1]}'

Now pack Mia's next bag, and see who is short of work.

    call $office POST /children/1/packs
    call $teacher GET /shortages

The first reply is the packing slip, which has `FRAC-1` with the label 1 and `FRAC-KIT` with the label 2. The second lists Mia with the cause `waiting_for_mail`, since she has nothing to do until the pack lands next week.

Finally, log the sheet as if it had come back, look at Mia's items, and stop the server.

    call $office POST /families/1/arrivals '{"pieces":[{"label":1}]}'
    call $teacher GET /children/1/items
    kill $!

The arrival's `outcome` is `matched`. The tally has 2 items sent, 1 returned and 1 open. The open one is the kit, which is `outbound`, and its `mail_by` is the day of the plane that should pick it up.

## Running it for a school
`stet release` writes a build to ship to out/. Create an empty database on Postgres 14 or later, and the server makes its own tables when it starts. It reads these settings from the environment:

| Setting | Meaning |
|-|-|
| `DATABASE_URL` | The database, such as `postgres://localhost/school` |
| `ADMIN_TOKEN` | A secret of at least 16 bytes, which signs in as the office |
| `HOST`, `PORT` | Where it listens, which is 127.0.0.1:8080 unless you set them |
| `SCHOOL_ZONE` | The time zone of all dates, which is Australia/Darwin unless you set it |

Several copies can share one database. A build without `DELETE /packs/:id` can't read the records of a child whose pack has been taken back, so stop any such copy before using that route.

## How it decides
These are the main rules, and NOTES.md has the finer ones.

A **unit** has **pieces**, which are work or equipment. An **item** is one copy of a piece that was sent to one child, and its id is the number on its label. A **mail run** has a day when its bag closes at the school, a day when the plane lands, and a day when the station's bag reaches the school.

A **break** is a span of days off, or some weekdays within one, for the school, a family or a child. A child's **study days** are those that no break of theirs covers. A piece's `days`, a plan's `spare_days`, and a pack's `study_days` and `days_short` count study days. A break that's entered afterward puts off the packs that it would have, and the mail ignores breaks.

**The next pack** has the resubmissions and lost work, and then the first units in the child's plan whose prerequisites are cleared. It's filled until the child has work for each study day before the plane after this one, and for the plan's `spare_days` beyond that.

**A pack can be taken back** up to and including the day that its bag closes, and then counts as never sent. Its units are unsent again, and its resubmissions and lost work are due to go again. A refusal is a 409 with one of these codes:

| Code | Meaning |
|-|-|
| `bag_closed` | Its bag has closed, by the mail days as they now stand |
| `needed_by_later_pack` | A later pack has a unit that needs one of its units. Take that pack back first |
| `already_resent` | A later pack has a new copy of one of its items. Take that pack back first |
| `already_returned` | One of its items is logged as arrived. If that's a mistake, strike it out first |

**An item** is `open`, `returned`, `excused` or `lost`. A pack should be mailed on the first plane after the child has had time for all the packs that landed with it, starting after the work in hand from earlier planes. An open item's `mail.progress` is one of these:

| Progress | Meaning |
|-|-|
| `outbound` | Its pack hasn't landed |
| `with_child` | The plane that should pick it up hasn't come |
| `traveling` | It's reported mailed, or may be in a bag that hasn't reached the school |
| `overdue` | The bag that it should have been in has come, and nobody says that it was mailed |
| `missing` | It's reported mailed, but its bag has come without it. That's never the bag of the plane that delivered it, or of an earlier one |

**A shortage** is a study day with no work before the bag after the next one lands. Its cause is `waiting_for_mail`, `nothing_to_send` or `no_mail_day`. Shortages and the size of the next pack take the packs on one plane as one. The log can't say whether a sheet was done, so they also count an excused item that arrives as still excused, though it's shown as returned. If the child did do it, a warning may be early and the next pack larger than it need be.

**A piece that arrives** is matched by its label, or else by its code. A code can't say which copy it is, so there's one rule. Of the planes that have landed by the day of arrival, take the one whose bag is due nearest that day, or the later in a tie. The credit goes to the newest copy that this plane could have picked up, or else the newest that has landed. That can be the wrong copy, as when a bag is far from its day or a lost copy turns up after its replacement could have left. Then strike the entry out, and log it by its label. A code that could be either sibling's is left for the office to match.

## Routes
Send a token as `Authorization: Bearer`. A tutor reaches their own family's children, a teacher their own pupils, and the office everyone. Anyone else's gets 404. *Staff* are teachers and the office.

| Route | Who | Body or query (`?` is optional) |
|-|-|-|
| `GET`, `POST /accounts` | office | `name`, `role` (`office`, `teacher` or `tutor`), a tutor's `family_id` |
| `POST`, `DELETE /accounts/:id/token` | office | Issues a new token, or revokes it |
| `GET /families`, `/children`, `/units`, `/families/:id/mail-days` | all | |
| `POST /families` | office | `name`, `station` |
| `POST /families/:id/children` | office | `name`, `teacher_id` |
| `PUT /children/:id` | office | `name`, `teacher_id`, `is_enrolled` |
| `POST /families/:id/mail-days` | office | `first`, `last`, `every_days?` (7), `days_out`, `days_back` |
| `DELETE /families/:id/mail-days` | office | Cancels the planes from `first` to `last`, in the query |
| `GET /breaks` | all | The school's, and those of the families and children that the caller reaches |
| `POST /breaks` | staff | `first`, `last`, `reason`, `weekdays?` (of `mon` to `sun`), and `family_id?` or `child_id?`. A teacher's has to be for their own pupil |
| `DELETE /breaks/:id` | staff | A teacher removes only a pupil's own |
| `GET /children/:id/study-days` | all | `first` and `last`, in the query |
| `POST /units` | teacher | `title`, `prerequisites?`, `pieces` of `code`, `title`, `kind` and work's `days` |
| `GET /children/:id/plan` | all | |
| `PUT /children/:id/plan` | teacher | `units` in order, `spare_days?` (7) |
| `PUT`, `DELETE /children/:id/excused-units/:unit_id` | teacher | `reason` |
| `GET /children/:id/next-pack` | staff | Shows what would be packed, and what's held back |
| `POST /children/:id/packs` | staff | Packs it, and returns the slip |
| `GET /packs/:id` | all | |
| `DELETE /packs/:id` | staff | Takes it back |
| `GET /children/:id/items` | all | `state?` |
| `POST /mailings` | all | `items`, `mailed_on?` (today) |
| `DELETE /items/:id/mailing` | all | |
| `POST /items/:id/loss` | all | |
| `POST`, `DELETE /items/:id/excusal` | teacher | `reason` |
| `POST`, `DELETE /items/:id/resubmission` | teacher | `note` |
| `POST /families/:id/arrivals` | office | `arrived_on?` (today), `pieces` of `label?` or else `code?` and `child_id?`, and `note?` |
| `GET /arrivals` | office | `unmatched?` |
| `POST /arrivals/:id/match` | office | `item_id` |
| `DELETE /arrivals/:id` | office | Strikes out a mistake |
| `GET /shortages`, `/packing-list`, `/late-items` | staff | |
| `GET /healthz` | anyone, with no token | |

A list that has a `next` goes on at `?after=NEXT`. A write that's repeated with the same `idempotency-key` header is done once. A refusal has an `error`, and often a `code`.

## Known limits
- A loss can't be undone, and neither a loss nor an excusal can be backdated. If a lost sheet is found, report it mailed or log its arrival before the next pack is made, and no second copy goes.
- Any later report of a mailing cancels a loss, even if the mailing is dated before it. Undoing that mailing brings back the loss, and any request for another copy.
- Undoing a mailing twice leaves the item unmailed, however many mailings were reported. That's intended. If one of them was true, report it again with its `mailed_on`.
- While all of a family's planes are canceled, a pack that was delivered can be taken back, and its items are then gone for good. When you replace a timetable, cancel only the planes that didn't or won't come.
- A pack that's made under a mistaken break keeps its far deadline when the break is removed. While its bag is open, you can take the pack back and make it again.
- The order of a bag's pieces can change a match, and a code that's logged twice can go to a sibling. List the labels first, and give a `child_id` with each code. A wrong entry can be struck out, and an unmatched one can be matched by hand.
- Work that arrives unreported counts as done only on that day, so a warning can be missed. Ask tutors to report what they mail.
- The next pack's `held_back` is filled only when the pack is short. Until then, a unit that waits for a prerequisite is just missing from `sent` in the child's plan.
- A sheet and its kit are timed apart once either is sent again, so one can be overdue while the child needs the other. If both are lost, ask for a resubmission of the kit before packing, and they go together.
- A lost sheet that has been replaced can't be reported mailed or given a resubmission. If it turns up, leave it out of the mailing, and log it by its label when it arrives.
- Work that just misses a plane can show as missing, and work that goes early and unreported in a delayed bag can show as overdue. Report the first again with the next day's date, and the second with the day that it went.

## What's proved, and what's tested
`stet prove --thorough` checks the proofs, and `stet test --thorough --scripts` runs the tests.

### Proved
The proofs are about the functions that decide, and hold for every input on which those return. Reading a child's records for them, and saving or listing their answers, is only tested.

- **Late work.** Work is overdue or missing only if one plane could have delivered it, a later one could have picked it up, and that plane's bag was due at the school before today. For overdue work, the later plane also came after the child had had time for the pack. Work that's reported mailed is never overdue, and is missing from the day after its bag is due, which is that of the first plane that could have taken it.
- **Time for a pack.** A pack's day to be finished leaves enough study days for all the work on its plane, counted from the landing, and is never before the day that was saved with it. Study days are counted by leaving out exactly the days that the child's breaks cover. Which days one break covers, the extra time for earlier work and late breaks, and the `mail_by` that a family sees are only tested.
- **The next pack.** It has only planned units that haven't been sent or excused, once each, and every prerequisite is sent, excused or ahead in the same pack. It has a new copy of each item that's due to go again, and is reported short only if no other unit is ready. How many days it should fill is only tested.
- **Closed bags.** A bag counts as open up to and including its closing day, and as closed after that. This relies on no bag overtaking another, which is checked whenever mail days are added. Taking a pack back isn't proved.
- **Items.** The tally counts each item once. An item is closed only by a report that says so, or by undoing what had overruled that report, and one that's back can't be credited again. Only lost work and what a teacher asks for is due to go again, and never once it has been replaced.
- **Undoing.** If a mailing, an arrival, an excusal or a first request for another copy is undone before anything else happens to the item, it has the dates that it had, and is due to go again exactly if it was before. A mailing that repeats an open item's day is left out, since it changes nothing. Undoing several reports in turn, and keeping the notes, is only tested.
- **Matching.** A piece is matched only to the item with its label, or to one with its code that could have landed, and never by a guess between siblings. A code goes to a copy that the bag's plane could have picked up, if there is one. Working out which copies could have landed or been picked up, and choosing the newest, is only tested.
- **Shortages.** A child is left off the list only if the open work and the proposed pack land in time to fill each study day until the bag after the next one lands. A warning is never for a later day than that work can last. The proof takes all open work as still to do, so that a real child is warned in time, and without false alarms, is only tested.

### Checked by the database
The database checks these rules before it saves a request's changes.

- A unit goes to a child once, with all of its pieces, and only when its prerequisites have been sent or excused.
- A pack is taken back whole and for good, on a day when its bag hasn't closed, and not while another pack needs one of its units.
- An item is deleted only with a pack that's taken back. It's replaced at most once, and only if it's lost or asked for.
- A returned item has exactly one arrival, and that's from its own family's bag.

### Only tested
- Random terms are played out with canceled planes, late breaks, lost work and mistaken reports. Once the office knows which planes came and which days were off, a child who works on each study day and mails by the next plane is never marked late, and never runs out without warning. The known limits above include some cases that those terms leave out.
- Two siblings are followed through the routes for eight random weeks, and each day's replies are compared with a plain model of the rules.
- The routes are tried in each role and as another family. No reply to a family changes with another family's records, apart from gaps in ids. How long a reply takes isn't compared.
- Other tests cover holidays, shared bags, taking packs back, databases from older builds, requests at the same time, lost replies and the largest requests.
