# Schoolwork by Mail Plane

A distance school's HTTP service, on Postgres. It matches returned work to the packs sent out, uses each family's mail days to tell late work from work that's still traveling, builds each child's next pack, and shows teachers who will run out of work. NOTES.md has the open questions and the finer rules.

## Running it
`stet build` writes tmp/main, and `stet release` writes a build to ship to out/. It needs a database on Postgres 14 or later, and makes its own tables. Several copies can share one.

    export DATABASE_URL=postgres://localhost/school ADMIN_TOKEN=$(openssl rand -hex 16)
    tmp/main &

It listens on 127.0.0.1:8080, unless you set HOST or PORT. Dates are days in SCHOOL_ZONE, which is Australia/Darwin unless you set it. ADMIN_TOKEN signs in as the office.

This sets up one child, sends a pack, and logs a piece that comes back:

    call() { curl -s -X "$2" "127.0.0.1:8080$3" -H "Authorization: Bearer $1" ${4:+--json "$4"}; echo; }
    office=$ADMIN_TOKEN
    call $office POST /accounts '{"name":"Ms Reid","role":"teacher"}'
    teacher=$(call $office POST /accounts/2/token | cut -d '"' -f 4)
    call $office POST /families '{"name":"Kelly","station":"Mulga Downs"}'
    call $office POST /families/1/children '{"name":"Mia","teacher_id":2}'
    call $office POST /families/1/mail-days '{"first":"2027-01-07","last":"2028-12-14","days_out":2,"days_back":4}'

    call $teacher POST /units '{"title":"Fractions","pieces":[
      {"code":"FRAC-1","title":"Halves and quarters","kind":"work","days":10},
      {"code":"FRAC-KIT","title":"Fraction tiles","kind":"equipment"}]}'
    call $teacher PUT /children/1/plan '{"units":[1]}'
    call $office POST /children/1/packs
    call $teacher GET /shortages

    call $office POST /families/1/arrivals '{"pieces":[{"label":1}]}'
    call $teacher GET /children/1/items

## How it decides
A **unit** has **pieces**, which are work or equipment. An **item** is one copy of a piece that was sent to one child, and its id is the number on its label. A **mail run** has a day when its bag closes at the school, a day when the plane lands, and a day when the station's bag reaches the school.

**The next pack** has the resubmissions and lost work, and then the first units in the child's plan whose prerequisites are cleared. It's filled until the child has work up to the plane after this one, and for the plan's `spare_days` beyond that.

**An item** is `open`, `returned`, `excused` or `lost`. A pack should be mailed on the first plane after the child has had time for all of it, and an open item's `mail.progress` is one of these:

| Progress | Meaning |
|-|-|
| `outbound` | Its pack hasn't landed |
| `with_child` | The plane that should pick it up hasn't come |
| `traveling` | It's reported mailed, or may be in a bag that hasn't reached the school |
| `overdue` | The bag that it should have been in has come, and nobody says that it was mailed |
| `missing` | It's reported mailed, but its bag has come without it |

**A shortage** is a day with no work before the bag after the next one lands. Its cause is `waiting_for_mail`, `nothing_to_send` or `no_mail_day`.

## Routes
Send a token as `Authorization: Bearer`. A tutor reaches their own family's children, a teacher their own pupils, and the office everyone. Anyone else's gets 404. *Staff* are teachers and the office.

| Route | Who | Body or query (`?` is optional) |
|-|-|-|
| `GET`, `POST /accounts` | office | `name`, `role` (`office`, `teacher` or `tutor`), a tutor's `family_id` |
| `POST`, `DELETE /accounts/:id/token` | office | Issues a new token, or revokes it |
| `GET /families`, `/children`, `/units`, `/families/:id/mail-days` | all | |
| `POST /families` | office | `name`, `station` |
| `POST /families/:id/children` | office | `name`, `teacher_id` |
| `PUT /children/:id` | office | `name`, `teacher_id`, `is_enrolled` |
| `POST /families/:id/mail-days` | office | `first`, `last`, `every_days?` (7), `days_out`, `days_back` |
| `DELETE /families/:id/mail-days` | office | Cancels the planes from `first` to `last`, in the query |
| `POST /units` | teacher | `title`, `prerequisites?`, `pieces` of `code`, `title`, `kind` and work's `days` |
| `GET /children/:id/plan` | all | |
| `PUT /children/:id/plan` | teacher | `units` in order, `spare_days?` (7) |
| `PUT`, `DELETE /children/:id/excused-units/:unit_id` | teacher | `reason` |
| `GET /children/:id/next-pack` | staff | Shows what would be packed, and what's held back |
| `POST /children/:id/packs` | staff | Packs it, and returns the slip |
| `GET /packs/:id` | all | |
| `GET /children/:id/items` | all | `state?` |
| `POST /mailings` | all | `items`, `mailed_on?` (today) |
| `DELETE /items/:id/mailing` | all | |
| `POST /items/:id/loss` | all | |
| `POST /items/:id/excusal` | teacher | `reason` |
| `POST`, `DELETE /items/:id/resubmission` | teacher | `note` |
| `POST /families/:id/arrivals` | office | `arrived_on?` (today), `pieces` of `label?` or else `code?` and `child_id?`, and `note?` |
| `GET /arrivals` | office | `unmatched?` |
| `POST /arrivals/:id/match` | office | `item_id` |
| `DELETE /arrivals/:id` | office | Strikes out a mistake |
| `GET /shortages`, `/packing-list`, `/late-items` | staff | |
| `GET /healthz` | anyone, with no token | |

A list that has a `next` goes on at `?after=NEXT`. A write that's repeated with the same `idempotency-key` header is done once. A refusal has an `error`, and often a `code`.

## What's proved, and what's tested
These are proved of the functions that decide, for any input. Reading their inputs from the database and saving their answers is only tested.
- Work is overdue only if one plane could have delivered it, a later one could have picked it up once the child had had time, and that plane's bag was due at the school before today. Work that's reported mailed is never overdue. That the due day is no later than it should be is only tested.
- Each unit that's chosen for a pack is in the plan, hasn't been sent or excused, and has every prerequisite sent, excused or ahead of it in the pack. A pack falls short of the days asked for only if no other unit is ready. How many days to ask for is only tested.
- The four states add up to the number of items sent. An item is closed only by a report that says so, or by undoing an arrival of one that was already lost or excused. One that's back can't be credited again, and one that has been replaced is never due to go again.
- A piece is matched only to an item with its label, or with its code that could have landed, and never by a guess between siblings. That only the family's own items are looked at is only tested.
- The forecast counts a child as busy on a day only if enough work has landed by then. Turning that into the list of shortages is only tested, against a child who works a day at a time.

The database checks these on every write: a unit goes to a child once and only with its prerequisites cleared, an item is replaced once and never deleted, and a returned item has exactly one arrival.

Who may see and change what, requests at the same time, lost replies and the largest requests are only tested.
