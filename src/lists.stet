// The lists that staff work from. A teacher's have their own pupils, and the office's have
// everyone. Each is whole and not in pages, so that its most urgent entry comes first.
import json { Json }
import tasks
import server/db { Tx }
import server/http
import server/verbs { Verbs }
import ./access { Staff }
import ./families { Child }
import ./items { ItemView }
import ./mail { Run }
import ./proposals
import ./records { Outlook, Timeline }
import ./shortages { Shortage }

pub fn add_routes(edit router: http.Router<Text>) {
  router.query("GET /shortages", list_shortages)
  router.query("GET /packing-list", list_bags_to_pack)
  router.query("GET /late-items", list_late_items)
}

data Listing<T> { items: List<T> }
Listing<T: Json> is Json

fn all_children(staff: Staff, edit tx: Tx) -> List<Child> {
  tx.all<Child>("select * from {access.children(staff.user)} order by id")
}

// How many children's records are read, and held in memory, at a time.
const batch_size = 100

// A request is stopped if it computes for long without letting others run. If it's been canceled,
// reading the next batch fails.
fn take_turns() { _ = tasks.yield_now() }

// Collects the entries that `entry_for` makes of the enrolled children.
fn from_outlooks<T: Owned>(staff: Staff, edit tx: Tx, entry_for: fn(Outlook) -> T?) -> List<T> {
  var found = List<T>()
  enrolled = all_children(staff, edit tx).filter(child => child.is_enrolled)
  for batch in enrolled.chunks(batch_size) {
    for outlook in records.outlooks(staff.user, edit tx, batch) {
      if entry_for(outlook) is some(entry) { found.push(entry) }
      take_turns()
    }
  }

  found
}

data ShortChild is Json { child: Child, shortage: Shortage }

fn list_shortages(staff: Staff, edit tx: Tx) -> Listing<ShortChild> {
  found = from_outlooks(staff, edit tx, outlook => {
    ShortChild { child: outlook.child, shortage: try shortages.find(outlook.situation) }
  })

  Listing { items: found.sorted_by(entry => entry.shortage.runs_out_on) }
}

data BagToPack is Json { child: Child, run: Run, new_units: Int, resends: Int }

fn list_bags_to_pack(staff: Staff, edit tx: Tx) -> Listing<BagToPack> {
  found = from_outlooks(staff, edit tx, outlook => {
    proposal = try proposals.propose(outlook.situation)
    (new_units, resends) = (proposal.units.size, outlook.resends.size)
    if new_units + resends == 0 { return none }
    BagToPack { child: outlook.child, run: proposal.run, new_units, resends }
  })

  Listing { items: found.sorted_by(entry => entry.run.closes_on) }
}

data LateItem is Json { child: Child, item: ItemView }

// A child who has left is listed too, since they may still have equipment.
fn list_late_items(staff: Staff, edit tx: Tx) -> Listing<LateItem> {
  var found = List<LateItem>()
  children = all_children(staff, edit tx)
  for batch in children.chunks(batch_size) {
    for timeline in records.timelines(staff.user, edit tx, batch) {
      found.append(late_items(timeline))
      take_turns()
    }
  }

  Listing {
    items: found.sorted_by(entry => entry.item.mail?.due_back_on else panic("a late item was due")),
  }
}

fn late_items(timeline: Timeline) -> List<LateItem> {
  standings = timeline.standings()
  timeline.unsettled
    .map(item => items.view(item, standings))
    .filter(item => item.mail?.progress is some(:overdue | :missing))
    .map(item => LateItem { child: timeline.child, item })
}
