// The lists that staff work from. A teacher's have their own pupils, and the office's have
// everyone. Each is whole and not in pages, so that its most urgent entry comes first.
import json { Json }
import server/db { Tx }
import server/http
import server/verbs { Verbs }
import ./access { Staff }
import ./families { Child }
import ./items { ItemView }
import ./mail { Run }
import ./mailbag { Shortage }
import ./records

pub fn add_routes(edit router: http.Router<Text>) {
  router.query("GET /shortages", list_shortages)
  router.query("GET /packing-list", list_bags_to_pack)
  router.query("GET /late-items", list_late_items)
}

data Listing<T> { items: List<T> }
Listing<T: Json> is Json

fn all_children(staff: Staff, edit tx: Tx) -> List<Child> {
  tx.all<Child>("select * from {access.children(staff.user)} order by id")
}

data ShortChild is Json { child: Child, shortage: Shortage }

fn list_shortages(staff: Staff, edit tx: Tx) -> Listing<ShortChild> {
  var found = List<ShortChild>()
  for child in all_children(staff, edit tx).filter(child => child.is_enrolled) {
    shortage = records.outlook(staff.user, edit tx, child).situation.shortage() else continue
    found.push(ShortChild { child, shortage })
  }

  Listing { items: found.sorted_by(entry => entry.shortage.runs_out_on) }
}

data BagToPack is Json { child: Child, run: Run, new_units: Int, resends: Int }

fn list_bags_to_pack(staff: Staff, edit tx: Tx) -> Listing<BagToPack> {
  var found = List<BagToPack>()
  for child in all_children(staff, edit tx).filter(child => child.is_enrolled) {
    outlook = records.outlook(staff.user, edit tx, child)
    proposal = outlook.situation.proposal() else continue
    (new_units, resends) = (proposal.units.size, outlook.resends.size)
    if new_units + resends > 0 {
      found.push(BagToPack { child, run: proposal.run, new_units, resends })
    }
  }

  Listing { items: found.sorted_by(entry => entry.run.closes_on) }
}

data LateItem is Json { child: Child, item: ItemView }

// A child who has left is listed too, since they may still have equipment.
fn list_late_items(staff: Staff, edit tx: Tx) -> Listing<LateItem> {
  var found = List<LateItem>()
  for child in all_children(staff, edit tx) {
    timeline = records.timeline(staff.user, edit tx, child)
    for unsettled in records.unsettled_items(staff.user, edit tx, child) {
      item = items.view(unsettled, timeline)
      if item.mail?.progress is some(:overdue | :missing) { found.push(LateItem { child, item }) }
    }
  }

  Listing {
    items: found.sorted_by(entry => entry.item.mail?.due_back_on else panic("a late item was due")),
  }
}
