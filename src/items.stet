// The record of every item that a child has been sent.
import json { Json }
import time { Date }
import server/db { Tx }
import server/http
import server/verbs { Verbs }
import ./access { User }
import ./families
import ./lateness { Standing }
import ./records { Item }
import ./tracking { State, Tally }
import ./units { Kind }

pub fn add_routes(edit router: http.Router<Text>) {
  router.query("GET /children/:id/items", list_items)
}

// `mail` is there while the item is open.
pub data ItemView {
  id: Int,
  pack_id: Int,
  code: Text,
  title: Text,
  kind: Kind,
  state: State,
  mail: Standing?,
  mailed_on: Date?,
  returned_on: Date?,
  excused_on: Date?,
  lost_on: Date?,
  needs_resending: Bool,
  replaces_id: Int?,
  note: Text?,
}

pub ItemView is Json

pub fn view(item: Item, standings: Map<Int, Standing>) -> ItemView {
  ItemView {
    id: item.id.value,
    pack_id: item.pack_id,
    code: item.code,
    title: item.title,
    kind: item.history.kind,
    state: item.history.state(),
    mail: standings.get(item.id.value),
    mailed_on: item.history.mailed_on,
    returned_on: item.history.returned_on,
    excused_on: item.history.excused_on,
    lost_on: item.history.lost_on,
    needs_resending: item.history.needs_resending(),
    replaces_id: item.replaces_id,
    note: item.latest_note(),
  }
}

data Filter is http.Query { state: State? = none }

// The tally counts every item, whatever the filter is.
data Ledger is Json { tally: Tally, items: List<ItemView> }

fn list_items(user: User, edit tx: Tx, id: Int, filter: Filter) -> Ledger {
  child = families.find_child(user, edit tx, id)
  standings = records.timelines(user, edit tx, [child])[0].standings()
  sent = tx.all<Item>("select * from {records.items(user)} where child_id = {child.id} order by id")
  Ledger {
    tally: tracking.tally(sent.map(item => item.history.state())),
    items: sent
      .filter(item => filter.state is none or filter.state == item.history.state())
      .map(item => view(item, standings)),
  }
}
