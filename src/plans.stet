// A teacher sets a child's packs by listing the units to send, in order, and may excuse the child
// from any unit.
import error
import json { Json }
import sql { Row }
import server/db { Tx }
import server/http
import server/verbs { Verbs }
import ./access { Teacher, User }
import ./families { Child }
import ./fields { Days, Note }
import ./units

pub fn add_routes(edit router: http.Router<Text>) {
  router.query("GET /children/:id/plan", show_plan)
  router.change("PUT /children/:id/plan", set_plan)
  router.change("PUT /children/:id/excused-units/:unit_id", excuse_unit)
  router.change("DELETE /children/:id/excused-units/:unit_id", withdraw_excusal)
}

type PlannedUnits = List<Int> where it.size <= 1000

// `spare_days` is the work to have in hand when a plane is due, in case it doesn't come.
pub data Plan is Json, Row { units: PlannedUnits, spare_days: Days = 7 }

data Excusal is Json, Row { unit_id: Int, reason: Text }
data PlanView is Json { units: List<Int>, spare_days: Int, sent: List<Int>, excused: List<Excusal> }

fn show_plan(user: User, edit tx: Tx, id: Int) -> PlanView {
  child = families.find_child(user, edit tx, id)
  plan = tx.one<Plan>("select * from {access.plans(user)} where child_id = {id}")
    else Plan { units: [] }
  excused =
    tx.all<Excusal>("select * from {access.excusals(user)} where child_id = {id} order by unit_id")
  PlanView {
    units: plan.units,
    spare_days: plan.spare_days,
    sent: sent_units_of(user, edit tx, child),
    excused,
  }
}

fn sent_units_of(user: User, edit tx: Tx, child: Child) -> List<Int> {
  tx.all<Int>(
    "select unit_id from {access.sent_units(user)} where child_id = {child.id} order by 1"
  )
}

fn set_plan(teacher: Teacher, edit tx: Tx, id: Int, plan: Plan) {
  child = families.find_child(teacher.user, edit tx, id)
  error.check(units.load(edit tx, plan.units).size == plan.units.size, "a unit is listed twice")

  plans = access.editable_plans(teacher)
  tx.execute("delete from {plans} where child_id = {child.id}")
  tx.execute("""
    insert into {plans} (child_id, units, spare_days)
    values ({child.id}, {plan.units}::bigint[], {plan.spare_days})
    """)
}

data Excuse is Json { reason: Note }

// An excused unit isn't packed, and the units that need it can go without it.
fn excuse_unit(teacher: Teacher, edit tx: Tx, id: Int, unit_id: Int, excuse: Excuse) {
  child = families.find_child(teacher.user, edit tx, id)
  _ = error.found(tx.one<Int>("select id from {access.units()} where id = {unit_id}"))
  if sent_units_of(teacher.user, edit tx, child).has(unit_id) {
    fail error.conflict("that unit has been sent, so excuse its items", code: "already_sent")
  }

  excusals = access.editable_excusals(teacher)
  tx.execute("delete from {excusals} where child_id = {child.id} and unit_id = {unit_id}")
  tx.execute("""
    insert into {excusals} (child_id, unit_id, reason) values ({child.id}, {unit_id}, {excuse.reason})
    """)
}

// The database refuses this if a unit has been sent on the strength of the excusal.
fn withdraw_excusal(teacher: Teacher, edit tx: Tx, id: Int, unit_id: Int) {
  tx.must_change(
    "delete from {access.editable_excusals(teacher)} where child_id = {id} and unit_id = {unit_id}"
  )
}
