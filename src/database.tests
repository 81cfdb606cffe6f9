// No route should be able to break these rules, so the tests write to the database themselves.
import sql
import server/scenarios
import server/test_db
import ./school { add_home, send_pack, set_plan, set_unit, with_server }

with scenarios

fn is_refused(statement: Sql) -> Bool {
  with db.Pool = db.new_pool(), db.Db = test_db.of_scene() {
    db.transaction(tx => tx.execute(db.unchecked(statement))) catch _ { return true }
  }

  false
}

test "the database keeps the rules about what's sent" {
  with_server(() => {
    home = add_home("Kelly")
    set_plan(home, [set_unit(home.teacher, "SUMS", [3])])
    maps = set_unit(home.teacher, "MAPS", [3])
    _ = set_unit(home.teacher, "BUGS", [3], needs: [maps])
    expect send_pack(home).status() == 201

    expect is_refused("delete from item")
    expect is_refused("delete from sent_unit")
    expect is_refused("update item set returned_on = '2027-03-01'")
    expect is_refused("insert into sent_unit values (1, 1)")
    expect is_refused("insert into sent_unit values (1, 3)")
    expect not is_refused("insert into sent_unit values (1, 3), (1, 2)")

    expect is_refused("insert into item (child_id, pack_id, piece_id) values (1, 1, 1)")
    resend: Sql = "insert into item (child_id, pack_id, piece_id, replaces_id) values (1, 1, 1, 1)"
    expect not is_refused(resend)
    expect is_refused(resend)
  })
}
