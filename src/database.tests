// No route should be able to break these rules, so the tests write to the database themselves.
import sql
import server/scenarios
import server/test_db
import ./days { march }
import ./school { add_busy_home, add_home, send_pack, set_plan, set_unit, with_server }

with scenarios

// Sends the statements in one transaction. Returns the database's refusal, if there is one.
fn refusal(statements: [Sql]) -> Text? {
  with db.Pool = db.new_pool(), db.Db = test_db.of_scene() {
    db.transaction(tx => {
      for statement in statements { tx.execute(db.unchecked(statement)) }
    }) catch e {
      return "{e}"
    }
  }

  none
}

// Naming the rule keeps one rule from hiding the loss of another.
fn expect_broken(rule: Str, statements: [Sql]) {
  reason = refusal(statements) else "it was accepted"
  expect reason.contains(rule)
}

// A unique index's refusal doesn't have its name.
fn expect_duplicate(statements: [Sql]) { expect refusal(statements) == "it already exists" }

// In these tests, unit N has only piece N.
fn mark_sent(unit: Int) -> Sql { "insert into sent_unit values (1, {unit})" }

fn add_item(piece: Int, replaces: Int? = none) -> Sql {
  "insert into item (child_id, pack_id, piece_id, replaces_id) values (1, 1, {piece}, {replaces})"
}

// Unit 1 has been sent as item 1, and unit 3 needs unit 2.
fn send_first_unit() {
  home = add_home("Kelly")
  set_plan(home, [set_unit(home.teacher, "SUMS", [3])])
  maps = set_unit(home.teacher, "MAPS", [3])
  _ = set_unit(home.teacher, "BUGS", [3], needs: [maps])
  expect send_pack(home).status() == 201
}

test "a unit goes once, whole, and after its prerequisites" {
  with_server(() => {
    send_first_unit()
    expect_broken("sent_units_stay_on_record", ["delete from sent_unit"])
    expect_duplicate([mark_sent(1)])
    expect_broken("prerequisites_go_first", [mark_sent(3), add_item(3)])
    expect_broken("items_are_of_sent_units", [add_item(3)])
    expect_broken("units_go_whole", [mark_sent(2)])
    expect refusal([mark_sent(3), add_item(3), mark_sent(2), add_item(2)]) is none
  })
}

test "an item stays on record, and goes again once if it's lost or asked for" {
  with_server(() => {
    send_first_unit()
    expect_broken("items_stay_on_record", ["delete from item"])
    expect_duplicate([add_item(1)])

    (lose, resend): (Sql, Sql) =
      ("update item set lost_on = '2027-03-01'", add_item(1, replaces: 1))
    expect_broken("copies_are_lost_or_asked_for", [resend])
    expect_broken("copies_are_lost_or_asked_for", [
      lose,
      "update item set excused_on = '2027-03-01'",
      resend,
    ])
    expect refusal([lose, resend]) is none
    expect_duplicate([resend])
  })
}

fn add_arrival(family: Int, item: Int) -> Sql {
  """
    insert into arrival (family_id, arrived_on, item_id, outcome)
    values ({family}, '2027-03-01', {item}, 'matched')
    """
}

test "a returned item has one arrival, which was in its own family's bag" {
  with_server(() => {
    ((kelly, items), tran) = (add_busy_home("Kelly"), add_home("Tran"))
    credit: Sql = "update item set returned_on = '2027-03-01' where id = {items[0]}"
    (own, others) = (add_arrival(kelly.family, items[0]), add_arrival(tran.family, items[0]))
    expect_broken("returned_items_arrived", [credit])
    expect_broken("returned_items_arrived", [own])
    expect_duplicate([credit, own, own])
    expect_broken("arrivals_stay_in_their_family", [credit, others])
    expect refusal([credit, own]) is none

    expect_broken("arrivals_stay_in_their_family", ["update arrival set family_id = {tran.family}"])
    expect_broken("arrivals_stay_in_their_family", ["update child set family_id = {tran.family}"])
  })
}

// The statements that take back pack 1, whose bag closes on the 2nd.
fn taking_back(day: Int) -> List<Sql> {
  [
    "update pack set taken_back_on = {march(day)} where id = 1",
    "delete from item where pack_id = 1",
    "delete from sent_unit where unit_id = 1",
  ]
}

test "a pack is taken back whole, for good, and before its bag closes" {
  with_server(() => {
    send_first_unit()
    steps = taking_back(2)
    expect_broken("packs_are_taken_back_whole", steps[..1])
    expect_broken("units_are_unsent_with_their_items", steps[..2])
    expect_broken("sent_items_stay_on_record", steps[1..])
    expect_broken("closed_bags_keep_their_packs", taking_back(3))
    expect refusal(steps) is none
    expect_broken("packs_are_taken_back_whole", ["update pack set taken_back_on = null"])
  })
}

test "a unit stays sent while one that needs it is" {
  with_server(() => {
    (home, _) = school.add_home_with_unit("Kelly", [3])
    set_plan(home, [set_unit(home.teacher, "BUGS", [3], needs: [1])])
    expect send_pack(home).status() == 201
    expect_broken("needed_units_stay_sent", taking_back(1))
  })
}
