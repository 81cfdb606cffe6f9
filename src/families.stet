// The families on their stations, and their children.
import error
import json { Json }
import sql { Row }
import server/db { Page, Tx }
import server/http { Created }
import server/row
import server/row_ids { Id }
import server/verbs { Verbs }
import ./access { Children, Families, Office, User }
import ./fields { Name, Paging }

pub fn add_routes(edit router: http.Router<Text>) {
  router.query("GET /families", list_families)
  router.change("POST /families", add_family)
  router.change("POST /families/:id/children", add_child)
  router.query("GET /children", list_children)
  router.change("PUT /children/:id", change_child)
}

pub data Family is Json, Row { id: Id<Families>, name: Text, station: Text }

pub data Child is Json, Row {
  id: Id<Children>,
  family_id: Int,
  teacher_id: Int,
  name: Text,
  is_enrolled: Bool,
}

// A family or a child that the user may not see gets 404, as if it didn't exist.
pub fn find(user: User, edit tx: Tx, id: Int) -> Family {
  error.found(tx.find<Family>(access.families(user), id))
}

pub fn find_child(user: User, edit tx: Tx, id: Int) -> Child {
  error.found(tx.find<Child>(access.children(user), id))
}

fn list_families(user: User, edit tx: Tx, paging: Paging) -> Page<Family> {
  tx.page<Family>(access.families(user), "id", paging.page())
}

data NewFamily is Json { name: Name, station: Name }

fn add_family(office: Office, edit tx: Tx, new: NewFamily) -> Created<Family> {
  Created(row.required(tx.execute_one<Family>("""
    insert into {access.editable_families(office)} (name, station)
    values ({new.name}, {new.station}) returning *
    """)))
}

fn list_children(user: User, edit tx: Tx, paging: Paging) -> Page<Child> {
  tx.page<Child>(access.children(user), "id", paging.page())
}

data NewChild is Json { name: Name, teacher_id: Int }

fn add_child(office: Office, edit tx: Tx, id: Int, new: NewChild) -> Created<Child> {
  family = find(office.user, edit tx, id)
  check_teacher(office, edit tx, new.teacher_id)
  Created(row.required(tx.execute_one<Child>("""
    insert into {access.editable_children(office)} (family_id, teacher_id, name, is_enrolled)
    values ({family.id}, {new.teacher_id}, {new.name}, true) returning *
    """)))
}

data ChildDetails is Json { name: Name, teacher_id: Int, is_enrolled: Bool }

fn change_child(office: Office, edit tx: Tx, id: Int, details: ChildDetails) -> Child {
  check_teacher(office, edit tx, details.teacher_id)
  error.found(tx.execute_one<Child>("""
    update {access.editable_children(office)}
    set name = {details.name}, teacher_id = {details.teacher_id}, is_enrolled = {details.is_enrolled}
    where id = {id} returning *
    """))
}

fn check_teacher(office: Office, edit tx: Tx, id: Int) {
  found =
    tx.one<Int>("select id from {access.accounts(office)} where id = {id} and role = 'teacher'")
  _ = error.check_field("teacher_id", found, "isn't a teacher's id")
}
