// Who is calling, and which rows they may reach. A statement takes each table from one of these
// functions, so a handler can't forget to narrow it.

import error
import json { Json }
import keys
import sql { Everyone, Row, Rows, Writable }
import server/auth
import server/db { Tx }
import server/http { SignedIn }
import server/row
import server/row_ids { Id }
import server/tables
import server/verbs

// ## Callers

pub type Role = tutor | teacher | office
pub Role is Json
pub Role is Row

// The first migration adds this account, which belongs to the office.
pub const admin_id = 1

data Account is Row { id: Int, role: Role, family_id: Int? }

// The admin's token is a setting. Every other is stored, as its hash.
pub fn sign_in(request: http.SignInRequest, admin_token: keys.Key) -> auth.SignIn<Text> {
  proof = auth.verify_key("ADMIN_TOKEN", request.bearer(), admin_token) catch e {
    return auth.key_unavailable(e)
  }

  if proof is not none {
    return auth.by_proof_lookup(proof, _ => :found("{admin_id}", Int(Role.office)))
  }

  auth.by_hash(request.bearer(), hash => {
    owner = Accounts.whole().find_by_token<Account>("token_hash", hash) else return :unknown
    :found("{owner.id}", Int(owner.role))
  })
}

// Anyone who is signed in.
pub check User { pub readonly id: Int, role: Role, family_id: Int? }

fn admit_user(edit tx: Tx, by: SignedIn<Text>, allowed: [Role]) -> User {
  id = by.id.to_int() else panic("sign_in returns an account's id")
  account = row.required(tx.find<Account>(Accounts.rows(), id))
  if not allowed.has(account.role) { fail error.forbidden() }
  User { id, role: account.role, family_id: account.family_id }
}

pub User is verbs.Caller<Text> {
  checks = []
  fn admit(take by: SignedIn<Text>, _given: (), edit tx: Tx) -> User {
    admit_user(edit tx, by, Role.all)
  }
}

pub check Teacher { pub user: User }

pub Teacher is verbs.Caller<Text> {
  checks = ["not a tutor", "not the office"]
  fn admit(take by: SignedIn<Text>, _given: (), edit tx: Tx) -> Teacher {
    Teacher { user: admit_user(edit tx, by, [:teacher]) }
  }
}

// A teacher or the office.
pub check Staff { pub user: User }

pub Staff is verbs.Caller<Text> {
  checks = ["not a tutor"]
  fn admit(take by: SignedIn<Text>, _given: (), edit tx: Tx) -> Staff {
    Staff { user: admit_user(edit tx, by, [:teacher, :office]) }
  }
}

pub check Office { pub user: User }

pub Office is verbs.Caller<Text> {
  checks = ["not a tutor", "not a teacher"]
  fn admit(take by: SignedIn<Text>, _given: (), edit tx: Tx) -> Office {
    Office { user: admit_user(edit tx, by, [:office]) }
  }
}

// ## Tables

pub type Accounts {}

Accounts is tables.Shared {
  name = "account"
  fixed = ["role", "family_id"]
}

pub Accounts is row_ids.Table {
  Key = Int
  fn column() -> row_ids.Column { Accounts.whole().ids_in("id") }
}

pub fn accounts(_: Office) -> Writable<Accounts, Everyone> { Accounts.rows() }

pub type Families {}
Families is tables.Shared { name = "family" }

pub Families is row_ids.Table {
  Key = Int
  fn column() -> row_ids.Column { Families.whole().ids_in("id") }
}

// A tutor sees their own family, a teacher their pupils' families, and the office all of them.
pub fn families(user: User) -> Rows<Families> {
  Families.rows()
    .where(match user.role {
      :tutor => "id = {user.family_id}"
      :teacher => "id in (select child.family_id from {children(user)})"
      :office => "true"
    })
    .read_only()
}

pub fn editable_families(_: Office) -> Writable<Families, Everyone> { Families.rows() }

pub type Children {}

Children is tables.Shared {
  name = "child"
  fixed = ["family_id"]
}

pub Children is row_ids.Table {
  Key = Int
  fn column() -> row_ids.Column { Children.whole().ids_in("id") }
}

// A tutor sees their family's children, a teacher their own pupils, and the office all of them.
pub fn children(user: User) -> Rows<Children> {
  Children.rows()
    .where(match user.role {
      :tutor => "family_id = {user.family_id}"
      :teacher => "teacher_id = {user.id}"
      :office => "true"
    })
    .read_only()
}

pub fn editable_children(_: Office) -> Writable<Children, Everyone> { Children.rows() }

pub type MailRuns {}

MailRuns is tables.Shared {
  name = "mail_run"
  fixed = ["family_id"]
}

pub fn mail_runs(user: User) -> Rows<MailRuns> {
  MailRuns.rows().where("family_id in (select family.id from {families(user)})").read_only()
}

pub fn editable_mail_runs(_: Office) -> Writable<MailRuns, Everyone> { MailRuns.rows() }

pub type Breaks {}

Breaks is tables.Shared {
  name = "study_break"
  fixed = ["family_id", "child_id"]
}

pub Breaks is row_ids.Table {
  Key = Int
  fn column() -> row_ids.Column { Breaks.whole().ids_in("id") }
}

// Everyone sees the school's breaks. Any other goes with its family or its child.
pub fn breaks(user: User) -> Rows<Breaks> {
  Breaks.rows()
    .where("""
      (family_id is null and child_id is null)
        or family_id in (select family.id from {families(user)})
        or child_id in (select child.id from {children(user)})
      """)
    .read_only()
}

// The office changes any break, and a teacher only those that are for one of their own pupils.
pub fn editable_breaks(staff: Staff) -> Writable<Breaks, Everyone> {
  Breaks.rows().restrict_to(match staff.user.role {
    :tutor => "false"
    :teacher => "child_id is not null and child_id in (select child.id from {children(staff.user)})"
    :office => "true"
  })
}

// The whole school shares its units, and any teacher may add one.
pub type Units {}
Units is tables.Shared { name = "unit" }

pub Units is row_ids.Table {
  Key = Int
  fn column() -> row_ids.Column { Units.whole().ids_in("id") }
}

pub type Prerequisites {}
Prerequisites is tables.Shared { name = "prerequisite" }

pub type Pieces {}
Pieces is tables.Shared { name = "piece" }

pub Pieces is row_ids.Table {
  Key = Int
  fn column() -> row_ids.Column { Pieces.whole().ids_in("id") }
}

pub fn units() -> Rows<Units> { Units.rows().read_only() }
pub fn prerequisites() -> Rows<Prerequisites> { Prerequisites.rows().read_only() }
pub fn pieces() -> Rows<Pieces> { Pieces.rows().read_only() }
pub fn editable_units(_: Teacher) -> Writable<Units, Everyone> { Units.rows() }

pub fn editable_prerequisites(_: Teacher) -> Writable<Prerequisites, Everyone> {
  Prerequisites.rows()
}

pub fn editable_pieces(_: Teacher) -> Writable<Pieces, Everyone> { Pieces.rows() }

// Each of the tables below goes with its child. Whoever sees the child can read them.

pub type Plans {}

Plans is tables.Shared {
  name = "plan"
  fixed = ["child_id"]
}

fn plans_of(user: User) -> Writable<Plans, Everyone> {
  Plans.rows().restrict_to("child_id in (select child.id from {children(user)})")
}

pub fn plans(user: User) -> Rows<Plans> { plans_of(user).read_only() }
pub fn editable_plans(teacher: Teacher) -> Writable<Plans, Everyone> { plans_of(teacher.user) }

pub type Excusals {}

Excusals is tables.Shared {
  name = "excusal"
  fixed = ["child_id"]
}

fn excusals_of(user: User) -> Writable<Excusals, Everyone> {
  Excusals.rows().restrict_to("child_id in (select child.id from {children(user)})")
}

pub fn excusals(user: User) -> Rows<Excusals> { excusals_of(user).read_only() }

pub fn editable_excusals(teacher: Teacher) -> Writable<Excusals, Everyone> {
  excusals_of(teacher.user)
}

pub type Packs {}

Packs is tables.Shared {
  name = "pack"
  fixed = ["child_id"]
}

pub Packs is row_ids.Table {
  Key = Int
  fn column() -> row_ids.Column { Packs.whole().ids_in("id") }
}

fn packs_of(user: User) -> Writable<Packs, Everyone> {
  Packs.rows().restrict_to("child_id in (select child.id from {children(user)})")
}

pub fn packs(user: User) -> Rows<Packs> { packs_of(user).read_only() }
pub fn editable_packs(staff: Staff) -> Writable<Packs, Everyone> { packs_of(staff.user) }

pub type SentUnits {}

SentUnits is tables.Shared {
  name = "sent_unit"
  fixed = ["child_id"]
}

fn sent_units_of(user: User) -> Writable<SentUnits, Everyone> {
  SentUnits.rows().restrict_to("child_id in (select child.id from {children(user)})")
}

pub fn sent_units(user: User) -> Rows<SentUnits> { sent_units_of(user).read_only() }

pub fn editable_sent_units(staff: Staff) -> Writable<SentUnits, Everyone> {
  sent_units_of(staff.user)
}

pub type Items {}

Items is tables.Shared {
  name = "item"
  fixed = ["child_id", "pack_id", "piece_id", "replaces_id"]
}

pub Items is row_ids.Table {
  Key = Int
  fn column() -> row_ids.Column { Items.whole().ids_in("id") }
}

// Every role reports something of an item, so each route's caller decides what.
pub fn items(user: User) -> Writable<Items, Everyone> {
  Items.rows().restrict_to("child_id in (select child.id from {children(user)})")
}

// Only the office sees its log of arrivals.
pub type Arrivals {}

Arrivals is tables.Shared {
  name = "arrival"
  fixed = ["family_id"]
}

pub Arrivals is row_ids.Table {
  Key = Int
  fn column() -> row_ids.Column { Arrivals.whole().ids_in("id") }
}

pub fn arrivals(_: Office) -> Writable<Arrivals, Everyone> { Arrivals.rows() }
