// The office adds accounts, and hands out their tokens.
import error
import json { Json }
import sql { Row }
import server/auth
import server/db { Page, Tx }
import server/http { Created }
import server/row
import server/row_ids { Id }
import server/verbs { Verbs }
import ./access { Accounts, Office, Role }
import ./families
import ./fields { Name, Paging }

pub fn add_routes(edit router: http.Router<Text>) {
  router.query("GET /accounts", list_accounts)
  router.change("POST /accounts", add_account)

  // A token is never stored, so a retry can't be sent the same one. It gets a new one.
  router.change("POST /accounts/:id/token", replace_token, key: :ignored)
  router.change("DELETE /accounts/:id/token", revoke_token)
}

data Account is Json, Row { id: Id<Accounts>, name: Text, role: Role, family_id: Int? }

fn list_accounts(office: Office, edit tx: Tx, paging: Paging) -> Page<Account> {
  tx.page<Account>(access.accounts(office), "id", paging.page())
}

data NewAccount is Json { name: Name, role: Role, family_id: Int? = none }

fn add_account(office: Office, edit tx: Tx, new: NewAccount) -> Created<Account> {
  error.check(
    (new.role is :tutor) == (new.family_id is not none),
    "a tutor needs a family_id, and nobody else has one",
  )
  if new.family_id is some(id) { _ = families.find(office.user, edit tx, id) }

  Created(row.required(tx.execute_one<Account>("""
    insert into {access.accounts(office)} (name, role, family_id)
    values ({new.name}, {new.role}, {new.family_id}) returning *
    """)))
}

// The account's last token stops working.
fn replace_token(office: Office, edit tx: Tx, id: Int) -> http.Response {
  token = auth.new_token()
  set_token_hash(office, edit tx, id, token.hash)
  http.json_with_token(201, "token", token)
}

fn revoke_token(office: Office, edit tx: Tx, id: Int) { set_token_hash(office, edit tx, id, none) }

fn set_token_hash(office: Office, edit tx: Tx, id: Int, hash: [u8]?) {
  if id == access.admin_id {
    fail error.conflict("the admin's token is a setting", code: "admin_token")
  }

  tx.must_change("update {access.accounts(office)} set token_hash = {hash} where id = {id}")
}
