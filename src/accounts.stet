// The office adds accounts, and hands out their tokens.
import error
import json { Json }
import sql { Row }
import server/auth
import server/db { Page, Tx }
import server/http { Created }
import server/row
import server/row_ids { Id }
import server/verbs { Verbs }
import ./access { Accounts, Office, Role }
import ./fields { Name, Paging }

pub fn add_routes(edit router: http.Router<Text>) {
  router.query("GET /accounts", list_accounts)
  router.change("POST /accounts", add_account)

  // A token is never stored, so a retry can't be sent the same one. It gets a new one.
  router.change("POST /accounts/:id/token", replace_token, key: :ignored)
  router.change("DELETE /accounts/:id/token", revoke_token)
}

data Account is Json, Row { id: Id<Accounts>, name: Text, role: Role }

fn list_accounts(office: Office, edit tx: Tx, paging: Paging) -> Page<Account> {
  tx.page<Account>(access.accounts(office), "id", paging.page())
}

data NewAccount is Json { name: Name, role: Role }

fn add_account(office: Office, edit tx: Tx, new: NewAccount) -> Created<Account> {
  Created(row.required(tx.execute_one<Account>("""
    insert into {access.accounts(office)} (name, role) values ({new.name}, {new.role})
    returning *
    """)))
}

// The account's last token stops working.
fn replace_token(office: Office, edit tx: Tx, id: Int) -> http.Response {
  token = auth.new_token()
  set_token_hash(office, edit tx, id, token.hash)
  http.json_with_token(201, "token", token)
}

fn revoke_token(office: Office, edit tx: Tx, id: Int) { set_token_hash(office, edit tx, id, none) }

fn set_token_hash(office: Office, edit tx: Tx, id: Int, hash: [u8]?) {
  if id == access.admin_id {
    fail error.conflict("the admin's token is a setting", code: "admin_token")
  }

  tx.must_change("update {access.accounts(office)} set token_hash = {hash} where id = {id}")
}
