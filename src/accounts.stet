// Managers add accounts, and hand out their tokens.
import error
import json { Json }
import sql { Row }
import server/auth
import server/db { Page, Tx }
import server/http { Created }
import server/row
import server/verbs { Verbs }
import ./access { Manager, Role }
import ./fields { Name, Paging }

pub fn add_routes(edit router: access.Router) {
  router.change("POST /accounts", add_account)
  router.read("GET /accounts", list_accounts)

  // A token is never stored, so a retry can't be sent the same one. It gets a new one.
  router.change("POST /accounts/:id/token", replace_token, key: :ignored)
  router.change("DELETE /accounts/:id/token", revoke_token)
}

data NewAccount is Json { name: Name, role: Role }
data Added is Json, Row { id: Int }

fn add_account(manager: Manager, edit tx: Tx, new: NewAccount) -> Created<Added> {
  Created(row.required(tx.execute_one<Added>("""
    insert into {access.accounts(manager)} (name, role) values ({new.name}, {new.role})
    returning *
    """)))
}

data Account is Json, Row { id: Int, name: Text, role: Role }

fn list_accounts(manager: Manager, paging: Paging) -> Page<Account> {
  db.page<Account>(access.accounts(manager), "id", paging.page())
}

// The account's last token stops working.
fn replace_token(manager: Manager, edit tx: Tx, id: Int) -> http.Response {
  token = auth.new_token()
  set_token(manager, edit tx, id, token.hash)
  http.json_with_token(201, "token", token)
}

// The account stays, since its name is on the work that it recorded.
fn revoke_token(manager: Manager, edit tx: Tx, id: Int) { set_token(manager, edit tx, id, none) }

fn set_token(manager: Manager, edit tx: Tx, id: Int, hash: [u8; 32]?) {
  if id == access.admin_id {
    fail error.conflict("only ADMIN_TOKEN sets the admin's token", code: "admin_token")
  }

  access.lock_token(manager, edit tx, id)
  tx.must_change("update {access.accounts(manager)} set token_hash = {hash} where id = {id}")
}
