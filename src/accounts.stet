// A manager adds accounts and hands out their tokens, and foremen look up the pickers.
import error
import json { Json }
import sql { Row }
import server/auth
import server/db { Page, Tx }
import server/http { Created }
import server/owned
import server/row
import server/row_ids { Id }
import server/verbs { Verbs }
import ./access { Accounts, Caller, Foreman, Manager, Role }
import ./names { Name }
import ./waiting

pub fn add_routes(edit router: http.Router<Caller>) {
  router.read("GET /accounts", list_accounts)
  router.change("POST /accounts", add_account)

  // A token is never stored, so a retry can't be sent the same one. It gets a new one.
  router.change("POST /accounts/:id/token", replace_token, key: :ignored)
  router.change("DELETE /accounts/:id/token", revoke_token)
}

data NewAccount is Json { name: Name, role: Role }
data Account is Json, Row { id: Id<Accounts>, name: Text, role: Role }

// Whose a sheet or a slip is.
pub data Named is Row { id: Int, name: Text }

fn list_accounts(foreman: Foreman, paging: owned.Wanted<500>) -> Page<Account> {
  db.page<Account>(access.visible_accounts(foreman), "id", paging.page())
}

fn add_account(manager: Manager, edit tx: Tx, new: NewAccount) -> Created<Account> {
  accounts = access.editable_accounts(manager, waiting.for_closing(edit tx))
  Created(row.required(tx.execute_one<Account>("""
    insert into {accounts} (name, role) values ({new.name}, {new.role})
    returning id, name, role
    """)))
}

// No route can stop the admin's token from working, so none may say that it has.
fn check_token_is_stored(id: Int) {
  if id == access.admin_id {
    fail error.conflict("to change this account's token, change ADMIN_TOKEN", code: "admin_token")
  }
}

// The account's last token stops working.
fn replace_token(manager: Manager, edit tx: Tx, id: Int) -> http.Response {
  check_token_is_stored(id)
  token = auth.new_token()
  accounts = access.editable_accounts(manager, waiting.for_closing(edit tx))
  tx.must_change("update {accounts} set token_hash = {token.hash} where id = {id}")
  http.json_with_token(201, "token", token)
}

// The account stays, since it's on past pay sheets.
fn revoke_token(manager: Manager, edit tx: Tx, id: Int) {
  check_token_is_stored(id)
  accounts = access.editable_accounts(manager, waiting.for_closing(edit tx))
  tx.must_change("update {accounts} set token_hash = null where id = {id}")
}
