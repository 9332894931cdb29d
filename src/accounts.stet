// Dispatchers add agencies and accounts, and hand out their tokens.
import error
import json { Json }
import sql { Row }
import server/auth
import server/db { Page, Tx }
import server/http { Created, SignedIn }
import server/row
import server/row_ids { Id }
import server/verbs { Verbs }
import ./access { Accounts, Agencies, Dispatcher, Role }
import ./common { NoQuery, NoFields, Name, Paging }

pub fn add_routes(edit router: http.Router<Text>) {
  router.read("GET /me", show_own_account)
  router.read("GET /agencies", list_agencies)
  router.change("POST /agencies", create_agency)
  router.read("GET /accounts", list_accounts)
  router.change("POST /accounts", create_account)

  // A token is never stored, so a retry can't be sent the same one. It gets a new one.
  router.change("POST /accounts/:id/token", replace_token, key: :ignored)
  router.change("DELETE /accounts/:id/token", revoke_token)
}

data Agency is Json, Row { id: Id<Agencies>, name: Text }
data NewAgency is Json { name: Name }

fn list_agencies(dispatcher: Dispatcher, paging: Paging) -> Page<Agency> {
  db.page<Agency>(access.agencies(dispatcher), "id", paging.page())
}

fn create_agency(
  dispatcher: Dispatcher,
  edit tx: Tx,
  _: NoQuery,
  new: NewAgency,
) -> Created<Agency> {
  added = tx.execute_one<Agency>("""
    insert into {access.agencies(dispatcher)} (name) values ({new.name})
    on conflict (name) do nothing returning *
    """)
  Created(added else fail error.conflict("An agency already has that name.", code: "name_taken"))
}

data Account is Json, Row { id: Id<Accounts>, name: Text, role: Role, agency_id: Int? }
data NewAccount is Json { name: Name, role: Role, agency_id: Int? = none }

fn show_own_account(caller: SignedIn<Text>) -> Account {
  row.required(db.one<Account>("select * from {access.own_account(caller)}"))
}

fn list_accounts(dispatcher: Dispatcher, paging: Paging) -> Page<Account> {
  db.page<Account>(access.accounts(dispatcher), "id", paging.page())
}

fn create_account(
  dispatcher: Dispatcher,
  edit tx: Tx,
  _: NoQuery,
  new: NewAccount,
) -> Created<Account> {
  if (new.role == :agent) != (new.agency_id is not none) {
    fail error.bad_request("An agent needs an agency_id, and a dispatcher can't have one.")
  }

  if new.agency_id is some(id) and tx.find<Agency>(access.agencies(dispatcher), id) is none {
    fail error.not_found("There's no such agency.")
  }

  Created(row.required(tx.execute_one<Account>("""
    insert into {access.accounts(dispatcher)} (name, role, agency_id)
    values ({new.name}, {new.role}, {new.agency_id}) returning *
    """)))
}

// The account's last token stops working. `must_change` fails with 404 if no row matches.
fn set_token(dispatcher: Dispatcher, edit tx: Tx, id: Int, hash: [u8]?) {
  if id == access.admin_id {
    fail error.conflict("That token is the ADMIN_TOKEN setting, so change it there.", code: "admin")
  }

  tx.must_change("update {access.accounts(dispatcher)} set token_hash = {hash} where id = {id}")
}

fn replace_token(
  dispatcher: Dispatcher,
  edit tx: Tx,
  _: NoQuery,
  _: NoFields,
  id: Int,
) -> http.Response {
  token = auth.new_token()
  set_token(dispatcher, edit tx, id, token.hash)
  http.json_with_token(201, "token", token)
}

fn revoke_token(dispatcher: Dispatcher, edit tx: Tx, _: NoQuery, _: NoFields, id: Int) {
  set_token(dispatcher, edit tx, id, none)
}
