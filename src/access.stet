// Who is calling, and which rows they may reach. A statement takes each table from one of these
// functions, so a handler can't forget whose rows they are.

import json { Json }
import keys
import sql { Row }
import server/auth
import server/http { SignedIn, Staff }
import server/row_ids
import server/tables

// ## Callers

// In order of rank, since the library knows a role by its number.
pub type Role = agent | dispatcher
pub Role is Json
pub Role is Row

pub type Dispatcher = Staff<Text>

// The first migration adds this account, which is a dispatcher's.
const admin_id: Str = "1"

data TokenOwner is Row { id: Int, role: Role }

// The admin's token is a setting. Every other is stored, as its hash.
pub fn sign_in(request: http.SignInRequest, admin_token: keys.Key) -> auth.SignIn<Text> {
  proof = auth.verify_key("ADMIN_TOKEN", request.bearer(), admin_token) catch e {
    return auth.key_unavailable(e)
  }

  if proof is not none {
    return auth.by_proof_lookup(proof, _ => :found(copy admin_id, Int(Role.dispatcher)))
  }

  auth.by_hash(request.bearer(), hash => {
    owner = Accounts.whole().find_by_token<TokenOwner>("token_hash", hash) else return :unknown
    :found("{owner.id}", Int(owner.role))
  })
}

// ## Agencies and accounts

pub type Agencies {}
Agencies is tables.Unowned { name = "agency" }

// This allows an `Id<Agencies>`, which a change's reply needs if it has the row's text.
pub Agencies is row_ids.Table {
  Key = Int
  fn column() -> row_ids.Column { Agencies.whole().ids_in("id") }
}

pub fn agencies(dispatcher: Dispatcher) -> sql.Writable<Agencies, sql.Everyone> {
  Agencies.whole().for_staff(dispatcher)
}

pub type Accounts {}

Accounts is tables.OfMember {
  name = "account"
  member_column = "id"
}

pub Accounts is row_ids.Table {
  Key = Int
  fn column() -> row_ids.Column { Accounts.whole().ids_in("id") }
}

pub fn accounts(dispatcher: Dispatcher) -> sql.Writable<Accounts, sql.Everyone> {
  Accounts.whole().for_staff(dispatcher)
}

pub fn own_account(caller: SignedIn<Text>) -> sql.Rows<Accounts> {
  Accounts.readable(caller.owner())
}

// ## Vessels
// Whoever is signed in may read these, and only dispatchers add them.

pub type Vessels {}
Vessels is tables.Shared { name = "vessel" }

pub Vessels is row_ids.Table {
  Key = Int
  fn column() -> row_ids.Column { Vessels.whole().ids_in("id") }
}

pub fn vessels() -> sql.Rows<Vessels> { Vessels.rows().read_only() }
pub fn vessels_to_change(_: Dispatcher) -> sql.Writable<Vessels, sql.Everyone> { Vessels.rows() }

pub type Decks {}
Decks is tables.Shared { name = "deck" }

pub Decks is row_ids.Table {
  Key = Int
  fn column() -> row_ids.Column { Decks.whole().ids_in("id") }
}

pub fn decks() -> sql.Rows<Decks> { Decks.rows().read_only() }
pub fn decks_to_change(_: Dispatcher) -> sql.Writable<Decks, sql.Everyone> { Decks.rows() }

// ## Sailings
// Whoever is signed in may read these, and only dispatchers change them.

pub type Sailings {}

Sailings is tables.Shared {
  name = "sailing"
  fixed = ["vessel_id", "origin", "destination", "departs_at"]
}

pub Sailings is row_ids.Table {
  Key = Int
  fn column() -> row_ids.Column { Sailings.whole().ids_in("id") }
}

pub fn sailings() -> sql.Rows<Sailings> { Sailings.rows().read_only() }
pub fn sailings_to_change(_: Dispatcher) -> sql.Writable<Sailings, sql.Everyone> { Sailings.rows() }
