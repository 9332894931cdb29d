// Who is calling, and which rows they may reach. A statement takes each table from one of these
// functions, so a handler can't forget whose rows they are.

import error
import json { Json }
import keys
import sql { Row }
import server/auth
import server/db { Tx }
import server/http { SignedIn, Staff }
import server/row
import server/row_ids
import server/tables
import server/verbs

// ## Callers

// In order of rank, since the library knows a role by its number.
pub type Role = agent | dispatcher
pub Role is Json
pub Role is Row

pub type Dispatcher = Staff<Text>

pub check Agent { pub readonly agency_id: Int }

pub Agent is verbs.Caller<Text> {
  checks = ["agent"]

  fn admit(take by: SignedIn<Text>, _given: (), edit tx: Tx) -> Agent {
    claim if succeeds {
      any standing_of(_, caller) returned :agent(own) {
        caller.id == by.id and own == result.agency_id
      }
    }

    :agent(agency_id) = standing_of(edit tx, by) else fail error.forbidden("Only agents do that.")
    Agent { agency_id }
  }
}

// An agent or a dispatcher.
pub check User { standing: Standing }

pub User is verbs.Caller<Text> {
  checks = ["account"]

  fn admit(take by: SignedIn<Text>, _given: (), edit tx: Tx) -> User {
    claim if succeeds {
      any standing_of(_, caller) returned found { caller.id == by.id and found == result.standing }
    }

    User { standing: standing_of(edit tx, by) }
  }
}

type Standing = agent(agency_id: Int) | dispatcher
data RoleAndAgency is Row { role: Role, agency_id: Int? }

fn standing_of(edit tx: Tx, caller: SignedIn<Text>) -> Standing {
  claim before own_account(asked) { asked.id == caller.id }
  claim if succeeds {
    any Tx.one<RoleAndAgency>(_, _) returned some(account) {
      if result is :agent(own) { account.agency_id == own } else { account.role == :dispatcher }
    }
  }

  account = row.required(tx.one<RoleAndAgency>("select * from {own_account(caller)}"))
  match account.role {
    :agent => :agent(account.agency_id else panic("a constraint gives every agent an agency"))
    :dispatcher => :dispatcher
  }
}

// The first migration adds this account, which is a dispatcher's.
pub const admin_id = 1

data TokenOwner is Row { id: Int, role: Role }

// The admin's token is a setting. Every other is stored, as its hash.
pub fn sign_in(request: http.SignInRequest, admin_token: keys.Key) -> auth.SignIn<Text> {
  proof = auth.verify_key("ADMIN_TOKEN", request.bearer(), admin_token) catch e {
    return auth.key_unavailable(e)
  }

  if proof is not none {
    return auth.by_proof_lookup(proof, _ => :found("{admin_id}", Int(Role.dispatcher)))
  }

  auth.by_hash(request.bearer(), hash => {
    owner = Accounts.whole().find_by_token<TokenOwner>("token_hash", hash) else return :unknown
    :found("{owner.id}", Int(owner.role))
  })
}

// ## Agencies and accounts

pub type Agencies {}
Agencies is tables.Unowned { name = "agency" }

// This allows an `Id<Agencies>`, which a change's reply needs if it has the row's text.
pub Agencies is row_ids.Table {
  Key = Int
  fn column() -> row_ids.Column { Agencies.whole().ids_in("id") }
}

pub fn agencies(dispatcher: Dispatcher) -> sql.Writable<Agencies, sql.Everyone> {
  Agencies.whole().for_staff(dispatcher)
}

pub type Accounts {}

Accounts is tables.OfMember {
  name = "account"
  member_column = "id"
}

pub Accounts is row_ids.Table {
  Key = Int
  fn column() -> row_ids.Column { Accounts.whole().ids_in("id") }
}

pub fn accounts(dispatcher: Dispatcher) -> sql.Writable<Accounts, sql.Everyone> {
  Accounts.whole().for_staff(dispatcher)
}

pub fn own_account(caller: SignedIn<Text>) -> sql.Rows<Accounts> {
  Accounts.readable(caller.owner())
}

// ## Vessels
// Whoever is signed in may read these, and only dispatchers add them.

pub type Vessels {}
Vessels is tables.Shared { name = "vessel" }

pub Vessels is row_ids.Table {
  Key = Int
  fn column() -> row_ids.Column { Vessels.whole().ids_in("id") }
}

pub fn vessels() -> sql.Rows<Vessels> { Vessels.rows().read_only() }
pub fn vessels_to_change(_: Dispatcher) -> sql.Writable<Vessels, sql.Everyone> { Vessels.rows() }

pub type Decks {}
Decks is tables.Shared { name = "deck" }

pub Decks is row_ids.Table {
  Key = Int
  fn column() -> row_ids.Column { Decks.whole().ids_in("id") }
}

pub fn decks() -> sql.Rows<Decks> { Decks.rows().read_only() }
pub fn decks_to_change(_: Dispatcher) -> sql.Writable<Decks, sql.Everyone> { Decks.rows() }

// ## Sailings
// Whoever is signed in may read these, and only dispatchers change them.

pub type Sailings {}

Sailings is tables.Shared {
  name = "sailing"
  fixed = ["vessel_id", "origin", "destination"]
}

pub Sailings is row_ids.Table {
  Key = Int
  fn column() -> row_ids.Column { Sailings.whole().ids_in("id") }
}

pub fn sailings() -> sql.Rows<Sailings> { Sailings.rows().read_only() }

pub fn sailings_to_change(_: Dispatcher, _: PortsLock) -> sql.Writable<Sailings, sql.Everyone> {
  Sailings.rows()
}

// ## Locks
// A party never leaves its two ports, so changes between other ports can't affect it.

// Until this transaction ends, no other changes the sailings between these ports, or their
// bookings. Anything that was read before the lock was taken may be out of date.
pub check PortsLock { pub origin: Text, pub destination: Text }

pub fn PortsLock.covers(self, origin: Str, destination: Str) -> Bool {
  @origin == origin and @destination == destination
}

pub fn lock_ports(edit tx: Tx, origin: Str, destination: Str) -> PortsLock {
  wait_for_lock(edit tx, "{origin} to {destination}")
  PortsLock { origin, destination }
}

data Ports is Row { origin: Text, destination: Text }

pub fn lock_ports_of(edit tx: Tx, sailing_id: Int) -> PortsLock {
  ports = tx.one<Ports>("select * from {sailings()} where id = {sailing_id}")
    else fail error.not_found("There's no such sailing.")
  lock_ports(edit tx, ports.origin, ports.destination)
}

// A change has to call this before it locks a second pair of ports, or two could wait for each
// other. It also keeps disruptions that only share a vessel from overlapping.
pub fn lock_disruptions(edit tx: Tx) { wait_for_lock(edit tx, "disruptions") }

fn wait_for_lock(edit tx: Tx, name: Str) {
  _ = tx.execute_one<Int>(
    "select 1 from pg_advisory_xact_lock(hashtextextended(current_schema() || ' ' || {name}, 0))"
  )
}

// ## Bookings
// An agent reaches their agency's, and a dispatcher everyone's.

pub type Bookings {}

Bookings is tables.Shared {
  name = "booking"
  fixed = ["agency_id", "first_sailing_id"]
}

pub Bookings is row_ids.Table {
  Key = Int
  fn column() -> row_ids.Column { Bookings.whole().ids_in("id") }
}

pub type Vehicles {}

Vehicles is tables.OfParent {
  Parent = Bookings
  name = "vehicle"
  parent_column = "booking_id"
}

pub Vehicles is row_ids.Table {
  Key = Int
  fn column() -> row_ids.Column { Vehicles.whole(Bookings.whole()).ids_in("id") }
}

pub type Holds {}

Holds is tables.OfParent {
  Parent = Bookings
  name = "hold"
  parent_column = "booking_id"
}

pub type BookingRows = sql.Writable<Bookings, sql.Everyone>

fn bookings_of(agency_id: Int) -> BookingRows {
  Bookings.rows().restrict_to("agency_id = {agency_id}")
}

// A caller's bookings and what goes with them.
pub type View { standing: Standing }

pub fn Agent.view(self) -> View {
  claim result.standing == :agent(@agency_id)

  View { standing: :agent(@agency_id) }
}

pub fn User.view(self) -> View {
  claim result.standing == @standing

  View { standing: @standing }
}

pub fn full_view(_: Dispatcher) -> View { View { standing: :dispatcher } }

fn View.rows(self) -> BookingRows {
  claim if @standing is :agent(own) {
    any bookings_of(agency_id) returned rows { agency_id == own and identical(result, rows) }
  }

  match @standing {
    :agent(agency_id) => bookings_of(agency_id)
    :dispatcher => Bookings.rows()
  }
}

pub fn View.bookings(self) -> sql.Rows<Bookings> { @rows().read_only() }
pub fn View.vehicles(self) -> sql.Rows<Vehicles> { vehicles_in(@rows()).read_only() }
pub fn View.holds(self) -> sql.Rows<Holds> { holds_of(@rows()).read_only() }

// Routes change a booking through `changes.change_booking`, since they may not call this.
pub fn View.bookings_to_change(self, _: PortsLock) -> BookingRows { @rows() }

pub fn Agent.bookings_to_add(self, _: PortsLock) -> BookingRows { @view().rows() }

// With no caller, for work that crosses agencies. package.stet says which modules may call this.
pub fn every_booking() -> BookingRows { Bookings.rows() }

pub fn vehicles_in(bookings: BookingRows) -> sql.Writable<Vehicles, sql.Children> {
  Vehicles.under(bookings.as_parents()).writable()
}

pub fn holds_of(bookings: BookingRows) -> sql.Writable<Holds, sql.Children> {
  Holds.under(bookings.as_parents()).writable()
}

// ## Disruptions
// Whoever is signed in may read these, and only dispatchers add them. What one did to a party is
// seen with that party's booking.

pub type Disruptions {}
Disruptions is tables.Shared { name = "disruption" }

pub Disruptions is row_ids.Table {
  Key = Int
  fn column() -> row_ids.Column { Disruptions.whole().ids_in("id") }
}

pub fn disruptions() -> sql.Rows<Disruptions> { Disruptions.rows().read_only() }

pub fn disruptions_to_add(_: Dispatcher) -> sql.Writable<Disruptions, sql.Everyone> {
  Disruptions.rows()
}

pub type DisruptedParties {}
DisruptedParties is tables.Shared { name = "disrupted_party" }

pub fn View.disrupted_parties(self) -> sql.Rows<DisruptedParties> {
  DisruptedParties.rows().where("booking_id in (select booking.id from {@bookings()})").read_only()
}

pub fn disrupted_parties_to_add(_: Dispatcher) -> sql.Writable<DisruptedParties, sql.Everyone> {
  DisruptedParties.rows()
}
