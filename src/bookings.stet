// A booking is one party: some vehicles, the people who travel with each, and people on foot.
import error
import json { Json }
import sql { Row }
import server/db { Page, Tx }
import server/http { Created }
import server/row
import server/row_ids { Id }
import server/verbs { Verbs }
import ./access { Agent, Bookings, Dispatcher, PortsLock, User, Vehicles, View }
import ./capacity
import ./changes
import ./common { NoQuery, NoFields, Centimeters, Kilograms, Name, Paging, Priority }
import ./sales
import ./stowage

pub fn add_routes(edit router: http.Router<Text>) {
  router.query("GET /bookings", list_bookings)
  router.query("GET /bookings/:id", show_booking)
  router.with(http.Options { max_body: 512 << 10 }, group => group.change("POST /bookings", book))
  router.with(changes.route_limits, group => {
    group.change("POST /bookings/:id/withdraw", withdraw)
    group.change("PUT /bookings/:id/priority", set_priority)
  })
}

// ## Reading

type Status = booked | waiting | withdrawn
Status is Row

data Vehicle {
  id: Id<Vehicles>,
  booking_id: Int,
  length_cm: Int,
  height_cm: Int,
  weight_kg: Int,
  passengers: List<Text>,
  deck_id: Int?,
}

Vehicle is Json { writes_null = true }
Vehicle is Row

data Booking is Json {
  id: Id<Bookings>,
  agency_id: Int,
  status: Status,
  priority: Int,
  sailing_id: Int,
  first_sailing_id: Int,
  passenger_count: Int,
  foot_passengers: List<Text>,
  vehicles: List<Vehicle> = [],
}

Booking is Row { skip vehicles }
Booking is row_ids.Searchable

fn with_vehicles(edit tx: Tx, view: View, take booking: Booking) -> Booking {
  vehicles =
    tx.all<Vehicle>("select * from {view.vehicles()} where booking_id = {booking.id} order by id")
  Booking { ..booking, vehicles }
}

// Another agency's booking gets 404, as if it didn't exist.
fn find_booking(edit tx: Tx, view: View, id: Int) -> Booking {
  with_vehicles(edit tx, view, error.found(tx.find<Booking>(view.bookings(), id)))
}

fn show_booking(user: User, edit tx: Tx, id: Int) -> Booking {
  find_booking(edit tx, user.view(), id)
}

data Filter is http.Query {
  sailing_id: Int? = none,
  status: Status? = none,
  holding: Int? = none,
  disruption_id: Int? = none,
}

fn list_bookings(user: User, edit tx: Tx, filter: Filter, paging: Paging) -> Page<Booking> {
  view = user.view()
  var rows = view.bookings()
  if filter.sailing_id is some(id) { rows = rows.where("sailing_id = {id}") }
  if filter.status is some(status) { rows = rows.where("status = {status}") }
  if filter.holding is some(id) { rows = rows.where(sales.is_holding(view, id)) }
  if filter.disruption_id is some(id) {
    rows = rows.where("""
      id in (select disrupted_party.booking_id from {view.disrupted_parties()}
        where disrupted_party.disruption_id = {id} and disrupted_party.lost_sailing_id is not null)
      """)
  }

  page = tx.page<Booking>(rows, "id", paging.page())
  Page { items: page.items.map(booking => with_vehicles(edit tx, view, booking)), next: page.next }
}

// ## Booking

// Each vehicle takes this much lane space beyond its own length.
const gap_cm = 50
const max_party_size = 1000

data NewVehicle {
  length_cm: Centimeters,
  height_cm: Centimeters,
  weight_kg: Kilograms,
  passengers: List<Name>,
}

type NewVehicles = List<NewVehicle> where it.size <= 50

data NewBooking is Json {
  sailing_id: Int,
  vehicles: NewVehicles = [],
  foot_passengers: List<Name> = [],
}

fn NewBooking.passenger_count(self) -> Size {
  @foot_passengers.size + @vehicles.sum(vehicle => vehicle.passengers.size)
}

fn book(agent: Agent, edit tx: Tx, _: NoQuery, new: NewBooking) -> Created<Booking> {
  // Nobody else can take the room between this reading it and booking it.
  claim before sales.on_sale(_, asked, _, _) { access.lock_ports_of(sailing_id: asked) returned _ }
  claim before capacity.room_on(_, _, _) {
    access.lock_ports_of(sailing_id: new.sailing_id) returned _
  }

  check_party_size(new)
  lock = access.lock_ports_of(edit tx, new.sailing_id)
  room =
    sales.room_to_book(edit tx, lock, new.sailing_id, has_vehicles: not new.vehicles.is_empty())
  deck_ids = choose_decks(room, new)
  id = save_party(edit tx, agent, lock, new, deck_ids)
  Created(find_booking(edit tx, agent.view(), id))
}

fn check_party_size(new: NewBooking) {
  if new.vehicles.is_empty() and new.foot_passengers.is_empty() {
    fail error.bad_request("A party needs a vehicle or a passenger.")
  }

  if new.passenger_count() > max_party_size {
    fail error.bad_request("A party can have up to 1000 passengers.")
  }
}

// Returns the id of each vehicle's deck, in the order that the request lists them.
fn choose_decks(room: stowage.Room, new: NewBooking) -> List<Int> {
  vehicles = List.filled_by(new.vehicles.size, at => stowage.Vehicle {
    id: at,
    lane_cm: new.vehicles[at].length_cm + gap_cm,
    height_cm: new.vehicles[at].height_cm,
    weight_kg: new.vehicles[at].weight_kg,
  })

  match room.offer(new.passenger_count(), stowage.in_parking_order(vehicles)) {
    :fits(plan) =>
      plan.sorted_by(parked => parked.vehicle.id).map(parked => room.decks[parked.deck].id)
    :no_room => fail error.conflict("The party doesn't fit on that sailing.", code: "no_room")
    :undecided => fail error.conflict(
      "No way was found to park that many vehicles. They may fit as smaller parties.",
      code: "no_plan_found",
    )
  }
}

// Returns the new booking's id.
fn save_party(edit tx: Tx, agent: Agent, lock: PortsLock, new: NewBooking, deck_ids: [Int]) -> Int {
  id = row.required(tx.execute_one<Int>("""
    insert into {agent.bookings_to_add(lock)}
      (agency_id, first_sailing_id, sailing_id, foot_passengers, passenger_count)
    values ({agent.agency_id}, {new.sailing_id}, {new.sailing_id}, {new.foot_passengers}::text[],
      {new.passenger_count()})
    returning id
    """))

  for at, vehicle in new.vehicles {
    tx.execute("""
      insert into {access.vehicles_in(agent.bookings_to_add(lock)).under_parent(id)}
        (length_cm, height_cm, weight_kg, lane_cm, passengers, deck_id)
      values ({vehicle.length_cm}, {vehicle.height_cm}, {vehicle.weight_kg},
        {vehicle.length_cm + gap_cm}, {vehicle.passengers}::text[], {deck_ids[at]})
      """)
  }

  id
}

// ## Changing a booking

// The booking is kept as a record. Withdrawing it again changes nothing.
fn withdraw(user: User, edit tx: Tx, _: NoQuery, _: NoFields, id: Int) -> Booking {
  changes.change_booking(edit tx, user.view(), id, (same, booking) => {
    same.must_change("update {booking} set status = 'withdrawn' where id = {id}")
    same.execute("update {access.vehicles_in(booking)} set deck_id = null where booking_id = {id}")
  })

  find_booking(edit tx, user.view(), id)
}

data NewPriority is Json { priority: Priority }

fn set_priority(
  dispatcher: Dispatcher,
  edit tx: Tx,
  _: NoQuery,
  id: Int,
  new: NewPriority,
) -> Booking {
  view = access.full_view(dispatcher)
  changes.change_booking(edit tx, view, id, (same, booking) => {
    same.must_change("update {booking} set priority = {new.priority} where id = {id}")
  })

  find_booking(edit tx, view, id)
}
