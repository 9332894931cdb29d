// Moves parties from the waiting list onto sailings. It works across agencies, in the transaction
// of the request that calls it, and returns nothing but counts.
import json { Json }
import sql { Row }
import server/db { Tx }
import server/http
import server/row
import ./access { BookingRows }
import ./capacity
import ./common { Priority }
import ./queue { Party }
import ./stowage { Vehicle }

// For the routes that rebook. A party that the search gives up on costs about half a millisecond
// for each sailing, so under the usual limits a few hundred of them could block a cancellation.
// `cpu` is for one sailing, and is as long as the database lets a transaction sit idle.
pub const route_limits = http.Options { cpu: 3s, time_limit: 2m }

data Crossing is Row {
  id: Int,
  vessel_id: Int,
  origin: Text,
  destination: Text,
  departs_at: Moment,
}

// How many of a canceled sailing's parties went each way.
pub data Outcome { rebooked: Int, waiting: Int }
pub Outcome is Json

// Rebooks the parties of a sailing that has just been canceled. Filling the later sailings in
// order gives each party the earliest one that still has room after those who outrank it.
pub fn after_cancellation(edit tx: Tx, sailing_id: Int) -> Outcome {
  on_sailing = access.every_booking().where("sailing_id = {sailing_id}")
  tx.execute("update {on_sailing} set status = 'waiting' where status = 'booked'")
  tx.execute("update {access.vehicles_in(on_sailing)} set deck_id = null where deck_id is not null")

  canceled = row.required(tx.find<Crossing>(access.sailings(), sailing_id))
  later = tx.all<Crossing>("""
    select * from {open_sailings()}
    where origin = {canceled.origin} and destination = {canceled.destination}
      and departs_at > {canceled.departs_at}
    order by departs_at, id
    """)

  var waiting = parties_waiting_in(edit tx, on_sailing)
  stranded = waiting.size
  for crossing in later {
    if waiting.is_empty() { break }
    waiting = fill(edit tx, crossing, waiting)
  }

  Outcome { rebooked: stranded - waiting.size, waiting: waiting.size }
}

// Call this whenever a sailing gains room, in the same transaction. Then no waiting party ever fits
// on a sailing that it could take, so a new booking can't get ahead of one.
pub fn offer_room(edit tx: Tx, sailing_id: Int) {
  crossing = tx.find<Crossing>(open_sailings(), sailing_id) else return
  stranded_earlier = access.every_booking().where("""
    sailing_id in (
      select sailing.id from {access.sailings()}
      where sailing.origin = {crossing.origin} and sailing.destination = {crossing.destination}
        and sailing.departs_at < {crossing.departs_at} and sailing.is_canceled)
    """)

  waiting = parties_waiting_in(edit tx, stranded_earlier)
  if not waiting.is_empty() { _ = fill(edit tx, crossing, waiting) }
}

fn open_sailings() -> sql.Rows<access.Sailings> {
  access.sailings().where("not is_canceled and departs_at > {Clock.now()}")
}

data PartyRow is Row { id: Int, priority: Priority, passenger_count: Size }
data VehicleRow is Row { booking_id: Int, vehicle: Vehicle }

fn parties_waiting_in(edit tx: Tx, bookings: BookingRows) -> List<Party> {
  waiting = bookings.where("status = 'waiting'")
  var vehicles = Map<Int, List<Vehicle>>()
  for found in tx.all<VehicleRow>("""
    select booking_id, id, lane_cm, height_cm, weight_kg from {access.vehicles_in(waiting)} order by id
    """) {
    vehicles.get_or_insert(found.booking_id, []).push(found.vehicle)
  }

  tx.all<PartyRow>("select id, priority, passenger_count from {waiting}").map(party => Party {
    id: party.id,
    priority: party.priority,
    passengers: party.passenger_count,
    vehicles: if vehicles.get(party.id) is some(own) { stowage.in_parking_order(own) } else { [] },
  })
}

// Books those that fit onto the sailing, and returns the others.
fn fill(edit tx: Tx, crossing: Crossing, waiting: [Party]) -> List<Party> {
  room = capacity.room_on(edit tx, crossing.id, crossing.vessel_id)
  var boarding = List<Int>(), vehicles_by_deck = Map<Int, List<Int>>(), others = List<Party>()
  for turn in queue.take_turns(waiting, room) {
    match turn.answer {
      :fits(plan) => {
        boarding.push(turn.party.id)
        for parked in plan {
          vehicles_by_deck.get_or_insert(room.decks[parked.deck].id, []).push(parked.vehicle.id)
        }
      }
      :no_room | :undecided => others.push(turn.party)
    }
  }

  if boarding.is_empty() { return others }

  bookings = access.every_booking()
  tx.execute(
    "update {bookings} set status = 'booked', sailing_id = {crossing.id} where id = any({boarding})"
  )
  for deck_id, ids in vehicles_by_deck {
    tx.execute(
      "update {access.vehicles_in(bookings)} set deck_id = {deck_id} where id = any({ids})"
    )
  }

  others
}
