// Makes each change that can free room or strand a party, and moves parties from the waiting list
// onto sailings. It works across agencies, in the transaction of the request that calls it, and
// returns nothing about their bookings except to a dispatcher.
import error
import json { Json }
import sql { Row }
import server/db { Tx }
import server/http
import server/row
import ./access { BookingRows, Dispatcher, PortsLock, Sailings, View }
import ./capacity
import ./common { NewSailing, Priority, in_entry }
import ./queue { Party, Turn }
import ./stowage { Vehicle }

// For the routes that rebook. A party that the search gives up on costs milliseconds for each
// sailing, so under the usual limits a few of them could block a cancellation. `cpu` is for the
// work between two statements, and is as long as the database lets a transaction sit idle.
pub const route_limits = http.Options { cpu: 3s, time_limit: 2m }

data Crossing is Row { id: Int, vessel_id: Int, departs_at: Moment }

// How many of a canceled sailing's parties went each way.
pub data Outcome { rebooked: Int, waiting: Int }
pub Outcome is Json

// ## Changes that the waiting list has to hear of
// Each ends by offering it the room, in the same transaction. So no waiting party is known to fit
// in room that's on sale, and a new booking can't get ahead of one.

// Returns the new sailing's id. This fails with 409 if the vessel already sails at that time.
pub fn schedule_sailing(edit tx: Tx, dispatcher: Dispatcher, new: NewSailing) -> Int {
  claim if succeeds { offer_room(sailing_id: result) returned _ }

  lock = access.lock_ports(edit tx, new.origin, new.destination)
  id = lay_on(edit tx, dispatcher, lock, new)
  offer_room(edit tx, lock, id)
  id
}

// `change` is given that one booking. This fails with 404 if it isn't in the view.
pub fn change_booking(edit tx: Tx, view: View, id: Int, change: fn(edit Tx, BookingRows)) {
  claim if succeeds { offer_room returned _ }

  booking = view.bookings().where("id = {id}")
  first_sailing_id = error.found(tx.one<Int>("select first_sailing_id from {booking}"))
  lock = access.lock_ports_of(edit tx, first_sailing_id)

  // The party may have been moved while this waited for the lock.
  sailing_id = row.required(tx.one<Int>("select sailing_id from {booking}"))
  change(edit tx, view.bookings_to_change(lock).where("id = {id}"))
  offer_room(edit tx, lock, sailing_id)
}

// The sailing's parties stay aboard. This fails with 404 or 409 if it can't have the new time.
pub fn delay_sailing(edit tx: Tx, dispatcher: Dispatcher, sailing_id: Int, departs_at: Moment) {
  // Its own ports are locked before its time is read, and rebooked once that has changed.
  claim before put_back(_, _, lock, id, _) {
    rebook never called and any access.lock_ports_of(_, locked) returned held {
      locked == id and lock.covers(held.origin, held.destination)
    }
  }

  claim if succeeds { put_back returned _ }
  claim if succeeds {
    after put_back(_, _, lock, _, _) returned _ { was_rebooked(lock) }
  }

  lock = access.lock_ports_of(edit tx, sailing_id)
  was_due_at = put_back(edit tx, dispatcher, lock, sailing_id, departs_at)

  // It may now be late enough for a waiting party, or no longer too near. And if it's held, the
  // earliest sailing in doubt may now be one that it has fallen behind.
  rebook(edit tx, lock, "departs_at between {was_due_at} and {departs_at}")
}

// Cancels a sailing and rebooks its parties. This fails with 404 or 409 if it isn't running.
pub fn cancel_sailing(edit tx: Tx, dispatcher: Dispatcher, sailing_id: Int) -> Outcome {
  claim if succeeds { rebook returned _ }

  lock = access.lock_ports_of(edit tx, sailing_id)
  lost = call_off(edit tx, dispatcher, lock, sailing_id)

  // A party that held this sailing may be able to take another that leaves at the same time.
  rebook(edit tx, lock, "departs_at >= {lost.departs_at}")

  on_sailing = access.full_view(dispatcher).bookings().where("sailing_id = {sailing_id}")
  waiting = row.required(tx.one<Int>("select count(*) from {on_sailing} where status = 'waiting'"))
  Outcome { rebooked: lost.booking_ids.size - waiting, waiting }
}

spec fn was_rebooked(ports: PortsLock) -> Bool {
  any rebook(_, lock, _) returned _ { lock.covers(ports.origin, ports.destination) }
}

// Both lists are in the order of the request.
pub data Disrupted { lost: List<Lost>, relief_ids: List<Int> }

// Cancels all of these sailings and schedules the relief, and only then rebooks anyone. A refusal
// names its entry.
pub fn disrupt(
  edit tx: Tx,
  dispatcher: Dispatcher,
  cancel: [Int],
  relief: [NewSailing],
) -> Disrupted {
  claim if succeeds {
    call_off.calls.size == cancel.size and lay_on.calls.size == relief.size
  }

  // Nobody is rebooked until the timetable is as it will stay.
  claim before call_off(_, _, _, _) { rebook never called }
  claim before lay_on(_, _, _, _) { rebook never called }

  // Each pair of ports whose timetable changed is then rebooked.
  claim if succeeds {
    after call_off(_, _, lock, _) returned _ { was_rebooked(lock) }
  }

  claim if succeeds {
    after lay_on(_, _, lock, _) returned _ { was_rebooked(lock) }
  }

  // Every lock comes before any write, since a lock's holder may be waiting to use the same vessel.
  claim before access.lock_ports(_, _, _) {
    access.lock_disruptions returned _ and call_off never called and lay_on never called
  }

  access.lock_disruptions(edit tx)
  var locks = List<PortsLock>()
  for at, id in cancel {
    locks.push(in_entry("cancel", at, () => access.lock_ports_of(edit tx, id)))
  }

  for new in relief {
    locks.push(access.lock_ports(edit tx, new.origin, new.destination))
  }

  var lost = List<Lost>(), relief_ids = List<Int>()
  for at, id in cancel {
    invariant every call_off(_, _, used, _) returned _ {
      any held in locks { held.covers(used.origin, used.destination) }
    }

    lost.push(in_entry("cancel", at, () => call_off(edit tx, dispatcher, locks[at], id)))
  }

  // Sailings that leave together fill in the order of their ids.
  for at, new in relief {
    invariant every lay_on(_, _, used, _) returned _ {
      any held in locks { held.covers(used.origin, used.destination) }
    }

    lock = locks[cancel.size + at]
    relief_ids.push(in_entry("relief", at, () => lay_on(edit tx, dispatcher, lock, new)))
  }

  for at, lock in locks {
    invariant every done in 0..at { was_rebooked(locks[done]) }

    if locks[..at].any(earlier => earlier.covers(lock.origin, lock.destination)) { continue }
    lost_at = lost
      .filter(sailing => lock.covers(sailing.origin, sailing.destination))
      .map(sailing => sailing.departs_at)
    rebook(edit tx, lock, "(departs_at >= any({lost_at}) or id = any({relief_ids}))")
  }

  Disrupted { lost, relief_ids }
}

// ## Changing the timetable
// These offer nobody any room, so their callers have to.

// Returns the new sailing's id. This fails with 409 if the vessel already sails at that time.
fn lay_on(edit tx: Tx, dispatcher: Dispatcher, lock: PortsLock, new: NewSailing) -> Int {
  tx.execute_one<Int>("""
    insert into {access.sailings_to_change(dispatcher, lock)}
      (vessel_id, origin, destination, departs_at)
    values ({new.vessel_id}, {new.origin}, {new.destination}, {new.departs_at})
    on conflict do nothing returning id
    """)
    else fail vessel_busy()
}

fn vessel_busy() -> error.Error {
  error.conflict("That vessel already sails at that time.", code: "vessel_busy")
}

// A delay can't be undone, so this keeps a mistyped date from stranding everyone aboard.
const max_delay = 24h

// Returns the time that the sailing had. This fails with 409 if it's canceled, the new time isn't
// later or is too late, or the vessel already sails then.
fn put_back(
  edit tx: Tx,
  dispatcher: Dispatcher,
  lock: PortsLock,
  sailing_id: Int,
  departs_at: Moment,
) -> Moment {
  claim if succeeds { result < departs_at }

  due_at = tx.one<Moment>(
    "select departs_at from {access.sailings()} where id = {sailing_id} and not is_canceled"
  ) else fail error.conflict("That sailing is canceled.", code: "canceled")
  if departs_at <= due_at {
    fail error.conflict("That isn't later than the sailing's departure time.", code: "not_later")
  }

  if departs_at - due_at > max_delay {
    fail error.conflict("One delay can move a sailing by at most 24 hours.", code: "too_late")
  }

  // The lock doesn't cover the vessel's sailings between other ports, so the index has to decide.
  _ = tx.try_execute("""
    update {access.sailings_to_change(dispatcher, lock)}
    set departs_at = {departs_at}, first_departs_at = coalesce(first_departs_at, departs_at)
    where id = {sailing_id}
    """) catch error.Error { cause: :duplicate("sailing_by_vessel"), .. } {
    fail vessel_busy()
  }

  due_at
}

// A canceled sailing, and the parties that were booked on it.
pub data Lost {
  id: Int,
  origin: Text,
  destination: Text,
  departs_at: Moment,
  booking_ids: List<Int>,
}

// Puts the sailing's parties on the waiting list. This fails with 409 if it's already canceled.
fn call_off(edit tx: Tx, dispatcher: Dispatcher, lock: PortsLock, sailing_id: Int) -> Lost {
  departs_at = tx.execute_one<Moment>("""
    update {access.sailings_to_change(dispatcher, lock)} set is_canceled = true
    where id = {sailing_id} and not is_canceled returning departs_at
    """)
    else fail error.conflict("That sailing is canceled.", code: "canceled")

  aboard = access.full_view(dispatcher).bookings_to_change(lock).where("sailing_id = {sailing_id}")
  booking_ids = tx.execute_all<Int>(
    "update {aboard} set status = 'waiting' where status = 'booked' returning id"
  )
  tx.execute("update {access.vehicles_in(aboard)} set deck_id = null where deck_id is not null")
  Lost {
    id: sailing_id,
    origin: lock.origin,
    destination: lock.destination,
    departs_at,
    booking_ids,
  }
}

// ## Offering room

// A waiting party couldn't catch a sailing that leaves before this. So it isn't offered one, and
// its hold on one has ended.
pub fn earliest_to_catch() -> Moment { Clock.now() + 15m }

pub fn offer_room(edit tx: Tx, lock: PortsLock, sailing_id: Int) {
  claim if succeeds { rebook returned _ }

  rebook(edit tx, lock, "id = {sailing_id}")
}

data Hold is Row { sailing_id: Int, booking_id: Int }

// Who would get the room on some sailings.
data Allocation { timetable: List<queue.Sailing> = [], turns: List<Turn> = [] }

// Offers the waiting list some of the sailings between the locked ports. Those that are held
// are always offered again, since the party that holds one may have gone or been outranked.
fn rebook(edit tx: Tx, lock: PortsLock, is_offered: sql.Fragment<Sailings>) {
  route = access.sailings().where("origin = {lock.origin} and destination = {lock.destination}")
  released = tx.execute_all<Hold>("""
    delete from {access.holds_of(access.every_booking())}
    where sailing_id in (select sailing.id from {route}) returning sailing_id, booking_id
    """)
  were_held = released.map(hold => hold.sailing_id)
  to_come = route.where("not is_canceled and departs_at >= {earliest_to_catch()}")
  offered = to_come.where("(({is_offered}) or id = any({were_held}))")
  var allocation = allocate(edit tx, route, offered)

  // A new hold has to be on the earliest sailing in doubt, and a party that it displaces gets the
  // next. Either may be one that was passed over before, and so wasn't offered.
  has_new_hold = allocation.holds().any(hold => not released.has(hold))
  if has_new_hold and allocation.leaves_out_any(edit tx, to_come) {
    allocation = allocate(edit tx, route, to_come)
  }

  save(edit tx, allocation.timetable, allocation.turns)
}

fn allocate(edit tx: Tx, route: sql.Rows<Sailings>, offered: sql.Rows<Sailings>) -> Allocation {
  crossings = tx.all<Crossing>("select * from {offered} order by departs_at, id")
  last = crossings.last() else return Allocation {}

  waiting = parties_waiting_on(edit tx, route.where("departs_at < {last.departs_at}"))
  if waiting.is_empty() { return Allocation {} }

  (timetable, turns) = take_turns(edit tx, waiting, crossings)
  Allocation { timetable, turns }
}

fn Allocation.holds(self) -> List<Hold> {
  @turns.filter_map(turn => {
    :waits(some(at)) = turn.outcome else return none
    Hold { sailing_id: @timetable[at].id, booking_id: turn.party.id }
  })
}

// Whether one of these sailings is late enough for one of its parties, and isn't in its timetable.
fn Allocation.leaves_out_any(self, edit tx: Tx, sailings: sql.Rows<Sailings>) -> Bool {
  first_lost_at = @turns.map(turn => turn.party.lost_at).min() else return false
  ids = @timetable.map(sailing => sailing.id)
  tx.one<Int>(
    "select id from {sailings} where departs_at > {first_lost_at} and id <> all({ids}) limit 1"
  ) is not none
}

data PartyRow is Row { id: Int, priority: Priority, lost_at: Moment, passenger_count: Size }
data VehicleRow is Row { booking_id: Int, vehicle: Vehicle }

fn parties_waiting_on(edit tx: Tx, route: sql.Rows<Sailings>) -> List<Party> {
  waiting = access.every_booking().where(
    "status = 'waiting' and sailing_id in (select sailing.id from {route} where sailing.is_canceled)"
  )

  var vehicles = Map<Int, List<Vehicle>>()
  for found in tx.all<VehicleRow>("""
    select booking_id, id, lane_cm, height_cm, weight_kg from {access.vehicles_in(waiting)} order by id
    """) {
    vehicles.get_or_insert(found.booking_id, []).push(found.vehicle)
  }

  parties = tx.all<PartyRow>("""
    select booking.id, priority, departs_at as lost_at, passenger_count
    from {waiting} join {access.sailings()} on sailing.id = booking.sailing_id
    """)
  parties.map(party => Party {
    id: party.id,
    priority: party.priority,
    lost_at: party.lost_at,
    passengers: party.passenger_count,
    vehicles: if vehicles.get(party.id) is some(own) { stowage.in_parking_order(own) } else { [] },
  })
}

// The first few sailings usually take everyone, so it only reads the room on more if they don't.
fn take_turns(
  edit tx: Tx,
  waiting: [Party],
  crossings: [Crossing],
) -> (List<queue.Sailing>, List<Turn>) {
  // It stops early only if nobody is left waiting.
  claim if succeeds {
    result.0.size == crossings.size or every turn in result.1 { turn.outcome is :boards(_, _) }
  }

  var timetable = List<queue.Sailing>(), last_heard = Clock.monotonic()
  loop {
    for crossing in crossings[timetable.size..].first_items(3 * timetable.size + 1) {
      room = capacity.room_on(edit tx, crossing.id, crossing.vessel_id)
      timetable.push(queue.Sailing { id: crossing.id, departs_at: crossing.departs_at, room })
    }

    turns = queue.take_turns(waiting, timetable, () => keep_alive(edit tx, edit last_heard))
    if timetable.size == crossings.size or turns.all(turn => turn.outcome is :boards(_, _)) {
      return (timetable, turns)
    }
  }
}

// The database ends a transaction that sits idle. Waiting for it also lets other requests run.
fn keep_alive(edit tx: Tx, edit last_heard: MonotonicTime) {
  if Clock.monotonic() - last_heard < 100ms { return }
  _ = tx.one<Int>("select 1")
  last_heard = Clock.monotonic()
}

fn save(edit tx: Tx, timetable: [queue.Sailing], turns: [Turn]) {
  bookings = access.every_booking()
  var parties_by_sailing = Map<Int, List<Int>>(), vehicles_by_deck = Map<Int, List<Int>>()
  for turn in turns {
    match turn.outcome {
      :boards(at, plan) => {
        parties_by_sailing.get_or_insert(timetable[at].id, []).push(turn.party.id)
        for parked in plan {
          deck = timetable[at].room.decks[parked.deck]
          vehicles_by_deck.get_or_insert(deck.id, []).push(parked.vehicle.id)
        }
      }
      :waits(hold) => if hold is some(at) {
        tx.execute("""
          insert into {access.holds_of(bookings).under_parent(turn.party.id)} (sailing_id)
          values ({timetable[at].id})
          """)
      }
    }
  }

  for sailing_id, ids in parties_by_sailing {
    tx.execute(
      "update {bookings} set status = 'booked', sailing_id = {sailing_id} where id = any({ids})"
    )
  }

  for deck_id, ids in vehicles_by_deck {
    tx.execute(
      "update {access.vehicles_in(bookings)} set deck_id = {deck_id} where id = any({ids})"
    )
  }
}
