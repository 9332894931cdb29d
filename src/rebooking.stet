// Shares out the room on sailings among the parties that are waiting, and saves who got what. It
// works across agencies, and returns nothing about their bookings.
import sql { Row }
import server/db { Tx }
import ./access { PortsLock, Sailings }
import ./capacity
import ./common { Priority }
import ./queue { Party, Turn }
import ./stowage { Vehicle }
import ./timetable { SailingRow }

// A waiting party couldn't catch a sailing that leaves before this. So it isn't offered one, and
// its hold on one has ended.
pub fn earliest_to_catch() -> Moment { Clock.now() + 15m }

pub fn offer_room(edit tx: Tx, lock: PortsLock, sailing_id: Int) {
  claim if succeeds { rebook returned _ }

  rebook(edit tx, lock, "id = {sailing_id}")
}

data Hold is Row { sailing_id: Int, booking_id: Int }

// Who would get the room on some sailings.
data Allocation { timetable: List<queue.Sailing> = [], turns: List<Turn> = [] }

// Offers the waiting list some of the sailings between the locked ports. Those that are held
// are always offered again, since the party that holds one may have gone or been outranked.
pub fn rebook(edit tx: Tx, lock: PortsLock, is_offered: sql.Fragment<Sailings>) {
  route = access.sailings().where("origin = {lock.origin} and destination = {lock.destination}")
  released = tx.execute_all<Hold>("""
    delete from {access.holds_of(access.every_booking())}
    where sailing_id in (select sailing.id from {route}) returning sailing_id, booking_id
    """)
  were_held = released.map(hold => hold.sailing_id)
  to_come = route.where("not is_canceled and departs_at >= {earliest_to_catch()}")
  offered = to_come.where("(({is_offered}) or id = any({were_held}))")
  var allocation = allocate(edit tx, route, offered)

  // A new hold has to be on the earliest sailing in doubt, and a party that it displaces gets the
  // next. Either may be one that was passed over before, and so wasn't offered.
  has_new_hold = allocation.holds().any(hold => not released.has(hold))
  if has_new_hold and allocation.leaves_out_any(edit tx, to_come) {
    allocation = allocate(edit tx, route, to_come)
  }

  save(edit tx, allocation.timetable, allocation.turns)
}

fn allocate(edit tx: Tx, route: sql.Rows<Sailings>, offered: sql.Rows<Sailings>) -> Allocation {
  sailings = tx.all<SailingRow>("select * from {offered} order by departs_at, id")
  last = sailings.last() else return Allocation {}

  waiting = parties_waiting_on(edit tx, route.where("departs_at < {last.departs_at}"))
  if waiting.is_empty() { return Allocation {} }

  allocate_in_batches(edit tx, waiting, sailings)
}

fn Allocation.holds(self) -> List<Hold> {
  @turns.filter_map(turn => {
    :waits(some(at)) = turn.outcome else return none
    Hold { sailing_id: @timetable[at].id, booking_id: turn.party.id }
  })
}

// Whether one of these sailings is late enough for one of its parties, and isn't in its timetable.
fn Allocation.leaves_out_any(self, edit tx: Tx, sailings: sql.Rows<Sailings>) -> Bool {
  first_lost_at = @turns.map(turn => turn.party.lost_at).min() else return false
  ids = @timetable.map(sailing => sailing.id)
  tx.one<Int>(
    "select id from {sailings} where departs_at > {first_lost_at} and id <> all({ids}) limit 1"
  ) is not none
}

data PartyRow is Row { id: Int, priority: Priority, lost_at: Moment, passenger_count: Size }
data VehicleRow is Row { booking_id: Int, vehicle: Vehicle }

fn parties_waiting_on(edit tx: Tx, route: sql.Rows<Sailings>) -> List<Party> {
  waiting = access.every_booking().where(
    "status = 'waiting' and sailing_id in (select sailing.id from {route} where sailing.is_canceled)"
  )

  var vehicles = Map<Int, List<Vehicle>>()
  for found in tx.all<VehicleRow>("""
    select booking_id, id, lane_cm, height_cm, weight_kg from {access.vehicles_in(waiting)} order by id
    """) {
    vehicles.get_or_insert(found.booking_id, []).push(found.vehicle)
  }

  parties = tx.all<PartyRow>("""
    select booking.id, priority, departs_at as lost_at, passenger_count
    from {waiting} join {access.sailings()} on sailing.id = booking.sailing_id
    """)
  parties.map(party => Party {
    id: party.id,
    priority: party.priority,
    lost_at: party.lost_at,
    passengers: party.passenger_count,
    vehicles: if vehicles.get(party.id) is some(own) { stowage.in_parking_order(own) } else { [] },
  })
}

// The first few sailings usually take everyone, so it only reads the room on more if they don't.
fn allocate_in_batches(edit tx: Tx, waiting: [Party], sailings: [SailingRow]) -> Allocation {
  // It stops early only if nobody is left waiting.
  claim if succeeds {
    result.timetable.size == sailings.size
      or every turn in result.turns { turn.outcome is :boards(_, _) }
  }

  var timetable = List<queue.Sailing>(), last_heard = Clock.monotonic()
  loop {
    for sailing in sailings[timetable.size..].first_items(3 * timetable.size + 1) {
      room = capacity.room_on(edit tx, sailing.id, sailing.vessel_id)
      timetable.push(queue.Sailing { id: sailing.id, departs_at: sailing.departs_at, room })
    }

    turns = queue.take_turns(waiting, timetable, () => keep_alive(edit tx, edit last_heard))
    if timetable.size == sailings.size or turns.all(turn => turn.outcome is :boards(_, _)) {
      return Allocation { timetable, turns }
    }
  }
}

// The database ends a transaction that sits idle. Waiting for it also lets other requests run.
fn keep_alive(edit tx: Tx, edit last_heard: MonotonicTime) {
  if Clock.monotonic() - last_heard < 100ms { return }
  _ = tx.one<Int>("select 1")
  last_heard = Clock.monotonic()
}

fn save(edit tx: Tx, timetable: [queue.Sailing], turns: [Turn]) {
  bookings = access.every_booking()
  var parties_by_sailing = Map<Int, List<Int>>(), vehicles_by_deck = Map<Int, List<Int>>()
  for turn in turns {
    match turn.outcome {
      :boards(at, plan) => {
        parties_by_sailing.get_or_insert(timetable[at].id, []).push(turn.party.id)
        for parked in plan {
          deck = timetable[at].room.decks[parked.deck]
          vehicles_by_deck.get_or_insert(deck.id, []).push(parked.vehicle.id)
        }
      }
      :waits(hold) => if hold is some(at) {
        tx.execute("""
          insert into {access.holds_of(bookings).under_parent(turn.party.id)} (sailing_id)
          values ({timetable[at].id})
          """)
      }
    }
  }

  for sailing_id, ids in parties_by_sailing {
    tx.execute(
      "update {bookings} set status = 'booked', sailing_id = {sailing_id} where id = any({ids})"
    )
  }

  for deck_id, ids in vehicles_by_deck {
    tx.execute(
      "update {access.vehicles_in(bookings)} set deck_id = {deck_id} where id = any({ids})"
    )
  }
}
