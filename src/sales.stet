// What's on sale now. A hold ends when its sailing gets too near, but stays stored until that's
// next booked or its ports are rebooked. So routes ask this module, and never read a hold.
import error
import sql
import server/db { Tx }
import ./access { Bookings, PortsLock, View }
import ./capacity
import ./rebooking
import ./stowage { Room }
import ./timetable

// If the sailing is held for a waiting party, `room` leaves out that party's seats, and none of its
// deck space is on sale.
pub type OnSale { pub room: Room, pub is_held: Bool = false, is_too_near_to_hold: Bool = false }

pub fn on_sale(edit tx: Tx, sailing_id: Int, vessel_id: Int, departs_at: Moment) -> OnSale {
  is_too_near_to_hold = departs_at < rebooking.earliest_to_catch()
  room = capacity.room_on(edit tx, sailing_id, vessel_id)
  if is_too_near_to_hold { return OnSale { room, is_too_near_to_hold } }

  seats = stored_hold_seats(edit tx, sailing_id) else return OnSale { room }
  OnSale { room: Room { ..room, passengers: room.passengers - seats }, is_held: true }
}

// Matches the booking that `on_sale` would find the sailing held for, if that's in the view.
pub fn is_holding(view: View, sailing_id: Int) -> sql.Where<Bookings> {
  """
    id in (select hold.booking_id
      from {view.holds()} join {access.sailings()} on sailing.id = hold.sailing_id
      where sailing.id = {sailing_id} and sailing.departs_at >= {rebooking.earliest_to_catch()})
    """
}

// How many passengers the party with a stored hold on the sailing has, or none if there's no hold.
fn stored_hold_seats(edit tx: Tx, sailing_id: Int) -> Size? {
  bookings = access.every_booking()
  tx.one<Size>("""
    select passenger_count from {bookings} join {access.holds_of(bookings)} on booking_id = booking.id
    where hold.sailing_id = {sailing_id}
    """)
}

// ## Selling

// The room that a new party may be given in this transaction. This fails with 409 if the sailing is
// canceled or has left, or if it's held and the party has vehicles.
pub fn room_to_book(edit tx: Tx, lock: PortsLock, sailing_id: Int, has_vehicles: Bool) -> Room {
  sailing = timetable.running_sailing(edit tx, lock, sailing_id)
  if sailing.departs_at <= Clock.now() {
    fail error.conflict("That sailing has left.", code: "departed")
  }

  var left = on_sale(edit tx, sailing_id, sailing.vessel_id, sailing.departs_at)
  if left.is_held {
    if has_vehicles {
      fail error.conflict("That sailing is held for the waiting list.", code: "held")
    }

    // These two steps only change anything if an earlier build stored the hold.
    seat_walkers_left_by_old_hold(edit tx, lock, sailing_id, left.room.passengers)
    left = on_sale(edit tx, sailing_id, sailing.vessel_id, sailing.departs_at)
  }

  // This goes by the answer above, since the hold could end between two readings of the clock.
  if left.is_too_near_to_hold { clear_ended_hold(edit tx, lock, sailing_id) }
  left.room
}

// The database would refuse to sell the room while an ended hold is stored.
fn clear_ended_hold(edit tx: Tx, _: PortsLock, sailing_id: Int) {
  tx.execute(
    "delete from {access.holds_of(access.every_booking())} where sailing_id = {sailing_id}"
  )
}

// An earlier build's holds kept every seat, so a party on foot may still be waiting for the `seats`
// that a held sailing now has on sale. If so, this rebooks it before a new booking can take them.
fn seat_walkers_left_by_old_hold(edit tx: Tx, lock: PortsLock, sailing_id: Int, seats: Size) {
  waiting = access.every_booking().where("status = 'waiting' and passenger_count <= {seats}")
  walker = tx.one<Int>("""
    select booking.id from {waiting} join {access.sailings()} on sailing.id = booking.sailing_id
    where origin = {lock.origin} and destination = {lock.destination}
      and departs_at < (select departs_at from {access.sailings()} where id = {sailing_id})
      and not exists (select 1 from {access.vehicles_in(waiting)} where booking_id = booking.id)
    limit 1
    """)
  if walker is not none { rebooking.offer_room(edit tx, lock, sailing_id) }
}
