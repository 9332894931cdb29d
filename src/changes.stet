// Runs each change that can free room or strand a party: it takes the locks, makes the change, and
// offers the waiting list the room, all in the request's transaction. So no waiting party is known
// to fit in room that's on sale, and a new booking can't get ahead of one.
import error
import json { Json }
import server/db { Tx }
import server/http
import server/row
import ./access { BookingRows, Dispatcher, PortsLock, View }
import ./common { NewSailing, in_entry }
import ./rebooking
import ./timetable

// For the routes that rebook. A party that the search gives up on costs milliseconds for each
// sailing, so under the usual limits a few of them could block a cancellation. `cpu` is for the
// work between two statements, and is as long as the database lets a transaction sit idle.
pub const route_limits = http.Options { cpu: 3s, time_limit: 2m }

// How many of a canceled sailing's parties went each way.
pub data CancellationCounts { rebooked: Int, waiting: Int }
pub CancellationCounts is Json

// Returns the new sailing's id. This fails with 409 if the vessel already sails at that time.
pub fn schedule_sailing(edit tx: Tx, dispatcher: Dispatcher, new: NewSailing) -> Int {
  claim if succeeds { rebooking.offer_room(sailing_id: result) returned _ }

  lock = access.lock_ports(edit tx, new.origin, new.destination)
  id = timetable.schedule(edit tx, dispatcher, lock, new)
  rebooking.offer_room(edit tx, lock, id)
  id
}

// `change` is given that one booking. This fails with 404 if it isn't in the view.
pub fn change_booking(edit tx: Tx, view: View, id: Int, change: fn(edit Tx, BookingRows)) {
  claim if succeeds { rebooking.offer_room returned _ }

  booking = view.bookings().where("id = {id}")
  first_sailing_id = error.found(tx.one<Int>("select first_sailing_id from {booking}"))
  lock = access.lock_ports_of(edit tx, first_sailing_id)

  // The party may have been moved while this waited for the lock.
  sailing_id = row.required(tx.one<Int>("select sailing_id from {booking}"))
  change(edit tx, view.bookings_to_change(lock).where("id = {id}"))
  rebooking.offer_room(edit tx, lock, sailing_id)
}

// The sailing's parties stay aboard. This fails with 404 or 409 if it can't have the new time.
pub fn delay_sailing(edit tx: Tx, dispatcher: Dispatcher, sailing_id: Int, departs_at: Moment) {
  // Its own ports are locked before its time is read, and rebooked once that has changed.
  claim before timetable.delay(_, _, lock, id, _) {
    rebooking.rebook never called and any access.lock_ports_of(_, locked) returned held {
      locked == id and lock.covers(held.origin, held.destination)
    }
  }

  claim if succeeds { timetable.delay returned _ }
  claim if succeeds {
    after timetable.delay(_, _, lock, _, _) returned _ { was_rebooked(lock) }
  }

  lock = access.lock_ports_of(edit tx, sailing_id)
  was_due_at = timetable.delay(edit tx, dispatcher, lock, sailing_id, departs_at)

  // It may now be late enough for a waiting party, or no longer too near. And if it's held, the
  // earliest sailing in doubt may now be one that it has fallen behind.
  rebooking.rebook(edit tx, lock, "departs_at between {was_due_at} and {departs_at}")
}

// Cancels a sailing and rebooks its parties. This fails with 404 or 409 if it isn't running.
pub fn cancel_sailing(edit tx: Tx, dispatcher: Dispatcher, sailing_id: Int) -> CancellationCounts {
  claim if succeeds { rebooking.rebook returned _ }

  lock = access.lock_ports_of(edit tx, sailing_id)
  lost = timetable.cancel(edit tx, dispatcher, lock, sailing_id)

  // A party that held this sailing may be able to take another that leaves at the same time.
  rebooking.rebook(edit tx, lock, "departs_at >= {lost.departs_at}")

  on_sailing = access.full_view(dispatcher).bookings().where("sailing_id = {sailing_id}")
  waiting = row.required(tx.one<Int>("select count(*) from {on_sailing} where status = 'waiting'"))
  CancellationCounts { rebooked: lost.booking_ids.size - waiting, waiting }
}

spec fn was_rebooked(ports: PortsLock) -> Bool {
  any rebooking.rebook(_, lock, _) returned _ { lock.covers(ports.origin, ports.destination) }
}

// Both lists are in the order of the request.
pub data Disrupted { lost: List<timetable.Lost>, relief_ids: List<Int> }

// Cancels all of these sailings and schedules the relief, and only then rebooks anyone. A refusal
// names its entry.
pub fn disrupt(
  edit tx: Tx,
  dispatcher: Dispatcher,
  cancel: [Int],
  relief: [NewSailing],
) -> Disrupted {
  claim if succeeds {
    timetable.cancel.calls.size == cancel.size and timetable.schedule.calls.size == relief.size
  }

  // Nobody is rebooked until the timetable is as it will stay.
  claim before timetable.cancel(_, _, _, _) { rebooking.rebook never called }
  claim before timetable.schedule(_, _, _, _) { rebooking.rebook never called }

  // Each pair of ports whose timetable changed is then rebooked.
  claim if succeeds {
    after timetable.cancel(_, _, lock, _) returned _ { was_rebooked(lock) }
  }

  claim if succeeds {
    after timetable.schedule(_, _, lock, _) returned _ { was_rebooked(lock) }
  }

  // Every lock comes before any write, since a lock's holder may be waiting to use the same vessel.
  claim before access.lock_ports(_, _, _) {
    access.lock_disruptions returned _
      and timetable.cancel never called
      and timetable.schedule never called
  }

  access.lock_disruptions(edit tx)
  var locks = List<PortsLock>()
  for at, id in cancel {
    locks.push(in_entry("cancel", at, () => access.lock_ports_of(edit tx, id)))
  }

  for new in relief {
    locks.push(access.lock_ports(edit tx, new.origin, new.destination))
  }

  var lost = List<timetable.Lost>(), relief_ids = List<Int>()
  for at, id in cancel {
    invariant every timetable.cancel(_, _, used, _) returned _ {
      any held in locks { held.covers(used.origin, used.destination) }
    }

    lost.push(in_entry("cancel", at, () => timetable.cancel(edit tx, dispatcher, locks[at], id)))
  }

  // Sailings that leave together fill in the order of their ids.
  for at, new in relief {
    invariant every timetable.schedule(_, _, used, _) returned _ {
      any held in locks { held.covers(used.origin, used.destination) }
    }

    lock = locks[cancel.size + at]
    relief_ids.push(
      in_entry("relief", at, () => timetable.schedule(edit tx, dispatcher, lock, new))
    )
  }

  for at, lock in locks {
    invariant every done in 0..at { was_rebooked(locks[done]) }

    if locks[..at].any(earlier => earlier.covers(lock.origin, lock.destination)) { continue }
    lost_at = lost
      .filter(sailing => lock.covers(sailing.origin, sailing.destination))
      .map(sailing => sailing.departs_at)
    rebooking.rebook(edit tx, lock, "(departs_at >= any({lost_at}) or id = any({relief_ids}))")
  }

  Disrupted { lost, relief_ids }
}
