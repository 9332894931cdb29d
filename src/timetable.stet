// Schedules, delays and cancels one sailing. None of those offers anybody room, so package.stet
// only lets src/changes.stet call them.
import error
import sql { Row }
import server/db { Tx }
import ./access { Dispatcher, PortsLock }
import ./common { NewSailing }

pub data SailingRow { id: Int, vessel_id: Int, departs_at: Moment }
pub SailingRow is Row

// This fails with 409 if the sailing is canceled. Taking the lock has found that it exists.
pub fn running_sailing(edit tx: Tx, _: PortsLock, sailing_id: Int) -> SailingRow {
  tx.one<SailingRow>(
    "select * from {access.sailings()} where id = {sailing_id} and not is_canceled"
  ) else fail canceled()
}

fn canceled() -> error.Error {
  error.conflict("That sailing is canceled.", code: "canceled")
}

// Returns the new sailing's id. This fails with 409 if the vessel already sails at that time.
pub fn schedule(edit tx: Tx, dispatcher: Dispatcher, lock: PortsLock, new: NewSailing) -> Int {
  tx.execute_one<Int>("""
    insert into {access.sailings_to_change(dispatcher, lock)}
      (vessel_id, origin, destination, departs_at)
    values ({new.vessel_id}, {new.origin}, {new.destination}, {new.departs_at})
    on conflict do nothing returning id
    """)
    else fail vessel_busy()
}

fn vessel_busy() -> error.Error {
  error.conflict("That vessel already sails at that time.", code: "vessel_busy")
}

// A delay can't be undone, so this keeps a mistyped date from stranding everyone aboard.
const max_delay = 24h

// Returns the time that the sailing had. This fails with 409 if it's canceled, the new time isn't
// later or is too late, or the vessel already sails then.
pub fn delay(
  edit tx: Tx,
  dispatcher: Dispatcher,
  lock: PortsLock,
  sailing_id: Int,
  departs_at: Moment,
) -> Moment {
  claim if succeeds { result < departs_at }

  due_at = running_sailing(edit tx, lock, sailing_id).departs_at
  if departs_at <= due_at {
    fail error.conflict("That isn't later than the sailing's departure time.", code: "not_later")
  }

  if departs_at - due_at > max_delay {
    fail error.conflict("One delay can move a sailing by at most 24 hours.", code: "too_late")
  }

  // The lock doesn't cover the vessel's sailings between other ports, so the index has to decide.
  _ = tx.try_execute("""
    update {access.sailings_to_change(dispatcher, lock)}
    set departs_at = {departs_at}, first_departs_at = coalesce(first_departs_at, departs_at)
    where id = {sailing_id}
    """) catch error.Error { cause: :duplicate("sailing_by_vessel"), .. } {
    fail vessel_busy()
  }

  due_at
}

// A canceled sailing, and the parties that were booked on it.
pub data Lost {
  id: Int,
  origin: Text,
  destination: Text,
  departs_at: Moment,
  booking_ids: List<Int>,
}

// Puts the sailing's parties on the waiting list. This fails with 409 if it's already canceled.
pub fn cancel(edit tx: Tx, dispatcher: Dispatcher, lock: PortsLock, sailing_id: Int) -> Lost {
  departs_at = tx.execute_one<Moment>("""
    update {access.sailings_to_change(dispatcher, lock)} set is_canceled = true
    where id = {sailing_id} and not is_canceled returning departs_at
    """)
    else fail canceled()

  aboard = access.full_view(dispatcher).bookings_to_change(lock).where("sailing_id = {sailing_id}")
  booking_ids = tx.execute_all<Int>(
    "update {aboard} set status = 'waiting' where status = 'booked' returning id"
  )
  tx.execute("update {access.vehicles_in(aboard)} set deck_id = null where deck_id is not null")
  Lost {
    id: sailing_id,
    origin: lock.origin,
    destination: lock.destination,
    departs_at,
    booking_ids,
  }
}
