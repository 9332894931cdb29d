// A disruption cancels many sailings at once, so that their parties are rebooked in one order.
import error
import json { Json }
import sql { Row }
import server/db { Tx }
import server/http { Created }
import server/row
import server/row_ids { Id }
import server/verbs { Verbs }
import ./access { Dispatcher, Disruptions, User, View }
import ./common { Name }
import ./rebooking

pub fn add_routes(edit router: http.Router<Text>) {
  router.query("GET /disruptions/:id", show_disruption)
  router.with(rebooking.route_limits, group => group.change("POST /disruptions", declare))
}

// ## Reading

// The sailings are in the order that they're shown.
data Stored is Row { id: Id<Disruptions>, reason: Text, canceled_ids: List<Int> }

// What became of the parties that were booked on a sailing.
data Canceled {
  sailing_id: Int,
  rebooked: Int,
  waiting: Int,
  waiting_passengers: Int,
  waiting_vehicles: Int,
}

data Disruption is Json { id: Id<Disruptions>, reason: Text, canceled: List<Canceled> }
Disruption is row_ids.Searchable

// Some parties that lost the same sailing, and were given the same one or left waiting.
data Group is Row {
  lost_sailing_id: Int,
  given_sailing_id: Int?,
  parties: Int,
  passengers: Int,
  vehicles: Int,
}

fn count_canceled(groups: [Group], sailing_id: Int) -> Canceled {
  booked = groups.filter(group => group.lost_sailing_id == sailing_id)
  waiting = booked.filter(group => group.given_sailing_id is none)
  Canceled {
    sailing_id,
    rebooked: booked.sum(group => group.parties) - waiting.sum(group => group.parties),
    waiting: waiting.sum(group => group.parties),
    waiting_passengers: waiting.sum(group => group.passengers),
    waiting_vehicles: waiting.sum(group => group.vehicles),
  }
}

// Only the parties in the view are counted.
fn with_counts(edit tx: Tx, view: View, stored: Stored) -> Disruption {
  groups = tx.all<Group>("""
    select lost_sailing_id, given_sailing_id, count(*) as parties,
      coalesce(sum(passengers), 0)::bigint as passengers,
      coalesce(sum(vehicles), 0)::bigint as vehicles
    from {view.disrupted_parties()} where disruption_id = {stored.id}
    group by lost_sailing_id, given_sailing_id
    """)

  Disruption {
    id: stored.id,
    reason: stored.reason,
    canceled: stored.canceled_ids.map(id => count_canceled(groups, id)),
  }
}

fn show_disruption(user: User, edit tx: Tx, id: Int) -> Disruption {
  with_counts(edit tx, user.view(), error.found(tx.find<Stored>(access.disruptions(), id)))
}

// ## Declaring

type SailingIds = List<Int> where 1 <= it.size <= 200

data NewDisruption is Json { reason: Name, cancel: SailingIds }

fn declare(dispatcher: Dispatcher, edit tx: Tx, new: NewDisruption) -> Created<Disruption> {
  for at, id in new.cancel {
    if new.cancel[..at].has(id) {
      fail error.with_field(error.bad_request("Sailing {id} is listed twice."), "cancel[{at}]")
    }
  }

  lost = rebooking.disrupt(edit tx, dispatcher, new.cancel)
  stored = record(edit tx, dispatcher, new.reason, lost)
  Created(with_counts(edit tx, access.full_view(dispatcher), stored))
}

// Notes where each party is now, since it may be moved again or withdrawn.
fn record(edit tx: Tx, dispatcher: Dispatcher, reason: Str, lost: [rebooking.Lost]) -> Stored {
  canceled_ids =
    lost.sorted_by(sailing => (sailing.departs_at, sailing.id)).map(sailing => sailing.id)
  stored = row.required(tx.execute_one<Stored>("""
    insert into {access.disruptions_to_add(dispatcher)} (reason, canceled_ids)
    values ({reason}, {canceled_ids}::bigint[]) returning *
    """))

  view = access.full_view(dispatcher)
  for sailing in lost {
    tx.execute("""
      insert into {access.disrupted_parties_to_add(dispatcher)}
        (disruption_id, booking_id, lost_sailing_id, given_sailing_id, passengers, vehicles)
      select {stored.id}, id, {sailing.id}, case when status = 'booked' then sailing_id end,
        passenger_count, (select count(*) from {view.vehicles()} where booking_id = booking.id)
      from {view.bookings()} where id = any({sailing.booking_ids})
      """)
  }

  stored
}
