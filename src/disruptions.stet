// A disruption cancels many sailings at once, so that their parties are rebooked in one order.
import error
import json { Json }
import sql { Row }
import server/db { Page, Tx }
import server/http { Created }
import server/row
import server/row_ids { Id }
import server/verbs { Verbs }
import ./access { Bookings, Dispatcher, Disruptions, User, View }
import ./changes { Disrupted }
import ./common { NoQuery, Name, NewSailing, Paging, in_entry }
import ./sailings

pub fn add_routes(edit router: http.Router<Text>) {
  router.query("GET /disruptions", list_disruptions)
  router.query("GET /disruptions/:id", show_disruption)
  router.with(changes.route_limits, group => {
    group.change("POST /disruptions", declare)
    group.change("POST /disruptions/preview", preview, key: :ignored)
  })
}

// ## Reading

// The sailings are in the order that they're shown.
data Stored is Row {
  id: Id<Disruptions>,
  reason: Text,
  canceled_ids: List<Int>,
  relief_ids: List<Int>,
}

// What became of the parties that were booked on a sailing.
data Canceled {
  sailing_id: Int,
  rebooked: Int,
  waiting: Int,
  waiting_passengers: Int,
  waiting_vehicles: Int,
}

data Relief { sailing_id: Int, parties: Int }

data Disruption is Json {
  id: Id<Disruptions>,
  reason: Text,
  canceled: List<Canceled>,
  relief: List<Relief>,
}

Disruption is row_ids.Searchable

// Some parties that lost the same sailing, and were given the same one or left waiting.
data Group is Row {
  lost_sailing_id: Int?,  // It's none for those who were already waiting.
  given_sailing_id: Int?,
  parties: Int,
  passengers: Int,
  vehicles: Int,
}

fn count_canceled(groups: [Group], sailing_id: Int) -> Canceled {
  booked = groups.filter(group => group.lost_sailing_id == some(sailing_id))
  waiting = booked.filter(group => group.given_sailing_id is none)
  Canceled {
    sailing_id,
    rebooked: booked.sum(group => group.parties) - waiting.sum(group => group.parties),
    waiting: waiting.sum(group => group.parties),
    waiting_passengers: waiting.sum(group => group.passengers),
    waiting_vehicles: waiting.sum(group => group.vehicles),
  }
}

fn count_relief(groups: [Group], sailing_id: Int) -> Relief {
  taken = groups.filter(group => group.given_sailing_id == some(sailing_id))
  Relief { sailing_id, parties: taken.sum(group => group.parties) }
}

// Only the parties in the view are counted.
fn with_counts(edit tx: Tx, view: View, stored: Stored) -> Disruption {
  groups = tx.all<Group>("""
    select lost_sailing_id, given_sailing_id, count(*) as parties,
      coalesce(sum(passengers), 0)::bigint as passengers,
      coalesce(sum(vehicles), 0)::bigint as vehicles
    from {view.disrupted_parties()} where disruption_id = {stored.id}
    group by lost_sailing_id, given_sailing_id
    """)

  Disruption {
    id: stored.id,
    reason: stored.reason,
    canceled: stored.canceled_ids.map(id => count_canceled(groups, id)),
    relief: stored.relief_ids.map(id => count_relief(groups, id)),
  }
}

// Disruptions run one at a time, so their ids are in the order that they were saved.
fn list_disruptions(user: User, edit tx: Tx, paging: Paging) -> Page<Disruption> {
  view = user.view()
  page = tx.page<Stored>(access.disruptions(), "id desc", paging.page())
  Page { items: page.items.map(stored => with_counts(edit tx, view, stored)), next: page.next }
}

fn show_disruption(user: User, edit tx: Tx, id: Int) -> Disruption {
  with_counts(edit tx, user.view(), error.found(tx.find<Stored>(access.disruptions(), id)))
}

// ## Declaring

type SailingIds = List<Int> where 1 <= it.size <= 200
type NewSailings = List<NewSailing> where it.size <= 20

data NewDisruption is Json { reason: Name, cancel: SailingIds, relief: NewSailings = [] }

fn declare(
  dispatcher: Dispatcher,
  edit tx: Tx,
  _: NoQuery,
  new: NewDisruption,
) -> Created<Disruption> {
  Created(carry_out(edit tx, dispatcher, new))
}

fn carry_out(edit tx: Tx, dispatcher: Dispatcher, new: NewDisruption) -> Disruption {
  for at, id in new.cancel {
    if new.cancel[..at].has(id) {
      fail error.with_field(error.bad_request("Sailing {id} is listed twice."), "cancel[{at}]")
    }
  }

  for at, sailing in new.relief {
    in_entry("relief", at, () => sailings.check_new(edit tx, sailing))
  }

  done = changes.disrupt(edit tx, dispatcher, new.cancel, new.relief)
  stored = record(edit tx, dispatcher, new.reason, done)
  with_counts(edit tx, access.full_view(dispatcher), stored)
}

// Notes where each party is now, since it may be moved again or withdrawn.
fn record(edit tx: Tx, dispatcher: Dispatcher, reason: Str, done: Disrupted) -> Stored {
  canceled_ids =
    done.lost.sorted_by(sailing => (sailing.departs_at, sailing.id)).map(sailing => sailing.id)
  stored = row.required(tx.execute_one<Stored>("""
    insert into {access.disruptions_to_add(dispatcher)} (reason, canceled_ids, relief_ids)
    values ({reason}, {canceled_ids}::bigint[], {done.relief_ids}::bigint[]) returning *
    """))

  for sailing in done.lost {
    record_parties(edit tx, dispatcher, stored.id, sailing.id, "id = any({sailing.booking_ids})")
  }

  // Anyone else who's on a relief sailing was already waiting.
  record_parties(edit tx, dispatcher, stored.id, none, "sailing_id = any({done.relief_ids})")
  stored
}

// It leaves alone any that are recorded already.
fn record_parties(
  edit tx: Tx,
  dispatcher: Dispatcher,
  id: Id<Disruptions>,
  lost_sailing_id: Int?,
  which: sql.Fragment<Bookings>,
) {
  view = access.full_view(dispatcher)
  tx.execute("""
    insert into {access.disrupted_parties_to_add(dispatcher)}
      (disruption_id, booking_id, lost_sailing_id, given_sailing_id, passengers, vehicles)
    select {id}, id, {lost_sailing_id}, case when status = 'booked' then sailing_id end,
      passenger_count, (select count(*) from {view.vehicles()} where booking_id = booking.id)
    from {view.bookings()} where {which}
    on conflict do nothing
    """)
}

// ## Trying it first

data ReliefPreview { parties: Int }
data Preview is Json { reason: Text, canceled: List<Canceled>, relief: List<ReliefPreview> }
Preview is row_ids.Searchable { skip reason }

// This does all that declaring does, so the two can't disagree, and then it's all undone.
fn preview(dispatcher: Dispatcher, edit tx: Tx, _: NoQuery, new: NewDisruption) -> Preview {
  claim if succeeds { Tx.rollback called }

  tried = carry_out(edit tx, dispatcher, new)
  tx.rollback()
  Preview {
    reason: tried.reason,
    canceled: tried.canceled,
    relief: tried.relief.map(sailing => ReliefPreview { parties: sailing.parties }),
  }
}
