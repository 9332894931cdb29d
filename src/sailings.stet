// The routes that show the timetable and change it.
import error
import json { Json }
import sql { Row }
import server/db { Page, Tx }
import server/http { Created, SignedIn }
import server/row
import server/row_ids { Id }
import server/verbs { Verbs }
import ./access { Dispatcher, Sailings }
import ./changes
import ./common { NoQuery, NoFields, NewSailing, Paging, PortCode }
import ./sales
import ./stowage { Room }

pub fn add_routes(edit router: http.Router<Text>) {
  router.query("GET /sailings", list_sailings)
  router.query("GET /sailings/:id", show_sailing)
  router.with(changes.route_limits, group => {
    group.change("POST /sailings", schedule_sailing)
    group.change("POST /sailings/:id/delay", delay_sailing)
    group.change("POST /sailings/:id/cancel", cancel_sailing)
  })
}

pub data Sailing {
  id: Id<Sailings>,
  vessel_id: Int,
  origin: Text,
  destination: Text,
  departs_at: Moment,
  first_departs_at: Moment,  // The time that it was first scheduled for, which is only for display.
  is_canceled: Bool,
  room: Room? = none,  // A canceled sailing has none.
  is_held: Bool = false,
}

pub Sailing is Json

pub Sailing is Row {
  skip room
  skip is_held
}

pub Sailing is row_ids.Searchable

fn timetable() -> sql.Rows<Sailing> {
  """
    select id, vessel_id, origin, destination, departs_at, is_canceled,
      coalesce(first_departs_at, departs_at) as first_departs_at
    from {access.sailings()}
    """
}

fn with_room(edit tx: Tx, take sailing: Sailing) -> Sailing {
  if sailing.is_canceled { return sailing }

  on_sale = sales.on_sale(edit tx, sailing.id.value, sailing.vessel_id, sailing.departs_at)
  Sailing { ..sailing, room: on_sale.room, is_held: on_sale.is_held }
}

data Search is http.Query {
  origin: PortCode? = none,
  destination: PortCode? = none,
  from: Moment? = none,  // If it's left out, the list starts now.
}

fn list_sailings(_: SignedIn<Text>, edit tx: Tx, search: Search, paging: Paging) -> Page<Sailing> {
  var rows = timetable().where("departs_at >= {search.from else Clock.now()}")
  if search.origin is some(code) { rows = rows.where("origin = {code}") }
  if search.destination is some(code) { rows = rows.where("destination = {code}") }
  page = tx.page<Sailing>(rows, "departs_at, id", paging.page())
  Page { items: page.items.map(sailing => with_room(edit tx, sailing)), next: page.next }
}

fn show_sailing(_: SignedIn<Text>, edit tx: Tx, id: Int) -> Sailing {
  with_room(edit tx, error.found(tx.find<Sailing>(timetable(), id)))
}

// RFC 3339 can't write a later time, and an offset from UTC could get one past its parser.
const start_of_year_10000 = Moment.from_seconds(253_402_300_800)

fn check_time(departs_at: Moment) {
  if departs_at <= Clock.now() { fail error.bad_request("That departure time has passed.") }
  if departs_at >= start_of_year_10000 { fail error.bad_request("That's after the year 9999.") }
}

// Fails with 400 or 404 if it couldn't run, whatever else is on the timetable.
pub fn check_new(edit tx: Tx, new: NewSailing) {
  if new.origin == new.destination {
    fail error.bad_request("A sailing needs two different ports.")
  }

  check_time(new.departs_at)
  if tx.one<Int>("select id from {access.vessels()} where id = {new.vessel_id}") is none {
    fail error.not_found("There's no such vessel.")
  }
}

fn schedule_sailing(
  dispatcher: Dispatcher,
  edit tx: Tx,
  _: NoQuery,
  new: NewSailing,
) -> Created<Sailing> {
  check_new(edit tx, new)
  id = changes.schedule_sailing(edit tx, dispatcher, new)
  Created(with_room(edit tx, row.required(tx.find<Sailing>(timetable(), id))))
}

data Delay is Json { departs_at: Moment }

fn delay_sailing(
  dispatcher: Dispatcher,
  edit tx: Tx,
  _: NoQuery,
  id: Int,
  delay: Delay,
) -> Sailing {
  check_time(delay.departs_at)
  changes.delay_sailing(edit tx, dispatcher, id, delay.departs_at)
  with_room(edit tx, row.required(tx.find<Sailing>(timetable(), id)))
}

// The sailing is canceled and its parties are rebooked together, or not at all.
fn cancel_sailing(
  dispatcher: Dispatcher,
  edit tx: Tx,
  _: NoQuery,
  _: NoFields,
  id: Int,
) -> changes.CancellationCounts {
  changes.cancel_sailing(edit tx, dispatcher, id)
}
