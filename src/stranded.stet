// What dispatchers ask about the parties that are still waiting.
import json { Json }
import sql { Row }
import server/db { Page }
import server/http
import server/verbs { Verbs }
import ./access { Dispatcher }
import ./common { Paging }

pub fn add_routes(edit router: http.Router<Text>) { router.read("GET /stranded", list_stranded) }

// One agency's parties that are waiting because one sailing was canceled.
data Stranded is Json, Row {
  agency_id: Int,
  agency_name: Text,
  sailing_id: Int,
  origin: Text,
  destination: Text,
  departs_at: Moment,
  parties: Int,
  passengers: Int,
  vehicles: Int,
}

data Filter is http.Query { agency_id: Int? = none, sailing_id: Int? = none }

fn list_stranded(dispatcher: Dispatcher, filter: Filter, paging: Paging) -> Page<Stranded> {
  view = access.full_view(dispatcher)
  var waiting = view.bookings().where("status = 'waiting'")
  if filter.agency_id is some(id) { waiting = waiting.where("agency_id = {id}") }
  if filter.sailing_id is some(id) { waiting = waiting.where("sailing_id = {id}") }

  rows: sql.Rows<Stranded> = """
    select agency.id as agency_id, agency.name as agency_name,
      sailing.id as sailing_id, sailing.origin, sailing.destination, sailing.departs_at,
      count(*) as parties,
      coalesce(sum(booking.passenger_count), 0)::bigint as passengers,
      coalesce(sum(party.vehicles), 0)::bigint as vehicles
    from {waiting}
      join {access.agencies(dispatcher)} on agency.id = booking.agency_id
      join {access.sailings()} on sailing.id = booking.sailing_id
      cross join lateral (
        select count(*) as vehicles from {view.vehicles()}
        where vehicle.booking_id = booking.id) party
    group by agency.id, agency.name,
      sailing.id, sailing.origin, sailing.destination, sailing.departs_at
    """
  db.page<Stranded>(rows, "departs_at, sailing_id, agency_id", paging.page())
}
