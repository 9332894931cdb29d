// The fleet. A vessel is added along with its decks, and doesn't change afterward.
import error
import json { Json }
import sql { Row }
import server/db { Page, Tx }
import server/http { Created, SignedIn }
import server/row_ids { Id }
import server/verbs { Verbs }
import ./access { Decks, Dispatcher, Vessels }
import ./common { NoQuery, Centimeters, Kilograms, Name, Paging }

pub fn add_routes(edit router: http.Router<Text>) {
  router.query("GET /vessels", list_vessels)
  router.query("GET /vessels/:id", show_vessel)
  router.change("POST /vessels", create_vessel)
}

data Deck is Json, Row {
  id: Id<Decks>,
  name: Text,
  max_height_cm: Int,
  max_weight_kg: Int,
  lane_cm: Int,
}

data Vessel is Json { id: Id<Vessels>, name: Text, max_passengers: Int, decks: List<Deck> = [] }
Vessel is Row { skip decks }
Vessel is row_ids.Searchable

fn with_decks(edit tx: Tx, take vessel: Vessel) -> Vessel {
  decks = tx.all<Deck>("select * from {access.decks()} where vessel_id = {vessel.id} order by id")
  Vessel { ..vessel, decks }
}

fn list_vessels(_: SignedIn<Text>, edit tx: Tx, paging: Paging) -> Page<Vessel> {
  page = tx.page<Vessel>(access.vessels(), "id", paging.page())
  Page { items: page.items.map(vessel => with_decks(edit tx, vessel)), next: page.next }
}

fn show_vessel(_: SignedIn<Text>, edit tx: Tx, id: Int) -> Vessel {
  with_decks(edit tx, error.found(tx.find<Vessel>(access.vessels(), id)))
}

data NewDeck is Json {
  name: Name,
  max_height_cm: Centimeters,
  max_weight_kg: Kilograms,  // of all of its vehicles together
  lane_cm: Centimeters,      // the combined length of its lanes
}

type NewDecks = List<NewDeck> where it.size <= 20
type PassengerLimit = Int where 0 <= it <= 100_000
data NewVessel is Json { name: Name, max_passengers: PassengerLimit, decks: NewDecks }

fn create_vessel(
  dispatcher: Dispatcher,
  edit tx: Tx,
  _: NoQuery,
  new: NewVessel,
) -> Created<Vessel> {
  vessel = tx.execute_one<Vessel>("""
    insert into {access.vessels_to_change(dispatcher)} (name, max_passengers)
    values ({new.name}, {new.max_passengers}) on conflict (name) do nothing returning *
    """)
    else fail error.conflict("A vessel already has that name.", code: "name_taken")

  for deck in new.decks {
    added = tx.execute_and_count("""
      insert into {access.decks_to_change(dispatcher)}
        (vessel_id, name, max_height_cm, max_weight_kg, lane_cm)
      values ({vessel.id}, {deck.name}, {deck.max_height_cm}, {deck.max_weight_kg}, {deck.lane_cm})
      on conflict (vessel_id, name) do nothing
      """)
    if added == 0 {
      fail error.bad_request("Two of the decks have the same name.")
    }
  }

  Created(with_decks(edit tx, vessel))
}
