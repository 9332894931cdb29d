// What the scenes share. A scene runs the real server beside an empty database, on a simulated
// network and clock.
import json { Json }
import sql
import time
import server/db { Schema }
import server/scenarios { Reply, TestClient, as_user, move_clock }
import server/test_db
import ./database
import ./main

const admin_token: Str = "the admin's token for tests"

pub fn with_server(scene: fn()) {
  test_db.run(main.main, database.Migrations.steps, settings: ["ADMIN_TOKEN={admin_token}"], scene)
}

// The database has had only these `steps` when `rows` are added. The server runs the rest.
pub fn with_old_rows(steps: [db.Step], rows: Sql, scene: fn()) {
  test_db.run(main.main, steps, settings: ["ADMIN_TOKEN={admin_token}"], inserts: [rows], scene)
}

pub fn with_token(name: Str, token: Str) -> TestClient {
  as_user(name).with_header("authorization", "Bearer {token}")
}

pub fn dispatcher() -> TestClient { with_token("admin", admin_token) }

pub fn created_id(reply: Reply) -> Int {
  expect reply.status() == 201
  reply.int_at("id")
}

pub fn add_agency(name: Str) -> Int {
  created_id(dispatcher().post("/agencies", json.object().put("name", name).finish()))
}

pub fn add_agent_at(agency_id: Int, name: Str) -> TestClient {
  body = json.object().put("name", name).put("role", "agent").put("agency_id", agency_id).finish()
  id = created_id(dispatcher().post("/accounts", body))
  with_token(name, dispatcher().post("/accounts/{id}/token", "").text_at("token"))
}

// Adds an agent, and an agency that's named after them.
pub fn add_agent(name: Str) -> TestClient { add_agent_at(add_agency("{name} travel"), name) }

pub data TestDeck is Json {
  name: Text = "main",
  max_height_cm: Int = 450,
  max_weight_kg: Int = 100_000,
  lane_cm: Int = 10_000,
}

pub fn vessel_json(name: Str, max_passengers: Int, decks: List<TestDeck>) -> Text {
  json.object().put("name", name).put("max_passengers", max_passengers).put("decks", decks).finish()
}

pub fn add_vessel(
  name: Str,
  max_passengers: Int = 100,
  decks: List<TestDeck> = [TestDeck {}],
) -> Int {
  created_id(dispatcher().post("/vessels", vessel_json(name, max_passengers, decks)))
}

pub fn add_vessel_for(cars: Int) -> Int {
  add_vessel("For {cars}", 100, [TestDeck { lane_cm: cars * 500 }])
}

// A scene begins at hour 9, on 2027-03-01. Hours past 23 are on the days that follow.
pub fn time_at(hour: Int) -> Moment { Moment.from_seconds(1_803_859_200) + 1h * hour }

pub fn set_clock(hour: Int, past: Duration) { move_clock(time_at(hour) + past - Clock.now()) }

pub fn sailing_json(
  vessel_id: Int,
  hour: Int,
  origin: Str = "OBAN",
  destination: Str = "MULL",
) -> Text {
  json.object()
    .put("vessel_id", vessel_id)
    .put("origin", origin)
    .put("destination", destination)
    .put("departs_at", time.Timestamp.of(time_at(hour)).format_fixed(0))
    .finish()
}

pub fn add_sailing(
  vessel_id: Int,
  hour: Int,
  origin: Str = "OBAN",
  destination: Str = "MULL",
) -> Int {
  created_id(dispatcher().post("/sailings", sailing_json(vessel_id, hour, origin, destination)))
}

// The ids on one page of a list, in order.
pub fn listed_ids(page: Reply) -> List<Int> {
  List.filled_by(page.int_at("items.size"), i => page.int_at("items.{i}.id"))
}

// With its gap, the default takes five lane meters.
pub data TestVehicle is Json {
  length_cm: Int = 450,
  height_cm: Int = 150,
  weight_kg: Int = 1500,
  passengers: List<Text> = ["Driver"],
}

pub const car = TestVehicle {}

pub fn booking_json(sailing_id: Int, vehicles: List<TestVehicle>, on_foot: Size = 0) -> Text {
  json.object()
    .put("sailing_id", sailing_id)
    .put("vehicles", vehicles)
    .put("foot_passengers", List.filled_by(on_foot, i => "Walker {i + 1}"))
    .finish()
}

pub fn try_booking(
  agent: TestClient,
  sailing_id: Int,
  vehicles: List<TestVehicle>,
  on_foot: Size = 0,
) -> Reply {
  agent.post("/bookings", booking_json(sailing_id, vehicles, on_foot))
}

pub fn add_booking(
  agent: TestClient,
  sailing_id: Int,
  vehicles: List<TestVehicle>,
  on_foot: Size = 0,
) -> Int {
  created_id(try_booking(agent, sailing_id, vehicles, on_foot))
}

pub fn withdraw_booking(client: TestClient, booking_id: Int) -> Reply {
  client.post("/bookings/{booking_id}/withdraw", "")
}

pub fn prioritize(booking_id: Int, priority: Int) {
  body = json.object().put("priority", priority).finish()
  expect dispatcher().put("/bookings/{booking_id}/priority", body).int_at("priority") == priority
}

pub fn cancel(sailing_id: Int) -> Reply { dispatcher().post("/sailings/{sailing_id}/cancel", "") }

pub fn delay_json(hour: Int, past: Duration = 0s) -> Text {
  json.object().put("departs_at", "{time_at(hour) + past}").finish()
}

pub fn delay(sailing_id: Int, hour: Int, past: Duration = 0s) -> Reply {
  dispatcher().post("/sailings/{sailing_id}/delay", delay_json(hour, past))
}

// Each relief sailing comes from `sailing_json`.
pub fn disruption_json(cancel: List<Int>, relief: List<Text> = []) -> Text {
  body = json.object().put("reason", "Gale").put("cancel", cancel)
  if relief.is_empty() { return body.finish() }
  sailings = relief.map(text => json.try_decode<json.Tree>(text) else panic("it's JSON"))
  body.put("relief", sailings).finish()
}

// The sailing that a party is booked on, or none if it's waiting.
pub fn sailing_of(booking_id: Int) -> Int? {
  booking = dispatcher().get("/bookings/{booking_id}")
  if booking.text_at("status") == "waiting" { return none }
  expect booking.text_at("status") == "booked"
  booking.int_at("sailing_id")
}

// All that a dispatcher can see of the sailings, bookings and disruptions. It reads nothing else,
// because a simulation tries fewer faults the longer that its scene is.
pub fn snapshot() -> List<Text> {
  ["/sailings", "/bookings", "/disruptions"].map(path => dispatcher().get(path).body)
}

// One vessel sails at 12:00, 14:00 and 16:00, and takes two cars and ten passengers. The 12:00 is
// full, with Blue's car P and then Red's car Q, and the others are empty.
pub data Day {
  blue: TestClient,
  red: TestClient,
  vessel: Int,
  noon: Int,
  two: Int,
  four: Int,
  p: Int,
  q: Int,
}

// Blue and Red are the same agent unless it's asked for two, which keeps a simulation short.
pub fn with_day(has_two_agencies: Bool = false, scene: fn(Day)) {
  with_server(() => {
    blue = add_agent("blue")
    red = if has_two_agencies { add_agent("red") } else { blue }
    vessel = add_vessel("Puffin", 10, [TestDeck { lane_cm: 1000 }])
    (noon, two, four) = (add_sailing(vessel, 12), add_sailing(vessel, 14), add_sailing(vessel, 16))
    (p, q) = (add_booking(blue, noon, [car]), add_booking(red, noon, [car]))
    scene(Day { blue, red, vessel, noon, two, four, p, q })
  })
}

// This party fits on `tight_decks` to the centimeter and the kilogram, with every third car on the
// same deck, but the search gives up on it.
pub fn hard_convoy() -> List<TestVehicle> { List.filled_by(30, at => convoy_car(at)) }

fn convoy_car(at: Int) -> TestVehicle {
  TestVehicle { length_cm: 350 + 7 * at.pow(2) % 199, weight_kg: 1000 + 13 * at.pow(3) % 997 }
}

pub const tight_decks: List<TestDeck> = List.filled_by(3, deck => {
  share = List.filled_by(10, at => convoy_car(3 * at + deck))
  TestDeck {
    name: "Deck {deck}",
    lane_cm: share.sum(vehicle => vehicle.length_cm + 50),
    max_weight_kg: share.sum(vehicle => vehicle.weight_kg),
  }
})

pub const roomy_decks: List<TestDeck> = [TestDeck { lane_cm: 20_000 }]

// This party misses `odd_decks` by the centimeter that each wastes, since its lengths are all even.
// The search gives up before it finds that out, unless the decks already have a vehicle.
pub const even_convoy: List<TestVehicle> =
  List.filled_by(30, at => TestVehicle { length_cm: if at == 0 { 352 } else { 350 + 6 * at } })

pub const odd_decks: List<TestDeck> =
  List.filled_by(3, deck => TestDeck { name: "Deck {deck}", lane_cm: 4871 })
