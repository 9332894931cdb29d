// These find each route by themselves, including any that's added later.
import server/access_test { Customer }
import server/request_search
import server/scenarios
import server/test_db
import ./helpers {
  TestDeck, TestVehicle, add_agency, add_agent_at, add_booking, add_sailing, add_vessel, cancel,
  dispatcher, prioritize, with_server,
}

with scenarios

// The agency ends up with one party that was rebooked, one that's waiting and one that never moved.
fn set_up_agency(name: Str) -> Customer {
  agent = add_agent_at(add_agency("{name} travel"), name)
  _ = dispatcher().post("/accounts", `{"name":"night shift","role":"dispatcher"}`)
  port = name.upper_ascii()
  (large, small) = (add_vessel("{name} I"), add_vessel("{name} II", 2, [TestDeck { lane_cm: 500 }]))
  (lost, _) = (add_sailing(large, 10, port), add_sailing(small, 12, port))

  vehicle = TestVehicle { passengers: ["{name}'s driver"] }
  ids = List.filled_by(2, _ => add_booking(agent, lost, [vehicle], on_foot: 1))
  prioritize(ids[1], 1)
  _ = cancel(lost)
  _ = add_booking(agent, add_sailing(large, 14, "MULL", port), [vehicle])
  _ = agent.get("/bookings?after={agent.get("/bookings?limit=1").text_at("next")}")

  Customer {
    people: [agent],
    staff: [dispatcher()],
    staff_only: [
      "/agencies", "/accounts/*", "/stranded", "/bookings/:id/priority", "/sailings/:id/cancel",
    ],
    never_changes: [
      ([agent], "select * from vessel"),
      ([agent], "select * from deck"),
      ([agent], "select * from sailing"),
      ([agent], "select id, priority from booking where priority <> 0"),
    ],
  }
}

test "each route keeps agencies apart" {
  set_time_limit(5m)
  access_test.run(
    with_server,
    set_up_agency,
    [:shared("/vessels/*"), :shared("/sailings/*"), :shared_input("POST /bookings", "sailing_id")],
    read_rows: test_db.rows,
  )
}

test "no request breaks a rule of the database, or gets a 500" (seed: request_search.Seed) {
  set_time_limit(5m)
  request_search.run(with_server, seed, set_up_agency)
}
