// These find each route by themselves, including any that's added later.
import server/access_test { Customer }
import server/db
import server/request_search
import server/scenarios { Reply, TestClient, anonymous }
import server/test_db
import server/two_worlds
import ./helpers {
  TestDeck, TestVehicle, add_agency, add_agent_at, add_booking, add_sailing, add_vessel, cancel,
  add_agent, car, created_id, dispatcher, disruption_json, sailing_json, try_booking, prioritize,
  delay, with_server,
}

with scenarios

// The agency ends up with one party that was rebooked, one that's waiting and one that never moved.
fn set_up_agency(name: Str) -> Customer {
  agent = add_agent_at(add_agency("{name} travel"), name)
  _ = dispatcher().post("/accounts", `{"name":"night shift","role":"dispatcher"}`)
  port = name.upper_ascii()
  (large, small) = (add_vessel("{name} I"), add_vessel("{name} II", 2, [TestDeck { lane_cm: 500 }]))
  (lost, _) = (add_sailing(large, 10, port), add_sailing(small, 12, port))

  vehicle = TestVehicle { passengers: ["{name}'s driver"] }
  ids = List.filled_by(2, _ => add_booking(agent, lost, [vehicle], on_foot: 1))
  prioritize(ids[1], 1)
  _ = cancel(lost)
  late = add_sailing(large, 14, "MULL", port)
  _ = add_booking(agent, late, [vehicle])
  _ = delay(late, 15)

  // A disruption moves one more to a relief sailing.
  stormy = add_sailing(large, 16, port, "COLL")
  _ = add_booking(agent, stormy, [vehicle])
  gale = disruption_json(
    [stormy, add_sailing(large, 17, port, "COLL")],
    [sailing_json(large, 18, port, "COLL")],
  )
  _ = dispatcher().post("/disruptions/preview", gale)
  _ = dispatcher().post("/disruptions", gale)

  _ = agent.get("/bookings?after={agent.get("/bookings?limit=1").text_at("next")}")
  _ = agent.get("/sailings?after={agent.get("/sailings?limit=1").text_at("next")}")

  Customer {
    people: [agent],
    staff: [dispatcher()],
    staff_only: [
      "/agencies", "/accounts/*", "/stranded", "/bookings/:id/priority", "/sailings/:id/cancel",
      "/sailings/:id/delay", "POST /disruptions", "/disruptions/preview",
    ],
    never_changes: [
      ([agent], "select * from vessel"),
      ([agent], "select * from deck"),
      ([agent], "select * from sailing"),
      ([agent], "select * from disruption"),
      ([agent], "select * from disrupted_party"),
      ([agent], "select id, priority from booking where priority <> 0"),
    ],
  }
}

test "each route keeps agencies apart" {
  set_time_limit(5m)
  access_test.run(
    with_server,
    set_up_agency,
    [
      :shared("/vessels/*"),
      :shared("/sailings/*"),
      :shared_input("POST /bookings", "sailing_id"),
      :shared_input("GET /disruptions/:id", "id"),
      :shared_reply("GET /disruptions"),
    ],
    read_rows: test_db.rows,
  )
}

test "no request breaks a rule of the database, or gets a 500" (seed: request_search.Seed) {
  set_time_limit(5m)
  request_search.run(with_server, seed, set_up_agency)
}

// Each of these plays a scene twice, with a difference in Ann's bookings, and then has Bo try every
// route in both. The room that's left is no secret, and nor is how many ids have been used up.

const bos_searches: List<Text> = [
  "/bookings?limit=1", "/bookings?status=waiting", "/bookings?sailing_id=1", "/bookings?holding=2",
  "/bookings?disruption_id=1",
]

fn with_priority(priority: Int, take booking: Reply) -> Reply {
  prioritize(booking.int_at("id"), priority)
  booking
}

test "an agent can't tell who travels with another agency, in what, or at what priority" {
  set_time_limit(5m)
  is_stranded = each(false, true)
  two_worlds.run(with_server, worlds => {
    (ann, bo) = (add_agent("ann"), add_agent("bo"))
    vessel = add_vessel("Puffin", 100, [TestDeck { lane_cm: 1000 }])
    (first, second) = (add_sailing(vessel, 10), add_sailing(vessel, 12))
    _ = add_booking(bo, second, [car])

    // The two parties take up the same room.
    van = TestVehicle { length_cm: 600, height_cm: 260, weight_kg: 2500, passengers: ["Ada"] }
    bike = TestVehicle { length_cm: 300, height_cm: 120, weight_kg: 500, passengers: [] }
    _ = worlds.secretly_either(
      owner: ann,
      outsiders: [bo, anonymous()],
      () => with_priority(0, try_booking(ann, first, [car, car])),
      () => with_priority(9, try_booking(ann, first, [van, bike], on_foot: 1)),
    )

    // When Bo then withdraws, it's his request that rebooks Ann's party.
    if is_stranded { _ = cancel(first) }
    worlds.also_get(bos_searches)
  })
}

test "an agent can't tell which agency has a booking, or holds a sailing" {
  set_time_limit(5m)
  two_worlds.run(with_server, worlds => {
    (ann, bo, cy) = (add_agent("ann"), add_agent("bo"), add_agent("cy"))
    lost = add_sailing(add_vessel("Puffin"), 10)
    held = add_sailing(add_vessel("Tern", 100, [TestDeck { lane_cm: 500 }]), 12)
    _ = worlds.secretly_either(
      owner: ann,
      outsiders: [bo, anonymous()],
      () => try_booking(ann, lost, [car, car]),
      () => try_booking(cy, lost, [car, car]),
    )

    _ = add_booking(bo, lost, [car, car])
    _ = cancel(lost)

    // A party that's hard enough to hold a sailing has too many ids to try in every route.
    with db.Pool = db.new_pool(), db.Db = test_db.of_scene() {
      expect db.execute(db.unchecked("insert into hold values (2, 1)")) == 1
    }

    expect try_booking(bo, held, [car]).text_at("code") == "held"
    worlds.also_get(bos_searches)
  })
}

test "an agent can't tell that another agency has a party waiting, except by a gap in the ids" {
  set_time_limit(5m)
  is_disruption = each(false, true)
  two_worlds.run(
    with_server,
    worlds => {
      (ann, bo) = (add_agent("ann"), add_agent("bo"))
      lost = add_sailing(add_vessel("Puffin"), 10)
      next = add_sailing(add_vessel("Tern", 100, [TestDeck { lane_cm: 500 }]), 12)
      for sailing in [lost, next] { _ = add_booking(bo, sailing, [car]) }
      _ = worlds.secretly(
        owner: ann,
        outsiders: [bo, anonymous()],
        () => with_priority(9, try_booking(ann, lost, [car, car])),
      )

      if is_disruption {
        _ = created_id(dispatcher().post("/disruptions", disruption_json([lost])))
      } else {
        _ = cancel(lost)
      }

      worlds.also_get(bos_searches)
    },
    except: ["POST /bookings"],
  )
}
