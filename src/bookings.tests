import tasks
import server/scenarios { move_clock }
import ./helpers {
  TestDeck, TestVehicle, add_agency, add_agent, add_agent_at, add_booking, add_sailing, add_vessel,
  car, dispatcher, listed_ids, prioritize, try_booking, with_server, withdraw_booking,
}

with scenarios

test "each vehicle gets the lowest deck that takes it" {
  with_server(() => {
    vessel = add_vessel("Puffin", 10, [TestDeck {}, TestDeck { name: "upper", max_height_cm: 190 }])
    van = TestVehicle { height_cm: 191, passengers: ["Ada", "Bé \"B\", Jr."] }
    booking = try_booking(add_agent("ann"), add_sailing(vessel, 10), [van, car], on_foot: 1)
    expect booking.text_at("status") == "booked" and booking.int_at("passenger_count") == 4
    expect booking.int_at("vehicles.0.deck_id") == 1 and booking.int_at("vehicles.1.deck_id") == 2
    expect booking.text_at("vehicles.0.passengers.1") == "Bé \"B\", Jr."
    expect booking.text_at("foot_passengers.0") == "Walker 1"
  })
}

test "a sailing sells exactly its lane space, weight and certificate" {
  with_server(() => {
    vessel = add_vessel("Puffin", 4, [TestDeck { lane_cm: 1000, max_weight_kg: 3000 }])
    (ann, sailing) = (add_agent("ann"), add_sailing(vessel, 10))
    _ = add_booking(add_agent("bo"), sailing, [car], on_foot: 1)
    for vehicle in [
      TestVehicle { length_cm: 451 },
      TestVehicle { weight_kg: 1501 },
      TestVehicle { height_cm: 451 },
      TestVehicle { passengers: ["A", "B", "C"] },
    ] {
      expect try_booking(ann, sailing, [vehicle]).text_at("code") == "no_room"
    }

    _ = add_booking(ann, sailing, [TestVehicle { height_cm: 450 }], on_foot: 1)
    expect try_booking(ann, sailing, [], on_foot: 1).text_at("code") == "no_room"
    _ = add_booking(ann, add_sailing(vessel, 12), [car, car], on_foot: 2)
  })
}

test "a booking needs an agent, a party, and a sailing that hasn't left" {
  with_server(() => {
    (ann, sailing) = (add_agent("ann"), add_sailing(add_vessel("Puffin"), 10))
    expect try_booking(dispatcher(), sailing, [car]).status() == 403
    expect try_booking(ann, sailing, []).status() == 400
    expect try_booking(ann, sailing, [TestVehicle { weight_kg: 0 }]).status() == 400
    expect try_booking(ann, sailing, List.filled(51, car)).status() == 400
    expect try_booking(ann, sailing, [car], on_foot: 1000).status() == 400
    expect try_booking(ann, 9, [car]).status() == 404
    expect try_booking(ann, sailing, [TestVehicle { passengers: [] }]).status() == 201
    move_clock(1h)
    expect try_booking(ann, sailing, [car]).text_at("code") == "departed"
  })
}

test "agents see their own agency's bookings, and dispatchers everyone's" {
  with_server(() => {
    (blue, vessel) = (add_agency("Blue"), add_vessel("Puffin"))
    (ann, al, bo) = (add_agent_at(blue, "ann"), add_agent_at(blue, "al"), add_agent("bo"))
    (early, late) = (add_sailing(vessel, 10), add_sailing(vessel, 12))
    (anns, bos) = (add_booking(ann, early, [car]), add_booking(bo, late, [car]))
    expect al.get("/bookings/{anns}").status() == 200 and bo.get("/bookings/{anns}").status() == 404
    expect listed_ids(al.get("/bookings")) == [anns]
    expect listed_ids(al.get("/bookings?sailing_id={late}")).is_empty()
    expect listed_ids(dispatcher().get("/bookings")) == [anns, bos]
    expect listed_ids(dispatcher().get("/bookings?sailing_id={late}&status=booked")) == [bos]
  })
}

test "when agents grab the last spot at once, one of them gets it" {
  with_server(() => {
    vessel =
      each((2, TestDeck { lane_cm: 999 }), (2, TestDeck { max_weight_kg: 2999 }), (1, TestDeck {}))
    sailing = add_sailing(add_vessel("Puffin", vessel.0, [vessel.1]), 10)
    agents = [add_agent("ann"), add_agent("bo"), add_agent("cy")]
    replies =
      simulate(only: [], () => tasks.map_index(3, i => try_booking(agents[i], sailing, [car])))
    expect replies.map(reply => reply.status()).sorted() == [201, 409, 409]
    expect dispatcher().get("/bookings").int_at("items.size") == 1
  })
}

test "a retry doesn't book twice, even if a reply is lost" {
  with_server(() => {
    ann = add_agent("ann").with_header("idempotency-key", "k")
    sailing = add_sailing(add_vessel("Puffin"), 10)
    _ = simulate(only: [:lost_reply], () => try_booking(ann, sailing, [car]))
    expect try_booking(ann, sailing, [car]).status() == 201
    expect ann.get("/bookings").int_at("items.size") == 1
  })
}

test "an idempotency key can't be used again for another party" {
  with_server(() => {
    ann = add_agent("ann").with_header("idempotency-key", "k")
    sailing = add_sailing(add_vessel("Puffin"), 10)
    id = add_booking(ann, sailing, [car])
    again = try_booking(ann, sailing, [car], on_foot: 1)
    expect again.status() == 409 and again.text_at("code") == "key_reused"
    expect listed_ids(ann.get("/bookings")) == [id]
  })
}

test "a sailing shows the room that's left, and a withdrawal gives it back" {
  with_server(() => {
    (ann, bo) = (add_agent("ann"), add_agent("bo"))
    sailing = add_sailing(add_vessel("Puffin", 3), 10)
    empty = bo.get("/sailings/{sailing}").json_at("room")
    id = add_booking(ann, sailing, [car], on_foot: 2)
    expect bo.get("/sailings").json_at("items.0.room")
      == `{"passengers":0,"decks":[{"id":1,"height_cm":450,"lane_cm":9500,"weight_kg":98500}]}`

    expect withdraw_booking(bo, id).status() == 404
    expect ann.get("/bookings/{id}").int_at("vehicles.0.deck_id") == 1
    for client in [ann, ann, dispatcher()] {
      withdrawn = withdraw_booking(client, id)
      expect withdrawn.text_at("status") == "withdrawn"
      expect withdrawn.json_at("vehicles.0.deck_id") == "null"
      expect bo.get("/sailings/{sailing}").json_at("room") == empty
    }
  })
}

test "only a dispatcher sets a priority" {
  with_server(() => {
    (ann, sailing) = (add_agent("ann"), add_sailing(add_vessel("Puffin"), 10))
    id = add_booking(ann, sailing, [car])
    expect ann.put("/bookings/{id}/priority", `{"priority":9}`).status() == 403
    expect ann.post("/bookings", `{"sailing_id":1,"foot_passengers":["A"],"priority":9}`).status()
      == 400
    expect ann.get("/bookings/{id}").int_at("priority") == 0

    prioritize(id, 9)
    expect ann.get("/bookings/{id}").int_at("priority") == 9
    expect dispatcher().put("/bookings/{id}/priority", `{"priority":-1}`).status() == 400
    expect dispatcher().put("/bookings/9/priority", `{"priority":1}`).status() == 404
  })
}
