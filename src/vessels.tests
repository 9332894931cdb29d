import server/scenarios { anonymous }
import ./helpers { TestDeck, add_agent, add_vessel, dispatcher, vessel_json, with_server }

with scenarios

test "dispatchers add vessels, and agents can look them up" {
  with_server(() => {
    ann = add_agent("ann")
    id = add_vessel("Puffin", 80, [TestDeck {}, TestDeck { name: "upper", max_height_cm: 190 }])
    _ = add_vessel("Tern", 12, [])

    vessel = ann.get("/vessels/{id}")
    expect vessel.int_at("max_passengers") == 80
    expect vessel.json_at("decks.1")
      == `{"id":2,"name":"upper","max_height_cm":190,"max_weight_kg":100000,"lane_cm":10000}`

    fleet = ann.get("/vessels")
    expect fleet.int_at("items.0.decks.size") == 2 and fleet.int_at("items.1.decks.size") == 0
    expect ann.get("/vessels/9").status() == 404
    expect ann.post("/vessels", vessel_json("Gull", 1, [])).status() == 403
    expect anonymous().get("/vessels").status() == 401
  })
}

test "a vessel that's refused leaves nothing behind" {
  with_server(() => {
    _ = add_vessel("Puffin")
    for (body, status) in [
      (vessel_json("Puffin", 1, []), 409),
      (vessel_json("Gull", -1, []), 400),
      (vessel_json("Gull", 1, [TestDeck { lane_cm: 0 }]), 400),
      (vessel_json("Gull", 1, [TestDeck {}, TestDeck {}]), 400),
    ] {
      expect dispatcher().post("/vessels", body).status() == status
    }

    expect dispatcher().get("/vessels").int_at("items.size") == 1
  })
}

test "a vessel may reach each limit, but not pass it" {
  with_server(() => {
    decks = List.filled_by(21, at => {
      TestDeck { name: "Deck {at}", lane_cm: 10_000_000, max_weight_kg: 1_000_000_000 }
    })

    for body in [
      vessel_json("Gull", 1, decks),
      vessel_json("Gull", 100_001, []),
      vessel_json("Gull", 1, [TestDeck { lane_cm: 10_000_001 }]),
      vessel_json("Gull", 1, [TestDeck { max_weight_kg: 1_000_000_001 }]),
    ] {
      expect dispatcher().post("/vessels", body).status() == 400
    }

    expect dispatcher().post("/vessels", vessel_json("Gull", 100_000, decks[..20])).status() == 201
  })
}
