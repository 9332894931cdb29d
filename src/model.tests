// Runs a day of random requests on the server and on a slow, plain model of the spec. After every
// change, the model takes each waiting party in turn, and tries it on the whole timetable.
import random
import server/scenarios { TestClient }
import server/test_db
import ./helpers {
  TestDeck, TestVehicle, add_agent, add_sailing, add_vessel, cancel, car, prioritize, try_booking,
  with_server,
}

with scenarios

const truck = TestVehicle { length_cm: 950, height_cm: 400, weight_kg: 6000 }

// The tallest vehicle comes first, since it's the first to get a deck.
const convoys: List<List<TestVehicle>> = [[], [car], [car], [car, car], [truck], [truck, car]]

data ModelVessel { max_passengers: Int, decks: List<TestDeck> }

// Each has two decks, the lower first. Lane space, weight and passengers all run out on some.
const fleet: List<ModelVessel> = [
  ModelVessel {
    max_passengers: 12,
    decks: [
      TestDeck { name: "low", max_height_cm: 200, lane_cm: 1000 },
      TestDeck { lane_cm: 2000, max_weight_kg: 9000 },
    ],
  },
  ModelVessel {
    max_passengers: 5,
    decks: [
      TestDeck { name: "low", max_height_cm: 150, max_weight_kg: 1500 },
      TestDeck { max_height_cm: 399, lane_cm: 1499 },
    ],
  },
]

data ModelSailing { vessel: Int, hour: Int, destination: Text, is_canceled: Bool = false }
type Place = aboard(decks: List<Int>) | waiting | withdrawn

data ModelParty {
  vehicles: List<TestVehicle>,
  on_foot: Size,
  sailing: Int,
  place: Place = :waiting,
  priority: Int = 0,
}

// Each thing's id on the server is one more than its position here.
data Model { sailings: List<ModelSailing> = [], parties: List<ModelParty> = [], moves: Int = 0 }

fn Model.is_oversold(self, sailing: Int) -> Bool {
  vessel = fleet[@sailings[sailing].vessel]
  var people = 0, loads = List.filled(2, List<TestVehicle>())
  for party in @parties {
    if party.sailing == sailing and party.place is :aboard(decks) {
      people += party.on_foot + party.vehicles.sum(vehicle => vehicle.passengers.size)
      for at, vehicle in party.vehicles { loads[decks[at]].push(vehicle) }
    }
  }

  people > vessel.max_passengers or [0, 1].any(at => {
    loads[at].any(vehicle => vehicle.height_cm > vessel.decks[at].max_height_cm)
      or loads[at].sum(vehicle => vehicle.length_cm + 50) > vessel.decks[at].lane_cm
      or loads[at].sum(vehicle => vehicle.weight_kg) > vessel.decks[at].max_weight_kg
  })
}

fn Model.try_boarding(edit self, party: Int, sailing: Int) -> Bool {
  before = copy @parties[party]
  for decks in [[0, 0], [0, 1], [1, 0], [1, 1]] {
    @parties[party].sailing = sailing
    @parties[party].place = :aboard(copy decks[..before.vehicles.size])
    if not @is_oversold(sailing) { return true }
  }

  @parties[party] = before
  false
}

fn Model.rebook(edit self) {
  by_rank = List.filled_by(@parties.size, at => at).sorted_by(at => -@parties[at].priority)
  by_time = List.filled_by(@sailings.size, at => at).sorted_by(at => @sailings[at].hour)
  for party in by_rank {
    if @parties[party].place != :waiting { continue }
    lost = copy @sailings[@parties[party].sailing]
    for at in by_time {
      other = copy @sailings[at]
      is_of_use =
        not other.is_canceled and other.hour > lost.hour and other.destination == lost.destination
      if is_of_use and @try_boarding(party, at) {
        @moves += 1
        break
      }
    }
  }
}

fn Model.schedule(edit self, edit rng: random.Rng) {
  new = ModelSailing {
    vessel: rng.below(2),
    hour: 10 + rng.below(14),
    destination: if rng.below(5) == 0 { "COLL" } else { "MULL" },
  }

  if @sailings.any(
    other => not other.is_canceled and other.vessel == new.vessel and other.hour == new.hour
  ) {
    return
  }

  // A request that's refused may use up an id, so the test sends none for a sailing.
  expect add_sailing(new.vessel + 1, new.hour, "OBAN", new.destination) == @sailings.size + 1
  @sailings.push(new)
}

fn Model.book(edit self, edit rng: random.Rng, agent: TestClient) {
  sailing = rng.below(@sailings.size)
  vehicles = convoys[rng.below(convoys.size)]
  on_foot: Size = rng.below(2) + if vehicles.is_empty() { 1 } else { 0 }
  @parties.push(ModelParty { vehicles, on_foot, sailing })
  fits = not @sailings[sailing].is_canceled and @try_boarding(@parties.size - 1, sailing)
  if not fits { _ = @parties.pop() }
  expect try_booking(agent, sailing + 1, vehicles, on_foot).status() == if fits { 201 } else { 409 }
}

fn Model.cancel_sailing(edit self, sailing: Int) {
  expect cancel(sailing + 1).status() == if @sailings[sailing].is_canceled { 409 } else { 200 }
  @sailings[sailing].is_canceled = true
  for edit party in @parties {
    if party.sailing == sailing and party.place is :aboard(_) { party.place = :waiting }
  }
}

fn Model.take_step(edit self, edit rng: random.Rng, agent: TestClient) {
  match rng.below(20) {
    0..=1 => @schedule(edit rng)
    2..=3 => @cancel_sailing(rng.below(@sailings.size))
    4..=5 if not @parties.is_empty() => {
      party = rng.below(@parties.size)
      expect agent.post("/bookings/{party + 1}/withdraw", "").status() == 200
      @parties[party].place = :withdrawn
    }
    6..=9 if not @parties.is_empty() => {
      party = rng.below(@parties.size)
      @parties[party].priority = rng.below(3)
      prioritize(party + 1, @parties[party].priority)
    }
    else => @book(edit rng, agent)
  }

  @rebook()
}

fn Model.lines(self) -> List<Text> {
  @parties.map(party => {
    first_deck_id = 2 * @sailings[party.sailing].vessel + 1
    match party.place {
      :aboard(decks) =>
        "booked {party.sailing + 1} {decks.map(at => "{first_deck_id + at}").join(",")}"
      :waiting => "waiting {party.sailing + 1} "
      :withdrawn => "withdrawn {party.sailing + 1} "
    }
  })
}

fn stored_lines() -> List<Text> {
  test_db.rows("""
    select status, sailing_id,
      (select string_agg(deck_id::text, ',' order by id) from vehicle where booking_id = booking.id)
    from booking order by id
    """)
    .map(cells => cells.map(cell => cell else "").join(" "))
}

test "the server agrees with a plain model" {
  set_time_limit(5m)
  var rng = random.new(each(0..12))
  with_server(() => {
    agent = add_agent("ann")
    for at, vessel in fleet {
      _ = add_vessel("Vessel {at}", vessel.max_passengers, vessel.decks)
    }

    var model = Model {}
    for _ in 0..4 { model.schedule(edit rng) }
    for _ in 0..150 {
      model.take_step(edit rng, agent)
      expect stored_lines() == model.lines()
    }

    expect model.moves > 0  // A day with no rebooking would show little.
  })
}
