// Which sailing is held for a party whose fit can't be settled, and what the hold keeps.
import sql
import tasks
import server/scenarios { TestClient, move_clock }
import ./database
import ./helpers {
  TestDeck, TestVehicle, add_agent, add_booking, add_sailing, add_vessel, add_vessel_for, cancel,
  car, delay, dispatcher, even_convoy, hard_convoy, listed_ids, odd_decks, prioritize, roomy_decks,
  sailing_of, set_clock, tight_decks, try_booking, with_old_rows, with_server, withdraw_booking,
}

with scenarios

data ConvoyDay {
  agent: TestClient,
  large: Int,
  small: Int,
  ten: Int,
  noon: Int,
  two: Int,
  four: Int,
  convoys: List<Int>,
  single: Int,
  walker: Int,
}

// The large vessel sails at 10:00, and the small one at 12:00, 14:00 and 16:00. The convoys, a
// single car and a walker have booked the 10:00, in that order.
fn with_convoy_day(convoy_count: Size = 1, seats: Int = 40, scene: fn(ConvoyDay)) {
  with_server(() => {
    agent = add_agent("ann")
    large = add_vessel("Large", 200, [TestDeck { lane_cm: 50_000, max_weight_kg: 500_000 }])
    small = add_vessel("Small", seats, odd_decks)
    ten = add_sailing(large, 10)
    (noon, two, four) = (add_sailing(small, 12), add_sailing(small, 14), add_sailing(small, 16))
    convoys = List.filled_by(convoy_count, _ => add_booking(agent, ten, even_convoy))
    (single, walker) = (add_booking(agent, ten, [car]), add_booking(agent, ten, [], on_foot: 1))
    scene(ConvoyDay { agent, large, small, ten, noon, two, four, convoys, single, walker })
  })
}

// Each sailing that's held, in order of departure, with the booking that holds it.
fn holds() -> List<(Int, Int)> {
  var found = List<(Int, Int)>()
  timetable = dispatcher().get("/sailings?from=2027-03-01T00:00:00Z")
  for line, id in listed_ids(timetable) {
    holders = listed_ids(dispatcher().get("/bookings?holding={id}"))
    expect timetable.json_at("items.{line}.is_held") == "{not holders.is_empty()}"
    for holder in holders { found.push((id, holder)) }
  }

  found
}

fn is_held(sailing_id: Int) -> Bool {
  dispatcher().get("/sailings/{sailing_id}").json_at("is_held") == "true"
}

fn seats_on(sailing_id: Int) -> Int {
  dispatcher().get("/sailings/{sailing_id}").int_at("room.passengers")
}

test "a convoy holds only the earliest sailing that's in doubt, and the others stay open" {
  with_convoy_day(day => {
    _ = cancel(day.ten)
    expect holds() == [(day.noon, day.convoys[0])]
    expect sailing_of(day.single) == some(day.two)
    expect try_booking(day.agent, day.noon, [car]).text_at("code") == "held"
    expect try_booking(day.agent, day.four, [car]).status() == 201
  })
}

test "a second convoy holds the next sailing" {
  with_convoy_day(convoy_count: 2, day => {
    _ = cancel(day.ten)
    expect holds() == [(day.noon, day.convoys[0]), (day.two, day.convoys[1])]
    expect sailing_of(day.single) == some(day.four) and sailing_of(day.walker) == some(day.noon)
  })
}

test "a hold moves to an earlier sailing that's added, and ends if one takes the party" {
  with_convoy_day(day => {
    _ = cancel(day.ten)
    eleven = add_sailing(day.small, 11)
    expect holds() == [(eleven, day.convoys[0])]
    expect try_booking(day.agent, day.noon, [car]).status() == 201

    six = add_sailing(day.large, 18)
    expect sailing_of(day.convoys[0]) == some(six) and holds().is_empty()
  })
}

test "if a held sailing is canceled, the next one may leave at the same time" {
  with_convoy_day(day => {
    twin = add_sailing(add_vessel("Twin", 40, odd_decks), 12)
    _ = withdraw_booking(day.agent, day.single)
    for later in [day.two, day.four] { _ = add_booking(day.agent, later, [car]) }
    _ = cancel(day.ten)
    _ = cancel(day.noon)
    expect holds() == [(twin, day.convoys[0])]
  })
}

test "a party whose hold goes to one that outranks it holds a sailing that it had passed over" {
  with_convoy_day(day => {
    // Only the 12:00 has enough seats for this party.
    crowded = add_booking(day.agent, day.ten, even_convoy, on_foot: 5)
    for later in [day.two, day.four] { _ = add_booking(day.agent, later, [], on_foot: 6) }
    _ = cancel(day.ten)
    expect holds() == [(day.noon, day.convoys[0])]

    prioritize(crowded, 1)
    expect holds() == [(day.noon, crowded), (day.four, day.convoys[0])]
  })
}

test "a hold ends if its party can't fit, and the next that it gets is the earliest in doubt" {
  with_convoy_day(day => {
    // Only the 12:00 has enough seats for this party.
    coach = add_booking(day.agent, day.ten, [car], on_foot: 34)
    for later in [day.two, day.four] { _ = add_booking(day.agent, later, [], on_foot: 6) }
    _ = cancel(day.ten)
    prioritize(coach, 1)
    expect sailing_of(coach) == some(day.noon) and holds().is_empty()

    _ = add_sailing(day.small, 18)
    expect holds() == [(day.four, day.convoys[0])]
  })
}

test "a hold ends when its sailing leaves, and the party gets another when it's next offered room" {
  with_convoy_day(day => {
    _ = cancel(day.ten)
    move_clock(3h)
    expect holds().is_empty() and seats_on(day.noon) == 39

    _ = withdraw_booking(day.agent, day.single)
    expect holds() == [(day.two, day.convoys[0])]
  })
}

test "a hold ends once its sailing leaves in under 15 minutes, and all of that goes on sale" {
  (cars, on_foot) = each((1, 0), (0, 40))
  with_convoy_day(day => {
    for id in [day.single, day.walker] { _ = withdraw_booking(day.agent, id) }
    for id in [day.two, day.four, day.ten] { _ = cancel(id) }
    set_clock(11, 44m)
    expect holds() == [(day.noon, day.convoys[0])]
    expect try_booking(day.agent, day.noon, [car]).text_at("code") == "held"

    set_clock(11, 46m)
    expect holds().is_empty() and seats_on(day.noon) == 40
    expect try_booking(day.agent, day.noon, List.filled(cars, car), on_foot).status() == 201
    expect sailing_of(day.convoys[0]) is none
  })
}

test "nobody gets a hold on a sailing that leaves in under 15 minutes" {
  with_convoy_day(day => {
    set_clock(11, 46m)
    _ = cancel(day.ten)
    expect holds() == [(day.two, day.convoys[0])]
    expect sailing_of(day.walker) == some(day.two) and sailing_of(day.single) == some(day.four)
  })
}

// ## Delays

test "a hold stays with a delayed sailing for as long as that's the earliest in doubt" {
  with_convoy_day(day => {
    _ = cancel(day.ten)

    // The 14:00 has a car, which settles that the convoy doesn't fit there.
    for hour in [13, 15] {
      expect delay(day.noon, hour).json_at("is_held") == "true"
      expect holds() == [(day.noon, day.convoys[0])] and seats_on(day.noon) == 9
    }

    expect delay(day.noon, 17).json_at("is_held") == "false"
    expect holds() == [(day.four, day.convoys[0])] and sailing_of(day.walker) == some(day.noon)
    expect try_booking(day.agent, day.noon, [car]).status() == 201
  })
}

test "of sailings that a delay leaves at the same time, the one scheduled first is held" {
  with_convoy_day(day => {
    twin = add_sailing(add_vessel("Twin", 40, odd_decks), 12)
    _ = withdraw_booking(day.agent, day.single)
    _ = cancel(day.ten)
    _ = delay(day.noon, 13)
    expect holds() == [(twin, day.convoys[0])]

    _ = delay(twin, 13)
    expect holds() == [(day.noon, day.convoys[0])]
  })
}

test "a sailing whose hold ended when its time passed is held again if it's then delayed" {
  with_convoy_day(day => {
    _ = cancel(day.ten)
    move_clock(3h)
    expect holds().is_empty()

    (hour, held) = each((13, day.noon), (17, day.four))
    _ = delay(day.noon, hour)
    expect holds() == [(held, day.convoys[0])]
  })
}

// The convoy holds the empty 12:00, which is the last sailing. This many people book it on foot
// once that hold has ended, and it's then delayed to 13:00.
fn sell_seats_and_delay(day: ConvoyDay, on_foot: Size) {
  for id in [day.single, day.walker] { _ = withdraw_booking(day.agent, id) }
  for id in [day.two, day.four, day.ten] { _ = cancel(id) }
  expect holds() == [(day.noon, day.convoys[0])]

  set_clock(11, 46m)
  _ = add_booking(day.agent, day.noon, [], on_foot)
  expect delay(day.noon, 13).status() == 200
}

test "a delay brings back a hold that had ended, if its party's seats weren't sold meanwhile" {
  with_convoy_day(day => {
    sell_seats_and_delay(day, on_foot: 10)
    expect holds() == [(day.noon, day.convoys[0])] and seats_on(day.noon) == 0
    refused = try_booking(day.agent, day.noon, [car])
    expect refused.status() == 409 and refused.text_at("code") == "held"
  })
}

test "a delay doesn't bring back a hold if one of its party's seats was sold meanwhile" {
  with_convoy_day(day => {
    sell_seats_and_delay(day, on_foot: 11)
    expect holds().is_empty() and seats_on(day.noon) == 29
    expect try_booking(day.agent, day.noon, [car]).status() == 201
    expect sailing_of(day.convoys[0]) is none
  })
}

// ## People on foot

test "people on foot may have the seats that the holder doesn't need, and no more" {
  with_convoy_day(day => {
    decks = day.agent.get("/sailings/{day.noon}").json_at("room.decks")
    expect cancel(day.ten).body == `{"rebooked":2,"waiting":1}`
    expect sailing_of(day.convoys[0]) is none and holds() == [(day.noon, day.convoys[0])]
    expect sailing_of(day.single) == some(day.two) and sailing_of(day.walker) == some(day.noon)
    expect seats_on(day.noon) == 9
    expect day.agent.get("/sailings/{day.noon}").json_at("room.decks") == decks

    expect try_booking(day.agent, day.noon, [car]).text_at("code") == "held"
    expect try_booking(day.agent, day.noon, [], on_foot: 10).text_at("code") == "no_room"
    expect try_booking(day.agent, day.noon, [], on_foot: 9).status() == 201
    expect try_booking(day.agent, day.four, [car]).status() == 201
    expect holds() == [(day.noon, day.convoys[0])] and seats_on(day.noon) == 0
  })
}

test "a holder's seats go back on sale when it's withdrawn" {
  with_convoy_day(day => {
    _ = cancel(day.ten)
    expect withdraw_booking(day.agent, day.convoys[0]).status() == 200
    expect holds().is_empty() and seats_on(day.noon) == 39
    expect sailing_of(day.single) == some(day.two)
  })
}

test "if a held sailing is canceled, its walkers move and its holder holds the next in doubt" {
  with_convoy_day(day => {
    _ = cancel(day.ten)
    expect cancel(day.noon).body == `{"rebooked":1,"waiting":0}`
    expect sailing_of(day.walker) == some(day.two) and holds() == [(day.four, day.convoys[0])]
  })
}

test "a walker passes a held sailing whose holder needs every seat" {
  with_convoy_day(seats: 30, day => {
    _ = cancel(day.ten)
    expect holds() == [(day.noon, day.convoys[0])] and seats_on(day.noon) == 0
    expect sailing_of(day.single) == some(day.two) and sailing_of(day.walker) == some(day.two)
  })
}

test "two agents can't both take the last seats beside a holder" {
  with_convoy_day(day => {
    _ = cancel(day.ten)
    statuses = simulate(
      only: [],
      () => tasks.map_index(2, _ => try_booking(day.agent, day.noon, [], on_foot: 5).status()),
    )

    expect statuses.sorted() == [201, 409] and seats_on(day.noon) == 4
  })
}

// ## A party that only just fits

// The roomy vessel's 10:00 is about to be canceled, and the 12:00 is a tight fit for Ann's convoy.
// Bo's single car is on the 10:00 too, with a lower priority.
data TightFit {
  ann: TestClient,
  bo: TestClient,
  roomy: Int,
  ten: Int,
  noon: Int,
  convoy: Int,
  single: Int,
}

fn with_tight_fit(scene: fn(TightFit)) {
  with_server(() => {
    (ann, bo, roomy) = (add_agent("ann"), add_agent("bo"), add_vessel("Roomy", 100, roomy_decks))
    (ten, noon) = (add_sailing(roomy, 10), add_sailing(add_vessel("Tight", 100, tight_decks), 12))
    (convoy, single) = (add_booking(ann, ten, hard_convoy()), add_booking(bo, ten, [car]))
    prioritize(convoy, 5)
    scene(TightFit { ann, bo, roomy, ten, noon, convoy, single })
  })
}

test "nobody with a lower priority, and no new booking, takes room that a party may fit in" {
  with_tight_fit(day => {
    expect try_booking(day.ann, day.noon, hard_convoy()).text_at("code") == "no_plan_found"
    expect not is_held(day.noon)
    expect cancel(day.ten).body == `{"rebooked":0,"waiting":2}`
    expect is_held(day.noon) and try_booking(day.bo, day.noon, [car]).text_at("code") == "held"
    expect try_booking(day.bo, day.noon, [], on_foot: 71).text_at("code") == "no_room"
    holding = "/bookings?holding={day.noon}"
    expect [dispatcher(), day.ann, day.bo].map(client => listed_ids(client.get(holding)))
      == [[day.convoy], [day.convoy], []]

    // Other sailings are still open.
    small = add_sailing(add_vessel_for(1), 14)
    expect sailing_of(day.single) == some(small) and is_held(day.noon) and not is_held(small)
    expect listed_ids(day.ann.get("/bookings?holding={small}")).is_empty()

    // A change between other ports leaves the hold alone.
    _ = add_sailing(day.roomy, 14, "OBAN", "COLL")
    expect is_held(day.noon)
  })
}

type Release = withdrawn | rebooked | demoted | outranked

test "a held sailing goes to the next in line once its party leaves or is outranked" {
  release = each(Release.all)
  with_tight_fit(day => {
    _ = cancel(day.ten)
    match release {
      :withdrawn => expect withdraw_booking(day.ann, day.convoy).status() == 200
      :rebooked => expect some(add_sailing(day.roomy, 14)) == sailing_of(day.convoy)
      :demoted => {
        prioritize(day.single, 4)
        expect sailing_of(day.single) is none
        prioritize(day.convoy, 3)
      }
      :outranked => {
        promoted = dispatcher().put("/bookings/{day.single}/priority", `{"priority":6}`)
        expect promoted.int_at("sailing_id") == day.noon
      }
    }

    expect sailing_of(day.single) == some(day.noon) and not is_held(day.noon)
    expect try_booking(day.bo, day.noon, [car]).status() == 201
  })
}

test "a party can still be withdrawn once the sailing that it holds has left or is canceled" {
  has_left = each(true, false)
  with_tight_fit(day => {
    _ = cancel(day.ten)
    if has_left { move_clock(3h) } else { expect cancel(day.noon).status() == 200 }
    expect withdraw_booking(day.ann, day.convoy).status() == 200
    expect not is_held(day.noon) and sailing_of(day.single) is none
  })
}

test "a booking that races a hold either comes first or is refused" {
  with_tight_fit(day => {
    (booked, canceled) = simulate(
      only: [],
      () => tasks.all(() => try_booking(day.bo, day.noon, [car]), () => cancel(day.ten)),
    )

    if booked.status() == 201 {
      expect canceled.int_at("rebooked") == 1 and not is_held(day.noon)
    } else {
      expect booked.text_at("code") == "held" and canceled.int_at("rebooked") == 0
      expect is_held(day.noon)
    }
  })
}

// ## Large parties that need no hold

test "no sailing is held for trucks that plainly overflow the high decks" {
  with_server(() => {
    (ann, bo) = (add_agent("ann"), add_agent("bo"))
    lost = add_sailing(add_vessel("Freighter", 100, [TestDeck { lane_cm: 50_000 }]), 10)
    ferry = add_vessel("Ferry", 100, [
      TestDeck { name: "cars", max_height_cm: 200, lane_cm: 40_000 },
      TestDeck { lane_cm: 15_000 },
      TestDeck { name: "upper", lane_cm: 15_000 },
    ])
    later = [12, 14].map(hour => add_sailing(ferry, hour))

    // The trucks need 460 lane meters, and the high decks have 300.
    trucks = List.filled_by(30, i => TestVehicle { length_cm: 1200 + i * i, height_cm: 400 })
    convoy = add_booking(ann, lost, trucks + [car])
    walker = add_booking(bo, lost, [], on_foot: 1)

    _ = cancel(lost)
    expect sailing_of(convoy) is none and sailing_of(walker) == some(later[0])
    expect not later.any(sailing => is_held(sailing))
    expect try_booking(ann, later[1], trucks + [car]).text_at("code") == "no_room"
  })
}

test "a convoy is rebooked if it fits with a quarter of each deck to spare" {
  with_server(() => {
    freight_deck = TestDeck { lane_cm: 50_000, max_weight_kg: 900_000 }
    (ann, lost) = (add_agent("ann"), add_sailing(add_vessel("Freighter", 100, [freight_deck]), 10))

    // The short, heavy trucks suit the main deck, and the long, light ones the upper.
    ferry = add_vessel("Ferry", 100, [
      TestDeck { lane_cm: 21_100, max_weight_kg: 620_000 },
      TestDeck { name: "upper", max_height_cm: 480, lane_cm: 33_000, max_weight_kg: 197_000 },
    ])
    next = add_sailing(ferry, 12)
    heavy = List.filled_by(15, i => {
      TestVehicle { length_cm: 900 + i * i, height_cm: 350, weight_kg: 30_000 + 100 * i }
    })

    light = List.filled_by(15, i => {
      TestVehicle { length_cm: 1500 + i * i, height_cm: 400, weight_kg: 9000 + 100 * i }
    })

    convoy = add_booking(ann, lost, heavy + light + [car])

    _ = cancel(lost)
    expect sailing_of(convoy) == some(next) and not is_held(next)
  })
}

// ## Holds from an earlier build

// The convoy's day, after a build that let a party hold several sailings canceled the 10:00. The
// convoy holds all three that are left, and the single car and the walker are waiting.
fn with_closed_route(scene: fn(ConvoyDay)) {
  rows: Sql = """
    insert into agency (name) values ('Blue');
    insert into vessel (name, max_passengers) values ('Large', 200), ('Small', 40);
    insert into deck (vessel_id, name, max_height_cm, max_weight_kg, lane_cm)
      select 2, 'Deck ' || n, 450, 100000, 4871 from generate_series(1, 3) n;
    insert into sailing (vessel_id, origin, destination, departs_at, is_canceled)
      select least(n + 1, 2), 'OBAN', 'MULL', timestamptz '2027-03-01 10:00Z' + n * interval '2h', n = 0
      from generate_series(0, 3) n;
    with parties as (
      insert into booking (agency_id, first_sailing_id, sailing_id, status, foot_passengers, passenger_count)
      values (1, 1, 1, 'waiting', array[]::text[], 30), (1, 1, 1, 'waiting', array[]::text[], 1),
        (1, 1, 1, 'waiting', array['Cy'], 1))
    insert into vehicle (booking_id, length_cm, height_cm, weight_kg, lane_cm, passengers)
      select 1, greatest(350 + 6 * n, 352), 150, 1500, greatest(400 + 6 * n, 402), array['Driver']
      from generate_series(0, 29) n
      union all select 2, 450, 150, 1500, 500, array['Driver'];
    insert into hold values (2, 1), (3, 1), (4, 1)
    """
  with_old_rows(database.before_one_hold_per_party, rows, () => scene(ConvoyDay {
    agent: add_agent("ann"),
    large: 1,
    small: 2,
    ten: 1,
    noon: 2,
    two: 3,
    four: 4,
    convoys: [1],
    single: 2,
    walker: 3,
  }))
}

test "an earlier build's holds stay until the next rebooking" {
  with_closed_route(day => {
    expect holds() == [day.noon, day.two, day.four].map(sailing => (sailing, day.convoys[0]))
    expect try_booking(day.agent, day.four, [car]).text_at("code") == "held"

    prioritize(day.convoys[0], 0)
    expect holds() == [(day.noon, day.convoys[0])]
    expect sailing_of(day.single) == some(day.two) and sailing_of(day.walker) == some(day.noon)
  })
}

test "no new booking takes the seat of a walker whom an earlier build's hold left waiting" {
  with_closed_route(day => {
    expect try_booking(day.agent, day.noon, [], on_foot: 10).text_at("code") == "no_room"
    expect try_booking(day.agent, day.noon, [], on_foot: 9).status() == 201
    expect holds() == [(day.noon, day.convoys[0])]
    expect sailing_of(day.walker) == some(day.noon) and seats_on(day.noon) == 0
  })
}
