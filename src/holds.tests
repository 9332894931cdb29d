// Which sailing is held for a party whose fit can't be settled, and what the hold keeps.
import sql
import tasks
import server/scenarios { TestClient, move_clock }
import ./helpers {
  TestDeck, add_agent, add_booking, add_sailing, add_vessel, cancel, car, delay, dispatcher,
  even_convoy, listed_ids, odd_decks, prioritize, sailing_of, set_clock, try_booking, with_old_rows,
  with_server, withdraw_booking,
}

with scenarios

data ConvoyDay {
  agent: TestClient,
  large: Int,
  small: Int,
  ten: Int,
  noon: Int,
  two: Int,
  four: Int,
  convoys: List<Int>,
  single: Int,
  walker: Int,
}

// The large vessel sails at 10:00, and the small one at 12:00, 14:00 and 16:00. The convoys, a
// single car and a walker have booked the 10:00, in that order.
fn with_convoy_day(convoy_count: Size = 1, seats: Int = 40, scene: fn(ConvoyDay)) {
  with_server(() => {
    agent = add_agent("ann")
    large = add_vessel("Large", 200, [TestDeck { lane_cm: 50_000, max_weight_kg: 500_000 }])
    small = add_vessel("Small", seats, odd_decks)
    ten = add_sailing(large, 10)
    (noon, two, four) = (add_sailing(small, 12), add_sailing(small, 14), add_sailing(small, 16))
    convoys = List.filled_by(convoy_count, _ => add_booking(agent, ten, even_convoy))
    (single, walker) = (add_booking(agent, ten, [car]), add_booking(agent, ten, [], on_foot: 1))
    scene(ConvoyDay { agent, large, small, ten, noon, two, four, convoys, single, walker })
  })
}

// Each sailing that's held, in order of departure, with the booking that holds it.
fn holds() -> List<(Int, Int)> {
  var found = List<(Int, Int)>()
  timetable = dispatcher().get("/sailings?from=2027-03-01T00:00:00Z")
  for line, id in listed_ids(timetable) {
    holders = listed_ids(dispatcher().get("/bookings?holding={id}"))
    expect timetable.json_at("items.{line}.is_held") == "{not holders.is_empty()}"
    for holder in holders { found.push((id, holder)) }
  }

  found
}

fn seats_on(sailing_id: Int) -> Int {
  dispatcher().get("/sailings/{sailing_id}").int_at("room.passengers")
}

test "a convoy holds only the earliest sailing that's in doubt, and the others stay open" {
  with_convoy_day(day => {
    _ = cancel(day.ten)
    expect holds() == [(day.noon, day.convoys[0])]
    expect sailing_of(day.single) == some(day.two)
    expect try_booking(day.agent, day.noon, [car]).text_at("code") == "held"
    expect try_booking(day.agent, day.four, [car]).status() == 201
  })
}

test "a second convoy holds the next sailing" {
  with_convoy_day(convoy_count: 2, day => {
    _ = cancel(day.ten)
    expect holds() == [(day.noon, day.convoys[0]), (day.two, day.convoys[1])]
    expect sailing_of(day.single) == some(day.four) and sailing_of(day.walker) == some(day.noon)
  })
}

test "a hold moves to an earlier sailing that's added, and ends if one takes the party" {
  with_convoy_day(day => {
    _ = cancel(day.ten)
    eleven = add_sailing(day.small, 11)
    expect holds() == [(eleven, day.convoys[0])]
    expect try_booking(day.agent, day.noon, [car]).status() == 201

    six = add_sailing(day.large, 18)
    expect sailing_of(day.convoys[0]) == some(six) and holds().is_empty()
  })
}

test "if a held sailing is canceled, the next one may leave at the same time" {
  with_convoy_day(day => {
    twin = add_sailing(add_vessel("Twin", 40, odd_decks), 12)
    _ = withdraw_booking(day.agent, day.single)
    for later in [day.two, day.four] { _ = add_booking(day.agent, later, [car]) }
    _ = cancel(day.ten)
    _ = cancel(day.noon)
    expect holds() == [(twin, day.convoys[0])]
  })
}

test "a party whose hold goes to one that outranks it holds a sailing that it had passed over" {
  with_convoy_day(day => {
    // Only the 12:00 has enough seats for this party.
    crowded = add_booking(day.agent, day.ten, even_convoy, on_foot: 5)
    for later in [day.two, day.four] { _ = add_booking(day.agent, later, [], on_foot: 6) }
    _ = cancel(day.ten)
    expect holds() == [(day.noon, day.convoys[0])]

    prioritize(crowded, 1)
    expect holds() == [(day.noon, crowded), (day.four, day.convoys[0])]
  })
}

test "a hold ends if its party can't fit, and the next that it gets is the earliest in doubt" {
  with_convoy_day(day => {
    // Only the 12:00 has enough seats for this party.
    coach = add_booking(day.agent, day.ten, [car], on_foot: 34)
    for later in [day.two, day.four] { _ = add_booking(day.agent, later, [], on_foot: 6) }
    _ = cancel(day.ten)
    prioritize(coach, 1)
    expect sailing_of(coach) == some(day.noon) and holds().is_empty()

    _ = add_sailing(day.small, 18)
    expect holds() == [(day.four, day.convoys[0])]
  })
}

test "a hold ends when its sailing leaves, and the party gets another when it's next offered room" {
  with_convoy_day(day => {
    _ = cancel(day.ten)
    move_clock(3h)
    expect holds().is_empty() and seats_on(day.noon) == 39

    _ = withdraw_booking(day.agent, day.single)
    expect holds() == [(day.two, day.convoys[0])]
  })
}

test "a hold ends once its sailing leaves in under 15 minutes, and all of that goes on sale" {
  (cars, on_foot) = each((1, 0), (0, 40))
  with_convoy_day(day => {
    for id in [day.single, day.walker] { _ = withdraw_booking(day.agent, id) }
    for id in [day.two, day.four, day.ten] { _ = cancel(id) }
    set_clock(11, 44m)
    expect holds() == [(day.noon, day.convoys[0])]
    expect try_booking(day.agent, day.noon, [car]).text_at("code") == "held"

    set_clock(11, 46m)
    expect holds().is_empty() and seats_on(day.noon) == 40
    expect try_booking(day.agent, day.noon, List.filled(cars, car), on_foot).status() == 201
    expect sailing_of(day.convoys[0]) is none
  })
}

test "nobody gets a hold on a sailing that leaves in under 15 minutes" {
  with_convoy_day(day => {
    set_clock(11, 46m)
    _ = cancel(day.ten)
    expect holds() == [(day.two, day.convoys[0])]
    expect sailing_of(day.walker) == some(day.two) and sailing_of(day.single) == some(day.four)
  })
}

// ## Delays

test "a hold stays with a delayed sailing for as long as that's the earliest in doubt" {
  with_convoy_day(day => {
    _ = cancel(day.ten)

    // The 14:00 has a car, which settles that the convoy doesn't fit there.
    for hour in [13, 15] {
      expect delay(day.noon, hour).json_at("is_held") == "true"
      expect holds() == [(day.noon, day.convoys[0])] and seats_on(day.noon) == 9
    }

    expect delay(day.noon, 17).json_at("is_held") == "false"
    expect holds() == [(day.four, day.convoys[0])] and sailing_of(day.walker) == some(day.noon)
    expect try_booking(day.agent, day.noon, [car]).status() == 201
  })
}

test "of sailings that a delay leaves at the same time, the one scheduled first is held" {
  with_convoy_day(day => {
    twin = add_sailing(add_vessel("Twin", 40, odd_decks), 12)
    _ = withdraw_booking(day.agent, day.single)
    _ = cancel(day.ten)
    _ = delay(day.noon, 13)
    expect holds() == [(twin, day.convoys[0])]

    _ = delay(twin, 13)
    expect holds() == [(day.noon, day.convoys[0])]
  })
}

test "a sailing whose hold ended when its time passed is held again if it's then delayed" {
  with_convoy_day(day => {
    _ = cancel(day.ten)
    move_clock(3h)
    expect holds().is_empty()

    (hour, held) = each((13, day.noon), (17, day.four))
    _ = delay(day.noon, hour)
    expect holds() == [(held, day.convoys[0])]
  })
}

// The convoy holds the empty 12:00, which is the last sailing. This many people book it on foot
// once that hold has ended, and it's then delayed to 13:00.
fn sell_seats_and_delay(day: ConvoyDay, on_foot: Size) {
  for id in [day.single, day.walker] { _ = withdraw_booking(day.agent, id) }
  for id in [day.two, day.four, day.ten] { _ = cancel(id) }
  expect holds() == [(day.noon, day.convoys[0])]

  set_clock(11, 46m)
  _ = add_booking(day.agent, day.noon, [], on_foot)
  expect delay(day.noon, 13).status() == 200
}

test "a delay brings back a hold that had ended, if its party's seats weren't sold meanwhile" {
  with_convoy_day(day => {
    sell_seats_and_delay(day, on_foot: 10)
    expect holds() == [(day.noon, day.convoys[0])] and seats_on(day.noon) == 0
    refused = try_booking(day.agent, day.noon, [car])
    expect refused.status() == 409 and refused.text_at("code") == "held"
  })
}

test "a delay doesn't bring back a hold if one of its party's seats was sold meanwhile" {
  with_convoy_day(day => {
    sell_seats_and_delay(day, on_foot: 11)
    expect holds().is_empty() and seats_on(day.noon) == 29
    expect try_booking(day.agent, day.noon, [car]).status() == 201
    expect sailing_of(day.convoys[0]) is none
  })
}

// ## People on foot

test "people on foot may have the seats that the holder doesn't need, and no more" {
  with_convoy_day(day => {
    decks = day.agent.get("/sailings/{day.noon}").json_at("room.decks")
    expect cancel(day.ten).body == `{"rebooked":2,"waiting":1}`
    expect sailing_of(day.convoys[0]) is none and holds() == [(day.noon, day.convoys[0])]
    expect sailing_of(day.single) == some(day.two) and sailing_of(day.walker) == some(day.noon)
    expect seats_on(day.noon) == 9
    expect day.agent.get("/sailings/{day.noon}").json_at("room.decks") == decks

    expect try_booking(day.agent, day.noon, [car]).text_at("code") == "held"
    expect try_booking(day.agent, day.noon, [], on_foot: 10).text_at("code") == "no_room"
    expect try_booking(day.agent, day.noon, [], on_foot: 9).status() == 201
    expect try_booking(day.agent, day.four, [car]).status() == 201
    expect holds() == [(day.noon, day.convoys[0])] and seats_on(day.noon) == 0
  })
}

test "a holder's seats go back on sale when it's withdrawn" {
  with_convoy_day(day => {
    _ = cancel(day.ten)
    expect withdraw_booking(day.agent, day.convoys[0]).status() == 200
    expect holds().is_empty() and seats_on(day.noon) == 39
    expect sailing_of(day.single) == some(day.two)
  })
}

test "if a held sailing is canceled, its walkers move and its holder holds the next in doubt" {
  with_convoy_day(day => {
    _ = cancel(day.ten)
    expect cancel(day.noon).body == `{"rebooked":1,"waiting":0}`
    expect sailing_of(day.walker) == some(day.two) and holds() == [(day.four, day.convoys[0])]
  })
}

test "a walker passes a held sailing whose holder needs every seat" {
  with_convoy_day(seats: 30, day => {
    _ = cancel(day.ten)
    expect holds() == [(day.noon, day.convoys[0])] and seats_on(day.noon) == 0
    expect sailing_of(day.single) == some(day.two) and sailing_of(day.walker) == some(day.two)
  })
}

test "two agents can't both take the last seats beside a holder" {
  with_convoy_day(day => {
    _ = cancel(day.ten)
    statuses = simulate(
      only: [],
      () => tasks.map_index(2, _ => try_booking(day.agent, day.noon, [], on_foot: 5).status()),
    )

    expect statuses.sorted() == [201, 409] and seats_on(day.noon) == 4
  })
}

// ## Holds from an earlier build

// It's the same day, after a build with 18 migrations canceled the 10:00. The convoy holds all
// three sailings, and the car and the walker are waiting.
fn with_closed_route(scene: fn(TestClient)) {
  rows: Sql = """
    insert into agency (name) values ('Blue');
    insert into vessel (name, max_passengers) values ('Large', 200), ('Small', 40);
    insert into deck (vessel_id, name, max_height_cm, max_weight_kg, lane_cm)
      select 2, 'Deck ' || n, 450, 100000, 4871 from generate_series(1, 3) n;
    insert into sailing (vessel_id, origin, destination, departs_at, is_canceled)
      select least(n + 1, 2), 'OBAN', 'MULL', timestamptz '2027-03-01 10:00Z' + n * interval '2h', n = 0
      from generate_series(0, 3) n;
    with parties as (
      insert into booking (agency_id, first_sailing_id, sailing_id, status, foot_passengers, passenger_count)
      values (1, 1, 1, 'waiting', array[]::text[], 30), (1, 1, 1, 'waiting', array[]::text[], 1),
        (1, 1, 1, 'waiting', array['Cy'], 1))
    insert into vehicle (booking_id, length_cm, height_cm, weight_kg, lane_cm, passengers)
      select 1, greatest(350 + 6 * n, 352), 150, 1500, greatest(400 + 6 * n, 402), array['Driver']
      from generate_series(0, 29) n
      union all select 2, 450, 150, 1500, 500, array['Driver'];
    insert into hold values (2, 1), (3, 1), (4, 1)
    """
  with_old_rows(18, rows, () => scene(add_agent("ann")))
}

test "an earlier build's holds stay until the next rebooking" {
  with_closed_route(ann => {
    expect holds() == [(2, 1), (3, 1), (4, 1)]
    expect try_booking(ann, 4, [car]).text_at("code") == "held"

    prioritize(1, 0)
    expect holds() == [(2, 1)] and sailing_of(2) == some(3) and sailing_of(3) == some(2)
  })
}

test "no new booking takes the seat of a walker whom an earlier build's hold left waiting" {
  with_closed_route(ann => {
    expect try_booking(ann, 2, [], on_foot: 10).text_at("code") == "no_room"
    expect try_booking(ann, 2, [], on_foot: 9).status() == 201
    expect holds() == [(2, 1)] and sailing_of(3) == some(2) and seats_on(2) == 0
  })
}
