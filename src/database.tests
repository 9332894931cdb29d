// No route should be able to break the database's rules, so these tests write to it directly.
import sql
import server/scenarios
import server/test_db
import ./helpers {
  TestDeck, add_agent, add_booking, add_sailing, add_vessel, car, with_old_rows, with_server,
}

with scenarios

const deck_rule: Str = "decks_within_limits_by_sailing"

// Booking 1 is a car on deck 1, which fills sailing 1 in every way.
fn with_full_sailing(scene: fn()) {
  with_server(() => {
    deck = TestDeck { max_height_cm: 150, max_weight_kg: 1500, lane_cm: 500 }
    _ = add_booking(add_agent("ann"), add_sailing(add_vessel("Puffin", 1, [deck]), 12), [car])
    _ = add_vessel("Tern")
    scene()
  })
}

const not_in_a_name = ascii_set_where(c => c is not 'a'..='z' | '_')

// The refusal has to give the rule's whole name.
fn is_refused_by(rule: Str, statements: [Sql]) -> Bool {
  with db.Pool = db.new_pool(), db.Db = test_db.of_scene() {
    db.transaction(tx => {
      for statement in statements { tx.execute(db.unchecked(statement)) }
    }) catch e {
      return "{e.detail()}".split_in(not_in_a_name).has(rule)
    }
  }

  false
}

test "the database refuses to oversell a sailing, or to put a vehicle on the wrong deck" {
  with_full_sailing(() => {
    expect is_refused_by(deck_rule, ["update vehicle set lane_cm = 501"])
    expect is_refused_by(deck_rule, ["update vehicle set weight_kg = 1501"])
    expect is_refused_by(deck_rule, ["update vehicle set height_cm = 151"])
    expect is_refused_by(deck_rule, ["update vehicle set deck_id = 2"])
    expect is_refused_by(deck_rule, ["update deck set lane_cm = 499"])
    expect is_refused_by("passengers_within_certificate", [
      "update booking set foot_passengers = array['Stowaway'], passenger_count = 2",
    ])
    expect is_refused_by("every_passenger_is_counted", [
      "update vehicle set passengers = array['Driver', 'Stowaway']",
    ])
  })
}

test "the database counts a vehicle on its party's sailing, whatever the vehicle's row says" {
  with_server(() => {
    agent = add_agent("ann")
    vessel = add_vessel("Puffin", 100, [TestDeck { lane_cm: 500 }])
    for hour in [10, 12] { _ = add_booking(agent, add_sailing(vessel, hour), [car]) }
    _ = add_sailing(add_vessel("Tern"), 14)

    // The party moves, and nothing is said of its car.
    cancel: Sql = "update sailing set is_canceled = true where id = 1"
    expect is_refused_by(deck_rule, [cancel, "update booking set sailing_id = 2"])
    expect is_refused_by(deck_rule, [cancel, "update booking set sailing_id = 3 where id = 1"])

    expect is_refused_by("vehicle_sails_with_its_party", ["update vehicle set sailing_id = 3"])
    expect is_refused_by(deck_rule, ["update vehicle set sailing_id = null, lane_cm = 501"])
  })
}

test "the database counts the vehicles that an earlier build stored" {
  // Each of two sailings is full, and there are more cars than one batch of the migration takes.
  rows: Sql = """
    insert into agency (name) values ('Blue');
    insert into vessel (name, max_passengers) values ('Puffin', 0);
    insert into deck (vessel_id, name, max_height_cm, max_weight_kg, lane_cm)
      values (1, 'main', 150, 1000000, 600 * 500);
    insert into sailing (vessel_id, origin, destination, departs_at)
      values (1, 'OBAN', 'MULL', '2027-03-01 10:00Z'), (1, 'OBAN', 'MULL', '2027-03-01 12:00Z');
    with parties as (
      insert into booking (agency_id, first_sailing_id, sailing_id, foot_passengers, passenger_count)
      select 1, n % 2 + 1, n % 2 + 1, array[]::text[], 0 from generate_series(1, 24) n returning id)
    insert into vehicle (booking_id, length_cm, height_cm, weight_kg, lane_cm, passengers, deck_id)
      select id, 450, 150, 1500, 500, array[]::text[], 1 from parties, generate_series(1, 50)
    """
  with_old_rows(before_vehicle_sailing, rows, () => {
    expect is_refused_by(deck_rule, ["update vehicle set lane_cm = 501 where id = 1"])
    expect is_refused_by(deck_rule, ["update deck set lane_cm = lane_cm - 1"])

    _ = add_sailing(1, 14)
    expect helpers.cancel(1).body == `{"rebooked":12,"waiting":0}`
  })
}

test "the database refuses to part a party from its vehicles" {
  with_full_sailing(() => {
    expect is_refused_by("party_is_whole", ["update vehicle set deck_id = null"])
    expect is_refused_by("party_is_whole", ["update booking set status = 'withdrawn'"])
  })
}

test "the database refuses to leave a party on a canceled sailing, or to move it the wrong way" {
  with_full_sailing(() => {
    cancel: Sql = "update sailing set is_canceled = true where id = 1"
    expect is_refused_by("waiting_exactly_when_canceled", [cancel])

    // Sailing 2 is earlier, 3 and 4 have another port, and only 5 will do.
    for (hour, from, to) in [
      (10, "OBAN", "MULL"),
      (13, "OBAN", "COLL"),
      (14, "COLL", "MULL"),
      (15, "OBAN", "MULL"),
    ] {
      _ = add_sailing(1, hour, from, to)
    }

    rule = "moves_later_on_same_route"
    expect is_refused_by(rule, [cancel, "update booking set sailing_id = 2"])
    expect is_refused_by(rule, [cancel, "update booking set sailing_id = 3"])
    expect is_refused_by(rule, [cancel, "update booking set sailing_id = 4"])
    expect is_refused_by(rule, ["update booking set sailing_id = 5"])
  })
}

test "the database refuses to sell held room, or to hold it for a party that isn't waiting" {
  with_full_sailing(() => {
    _ = add_sailing(2, 10)
    hold: Sql = "insert into hold values (2, 1)"
    expect is_refused_by("held_for_a_waiting_party", [hold])

    _ = helpers.cancel(1)
    expect is_refused_by("held_for_a_waiting_party", [
      hold,
      "update booking set status = 'withdrawn'",
    ])

    // The sailing has 100 seats, and the holder needs one.
    expect is_refused_by("held_seats_are_not_sold", [
      hold,
      """
        insert into booking (agency_id, first_sailing_id, sailing_id, foot_passengers, passenger_count)
        values (1, 2, 2, array_fill('Cy'::text, array[100]), 100)
        """,
    ])
    expect is_refused_by("held_decks_are_not_sold", [
      hold,
      """
        insert into booking (id, agency_id, first_sailing_id, sailing_id, foot_passengers, passenger_count)
        values (9, 1, 2, 2, array['Cy'], 1)
        """,
      """
        insert into vehicle (booking_id, length_cm, height_cm, weight_kg, lane_cm, passengers, deck_id)
        values (9, 450, 150, 1500, 500, array[]::text[], 2)
        """,
    ])
  })
}

test "the database refuses to hold two sailings for one party" {
  with_full_sailing(() => {
    for hour in [10, 11] { _ = add_sailing(2, hour) }
    _ = helpers.cancel(1)
    expect is_refused_by("party_holds_one_sailing", ["insert into hold values (2, 1), (3, 1)"])
  })
}

test "the database refuses to bring a sailing forward, or to change a canceled one's time" {
  with_full_sailing(() => {
    rule = "sailing_only_runs_later"
    expect is_refused_by(rule, ["update sailing set departs_at = departs_at - interval '1s'"])

    _ = helpers.cancel(1)
    expect is_refused_by(rule, ["update sailing set departs_at = departs_at + interval '1s'"])
  })
}

test "the database refuses to delay a sailing by over 24 hours at once" {
  with_full_sailing(() => {
    expect is_refused_by("delay_is_at_most_a_day", [
      "update sailing set departs_at = departs_at + interval '24:00:00.000001'",
    ])
  })
}

test "the database refuses to store a token for the admin" {
  with_server(() => {
    expect is_refused_by("admin_has_no_stored_token", ["update account set token_hash = 'hash'"])
  })
}
