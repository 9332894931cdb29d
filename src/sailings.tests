import sql
import server/scenarios { move_clock }
import ./database
import ./helpers {
  add_agent, add_sailing, add_vessel, created_id, dispatcher, listed_ids, sailing_json, with_server,
  with_old_rows,
}

with scenarios

test "the timetable lists the sailings to come, in order of departure" {
  with_server(() => {
    (ann, vessel) = (add_agent("ann"), add_vessel("Puffin"))
    evening = add_sailing(vessel, 18)
    morning = add_sailing(vessel, 10)
    back = add_sailing(vessel, 14, "MULL", "OBAN")
    expect listed_ids(ann.get("/sailings")) == [morning, back, evening]
    expect listed_ids(ann.get("/sailings?origin=OBAN")) == [morning, evening]
    expect listed_ids(ann.get("/sailings?destination=OBAN")) == [back]
    expect ann.get("/sailings/{back}").text_at("departs_at") == "2027-03-01T14:00:00.000Z"

    next = ann.get("/sailings?limit=2").text_at("next")
    expect listed_ids(ann.get("/sailings?after={next}")) == [evening]

    move_clock(2h)
    expect listed_ids(ann.get("/sailings")) == [back, evening]
    expect listed_ids(ann.get("/sailings?from=2027-03-01T00:00:00Z")) == [morning, back, evening]
  })
}

test "only a dispatcher schedules a sailing, and only one that could run" {
  with_server(() => {
    vessel = add_vessel("Puffin")
    _ = add_sailing(vessel, 10)
    expect add_agent("ann").post("/sailings", sailing_json(vessel, 12)).status() == 403
    for (body, status) in [
      (sailing_json(vessel, 8), 400),
      (sailing_json(vessel, 12, "OBAN", "OBAN"), 400),
      (sailing_json(vessel, 12, "Oban"), 400),
      (sailing_json(9, 12), 404),
      (sailing_json(vessel, 10, "MULL", "OBAN"), 409),
    ] {
      expect dispatcher().post("/sailings", body).status() == status
    }
  })
}

test "a port's code has 1 to 20 capitals, in a new sailing or in a search" {
  with_server(() => {
    vessel = add_vessel("Puffin")
    for (letters, status) in [(0, 400), (21, 400), (20, 201)] {
      body = sailing_json(vessel, 12, "A".repeat(letters))
      expect dispatcher().post("/sailings", body).status() == status
    }

    expect dispatcher().get("/sailings?origin=Oban").status() == 400
  })
}

test "a list's limit is from 1 to 50" {
  with_server(() => {
    vessel = add_vessel("Puffin")
    ids = List.filled_by(55, at => add_sailing(vessel, 10 + at))
    for (query, size) in [("", 50), ("?limit=50", 50), ("?limit=1", 1)] {
      expect listed_ids(dispatcher().get("/sailings{query}")) == ids[..size]
    }

    for limit in [0, 51] {
      expect dispatcher().get("/sailings?limit={limit}").status() == 400
    }
  })
}

test "a departure in the far future reads back" {
  with_server(() => {
    body = sailing_json(add_vessel("Puffin"), 23).replace("2027-03-01", "9999-12-31")
    id = created_id(dispatcher().post("/sailings", body))
    expect dispatcher().get("/sailings/{id}").text_at("departs_at") == "9999-12-31T23:00:00.000Z"

    // In UTC, this is in the year 10000, which RFC 3339 can't write.
    expect dispatcher().post("/sailings", body.replace(":00Z", ":00-05:00")).status() == 400
  })
}

test "a sailing's first time is its departure, even if an earlier build scheduled it" {
  rows: Sql = """
    insert into vessel (name, max_passengers) values ('Puffin', 10);
    insert into sailing (vessel_id, origin, destination, departs_at, is_canceled)
    values (1, 'OBAN', 'MULL', '2027-03-01 10:00Z', false),
      (1, 'OBAN', 'MULL', '2027-03-01 11:00Z', true)
    """
  with_old_rows(database.before_delays, rows, () => {
    new = dispatcher().post("/sailings", sailing_json(1, 12))
    expect new.text_at("first_departs_at") == "2027-03-01T12:00:00.000Z"

    list = dispatcher().get("/sailings")
    for at, hour in [10, 11, 12] {
      expect list.text_at("items.{at}.first_departs_at") == "2027-03-01T{hour}:00:00.000Z"
      expect list.json_at("items.{at}") == dispatcher().get("/sailings/{at + 1}").body
    }
  })
}
