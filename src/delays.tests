// A sailing that runs late keeps its parties, and its new time counts for every purpose.
import tasks
import server/scenarios { Reply, move_clock, set_peer, wait }
import ./helpers {
  add_booking, add_sailing, cancel, car, delay, delay_json, dispatcher, disruption_json, listed_ids,
  prioritize, sailing_json, sailing_of, snapshot, try_booking, with_day,
}

with scenarios

fn at_hour(hour: Int) -> Text { "2027-03-01T{hour}:00:00.000Z" }

// When it leaves, and when it was first scheduled for.
fn times_of(sailing_id: Int) -> (Text, Text) {
  sailing = dispatcher().get("/sailings/{sailing_id}")
  (sailing.text_at("departs_at"), sailing.text_at("first_departs_at"))
}

fn refusal(reply: Reply) -> Text { "{reply.status()} {reply.text_at("code")}" }

test "a delayed sailing keeps its id and its parties, and isn't a disruption" {
  with_day(day => {
    prioritize(day.q, 7)
    bookings = day.blue.get("/bookings").body
    late = delay(day.noon, 13)
    expect late.status() == 200 and late.int_at("id") == day.noon
    expect late.body == day.blue.get("/sailings/{day.noon}").body
    expect late.int_at("room.passengers") == 8 and late.int_at("room.decks.0.lane_cm") == 0
    expect [day.noon, day.two, day.four].map(id => times_of(id))
      == [(at_hour(13), at_hour(12)), (at_hour(14), at_hour(14)), (at_hour(16), at_hour(16))]

    expect day.blue.get("/bookings").body == bookings
    expect dispatcher().get("/stranded").int_at("items.size") == 0
    expect dispatcher().get("/disruptions").int_at("items.size") == 0
  })
}

test "a sailing may be delayed again and past another, but not brought forward" {
  with_day(day => {
    for hour in [13, 15] { expect delay(day.noon, hour).status() == 200 }
    expect times_of(day.noon) == (at_hour(15), at_hour(12))
    expect listed_ids(day.blue.get("/sailings")) == [day.two, day.noon, day.four]
    expect listed_ids(day.blue.get("/sailings?from=2027-03-01T14:30:00Z")) == [day.noon, day.four]

    sooner =
      dispatcher().post("/sailings/{day.noon}/delay", `{"departs_at":"2027-03-01T14:30:00Z"}`)
    expect refusal(sooner) == "409 not_later"

    // The vessel also sails at this time, but that refusal comes second.
    expect refusal(delay(day.noon, 14)) == "409 not_later"
  })
}

test "a refused delay changes nothing" {
  with_day(day => {
    _ = add_sailing(day.vessel, 15, "MULL", "OBAN")
    (before, path) = (snapshot(), "/sailings/{day.noon}/delay")
    for hour in [12, 11] { expect refusal(delay(day.noon, hour)) == "409 not_later" }
    for hour in [14, 15] { expect refusal(delay(day.noon, hour)) == "409 vessel_busy" }
    expect day.blue.post(path, delay_json(13)).status() == 403
    expect delay(99, 13).status() == 404

    // In UTC, the last is in the year 10000.
    bad: List<Text> = [
      delay_json(8),
      "\{}",
      `{"departs_at":"soon"}`,
      `{"departs_at":"9999-12-31T23:00:00-05:00"}`,
    ]
    for body in bad {
      expect dispatcher().post(path, body).status() == 400
      expect dispatcher().post("/sailings/99/delay", body).status() == 400
    }

    expect snapshot() == before and times_of(day.noon) == (at_hour(12), at_hour(12))
  })
}

test "one delay may move a sailing by at most 24 hours" {
  with_day(day => {
    _ = add_sailing(day.vessel, 24 + 14)
    before = snapshot()
    expect refusal(delay(day.noon, 366 * 24 + 13)) == "409 too_late"
    for past in [1s, 1us] {
      expect refusal(delay(day.noon, 24 + 12, past)) == "409 too_late"
    }

    // The vessel also sails at this time, but that refusal comes second.
    expect refusal(delay(day.noon, 24 + 14)) == "409 too_late"
    expect snapshot() == before

    for days in [1, 2] { expect delay(day.noon, days * 24 + 12).status() == 200 }
    expect times_of(day.noon) == ("2027-03-03T12:00:00.000Z", at_hour(12))
    expect [day.p, day.q].all(id => sailing_of(id) == some(day.noon))
  })
}

test "a sailing that was due over 24 hours ago can't be delayed" {
  with_day(day => {
    move_clock(27h + 1m)
    expect delay(day.noon, 24 + 12).status() == 400
    expect refusal(delay(day.noon, 24 + 13)) == "409 too_late"
    expect delay(day.two, 24 + 13).status() == 200
  })
}

test "a canceled sailing can't be delayed, and doesn't keep its vessel busy" {
  with_day(day => {
    _ = cancel(day.four)
    for hour in [99, 17, 15, 14] { expect refusal(delay(day.four, hour)) == "409 canceled" }
    expect delay(day.four, 8).status() == 400
    expect delay(day.noon, 16).status() == 200
  })
}

test "a delayed sailing's vessel is busy at the new time, and free at the old" {
  with_day(day => {
    _ = delay(day.noon, 13)
    expect refusal(dispatcher().post("/sailings", sailing_json(day.vessel, 13)))
      == "409 vessel_busy"
    expect dispatcher().post("/sailings", sailing_json(day.vessel, 12)).status() == 201
  })
}

test "if a delayed sailing is canceled, its parties only get one that's later than its new time" {
  with_day(day => {
    _ = delay(day.noon, 15)
    expect cancel(day.noon).body == `{"rebooked":2,"waiting":0}`
    expect [day.p, day.q].all(id => sailing_of(id) == some(day.four))
    expect times_of(day.noon) == (at_hour(15), at_hour(12))
  })
}

test "a sailing that's delayed after its time has passed takes bookings again" {
  with_day(day => {
    move_clock(3h + 5m)
    expect refusal(try_booking(day.blue, day.noon, [], on_foot: 1)) == "409 departed"
    expect delay(day.noon, 13).status() == 200
    expect try_booking(day.blue, day.noon, [], on_foot: 1).status() == 201
  })
}

test "a retried delay gets the first reply" {
  with_day(day => {
    retrying = dispatcher().with_header("idempotency-key", "fog")
    replies = List.filled_by(2, _ => retrying.post("/sailings/{day.noon}/delay", delay_json(13)))
    expect replies.all(reply => reply.status() == 200) and replies[1].body == replies[0].body
    expect refusal(delay(day.noon, 13)) == "409 not_later"
  })
}

// ## The waiting list

test "a sailing that's now late enough for waiting parties takes them, in priority order" {
  with_day(day => {
    (r, s) = (add_booking(day.blue, day.four, [car]), add_booking(day.blue, day.four, [car]))
    _ = add_booking(day.blue, day.two, [car])
    prioritize(s, 1)
    _ = cancel(day.four)

    // This is no later than the sailing that they lost.
    expect delay(day.two, 16).int_at("room.decks.0.lane_cm") == 500
    expect delay(day.two, 17).int_at("room.decks.0.lane_cm") == 0
    expect [r, s].map(id => sailing_of(id)) == [none, some(day.two)]

    // Whatever its priority, a waiting party doesn't displace those who are aboard.
    prioritize(r, 1000)
    _ = delay(day.noon, 18)
    expect [day.p, day.q, r].map(id => sailing_of(id)) == [some(day.noon), some(day.noon), none]
  })
}

test "a sailing that turns out not to have left takes the parties that were waiting" {
  with_day(day => {
    _ = cancel(day.four)
    move_clock(5h + 5m)
    expect cancel(day.noon).int_at("waiting") == 2
    _ = delay(day.two, 15)
    expect [day.p, day.q].all(id => sailing_of(id) == some(day.two))
  })
}

// ## Races and failures

test "of two delays at once, the later time stands" {
  with_day(day => {
    (short, long) =
      simulate(only: [], () => tasks.all(() => delay(day.noon, 13), () => delay(day.noon, 15)))
    expect long.status() == 200 and (short.status() == 200 or refusal(short) == "409 not_later")
    expect times_of(day.noon) == (at_hour(15), at_hour(12))
  })
}

test "a delay and a change between other ports can't both have the vessel at one time" {
  is_new = each(false, true)
  with_day(day => {
    back = add_sailing(day.vessel, 10, "MULL", "OBAN")
    (late, other) = simulate(
      only: [],
      () => tasks.all(
        () => delay(day.noon, 13),
        () => if is_new {
          dispatcher().post("/sailings", sailing_json(day.vessel, 13, "MULL", "OBAN"))
        } else {
          delay(back, 13)
        },
      ),
    )

    if late.status() == 200 {
      expect refusal(other) == "409 vessel_busy"
    } else {
      expect refusal(late) == "409 vessel_busy" and other.status() == if is_new { 201 } else { 200 }
    }
  })
}

// Each may come to wait for the other, and the database then has one of them run again.
test "a delay and a disruption that each need the time that the other frees are both refused" {
  head_start = 20ms * each(0..12)
  with_day(day => {
    back = add_sailing(day.vessel, 13, "MULL", "OBAN")
    gale = disruption_json([back], [sailing_json(day.vessel, 12, "MULL", "OBAN")])
    before = snapshot()
    set_peer("sql", :slow(20ms))
    (declared, late) = tasks.all(
      () => dispatcher().post("/disruptions", gale),
      () => {
        wait(head_start)
        delay(day.noon, 13)
      },
    )

    expect refusal(late) == "409 vessel_busy" and refusal(declared) == "409 vessel_busy"
    expect snapshot() == before
  })
}

test "a delay that races a cancellation comes wholly before it or is refused" {
  with_day(day => {
    (late, canceled) =
      simulate(only: [], () => tasks.all(() => delay(day.noon, 15), () => cancel(day.noon)))
    expect canceled.int_at("rebooked") == 2
    if late.status() == 200 {
      expect sailing_of(day.p) == some(day.four)
    } else {
      expect refusal(late) == "409 canceled" and sailing_of(day.p) == some(day.two)
    }
  })
}

test "a booking that races a delay doesn't get ahead of the waiting list" {
  with_day(day => {
    _ = cancel(day.four)
    move_clock(5h + 5m)
    _ = cancel(day.noon)
    (late, booked) = simulate(
      only: [],
      () => tasks.all(() => delay(day.two, 15), () => try_booking(day.blue, day.two, [car])),
    )

    expect late.status() == 200 and refusal(booked) is "409 departed" | "409 no_room"
    expect [day.p, day.q].all(id => sailing_of(id) == some(day.two))
  })
}

test "a delay is never left half done, whatever fails" {
  set_time_limit(5m)
  with_day(day => {
    patient = add_booking(day.blue, day.four, [], on_foot: 1)
    _ = cancel(day.four)
    before = snapshot()
    reply = simulate(() => delay(day.noon, 17))
    wait(3m)  // If the client was cut off, the server may still be working on its request.

    if times_of(day.noon) == (at_hour(17), at_hour(12)) {
      expect [day.p, day.q, patient].all(id => sailing_of(id) == some(day.noon))
    } else {
      expect reply.end is not :status(200) and snapshot() == before
    }
  })
}
