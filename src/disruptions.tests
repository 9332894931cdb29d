import tasks
import server/scenarios { Reply, set_peer, wait }
import ./helpers {
  Day, TestDeck, add_agent, add_booking, add_sailing, add_vessel, cancel, car, created_id,
  dispatcher, disruption_json, even_convoy, listed_ids, odd_decks, prioritize, sailing_json,
  sailing_of, snapshot, try_booking, with_day, with_server, withdraw_booking,
}

with scenarios

// The day has two more cars. Blue's R is on the 14:00, at priority 900, and Red's S on the 16:00.
fn with_stormy_day(scene: fn(Day)) {
  with_day(has_two_agencies: true, day => {
    prioritize(add_booking(day.blue, day.two, [car]), 900)
    _ = add_booking(day.red, day.four, [car])
    scene(day)
  })
}

fn only_party_on(sailing_id: Int) -> Int {
  ids = listed_ids(dispatcher().get("/bookings?sailing_id={sailing_id}"))
  expect ids.size == 1
  ids[0]
}

// Its relief sailings are by the day's vessel, at these hours.
fn Day.gale(self, relief: List<Int> = []) -> Text {
  disruption_json([@noon, @two], relief.map(hour => sailing_json(@vessel, hour)))
}

// The sailings that P, Q, R and S are on.
fn places() -> List<Int?> {
  listed_ids(dispatcher().get("/bookings")).map(id => sailing_of(id))
}

fn send(body: Str) -> Reply { dispatcher().post("/disruptions", body) }
fn try_out(body: Str) -> Reply { dispatcher().post("/disruptions/preview", body) }

// For each canceled sailing, its id and then its four counts.
fn counts(reply: Reply) -> List<List<Int>> {
  fields: List<Text> = [
    "sailing_id", "rebooked", "waiting", "waiting_passengers", "waiting_vehicles",
  ]
  List.filled_by(reply.int_at("canceled.size"), at => {
    fields.map(field => reply.int_at("canceled.{at}.{field}"))
  })
}

// How many parties each relief sailing took.
fn taken(reply: Reply) -> List<Int> {
  List.filled_by(reply.int_at("relief.size"), at => reply.int_at("relief.{at}.parties"))
}

fn relief_id(reply: Reply, at: Int = 0) -> Int? { reply.int_at("relief.{at}.sailing_id") }

test "the parties of all of a disruption's sailings are rebooked in one priority order" {
  is_reversed = each(false, true)
  with_stormy_day(day => {
    gale = send(if is_reversed { disruption_json([day.two, day.noon]) } else { day.gale() })
    expect gale.status() == 201 and gale.text_at("reason") == "Gale"
    expect counts(gale) == [[day.noon, 0, 2, 2, 2], [day.two, 1, 0, 0, 0]]
    expect gale.json_at("relief") == "[]"
    expect places() == [none, none, some(day.four), some(day.four)]

    stranded = dispatcher().get("/stranded")
    expect stranded.int_at("items.size") == 2
    expect [0, 1].all(at => stranded.int_at("items.{at}.sailing_id") == day.noon)
    expect dispatcher().get("/disruptions/{created_id(gale)}").body == gale.body
  })
}

test "sailings between any ports are shown by departure and id, without withdrawn parties" {
  with_stormy_day(day => {
    tern = add_vessel("Tern")
    (back, early) = (add_sailing(tern, 14, "MULL", "OBAN"), add_sailing(tern, 10, "MULL", "OBAN"))
    spare = add_sailing(day.vessel, 13, "MULL", "OBAN")
    walker = add_booking(day.blue, early, [], on_foot: 1)
    _ = add_booking(day.blue, back, [car, car], on_foot: 3)
    _ = add_booking(day.red, back, [], on_foot: 2)
    _ = withdraw_booking(day.red, add_booking(day.red, back, [car]))

    expect counts(send(disruption_json([back, day.two, early])))
      == [[early, 1, 0, 0, 0], [day.two, 1, 0, 0, 0], [back, 0, 2, 7, 2]]
    expect sailing_of(walker) == some(spare)
  })
}

test "a preview changes nothing, and declaring it then gives the same counts" {
  with_stormy_day(day => {
    before = snapshot()
    tried = try_out(day.gale(relief: [15]))
    expect tried.status() == 200 and snapshot() == before
    expect listed_ids(dispatcher().get("/disruptions")).is_empty()

    gale = send(day.gale(relief: [15]))
    expect tried.body
      == `{"reason":"Gale","canceled":` + gale.json_at("canceled") + `,"relief":[{"parties":2}]}`
    expect counts(gale) == [[day.noon, 2, 0, 0, 0], [day.two, 1, 0, 0, 0]] and taken(gale) == [2]
    expect places() == [relief_id(gale), some(day.four), relief_id(gale), some(day.four)]
  })
}

test "a relief sailing may use a vessel and time that are freed, but isn't later for their party" {
  with_stormy_day(day => {
    gale = send(day.gale(relief: [14]))
    expect places() == [relief_id(gale), relief_id(gale), some(day.four), some(day.four)]
  })
}

test "of sailings that leave together, the existing ones fill first and then the relief in order" {
  with_stormy_day(day => {
    small = ["Tern", "Auk"].map(name => add_vessel(name, 10, [TestDeck { lane_cm: 500 }]))
    relief = [small[1], small[0]].map(vessel => sailing_json(vessel, 16))
    gale = send(disruption_json([day.noon, day.two], relief))
    expect places() == [relief_id(gale, 0), relief_id(gale, 1), some(day.four), some(day.four)]
    expect dispatcher().get("/sailings/{relief_id(gale) else 0}").int_at("vessel_id") == small[1]
  })
}

test "a relief between other ports takes those who were waiting there" {
  with_stormy_day(day => {
    back = add_sailing(day.vessel, 10, "MULL", "OBAN")
    patient = add_booking(day.red, back, [car])
    _ = cancel(back)

    gale = send(disruption_json([day.two], [sailing_json(day.vessel, 14, "MULL", "OBAN")]))
    expect counts(gale) == [[day.two, 1, 0, 0, 0]] and taken(gale) == [1]
    expect sailing_of(patient) == relief_id(gale)
  })
}

test "a convoy holds one sailing that still runs, and a walker takes a seat beside it" {
  with_server(() => {
    (ann, small) = (add_agent("ann"), add_vessel("Small", 40, odd_decks))
    ten = add_sailing(add_vessel("Large", 200, [TestDeck { lane_cm: 50_000 }]), 10)
    (noon, two, four) = (add_sailing(small, 12), add_sailing(small, 14), add_sailing(small, 16))
    (convoy, single) = (add_booking(ann, ten, even_convoy), add_booking(ann, ten, [car]))
    walker = add_booking(ann, ten, [], on_foot: 1)

    expect counts(send(disruption_json([ten, noon]))) == [[ten, 2, 1, 30, 30], [noon, 0, 0, 0, 0]]
    expect [convoy, single, walker].map(id => sailing_of(id)) == [none, some(four), some(two)]
    expect [noon, two, four].map(id => listed_ids(ann.get("/bookings?holding={id}")))
      == [[], [convoy], []]
  })
}

test "a refusal names the entry that's at fault, and changes nothing" {
  with_stormy_day(day => {
    before = snapshot()
    for (body, status, field) in [
      (disruption_json([day.noon, day.two, 99]), 404, "cancel[2]"),
      (disruption_json([day.noon, day.two, day.noon]), 400, "cancel[2]"),
      (disruption_json([]), 400, "cancel"),
      (disruption_json(List.filled_by(201, at => at + 1)), 400, "cancel"),
      (day.gale().replace("Gale", " "), 400, "reason"),
      (day.gale().replace("Gale", "é".repeat(101)), 400, "reason"),
      (day.gale(relief: [16]), 409, "relief[0]"),
      (day.gale(relief: [15, 15]), 409, "relief[1]"),
      (day.gale(relief: [15, 8]), 400, "relief[1]"),
      (day.gale(relief: List.filled(21, 15)), 400, "relief"),
      (day.gale(relief: [15]).replace("OBAN", "MULL"), 400, "relief[0]"),
      (day.gale(relief: [15]).replace("OBAN", "Oban"), 400, "relief[0].origin"),
      (disruption_json([day.noon], [sailing_json(99, 15)]), 404, "relief[0]"),
    ] {
      refusal = send(body)
      tried = try_out(body)
      expect tried.status() == status and tried.body == refusal.body
      expect refusal.status() == status and refusal.text_at("field") == field
      expect status != 409 or refusal.text_at("code") == "vessel_busy"
    }

    expect day.blue.post("/disruptions", day.gale()).status() == 403
    expect day.blue.post("/disruptions/preview", day.gale()).status() == 403
    expect snapshot() == before

    expect send(day.gale().replace("Gale", "é".repeat(100))).status() == 201
    after = snapshot()
    again = send(disruption_json([day.four, day.two]))
    expect again.status() == 409 and again.text_at("code") == "canceled"
    expect try_out(disruption_json([day.four, day.two])).body == again.body
    expect again.text_at("field") == "cancel[1]" and snapshot() == after
  })
}

test "a retry gets the first reply" {
  with_stormy_day(day => {
    retrying = dispatcher().with_header("idempotency-key", "gale")
    first = retrying.post("/disruptions", day.gale())
    second = retrying.post("/disruptions", day.gale())
    expect first.status() == 201 and second.status() == 201 and second.body == first.body
  })
}

test "a preview is worked out afresh under the same key, and doesn't use that key up" {
  with_stormy_day(day => {
    retrying = dispatcher().with_header("idempotency-key", "gale")
    expect counts(retrying.post("/disruptions/preview", day.gale()))[0] == [day.noon, 0, 2, 2, 2]
    _ = withdraw_booking(day.red, only_party_on(day.four))
    expect counts(retrying.post("/disruptions/preview", day.gale()))[0] == [day.noon, 1, 1, 1, 1]
    expect retrying.post("/disruptions", day.gale()).status() == 201
  })
}

// ## Afterward

test "a second disruption is listed first, and the first keeps its counts and its bookings" {
  with_stormy_day(day => {
    (r, s) = (only_party_on(day.two), only_party_on(day.four))
    gale = send(day.gale())
    prioritize(day.q, 500)
    second = send(disruption_json([day.four], [sailing_json(day.vessel, 17)]))
    expect places() == [none, relief_id(second), relief_id(second), none]
    expect counts(second) == [[day.four, 1, 1, 1, 1]] and taken(second) == [2]

    list = dispatcher().get("/disruptions")
    expect list.int_at("items.size") == 2
    expect list.json_at("items.0") == second.body and list.json_at("items.1") == gale.body
    next = dispatcher().get("/disruptions?limit=1").text_at("next")
    expect listed_ids(dispatcher().get("/disruptions?after={next}")) == [created_id(gale)]

    of_gale = "/bookings?disruption_id={created_id(gale)}"
    expect listed_ids(dispatcher().get(of_gale)) == [day.p, day.q, r]
    expect listed_ids(dispatcher().get("{of_gale}&status=waiting")) == [day.p]
    expect listed_ids(dispatcher().get("/bookings?disruption_id={created_id(second)}")) == [r, s]
    expect listed_ids(dispatcher().get("/bookings?disruption_id=99")).is_empty()
    expect dispatcher().get("/disruptions/99").status() == 404
  })
}

test "an agent sees every disruption, but only their own agency's counts and bookings" {
  with_stormy_day(day => {
    id = created_id(send(day.gale(relief: [15])))
    _ = withdraw_booking(day.red, day.q)

    (blue, red) = (day.blue.get("/disruptions/{id}"), day.red.get("/disruptions/{id}"))
    expect counts(blue) == [[day.noon, 1, 0, 0, 0], [day.two, 1, 0, 0, 0]] and taken(blue) == [2]
    expect counts(red) == [[day.noon, 1, 0, 0, 0], [day.two, 0, 0, 0, 0]] and taken(red) == [0]
    expect day.red.get("/disruptions").json_at("items.0") == red.body

    to_ring = day.red.get("/bookings?disruption_id={id}")
    expect listed_ids(to_ring) == [day.q] and to_ring.text_at("items.0.status") == "withdrawn"
  })
}

test "canceling or scheduling one sailing makes no disruption" {
  with_stormy_day(day => {
    expect cancel(day.noon).status() == 200
    _ = add_sailing(day.vessel, 13)
    expect listed_ids(dispatcher().get("/disruptions")).is_empty()
  })
}

// ## Races and failures

test "a disruption is never left half done, whatever fails" {
  set_time_limit(5m)
  with_stormy_day(day => {
    before = snapshot()
    reply = simulate(() => send(day.gale(relief: [15])))
    wait(3m)  // If the client was cut off, the server may still be working on its request.

    if dispatcher().get("/disruptions").int_at("items.size") == 0 {
      expect reply.end is not :status(201) and snapshot() == before
    } else {
      gale = dispatcher().get("/disruptions/1")
      expect counts(gale) == [[day.noon, 2, 0, 0, 0], [day.two, 1, 0, 0, 0]]
      expect places() == [relief_id(gale), some(day.four), relief_id(gale), some(day.four)]
    }
  })
}

test "a preview changes nothing, whatever fails" {
  set_time_limit(5m)
  with_stormy_day(day => {
    before = snapshot()
    _ = simulate(() => try_out(day.gale(relief: [15])))
    wait(3m)
    expect snapshot() == before
  })
}

test "nobody sees half of a disruption, or any of a preview" {
  set_time_limit(2m)
  is_preview = each(false, true)
  with_stormy_day(day => {
    (gale, before) = (day.gale(relief: [15]), snapshot())
    set_peer("sql", :slow(20ms))
    (_, seen) = tasks.all(
      () => if is_preview { try_out(gale) } else { send(gale) },
      () => List.filled_by(12, _ => snapshot()),
    )

    after = snapshot()
    expect (after == before) == is_preview and seen.last() == some(after)
    for look in seen {
      for at, list in look { expect list == before[at] or list == after[at] }
    }
  })
}

test "a booking that races a disruption comes wholly before it or after it" {
  with_stormy_day(day => {
    r = only_party_on(day.two)
    (booked, gale) = simulate(
      only: [],
      () => tasks.all(() => try_booking(day.red, day.four, [car]), () => send(day.gale())),
    )
    if booked.status() == 201 {
      expect counts(gale)[1] == [day.two, 0, 1, 1, 1] and sailing_of(r) is none
    } else {
      expect booked.text_at("code") == "no_room" and sailing_of(r) == some(day.four)
    }
  })
}

test "two disruptions of the same routes end as if one had followed the other" {
  with_stormy_day(day => {
    back = [11, 13].map(hour => add_sailing(day.vessel, hour, "MULL", "OBAN"))
    bodies = [disruption_json([day.noon, back[0]]), disruption_json([back[1], day.two])]
    replies = simulate(only: [], () => tasks.map_index(2, at => send(bodies[at])))

    // If the 12:00 goes first, P takes the place beside R, and Q the one beside S.
    expect places()
      == if created_id(replies[0]) < created_id(replies[1]) {
        [none, some(day.four), none, some(day.four)]
      } else {
        [none, none, some(day.four), some(day.four)]
      }
  })
}

test "of two disruptions that each need the vessel that the other frees, neither happens" {
  with_stormy_day(day => {
    tern = add_vessel("Tern")
    back = add_sailing(tern, 12, "MULL", "OBAN")
    before = snapshot()
    bodies = [
      disruption_json([day.noon], [sailing_json(tern, 12)]),
      disruption_json([back], [sailing_json(day.vessel, 12, "MULL", "OBAN")]),
    ]

    codes = simulate(only: [], () => tasks.map_index(2, at => send(bodies[at]).text_at("code")))
    expect codes == ["vessel_busy", "vessel_busy"] and snapshot() == before
  })
}

test "a relief and a single sailing can't both have the vessel that a disruption frees" {
  with_stormy_day(day => {
    back = sailing_json(day.vessel, 12, "MULL", "OBAN")
    (gale, single) = simulate(
      only: [],
      () => tasks.all(
        () => send(disruption_json([day.noon], [back])),
        () => dispatcher().post("/sailings", back),
      ),
    )

    expect gale.status() == 201 and single.text_at("code") == "vessel_busy"
  })
}
