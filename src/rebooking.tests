import tasks
import server/scenarios { move_clock, set_peer }
import ./helpers {
  TestDeck, TestVehicle, add_agent, add_booking, add_sailing, add_vessel, add_vessel_for, cancel,
  car, dispatcher, prioritize, roomy_decks, sailing_json, sailing_of, try_booking, with_server,
  withdraw_booking,
}

with scenarios

test "parties get the earliest room in priority order, and ties go to the earlier booking" {
  with_server(() => {
    (ann, small) = (add_agent("ann"), add_vessel_for(1))
    lost = add_sailing(add_vessel_for(4), 10)
    (evening, noon, afternoon) =
      (add_sailing(small, 18), add_sailing(small, 12), add_sailing(small, 15))
    ids = List.filled_by(4, _ => add_booking(ann, lost, [car]))
    prioritize(ids[3], 9)
    prioritize(ids[2], 1)

    expect cancel(lost).body == `{"rebooked":3,"waiting":1}`
    expect ids.map(id => sailing_of(id)) == [some(evening), none, some(afternoon), some(noon)]
    expect ann.get("/bookings/{ids[0]}").int_at("first_sailing_id") == lost
  })
}

test "a party moves whole or waits whole, and takes nobody's place" {
  with_server(() => {
    (ann, lost) = (add_agent("ann"), add_sailing(add_vessel_for(4), 10))
    next = add_sailing(add_vessel_for(2), 12)
    already_there = add_booking(ann, next, [car])
    convoy = add_booking(ann, lost, [car, car], on_foot: 3)
    single = add_booking(ann, lost, [car], on_foot: 1)
    prioritize(convoy, 9)

    expect cancel(lost).status() == 200
    expect sailing_of(already_there) == some(next) and sailing_of(single) == some(next)
    expect ann.get("/bookings/{single}").int_at("vehicles.0.deck_id") == 2

    waiting = ann.get("/bookings/{convoy}")
    expect waiting.text_at("status") == "waiting" and waiting.int_at("passenger_count") == 5
    expect [0, 1].all(i => waiting.json_at("vehicles.{i}.deck_id") == "null")
    expect ann.get("/sailings/{next}").int_at("room.passengers") == 97
  })
}

test "rebooking passes over sailings that are no use to the party" {
  with_server(() => {
    (ann, high) = (add_agent("ann"), add_vessel("High"))
    lost = add_sailing(high, 11)
    van = add_booking(ann, lost, [TestVehicle { height_cm: 260 }])
    _ = add_sailing(high, 10)
    _ = add_sailing(add_vessel("Twin"), 11)
    _ = add_sailing(high, 12, "MULL", "OBAN")
    _ = add_sailing(high, 13, "OBAN", "COLL")
    _ = add_sailing(high, 14, "COLL", "MULL")
    _ = add_sailing(add_vessel("Low", 100, [TestDeck { max_height_cm: 259 }]), 15)
    _ = cancel(add_sailing(high, 16))
    (right, last) = (add_sailing(high, 17), add_sailing(high, 18))

    _ = cancel(lost)
    expect sailing_of(van) == some(right)
    _ = cancel(right)
    expect sailing_of(van) == some(last)
  })
}

test "a sailing can be canceled after its time, and nobody is put on one that has left" {
  with_server(() => {
    (ann, vessel) = (add_agent("ann"), add_vessel("Puffin"))
    (lost, _, next) = (add_sailing(vessel, 10), add_sailing(vessel, 11), add_sailing(vessel, 12))
    id = add_booking(ann, lost, [], on_foot: 1)
    move_clock(2h)
    _ = cancel(lost)
    expect sailing_of(id) == some(next)
  })
}

test "only a dispatcher cancels, and then the sailing takes no bookings" {
  with_server(() => {
    (ann, vessel) = (add_agent("ann"), add_vessel("Puffin"))
    (lost, _) = (add_sailing(vessel, 10), add_sailing(vessel, 12))
    withdrawn = add_booking(ann, lost, [car])
    _ = withdraw_booking(ann, withdrawn)
    expect ann.post("/sailings/{lost}/cancel", "").status() == 403
    expect cancel(lost).body == `{"rebooked":0,"waiting":0}`
    expect ann.get("/bookings/{withdrawn}").text_at("status") == "withdrawn"
    expect cancel(lost).text_at("code") == "canceled" and cancel(9).status() == 404
    expect try_booking(ann, lost, [car]).text_at("code") == "canceled"
  })
}

test "a booking that races a cancellation is refused or rebooked" {
  with_server(() => {
    (ann, vessel) = (add_agent("ann"), add_vessel("Puffin"))
    (lost, next) = (add_sailing(vessel, 10), add_sailing(vessel, 12))
    (booked, canceled) =
      simulate(only: [], () => tasks.all(() => try_booking(ann, lost, [car]), () => cancel(lost)))
    if booked.status() == 201 {
      expect canceled.int_at("rebooked") == 1 and sailing_of(booked.int_at("id")) == some(next)
    } else {
      expect booked.text_at("code") == "canceled" and canceled.int_at("rebooked") == 0
    }
  })
}

test "a cancellation is never left half done, whatever fails" {
  set_time_limit(5m)
  with_server(() => {
    (ann, lost) = (add_agent("ann"), add_sailing(add_vessel_for(2), 10))
    next = add_sailing(add_vessel_for(1), 23)
    ids = List.filled_by(2, _ => add_booking(ann, lost, [car]))
    reply = simulate(() => cancel(lost))

    is_canceled = dispatcher().get("/sailings/{lost}").json_at("is_canceled") == "true"
    expect is_canceled or reply.end is not :status(200)
    expect ids.map(id => sailing_of(id))
      == if is_canceled { [some(next), none] } else { [some(lost), some(lost)] }
  })
}

test "a new sailing goes to the waiting list first, across cancellations and by today's priority" {
  with_server(() => {
    (ann, vessel) = (add_agent("ann"), add_vessel_for(1))
    lost = [10, 11, 15].map(hour => add_sailing(vessel, hour))
    ids = lost.map(sailing => add_booking(ann, sailing, [car]))
    for sailing in lost { _ = cancel(sailing) }
    prioritize(ids[1], 1)
    prioritize(ids[2], 9)

    _ = add_sailing(vessel, 12, "OBAN", "COLL")
    _ = add_sailing(vessel, 13, "COLL", "MULL")
    _ = add_sailing(vessel, 10)
    expect ids.all(id => sailing_of(id) is none)

    // This is too early for the party that lost the 15:00.
    relief = add_sailing(vessel, 14)
    expect ids.map(id => sailing_of(id)) == [none, some(relief), none]
    expect try_booking(ann, relief, [car]).text_at("code") == "no_room"
  })
}

test "an earlier cancellation doesn't move a waiting party to a sailing that's no later" {
  with_server(() => {
    (ann, vessel) = (add_agent("ann"), add_vessel("Puffin"))
    (early, lost) = (add_sailing(vessel, 10), add_sailing(vessel, 12))
    _ = add_sailing(add_vessel("Twin"), 12)
    _ = add_sailing(add_vessel("Launch", 10, []), 14)
    id = add_booking(ann, lost, [car])
    expect cancel(lost).int_at("waiting") == 1
    expect cancel(early).body == `{"rebooked":0,"waiting":0}` and sailing_of(id) is none
  })
}

test "room that's given back goes to the waiting list, even if a new booking races for it" {
  with_server(() => {
    (ann, bo, vessel) = (add_agent("ann"), add_agent("bo"), add_vessel_for(1))
    (lost, next) = (add_sailing(vessel, 10), add_sailing(vessel, 12))
    (stranded, leaving) = (add_booking(ann, lost, [car]), add_booking(bo, next, [car]))
    _ = cancel(lost)
    (withdrawn, late) = simulate(
      only: [],
      () => tasks.all(() => withdraw_booking(bo, leaving), () => try_booking(bo, next, [car])),
    )

    expect withdrawn.status() == 200 and late.text_at("code") == "no_room"
    expect sailing_of(stranded) == some(next)
  })
}

test "a party that has left the waiting list isn't rebooked, nor is room on a departed sailing used" {
  with_server(() => {
    (ann, vessel) = (add_agent("ann"), add_vessel_for(2))
    (lost, next) = (add_sailing(vessel, 10), add_sailing(vessel, 11))
    (gone, patient) = (add_booking(ann, lost, [car]), add_booking(ann, lost, [car]))
    no_show = add_booking(ann, next, [car, car])
    _ = cancel(lost)
    expect withdraw_booking(ann, gone).status() == 200

    move_clock(2h)
    expect withdraw_booking(ann, no_show).status() == 200
    expect sailing_of(patient) is none

    relief = add_sailing(vessel, 12)
    expect sailing_of(patient) == some(relief)
    expect ann.get("/bookings/{gone}").text_at("status") == "withdrawn"
  })
}

test "a party that was moved and then withdrew stays withdrawn, whatever its priority" {
  with_server(() => {
    (ann, vessel) = (add_agent("ann"), add_vessel("Puffin"))
    (noon, two, _) = (add_sailing(vessel, 12), add_sailing(vessel, 14), add_sailing(vessel, 16))
    id = add_booking(ann, noon, [car])
    _ = cancel(noon)
    expect withdraw_booking(ann, id).status() == 200

    expect dispatcher().put("/bookings/{id}/priority", `{"priority":1000}`).status() == 200
    expect dispatcher().put("/bookings/{id}/priority", `{"priority":1001}`).status() == 400
    expect cancel(two).body == `{"rebooked":0,"waiting":0}`

    booking = ann.get("/bookings/{id}")
    expect booking.text_at("status") == "withdrawn" and booking.int_at("priority") == 1000
    expect booking.int_at("sailing_id") == two and booking.int_at("first_sailing_id") == noon
  })
}

test "two cancellations at once don't give away the same room, or lose anyone" {
  with_server(() => {
    (ann, vessel) = (add_agent("ann"), add_vessel_for(1))
    sailings = [10, 11, 12].map(hour => add_sailing(vessel, hour))
    ids = [0, 1].map(i => add_booking(ann, sailings[i], [car]))
    statuses = simulate(only: [], () => tasks.map_index(2, i => cancel(sailings[i]).status()))
    expect statuses == [200, 200]

    places = ids.map(id => sailing_of(id))
    expect places.has(some(sailings[2])) and places.has(none)
  })
}

test "of two cancellations of one sailing at once, one is refused" {
  with_server(() => {
    (ann, vessel) = (add_agent("ann"), add_vessel("Puffin"))
    (lost, next) = (add_sailing(vessel, 10), add_sailing(vessel, 12))
    id = add_booking(ann, lost, [car])
    statuses = simulate(only: [], () => tasks.map_index(2, _ => cancel(lost).status()))
    expect statuses.sorted() == [200, 409] and sailing_of(id) == some(next)
  })
}

test "a party that's withdrawn as it's being rebooked leaves its place to the next in line" {
  with_server(() => {
    (ann, lost) = (add_agent("ann"), add_sailing(add_vessel_for(2), 10))
    next = add_sailing(add_vessel_for(1), 12)
    (leaving, behind) = (add_booking(ann, lost, [car]), add_booking(ann, lost, [car]))
    (canceled, withdrawn) =
      simulate(only: [], () => tasks.all(() => cancel(lost), () => withdraw_booking(ann, leaving)))

    expect canceled.status() == 200 and withdrawn.text_at("status") == "withdrawn"
    expect sailing_of(behind) == some(next)
  })
}

test "a sailing that's scheduled during a cancellation gets its parties" {
  with_server(() => {
    (ann, vessel) = (add_agent("ann"), add_vessel("Puffin"))
    lost = add_sailing(vessel, 10)
    id = add_booking(ann, lost, [car])
    (_, relief) =
      simulate(only: [], () => tasks.all(() => cancel(lost), () => add_sailing(vessel, 12)))
    expect sailing_of(id) == some(relief)
  })
}

type Change = cancellation | relief | withdrawal | new_priority

test "a slow rebooking gets through, and so do the bookings that keep arriving meanwhile" {
  set_time_limit(2m)
  change = each(Change.all)
  with_server(() => {
    (ann, bo, ferry) = (add_agent("ann"), add_agent("bo"), add_vessel_for(200))
    tall = add_vessel("Tall", 100, [TestDeck { max_height_cm: 500 }])
    (first, second, busy) = (add_sailing(tall, 10), add_sailing(tall, 11), add_sailing(ferry, 14))
    for hour in 15..24 { _ = add_sailing(ferry, hour) }

    // This truck fits on none of the later sailings, so a cancellation reads them all.
    _ = add_booking(ann, first, [TestVehicle { height_cm: 500 }])
    _ = cancel(first)
    _ = add_booking(ann, second, [car])
    aboard = add_booking(ann, busy, [car])

    set_peer("sql", :slow(200ms))
    (changed, booked) = tasks.all(
      () => match change {
        :cancellation => cancel(second)
        :relief => dispatcher().post("/sailings", sailing_json(ferry, 12))
        :withdrawal => withdraw_booking(ann, aboard)
        :new_priority => dispatcher().put("/bookings/{aboard}/priority", `{"priority":1}`)
      },
      () => List.filled_by(60, _ => try_booking(bo, busy, [car]).status()),
    )

    expect changed.status() == if change == :relief { 201 } else { 200 }
    expect booked.all(status => status == 201)
  })
}

test "a large party that only fits one way goes ahead of a car with a lower priority" {
  with_server(() => {
    (ann, lost) = (add_agent("ann"), add_sailing(add_vessel("Large", 100, roomy_decks), 10))
    decks: List<TestDeck> = [
      TestDeck { name: "low", max_height_cm: 180, lane_cm: 4756 },
      TestDeck { name: "middle", max_height_cm: 200, lane_cm: 1337 },
      TestDeck { name: "high", lane_cm: 3235 },
    ]
    next = add_sailing(add_vessel("Small", 100, decks), 12)
    small = TestVehicle { length_cm: 430, weight_kg: 1400 }
    van = TestVehicle { length_cm: 590, height_cm: 175, weight_kg: 2600 }
    single = add_booking(ann, lost, [small])
    convoy = add_booking(ann, lost, List.filled(12, small) + List.filled(5, van))
    prioritize(convoy, 1000)

    _ = cancel(lost)
    expect sailing_of(convoy) == some(next) and sailing_of(single) is none
  })
}
