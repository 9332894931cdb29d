// A party is only moved to a sailing that leaves at least 15 minutes after the rebooking starts.
import server/scenarios
import ./helpers {
  Day, add_booking, add_sailing, cancel, car, delay, dispatcher, disruption_json, sailing_json,
  sailing_of, set_clock, try_booking, with_day, withdraw_booking,
}

with scenarios

// A request takes up to this much of a scene's time, so it's sent that early to meet the limit.
const request_time = 200ms

// The 14:00 is the last sailing, and cars R and S fill it. P and Q are waiting when R gives up its
// place, at that long after 13:00. This returns S.
fn free_a_place(day: Day, past: Duration) -> Int {
  (r, s) = (add_booking(day.blue, day.two, [car]), add_booking(day.blue, day.two, [car]))
  _ = cancel(day.four)
  expect cancel(day.noon).int_at("waiting") == 2
  set_clock(13, past)
  expect withdraw_booking(day.blue, r).status() == 200
  s
}

test "a place that's freed too late stays on sale, and the waiting list gets a later sailing" {
  with_day(day => {
    s = free_a_place(day, 45m + 1s)
    expect [day.p, day.q, s].map(id => sailing_of(id)) == [none, none, some(day.two)]
    expect dispatcher().get("/stranded").int_at("items.0.parties") == 2
    expect try_booking(day.blue, day.two, [car]).status() == 201

    three = add_sailing(day.vessel, 15)
    expect [day.p, day.q].all(id => sailing_of(id) == some(three))
  })
}

test "15 minutes is enough" {
  with_day(day => {
    _ = free_a_place(day, 45m - request_time)
    expect [day.p, day.q].map(id => sailing_of(id)) == [some(day.two), none]
  })
}

test "a delay offers its room to the waiting list once it leaves 15 minutes" {
  with_day(day => {
    s = free_a_place(day, 50m)
    expect delay(day.two, 14, 4m).status() == 200
    expect [day.p, day.q].all(id => sailing_of(id) is none)

    set_clock(13, 50m - request_time)
    expect delay(day.two, 14, 5m).status() == 200
    expect [day.p, day.q, s].map(id => sailing_of(id)) == [some(day.two), none, some(day.two)]
  })
}

test "a relief sailing that leaves too soon takes nobody, in a preview or a disruption" {
  with_day(day => {
    set_clock(11, 55m)
    relief = [":05:00Z", ":30:00Z"].map(end => sailing_json(day.vessel, 12).replace(":00:00Z", end))
    for path in ["/disruptions/preview", "/disruptions"] {
      reply = dispatcher().post(path, disruption_json([day.noon], relief))
      expect (reply.int_at("canceled.0.rebooked"), reply.int_at("canceled.0.waiting")) == (2, 0)
      expect (reply.int_at("relief.0.parties"), reply.int_at("relief.1.parties")) == (0, 2)
    }
  })
}
