// A write with a field or a parameter that the service doesn't understand changes nothing.
import server/scenarios { TestClient, anonymous }
import server/test_db
import ./helpers {
  Day, TestDeck, booking_json, cancel, car, delay_json, dispatcher, disruption_json, sailing_json,
  snapshot, vessel_json, with_day, withdraw_booking,
}

with scenarios

// All that a dispatcher can see.
fn everything() -> List<Text> {
  snapshot() + ["/agencies", "/accounts", "/vessels"].map(path => dispatcher().get(path).body)
}

test "a wrong guess at how to preview, or to withdraw one vehicle, is refused" {
  with_day(day => {
    before = everything()
    expect dispatcher().post("/disruptions?preview=true", disruption_json([day.noon])).status()
      == 400
    expect dispatcher().post("/sailings/{day.noon}/delay?preview=true", delay_json(13)).status()
      == 400
    expect dispatcher().post("/sailings/{day.noon}/cancel?preview=true", "").status() == 400
    for body in [`{"preview": true}`, "[]", "preview"] {
      expect dispatcher().post("/sailings/{day.noon}/cancel", body).status() == 400
    }

    for id in [day.p, 99] {
      expect day.blue.post("/bookings/{id}/withdraw", `{"vehicles": [1]}`).status() == 400
    }

    expect day.blue.post("/sailings/{day.noon}/cancel", `{"preview": true}`).status() == 403
    expect everything() == before
  })
}

test "a write that takes no fields accepts no body or an empty object" {
  with_day(day => {
    expect dispatcher().post("/accounts/2/token", `{"expires": 1}`).status() == 400
    expect withdraw_booking(day.blue, day.p).status() == 200
    expect day.blue.post("/bookings/{day.q}/withdraw", `{}`).status() == 200
    expect cancel(day.noon).status() == 200
    expect dispatcher().post("/sailings/{day.two}/cancel", `{}`).status() == 200
  })
}

data Write { by: TestClient, method: Text = "POST", path: Text, body: Text = "" }

fn Write.status_with(self, query: Str, body: Str) -> Int {
  @by.call(@method, "{@path}{query}", body).status()
}

// One request for each route that writes. They all succeed, if they're sent in this order.
fn every_write(day: Day) -> List<Write> {
  by = dispatcher()
  gale = disruption_json([day.two], [sailing_json(day.vessel, 18)])
  [
    Write { by, path: "/agencies", body: `{"name":"Green"}` },
    Write { by, path: "/accounts", body: `{"name":"Bo","role":"dispatcher"}` },
    Write { by, path: "/vessels", body: vessel_json("Tern", 10, [TestDeck {}]) },
    Write { by, path: "/sailings", body: sailing_json(day.vessel, 17) },
    Write { by: day.blue, path: "/bookings/{day.p}/withdraw" },
    Write { by: day.blue, path: "/bookings", body: booking_json(day.noon, [car]) },
    Write { by, method: "PUT", path: "/bookings/{day.q}/priority", body: `{"priority":1}` },
    Write { by, path: "/sailings/{day.noon}/delay", body: delay_json(13) },
    Write { by, path: "/sailings/{day.noon}/cancel" },
    Write { by, path: "/disruptions/preview", body: gale },
    Write { by, path: "/disruptions", body: gale },
    Write { by, path: "/accounts/2/token" },
    Write { by, method: "DELETE", path: "/accounts/2/token" },
  ]
}

// Bodies that aren't objects, and this one with an unknown field in each of its objects in turn.
fn spoiled(body: Str) -> List<Text> {
  var bodies: List<Text> = ["[]", "null", " ", "preview", `{"preview":true}`, `{"preview":null}`]
  for at, byte in body.bytes {
    if byte == '{' {
      bodies.push(body[..at + 1] + `"preview":true,` + body[at + 1..])
    }
  }

  bodies
}

fn tokens() -> List<List<Text?>> {
  test_db.rows("select token_hash::text from account order by id")
}

test "no write changes anything if it has a parameter or a field that it doesn't take" {
  with_day(day => {
    for write in every_write(day) {
      before = (everything(), tokens())
      for query in ["?preview=true", "?preview", "?preview=", "?limit=1", "?=1", "?%zz"] {
        expect write.status_with(query, write.body) == 400
      }

      for body in spoiled(write.body) { expect write.status_with("", body) == 400 }
      expect (everything(), tokens()) == before

      // A question mark alone isn't a parameter.
      expect write.status_with("?", write.body) is 200 | 201 | 204
    }
  })
}

test "that refusal comes after 401 and 403, and before 404 and 409" {
  (query, body) = each(("?preview=true", ""), ("", `{"preview":true}`))
  with_day(day => {
    _ = cancel(day.noon)
    expect anonymous().post("/sailings/{day.two}/cancel{query}", body).status() == 401
    expect day.blue.post("/sailings/{day.two}/cancel{query}", body).status() == 403
    expect dispatcher().post("/bookings{query}", body).status() == 403

    paths: List<Text> = [
      "/sailings/99/cancel",
      "/sailings/noon/cancel",
      "/sailings/{day.noon}/cancel",
      "/bookings/99/withdraw",
      "/accounts/99/token",
      "/accounts/1/token",
    ]
    for path in paths {
      expect dispatcher().post("{path}{query}", body).status() == 400
    }

    retrying = dispatcher().with_header("idempotency-key", "gale")
    expect retrying.post("/sailings/{day.two}/cancel", "").status() == 200
    expect retrying.post("/sailings/{day.two}/cancel{query}", body).status() == 400
  })
}

test "a read ignores a parameter that it doesn't take" {
  with_day(day => {
    for path in ["/me", "/sailings", "/bookings/1"] {
      expect day.blue.get("{path}?preview=true").body == day.blue.get(path).body
    }
  })
}
