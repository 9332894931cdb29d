// A write with a field or a parameter that the service doesn't understand changes nothing.
import server/scenarios
import ./helpers { cancel, delay_json, dispatcher, disruption_json, with_full_day }

with scenarios

// All that a dispatcher can see.
fn everything() -> List<Text> {
  paths: List<Text> = [
    "/agencies", "/accounts", "/vessels", "/sailings", "/bookings", "/disruptions",
  ]
  paths.map(path => dispatcher().get(path).body)
}

test "a wrong guess at how to preview, or to withdraw one vehicle, is refused" {
  with_full_day(day => {
    before = everything()
    expect dispatcher().post("/disruptions?preview=true", disruption_json([day.noon])).status()
      == 400
    expect dispatcher().post("/sailings/{day.noon}/delay?preview=true", delay_json(13)).status()
      == 400
    expect dispatcher().post("/sailings/{day.noon}/cancel?preview=true", "").status() == 400
    for body in [`{"preview": true}`, "[]", "preview"] {
      expect dispatcher().post("/sailings/{day.noon}/cancel", body).status() == 400
    }

    for id in [day.p, 99] {
      expect day.agent.post("/bookings/{id}/withdraw", `{"vehicles": [1]}`).status() == 400
    }

    expect day.agent.post("/sailings/{day.noon}/cancel", `{"preview": true}`).status() == 403
    expect everything() == before
  })
}

test "a write that takes no fields accepts no body or an empty object" {
  with_full_day(day => {
    expect dispatcher().post("/accounts/2/token", `{"expires": 1}`).status() == 400
    expect day.agent.post("/bookings/{day.p}/withdraw", "").status() == 200
    expect day.agent.post("/bookings/{day.q}/withdraw", `{}`).status() == 200
    expect cancel(day.noon).status() == 200
    expect dispatcher().post("/sailings/{day.two}/cancel", `{}`).status() == 200
  })
}
