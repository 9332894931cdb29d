import server/scenarios { anonymous }
import ./helpers { add_agency, add_agent, created_id, dispatcher, with_server, with_token }

with scenarios

test "the admin's token signs in a dispatcher, and a made-up one signs in nobody" {
  with_server(() => {
    expect dispatcher().get("/me").text_at("role") == "dispatcher"
    expect anonymous().get("/me").status() == 401
    expect with_token("eve", "a token that was never issued").get("/me").status() == 401
  })
}

test "only dispatchers manage agencies, accounts and tokens" {
  with_server(() => {
    ann = add_agent("ann")
    expect ann.get("/me").body == `{"id":2,"name":"ann","role":"agent","agency_id":1}`
    expect ann.get("/agencies").status() == 403 and ann.get("/accounts").status() == 403
    expect ann.post("/agencies", `{"name":"Mine"}`).status() == 403
    expect ann.post("/accounts", `{"name":"me","role":"dispatcher"}`).status() == 403
    expect ann.post("/accounts/1/token", "").status() == 403
    expect ann.delete("/accounts/2/token").status() == 403

    id = created_id(dispatcher().post("/accounts", `{"name":"dee","role":"dispatcher"}`))
    dee = with_token("dee", dispatcher().post("/accounts/{id}/token", "").text_at("token"))
    expect dee.get("/agencies").text_at("items.0.name") == "ann travel"
    expect dee.get("/accounts").int_at("items.size") == 3
  })
}

test "a token stops working once it's replaced or revoked" {
  with_server(() => {
    ann = add_agent("ann")
    renewed = with_token("ann", dispatcher().post("/accounts/2/token", "").text_at("token"))
    expect ann.get("/me").status() == 401 and renewed.get("/me").status() == 200
    expect dispatcher().delete("/accounts/2/token").status() == 204
    expect renewed.get("/me").status() == 401
    expect dispatcher().post("/accounts/9/token", "").status() == 404
  })
}

test "revoking the admin's token is refused, since it would go on working" {
  with_server(() => {
    expect dispatcher().delete("/accounts/1/token").status() == 409
    expect dispatcher().get("/me").status() == 200
  })
}

test "any account's old token stops working exactly when a dispatcher is told that it has" {
  (id, is_replaced) = (each(1..=3), each(true, false))
  with_server(() => {
    ann = add_agent("ann")
    _ = dispatcher().post("/accounts", `{"name":"dee","role":"dispatcher"}`)
    dee = with_token("dee", dispatcher().post("/accounts/3/token", "").text_at("token"))

    path = "/accounts/{id}/token"
    reply = if is_replaced { dee.post(path, "") } else { dee.delete(path) }
    for at, client in [dispatcher(), ann, dee] {
      has_ended = at + 1 == id and reply.status() < 300
      expect client.get("/me").status() == if has_ended { 401 } else { 200 }
    }
  })
}

test "an agent has an agency that exists, and a dispatcher has none" {
  with_server(() => {
    expect add_agency("Blue") == 1
    expect dispatcher().post("/agencies", `{"name":"Blue"}`).text_at("code") == "name_taken"
    expect dispatcher().post("/agencies", `{"name":" "}`).status() == 400
    for (body, status) in [
      (`{"name":"a","role":"agent"}`, 400),
      (`{"name":"a","role":"agent","agency_id":9}`, 404),
      (`{"name":"a","role":"dispatcher","agency_id":1}`, 400),
    ] {
      expect dispatcher().post("/accounts", body).status() == status
    }
  })
}
