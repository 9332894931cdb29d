import server/scenarios { Reply }
import ./helpers {
  TestVehicle, add_agent, add_booking, add_sailing, add_vessel, cancel, car, delay, dispatcher,
  listed_ids, with_server, withdraw_booking,
}

with scenarios

fn lines_of(report: Reply) -> List<Text> {
  List.filled_by(report.int_at("items.size"), i => {
    ["agency_name", "sailing_id", "origin", "parties", "passengers", "vehicles"]
      .map(field => report.text_at("items.{i}.{field}"))
      .join(" ")
  })
}

test "the report says which agencies still have passengers stranded from which crossings" {
  with_server(() => {
    (ann, bo, vessel) = (add_agent("ann"), add_agent("bo"), add_vessel("Puffin"))
    (back, out) = (add_sailing(vessel, 12, "MULL", "OBAN"), add_sailing(vessel, 10))
    _ = add_booking(ann, out, [car, car], on_foot: 3)
    _ = add_booking(ann, out, [], on_foot: 1)
    _ = add_booking(ann, back, [car])
    _ = add_booking(bo, out, [car])
    withdrawn = add_booking(bo, back, [car])
    expect lines_of(dispatcher().get("/stranded")).is_empty()

    for sailing in [out, back] { _ = cancel(sailing) }
    _ = withdraw_booking(bo, withdrawn)
    lines: List<Text> = [
      "ann travel 2 OBAN 2 6 2",
      "bo travel 2 OBAN 1 1 1",
      "ann travel 1 MULL 1 1 1",
    ]
    expect lines_of(dispatcher().get("/stranded")) == lines
    expect lines_of(dispatcher().get("/stranded?agency_id=2")) == [lines[1]]
    expect lines_of(dispatcher().get("/stranded?sailing_id={back}")) == [lines[2]]
    expect ann.get("/stranded").status() == 403

    next = dispatcher().get("/stranded?limit=1").text_at("next")
    expect lines_of(dispatcher().get("/stranded?after={next}")) == lines[1..]

    _ = add_sailing(vessel, 14)
    expect lines_of(dispatcher().get("/stranded")) == [lines[2]]
  })
}

test "a car with no passengers is stranded from its sailing's delayed time" {
  with_server(() => {
    (ann, noon) = (add_agent("ann"), add_sailing(add_vessel("Puffin"), 12))
    _ = add_booking(ann, noon, [TestVehicle { passengers: [] }])
    expect delay(noon, 13).status() == 200 and cancel(noon).status() == 200

    report = dispatcher().get("/stranded")
    expect lines_of(report) == ["ann travel {noon} OBAN 1 0 1"]
    expect report.text_at("items.0.departs_at") == "2027-03-01T13:00:00.000Z"

    listed = ann.get("/sailings")
    expect listed_ids(listed) == [noon] and not listed.contains("room")
    expect listed.json_at("items.0.is_canceled") == "true"
    expect listed.json_at("items.0.is_held") == "false"
  })
}
