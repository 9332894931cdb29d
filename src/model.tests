// Runs a day of random requests on the server and on a slow, plain model of the spec. After every
// change, the model takes each waiting party in turn, and tries it on the whole timetable.
import json { Json }
import random
import time
import server/db
import server/scenarios { Reply, TestClient }
import server/test_db
import ./helpers {
  TestDeck, TestVehicle, add_agent, add_sailing, add_vessel, cancel, car, created_id, delay,
  dispatcher, disruption_json, even_convoy, listed_ids, odd_decks, prioritize, sailing_json,
  set_clock, time_at, try_booking, with_server, withdraw_booking,
}

with scenarios

const kinds: List<TestVehicle> = [
  car,
  car,
  TestVehicle { length_cm: 200, height_cm: 120, weight_kg: 300, passengers: [] },
  TestVehicle { length_cm: 550, height_cm: 200, weight_kg: 2600, passengers: ["Ada", "Bo"] },
  TestVehicle { length_cm: 950, height_cm: 400, weight_kg: 6000 },
]

data ModelVessel { max_passengers: Int, decks: List<TestDeck> }

// Lane space, weight, height and passengers each run out on some.
const fleet: List<ModelVessel> = [
  ModelVessel {
    max_passengers: 12,
    decks: [
      TestDeck { name: "low", max_height_cm: 200, lane_cm: 1000 },
      TestDeck { lane_cm: 2000, max_weight_kg: 9000 },
    ],
  },
  ModelVessel {
    max_passengers: 5,
    decks: [
      TestDeck { name: "low", max_height_cm: 150, max_weight_kg: 1500 },
      TestDeck { max_height_cm: 399, lane_cm: 1499 },
    ],
  },
  ModelVessel {
    max_passengers: 20,
    decks: [
      TestDeck { lane_cm: 1600 },
      TestDeck { name: "port", max_height_cm: 200, lane_cm: 1000 },
      TestDeck { name: "low", max_height_cm: 150, lane_cm: 750 },
      TestDeck { name: "starboard", max_height_cm: 200, lane_cm: 1100, max_weight_kg: 3000 },
    ],
  },
  ModelVessel { max_passengers: 30, decks: [TestDeck { lane_cm: 4000 }] },
  ModelVessel { max_passengers: 4, decks: [] },

  // Only the last of these can take `even_convoy`, and the search can't tell that the others can't.
  ModelVessel { max_passengers: 40, decks: odd_decks },
  ModelVessel { max_passengers: 32, decks: odd_decks },
  ModelVessel {
    max_passengers: 150,
    decks: [TestDeck { lane_cm: 50_000, max_weight_kg: 500_000 }],
  },
]

const convoy_vessel = 7
const convoy_fleet: List<Int> = List.filled(12, 5) + List.filled(7, 6) + [convoy_vessel]

const agents: List<Text> = ["ann", "bo", "cy"]

data ModelSailing {
  vessel: Int,
  hour: Int,
  origin: Text,
  destination: Text,
  is_canceled: Bool = false,
  hours_late: Int = 0,  // `hour` includes these.
}

// `decks` has a position in the vessel's list for each vehicle.
type Place = aboard(decks: List<Int>) | waiting | withdrawn

data ModelParty {
  agency: Int,
  vehicles: List<TestVehicle>,
  on_foot: Size,
  sailing: Int,
  place: Place = :waiting,
  priority: Int = 0,
  hold: Int? = none,
  has_lapsed: Bool = false,  // Its hold just ended, so it needn't have another yet.
}

// `parties` is how they all stood just afterward, and `booked` has those on each canceled sailing.
data ModelDisruption {
  id: Int,
  canceled: List<Int>,
  booked: List<List<Int>>,
  relief: List<Int>,
  parties: List<ModelParty>,
}

// Each thing's id on the server is one more than its position here. It's just after `minute`
// past `hour`.
data Model {
  vessels: List<Int>,  // New sailings are drawn from these.
  hour: Int = 9,
  minute: Int = 0,
  sailings: List<ModelSailing> = [],
  parties: List<ModelParty> = [],
  disruptions: List<ModelDisruption> = [],
  moves: Int = 0,
  new_holds: Int = 0,
  delays: Int = 0,
}

fn positions(count: Int) -> List<Int> { List.filled_by(count, at => at) }

fn ModelParty.people(self) -> Int { @on_foot + @vehicles.sum(vehicle => vehicle.passengers.size) }

fn ModelVessel.lowest_first(self) -> List<Int> {
  positions(@decks.size).sorted_by(at => @decks[at].max_height_cm)
}

fn deck_id(vessel: Int, deck: Int) -> Int {
  fleet[..vessel].sum(other => other.decks.size) + deck + 1
}

// ## The rules

data ModelDeckRoom { id: Int, height_cm: Int, lane_cm: Int, weight_kg: Int }
data ModelRoom is Json { passengers: Int, decks: List<ModelDeckRoom> }

fn ModelDeckRoom.load(edit self, vehicle: TestVehicle) {
  @lane_cm -= vehicle.length_cm + 50
  @weight_kg -= vehicle.weight_kg
}

// The decks are in the vessel's order.
fn Model.room_on(self, sailing: Int) -> ModelRoom {
  vessel = @sailings[sailing].vessel
  var room = ModelRoom { passengers: fleet[vessel].max_passengers, decks: [] }
  for at, deck in fleet[vessel].decks {
    room.decks.push(ModelDeckRoom {
      id: deck_id(vessel, at),
      height_cm: deck.max_height_cm,
      lane_cm: deck.lane_cm,
      weight_kg: deck.max_weight_kg,
    })
  }

  for party in @parties {
    if party.hold == some(sailing) { room.passengers -= party.people() }
    if party.sailing == sailing and party.place is :aboard(decks) {
      room.passengers -= party.people()
      for at, vehicle in party.vehicles { room.decks[decks[at]].load(vehicle) }
    }
  }

  room
}

fn Model.gives_notice(self, sailing: Int) -> Bool {
  60 * @sailings[sailing].hour - (60 * @hour + @minute) > 15
}

fn Model.is_held(self, sailing: Int) -> Bool { @parties.any(party => party.hold == some(sailing)) }

// The convoy has the seats that it needs, and the decks that the search gives up on to itself.
fn Model.is_in_doubt(self, party: Int, sailing: Int) -> Bool {
  room = @room_on(sailing)
  @parties[party].vehicles == even_convoy
    and @parties[party].people() <= room.passengers
    and room.decks.map(deck => deck.lane_cm) == odd_decks.map(deck => deck.lane_cm)
}

// Tries every arrangement, by counting with a digit for each vehicle. The tallest has the first
// digit, so it's the last to leave the lowest deck.
fn Model.try_boarding(edit self, party: Int, sailing: Int) -> Bool {
  room = @room_on(sailing)
  if @parties[party].people() > room.passengers { return false }

  vehicles = copy @parties[party].vehicles
  if @is_held(sailing) and not vehicles.is_empty() { return false }
  if vehicles == even_convoy and @sailings[sailing].vessel != convoy_vessel { return false }

  tallest_first = positions(vehicles.size).sorted_by(at => -vehicles[at].height_cm)
  choices = fleet[@sailings[sailing].vessel].lowest_first()
  for arrangement in 0..choices.size.pow(vehicles.size) {
    var decks = List.filled(vehicles.size, 0), left = copy room.decks, digits = arrangement
    for at in reverse tallest_first {
      decks[at] = choices[digits % choices.size]
      digits /= choices.size
      left[decks[at]].load(vehicles[at])
    }

    if left.all(deck => deck.lane_cm >= 0 and deck.weight_kg >= 0)
        and tallest_first.all(at => vehicles[at].height_cm <= left[decks[at]].height_cm) {
      @parties[party].sailing = sailing
      @parties[party].place = :aboard(decks)
      return true
    }
  }

  false
}

fn Model.by_time(self) -> List<Int> {
  positions(@sailings.size).sorted_by(at => @sailings[at].hour)
}

fn Model.rebook(edit self) {
  earlier_holds = @parties.map(party => party.hold)
  for edit party in @parties { party.hold = none }

  for party in positions(@parties.size).sorted_by(at => -@parties[at].priority) {
    if @parties[party].place != :waiting { continue }
    lost = copy @sailings[@parties[party].sailing]
    var in_doubt = List<Int>()
    for at in @by_time() {
      other = copy @sailings[at]
      is_of_use = not other.is_canceled
        and other.hour > lost.hour
        and @gives_notice(at)
        and (other.origin, other.destination) == (lost.origin, lost.destination)
      if is_of_use and @try_boarding(party, at) {
        @moves += 1
        break
      }

      if is_of_use and not @is_held(at) and @is_in_doubt(party, at) { in_doubt.push(at) }
    }

    if @parties[party].place == :waiting { @give_hold(party, earlier_holds[party], in_doubt) }
  }
}

// If a held sailing gets too near, or its party turns out not to fit, the party may or may not get
// another hold straight away. That much is taken from the server, but not which sailing it is.
fn Model.give_hold(edit self, party: Int, earlier: Int?, in_doubt: [Int]) {
  if earlier is some(at)
      and not in_doubt.has(at)
      and not @sailings[at].is_canceled
      and not @is_held(at) {
    @parties[party].has_lapsed = true
  }

  first = in_doubt.first() else return
  if @parties[party].has_lapsed and not @stored_holds().any(((holder, _)) => holder == party) {
    return
  }

  @parties[party].hold = first
  @parties[party].has_lapsed = false
  if earlier != some(first) { @new_holds += 1 }
}

// ## Requests

fn Model.is_busy(self, vessel: Int, hour: Int) -> Bool {
  @sailings.any(other => not other.is_canceled and other.vessel == vessel and other.hour == hour)
}

// Returns none if the vessel that's drawn already sails at that hour.
fn Model.draw_sailing(self, edit rng: random.Rng) -> ModelSailing? {
  // Few would be close to the limit on notice by chance.
  is_soon = @minute > 0 and rng.below(2) == 0
  new = ModelSailing {
    vessel: @vessels[rng.below(@vessels.size)],
    hour: @hour + 1 + if is_soon { 0 } else { rng.below(23 - @hour) },
    origin: if rng.below(8) == 0 { "IONA" } else { "OBAN" },
    destination: if rng.below(8) == 0 { "COLL" } else { "MULL" },
  }

  if @is_busy(new.vessel, new.hour) { return none }
  new
}

fn Model.schedule(edit self, edit rng: random.Rng) {
  new = @draw_sailing(edit rng) else return

  // A request that's refused may use up an id, so the test sends none for a sailing.
  expect add_sailing(new.vessel + 1, new.hour, new.origin, new.destination) == @sailings.size + 1
  @sailings.push(new)
}

// Returns its vehicles, and how many are on foot.
fn draw_party(edit rng: random.Rng) -> (List<TestVehicle>, Size) {
  vehicles =
    List.filled_by([0, 1, 1, 1, 2, 2, 3, 4, 5][rng.below(9)], _ => kinds[rng.below(kinds.size)])
  on_foot: Size = rng.below(2) + if vehicles.is_empty() { 1 } else { 0 }
  (vehicles, on_foot)
}

// One car settles that a convoy doesn't fit beside it, so there are few of those.
fn draw_among_convoys(edit rng: random.Rng) -> (List<TestVehicle>, Size) {
  match rng.below(10) {
    0..=4 => (even_convoy, rng.below(5))
    5..=8 => ([], 1 + rng.below(8))
    else => ([car], rng.below(2))
  }
}

fn Model.book(edit self, edit rng: random.Rng, clients: [TestClient], on: Int? = none) {
  (agency, sailing) = (rng.below(clients.size), on else rng.below(@sailings.size))
  (vehicles, on_foot) = if @vessels.has(convoy_vessel) {
    draw_among_convoys(edit rng)
  } else {
    draw_party(edit rng)
  }

  @parties.push(ModelParty { agency, vehicles, on_foot, sailing })

  reply = try_booking(clients[agency], sailing + 1, vehicles, on_foot)
  refusal: Str = if @sailings[sailing].is_canceled {
    "canceled"
  } else if @sailings[sailing].hour <= @hour {
    "departed"
  } else if @is_held(sailing) and not vehicles.is_empty() {
    "held"
  } else if @is_in_doubt(@parties.size - 1, sailing) {
    "no_plan_found"
  } else if not @try_boarding(@parties.size - 1, sailing) {
    "no_room"
  } else {
    expect reply.status() == 201
    return
  }

  expect reply.status() == 409 and reply.text_at("code") == refusal
  _ = @parties.pop()
}

// Returns the parties that were booked on it.
fn Model.strand(edit self, sailing: Int) -> List<Int> {
  @sailings[sailing].is_canceled = true
  aboard = positions(@parties.size)
    .filter(at => @parties[at].sailing == sailing and @parties[at].place is :aboard(_))
  for at in aboard { @parties[at].place = :waiting }
  aboard
}

fn Model.cancel_sailing(edit self, sailing: Int) {
  reply = cancel(sailing + 1)
  expect reply.status() == if @sailings[sailing].is_canceled { 409 } else { 200 }
  if @sailings[sailing].is_canceled { return }

  aboard = @strand(sailing)
  @rebook()

  waiting = aboard.count(at => @parties[at].place == :waiting)
  expect (reply.int_at("rebooked"), reply.int_at("waiting")) == (aboard.size - waiting, waiting)
}

// Few sailings are held, so one of those is often the one that's delayed.
fn Model.delay_sailing(edit self, edit rng: random.Rng) {
  held = positions(@sailings.size).filter(at => @is_held(at))
  sailing = if rng.below(2) == 0 and rng.choice(held) is some(at) {
    at
  } else {
    rng.below(@sailings.size)
  }

  was = copy @sailings[sailing]
  hour = if rng.below(6) == 0 {
    was.hour + 23 + rng.below(4)
  } else {
    min(max(was.hour, @hour) - 1 + rng.below(8), 23)
  }

  reply = delay(sailing + 1, hour)
  if hour <= @hour {
    expect reply.status() == 400
    return
  }

  refusal: Str = if was.is_canceled {
    "canceled"
  } else if hour <= was.hour {
    "not_later"
  } else if hour - was.hour > 24 {
    "too_late"
  } else if @is_busy(was.vessel, hour) {
    "vessel_busy"
  } else {
    expect reply.status() == 200 and reply.body == dispatcher().get("/sailings/{sailing + 1}").body
    @sailings[sailing].hour = hour
    @sailings[sailing].hours_late += hour - was.hour
    @delays += 1
    @rebook()
    return
  }

  expect reply.status() == 409 and reply.text_at("code") == refusal
}

// Previews a disruption, and then declares it.
fn Model.disrupt(edit self, edit rng: random.Rng) {
  var running = positions(@sailings.size).filter(at => not @sailings[at].is_canceled)
  if running.is_empty() { return }
  rng.shuffle(edit running)

  // Most sailings are empty, so those with parties come first.
  running.sort_by(
    at => not @parties.any(party => party.sailing == at and party.place != :withdrawn)
  )
  running.truncate(1 + rng.below(4))
  canceled = @by_time().filter(at => running.has(at))
  var booked = List<List<Int>>(), relief = List<Int>()
  for at in canceled { booked.push(@strand(at)) }
  for _ in 0..rng.below(5) {
    new = @draw_sailing(edit rng) else continue
    relief.push(@sailings.size)
    @sailings.push(new)
  }

  body = disruption_json(
    running.map(at => at + 1),
    relief.map(at => {
      new = @sailings[at]
      sailing_json(new.vessel + 1, new.hour, new.origin, new.destination)
    }),
  )
  tried = dispatcher().post("/disruptions/preview", body)

  // The preview has used up ids, and the model needs them to have no gaps.
  with db.Pool = db.new_pool(), db.Db = test_db.of_scene() {
    _ = db.execute(db.unchecked("select setval('sailing_id_seq', max(id)) from sailing"))
  }

  reply = dispatcher().post("/disruptions", body)
  @rebook()

  done = ModelDisruption { id: created_id(reply), canceled, booked, relief, parties: @parties }
  for shown in [tried, reply] { done.compare_counts(shown, none) }
  @disruptions.push(done)
}

// It's usually the party's own agent who asks.
fn Model.withdraw(edit self, edit rng: random.Rng, clients: [TestClient]) {
  party = rng.below(@parties.size)
  agency = if rng.below(3) == 0 { rng.below(clients.size) } else { @parties[party].agency }
  is_own = agency == @parties[party].agency
  reply = withdraw_booking(clients[agency], party + 1)
  expect reply.status() == if is_own { 200 } else { 404 }
  if is_own { @parties[party].place = :withdrawn }
}

// Convoys would seldom be stranded by chance, so their days start with this.
fn Model.strand_convoys(edit self, edit rng: random.Rng, clients: [TestClient]) {
  for (vessel, hour) in [(convoy_vessel, 10), (5, 13), (6, 16), (5, 19), (5, 22)] {
    _ = add_sailing(vessel + 1, hour)
    @sailings.push(ModelSailing { vessel, hour, origin: "OBAN", destination: "MULL" })
  }

  for _ in 0..10 { @book(edit rng, clients, on: 0) }
  @cancel_sailing(0)
}

fn Model.take_step(edit self, edit rng: random.Rng, clients: [TestClient]) {
  match rng.below(40) {
    0..=4 => @schedule(edit rng)
    5..=8 => @cancel_sailing(rng.below(@sailings.size))
    9..=13 if not @parties.is_empty() => @withdraw(edit rng, clients)
    14..=19 if not @parties.is_empty() => {
      party = rng.below(@parties.size)
      @parties[party].priority = rng.below(3)
      prioritize(party + 1, @parties[party].priority)
    }
    20..=21 if @hour < 20 => {
      @hour += 1
      @minute = [0, 44, 46, 59][rng.below(4)]
      set_clock(@hour, 1m * @minute + 1s)
    }
    else => @book(edit rng, clients)
  }

  @rebook()
}

// ## What's compared

fn Model.lines(self) -> List<Text> {
  @parties.map(party => {
    vessel = @sailings[party.sailing].vessel
    match party.place {
      :aboard(decks) =>
        "booked {party.sailing + 1} {decks.map(at => "{deck_id(vessel, at)}").join(",")}"
      :waiting => "waiting {party.sailing + 1} "
      :withdrawn => "withdrawn {party.sailing + 1} "
    }
  })
}

fn stored_lines() -> List<Text> {
  test_db.rows("""
    select status, sailing_id,
      (select string_agg(deck_id::text, ',' order by id) from vehicle where booking_id = booking.id)
    from booking order by id
    """)
    .map(cells => cells.map(cell => cell else "").join(" "))
}

// Each is a party and a sailing. A hold on one that's too near no longer counts.
fn Model.stored_holds(self) -> List<(Int, Int)> {
  test_db.rows("select booking_id - 1, sailing_id - 1 from hold order by booking_id")
    .map(cells => cells.map(cell => cell?.to_int() else panic("a hold has two ids")))
    .map(ids => (ids[0], ids[1]))
    .filter(((_, sailing)) => @gives_notice(sailing))
}

fn Model.holds(self) -> List<(Int, Int)> {
  positions(@parties.size).filter_map(party => (party, try @parties[party].hold))
}

fn Model.compare_timetable(self) {
  shown = dispatcher().get("/sailings")
  to_come = @by_time().filter(at => @sailings[at].hour > @hour)
  expect listed_ids(shown) == to_come.map(at => at + 1)
  for line, at in to_come {
    first_hour = @sailings[at].hour - @sailings[at].hours_late
    expect shown.text_at("items.{line}.first_departs_at") == "2027-03-01T{first_hour}:00:00.000Z"
    if @sailings[at].is_canceled { continue }
    room = @room_on(at)
    decks = fleet[@sailings[at].vessel].lowest_first().map(deck => room.decks[deck])
    expect shown.json_at("items.{line}.room") == json.encode(ModelRoom { ..room, decks })
    expect shown.json_at("items.{line}.is_held") == "{@is_held(at)}"
  }
}

fn Model.compare_stranded(self) {
  var expected = List<List<Int>>()
  for sailing in @by_time() {
    for agency in 0..agents.size {
      own = @parties.filter(
        party => (party.place, party.sailing, party.agency) == (Place.waiting, sailing, agency)
      )
      if own.is_empty() { continue }
      (people, vehicles) = (own.sum(party => party.people()), own.sum(party => party.vehicles.size))
      expected.push([sailing + 1, agency + 1, own.size, people, vehicles])
    }
  }

  shown = dispatcher().get("/stranded")
  fields: List<Text> = ["sailing_id", "agency_id", "parties", "passengers", "vehicles"]
  expect expected == positions(shown.int_at("items.size"))
    .map(line => fields.map(field => shown.int_at("items.{line}.{field}")))
}

fn Model.compare_bookings(self, clients: [TestClient]) {
  for agency, client in clients {
    own = positions(@parties.size).filter(at => @parties[at].agency == agency)
    expect listed_ids(client.get("/bookings")) == own.map(at => at + 1)
  }
}

// With no agency, everyone is counted.
fn ModelDisruption.compare_counts(self, shown: Reply, agency: Int?) {
  seen =
    positions(@parties.size).filter(at => agency is none or agency == some(@parties[at].agency))
  expect shown.int_at("canceled.size") == @canceled.size
  for line, sailing in @canceled {
    own = @booked[line].filter(at => seen.has(at)).map(at => copy @parties[at])
    waiting = own.filter(party => party.place == :waiting)
    expect shown.json_at("canceled.{line}")
      == json.object()
        .put("sailing_id", sailing + 1)
        .put("rebooked", own.count(party => party.place is :aboard(_)))
        .put("waiting", waiting.size)
        .put("waiting_passengers", waiting.sum(party => party.people()))
        .put("waiting_vehicles", waiting.sum(party => party.vehicles.size))
        .finish()
  }

  expect positions(shown.int_at("relief.size")).map(line => shown.int_at("relief.{line}.parties"))
    == @relief.map(sailing => seen.count(at => @parties[at].sailing == sailing))
}

fn Model.compare_disruptions(self, clients: [TestClient]) {
  for agency, client in clients {
    expect listed_ids(client.get("/disruptions")) == @disruptions.map(done => done.id).reversed()
    for done in @disruptions {
      done.compare_counts(client.get("/disruptions/{done.id}"), agency)
      own = positions(@parties.size)
        .filter(at => @parties[at].agency == agency and done.booked.any(ids => ids.has(at)))
      expect listed_ids(client.get("/bookings?disruption_id={done.id}")) == own.map(at => at + 1)
    }
  }
}

// Whatever the rules above say, nobody is moved to a sailing that they couldn't catch.
fn Model.check_notice(self, before: [Text], after: [Text]) {
  for party, line in before {
    if after[party] == line or not after[party].starts_with("booked") { continue }
    sailing_id = after[party].words().get(1) else panic("a line has a sailing")
    departs_at = time.parse(dispatcher().get("/sailings/{sailing_id}").text_at("departs_at"))
    expect departs_at is some(at) and at - time_at(@hour) - 1m * @minute >= 15m
  }
}

fn play_day(
  seed: Int,
  vessels: List<Int>,
  is_stormy: Bool = false,
  is_foggy: Bool = false,
  check_end: fn(Model),
) {
  var rng = random.new(seed)
  with_server(() => {
    clients = agents.map(name => add_agent(name))
    for at, vessel in fleet {
      _ = add_vessel("Vessel {at}", vessel.max_passengers, vessel.decks)
    }

    var model = Model { vessels }
    if vessels.has(convoy_vessel) { model.strand_convoys(edit rng, clients) }
    for _ in 0..4 {
      model.schedule(edit rng)
      model.rebook()
    }

    for step in 1..=150 {
      before = model.lines()
      if is_stormy and step % 15 == 0 {
        model.disrupt(edit rng)
      } else if is_foggy and step % 4 == 1 {
        model.delay_sailing(edit rng)
      } else {
        model.take_step(edit rng, clients)
      }

      after = stored_lines()
      model.check_notice(before, after)
      expect after == model.lines()
      expect model.stored_holds() == model.holds()
      model.compare_stranded()
      if step % 5 == 0 { model.compare_timetable() }
    }

    model.compare_bookings(clients)
    model.compare_disruptions(clients)
    check_end(model)
  })
}

test "the server agrees with a plain model" {
  set_time_limit(10m)
  play_day(each(0..12), [0, 1, 2, 3, 4], model => {
    expect model.moves > 0 and model.hour > 9  // A day with no rebooking would show little.
  })
}

test "the server agrees with a plain model about holds" {
  set_time_limit(10m)
  play_day(each(0..12), convoy_fleet, model => { expect model.new_holds > 0 })
}

test "the server agrees with a plain model about disruptions" {
  set_time_limit(10m)
  play_day(each(0..6), each([0, 1, 2, 3, 4], convoy_fleet), is_stormy: true, model => {
    expect model.disruptions.any(done => done.booked.count(parties => not parties.is_empty()) > 1)
  })
}

test "the server agrees with a plain model about delays" {
  set_time_limit(10m)
  (seed, vessels) = (each(0..8), each([0, 1, 2, 3, 4], convoy_fleet))
  play_day(seed, vessels, is_stormy: seed % 4 == 0, is_foggy: true, model => {
    expect model.delays > 0
  })
}
