import ./stowage { DeckRoom }

fn at_hour(hour: Int) -> Moment { Moment.from_seconds(hour * 3600) }

// It lost a sailing at 10:00.
fn party_of(id: Int, priority: Priority, cars: Size, passengers: Size = 1) -> Party {
  car = Vehicle { id: 0, lane_cm: 500, height_cm: 150, weight_kg: 1500 }
  Party { id, priority, lost_at: at_hour(10), passengers, vehicles: List.filled(cars, car) }
}

// It has room for three cars and ten passengers.
fn sailing_at(hour: Int) -> Sailing {
  deck = DeckRoom { id: 1, height_cm: 200, lane_cm: 1500, weight_kg: 9000 }
  Sailing { id: hour, departs_at: at_hour(hour), room: Room { passengers: 10, decks: [deck] } }
}

fn who_boards(parties: [Party]) -> List<Int> {
  turns = take_turns(parties, [sailing_at(12)], () => {})
  turns.filter(turn => turn.outcome is :boards(_, _)).map(turn => turn.party.id)
}

fn outcomes(parties: [Party], timetable: [Sailing]) -> List<Text> {
  take_turns(parties, timetable, () => {}).map(turn => match turn.outcome {
    :boards(at, _) => "{turn.party.id} leaves at {timetable[at].id}"
    :waits(none) => "{turn.party.id} waits"
    :waits(some(at)) => "{turn.party.id} holds {timetable[at].id}"
  })
}

test "a higher priority goes first, and then an earlier booking" {
  expect who_boards([]).is_empty()
  expect who_boards([party_of(1, 0, 2), party_of(2, 5, 2)]) == [2]
  expect who_boards([party_of(3, 5, 2), party_of(2, 5, 2), party_of(1, 0, 1)]) == [2, 1]
}

test "a party that doesn't fit takes nothing, and holds nobody up" {
  expect who_boards([party_of(1, 9, 4), party_of(2, 0, 3, passengers: 10)]) == [2]
  expect who_boards([party_of(1, 9, 3, passengers: 11), party_of(2, 0, 3)]) == [2]
}

test "each party gets the earliest room that's later than the sailing it lost" {
  late = Party { ..party_of(5, 9, 1), lost_at: at_hour(12) }
  parties: List<Party> = [
    party_of(1, 0, 2),
    party_of(2, 0, 2),
    party_of(3, 0, 2),
    party_of(4, 0, 1),
    late,
  ]
  expect outcomes(parties, [9, 10, 12, 14].map(hour => sailing_at(hour)))
    == ["5 leaves at 14", "1 leaves at 12", "2 leaves at 14", "3 waits", "4 leaves at 12"]
  expect outcomes([late], []) == ["5 waits"]
}

// The lengths are even and the lanes odd, which the search gives up on.
fn hard_party(id: Int, priority: Priority) -> Party {
  vehicles =
    List.filled_by(30, i => Vehicle { id: i, lane_cm: 400 + 6 * i, height_cm: 150, weight_kg: 1 })
  Party { ..party_of(id, priority, 0), vehicles }
}

fn with_lanes(hour: Int, lanes: [Int]) -> Sailing {
  decks = lanes.map(lane_cm => DeckRoom { id: 1, height_cm: 200, lane_cm, weight_kg: 9000 })
  Sailing { ..sailing_at(hour), room: Room { passengers: 10, decks } }
}

test "a party that may fit holds the sailing against those behind it, unless another takes it" {
  parties: List<Party> = [party_of(1, 9, 0), hard_party(2, 5), hard_party(3, 5), party_of(4, 0, 1)]
  tight = with_lanes(12, [4871, 4871, 4869])
  expect outcomes(parties, [tight]) == ["1 leaves at 12", "2 holds 12", "3 waits", "4 waits"]
  expect outcomes(parties, [tight, sailing_at(14)])
    == ["1 leaves at 12", "2 holds 12", "3 waits", "4 leaves at 14"]
  expect outcomes(parties, [tight, with_lanes(14, [15_000])])
    == ["1 leaves at 12", "2 leaves at 14", "3 holds 12", "4 waits"]
  expect outcomes(parties, [tight, with_lanes(14, [30_000])])
    == ["1 leaves at 12", "2 leaves at 14", "3 leaves at 14", "4 leaves at 12"]
}

test "each party that may fit holds the earliest sailing that isn't held, and passes over the rest" {
  parties: List<Party> = [hard_party(1, 0), hard_party(2, 0), party_of(3, 0, 1)]
  timetable = [10, 12, 12, 14].map(hour => with_lanes(hour, [4871, 4871, 4869]))
  expect take_turns(parties[..2], timetable, () => {}).map(turn => turn.outcome)
    == [Outcome.waits(1), Outcome.waits(2)]
  expect outcomes(parties, timetable) == ["1 holds 12", "2 holds 12", "3 leaves at 14"]
}

test "a party isn't searched for again on the decks that it's about to hold" {
  tight = List.filled(50, with_lanes(12, [4871, 4871, 4869]))
  var searches = 0
  turns = take_turns([hard_party(1, 0)], tight + [with_lanes(14, [15_000])], () => searches += 1)
  expect turns[0].outcome is :boards(50, _) and searches == 2
}

test "a party on foot may have the seats that a holder doesn't need, and one ahead of it any" {
  holder = Party { ..hard_party(1, 5), passengers: 6 }
  tight = with_lanes(12, [4871, 4871, 4869])
  behind: List<Party> = [party_of(2, 0, 0, passengers: 5), party_of(3, 0, 0, passengers: 4)]
  expect outcomes([holder] + behind + [party_of(4, 0, 0)], [tight])
    == ["1 holds 12", "2 waits", "3 leaves at 12", "4 waits"]
  expect outcomes([holder, party_of(2, 9, 0, passengers: 5)], [tight])
    == ["2 leaves at 12", "1 waits"]

  // A holder with no passengers still keeps the decks.
  expect outcomes(
    [Party { ..holder, passengers: 0 }, party_of(2, 0, 1), party_of(3, 0, 0, passengers: 10)],
    [tight],
  ) == ["1 holds 12", "2 waits", "3 leaves at 12"]
}
