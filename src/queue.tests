import ./stowage { DeckRoom }

fn party_of(id: Int, priority: Priority, cars: Size, passengers: Size = 1) -> Party {
  car = Vehicle { id: 0, lane_cm: 500, height_cm: 150, weight_kg: 1500 }
  Party { id, priority, passengers, vehicles: List.filled(cars, car) }
}

// The sailing has room for three cars and ten passengers.
fn who_boards(parties: [Party]) -> List<Int> {
  deck = DeckRoom { id: 1, height_cm: 200, lane_cm: 1500, weight_kg: 9000 }
  turns = take_turns(parties, Room { passengers: 10, decks: [deck] })
  turns.filter(turn => turn.answer is :fits(_)).map(turn => turn.party.id)
}

test "a higher priority goes first, and then an earlier booking" {
  expect who_boards([]).is_empty()
  expect who_boards([party_of(1, 0, 2), party_of(2, 5, 2)]) == [2]
  expect who_boards([party_of(3, 5, 2), party_of(2, 5, 2), party_of(1, 0, 1)]) == [2, 1]
}

test "a party that doesn't fit takes nothing, and holds nobody up" {
  expect who_boards([party_of(1, 9, 4), party_of(2, 0, 3, passengers: 10)]) == [2]
  expect who_boards([party_of(1, 9, 3, passengers: 11), party_of(2, 0, 3)]) == [2]
}
