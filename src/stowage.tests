import random

const car = Vehicle { id: 1, lane_cm: 500, height_cm: 150, weight_kg: 1500 }
const van = Vehicle { id: 2, lane_cm: 700, height_cm: 260, weight_kg: 3000 }

fn deck_with(height_cm: Spare, lane_cm: Spare, weight_kg: Spare = 1_000_000) -> DeckRoom {
  DeckRoom { id: 0, height_cm, lane_cm, weight_kg }
}

fn decks_given(decks: List<DeckRoom>, vehicles: [Vehicle]) -> List<Size>? {
  :fits(plan) = Room { passengers: 0, decks }.offer(0, vehicles) else return none
  plan.map(parked => parked.deck)
}

test "a vehicle may use all of a deck's height, lane space and weight, but no more" {
  expect decks_given([deck_with(150, 500, 1500)], [car]) == some([0])
  for deck in [deck_with(149, 500, 1500), deck_with(150, 499, 1500), deck_with(150, 500, 1499)] {
    expect Room { passengers: 0, decks: [deck] }.offer(0, [car]) == :no_room
  }
}

test "foot passengers need no deck, but count toward the certificate" {
  expect Room { passengers: 2, decks: [] }.offer(2, []) == :fits([])
  expect Room { passengers: 2, decks: [] }.offer(3, []) == :no_room
}

test "a car leaves the high deck for taller vehicles" {
  expect decks_given([deck_with(200, 500), deck_with(450, 2000)], [car, van]) == some([0, 1])
}

test "a party fits even if the first deck that takes a vehicle is the wrong one for it" {
  // With the van on the first deck, there would only be room for one of the cars.
  decks: List<DeckRoom> = [deck_with(300, 1000), deck_with(300, 700)]
  expect decks_given(decks, in_parking_order([van, car, car])) == some([0, 0, 1])
}

test "a vehicle can't be parked across two decks" {
  decks: List<DeckRoom> = [deck_with(200, 750), deck_with(200, 750)]
  expect Room { passengers: 0, decks }.offer(0, [car, car, car]) == :no_room
}

// Each deck has room for `each_holds` cars and most of another, and there's one car too many.
fn near_miss(decks: Size, each_holds: Size) -> Answer {
  room = Room { passengers: 0, decks: List.filled(decks, deck_with(200, each_holds * 500 + 499)) }
  room.offer(0, List.filled(decks * each_holds + 1, car))
}

test "a near miss is settled, even for a large party" {
  expect near_miss(3, 3) == :no_room
  expect near_miss(5, 9) == :no_room
}

test "twelve cars and five vans are parked, though the vans can't all have the lowest deck" {
  small = Vehicle { id: 1, lane_cm: 480, height_cm: 150, weight_kg: 1400 }
  large = Vehicle { id: 2, lane_cm: 640, height_cm: 175, weight_kg: 2600 }
  decks: List<DeckRoom> = [deck_with(180, 4756), deck_with(200, 1337), deck_with(450, 3235)]
  expect decks_given(decks, List.filled(12, small) + List.filled(5, large)) is not none
}

// Each deck has just the room for its share of the party, plus up to `most_spare` centimeters.
fn is_parked_in_own_room(edit rng: random.Rng, most_spare: Int) -> Bool {
  var lanes = List.filled_by(2 + rng.below(2), _ => rng.below(most_spare + 1))
  vehicles = List.filled_by(7 + rng.below(44), _ => {
    vehicle = if rng.below(3) == 0 { van } else { car }
    lanes[rng.below(lanes.size)] += vehicle.lane_cm
    Vehicle { ..vehicle, weight_kg: vehicle.weight_kg + rng.below(400) }
  })

  decks_given(lanes.map(lane_cm => deck_with(300, lane_cm)), in_parking_order(vehicles)) is not none
}

test "up to 50 cars and vans are parked on two or three decks, however tight the fit" (seed: u32) {
  var rng = random.new(seed)
  expect is_parked_in_own_room(edit rng, each(0, 300))
}

// A car, a van or a truck.
fn draw_vehicle(edit rng: random.Rng) -> Vehicle {
  (lane_cm, height_cm, weight_kg) = match rng.below(3) {
    0 => (400 + rng.below(150), 140 + rng.below(40), 1000 + rng.below(1200))
    1 => (550 + rng.below(250), 210 + rng.below(80), 2200 + rng.below(2000))
    else => (1000 + rng.below(900), 340 + rng.below(60), 8000 + rng.below(32_000))
  }

  Vehicle { id: 0, lane_cm, height_cm, weight_kg }
}

// Shares a party out at random, and builds each deck for its share and a tenth more.
fn is_parked_with_a_tenth_spare(edit rng: random.Rng) -> Bool {
  var decks =
    [450, 200, 480, 300, 450, 200][..2 + rng.below(5)].map(height => deck_with(height, 0, 0))
  vehicles = List.filled_by(7 + rng.below(44), _ => draw_vehicle(edit rng))
  for vehicle in vehicles {
    var at = rng.below(decks.size)
    while decks[at].height_cm < vehicle.height_cm { at = rng.below(decks.size) }
    decks[at].lane_cm += vehicle.lane_cm * 11 / 10
    decks[at].weight_kg += vehicle.weight_kg * 11 / 10
  }

  decks_given(decks.sorted_by(deck => deck.height_cm), in_parking_order(vehicles)) is not none
}

test "a mixed party is parked if every deck has a tenth of its lane space and weight to spare" {
  set_time_limit(120s)
  var rng = random.new(1)
  missed =
    List.filled_by(500, _ => is_parked_with_a_tenth_spare(edit rng)).count(is_in => not is_in)
  expect missed == 0
}

test "the search gives up on a large party that just misses for no plain reason" {
  // The lengths are even and the lanes odd, so each deck wastes a centimeter that can't be spared.
  vehicles = List.filled_by(30, i => Vehicle { ..car, lane_cm: 400 + 6 * i })
  decks: List<DeckRoom> = [deck_with(200, 4871), deck_with(200, 4871), deck_with(200, 4869)]
  expect Room { passengers: 0, decks }.offer(0, vehicles) == :undecided
}

test "a large party is parked if there's just room" {
  decks = List.filled(5, deck_with(300, 6000))
  expect decks_given(decks, in_parking_order(List.filled(45, car) + List.filled(5, van)))
    is not none
}

test "searches share a budget, and an easy party is still parked once it's spent" {
  vehicles = List.filled_by(30, i => Vehicle { ..car, lane_cm: 400 + 6 * i })
  tight = Room { passengers: 0, decks: [4871, 4871, 4869].map(lane => deck_with(200, lane)) }
  var budget: Size = 30_000
  expect tight.offer_on_budget(0, vehicles, edit budget) == :undecided and budget == 10_000
  expect tight.offer_on_budget(0, vehicles, edit budget) == :undecided and budget == 0
  expect tight.offer_on_budget(0, vehicles[..25], edit budget) is :fits(_) and budget == 0
}

test "the largest party is parked on the most decks, if each vehicle has a place" {
  vehicles = List.filled_by(50, i => Vehicle { ..car, lane_cm: 451 + i, weight_kg: 1500 - i })
  decks = List.filled_by(20, i => deck_with(150, if i < 10 { 1000 } else { 1500 }, 4500))
  expect decks_given(decks, vehicles) is not none
}

type Amount = Int where 1 <= it <= 8
type FiveAtMost = List<(Amount, Amount, Amount)> where it.size <= 5

test "a few vehicles on a few decks always get an answer" (sizes: FiveAtMost, limits: FiveAtMost) {
  vehicles =
    sizes.map(((lane_cm, height_cm, weight_kg)) => Vehicle { id: 0, lane_cm, height_cm, weight_kg })
  decks = limits.map(((lane, height, weight)) => deck_with(height + 2, lane * 2, weight * 2))
  expect Room { passengers: 0, decks }.offer(0, vehicles) != :undecided
}
