// Guesses a deck for each vehicle, for a party that the search has given up on. Nothing here is
// trusted, since stowage checks the guess.
import random
import ./stowage { DeckRoom, Vehicle }

// It has usually settled after a few.
const max_rounds = 30

// How far a deck is over its limits, which is negative if it has room. Each is a share of what the
// whole party needs, so that lane space and weight count alike.
data Load { lane: F64, weight: F64 }

fn Load.plus(self, other: Load) -> Load {
  Load { lane: @lane + other.lane, weight: @weight + other.weight }
}

fn Load.minus(self, other: Load) -> Load {
  Load { lane: @lane - other.lane, weight: @weight - other.weight }
}

// Squaring spreads an excess to other decks, whose vehicles may have somewhere else to go.
fn Load.strain(self) -> F64 { max(@lane, 0.0).powi(2) + max(@weight, 0.0).powi(2) }

// Moves a load from one deck to another, if that lessens the strain on the two.
fn try_shifting(edit loads: [Load], shifted: Load, from: Size, to: Size) -> Bool {
  if from == to { return false }
  (lighter, heavier) = (loads[from].minus(shifted), loads[to].plus(shifted))
  if lighter.strain() + heavier.strain() >= loads[from].strain() + loads[to].strain() {
    return false
  }

  loads[from] = lighter
  loads[to] = heavier
  true
}

// Returns a position in `decks` for each vehicle. It puts each on any deck that's high enough, and
// then moves and swaps them for as long as that eases the decks that are overloaded. A seed always
// gives the same guess.
pub fn guess_decks(vehicles: [Vehicle], decks: [DeckRoom], seed: Int) -> List<Size> {
  claim terminates

  total_lane = F64(vehicles.sum(vehicle => vehicle.lane_cm))
  total_weight = F64(vehicles.sum(vehicle => vehicle.weight_kg))
  sizes = vehicles.map(vehicle => Load {
    lane: F64(vehicle.lane_cm) / total_lane,
    weight: F64(vehicle.weight_kg) / total_weight,
  })

  var loads = decks.map(deck => Load {
    lane: -F64(deck.lane_cm) / total_lane,
    weight: -F64(deck.weight_kg) / total_weight,
  })

  var chosen = List<Size>(), rng = random.new(seed)
  for at, vehicle in vehicles {
    high_enough = List
      .filled_by(decks.size, deck => deck)
      .filter(deck => decks[deck].height_cm >= vehicle.height_cm)
    chosen.push(
      rng.choice(high_enough) else panic("a party that's too tall is refused before this")
    )
    loads[chosen[at]] = loads[chosen[at]].plus(sizes[at])
  }

  for _ in 0..max_rounds {
    before = copy chosen
    for at, vehicle in vehicles {
      for to, deck in decks {
        if vehicle.height_cm <= deck.height_cm
            and try_shifting(edit loads, sizes[at], chosen[at], to) {
          chosen[at] = to
        }
      }

      for other in 0..at {
        (from, to) = (chosen[at], chosen[other])
        if vehicle.height_cm <= decks[to].height_cm
            and vehicles[other].height_cm <= decks[from].height_cm
            and try_shifting(edit loads, sizes[at].minus(sizes[other]), from, to) {
          chosen.swap(at, other)
        }
      }
    }

    if chosen == before { break }
  }

  chosen
}
