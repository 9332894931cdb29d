// The lemmas behind stowage's claims.
part of stowage

proof fn small_parties_have_enough_tries(vehicles: Int, decks: Int) {
  require is_small(vehicles, decks)
  claim all_tries(vehicles, decks) <= max_tries
}

spec fn totals_fit(
  vehicles: [Vehicle],
  decks: [DeckRoom],
  smallest: Vehicle,
  largest: Vehicle,
) -> Bool {
  vehicles.size <= decks.sum(deck => deck.places_for(smallest))
    and vehicles.sum(vehicle => vehicle.lane_cm)
      <= decks.sum(deck => deck.usable_lane(smallest, largest))
    and vehicles.sum(vehicle => vehicle.weight_kg)
      <= decks.sum(deck => deck.usable_weight(smallest, largest))
}

proof fn safe_plans_keep_totals(
  plan: [Parked],
  vehicles: [Vehicle],
  decks: [DeckRoom],
  smallest: Vehicle,
  largest: Vehicle,
) {
  require is_safe(plan, vehicles, decks)
  require every vehicle in vehicles { is_within(smallest, vehicle) and is_within(vehicle, largest) }
  claim totals_fit(vehicles, decks, smallest, largest)

  if plan.last() is some(last) {
    others = plan.size - 1
    left = decks.with_item_at(last.deck, decks[last.deck].after_taking(last.vehicle))
    safe_plans_keep_totals(plan[..others], vehicles[..others], left, smallest, largest)
  }
}

// Whichever deck the last vehicle takes, there's still ample room for the others.
proof fn room_stays_ample(vehicles: [Vehicle], decks: [DeckRoom], at: Int) {
  require has_ample_room(vehicles, decks), not vehicles.is_empty()
  require 0 <= at < decks.size, decks[at].can_take(vehicles[vehicles.size - 1])

  spec others = vehicles[..vehicles.size - 1]
  spec left = decks.with_item_at(at, decks[at].after_taking(vehicles[others.size]))
  claim has_ample_room(others, left)

  prove every limit: Vehicle {
    if is_ample(vehicles, decks, limit) { is_ample(others, left, limit) }
  }
}

proof fn ample_room_has_a_plan(vehicles: [Vehicle], decks: [DeckRoom]) {
  require has_ample_room(vehicles, decks)
  claim not cannot_park(vehicles, decks)

  if vehicles.last() is some(vehicle) {
    others = vehicles[..vehicles.size - 1]
    if decks.find_where(deck => deck.can_take(vehicle)) is some(at) {
      left = decks.with_item_at(at, decks[at].after_taking(vehicle))
      room_stays_ample(vehicles, decks, at)
      ample_room_has_a_plan(others, left)
      prove every plan: [Parked] {
        if is_safe(plan, others, left) {
          is_safe(plan + [Parked { vehicle, deck: at }], vehicles, decks)
        }
      }
    }
  } else {
    prove is_safe([], vehicles, decks)
  }
}

// If the others can't be parked once the last vehicle has this deck, no plan gives it this deck.
proof fn deck_is_ruled_out(vehicles: [Vehicle], decks: [DeckRoom], at: Int) {
  require not vehicles.is_empty(),
    0 <= at < decks.size,
    decks[at].can_take(vehicles[vehicles.size - 1])

  spec last = vehicles.size - 1
  spec left = decks.with_item_at(at, decks[at].after_taking(vehicles[last]))

  require cannot_park(vehicles[..last], left)

  claim every plan: [Parked] {
    if is_safe(plan, vehicles, decks) { plan[last].deck != at }
  }
}

// Leaving the lower vehicles out of a safe plan keeps it safe.
proof fn tall_part_is_safe(plan: [Parked], vehicles: [Vehicle], decks: [DeckRoom], height_cm: Int) {
  require is_safe(plan, vehicles, decks)
  claim is_safe(
    plan.filter(parked => parked.vehicle.height_cm >= height_cm),
    vehicles.filter(vehicle => vehicle.height_cm >= height_cm),
    decks,
  )
}

pub proof fn nothing_is_easy_to_park(vehicles: [Vehicle], decks: [DeckRoom]) {
  require vehicles.is_empty()
  claim not is_hard(vehicles, decks)

  prove is_ample(vehicles, decks, Vehicle { id: 0, lane_cm: 1, height_cm: 1, weight_kg: 1 })
}
