// The lemmas behind stowage's claims.
part of stowage

proof fn small_parties_have_enough_tries(vehicles: Int, decks: Int) {
  require is_small(vehicles, decks)
  claim all_tries(vehicles, decks) <= max_tries
}

spec fn totals_fit(
  vehicles: [Vehicle],
  decks: [DeckRoom],
  smallest: Vehicle,
  largest: Vehicle,
) -> Bool {
  vehicles.size <= decks.sum(deck => deck.places_for(smallest))
    and vehicles.sum(vehicle => vehicle.lane_cm)
      <= decks.sum(deck => deck.usable_lane(smallest, largest))
    and vehicles.sum(vehicle => vehicle.weight_kg)
      <= decks.sum(deck => deck.usable_weight(smallest, largest))
}

proof fn parking_uses_a_place(
  deck: DeckRoom,
  vehicle: Vehicle,
  smallest: Vehicle,
  largest: Vehicle,
) {
  require deck.can_take(vehicle), is_within(smallest, vehicle), is_within(vehicle, largest)

  spec left = deck.after_taking(vehicle)
  claim left.places_for(smallest) + 1 <= deck.places_for(smallest)
  claim left.usable_lane(smallest, largest) + vehicle.lane_cm <= deck.usable_lane(smallest, largest)
  claim left.usable_weight(smallest, largest) + vehicle.weight_kg
    <= deck.usable_weight(smallest, largest)
}

proof fn safe_plans_keep_totals(
  plan: [Parked],
  vehicles: [Vehicle],
  decks: [DeckRoom],
  smallest: Vehicle,
  largest: Vehicle,
) {
  require is_safe(plan, vehicles, decks)
  require every vehicle in vehicles { is_within(smallest, vehicle) and is_within(vehicle, largest) }
  claim totals_fit(vehicles, decks, smallest, largest)

  if plan.last() is some(last) {
    others = plan.size - 1
    left = decks.with_item_at(last.deck, decks[last.deck].after_taking(last.vehicle))
    parking_uses_a_place(decks[last.deck], last.vehicle, smallest, largest)
    safe_plans_keep_totals(plan[..others], vehicles[..others], left, smallest, largest)
  }
}

proof fn no_deck_bears_more_than_all(plan: [Parked], vehicles: [Vehicle], decks: [DeckRoom]) {
  claim if parks_all(plan, vehicles, decks) {
    every d in 0..decks.size {
      weight_used(plan, d) <= vehicles.sum(vehicle => vehicle.weight_kg)
    }
  }

  if parks_all(plan, vehicles, decks) and not plan.is_empty() {
    no_deck_bears_more_than_all(plan[..plan.size - 1], vehicles[..plan.size - 1], decks)
  }
}

// Whichever deck the last vehicle takes, there's still ample room for the others.
proof fn room_stays_ample(vehicles: [Vehicle], decks: [DeckRoom], at: Int) {
  require has_ample_room(vehicles, decks), not vehicles.is_empty()
  require 0 <= at < decks.size, decks[at].can_take(vehicles[vehicles.size - 1])

  spec others = vehicles[..vehicles.size - 1]
  spec left = decks.with_item_at(at, decks[at].after_taking(vehicles[others.size]))
  claim has_ample_room(others, left)

  prove every limit: Vehicle {
    if is_ample(vehicles, decks, limit) { is_ample(others, left, limit) }
  }
}

proof fn ample_room_has_a_plan(vehicles: [Vehicle], decks: [DeckRoom]) {
  require has_ample_room(vehicles, decks)
  claim not cannot_park(vehicles, decks)

  if vehicles.last() is some(vehicle) {
    others = vehicles[..vehicles.size - 1]
    prove any deck in decks { deck.can_take(vehicle) }
    if decks.find_where(deck => deck.can_take(vehicle)) is some(at) {
      left = decks.with_item_at(at, decks[at].after_taking(vehicle))
      room_stays_ample(vehicles, decks, at)
      ample_room_has_a_plan(others, left)
      prove every plan: [Parked] {
        if is_safe(plan, others, left) {
          is_safe(plan + [Parked { vehicle, deck: at }], vehicles, decks)
        }
      }
    }
  } else {
    prove is_safe([], vehicles, decks)
  }
}

// If the others can't be parked once the last vehicle has this deck, no plan gives it this deck.
proof fn deck_is_ruled_out(vehicles: [Vehicle], decks: [DeckRoom], at: Int) {
  require not vehicles.is_empty(),
    0 <= at < decks.size,
    decks[at].can_take(vehicles[vehicles.size - 1])

  spec last = vehicles.size - 1
  spec left = decks.with_item_at(at, decks[at].after_taking(vehicles[last]))

  require cannot_park(vehicles[..last], left)

  claim every plan: [Parked] {
    if is_safe(plan, vehicles, decks) { plan[last].deck != at }
  }

  prove every plan: [Parked] {
    if is_safe(plan, vehicles, decks) and plan[last].deck == at {
      is_safe(plan[..last], vehicles[..last], left)
    }
  }
}
