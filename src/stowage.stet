// Decides whether a party fits on a sailing, and which deck each of its vehicles gets.

part proofs/stowage

import json { Json }
import sql { Row }
import ./balancing

// No request can give a larger measure, and two of these can be multiplied without overflow.
pub type Needed = Int where 1 <= it <= 1_000_000_000
pub type Spare = Int where 0 <= it <= 1_000_000_000

// `lane_cm` includes the gap behind it.
pub data Vehicle { id: Int, lane_cm: Needed, height_cm: Needed, weight_kg: Needed }
pub Vehicle is Row

// A deck's height, and the lane space and weight that it can still take.
pub data DeckRoom { id: Int, height_cm: Spare, lane_cm: Spare, weight_kg: Spare }
pub DeckRoom is Row

// What's left on a sailing.
pub data Room { passengers: Size, decks: List<DeckRoom> }
pub Room is Json

// `deck` is a position in the Room's decks.
pub data Parked { vehicle: Vehicle, deck: Size }

// `undecided` means that the search ran out of tries, so there may or may not be a way.
pub type Answer = fits(List<Parked>) | no_room | undecided

// Sharing vehicles out among decks is bin packing, which can take exponential time.
const max_tries = 20_000
const min_tries = 200
const max_guesses = 20

pub spec fn lane_used(plan: [Parked], deck: Int) -> Int {
  plan.sum(parked => if parked.deck == deck { parked.vehicle.lane_cm } else { 0 })
}

pub spec fn weight_used(plan: [Parked], deck: Int) -> Int {
  plan.sum(parked => if parked.deck == deck { parked.vehicle.weight_kg } else { 0 })
}

// The plan has all of these vehicles and no others, and none is on a deck that's too low for it.
pub spec fn parks_all(plan: [Parked], vehicles: [Vehicle], decks: [DeckRoom]) -> Bool {
  plan.size == vehicles.size and every i in 0..plan.size {
    plan[i].vehicle == vehicles[i]
      and plan[i].deck < decks.size
      and vehicles[i].height_cm <= decks[plan[i].deck].height_cm
  }
}

// It also leaves no deck over its lane space or its weight.
pub spec fn is_safe(plan: [Parked], vehicles: [Vehicle], decks: [DeckRoom]) -> Bool {
  parks_all(plan, vehicles, decks) and every d in 0..decks.size {
    lane_used(plan, d) <= decks[d].lane_cm and weight_used(plan, d) <= decks[d].weight_kg
  }
}

pub spec fn cannot_park(vehicles: [Vehicle], decks: [DeckRoom]) -> Bool {
  every plan: [Parked] { not is_safe(plan, vehicles, decks) }
}

fn DeckRoom.can_take(self, vehicle: Vehicle) -> Bool {
  vehicle.height_cm <= @height_cm
    and vehicle.lane_cm <= @lane_cm
    and vehicle.weight_kg <= @weight_kg
}

fn DeckRoom.after_taking(self, vehicle: Vehicle) -> DeckRoom {
  require @can_take(vehicle)

  DeckRoom {
    ..self,
    lane_cm: @lane_cm - vehicle.lane_cm,
    weight_kg: @weight_kg - vehicle.weight_kg,
  }
}

// How many tries it takes to put every vehicle on every deck.
spec fn all_tries(vehicles: Int, decks: Int) -> Int {
  claim result >= 0

  if vehicles <= 0 or decks <= 0 { 0 } else { decks * (1 + all_tries(vehicles - 1, decks)) }
}

spec fn is_small(vehicles: Int, decks: Int) -> Bool {
  (vehicles <= 3 and decks <= 20) or (vehicles <= 6 and decks <= 5)
}

// One deck could take them all, or there'd be a place for each even if all were as big as `limit`.
spec fn is_ample(vehicles: [Vehicle], decks: [DeckRoom], limit: Vehicle) -> Bool {
  (any deck in decks { takes_all(deck, vehicles) })
    or ((every vehicle in vehicles { is_within(vehicle, limit) })
      and vehicles.size <= decks.sum(deck => deck.places_for(limit)))
}

spec fn takes_all(deck: DeckRoom, vehicles: [Vehicle]) -> Bool {
  (every vehicle in vehicles { vehicle.height_cm <= deck.height_cm })
    and vehicles.sum(vehicle => vehicle.lane_cm) <= deck.lane_cm
    and vehicles.sum(vehicle => vehicle.weight_kg) <= deck.weight_kg
}

spec fn has_ample_room(vehicles: [Vehicle], decks: [DeckRoom]) -> Bool {
  any limit: Vehicle { is_ample(vehicles, decks, limit) }
}

// The vehicles of this height or more need more lane space or weight than the decks that are high
// enough have left between them.
spec fn overflows_at(height_cm: Int, vehicles: [Vehicle], decks: [DeckRoom]) -> Bool {
  vehicles.sum(vehicle => if vehicle.height_cm >= height_cm { vehicle.lane_cm } else { 0 })
      > decks.sum(deck => if deck.height_cm >= height_cm { deck.lane_cm } else { 0 })
    or vehicles.sum(vehicle => if vehicle.height_cm >= height_cm { vehicle.weight_kg } else { 0 })
      > decks.sum(deck => if deck.height_cm >= height_cm { deck.weight_kg } else { 0 })
}

// The search can only give up on these.
pub spec fn is_hard(vehicles: [Vehicle], decks: [DeckRoom]) -> Bool {
  not is_small(vehicles.size, decks.size)
    and not (vehicles.size <= 50 and has_ample_room(vehicles, decks))
    and every vehicle in vehicles { not overflows_at(vehicle.height_cm, vehicles, decks) }
}

// There's no way to park this many of a party's first vehicles on these decks.
data DeadEnd { count: Size, decks: List<DeckRoom> }

spec fn are_dead(dead_ends: Set<DeadEnd>, party: [Vehicle]) -> Bool {
  every end in dead_ends {
    end.count <= party.size and cannot_park(party[..end.count], end.decks)
  }
}

// Leaves out weight that the vehicles couldn't use, so that more dead ends look alike.
fn without_extra_weight(vehicles: [Vehicle], decks: [DeckRoom]) -> List<DeckRoom> {
  claim cannot_park(vehicles, result) == cannot_park(vehicles, decks)

  total = vehicles.sum(vehicle => vehicle.weight_kg)
  decks.map(deck => DeckRoom { ..deck, weight_kg: min(deck.weight_kg, total) })
}

// Parks the party's first `count` vehicles. It tries the last of those on each deck in turn, until
// the others can be parked too. Swapping two alike leads to the same dead end, which it remembers.
fn search(
  party: [Vehicle],
  count: Size,
  decks: [DeckRoom],
  edit dead_ends: Set<DeadEnd>,
  edit tries_left: Size,
) -> Answer {
  require count <= party.size
  proved require are_dead(dead_ends, party)
  claim terminates
  claim if result is :fits(plan) { is_safe(plan, party[..count], decks) }
  claim if result is :no_room { cannot_park(party[..count], decks) }
  claim are_dead(dead_ends, party)
  claim old tries_left - tries_left <= all_tries(count, decks.size)
  claim if result is :undecided { old tries_left < all_tries(count, decks.size) }
  claim if has_ample_room(party[..count], decks) and old tries_left >= count { result is :fits(_) }

  vehicles = party[..count]
  vehicle = vehicles.last() else return :fits([])
  proof if has_ample_room(vehicles, decks) { ample_room_has_a_plan(vehicles, decks) }
  if is_plainly_too_much(vehicles, decks) { return :no_room }
  here = DeadEnd { count, decks: without_extra_weight(vehicles, decks) }
  if dead_ends.has(here) { return :no_room }

  for at, deck in decks {
    invariant are_dead(dead_ends, party)
    invariant if has_ample_room(vehicles, decks) and old tries_left >= count {
      tries_left == old tries_left
    }

    invariant old tries_left - tries_left <= at * (1 + all_tries(count - 1, decks.size))
    invariant every plan: [Parked] {
      if is_safe(plan, vehicles, decks) { plan[count - 1].deck >= at }
    }

    if not deck.can_take(vehicle) { continue }
    if tries_left == 0 { return :undecided }
    tries_left -= 1

    var left = copy decks
    left[at] = deck.after_taking(vehicle)
    proof if has_ample_room(vehicles, decks) { room_stays_ample(vehicles, decks, at) }

    // allow(deep-input): It goes one level deeper for each vehicle, and a party has up to 50.
    match search(party, count - 1, left, edit dead_ends, edit tries_left) {
      :fits(plan) => return :fits(plan + [Parked { vehicle, deck: at }])
      :undecided => return :undecided
      :no_room => {
        // Without this step, the proof takes a long search.
        proof deck_is_ruled_out(vehicles, decks, at)
      }
    }
  }

  dead_ends.add(here)
  :no_room
}

// How many vehicles just like this one the deck could take.
fn DeckRoom.places_for(self, vehicle: Vehicle) -> Spare {
  if vehicle.height_cm > @height_cm { return 0 }
  min(@lane_cm / vehicle.lane_cm, @weight_kg / vehicle.weight_kg)
}

// Whatever parks here, the rest of the deck's lane space is wasted.
fn DeckRoom.usable_lane(self, smallest: Vehicle, largest: Vehicle) -> Spare {
  min(@lane_cm, @places_for(smallest) * largest.lane_cm)
}

fn DeckRoom.usable_weight(self, smallest: Vehicle, largest: Vehicle) -> Spare {
  min(@weight_kg, @places_for(smallest) * largest.weight_kg)
}

spec fn is_within(vehicle: Vehicle, limit: Vehicle) -> Bool {
  vehicle.lane_cm <= limit.lane_cm
    and vehicle.height_cm <= limit.height_cm
    and vehicle.weight_kg <= limit.weight_kg
}

// Two imaginary vehicles, with the least and the most of each measure.
fn extremes(vehicles: [Vehicle]) -> (Vehicle, Vehicle) {
  require not vehicles.is_empty()
  claim every vehicle in vehicles {
    is_within(result.0, vehicle) and is_within(vehicle, result.1)
  }

  claim any vehicle in vehicles { vehicle.height_cm == result.0.height_cm }

  var smallest = vehicles[0], largest = vehicles[0]
  for vehicle in vehicles {
    smallest.lane_cm = min(smallest.lane_cm, vehicle.lane_cm)
    smallest.height_cm = min(smallest.height_cm, vehicle.height_cm)
    smallest.weight_kg = min(smallest.weight_kg, vehicle.weight_kg)
    largest.lane_cm = max(largest.lane_cm, vehicle.lane_cm)
    largest.height_cm = max(largest.height_cm, vehicle.height_cm)
    largest.weight_kg = max(largest.weight_kg, vehicle.weight_kg)
  }

  (smallest, largest)
}

// Counts places, lane space and weight, which saves trying every way to park too many vehicles.
fn is_plainly_too_much(vehicles: [Vehicle], decks: [DeckRoom]) -> Bool {
  claim if result { cannot_park(vehicles, decks) }
  claim every height_cm: Int {
    if (every vehicle in vehicles { vehicle.height_cm >= height_cm })
        and overflows_at(height_cm, vehicles, decks) {
      result
    }
  }

  if vehicles.is_empty() { return false }
  (smallest, largest) = extremes(vehicles)
  prove every plan: [Parked] {
    if is_safe(plan, vehicles, decks) { totals_fit(vehicles, decks, smallest, largest) }
  } by {
    safe_plans_keep_totals(plan, vehicles, decks, smallest, largest)
  }

  vehicles.size > decks.sum(deck => deck.places_for(smallest))
    or vehicles.sum(vehicle => vehicle.lane_cm)
      > decks.sum(deck => deck.usable_lane(smallest, largest))
    or vehicles.sum(vehicle => vehicle.weight_kg)
      > decks.sum(deck => deck.usable_weight(smallest, largest))
}

// Counts just the vehicles that are at least this tall, so that lower decks don't pass for room.
fn is_too_much_at(height_cm: Int, vehicles: [Vehicle], decks: [DeckRoom]) -> Bool {
  claim if result { cannot_park(vehicles, decks) }
  claim if overflows_at(height_cm, vehicles, decks) { result }

  prove every plan: [Parked] {
    if is_safe(plan, vehicles, decks) {
      not cannot_park(vehicles.filter(vehicle => vehicle.height_cm >= height_cm), decks)
    }
  } by {
    tall_part_is_safe(plan, vehicles, decks, height_cm)
  }

  is_plainly_too_much(vehicles.filter(vehicle => vehicle.height_cm >= height_cm), decks)
}

// The search starts from the end, and finds a way soonest if the most awkward vehicles are there.
pub fn in_parking_order(vehicles: [Vehicle]) -> List<Vehicle> {
  claim is_permutation(result, vehicles)

  vehicles.sorted_by(
    vehicle => (vehicle.height_cm, vehicle.lane_cm, vehicle.weight_kg, -vehicle.id)
  )
}

spec fn is_right(answer: Answer, room: Room, passengers: Int, vehicles: [Vehicle]) -> Bool {
  match answer {
    :fits(plan) => passengers <= room.passengers and is_safe(plan, vehicles, room.decks)
    :no_room => passengers > room.passengers or cannot_park(vehicles, room.decks)
    :undecided => passengers <= room.passengers and is_hard(vehicles, room.decks)
  }
}

// Earlier decks are preferred, so list the lowest first, to keep the high ones for tall vehicles.
pub fn Room.offer(self, passengers: Size, vehicles: [Vehicle]) -> Answer {
  claim is_right(result, self, passengers, vehicles)

  var budget: Size = max_tries
  @offer_on_budget(passengers, vehicles, edit budget)
}

// For many searches that share a budget of tries. Once that's spent, large parties get few.
pub fn Room.offer_on_budget(
  self,
  passengers: Size,
  vehicles: [Vehicle],
  edit budget: Size,
) -> Answer {
  claim is_right(result, self, passengers, vehicles)

  if passengers > @passengers { return :no_room }

  // The search would only find a vehicle that fits nowhere after parking those before it.
  if vehicles.any(vehicle => not @decks.any(deck => deck.can_take(vehicle))) { return :no_room }
  if vehicles.any(vehicle => is_too_much_at(vehicle.height_cm, vehicles, @decks)) {
    return :no_room
  }

  proof if is_small(vehicles.size, @decks.size) {
    small_parties_have_enough_tries(vehicles.size, @decks.size)
  }

  tries: Size = if vehicles.size <= 6 { max_tries } else { budget.clamp(min_tries, max_tries) }
  var tries_left = tries, dead_ends = Set<DeadEnd>()
  answer = search(vehicles, vehicles.size, @decks, edit dead_ends, edit tries_left)
  budget -= min(tries - tries_left, budget)

  // A poor choice for the first few vehicles can use up every try, even with room to spare.
  if answer is :undecided and tries == max_tries {
    for seed in 0..max_guesses {
      guess = balancing.guess_decks(vehicles, @decks, seed)
      if check_guess(vehicles, @decks, guess) is some(plan) { return :fits(plan) }
    }
  }

  answer
}

// Returns the plan that gives each vehicle its `chosen` deck, if they all fit that way.
fn check_guess(vehicles: [Vehicle], decks: [DeckRoom], chosen: [Size]) -> List<Parked>? {
  claim if result is some(plan) { is_safe(plan, vehicles, decks) }

  var plan = List<Parked>(), left = copy decks
  for at, vehicle in vehicles {
    invariant every d in 0..decks.size {
      left[d].height_cm == decks[d].height_cm
        and left[d].lane_cm == decks[d].lane_cm - lane_used(plan, d)
        and left[d].weight_kg == decks[d].weight_kg - weight_used(plan, d)
    }

    deck = chosen[at]
    if not left[deck].can_take(vehicle) { return none }
    left[deck] = left[deck].after_taking(vehicle)
    plan.push(Parked { vehicle, deck })
  }

  plan
}

// Takes the room for a party that fits. `plan` is from `offer`.
pub fn Room.board(edit self, passengers: Size, plan: [Parked]) {
  claim @passengers == old @passengers - passengers and @decks.size == (old @decks).size
  claim every d in 0..@decks.size {
    @decks[d].height_cm == (old @decks)[d].height_cm
      and @decks[d].lane_cm == (old @decks)[d].lane_cm - lane_used(plan, d)
      and @decks[d].weight_kg == (old @decks)[d].weight_kg - weight_used(plan, d)
  }

  @passengers -= passengers
  for parked in plan {
    @decks[parked.deck] = @decks[parked.deck].after_taking(parked.vehicle)
  }
}
