// Decides which of the waiting parties get the room on one sailing.
import ./common { Priority }
import ./stowage { Answer, Parked, Room, Vehicle, lane_used, parks_all, weight_used }

// `id` is its booking's, so a lower one was booked earlier.
pub data Party { id: Int, priority: Priority, passengers: Size, vehicles: List<Vehicle> }

// The party boards if the answer is `fits`, and otherwise keeps waiting.
pub data Turn { party: Party, answer: Answer }

spec fn outranks(a: Party, b: Party) -> Bool {
  a.priority > b.priority or (a.priority == b.priority and a.id < b.id)
}

spec fn passengers_taken(turns: [Turn]) -> Int {
  turns.sum(turn => if turn.answer is :fits(_) { turn.party.passengers } else { 0 })
}

spec fn lane_taken(turns: [Turn], deck: Int) -> Int {
  turns.sum(turn => if turn.answer is :fits(plan) { lane_used(plan, deck) } else { 0 })
}

spec fn weight_taken(turns: [Turn], deck: Int) -> Int {
  turns.sum(turn => if turn.answer is :fits(plan) { weight_used(plan, deck) } else { 0 })
}

// With this plan, the whole party fits beside those who boarded in the turns `ahead` of it.
spec fn could_board(party: Party, plan: [Parked], ahead: [Turn], room: Room) -> Bool {
  parks_all(plan, party.vehicles, room.decks)
    and passengers_taken(ahead) + party.passengers <= room.passengers
    and every d in 0..room.decks.size {
      lane_taken(ahead, d) + lane_used(plan, d) <= room.decks[d].lane_cm
        and weight_taken(ahead, d) + weight_used(plan, d) <= room.decks[d].weight_kg
    }
}

// A party that boards does so whole, and one that's told there's no room couldn't have.
spec fn is_fair(turn: Turn, ahead: [Turn], room: Room) -> Bool {
  match turn.answer {
    :fits(plan) => could_board(turn.party, plan, ahead, room)
    :no_room => every plan: [Parked] { not could_board(turn.party, plan, ahead, room) }
    :undecided => not stowage.is_small(turn.party.vehicles.size, room.decks.size)
  }
}

pub fn take_turns(parties: [Party], room: Room) -> List<Turn> {
  // Each party has one turn, and never after a party that it outranks.
  claim is_permutation(result.map(turn => turn.party), parties)
  claim every i in 0..result.size {
    every j in 0..i { not outranks(result[i].party, result[j].party) }
  }

  claim every i in 0..result.size { is_fair(result[i], result[..i], room) }

  // All of those who board fit together.
  claim passengers_taken(result) <= room.passengers
  claim every d in 0..room.decks.size {
    lane_taken(result, d) <= room.decks[d].lane_cm
      and weight_taken(result, d) <= room.decks[d].weight_kg
  }

  in_order = parties.sorted_by(party => (-party.priority, party.id))
  var left = copy room, turns = List<Turn>()
  for at, party in in_order {
    invariant turns.map(turn => turn.party) == in_order[..at]
    invariant is_left(left, room, turns)

    answer = left.offer(party.passengers, party.vehicles)
    if answer is :fits(plan) { left.board(party.passengers, plan) }
    turns.push(Turn { party, answer })
  }

  turns
}

spec fn is_left(left: Room, room: Room, turns: [Turn]) -> Bool {
  left.passengers == room.passengers - passengers_taken(turns)
    and left.decks.size == room.decks.size
    and every d in 0..room.decks.size {
      left.decks[d].height_cm == room.decks[d].height_cm
        and left.decks[d].lane_cm == room.decks[d].lane_cm - lane_taken(turns, d)
        and left.decks[d].weight_kg == room.decks[d].weight_kg - weight_taken(turns, d)
    }
}
