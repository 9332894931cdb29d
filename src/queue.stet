// Decides which of a route's waiting parties get the room on its sailings.
part proofs/queue

import ./common { Priority }
import ./stowage { Parked, Room, Vehicle, lane_used, parks_all, weight_used }

// `id` is its booking's, so a lower one was booked earlier. `lost_at` is when the sailing that it
// lost would have left.
pub data Party {
  id: Int,
  priority: Priority,
  lost_at: Moment,
  passengers: Size,
  vehicles: List<Vehicle>,
}

pub data Sailing { id: Int, departs_at: Moment, room: Room }

// Here and in the claims, a sailing is known by its position in the timetable. A party that waits
// holds the first that the search gave up on. It may fit there, so it keeps the decks and its
// seats.
pub type Outcome = boards(sailing: Size, plan: List<Parked>) | waits(hold: Size?)
pub data Turn { party: Party, outcome: Outcome }

// A try takes up to a microsecond. Without this, hundreds of hard parties could use up the time
// that a cancellation has.
const shared_tries = 2_000_000

spec fn outranks(a: Party, b: Party) -> Bool {
  a.priority > b.priority or (a.priority == b.priority and a.id < b.id)
}

spec fn passengers_taken(turns: [Turn], at: Int) -> Int {
  turns.sum(turn => if turn.outcome is :boards(sailing, _) and sailing == at {
    turn.party.passengers
  } else {
    0
  })
}

spec fn seats_held(turns: [Turn], at: Int) -> Int {
  turns.sum(turn => if turn.outcome is :waits(some(held)) and held == at {
    turn.party.passengers
  } else {
    0
  })
}

spec fn lane_taken(turns: [Turn], at: Int, deck: Int) -> Int {
  turns.sum(turn => if turn.outcome is :boards(sailing, plan) and sailing == at {
    lane_used(plan, deck)
  } else {
    0
  })
}

spec fn weight_taken(turns: [Turn], at: Int, deck: Int) -> Int {
  turns.sum(turn => if turn.outcome is :boards(sailing, plan) and sailing == at {
    weight_used(plan, deck)
  } else {
    0
  })
}

// With this plan, the whole party fits on a later sailing, beside those who boarded it in `turns`
// and whoever holds it.
spec fn fits(party: Party, plan: [Parked], turns: [Turn], sailing: Sailing, at: Int) -> Bool {
  sailing.departs_at > party.lost_at
    and parks_all(plan, party.vehicles, sailing.room.decks)
    and (party.vehicles.is_empty() or not is_held(turns, at))
    and passengers_taken(turns, at) + seats_held(turns, at) + party.passengers
      <= sailing.room.passengers
    and every d in 0..sailing.room.decks.size {
      lane_taken(turns, at, d) + lane_used(plan, d) <= sailing.room.decks[d].lane_cm
        and weight_taken(turns, at, d) + weight_used(plan, d) <= sailing.room.decks[d].weight_kg
    }
}

spec fn cannot_board(party: Party, turns: [Turn], sailing: Sailing, at: Int) -> Bool {
  every plan: [Parked] { not fits(party, plan, turns, sailing, at) }
}

// The sailing is too early, or has too few seats beside those taken and those that a holder needs.
spec fn lacks_seats(party: Party, turns: [Turn], sailing: Sailing, at: Int) -> Bool {
  sailing.departs_at <= party.lost_at
    or passengers_taken(turns, at) + seats_held(turns, at) + party.passengers
      > sailing.room.passengers
}

// `left` is the room that remains on the sailing after these turns.
spec fn is_left(left: Room, turns: [Turn], sailing: Sailing, at: Int) -> Bool {
  left.passengers == sailing.room.passengers - passengers_taken(turns, at) - seats_held(turns, at)
    and left.decks.size == sailing.room.decks.size
    and every d in 0..left.decks.size {
      left.decks[d].height_cm == sailing.room.decks[d].height_cm
        and left.decks[d].lane_cm == sailing.room.decks[d].lane_cm - lane_taken(turns, at, d)
        and left.decks[d].weight_kg == sailing.room.decks[d].weight_kg - weight_taken(turns, at, d)
    }
}

// Only parking is in doubt, and the search is allowed to give up on it.
spec fn is_in_doubt(party: Party, turns: [Turn], sailing: Sailing, at: Int) -> Bool {
  sailing.departs_at > party.lost_at and not is_held(turns, at) and any left: Room {
    is_left(left, turns, sailing, at)
      and party.passengers <= left.passengers
      and stowage.is_hard(party.vehicles, left.decks)
  }
}

spec fn is_held(turns: [Turn], at: Int) -> Bool {
  any turn in turns { turn.outcome is :waits(some(held)) and held == at }
}

// A party boards whole, on the earliest sailing that has room after those `ahead` of it. It only
// passes over those that are in doubt, and holds the first of them if no other takes it.
spec fn is_fair(turn: Turn, ahead: [Turn], timetable: [Sailing]) -> Bool {
  match turn.outcome {
    :boards(sailing, plan) => sailing < timetable.size
      and fits(turn.party, plan, ahead, timetable[sailing], sailing)
      and every at in 0..sailing {
        cannot_board(turn.party, ahead, timetable[at], at)
          or is_in_doubt(turn.party, ahead, timetable[at], at)
      }
    :waits(hold) => (if hold is some(held) {
      held < timetable.size and is_in_doubt(turn.party, ahead, timetable[held], held)
    })
      and every at, sailing in timetable {
        cannot_board(turn.party, ahead, sailing, at) or is_passed_over(turn, ahead, sailing, at)
      }
  }
}

// The party may fit on this sailing, but already holds one that's no later.
spec fn is_passed_over(turn: Turn, ahead: [Turn], sailing: Sailing, at: Int) -> Bool {
  turn.outcome is :waits(some(held)) and held <= at and is_in_doubt(turn.party, ahead, sailing, at)
}

// A held sailing's `room` leaves out the holder's seats, and its decks aren't to be had.
data Left { room: Room, is_held: Bool = false }

spec fn are_left(left: [Left], turns: [Turn], timetable: [Sailing]) -> Bool {
  left.size == timetable.size and every at in 0..left.size {
    left[at].is_held == is_held(turns, at) and is_left(left[at].room, turns, timetable[at], at)
  }
}

// `before_search` lets the caller attend to other things, since the searches can take seconds in
// all.
pub fn take_turns<E>(
  parties: [Party],
  timetable: [Sailing],
  before_search: fn() fails E,
) -> List<Turn> {
  require every at in 1..timetable.size { timetable[at - 1].departs_at <= timetable[at].departs_at }

  // Each party has one turn, and never after a party that it outranks.
  claim if succeeds { is_permutation(result.map(turn => turn.party), parties) }
  claim if succeeds {
    every i in 0..result.size {
      every j in 0..i { not outranks(result[i].party, result[j].party) }
    }
  }

  claim if succeeds {
    every i in 0..result.size { is_fair(result[i], result[..i], timetable) }
  }

  // All of those who board a sailing fit together.
  claim if succeeds {
    every at, sailing in timetable {
      passengers_taken(result, at) <= sailing.room.passengers
        and every d, deck in sailing.room.decks {
          lane_taken(result, at, d) <= deck.lane_cm
            and weight_taken(result, at, d) <= deck.weight_kg
        }
    }
  }

  // If my party is left waiting, nobody after it got on a sailing that it could have had, except
  // one that's in doubt and comes after the one that it holds, or on foot, that one itself.
  claim if succeeds {
    every mine in 0..result.size {
      every other in mine..result.size {
        if result[mine].outcome is :waits(_) and result[other].outcome is :boards(at, _) {
          at < timetable.size
            and (result[mine].outcome != :waits(at) or result[other].party.vehicles.is_empty())
            and (cannot_board(result[mine].party, result[..mine], timetable[at], at)
              or is_passed_over(result[mine], result[..mine], timetable[at], at))
        }
      }
    }
  }

  // With that same exception, it wouldn't fit in any room that's left on sale.
  claim if succeeds {
    every i, turn in result {
      every at, sailing in timetable {
        if turn.outcome is :waits(_) {
          cannot_board(turn.party, result, sailing, at)
            or is_passed_over(turn, result[..i], sailing, at)
        }
      }
    }
  }

  // A party on foot holds nothing, and is only left waiting for want of seats.
  claim if succeeds {
    every turn in result {
      if turn.party.vehicles.is_empty() and turn.outcome is :waits(hold) {
        hold is none
          and every at, sailing in timetable { lacks_seats(turn.party, result, sailing, at) }
      }
    }
  }

  // If my party holds a sailing, its seats are still free at the end, and nobody after it holds
  // that sailing too, or brings a vehicle aboard.
  claim if succeeds {
    every mine in 0..result.size {
      if result[mine].outcome is :waits(some(at)) {
        at < timetable.size
          and passengers_taken(result, at) + result[mine].party.passengers
            <= timetable[at].room.passengers
          and every other in mine + 1..result.size {
            match result[other].outcome {
              :boards(sailing, _) => sailing != at or result[other].party.vehicles.is_empty()
              :waits(hold) => hold != some(at)
            }
          }
      }
    }
  }

  in_order = parties.sorted_by(party => (-party.priority, party.id))
  var left = timetable.map(sailing => Left { room: sailing.room }), turns = List<Turn>()
  var budget: Size = shared_tries
  for done, party in in_order {
    invariant turns.map(turn => turn.party) == in_order[..done]
    invariant are_left(left, turns, timetable)
    invariant every i in 0..turns.size { is_fair(turns[i], turns[..i], timetable) }

    outcome = choose_sailing(party, timetable, left, turns, edit budget, before_search)
    match outcome {
      :boards(at, plan) => left[at].room.board(party.passengers, plan)
      :waits(hold) => if hold is some(at) {
        left[at].room.passengers -= party.passengers
        left[at].is_held = true
      }
    }

    proof holds_add_up(turns, Turn { party, outcome })
    turns.push(Turn { party, outcome })
  }

  proof fair_turns_leave_nobody_behind(turns, timetable)
  proof fair_turns_seat_walkers(turns, timetable)
  turns
}

fn choose_sailing<E>(
  party: Party,
  timetable: [Sailing],
  left: [Left],
  ahead: [Turn],
  edit budget: Size,
  before_search: fn() fails E,
) -> Outcome {
  proved require are_left(left, ahead, timetable)
  claim if succeeds { is_fair(Turn { party, outcome: result }, ahead, timetable) }

  var hold: Size? = none
  for at, sailing in timetable {
    invariant is_fair(Turn { party, outcome: :waits(hold) }, ahead, timetable[..at])
    invariant if hold is some(held) { stowage.is_hard(party.vehicles, left[held].room.decks) }

    if sailing.departs_at <= party.lost_at { continue }
    if left[at].is_held and not party.vehicles.is_empty() { continue }

    // The search would only give up on the same decks again, and a timetable may have thousands.
    if hold is some(held) and left[at].room.decks == left[held].room.decks {
      proof hard_decks_are_in_doubt(party, left[at].room, ahead, sailing, at)
      continue
    }

    before_search()
    match left[at].room.offer_on_budget(party.passengers, party.vehicles, edit budget) {
      :fits(plan) => return :boards(at, plan)
      :undecided => if hold is none { hold = at }
      :no_room => {}
    }
  }

  :waits(hold)
}
