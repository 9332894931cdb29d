// The lemmas behind queue's claims.
part of queue

proof fn holds_add_up(turns: [Turn], next: Turn) {
  claim every at: Size {
    is_held(turns + [next], at)
      == (is_held(turns, at) or (next.outcome is :waits(some(held)) and held == at))
  }
}

// Later turns only take room, so what didn't fit before them doesn't fit afterward.
proof fn room_only_shrinks(party: Party, turns: [Turn], done: Int, sailing: Sailing, at: Int) {
  require 0 <= done <= turns.size
  claim if cannot_board(party, turns[..done], sailing, at) {
    cannot_board(party, turns, sailing, at)
  }

  prove passengers_taken(turns[..done], at) <= passengers_taken(turns, at)
}

proof fn fair_turns_leave_nobody_behind(turns: [Turn], timetable: [Sailing]) {
  require every i in 0..turns.size { is_fair(turns[i], turns[..i], timetable) }
  claim every i, turn in turns {
    every at, sailing in timetable {
      if turn.outcome is :waits(_) {
        cannot_board(turn.party, turns, sailing, at)
          or is_passed_over(turn, turns[..i], sailing, at)
      }
    }
  }

  prove every i in 0..turns.size {
    every at in 0..timetable.size {
      if turns[i].outcome is :waits(_) {
        cannot_board(turns[i].party, turns, timetable[at], at)
          or is_passed_over(turns[i], turns[..i], timetable[at], at)
      }
    }
  } by {
    room_only_shrinks(turns[i].party, turns, i, timetable[at], at)
  }
}

// A party on foot has nothing to park, so its fit is never in doubt, and only seats can stop it.
proof fn walkers_only_need_seats(party: Party, turns: [Turn], sailing: Sailing, at: Int) {
  require party.vehicles.is_empty()
  claim not is_in_doubt(party, turns, sailing, at)
  claim if cannot_board(party, turns, sailing, at) and every d, deck in sailing.room.decks {
    lane_taken(turns, at, d) <= deck.lane_cm and weight_taken(turns, at, d) <= deck.weight_kg
  } {
    lacks_seats(party, turns, sailing, at)
  }

  prove every left: Room { not stowage.is_hard(party.vehicles, left.decks) } by {
    stowage.nothing_is_easy_to_park(party.vehicles, left.decks)
  }

  prove if cannot_board(party, turns, sailing, at) { not fits(party, [], turns, sailing, at) }
}

proof fn fair_turns_seat_walkers(turns: [Turn], timetable: [Sailing]) {
  require every i in 0..turns.size { is_fair(turns[i], turns[..i], timetable) }
  require every at, sailing in timetable {
    every d, deck in sailing.room.decks {
      lane_taken(turns, at, d) <= deck.lane_cm and weight_taken(turns, at, d) <= deck.weight_kg
    }
  }

  claim every turn in turns {
    if turn.party.vehicles.is_empty() and turn.outcome is :waits(hold) {
      hold is none
        and every at, sailing in timetable { lacks_seats(turn.party, turns, sailing, at) }
    }
  }

  fair_turns_leave_nobody_behind(turns, timetable)
  prove every i in 0..turns.size {
    every at in 0..timetable.size {
      if turns[i].party.vehicles.is_empty() and turns[i].outcome is :waits(hold) {
        hold != some(at) and lacks_seats(turns[i].party, turns, timetable[at], at)
      }
    }
  } by {
    walkers_only_need_seats(turns[i].party, turns[..i], timetable[at], at)
    walkers_only_need_seats(turns[i].party, turns, timetable[at], at)
  }
}

// If the search may give up on the decks that are left, only the seats or a hold can settle it.
proof fn hard_decks_are_in_doubt(
  party: Party,
  left: Room,
  turns: [Turn],
  sailing: Sailing,
  at: Int,
) {
  require is_left(left, turns, sailing, at), stowage.is_hard(party.vehicles, left.decks)
  claim cannot_board(party, turns, sailing, at) or is_in_doubt(party, turns, sailing, at)

  if party.vehicles.is_empty() { stowage.nothing_is_easy_to_park(party.vehicles, left.decks) }
}
