// The lemmas behind queue's claims.
part of queue

proof fn holds_add_up(turns: [Turn], next: Turn) {
  claim every at: Size {
    is_held(turns + [next], at)
      == (is_held(turns, at) or (next.outcome is :waits(some(held)) and held == at))
  }
}

// Later turns only take room, so what didn't fit before them doesn't fit afterward.
proof fn room_only_shrinks(party: Party, turns: [Turn], done: Int, sailing: Sailing, at: Int) {
  require 0 <= done <= turns.size
  claim if cannot_board(party, turns[..done], sailing, at) {
    cannot_board(party, turns, sailing, at)
  }

  prove passengers_taken(turns[..done], at) <= passengers_taken(turns, at)
}

proof fn fair_turns_leave_nobody_behind(turns: [Turn], timetable: [Sailing]) {
  require every i in 0..turns.size { is_fair(turns[i], turns[..i], timetable) }
  claim every i, turn in turns {
    every at, sailing in timetable {
      if turn.outcome is :waits(_) {
        is_closed_to(turn.party, turns, sailing, at)
          or is_passed_over(turn, turns[..i], sailing, at)
      }
    }
  }

  prove every i in 0..turns.size {
    every at in 0..timetable.size {
      if turns[i].outcome is :waits(_) {
        is_closed_to(turns[i].party, turns, timetable[at], at)
          or is_passed_over(turns[i], turns[..i], timetable[at], at)
      }
    }
  } by {
    room_only_shrinks(turns[i].party, turns, i, timetable[at], at)
  }
}
