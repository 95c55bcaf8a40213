// What the claims about the rotation mean. None of this is compiled.
part of state

// `at_back` has the turns that are late or have been put back.
pub type Group = left_unplayed | new | had_a_turn | at_back

// The part of its round that a turn belongs in.
pub spec fn State.group_of(self, session_id: Str, turn: Turn) -> Group {
  if @put_back_id(session_id, turn.id) is not none { return :at_back }
  if turn.carried_from is none
      and turn.source is not :session_top_up
      and @open_start(session_id) is some(starts)
      and turn.requested_at >= starts {
    return :at_back
  }

  if @was_left_unplayed(session_id, turn.pair_id) { return :left_unplayed }
  if @rotation.row(turn.pair_id) is none { :new } else { :had_a_turn }
}

// Whether one turn may be ahead of another that's in the same round.
pub spec fn State.may_lead(self, session_id: Str, ahead: Turn, behind: Turn) -> Bool {
  asked = @turns_as_asked(session_id)
  (first, second) = (ahead.pair_id, behind.pair_id)
  match (@group_of(session_id, ahead), @group_of(session_id, behind)) {
    (:left_unplayed, :left_unplayed) => {
      @left_unplayed(asked).get(first) is some(one)
        and @left_unplayed(asked).get(second) is some(other)
        and one <= other
    }
    (:new, :new) => is_no_later(first_place(asked, first), first_place(asked, second))
    (:had_a_turn, :had_a_turn) => is_no_later(@rotation.row(first), @rotation.row(second))
    (:at_back, :at_back) => {
      (@put_back_id(session_id, ahead.id) else ahead.id)
        <= (@put_back_id(session_id, behind.id) else behind.id)
    }
    (one, other) => Int(one) < Int(other)
  }
}

spec fn is_no_later(first: Int?, second: Int?) -> Bool {
  first is some(a) and second is some(b) and a <= b
}

spec fn first_place(turns: [Turn], pair_id: Str) -> Int? {
  turns.find_where(turn => turn.pair_id == pair_id)
}

pub spec fn State.is_in_rotation(self, session_id: Str, turns: [Turn]) -> Bool {
  every j in 0..turns.size {
    every i in 0..j { @may_lead(session_id, turns[i], turns[j]) }
  }
}

pub spec fn State.has_left_unplayed_first(self, session_id: Str, turns: [Turn]) -> Bool {
  every j in 0..turns.size {
    every i in 0..j {
      if @group_of(session_id, turns[j]) is :left_unplayed {
        @group_of(session_id, turns[i]) is :left_unplayed
      }
    }
  }
}

// Of a pair's turns that were put back together, or not at all, the carried ones are first and the
// late ones last. Otherwise they're as they were asked for.
spec fn State.keeps_each_pairs_order(self, session_id: Str, turns: [Turn]) -> Bool {
  starts = @open_start(session_id) else return false
  every j in 0..turns.size {
    every i in 0..j {
      (ahead, behind) = (turns[i], turns[j])
      if ahead.pair_id == behind.pair_id
          and @put_back_id(session_id, ahead.id) == @put_back_id(session_id, behind.id) {
        (ahead.is_late(starts), ahead.carried_from is none, ahead.id[..])
          <= (behind.is_late(starts), behind.carried_from is none, behind.id[..])
      }
    }
  }
}

// The pair has a turn in this session that was carried from one in which it had none.
pub spec fn State.was_left_unplayed(self, session_id: Str, pair_id: Str) -> Bool {
  any id: Text {
    @turns.row(id) is some(saved)
      and @is_listed_in(saved, session_id)
      and saved.pair_id == pair_id
      and @is_owed(saved)
  }
}

// The pair was left unplayed, and none of its turns has been put back in this session.
pub spec fn State.is_due_first(self, session_id: Str, pair_id: Str) -> Bool {
  @was_left_unplayed(session_id, pair_id) and every id: Text {
    if @turns.row(id) is some(saved) and saved.pair_id == pair_id {
      @put_back_id(session_id, saved.id) is none
    }
  }
}

spec fn State.is_owed(self, turn: Turn) -> Bool {
  turn.carried_from is some(missed_id)
    and @turns.row(missed_id)?.session_id is some(source)
    and @went_without(source, turn.pair_id)
}

// The pair was on that session's list, and had no turn played or passed.
spec fn State.went_without(self, session_id: Str, pair_id: Str) -> Bool {
  (any id: Text {
    @turns.row(id) is some(saved) and @is_listed_in(saved, session_id) and saved.pair_id == pair_id
  })
    and every id: Text {
      if @turns.row(id) is some(saved) and @is_listed_in(saved, session_id) {
        not is_turn_of(saved, pair_id)
      }
    }
}

spec fn State.first_carried_from(self, turns: [Turn], session_id: Str) -> Int? {
  turns.find_where(turn => @carried_out_of(turn) == session_id)
}

// `places` has just the pairs that one of these turns is owed to, each where it was left.
spec fn State.has_the_owed(self, places: LeftAt, turns: [Turn]) -> Bool {
  (every turn in turns {
    if @is_owed(turn) { places.has(turn.pair_id) }
  })
    and every pair_id, place in places {
      any turn in turns {
        turn.pair_id == pair_id
          and @is_owed(turn)
          and @carried_out_of(turn) is some(source)
          and @first_carried_from(turns, source) == place.0
          and first_place(@finished_turns(source), pair_id) == place.1
      }
    }
}

spec fn State.has_those_without(self, places: Places, session_id: Str) -> Bool {
  every pair_id: Text {
    places.has(pair_id) == @went_without(session_id, pair_id)
      and if places.get(pair_id) is some(place) {
        first_place(@finished_turns(session_id), pair_id) == place
      }
  }
}

// Whether this counts as a turn that the pair has had. A pass is no different from playing.
spec fn is_turn_of(turn: Turn, pair_id: Str) -> Bool {
  turn.pair_id == pair_id and turn.outcome is :played | :passed
}

// The pairs that had a turn on this list are now behind all the others, in the order of their last
// turns on it. The others are where they were.
pub spec fn State.has_rotated(self, before: State, listed: [Turn]) -> Bool {
  any next: Int {
    before.is_behind_all(next) and @has_rotated_from(before, listed, next)
  }
}

spec fn State.is_behind_all(self, number: Int) -> Bool {
  every pair_id: Text {
    if @rotation.row(pair_id) is some(latest) { latest < number }
  }
}

spec fn State.has_rotated_from(self, before: State, listed: [Turn], next: Int) -> Bool {
  every pair_id: Text {
    match listed.find_last_where(turn => is_turn_of(turn, pair_id)) {
      some(place) => @rotation.row(pair_id) is some(latest) and latest == next + place
      none => @rotation.row(pair_id) == before.rotation.row(pair_id)
    }
  }
}
