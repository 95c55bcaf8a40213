// Which turns a session has: its own, and if it's the next, those that are carried into it.
// rotation.stet puts them in order.
part of state

// A session's turns: those that were carried into it, in the order in which they were left, and
// then its own as they were asked for. A later turn has a greater id.
fn State.turns_as_asked(self, session_id: Str) -> List<Turn> {
  claim has_carried_first(result)
  claim every j in 0..result.size {
    every i in 0..j {
      if (result[i].carried_from is none) == (result[j].carried_from is none) {
        result[i].id <= result[j].id
      }
    }
  }

  claim @has_each_turn_once(session_id, result)

  var turns = @turns_under(session_id)
  if @is_next_session(session_id) { turns += @carried_into(session_id) }
  turns.sorted_by(turn => (turn.carried_from is none, turn.id[..]))
}

// The turns that are owed, apart from those that are kept for pairs that are away from the session.
fn State.carried_into(self, session_id: Str) -> List<Turn> {
  claim every id: Text {
    if @turns.row(id) is some(saved)
        and (saved.session_id else carried_key) == carried_key
        and not @has_absence(session_id, saved.pair_id) {
      result.has(saved)
    }
  }

  claim every found in result {
    (found.session_id else carried_key) == carried_key
      and not @has_absence(session_id, found.pair_id)
      and any id: Text { @turns.row(id) == found }
  }

  claim if @is_valid() { has_no_repeats(result) }

  @turns_under(carried_key).filter(it => not @absences.has((session_id, it.pair_id)))
}

// The turns that have this key in the index by session.
fn State.turns_under(self, key: Str) -> List<Turn> {
  claim every id: Text {
    if @turns.row(id) is some(saved) and (saved.session_id else carried_key) == key {
      result.has(saved)
    }
  }

  claim every found in result {
    (found.session_id else carried_key) == key and any id: Text { @turns.row(id) == found }
  }

  claim if @is_valid() { has_no_repeats(result) }

  // A proof knows that `to_list` has each row once, but not that `values` does.
  @turns.all_with_key(it => it.session, key).to_list().map(row => row.1)
}

fn State.own_turns(self, session_id: Str, pair_id: Str) -> List<Turn> {
  @turns_under(session_id).filter(turn => turn.pair_id == pair_id)
}

// ## What the claims mean

// The list has each of the session's turns once, and no others.
pub spec fn State.has_each_turn_once(self, session_id: Str, turns: [Turn]) -> Bool {
  has_all = every id: Text {
    if @turns.row(id) is some(saved) and @is_listed_in(saved, session_id) { turns.has(saved) }
  }

  has_no_others = every found in turns {
    @is_listed_in(found, session_id) and any id: Text { @turns.row(id) == found }
  }

  has_all
    and has_no_others
    and if @is_valid() and session_id != carried_key { has_no_repeats(turns) }
}

spec fn has_no_repeats(turns: [Turn]) -> Bool {
  every j in 0..turns.size {
    every i in 0..j { turns[i].id != turns[j].id }
  }
}

// A turn that has no session is listed in the next one, unless its pair is away from that.
pub spec fn State.is_listed_in(self, saved: Turn, session_id: Str) -> Bool {
  home = saved.session_id else carried_key
  home == session_id
    or (home == carried_key
      and @is_next_session(session_id)
      and not @has_absence(session_id, saved.pair_id))
}
