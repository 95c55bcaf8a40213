// Topping up the next session with the usual turns that it lacks.
part of state

// Every change ends with this, since posting, moving, finishing and canceling can each make another
// session the next.
fn State.follow_next_session(edit self, before: State, edit tx: saved_state.Tx) {
  if @sessions.all_changes(before.sessions, (_, _, _) => false) { return }
  (was_next, next) = (before.next_session_id(), @next_session_id())
  if was_next == next { return }
  if was_next is some(id) and @open_session_start(id) is not none { @take_back_added_turns(id) }
  if next is some(id) { @top_up_all(before, edit tx, id) }
}

fn State.take_back_added_turns(edit self, session_id: Str) {
  claim identical(self, State { ..old self, turns: @turns })
  claim every id: Text {
    if (old @turns).row(id) is some(was)
        and was.session_id == session_id
        and was.outcome is :waiting
        and was.source is not :request {
      @turns.row(id) is none
    } else {
      @turns.row(id) == (old @turns).row(id)
    }
  }

  @remove_waiting_turns(@turn_ids_where(session_id, turn => turn.source is not :request))
}

fn State.top_up_all(edit self, before: State, edit tx: saved_state.Tx, session_id: Str) {
  claim identical(self, State { ..old self, turns: @turns })
  claim every id: Text {
    @turns.row(id) == (old @turns).row(id)
      or (before.turns.row(id) is none and @is_added(old self, id, session_id))
  }

  spec original = self

  // A pair that was added later has a greater id.
  for (pair_id, music) in @turns_lacking(session_id, @pairs.all().keys(), tx.now) {
    invariant every key: Text {
      @turns.row(key) == original.turns.row(key)
        or (before.turns.row(key) is none and @is_added(original, key, session_id))
    }

    id = tx.new_id()
    if before.turns.has(id) { panic("the id is in use") }  // The proofs don't know that it's new.
    @add_turn(Turn {
      id,
      pair_id,
      music,
      requested_at: tx.now,
      session_id,
      source: :session_top_up,
    })
  }
}

pub fn State.top_up_pair(edit self, edit tx: saved_state.Tx, pair_id: Str) {
  claim identical(self, State { ..old self, turns: @turns })
  claim if @pairs.row(pair_id) is not none { @has_topped_up(old self, pair_id) }

  session_id = @next_session_id() else return
  spec original = self
  for (_, music) in @turns_lacking(session_id, [pair_id], tx.now) {
    invariant if @pairs.row(pair_id) is not none { @has_topped_up(original, pair_id) }

    @add_turn(Turn {
      id: tx.new_id(),
      pair_id,
      music,
      requested_at: tx.now,
      session_id,
      source: :pair_top_up,
    })
  }
}

// The usual turns that these pairs lack in a session, each with its pair's id.
fn State.turns_lacking(
  self,
  session_id: Str,
  pair_ids: [Text],
  now: Moment,
) -> List<(Text, Music)> {
  claim every row in result { pair_ids.has(row.0) and not @has_absence(session_id, row.0) }

  session = @sessions.get(session_id) else panic("it's the next session")
  if session.details.time.ends() <= now { return [] }
  turns = @turns_as_asked(session_id)
  var lacking = List<(Text, Music)>()
  for pair_id in pair_ids {
    if @absences.has((session_id, pair_id)) { continue }
    usual = @usual.get(pair_id)?.turns else continue
    own = turns.filter(it => it.pair_id == pair_id)
    for music in turns_to_add(usual.map(it => it.music), own) { lacking.push((pair_id, music)) }
  }

  lacking
}

// `turns` are all that the pair has in the session, whether carried, requested or marked.
fn turns_to_add(usual: [Music], turns: [Turn]) -> List<Music> {
  spec waiting = turns.count(turn => turn.outcome is :waiting)

  // It never takes the pair above its usual number of any dance, or above four waiting turns.
  claim every dance: Dance {
    count_of(result, dance) == 0
      or had(turns, dance) + count_of(result, dance) <= count_of(usual, dance)
  }

  claim result.is_empty() or waiting + result.size <= 4

  // Only that limit leaves the pair short of a dance.
  claim waiting + result.size >= 4 or every dance: Dance {
    had(turns, dance) + count_of(result, dance) >= count_of(usual, dance)
  }

  claim every music in result { usual.has(music) }

  var left: List<Music> = usual, other_titles = List<Dance>()
  for done, turn in turns {
    invariant every dance: Dance {
      count_of(left, dance) + had(turns[..done], dance)
        == count_of(usual, dance) + other_titles.count(it => it == dance)
    }

    match left.find_where(music => is_same_program(music, turn.music)) {
      some(at) => _ = left.remove(at)
      none => other_titles.push(turn.music.dance)
    }
  }

  spec by_title = left
  for done, dance in other_titles {
    invariant every kind: Dance {
      count_of(left, kind)
        == max(0, count_of(by_title, kind) - other_titles[..done].count(it => it == kind))
    }

    if left.find_where(music => music.dance == dance) is some(at) { _ = left.remove(at) }
  }

  // Undoing marks can leave a pair with more than the limit.
  left.truncate(max(0, max_waiting_per_pair - turns.count(turn => turn.outcome is :waiting)))
  left
}

fn is_same_program(a: Music, b: Music) -> Bool {
  a.dance == b.dance and unicode.name_key(a.title) == unicode.name_key(b.title)
}

spec fn count_of(pieces: [Music], dance: Dance) -> Int { pieces.count(it => it.dance == dance) }
spec fn had(turns: [Turn], dance: Dance) -> Int { turns.count(it => it.music.dance == dance) }

// The turn is new, and is an ordinary request by a pair that isn't away.
spec fn State.is_added(self, before: State, id: Str, session_id: Str) -> Bool {
  before.turns.row(id) is none
    and @turns.row(id) is some(added)
    and added.id == id
    and added.session_id == session_id
    and added.outcome is :waiting
    and added.carried_from is none
    and before.pairs.row(added.pair_id) is not none
    and not before.has_absence(session_id, added.pair_id)
}

// No turn has changed, and any new one is this pair's, in the next session.
pub spec fn State.has_topped_up(self, before: State, pair_id: Str) -> Bool {
  every id: Text {
    @turns.row(id) == before.turns.row(id)
      or (@turns.row(id) is some(added)
        and added.pair_id == pair_id
        and added.session_id is some(session_id)
        and before.open_start(session_id) is not none
        and @is_added(before, id, session_id))
  }
}
