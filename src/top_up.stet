// Topping up the next session with the usual turns that it lacks.
part of state

// Every change ends with this, since posting, moving, finishing and canceling can each make another
// session the next.
fn State.follow_next_session(edit self, before: State, edit tx: saved_state.Tx) {
  if @sessions.all_changes(before.sessions, (_, _, _) => false) { return }
  (was_next, next) = (before.next_session_id(), @next_session_id())
  if was_next == next { return }

  // A session that was finished or canceled has no waiting turns to take back.
  if was_next is some(id) {
    @remove_waiting_turns(@turns_under(id).filter(it => it.source is not :request).map(it => it.id))
  }

  // A pair that was added later has a greater id.
  if next is some(id) { @top_up(edit tx, id, @pairs.all().keys(), :session_top_up) }
}

pub fn State.top_up_pair(edit self, edit tx: saved_state.Tx, pair_id: Str) {
  session_id = @next_session_id() else return
  @top_up(edit tx, session_id, [pair_id], :pair_top_up)
}

fn State.top_up(
  edit self,
  edit tx: saved_state.Tx,
  session_id: Str,
  pair_ids: [Text],
  source: Source,
) {
  session = @sessions.get(session_id) else panic("it's the next session")
  if session.details.time.ends() <= tx.now { return }
  turns = @turns_as_asked(session_id)
  for pair_id in pair_ids {
    if @absences.has((session_id, pair_id)) { continue }
    usual = @usual.get(pair_id)?.turns else continue
    for music in turns_to_add(
      usual.map(it => it.music),
      turns.filter(it => it.pair_id == pair_id),
    ) {
      @add_turn(Turn { id: tx.new_id(), pair_id, music, requested_at: tx.now, session_id, source })
    }
  }
}

// `turns` are all that the pair has in the session, whether carried, requested or marked.
fn turns_to_add(usual: [Music], turns: [Turn]) -> List<Music> {
  spec waiting = turns.count(turn => turn.outcome is :waiting)

  // It never takes the pair above its usual number of any dance, or above four waiting turns.
  claim every dance: Dance {
    count_of(result, dance) == 0
      or had(turns, dance) + count_of(result, dance) <= count_of(usual, dance)
  }

  claim result.is_empty() or waiting + result.size <= 4

  // Only that limit leaves the pair short of a dance.
  claim waiting + result.size >= 4 or every dance: Dance {
    had(turns, dance) + count_of(result, dance) >= count_of(usual, dance)
  }

  claim every music in result { usual.has(music) }

  var left: List<Music> = usual, other_titles = List<Dance>()
  for turn in turns {
    match left.find_where(music => is_same_program(music, turn.music)) {
      some(at) => _ = left.remove(at)
      none => other_titles.push(turn.music.dance)
    }
  }

  for dance in other_titles {
    if left.find_where(music => music.dance == dance) is some(at) { _ = left.remove(at) }
  }

  // Undoing marks can leave a pair with more than the limit.
  left.truncate(max(0, max_waiting_per_pair - turns.count(turn => turn.outcome is :waiting)))
  left
}

fn is_same_program(a: Music, b: Music) -> Bool {
  a.dance == b.dance and unicode.name_key(a.title) == unicode.name_key(b.title)
}

spec fn count_of(pieces: [Music], dance: Dance) -> Int { pieces.count(it => it.dance == dance) }
spec fn had(turns: [Turn], dance: Dance) -> Int { turns.count(it => it.music.dance == dance) }
