// Asking for a run-through, changing it and withdrawing it.
import calls { Edit, Seen }
import server/backend { Tx, User }
import ../share/music { Music }
import ./board { TurnCard }
import ./state { State }
import ./turn { Turn, max_waiting_per_pair }

export mutation add(
  user: User,
  edit db: State,
  edit tx: Tx,
  session_id: Text,
  pair_id: Text,
  music: Music,
) {
  member = db.member(user)
  db.check_speaks_for(member, pair_id)
  if db.open_session(member, session_id).details.time.ends() <= tx.now {
    fail calls.invalid("This session's music time is over. Ask for a turn in the next one.")
  }

  if db.is_away(member, session_id, pair_id) {
    fail calls.invalid("That pair is away from this session.")
  }

  turns = db.turns_in(member, session_id)
  if turns.count(turn => turn.pair_id == pair_id and turn.outcome is :waiting)
      >= max_waiting_per_pair {
    fail calls.invalid("A pair can have up to {max_waiting_per_pair} turns waiting in a session.")
  }

  db.add_turn(Turn { id: tx.new_id(), pair_id, music, requested_at: tx.now, session_id })
}

// The turn keeps its place in the list.
export mutation change(
  user: User,
  edit db: State,
  edit tx: Tx,
  id: Text,
  edited: Edit<Music>,
) -> Music {
  member = db.member(user)
  saved = db.turn_to_change(member, id)
  music = edited.over(saved.music)
  if music.length != saved.music.length { db.check_may_change_length(member, id, tx.now) }
  db.put_turn(id, Turn { ..saved, music })
  music
}

export mutation withdraw(user: User, edit db: State, edit tx: Tx, seen: Seen<TurnCard>) {
  id = seen.value.id
  seen.check_unchanged(TurnCard(db.turn_to_withdraw(db.member(user), id, tx.now)))
  db.remove_turn(id)
}

// The pair's latest few programs, so that they needn't type them again.
export query recent_music(user: User, db: State, pair_id: Text) -> List<Music> {
  var recent = List<Music>()
  for turn in db.latest_turns_of(db.member(user), pair_id, limit: 30) {
    if not recent.any(it => it.dance == turn.music.dance and it.title == turn.music.title) {
      recent.push(turn.music)
    }
  }

  recent.truncate(4)
  recent
}
