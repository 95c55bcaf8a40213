// Finishing a session, which carries its unplayed turns into the next, and canceling one.
import calls { Seen }
import server/backend { Tx, User }
import ./board { SessionCard }
import ./order { in_rounds }
import ./state { Session, State }
import ./turn { Turn }

export mutation finish(user: User, edit db: State, edit tx: Tx, seen: Seen<SessionCard>) {
  (coach, id) = (db.coach(user), seen.value.id)
  session = db.session_under_way(coach, id, tx.now)
  turns = db.turns_in(coach, id)
  seen.check_unchanged(SessionCard(id, session, turns))

  // Reading from this shows the prover that the loop never picks up a turn that it has just added.
  original = copy db

  // New ids sort in the order that they're made, so whoever was nearest the front stays there.
  listed = in_rounds(turns)
  for done, entry in listed {
    invariant if original.is_valid() { db.is_valid() }
    invariant every key: Text {
      if original.is_valid()
          and db.saved_turn(key) is some(saved)
          and saved.outcome is :waiting
          and saved.session_id == id {
        any i in done..listed.size { listed[i].turn == saved }
      }
    }

    if entry.turn.outcome is not :waiting { continue }
    left_id = entry.turn.id
    left = original.waiting_turn(coach, left_id)
    db.put_turn(left_id, Turn { ..left, session_id: id, outcome: :unplayed })
    db.add_turn(Turn {
      ..left,
      id: tx.new_id(),
      requested_at: tx.now,
      session_id: none,
      carried_from: left_id,
    })
  }

  db.put_session(id, Session { ..session, is_finished: true })
}

// Its own requests go with it. Turns that were carried into it wait for the session after.
export mutation cancel(user: User, edit db: State, seen: Seen<SessionCard>) {
  (coach, id) = (db.coach(user), seen.value.id)
  session = db.session_to_run(coach, id)
  turns = db.turns_in(coach, id)
  seen.check_unchanged(SessionCard(id, session, turns))
  if turns.any(turn => turn.is_marked()) {
    fail calls.invalid("A turn has been marked in this session, so finish it instead.")
  }

  db.remove_session(id)
}
