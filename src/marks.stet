// The coach marks each turn played or passed, and can take a mark back or put a pair back.
import calls { Seen }
import server/backend { Tx, User }
import ./board { TurnCard }
import ./state { State }
import ./turn {
  Outcome, Turn, is_another_pair_waiting, is_last_marked_of_pair, is_next_of_pair, played_seconds,
}

pub type Mark = played | passed

export mutation mark(
  user: User,
  edit db: State,
  edit tx: Tx,
  session_id: Text,
  seen: Seen<TurnCard>,
  chosen: Mark,
) {
  // The rules can't see which button was pressed, so this says that it's that mark which is saved.
  claim if succeeds {
    db.saved_turn(seen.value.id) is some(marked)
      and marked.session_id == session_id
      and (chosen, marked.outcome) is (:played, :played) | (:passed, :passed)
      and db.has_same_turns_but(old db, seen.value.id)
  }

  coach = db.coach(user)
  time = db.session_under_way(coach, session_id, tx.now).details.time
  (id, turns) = (seen.value.id, db.turns_in(coach, session_id))
  saved = db.waiting_turn(coach, id)
  seen.check_unchanged(TurnCard(saved))

  // Otherwise a pair could skate their second turn, and still have a first ahead of other pairs'.
  if not is_next_of_pair(turns, saved) {
    fail calls.invalid("That isn't this pair's next turn in this session.")
  }

  if chosen is :played and played_seconds(turns) + saved.seconds() > time.seconds() {
    fail calls.invalid("There isn't enough music time left. Add minutes to the session first.")
  }

  outcome: Outcome = if chosen is :played { :played } else { :passed }
  began_at = if chosen is :played { db.time_on_ice(coach, id, tx.now) } else { none }
  db.put_turn(id, Turn { ..saved, session_id, outcome, marked_at: tx.now, began_at })
}

// The turn goes back to the place that it had.
export mutation undo(user: User, edit db: State, session_id: Text, seen: Seen<TurnCard>) {
  coach = db.coach(user)
  _ = db.session_to_run(coach, session_id)
  id = seen.value.id
  saved = db.turn(coach, id)
  seen.check_unchanged(TurnCard(saved))
  _ = db.active_pair(coach, saved.pair_id)
  if saved.session_id != session_id
      or not is_last_marked_of_pair(db.turns_in(coach, session_id), saved) {
    fail calls.invalid("Only a pair's latest mark in this session can be undone.")
  }

  var waiting = Turn { ..saved, outcome: :waiting, marked_at: none, began_at: none }
  if waiting.carried_from is not none { waiting.session_id = none }
  db.put_turn(id, waiting)
}

// "Not ready". This isn't a mark, and all that matters about the turn is that it's still first.
export mutation put_back(user: User, edit db: State, edit tx: Tx, session_id: Text, id: Text) {
  claim every key: Text { db.saved_turn(key) == (old db).saved_turn(key) }

  // It's the called pair whose waiting turns are put back, all together, and no other turn is.
  claim if succeeds { (old db).is_being_called(id, tx.now) }
  claim if succeeds and (old db).is_valid() {
    db.saved_turn(id) is some(called)
      and db.put_back_id(session_id, id) is some(new_id)
      and db.has_put_back(old db, session_id, called.pair_id, new_id)
  }

  coach = db.coach(user)
  _ = db.session_under_way(coach, session_id, tx.now)
  if not db.is_called(coach, id, tx.now) { fail calls.invalid("That turn is no longer first.") }
  pair_id = db.turn(coach, id).pair_id
  if not is_another_pair_waiting(db.turns_in(coach, session_id), pair_id) {
    fail calls.invalid("No other pair has a turn waiting.")
  }

  db.put_pair_back(session_id, pair_id, tx.new_id())
}
