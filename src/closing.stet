// Finishing a session, which carries its unplayed turns into the next, and canceling one.
import calls { Seen }
import server/backend { Tx, User }
import ./board { SessionCard }
import ./order { as_listed }
import ./state { Member, Session, State }
import ./turn { Turn }

export mutation finish(user: User, edit db: State, edit tx: Tx, seen: Seen<SessionCard>) {
  // Every turn that was waiting in the session's list is carried, and no other turn is touched.
  claim every key: Text {
    if succeeds and (old db).is_valid() and (old db).saved_turn(key) is some(was) {
      if was.outcome is :waiting and (old db).is_listed_in(was, seen.value.id) {
        db.saved_turn(key) == Turn { ..was, session_id: seen.value.id, outcome: :unplayed }
          and is_made_up_for(db, key)
      } else {
        db.saved_turn(key) == was
      }
    }
  }

  // Nothing is carried for a pair that was away.
  claim every key: Text {
    if succeeds
        and (old db).is_valid()
        and (old db).saved_turn(key) is none
        and db.saved_turn(key) is some(added) {
      not (old db).has_absence(seen.value.id, added.pair_id)
    }
  }

  // The turns that were played or passed count as their pairs' latest, in the order of the list.
  claim if succeeds {
    db.has_rotated(old db, as_listed((old db).turns_in((old db).coach(user), seen.value.id)))
  }

  (coach, id) = (db.coach(user), seen.value.id)
  session = db.session_under_way(coach, id, tx.now)
  turns = db.turns_in(coach, id)
  seen.check_unchanged(SessionCard(id, session, turns))
  missed_ids = waiting_ids(turns)
  prove every key: Text {
    if db.is_valid() and db.saved_turn(key) is some(saved) {
      missed_ids.has(key) == (saved.outcome is :waiting and db.is_listed_in(saved, id))
    }
  }

  carry(edit db, edit tx, coach, id, missed_ids)
  listed = as_listed(turns)
  db.rotate(listed)
  db.forget_put_backs(id)
  db.put_session(id, Session { ..session, is_finished: true, listed_ids: listed.map(it => it.id) })
}

// In the order in which they're listed.
fn waiting_ids(turns: [Turn]) -> List<Text> {
  claim every turn in turns {
    if turn.outcome is :waiting { result.has(turn.id) }
  }

  claim every id in result {
    any turn in turns { turn.id == id and turn.outcome is :waiting }
  }

  as_listed(turns).filter(turn => turn.outcome is :waiting).map(turn => turn.id)
}

// New ids sort in the order that they're made, so each pair's turns stay in their order.
fn carry(edit db: State, edit tx: Tx, coach: Member, session_id: Str, missed_ids: [Text]) {
  claim if succeeds { changes_just(old db, db, session_id, missed_ids) }
  claim if succeeds {
    every id in missed_ids { is_made_up_for(db, id) }
  }

  // Reading from this shows the prover that the loop never picks up a turn that it has just added.
  original = copy db
  spec var new_ids: List<Text> = []
  for done, left_id in missed_ids {
    invariant changes_just(original, db, session_id, missed_ids[..done])
    invariant new_ids.size == done
    invariant every i in 0..done {
      db.saved_turn(new_ids[i])?.carried_from == missed_ids[i]
        and original.saved_turn(new_ids[i]) is none
    }

    left = original.waiting_turn(coach, left_id)
    db.put_turn(left_id, Turn { ..left, session_id, outcome: :unplayed })
    id = tx.new_id()
    spec new_ids += [id]
    db.add_turn(Turn {
      ..left,
      id,
      requested_at: tx.now,
      session_id: none,
      carried_from: left_id,
      source: :request,
    })
  }
}

// Those turns are left unplayed, the rest are as they were, and each new one makes up for one of
// them.
spec fn changes_just(before: State, after: State, session_id: Str, ids: [Text]) -> Bool {
  every id: Text {
    now = after.saved_turn(id)
    match before.saved_turn(id) {
      some(was) => if ids.has(id) {
        was.outcome is :waiting and now == Turn { ..was, session_id, outcome: :unplayed }
      } else {
        now == was
      }
      none => if now is some(added) {
        added.id == id
          and added.carried_from is some(source)
          and ids.has(source)
          and before.saved_turn(source) is not none
          and makes_up_for(after, id, source)
      }
    }
  }
}

spec fn is_made_up_for(db: State, missed_id: Str) -> Bool {
  any id: Text { makes_up_for(db, id, missed_id) }
}

// The pair that missed a turn has the same music waiting for the next session.
spec fn makes_up_for(db: State, id: Str, missed_id: Str) -> Bool {
  carried = db.saved_turn(id) else return false
  missed = db.saved_turn(missed_id) else return false
  carried.carried_from == missed_id
    and carried.pair_id == missed.pair_id
    and carried.music == missed.music
    and carried.outcome is :waiting
    and carried.session_id is none
}

// Its own requests go with it. Turns that were carried into it wait for the session after.
export mutation cancel(user: User, edit db: State, seen: Seen<SessionCard>) {
  // No pair loses a turn that it's owed. No session's id is "", which is carried turns' key.
  claim every key: Text {
    if (old db).is_valid()
        and seen.value.id != ""
        and (old db).saved_turn(key) is some(was)
        and was.carried_from is not none {
      db.saved_turn(key) == was
    }
  }

  (coach, id) = (db.coach(user), seen.value.id)
  session = db.session_to_run(coach, id)
  turns = db.turns_in(coach, id)
  seen.check_unchanged(SessionCard(id, session, turns))
  if turns.any(turn => turn.is_marked()) {
    fail calls.invalid("A turn has been marked in this session, so finish it instead.")
  }

  db.remove_session(id)
}
