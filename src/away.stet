// Marking a pair away from sessions, and taking that back.
import calls
import server/backend { Now, Tx, User }
import ../share/session_details { SessionDetails }
import ./state { State }

// An unfinished session, and where one pair stands in it.
pub data Attendance {
  key id: Text,
  details: SessionDetails,
  is_away: Bool,
  request_count: Int,  // how many turns would be dropped
  may_change: Bool,
}

export query of_pair(user: User, db: State, now: Now, pair_id: Text) -> List<Attendance> {
  member = db.member(user)
  pair = db.active_pair(member, pair_id)
  db.open_sessions(member).map(((id, session)) => {
    turns = db.turns_of_pair_in(member, id, pair_id)
    Attendance {
      id,
      details: session.details,
      is_away: db.is_away(member, id, pair_id),
      request_count: turns.count(turn => turn.outcome is :waiting),
      may_change: member.speaks_for(pair)
        and member.may_change_absences(session, now)
        and not turns.any(turn => turn.is_marked()),
    }
  })
}

// The pair's own requests are dropped. Its carried turns belong to no session, so they're kept.
export mutation mark(
  user: User,
  edit db: State,
  edit tx: Tx,
  pair_id: Text,
  session_ids: List<Text>,
) {
  claim if succeeds {
    every id in session_ids { db.has_absence(id, pair_id) }
  }

  // It removes only the pair's own waiting requests in those sessions, so no carried turn is lost.
  claim if succeeds { drops_only_requests(old db, db, pair_id, session_ids) }

  member = db.member(user)
  db.check_speaks_for(member, pair_id)
  spec original = db
  for done, id in session_ids {
    invariant every earlier in session_ids[..done] { db.has_absence(earlier, pair_id) }
    invariant drops_only_requests(original, db, pair_id, session_ids[..done])
    invariant if original.is_valid() { db.is_valid() }
    invariant every earlier in session_ids[..done] {
      member.is_coach or (original.open_start(earlier) is some(starts) and tx.now < starts)
    }

    session = db.session_to_miss(member, id, tx.now)
    if db.is_away(member, id, pair_id) { continue }
    if not db.turns_of_pair_in(member, id, pair_id).all(turn => turn.outcome is :waiting) {
      fail calls.invalid("This pair already has a marked turn in “{session.details.title}”.")
    }

    prove db.has_only_waiting_turns(id, pair_id)
    db.add_absence(id, pair_id)
  }
}

spec fn drops_only_requests(
  before: State,
  after: State,
  pair_id: Str,
  session_ids: [Text],
) -> Bool {
  every id: Text {
    after.saved_turn(id) == before.saved_turn(id)
      or (after.saved_turn(id) is none
        and before.saved_turn(id) is some(was)
        and was.pair_id == pair_id
        and was.outcome is :waiting
        and was.session_id is some(session_id)
        and session_ids.has(session_id))
  }
}

export mutation take_back(
  user: User,
  edit db: State,
  edit tx: Tx,
  pair_id: Text,
  session_ids: List<Text>,
) {
  claim if succeeds {
    every id in session_ids { not db.has_absence(id, pair_id) }
  }

  // No turn is changed or lost, and none that's added is a carried one.
  claim every key: Text {
    db.saved_turn(key) == (old db).saved_turn(key)
      or ((old db).saved_turn(key) is none and db.saved_turn(key)?.carried_from is none)
  }

  member = db.member(user)
  db.check_speaks_for(member, pair_id)
  is_back_for_next =
    session_ids.any(id => db.is_away(member, id, pair_id) and db.is_next(member, id))
  spec original = db
  for done, id in session_ids {
    invariant every earlier in session_ids[..done] { not db.has_absence(earlier, pair_id) }
    invariant if original.is_valid() { db.is_valid() }

    _ = db.session_to_miss(member, id, tx.now)
    db.remove_absence(id, pair_id)
  }

  if is_back_for_next { db.top_up_pair(edit tx, pair_id) }
}
