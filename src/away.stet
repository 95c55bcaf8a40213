// Marking a pair away from sessions, and taking that back.
import calls
import server/backend { Now, Tx, User }
import ../share/session_details { SessionDetails }
import ./state { State }

// An unfinished session, and where one pair stands in it.
pub data Attendance {
  key id: Text,
  details: SessionDetails,
  is_away: Bool,
  request_count: Int,  // how many turns would be dropped
  may_change: Bool,
}

export query of_pair(user: User, db: State, now: Now, pair_id: Text) -> List<Attendance> {
  member = db.member(user)
  pair = db.active_pair(member, pair_id)
  db.open_sessions(member).map(((id, session)) => {
    turns = db.turns_of_pair_in(member, id, pair_id)
    Attendance {
      id,
      details: session.details,
      is_away: db.is_away(member, id, pair_id),
      request_count: turns.count(turn => turn.outcome is :waiting),
      may_change: member.speaks_for(pair)
        and member.may_change_absences(session, now)
        and not turns.any(turn => turn.is_marked()),
    }
  })
}

// The pair's own requests are dropped. Its carried turns belong to no session, so they're kept.
export mutation mark(
  user: User,
  edit db: State,
  edit tx: Tx,
  pair_id: Text,
  session_ids: List<Text>,
) {
  member = db.member(user)
  db.check_speaks_for(member, pair_id)
  for id in session_ids {
    session = db.session_to_miss(member, id, tx.now)
    if db.is_away(member, id, pair_id) { continue }
    if db.turns_of_pair_in(member, id, pair_id).any(turn => turn.is_marked()) {
      fail calls.invalid("This pair already has a marked turn in “{session.details.title}”.")
    }

    db.add_absence(id, pair_id)
  }
}

export mutation take_back(
  user: User,
  edit db: State,
  edit tx: Tx,
  pair_id: Text,
  session_ids: List<Text>,
) {
  member = db.member(user)
  db.check_speaks_for(member, pair_id)
  is_back_for_next =
    session_ids.any(id => db.is_away(member, id, pair_id) and db.is_next(member, id))
  for id in session_ids {
    _ = db.session_to_miss(member, id, tx.now)
    db.remove_absence(id, pair_id)
  }

  if is_back_for_next { db.top_up_pair(edit tx, pair_id) }
}
