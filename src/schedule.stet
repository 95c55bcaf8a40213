// The sessions that are coming up.
import server/backend { Now, User }
import ./board { Board, board_of }
import ./state { State }

// `carried_count` is how many turns are owed, whether or not there's a session for them yet.
pub data Schedule { sessions: List<Board>, carried_count: Int }

export query upcoming(user: User, db: State, now: Now) -> Schedule {
  member = db.member(user)
  Schedule {
    sessions: db.open_sessions(member).map(((id, _)) => board_of(db, member, id, now)),
    carried_count: db.carried_count(member),
  }
}
