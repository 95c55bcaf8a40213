// The sessions that are coming up, and those that have been finished.
import fields
import server/backend { Now, User }
import ./account
import ./board { Board, board_of }
import ./pairs { Share }
import ./state { State }

// `carried_count` is how many turns are owed, whether or not there's a session for them yet.
pub data Schedule { sessions: List<Board>, carried_count: Int, own_pair_id: Text? }

export query upcoming(user: User, db: State, now: Now) -> Schedule {
  // So the claims on `board_of` cover the rinkside display too.
  claim if succeeds {
    every shown in result.sessions {
      identical(shown, board_of(db, db.member(user), shown.session.id, now))
    }
  }

  member = db.member(user)
  Schedule {
    sessions: db.open_sessions(member).map(((id, _)) => board_of(db, member, id, now)),
    carried_count: db.carried_count(member),
    own_pair_id: db.own_pair_id(member),
  }
}

pub data PastSession { key id: Text, title: Text, starts: Moment, coach: Text, share: Share }

pub PastSession is fields.Fields

export query finished(user: User, db: State) -> List<PastSession> {
  member = db.member(user)
  db.finished_session_ids(member, limit: 100).map(id => {
    session = db.session(member, id)
    PastSession {
      id,
      title: session.details.title,
      starts: session.details.time.starts,
      coach: account.name_of(db, session.coach_id),
      share: Share(db.turns_in(member, id)),
    }
  })
}
