// Posting and running sessions.
import calls { Edit }
import server/backend { Tx, User }
import ../share/music_time { MusicTime }
import ../share/session_details { SessionDetails }
import ./state { Member, Session, State }
import ./turn { played_seconds }

// The page works these out, since a week isn't 168 hours when its clocks change.
pub type Repeats = List<Moment> where it.size <= 52, "Post up to a year of sessions at a time."

// Returns the first session's id.
export mutation post(
  user: User,
  edit db: State,
  edit tx: Tx,
  details: SessionDetails,
  repeats: Repeats,
) -> Text {
  coach = db.coach(user)
  spec original = db
  first_id = add(edit db, edit tx, coach, details)
  for starts in repeats {
    invariant every id: Text {
      original.saved_session(id) is none or db.saved_session(id) == original.saved_session(id)
    }

    _ = add(edit db, edit tx, coach, moved_to(details, starts))
  }

  first_id
}

fn add(edit db: State, edit tx: Tx, coach: Member, details: SessionDetails) -> Text {
  id = tx.new_id()
  check_ahead(details.time, tx.now)
  check_ice_is_free(db, coach, id, details.time)
  db.add_session(id, Session { coach_id: coach.id, details })
  id
}

export mutation change(
  user: User,
  edit db: State,
  edit tx: Tx,
  id: Text,
  edited: Edit<SessionDetails>,
) -> SessionDetails {
  coach = db.coach(user)
  details = edited.over(db.session_to_run(coach, id).details)
  save_details(edit db, coach, id, details, tx.now)
  details
}

// For a session whose music begins early or late. It keeps all its minutes.
export mutation start_now(user: User, edit db: State, edit tx: Tx, id: Text) {
  coach = db.coach(user)
  details = db.session_to_run(coach, id).details
  db.check_is_next(coach, id)
  save_details(edit db, coach, id, moved_to(details, tx.now), tx.now)
}

fn save_details(edit db: State, coach: Member, id: Str, details: SessionDetails, now: Moment) {
  session = db.session_to_run(coach, id)
  turns = db.turns_in(coach, id)
  if details.time.starts != session.details.time.starts {
    if turns.any(turn => turn.is_marked()) {
      fail calls.invalid("A session can't be moved once a turn has been marked.")
    }

    check_ahead(details.time, now)
    db.forget_put_backs(id)
  }

  if played_seconds(turns) > details.time.seconds() {
    fail calls.invalid("More music than that has already been played.")
  }

  check_ice_is_free(db, coach, id, details.time)
  db.put_session(id, Session { ..session, details })
}

// For a coach who is covering for another.
export mutation take_over(user: User, edit db: State, id: Text) {
  coach = db.coach(user)
  db.put_session(id, Session { ..db.open_session(coach, id), coach_id: coach.id })
}

fn moved_to(details: SessionDetails, starts: Moment) -> SessionDetails {
  SessionDetails { ..details, time: MusicTime { ..details.time, starts } }
}

const two_years = 24h * 731

fn check_ahead(time: MusicTime, now: Moment) {
  if time.ends() <= now { fail calls.invalid("That time has already passed.") }
  if time.starts > now + two_years {
    fail calls.invalid("That's over two years away. Check the date.")
  }
}

fn check_ice_is_free(db: State, coach: Member, id: Str, time: MusicTime) {
  for (other_id, other) in db.open_sessions(coach) {
    if other_id != id and other.details.time.overlaps(time) {
      fail calls.invalid("That would overlap another session, “{other.details.title}”.")
    }
  }
}
