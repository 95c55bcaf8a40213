// Which session is next, and which of its turns is being called.
part of state

// The next session is the earliest that hasn't been finished. Carried turns are listed in it.
fn State.next_session_id(self) -> Text? {
  claim if result is some(id) { @open_start(id) is not none }

  @sessions.all_by(it => it.open).limit(1).keys().first()
}

fn State.is_next_session(self, id: Str) -> Bool {
  claim if result {
    @open_start(id) is some(starts) and every other: Text {
      if @open_start(other) is some(later) { starts <= later }
    }
  }

  claim if @is_earliest(id) { result }

  @next_session_id() == id
}

fn State.open_session_start(self, id: Str) -> Moment? {
  session = try @sessions.get(id)
  if session.is_finished { none } else { session.details.time.starts }
}

// While a session's turns can be marked, the first waiting turn on its list is being called.
fn State.called_turn_id(self, now: Moment) -> Text? {
  claim if @is_valid() and result is some(id) and @saved_turn(id)?.session_id is some(home) {
    @open_start(home) is some(starts) and starts <= now
  }

  session_id = try @next_session_id()
  if now < (try @sessions.get(session_id)).details.time.starts { return none }
  in_rounds(@turns_by_priority(session_id))
    .filter(it => it.turn.outcome is :waiting)
    .first()?.turn.id
}

// ## What the claims mean

// When a session starts, or none if it's finished or there's no such session.
pub spec fn State.open_start(self, id: Str) -> Moment? {
  session = @sessions.row(id) else return none
  if session.is_finished { none } else { session.details.time.starts }
}

pub spec fn State.is_earliest(self, id: Str) -> Bool {
  @open_start(id) is some(starts) and every other: Text {
    if other != id and @open_start(other) is some(later) { starts < later }
  }
}

pub spec fn State.is_being_called(self, turn_id: Str, now: Moment) -> Bool {
  @called_turn_id(now) == turn_id
}
