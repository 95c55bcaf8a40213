// Which session is next, which turn is at its front, and whether that's being called.
part of state

// The next session is the earliest that hasn't been finished. Carried turns are listed in it.
fn State.next_session_id(self) -> Text? {
  claim if result is some(id) { @open_start(id) is not none }

  @sessions.all_by(it => it.open).limit(1).keys().first()
}

fn State.is_next_session(self, id: Str) -> Bool {
  claim if result {
    @open_start(id) is some(starts) and every other: Text {
      if @open_start(other) is some(later) { starts <= later }
    }
  }

  claim if @is_earliest(id) { result }

  @next_session_id() == id
}

fn State.open_session_start(self, id: Str) -> Moment? {
  session = try @sessions.get(id)
  if session.is_finished { none } else { session.details.time.starts }
}

// The front turn is the first that's waiting in the next session, above or below the line. `listed`
// is that session's running order, and `place` is where the turn is in it.
data Front { session_id: Text, time: MusicTime, listed: List<Entry>, place: Int }
  where 0 <= place < listed.size

fn Front.turn(self) -> read Turn { @listed[@place].turn }

fn State.front(self) -> Front? {
  claim if result is some(front) {
    @next_session_id() == front.session_id
      and front.turn().outcome is :waiting
      and @is_listed_in(front.turn(), front.session_id)
      and if @is_valid() { @saved_turn(front.turn().id) == front.turn() }
  }

  session_id = try @next_session_id()
  time = (try @sessions.get(session_id)).details.time
  listed = in_rounds(@turns_by_priority(session_id))
  place = try listed.find_where(it => it.turn.outcome is :waiting)
  Front { session_id, time, listed, place }
}

// The front turn is being called once its session has started.
fn State.called_turn_id(self, now: Moment) -> Text? {
  claim if @is_valid() and result is some(id) and @saved_turn(id)?.session_id is some(home) {
    @open_start(home) is some(starts) and starts <= now
  }

  starts = try @open_session_start(try @next_session_id())
  if now < starts { none } else { (try @front()).turn().id }
}

// ## What the claims mean

// When a session starts, or none if it's finished or there's no such session.
pub spec fn State.open_start(self, id: Str) -> Moment? {
  session = @sessions.row(id) else return none
  if session.is_finished { none } else { session.details.time.starts }
}

pub spec fn State.is_earliest(self, id: Str) -> Bool {
  @open_start(id) is some(starts) and every other: Text {
    if other != id and @open_start(other) is some(later) { starts < later }
  }
}

pub spec fn State.is_being_called(self, turn_id: Str, now: Moment) -> Bool {
  @called_turn_id(now) == turn_id
}
