// The turn at the front is taken to be on the ice, so its time may be in the past. That's only fair
// to assume for as long as it has been at the front, and above the line.
part of state

// The turn at the front of that session can't have begun before `until`.
pub data Hold { session_id: Text, until: Moment }

// The earliest that a session's front turn can have begun, whatever the marks allow.
pub fn State.held_until(self, _member: Member, session_id: Str, now: Moment) -> Moment? {
  // Nobody skates in a session until those before it are finished.
  if @is_first_open(session_id) { @hold_on(session_id) } else { now }
}

fn State.hold_on(self, session_id: Str) -> Moment? {
  if @hold is some(hold) and hold.session_id == session_id { hold.until } else { none }
}

data Front { session_id: Text, time: MusicTime, turn_id: Text, put_back_id: Text?, starts: Moment }

// The first turn above the line in the next session.
fn State.front(self, now: Moment) -> Front? {
  (session_id, session) = try @sessions.all_by(it => it.open).limit(1).to_list().first()
  time = session.details.time
  lineup = line_up(@listed_turns(session_id), time, @hold_on(session_id), now)
  starts = time.after(try lineup.starts.first())
  turn_id = lineup.waiting[0].turn.id
  Front { session_id, time, turn_id, put_back_id: @put_back_in(session_id).get(turn_id), starts }
}

// The last turn of a round is still at the front after it's put back, but it hasn't begun.
fn Front.continues(self, was: Front) -> Bool {
  @turn_id == was.turn_id and (@put_back_id is none or @put_back_id == was.put_back_id)
}

// Every change ends with this. A turn that it brought to the front, or above the line, begins no
// earlier than now, and one that was there already begins no earlier than it did.
fn State.hold_front(edit self, before: State, now: Moment) {
  claim identical(self, State { ..old self, hold: @hold })

  // Undoing "Played" says that the pair hadn't finished, so their time is put back.
  if not @turns.all_old_rows(before.turns, turn => turn.outcome is not :played) { return }

  front = @front(now) else return
  until = if before.front(now) is some(was) and front.continues(was) {
    min(was.starts, now)
  } else {
    now
  }

  if front.time.seconds_at(front.starts) < front.time.seconds_at(until) {
    @hold = Hold { session_id: front.session_id, until }
  }
}
