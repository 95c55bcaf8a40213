// The turn at the front is taken to be on the ice, so its time may be in the past. That's only fair
// to assume for as long as it has been at the front, and above the line.
part of state

// The turn at the front of that session can't have begun before `until`. `was_above` is whether it
// had been above the line there, before the latest change.
pub data Hold { session_id: Text, until: Moment, was_above: Bool = false }

// The earliest that a session's front turn can have begun, whatever the marks allow.
pub fn State.held_until(self, _member: Member, session_id: Str, now: Moment) -> Moment? {
  // Nobody skates in a session until those before it are finished.
  if @is_next_session(session_id) { @hold_on(session_id) } else { now }
}

fn State.hold_on(self, session_id: Str) -> Moment? {
  if @hold is some(hold) and hold.session_id == session_id { hold.until } else { none }
}

// `starts` is none if it's below the line.
data Front { session_id: Text, time: MusicTime, turn_id: Text, put_back_id: Text?, starts: Moment? }

// The first waiting turn in the next session.
fn State.front(self, now: Moment) -> Front? {
  session_id = try @next_session_id()
  time = (try @sessions.get(session_id)).details.time
  lineup = line_up(@turns_by_priority(session_id), time, @hold_on(session_id), now)
  starts = lineup.starts.first().map(start => time.after(start))
  turn_id = (try lineup.waiting.first()).turn.id
  Front { session_id, time, turn_id, put_back_id: @put_back_in(session_id).get(turn_id), starts }
}

// The last turn of a round is still at the front after it's put back, but it hasn't begun.
fn Front.continues(self, was: Front) -> Bool {
  @session_id == was.session_id
    and @turn_id == was.turn_id
    and (@put_back_id is none or @put_back_id == was.put_back_id)
}

fn Front.starts_before(self, moment: Moment) -> Bool {
  @starts is some(starts) and @time.seconds_at(starts) < @time.seconds_at(moment)
}

// The time that a turn has, if it's at the front and above the line. This leaves out the marks
// further down the list, which should hold it up only for as long as they stand.
pub fn State.time_on_ice(self, _member: Member, turn_id: Str, now: Moment) -> Moment? {
  front = try @front(now)
  if front.turn_id != turn_id or front.starts is none { return none }
  listed = as_listed(@turns_by_priority(front.session_id))
  place = listed.find_where(turn => turn.id == turn_id) else panic("it's at the front")
  lineup = line_up(listed[..=place], front.time, @hold_on(front.session_id), now)
  lineup.starts.first().map(start => front.time.after(start))
}

// Every change ends with this. It records the hold even if a mark holds the turn up for longer,
// since that mark may be undone.
fn State.hold_front(edit self, before: State, now: Moment) {
  claim identical(self, State { ..old self, hold: @hold })

  front = @front(now) else return
  session_id = front.session_id
  if before.front(now) is some(was)
      and front.continues(was)
      and (was.starts is not none or @hold?.was_above == true) {
    // It begins no earlier than it did, unless what held it up was a mark that's being undone.
    earliest = min(was.starts else now, now)
    keeps_played = @turns.all_old_rows(before.turns, turn => turn.outcome is not :played)
    until = if keeps_played and front.starts_before(earliest) {
      earliest
    } else {
      @hold_on(session_id) else earliest
    }

    @hold = Hold { session_id, until, was_above: true }
  } else if before.turns.get(front.turn_id)?.began_at is some(began) {
    // Undoing "Played" says that the pair hadn't finished, so they have their time again.
    @hold = Hold { session_id, until: min(began, now), was_above: true }
  } else {
    @hold = Hold { session_id, until: now }
  }
}
