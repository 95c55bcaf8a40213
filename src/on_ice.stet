// When the front turn began. It's taken to be on the ice, so its time may be in the past. That's
// only fair for as long as it has been at the front and above the line, which the marks don't show.
// So every change records a hold, and `hold_front` has a rule for each way of being at the front.
// lineup.stet adds the delays from the marks and the clock.
part of state

// The turn at the front of that session can't have begun before `until`.
//
// `is_on_ice` is set by a change that finds the turn already at the front and above the line, or
// that returns it there. It then keeps its time even if a mark pushes it below the line. The change
// that first brings a turn there leaves this false, so it doesn't say where the line is now.
pub data Hold { session_id: Text, until: Moment, is_on_ice: Bool = false }

pub Hold is store.Row { is_on_ice as "was_above" }

// The earliest that a session's front turn can have begun, whatever the marks allow.
pub fn State.held_until(self, _member: Member, session_id: Str, now: Moment) -> Moment? {
  // Nobody skates in a session until those before it are finished.
  if @is_next_session(session_id) { @hold_on(session_id) } else { now }
}

fn State.hold_on(self, session_id: Str) -> Moment? {
  if @hold is some(hold) and hold.session_id == session_id { hold.until } else { none }
}

// When the front turn is expected, or none if it's below the line.
fn State.start_of(self, front: Front, now: Moment) -> Moment? {
  front.time.after(try front_start(front.listed, front.time, @hold_on(front.session_id), now))
}

// ## After each change

// How a change leaves the front turn. Each case has the time that the turn had, if any.
type Arrival = stayed(Moment?) | returned(Moment) | just_arrived

// Every change ends with this. It records the hold even if a mark holds the turn up for longer,
// since that mark may be undone.
fn State.hold_front(edit self, before: State, now: Moment) {
  claim identical(self, State { ..old self, hold: @hold })

  front = @front() else return
  (until, is_on_ice) = match @arrival(front, before, now) {
    // A turn that has been on the ice keeps its time.
    :stayed(had) => (@kept_hold(front, had, before, now), true)

    // Undoing "Played" says that the pair hadn't finished, so they have their time again.
    :returned(had) => (min(had, now), true)

    // Any other turn starts afresh, and so needs its whole length from the time that's left.
    :just_arrived => (now, false)
  }

  @hold = Hold { session_id: front.session_id, until, is_on_ice }
}

// A turn that has only waited below the line counts as just arriving, with each change.
fn State.arrival(self, front: Front, before: State, now: Moment) -> Arrival {
  if before.front() is some(was) and @is_same_call(front, before, was) {
    had = before.start_of(was, now)
    if had is not none or before.hold?.is_on_ice == true { return :stayed(had) }
  }

  if before.turns.get(front.turn().id)?.began_at is some(had) { return :returned(had) }
  :just_arrived
}

// The last turn of a round is still at the front after it's put back, but it's called anew.
fn State.is_same_call(self, front: Front, before: State, was: Front) -> Bool {
  (session_id, id) = (front.session_id, front.turn().id)
  if session_id != was.session_id or id != was.turn().id { return false }
  put_back_id = @put_back_in(session_id).get(id) else return true
  before.put_back_in(session_id).get(id) == put_back_id
}

// The hold for a turn that has stayed. `had` is its time before the change, or none if it was below
// the line.
fn State.kept_hold(self, front: Front, had: Moment?, before: State, now: Moment) -> Moment {
  // A time that's still to come may move up to the present, but none moves further into the past.
  earliest = min(had else now, now)
  held = @hold_on(front.session_id) else earliest

  // A Played mark is the exception, since it holds the turn up only for as long as it stands.
  is_undoing_played = not @turns.all_old_rows(before.turns, turn => turn.outcome is not :played)
  if is_undoing_played { return held }
  starts = @start_of(front, now) else return held
  if front.time.seconds_at(starts) < front.time.seconds_at(earliest) { earliest } else { held }
}

// ## When a turn is marked played

// The time that an undo would give back to this turn, if it's at the front and above the line.
pub fn State.time_on_ice(self, _member: Member, turn_id: Str, now: Moment) -> Moment? {
  front = try @front()
  if front.turn().id != turn_id or @start_of(front, now) is none { return none }

  // The marks further down the list are left out, so that their delay ends when they're undone.
  up_to_it = front.listed[..=front.place]
  front.time.after(try front_start(up_to_it, front.time, @hold_on(front.session_id), now))
}
