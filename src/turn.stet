// One pair's turn to skate to their own music.
import ../share/music { Music }

pub const max_waiting_per_pair = 4

// A turn is `unplayed` if it was still waiting when its session was finished.
pub type Outcome = waiting | played | passed | unplayed

// A usual turn is added for one pair, or for all of them as a session becomes the next. Any other
// turn is a `request`, and so is one that's carried.
pub type Source = request | pair_top_up | session_top_up

pub data Turn {
  id: Text,
  pair_id: Text,
  music: Music,
  requested_at: Moment,

  // A carried turn has none while it waits. It's listed in whichever session is next, so it stays
  // in the right one when sessions are posted, moved or canceled.
  session_id: Text?,
  carried_from: Text? = none,  // the id of the unplayed turn that this one makes up for
  outcome: Outcome = :waiting,
  marked_at: Moment? = none,
  source: Source = :request,

  // If it was marked played at the front and above the line, the time that an undo gives back.
  began_at: Moment? = none,
}

pub fn Turn.seconds(self) -> Int { @music.length.seconds }

pub fn played_seconds(turns: [Turn]) -> Int {
  turns.sum(turn => if turn.outcome is :played { turn.seconds() } else { 0 })
}

pub fn Turn.is_marked(self) -> Bool { @outcome is :played | :passed }

pub fn Turn.is_late(self, session_starts: Moment) -> Bool {
  @carried_from is none and @source is not :session_top_up and @requested_at >= session_starts
}

pub fn is_another_pair_waiting(turns: [Turn], pair_id: Str) -> Bool {
  turns.any(it => it.pair_id != pair_id and it.outcome is :waiting)
}

// For these two, `turns` are a session's, in order of priority.
pub fn is_next_of_pair(turns: [Turn], turn: Turn) -> Bool {
  turns.first_where(it => it.pair_id == turn.pair_id and it.outcome is :waiting)?.id == turn.id
}

pub fn is_last_marked_of_pair(turns: [Turn], turn: Turn) -> Bool {
  turns.last_where(it => it.pair_id == turn.pair_id and it.is_marked())?.id == turn.id
}
