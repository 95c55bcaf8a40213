// One pair's turn to skate to their own music.
import ../share/music { Music }

// A turn is `unplayed` if it was still waiting when its session was finished.
pub type Outcome = waiting | played | passed | unplayed

pub data Turn {
  id: Text,
  pair_id: Text,
  music: Music,
  requested_at: Moment,

  // A carried turn has none while it waits. It's listed in whichever session is next, so it stays
  // in the right one when sessions are posted, moved or canceled.
  session_id: Text?,
  carried_from: Text? = none,  // the id of the unplayed turn that this one makes up for
  outcome: Outcome = :waiting,
  marked_at: Moment? = none,
}

pub fn Turn.seconds(self) -> Int { @music.length.seconds }

pub fn played_seconds(turns: [Turn]) -> Int {
  turns.sum(turn => if turn.outcome is :played { turn.seconds() } else { 0 })
}
