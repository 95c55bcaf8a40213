// Proves that someone who has joined, but isn't a coach or in a pair, can't learn anything about
// the club's pairs, sessions, turns or absences. Nothing calls this code, and main.stet imports it
// so that it's proved.
import calls { CallError, Edit, Seen }
import server/backend { Now, Tx, User }
import ../share/music { Music }
import ../share/session_details { SessionDetails }
import ../share/usual_turns { UsualTurns }
import ./away
import ./board { SessionCard, TurnCard }
import ./closing
import ./marks { Mark }
import ./pairs { PairDetails }
import ./requests
import ./schedule
import ./sessions { Repeats }
import ./state { State }
import ./usual

// Each export that takes a User and reads the club's tables, with its arguments. Add a case for
// each new one.
pub type MemberCall =
  | board(Text)
  | upcoming
  | finished
  | pairs
  | recent_music(Text)
  | request(Text, Text, Music)
  | change_request(Text, Edit<Music>)
  | withdraw(Seen<TurnCard>)
  | usual_turns(Text)
  | save_usual_turns(Text, Edit<UsualTurns>)
  | absences(Text)
  | mark_away(Text, List<Text>)
  | take_back_away(Text, List<Text>)

pub type CoachCall =
  | add_pair(PairDetails)
  | change_pair(Text, Edit<PairDetails>)
  | retire_pair(Text, Seen<PairDetails>)
  | post(SessionDetails, Repeats)
  | change_session(Text, Edit<SessionDetails>)
  | start_now(Text)
  | take_over(Text)
  | mark(Text, Seen<TurnCard>, Mark)
  | undo(Text, Seen<TurnCard>)
  | put_back(Text, Text)
  | finish(Seen<SessionCard>)
  | cancel(Seen<SessionCard>)

// The refusal is always the same, so it doesn't show what exists.
pub fn outsider_is_refused(
  user: User,
  edit db: State,
  edit tx: Tx,
  now: Now,
  call: MemberCall,
) -> Bool fails nothing {
  claim result

  if db.is_member(user) { return true }  // Its own claim says who that is.
  {
    match call {
      :board(id) => _ = board.of_session(user, db, now, id)
      :upcoming => _ = schedule.upcoming(user, db, now)
      :finished => _ = schedule.finished(user, db)
      :pairs => _ = pairs.list(user, db)
      :recent_music(id) => _ = requests.recent_music(user, db, id)
      :request(id, pair_id, music) => requests.add(user, edit db, edit tx, id, pair_id, music)
      :change_request(id, edited) => _ = requests.change(user, edit db, edit tx, id, edited)
      :withdraw(seen) => requests.withdraw(user, edit db, edit tx, seen)
      :usual_turns(id) => _ = usual.of_pair(user, db, id)
      :save_usual_turns(id, edited) => _ = usual.save(user, edit db, edit tx, id, edited)
      :absences(id) => _ = away.of_pair(user, db, now, id)
      :mark_away(id, session_ids) => away.mark(user, edit db, edit tx, id, session_ids)
      :take_back_away(id, session_ids) => away.take_back(user, edit db, edit tx, id, session_ids)
    }
  } catch failure {
    return failure is CallError(refusal)
      and refusal == calls.forbidden("Ask your coach to put you in a pair first.")
  }

  false
}

pub fn skater_is_refused(user: User, edit db: State, edit tx: Tx, call: CoachCall) -> Bool
    fails nothing {
  claim result

  if user.role >= 1 { return true }
  {
    match call {
      :add_pair(details) => _ = pairs.add(user, edit db, edit tx, details)
      :change_pair(id, edited) => _ = pairs.change(user, edit db, id, edited)
      :retire_pair(id, seen) => pairs.retire(user, edit db, id, seen)
      :post(details, repeats) => _ = sessions.post(user, edit db, edit tx, details, repeats)
      :change_session(id, edited) => _ = sessions.change(user, edit db, edit tx, id, edited)
      :start_now(id) => sessions.start_now(user, edit db, edit tx, id)
      :take_over(id) => sessions.take_over(user, edit db, id)
      :mark(id, seen, chosen) => marks.mark(user, edit db, edit tx, id, seen, chosen)
      :undo(id, seen) => marks.undo(user, edit db, id, seen)
      :put_back(id, turn_id) => marks.put_back(user, edit db, edit tx, id, turn_id)
      :finish(seen) => closing.finish(user, edit db, edit tx, seen)
      :cancel(seen) => closing.cancel(user, edit db, seen)
    }
  } catch failure {
    return failure is CallError(refusal) and refusal == calls.forbidden("Only a coach can do that.")
  }

  false
}
