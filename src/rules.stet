// The rules that every change has to follow, whichever mutation makes it. If one is broken, nothing
// is saved. Those with a `proved require` are also proved for every mutation.
part of state

pub State is saved_state.Stored {
  keeps_members = true
  keeps_jobs = true
  staff_role = Role.coach.rank()  // The lowest rank for an export that takes `Staff`.

  // `was` is none for a row that's being added, and `now` for one that's being removed.
  fn rules(before: State, after: State, edit tx: saved_state.Tx) {
    State { names, pairs, sessions, turns } = after
    is_coach = roles.is_coach(tx.role)

    only_own_name = names.all_changes(before.names, (member_id, _, _) => member_id == tx.user_id)
    tx.guard_rule("only a coach can set someone else's name", only_own_name or is_coach)

    same_pairs = pairs.all_changes(before.pairs, (_, _, _) => false)
    kept_pairs = tx.keeps_rule("only a coach makes or changes a pair", same_pairs or is_coach)
    proved require kept_pairs

    only_own_sessions = sessions.all_changes(before.sessions, (_, was, now) => {
      is_coach and may_change_session(tx.user_id, was, now)
    })

    kept_sessions = tx.keeps_rule("only its coach changes a session", only_own_sessions)
    proved require kept_sessions

    only_open_sessions = sessions.all_old_rows(before.sessions, session => not session.is_finished)
    kept_finished = tx.keeps_rule("a finished session never changes", only_open_sessions)
    proved require kept_finished

    only_own_turns = turns.all_changes(before.turns, (_, was, now) => {
      is_coach or (is_own_turn(before, tx.user_id, was) and is_own_turn(before, tx.user_id, now))
    })

    kept_turns = tx.keeps_rule("only its pair or a coach changes a turn", only_own_turns)
    proved require kept_turns

    only_own_marks = turns.all_changes(before.turns, (_, was, now) => {
      may_mark(before, tx.user_id, is_coach, was) and may_mark(before, tx.user_id, is_coach, now)
    })

    kept_marks = tx.keeps_rule("only an unfinished session's coach marks a turn", only_own_marks)
    proved require kept_marks

    only_missed_turns = turns.all_changes(before.turns, (_, was, now) => {
      source = now?.carried_from else return true
      was?.carried_from == source or turns.get(source)?.outcome == :unplayed
    })

    only_from_waiting = turns.all_changes(before.turns, (_, was, now) => {
      now?.outcome != :unplayed or was?.outcome == :waiting
    })

    kept_priority = tx.keeps_rule(
      "only a turn that was left unplayed is carried",
      only_missed_turns and only_from_waiting,
    )
    proved require kept_priority

    all_carried = turns.all_changes(before.turns, (id, _, now) => {
      now?.outcome != :unplayed or turns.count_by(it => it.carried_from, id) == 1
    })

    none_left = sessions.all_changes(before.sessions, (id, _, now) => {
      now?.is_finished != true or not saved_turns(after, id).any(it => it.outcome is :waiting)
    })

    tx.guard_rule("finishing carries each waiting turn, once", all_carried and none_left)
  }

  fn invariants(before: State, after: State, edit checks: saved_state.Checks) {
    State { sessions, turns, .. } = after

    music_fits = sessions.all_changes(before.sessions, (id, _, _) => played_music_fits(after, id))
      and turns.all_changes(
        before.turns,
        (_, _, now) => played_music_fits(after, now?.session_id else next_session),
      )
    checks.guard_rule("the music that's played fits its session", music_fits)
  }
}

// All that another coach can do to a session is take it over.
fn may_change_session(user_id: Str, was: Session?, now: Session?) -> Bool {
  previous = was else return now?.coach_id == user_id
  previous.coach_id == user_id or now == Session { ..previous, coach_id: user_id }
}

fn is_own_turn(db: State, user_id: Str, row: Turn?) -> Bool {
  saved = row else return true
  db.pairs.get(saved.pair_id) is some(pair) and pair.skater_ids.has(user_id)
}

// Whether the user may give a turn the outcome that this one has, or take it away.
fn may_mark(db: State, user_id: Str, is_coach: Bool, row: Turn?) -> Bool {
  saved = row else return true
  if saved.outcome is :waiting { return true }
  session = db.sessions.get(saved.session_id else return false) else return false
  is_coach and session.coach_id == user_id and not session.is_finished
}

fn played_music_fits(db: State, session_id: Str) -> Bool {
  session = db.sessions.get(session_id) else return true
  played_seconds(saved_turns(db, session_id)) <= session.details.time.minutes * 60
}

fn saved_turns(db: State, session_id: Str) -> List<Turn> {
  db.turns.all_with_key(it => it.session, session_id).values()
}
