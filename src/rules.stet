// The rules that every change has to follow, whichever mutation makes it. If one is broken, nothing
// is saved. Those with a `proved require` are also proved for every mutation.
part of state

pub State is saved_state.Stored {
  keeps_members = true
  keeps_jobs = true
  staff_role = Role.coach.rank()  // The lowest rank for an export that takes `Staff`.

  fn add_to_change(before: State, edit after: State, edit tx: saved_state.Tx) {
    after.follow_next_session(before, edit tx)
    after.hold_front(before, tx.now)
  }

  // `was` is none for a row that's being added, and `now` for one that's being removed.
  fn rules(before: State, after: State, edit tx: saved_state.Tx) {
    State { names, pairs, sessions, turns, hold: _, rotation, usual, absences, put_backs } = after
    is_coach = roles.is_coach(tx.role)

    only_own_name = names.all_changes(before.names, (member_id, _, _) => member_id == tx.user_id)
    tx.guard_rule("only a coach can set someone else's name", only_own_name or is_coach)

    same_pairs = pairs.all_changes(before.pairs, (_, _, _) => false)
    kept_pairs = tx.keeps_rule("only a coach makes or changes a pair", same_pairs or is_coach)
    proved require kept_pairs

    only_own_sessions = sessions.all_changes(before.sessions, (_, was, now) => {
      is_coach and may_change_session(tx.user_id, was, now)
    })

    kept_sessions = tx.keeps_rule("only its coach changes a session", only_own_sessions)
    proved require kept_sessions

    only_open_sessions = sessions.all_old_rows(before.sessions, session => not session.is_finished)
    kept_finished = tx.keeps_rule("a finished session never changes", only_open_sessions)
    proved require kept_finished

    only_own_turns = turns.all_changes(before.turns, (_, was, now) => {
      is_coach or (is_own_turn(before, tx.user_id, was) and is_own_turn(before, tx.user_id, now))
    })

    kept_turns = tx.keeps_rule("only its pair or a coach changes a turn", only_own_turns)
    proved require kept_turns

    keeps_called_turn = is_coach or turns.all_changes(before.turns, (id, _, now) => {
      now is not none or before.called_turn_id(tx.now) != id
    })

    tx.guard_rule("only a coach withdraws the turn that's being called", keeps_called_turn)

    keeps_called_length = is_coach or turns.all_changes(before.turns, (id, was, now) => {
      (previous, saved) = (was else return true, now else return true)
      saved.music.length == previous.music.length or before.called_turn_id(tx.now) != id
    })

    tx.guard_rule("only a coach changes the called turn's length", keeps_called_length)

    only_own_marks = turns.all_changes(before.turns, (_, was, now) => {
      may_mark(before, tx.user_id, is_coach, was) and may_mark(before, tx.user_id, is_coach, now)
    })

    kept_marks = tx.keeps_rule("only an unfinished session's coach marks a turn", only_own_marks)
    proved require kept_marks

    only_open_turns = turns.all_changes(before.turns, (_, was, now) => {
      not is_in_finished_session(before, was) and not is_in_finished_session(before, now)
    })

    tx.guard_rule("a finished session's turns never change", only_open_turns)

    // Otherwise a coach could mark another's turn, by moving it into a session of their own.
    only_where_listed = turns.all_changes(before.turns, (_, was, now) => {
      stays_in_its_list(before, was else return true, now else return true)
    })

    tx.guard_rule("a turn stays in the session that lists it", only_where_listed)

    only_missed_turns = turns.all_changes(before.turns, (_, was, now) => {
      source = now?.carried_from else return true
      was?.carried_from == source or turns.get(source)?.outcome == :unplayed
    })

    only_from_waiting = turns.all_changes(before.turns, (_, was, now) => {
      now?.outcome != :unplayed or was?.outcome == :waiting
    })

    kept_priority = tx.keeps_rule(
      "only a turn that was left unplayed is carried",
      only_missed_turns and only_from_waiting,
    )
    proved require kept_priority

    only_own_priority = turns.all_changes(before.turns, (_, was, now) => {
      keeps_priority_with_pair(before, was, now else return true)
    })

    kept_pair =
      tx.keeps_rule("a carried turn belongs to the pair that missed it", only_own_priority)
    proved require kept_pair

    only_on_finishing = turns.all_changes(before.turns, (_, _, now) => {
      now?.outcome != :unplayed or is_in_finished_session(after, now)
    })

    kept_unplayed = tx.keeps_rule("only finishing leaves a turn unplayed", only_on_finishing)
    proved require kept_unplayed

    all_carried = turns.all_changes(before.turns, (id, _, now) => {
      now?.outcome != :unplayed or turns.count_by(it => it.carried_from, id) == 1
    })

    none_left = sessions.all_changes(before.sessions, (id, _, now) => {
      now?.is_finished != true or not after.turns_under(id).any(it => it.outcome is :waiting)
    })

    tx.guard_rule("finishing carries each waiting turn, once", all_carried and none_left)

    // The server fills in an empty rotation as it starts.
    may_rotate = not sessions.all_changes(before.sessions, (_, _, now) => now?.is_finished != true)
      or (tx.user_id == "" and before.rotation.size() == 0)
    same_rotation = rotation.all_changes(before.rotation, (_, _, _) => false)
    kept_rotation =
      tx.keeps_rule("only finishing a session changes the rotation", same_rotation or may_rotate)
    proved require kept_rotation

    only_own_usual = usual.all_changes(before.usual, (pair_id, _, _) => {
      is_coach or is_own_pair(before, tx.user_id, pair_id)
    })

    kept_usual = tx.keeps_rule("only its pair or a coach changes usual turns", only_own_usual)
    proved require kept_usual

    within_usual = tops_up_within_usual(before, after)
    tx.guard_rule("a top-up never takes a pair above its usual number of a dance", within_usual)

    only_own_absences = absences.all_changes(before.absences, ((session_id, pair_id), _, _) => {
      session = before.sessions.get(session_id) else return false
      is_coach
        or (is_own_pair(before, tx.user_id, pair_id) and tx.now < session.details.time.starts)
    })

    kept_absences = tx.keeps_rule(
      "only a coach, or its pair before the start, changes an absence",
      only_own_absences,
    )
    proved require kept_absences

    only_open_absences = absences.all_changes(before.absences, ((session_id, _), _, _) => {
      before.sessions.get(session_id)?.is_finished != true
    })

    kept_fixed =
      tx.keeps_rule("who was away from a finished session never changes", only_open_absences)
    proved require kept_fixed

    only_own_put_backs = put_backs.all_changes(before.put_backs, (session_id, _, _) => {
      session = before.sessions.get(session_id) else return false
      is_coach and session.coach_id == tx.user_id and not session.is_finished
    })

    kept_put_backs =
      tx.keeps_rule("only an unfinished session's coach puts a pair back", only_own_put_backs)
    proved require kept_put_backs

    no_put_back = put_backs.all_changes(before.put_backs, (_, _, now) => now is none)
    same_turns = turns.all_changes(before.turns, (_, _, _) => false)
    kept_same = tx.keeps_rule("putting a pair back changes no turn", no_put_back or same_turns)
    proved require kept_same

    none_moved_down = put_backs.all_changes(before.put_backs, (session_id, _, now) => {
      now is none or moves_only_front_pair_down(before, after, session_id)
    })

    tx.guard_rule("putting a pair back moves no other pair's turn down", none_moved_down)

    all_forgotten = sessions.all_changes(before.sessions, (id, was, now) => {
      starts = was?.details.time.starts else return true
      not put_backs.has(id) or (now?.is_finished == false and now?.details.time.starts == starts)
    })

    kept_forgotten =
      tx.keeps_rule("finishing, moving or canceling forgets who was put back", all_forgotten)
    proved require kept_forgotten

    // These proofs rest on what `invariants` has made sure of.
    if not tx.skips_proof {
      proved require if before.is_valid() { keeps_called_turn }
      proved require if before.is_valid() { keeps_called_length }
      proved require if before.is_valid() { only_open_turns }
      proved require if before.is_valid() { only_where_listed }
      proved require if before.is_valid() { after.is_valid() }
    }
  }

  fn invariants(before: State, after: State, edit checks: saved_state.Checks) {
    State { pairs, sessions, turns, absences, .. } = after

    music_fits = sessions.all_changes(before.sessions, (id, _, _) => played_music_fits(after, id))
      and turns.all_changes(
        before.turns,
        (_, _, now) => now?.outcome != :played
          or played_music_fits(after, now?.session_id else carried_key),
      )
    checks.guard_rule("the music that's played fits its session", music_fits)

    all_placed = turns.all_changes(before.turns, (id, _, now) => {
      is_well_placed(after, id, now else return true)
    })

    none_stranded = sessions.all_changes(before.sessions, (id, _, now) => {
      now?.is_finished == false or not after.turns_under(id).any(it => it.outcome is :waiting)
    })

    checks.guard_rule(
      "a waiting turn is carried, or is in an open session",
      all_placed and none_stranded,
    )

    // One turn with no pair would stop its session's whole list from being shown.
    pairs_exist = turns.all_new_values(before.turns, it => it.pair_id, id => pairs.has(id))
      and pairs.all_changes(
        before.pairs,
        (id, _, now) => now is not none or turns.count_by(it => it.pair, id) == 0,
      )
    checks.guard_rule("a turn's pair exists", pairs_exist)

    away_pairs_exist = absences.all_changes(
      before.absences,
      ((_, pair_id), _, now) => now is none or pairs.has(pair_id),
    )
      and pairs.all_changes(
        before.pairs,
        (id, _, now) => now is not none or not absences.all().keys().any(key => key.1 == id),
      )
    checks.guard_rule("a pair that's away exists", away_pairs_exist)

    none_away = turns.all_changes(
      before.turns,
      (_, _, now) => not is_pair_away(after, now else return true),
    )
      and absences.all_changes(before.absences, ((session_id, pair_id), _, now) => {
        now is none or after.own_turns(session_id, pair_id).is_empty()
      })

    checks.guard_rule("a pair has no turn in a session that it's away from", none_away)

    checks.guard_rule(
      "no session's id is the key of the carried turns",
      not sessions.has(carried_key),
    )

    proved require if before.is_valid() and checks.have_passed() { after.is_valid() }
  }
}

// What's true of all the saved rows. Other proofs rest on this.
pub spec fn State.is_valid(self) -> Bool {
  @has_valid_turns() and @has_valid_absences() and @sessions.row(carried_key) is none
}

spec fn State.has_valid_turns(self) -> Bool {
  every id: Text {
    if @turns.row(id) is some(saved) {
      is_well_placed(self, id, saved)
        and @pairs.row(saved.pair_id) is not none
        and not is_pair_away(self, saved)
    }
  }
}

spec fn State.has_valid_absences(self) -> Bool {
  every key: (Text, Text) {
    if @absences.row(key) is not none { @pairs.row(key.1) is not none }
  }
}

pub proof fn new_state_is_valid() { claim State {}.is_valid() }

// A turn is saved under its own id. While it waits, it's somewhere that a list will show it.
fn is_well_placed(db: State, id: Str, saved: Turn) -> Bool {
  if saved.id != id { return false }
  if saved.outcome is not :waiting { return true }
  session_id = saved.session_id else return saved.carried_from is not none
  saved.carried_from is none and db.sessions.get(session_id)?.is_finished == false
}

fn is_pair_away(db: State, saved: Turn) -> Bool {
  saved.session_id is some(id) and db.absences.has((id, saved.pair_id))
}

fn is_in_finished_session(db: State, row: Turn?) -> Bool {
  row?.session_id is some(id) and db.sessions.get(id)?.is_finished == true
}

// A carried turn has no session while it waits, and can only be given the next one.
fn stays_in_its_list(before: State, was: Turn, now: Turn) -> Bool {
  id = now.session_id else return now.carried_from is not none or was.session_id is none
  home = was.session_id else carried_key
  home == id or (home == carried_key and before.is_next_session(id))
}

// All that another coach can do to a session is take it over.
fn may_change_session(user_id: Str, was: Session?, now: Session?) -> Bool {
  previous = was else return now?.coach_id == user_id
  previous.coach_id == user_id or now == Session { ..previous, coach_id: user_id }
}

fn is_own_turn(db: State, user_id: Str, row: Turn?) -> Bool {
  is_own_pair(db, user_id, row?.pair_id else return true)
}

fn is_own_pair(db: State, user_id: Str, pair_id: Str) -> Bool {
  db.pairs.get(pair_id) is some(pair) and not pair.is_retired and pair.skater_ids.has(user_id)
}

fn tops_up_within_usual(before: State, after: State) -> Bool {
  if after.turns.all_changes(before.turns, (_, was, now) => not is_top_up(was, now)) { return true }
  listed = after.turns_as_asked(after.next_session_id() else return false)
  after.turns.all_changes(before.turns, (_, was, now) => {
    added = now else return true
    (usual, dance) = (after.usual.get(added.pair_id)?.turns else [], added.music.dance)
    not is_top_up(was, now)
      or listed.count(it => it.pair_id == added.pair_id and it.music.dance == dance)
        <= usual.count(it => it.music.dance == dance)
  })
}

fn is_top_up(was: Turn?, now: Turn?) -> Bool {
  was is none and now is some(added) and added.source is not :request
}

fn moves_only_front_pair_down(before: State, after: State, session_id: Str) -> Bool {
  (was, now) = (waiting_as_listed(before, session_id), waiting_as_listed(after, session_id))
  front = was.first() else return false
  var places = Map<Text, Int>()
  for place, turn in now { places[turn.id] = place }
  for old_place, turn in was {
    place = places.get(turn.id) else return false
    if place > old_place and turn.pair_id != front.pair_id { return false }
  }

  true
}

fn waiting_as_listed(db: State, session_id: Str) -> List<Turn> {
  as_listed(db.turns_by_priority(session_id)).filter(turn => turn.outcome is :waiting)
}

// Whether the user may give a turn the outcome that this one has, or take it away.
fn may_mark(db: State, user_id: Str, is_coach: Bool, row: Turn?) -> Bool {
  saved = row else return true
  if saved.outcome is :waiting { return true }
  session = db.sessions.get(saved.session_id else return false) else return false
  is_coach and session.coach_id == user_id and not session.is_finished
}

// A turn never changes hands, or gains or loses its priority. A new carried turn takes the place of
// one that its pair had waiting until this change, so an old one can't be claimed a second time.
fn keeps_priority_with_pair(before: State, was: Turn?, now: Turn) -> Bool {
  if was is some(previous) {
    return now.pair_id == previous.pair_id and now.carried_from == previous.carried_from
  }

  source = now.carried_from else return true
  before.turns.get(source) is some(missed)
    and missed.outcome is :waiting
    and missed.pair_id == now.pair_id
}

fn played_music_fits(db: State, session_id: Str) -> Bool {
  session = db.sessions.get(session_id) else return true
  played_seconds(db.turns_under(session_id)) <= session.details.time.minutes * 60
}
