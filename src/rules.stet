// The rules that every change has to follow, whichever mutation makes it. If one is broken, nothing
// is saved. A rule that's followed by a `proved require` is also proved for every mutation, and so
// is what `is_valid` says. The others are only checked as each change is saved.
//
// A row is `was` before the change, and `saved` after it. The first is none for a row that's being
// added, and the second for one that's being removed.
part of state

pub State is saved_state.Stored {
  keeps_members = true
  keeps_jobs = true
  staff_role = Role.coach.rank()  // The lowest rank for an export that takes `Staff`.

  fn add_to_change(before: State, edit after: State, edit tx: saved_state.Tx) {
    after.follow_next_session(before, edit tx)
    after.hold_front(before, tx.now)
  }

  fn rules(before: State, after: State, edit tx: saved_state.Tx) {
    // A new table won't compile until it's listed here, so that its rules aren't forgotten.
    State {
      names: _,
      pairs: _,
      sessions: _,
      turns: _,
      hold: _,
      rotation: _,
      usual: _,
      absences: _,
      put_backs: _,
    } = after

    people_rules(before, after, edit tx)
    session_rules(before, after, edit tx)
    turn_rules(before, after, edit tx)
    carrying_rules(before, after, edit tx)
    usual_turn_rules(before, after, edit tx)
    absence_rules(before, after, edit tx)
    put_back_rules(before, after, edit tx)

    if not tx.skips_proof {
      proved require if before.is_valid() { after.is_valid() }
    }
  }

  // These hold of all the rows, so they're also checked as a new release starts.
  fn invariants(before: State, after: State, edit checks: saved_state.Checks) {
    State { pairs, sessions, turns, absences, .. } = after

    music_fits = sessions.all_changes(before.sessions, (id, _, _) => played_music_fits(after, id))
      and turns.all_changes(
        before.turns,
        (_, _, saved) => saved?.outcome != :played
          or played_music_fits(after, saved?.session_id else carried_key),
      )
    checks.guard_rule("the music that's played fits its session", music_fits)

    all_placed = turns.all_changes(before.turns, (id, _, saved) => {
      is_well_placed(after, id, saved else return true)
    })

    none_stranded = sessions.all_changes(before.sessions, (id, _, saved) => {
      saved?.is_finished == false or not after.turns_under(id).any(it => it.outcome is :waiting)
    })

    checks.guard_rule(
      "a waiting turn is carried, or is in an open session",
      all_placed and none_stranded,
    )

    // One turn with no pair would stop its session's whole list from being shown.
    pairs_exist = turns.all_new_values(before.turns, it => it.pair_id, id => pairs.has(id))
      and pairs.all_changes(
        before.pairs,
        (id, _, saved) => saved is not none or turns.count_by(it => it.pair, id) == 0,
      )
    checks.guard_rule("a turn's pair exists", pairs_exist)

    away_pairs_exist = absences.all_changes(
      before.absences,
      ((_, pair_id), _, saved) => saved is none or pairs.has(pair_id),
    )
      and pairs.all_changes(
        before.pairs,
        (id, _, saved) => saved is not none or not absences.all().keys().any(key => key.1 == id),
      )
    checks.guard_rule("a pair that's away exists", away_pairs_exist)

    none_away = turns.all_changes(
      before.turns,
      (_, _, saved) => not is_pair_away(after, saved else return true),
    )
      and absences.all_changes(before.absences, ((session_id, pair_id), _, saved) => {
        saved is none or after.own_turns(session_id, pair_id).is_empty()
      })

    checks.guard_rule("a pair has no turn in a session that it's away from", none_away)

    checks.guard_rule(
      "no session's id is the key of the carried turns",
      not sessions.has(carried_key),
    )

    proved require if before.is_valid() and checks.have_passed() { after.is_valid() }
  }
}

// ## Names and pairs

fn people_rules(before: State, after: State, edit tx: saved_state.Tx) {
  State { names, pairs, .. } = after
  is_coach = roles.is_coach(tx.role)

  only_own_name = names.all_changes(before.names, (member_id, _, _) => member_id == tx.user_id)
  tx.guard_rule("only a coach can set someone else's name", only_own_name or is_coach)

  same_pairs = pairs.all_changes(before.pairs, (_, _, _) => false)
  coach_makes_pairs = tx.keeps_rule("only a coach makes or changes a pair", same_pairs or is_coach)
  proved require coach_makes_pairs
}

// ## Sessions

fn session_rules(before: State, after: State, edit tx: saved_state.Tx) {
  State { sessions, .. } = after
  is_coach = roles.is_coach(tx.role)

  only_own_sessions = sessions.all_changes(before.sessions, (_, was, saved) => {
    is_coach and may_change_session(tx.user_id, was, saved)
  })

  own_coach_changes_session = tx.keeps_rule("only its coach changes a session", only_own_sessions)
  proved require own_coach_changes_session

  only_open_sessions = sessions.all_old_rows(before.sessions, session => not session.is_finished)
  finished_session_is_fixed = tx.keeps_rule("a finished session never changes", only_open_sessions)
  proved require finished_session_is_fixed
}

// All that another coach can do to a session is take it over.
fn may_change_session(user_id: Str, was: Session?, saved: Session?) -> Bool {
  previous = was else return saved?.coach_id == user_id
  previous.coach_id == user_id or saved == Session { ..previous, coach_id: user_id }
}

// ## Turns

// The proofs that begin with `is_valid` rest on what `invariants` has made sure of.
fn turn_rules(before: State, after: State, edit tx: saved_state.Tx) {
  State { turns, .. } = after
  is_coach = roles.is_coach(tx.role)

  only_own_turns = turns.all_changes(before.turns, (_, was, saved) => {
    is_coach or (is_own_turn(before, tx.user_id, was) and is_own_turn(before, tx.user_id, saved))
  })

  pair_or_coach_changes_turn =
    tx.keeps_rule("only its pair or a coach changes a turn", only_own_turns)
  proved require pair_or_coach_changes_turn

  keeps_called_turn = is_coach or turns.all_changes(before.turns, (id, _, saved) => {
    saved is not none or before.called_turn_id(tx.now) != id
  })

  tx.guard_rule("only a coach withdraws the turn that's being called", keeps_called_turn)
  if not tx.skips_proof {
    proved require if before.is_valid() { keeps_called_turn }
  }

  keeps_called_length = is_coach or turns.all_changes(before.turns, (id, was, saved) => {
    (previous, changed) = (was else return true, saved else return true)
    changed.music.length == previous.music.length or before.called_turn_id(tx.now) != id
  })

  tx.guard_rule("only a coach changes the called turn's length", keeps_called_length)
  if not tx.skips_proof {
    proved require if before.is_valid() { keeps_called_length }
  }

  only_own_marks = turns.all_changes(before.turns, (_, was, saved) => {
    may_mark(before, tx.user_id, is_coach, was) and may_mark(before, tx.user_id, is_coach, saved)
  })

  own_coach_marks = tx.keeps_rule("only an unfinished session's coach marks a turn", only_own_marks)
  proved require own_coach_marks

  only_open_turns = turns.all_changes(before.turns, (_, was, saved) => {
    not is_in_finished_session(before, was) and not is_in_finished_session(before, saved)
  })

  tx.guard_rule("a finished session's turns never change", only_open_turns)
  if not tx.skips_proof {
    proved require if before.is_valid() { only_open_turns }
  }

  // Otherwise a coach could mark another's turn, by moving it into a session of their own.
  only_where_listed = turns.all_changes(before.turns, (_, was, saved) => {
    stays_in_its_list(before, was else return true, saved else return true)
  })

  tx.guard_rule("a turn stays in the session that lists it", only_where_listed)
  if not tx.skips_proof {
    proved require if before.is_valid() { only_where_listed }
  }
}

fn is_own_turn(db: State, user_id: Str, row: Turn?) -> Bool {
  is_own_pair(db, user_id, row?.pair_id else return true)
}

fn is_own_pair(db: State, user_id: Str, pair_id: Str) -> Bool {
  db.pairs.get(pair_id) is some(pair) and not pair.is_retired and pair.skater_ids.has(user_id)
}

// Whether the user may give a turn the outcome that this one has, or take it away.
fn may_mark(db: State, user_id: Str, is_coach: Bool, row: Turn?) -> Bool {
  saved = row else return true
  if saved.outcome is :waiting { return true }
  session = db.sessions.get(saved.session_id else return false) else return false
  is_coach and session.coach_id == user_id and not session.is_finished
}

fn is_in_finished_session(db: State, row: Turn?) -> Bool {
  row?.session_id is some(id) and db.sessions.get(id)?.is_finished == true
}

// A carried turn has no session while it waits, and can only be given the next one.
fn stays_in_its_list(before: State, was: Turn, saved: Turn) -> Bool {
  id = saved.session_id else return saved.carried_from is not none or was.session_id is none
  home = was.session_id else carried_key
  home == id or (home == carried_key and before.is_next_session(id))
}

// ## Carrying, and the rotation

fn carrying_rules(before: State, after: State, edit tx: saved_state.Tx) {
  State { sessions, turns, rotation, .. } = after

  only_missed_turns = turns.all_changes(before.turns, (_, was, saved) => {
    source = saved?.carried_from else return true
    was?.carried_from == source or turns.get(source)?.outcome == :unplayed
  })

  only_from_waiting = turns.all_changes(before.turns, (_, was, saved) => {
    saved?.outcome != :unplayed or was?.outcome == :waiting
  })

  only_unplayed_is_carried = tx.keeps_rule(
    "only a turn that was left unplayed is carried",
    only_missed_turns and only_from_waiting,
  )
  proved require only_unplayed_is_carried

  only_own_priority = turns.all_changes(before.turns, (_, was, saved) => {
    keeps_priority_with_pair(before, was, saved else return true)
  })

  carried_stays_with_pair =
    tx.keeps_rule("a carried turn belongs to the pair that missed it", only_own_priority)
  proved require carried_stays_with_pair

  only_on_finishing = turns.all_changes(before.turns, (_, _, saved) => {
    saved?.outcome != :unplayed or is_in_finished_session(after, saved)
  })

  only_finishing_leaves_unplayed =
    tx.keeps_rule("only finishing leaves a turn unplayed", only_on_finishing)
  proved require only_finishing_leaves_unplayed

  all_carried = turns.all_changes(before.turns, (id, _, saved) => {
    saved?.outcome != :unplayed or turns.count_by(it => it.carried_from, id) == 1
  })

  none_left = sessions.all_changes(before.sessions, (id, _, saved) => {
    saved?.is_finished != true or not after.turns_under(id).any(it => it.outcome is :waiting)
  })

  tx.guard_rule("finishing carries each waiting turn, once", all_carried and none_left)

  // The server fills in an empty rotation as it starts.
  may_rotate = not sessions.all_changes(
    before.sessions,
    (_, _, saved) => saved?.is_finished != true,
  ) or (tx.user_id == "" and before.rotation.size() == 0)
  same_rotation = rotation.all_changes(before.rotation, (_, _, _) => false)
  only_finishing_rotates =
    tx.keeps_rule("only finishing a session changes the rotation", same_rotation or may_rotate)
  proved require only_finishing_rotates
}

// A turn never changes hands, or gains or loses its priority. A new carried turn takes the place of
// one that its pair had waiting until this change, so an old one can't be claimed a second time.
fn keeps_priority_with_pair(before: State, was: Turn?, saved: Turn) -> Bool {
  if was is some(previous) {
    return saved.pair_id == previous.pair_id and saved.carried_from == previous.carried_from
  }

  source = saved.carried_from else return true
  before.turns.get(source) is some(missed)
    and missed.outcome is :waiting
    and missed.pair_id == saved.pair_id
}

// ## Usual turns

fn usual_turn_rules(before: State, after: State, edit tx: saved_state.Tx) {
  State { usual, .. } = after
  is_coach = roles.is_coach(tx.role)

  only_own_usual = usual.all_changes(before.usual, (pair_id, _, _) => {
    is_coach or is_own_pair(before, tx.user_id, pair_id)
  })

  pair_or_coach_changes_usual =
    tx.keeps_rule("only its pair or a coach changes usual turns", only_own_usual)
  proved require pair_or_coach_changes_usual

  within_usual = tops_up_within_usual(before, after)
  tx.guard_rule("a top-up never takes a pair above its usual number of a dance", within_usual)
}

fn tops_up_within_usual(before: State, after: State) -> Bool {
  if after.turns.all_changes(before.turns, (_, was, saved) => not is_top_up(was, saved)) {
    return true
  }

  listed = after.turns_as_asked(after.next_session_id() else return false)
  after.turns.all_changes(before.turns, (_, was, saved) => {
    added = saved else return true
    (usual, dance) = (after.usual.get(added.pair_id)?.turns else [], added.music.dance)
    not is_top_up(was, saved)
      or listed.count(it => it.pair_id == added.pair_id and it.music.dance == dance)
        <= usual.count(it => it.music.dance == dance)
  })
}

fn is_top_up(was: Turn?, saved: Turn?) -> Bool {
  was is none and saved is some(added) and added.source is not :request
}

// ## Absences

fn absence_rules(before: State, after: State, edit tx: saved_state.Tx) {
  State { absences, .. } = after
  is_coach = roles.is_coach(tx.role)

  only_own_absences = absences.all_changes(before.absences, ((session_id, pair_id), _, _) => {
    session = before.sessions.get(session_id) else return false
    is_coach or (is_own_pair(before, tx.user_id, pair_id) and tx.now < session.details.time.starts)
  })

  pair_or_coach_changes_absence = tx.keeps_rule(
    "only a coach, or its pair before the start, changes an absence",
    only_own_absences,
  )
  proved require pair_or_coach_changes_absence

  only_open_absences = absences.all_changes(before.absences, ((session_id, _), _, _) => {
    before.sessions.get(session_id)?.is_finished != true
  })

  past_absences_are_fixed =
    tx.keeps_rule("who was away from a finished session never changes", only_open_absences)
  proved require past_absences_are_fixed
}

// ## Putting a pair back

fn put_back_rules(before: State, after: State, edit tx: saved_state.Tx) {
  State { sessions, turns, put_backs, .. } = after
  is_coach = roles.is_coach(tx.role)

  only_own_put_backs = put_backs.all_changes(before.put_backs, (session_id, _, _) => {
    session = before.sessions.get(session_id) else return false
    is_coach and session.coach_id == tx.user_id and not session.is_finished
  })

  own_coach_puts_back =
    tx.keeps_rule("only an unfinished session's coach puts a pair back", only_own_put_backs)
  proved require own_coach_puts_back

  no_put_back = put_backs.all_changes(before.put_backs, (_, _, saved) => saved is none)
  same_turns = turns.all_changes(before.turns, (_, _, _) => false)
  put_back_changes_no_turn =
    tx.keeps_rule("putting a pair back changes no turn", no_put_back or same_turns)
  proved require put_back_changes_no_turn

  none_moved_down = put_backs.all_changes(before.put_backs, (session_id, _, saved) => {
    saved is none or moves_only_front_pair_down(before, after, session_id)
  })

  tx.guard_rule("putting a pair back moves no other pair's turn down", none_moved_down)

  all_forgotten = sessions.all_changes(before.sessions, (id, was, saved) => {
    starts = was?.details.time.starts else return true
    not put_backs.has(id) or (saved?.is_finished == false and saved?.details.time.starts == starts)
  })

  put_backs_are_forgotten =
    tx.keeps_rule("finishing, moving or canceling forgets who was put back", all_forgotten)
  proved require put_backs_are_forgotten
}

fn moves_only_front_pair_down(before: State, after: State, session_id: Str) -> Bool {
  old_list = waiting_as_listed(before, session_id)
  front = old_list.first() else return false
  var places = Map<Text, Int>()
  for place, turn in waiting_as_listed(after, session_id) { places[turn.id] = place }
  for old_place, turn in old_list {
    place = places.get(turn.id) else return false
    if place > old_place and turn.pair_id != front.pair_id { return false }
  }

  true
}

// The rule works this out for itself, and not by `front`, which is the code that it checks.
fn waiting_as_listed(db: State, session_id: Str) -> List<Turn> {
  as_listed(db.turns_by_priority(session_id)).filter(turn => turn.outcome is :waiting)
}

// ## What `invariants` makes sure of

// What's true of all the saved rows. Other proofs rest on this.
pub spec fn State.is_valid(self) -> Bool {
  @has_valid_turns() and @has_valid_absences() and @sessions.row(carried_key) is none
}

spec fn State.has_valid_turns(self) -> Bool {
  every id: Text {
    if @turns.row(id) is some(saved) {
      is_well_placed(self, id, saved)
        and @pairs.row(saved.pair_id) is not none
        and not is_pair_away(self, saved)
    }
  }
}

spec fn State.has_valid_absences(self) -> Bool {
  every key: (Text, Text) {
    if @absences.row(key) is not none { @pairs.row(key.1) is not none }
  }
}

pub proof fn new_state_is_valid() { claim State {}.is_valid() }

// A turn is saved under its own id. While it waits, it's somewhere that a list will show it.
fn is_well_placed(db: State, id: Str, saved: Turn) -> Bool {
  if saved.id != id { return false }
  if saved.outcome is not :waiting { return true }
  session_id = saved.session_id else return saved.carried_from is not none
  saved.carried_from is none and db.sessions.get(session_id)?.is_finished == false
}

fn is_pair_away(db: State, saved: Turn) -> Bool {
  saved.session_id is some(id) and db.absences.has((id, saved.pair_id))
}

fn played_music_fits(db: State, session_id: Str) -> Bool {
  session = db.sessions.get(session_id) else return true
  played_seconds(db.turns_under(session_id)) <= session.details.time.minutes * 60
}
