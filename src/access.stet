// Who may see and do what. The club's tables are private, so queries and mutations get their rows
// from these functions, and don't test the caller themselves.
part of state

// A coach, or a skater who is in a pair. Only this module can make one, and every row is read with
// one, so a query can't skip the check.
pub check Member { pub readonly id: Text, pub readonly is_coach: Bool }

fn State.has_skater(self, user_id: Str) -> Bool {
  @pairs.find(it => it.skater, user_id) is not none
}

pub fn State.is_member(self, user: User) -> Bool {
  claim result
    == (user.role >= 1 or any id: Text {
      @pairs.row(id) is some(pair) and not pair.is_retired and pair.skater_ids.has(user.id)
    })

  roles.is_coach(user.role) or @has_skater(user.id)
}

pub fn State.member(self, user: User) -> Member {
  claim succeeds == @is_member(user)
  claim if succeeds { result.id == user.id and result.is_coach == (user.role >= 1) }

  if not @is_member(user) {
    fail calls.forbidden("Ask your coach to put you in a pair first.")
  }

  Member { id: user.id, is_coach: roles.is_coach(user.role) }
}

pub fn State.coach(self, user: User) -> Member {
  if not roles.is_coach(user.role) { fail calls.forbidden("Only a coach can do that.") }
  @member(user)
}

// ## Pairs

pub fn State.is_in_a_pair(self, _member: Member, user_id: Str) -> Bool { @has_skater(user_id) }

pub fn State.own_pair_id(self, member: Member) -> Text? {
  @pairs.find(it => it.skater, member.id).map(row => row.0)
}

pub fn Member.skates_in(self, pair: Pair) -> Bool {
  not pair.is_retired and pair.skater_ids.has(@id)
}

// The pairs that haven't retired, with their ids, in order of name.
pub fn State.active_pairs(self, _member: Member) -> List<(Text, Pair)> {
  @pairs.all_by(it => it.name).to_list()
}

pub fn State.pair(self, _member: Member, id: Str) -> Pair {
  @pairs.get(id) else fail calls.not_found("There's no such pair.")
}

pub fn State.active_pair(self, member: Member, id: Str) -> Pair {
  pair = @pair(member, id)
  if pair.is_retired { fail calls.invalid("That pair has been retired.") }
  pair
}

pub fn State.usual_turns(self, _member: Member, pair_id: Str) -> UsualTurns {
  @usual.get(pair_id)?.turns else []
}

// ## Sessions

pub fn Member.runs(self, session: Session) -> Bool {
  @is_coach and session.coach_id == @id and not session.is_finished
}

// The sessions that haven't been finished, with their ids, soonest first.
pub fn State.open_sessions(self, _member: Member) -> List<(Text, Session)> {
  @sessions.all_by(it => it.open).to_list()
}

// The latest comes first.
pub fn State.finished_session_ids(self, _member: Member, limit: Int) -> List<Text> {
  @sessions.all_by(it => it.finished).reversed().limit(limit).keys()
}

pub fn State.session(self, _member: Member, id: Str) -> Session {
  @sessions.get(id) else fail calls.not_found("There's no such session. It may have been canceled.")
}

pub fn State.open_session(self, member: Member, id: Str) -> Session {
  session = @session(member, id)
  if session.is_finished { fail calls.invalid("That session has been finished.") }
  session
}

pub fn State.session_to_run(self, member: Member, id: Str) -> Session {
  session = @open_session(member, id)
  if not member.runs(session) {
    fail calls.forbidden("Only this session's coach can do that.")
  }

  session
}

pub fn State.session_under_way(self, member: Member, id: Str, now: Moment) -> Session {
  session = @session_to_run(member, id)
  if now < session.details.time.starts { fail calls.invalid("This session hasn't started yet.") }
  @check_is_next(member, id)
  session
}

// The next session is the earliest that hasn't been finished. Carried turns are listed in it.
pub fn State.is_next(self, _member: Member, id: Str) -> Bool { @is_first_open(id) }

fn State.next_session_id(self) -> Text? {
  claim if result is some(id) { @open_start(id) is not none }

  @sessions.all_by(it => it.open).limit(1).keys().first()
}

fn State.is_first_open(self, id: Str) -> Bool {
  claim if result {
    @open_start(id) is some(starts) and every other: Text {
      if @open_start(other) is some(later) { starts <= later }
    }
  }

  claim if @is_earliest(id) { result }

  @sessions.all_by(it => it.open).limit(1).keys().has(id)
}

// When a session starts, or none if it's finished or there's no such session.
pub spec fn State.open_start(self, id: Str) -> Moment? {
  session = @sessions.row(id) else return none
  if session.is_finished { none } else { session.details.time.starts }
}

pub spec fn State.is_earliest(self, id: Str) -> Bool {
  @open_start(id) is some(starts) and every other: Text {
    if other != id and @open_start(other) is some(later) { starts < later }
  }
}

// Sessions are run in order, or one could go by without the turns that it's owed.
pub fn State.check_is_next(self, member: Member, id: Str) {
  if not @is_next(member, id) {
    fail calls.invalid(
      "An earlier session has to be finished first, so that its unplayed turns carry over."
    )
  }
}

// ## Being away

pub fn State.is_away(self, _member: Member, session_id: Str, pair_id: Str) -> Bool {
  @absences.has((session_id, pair_id))
}

pub fn State.away_ids(self, _member: Member, session_id: Str) -> List<Text> {
  claim every pair_id: Text { result.has(pair_id) == @has_absence(session_id, pair_id) }

  @absences.all().under(session_id).keys().map(key => key.1)
}

// Otherwise a skater could get round the rule about the turn that's being called.
pub fn Member.may_change_absences(self, session: Session, now: Moment) -> Bool {
  @is_coach or now < session.details.time.starts
}

pub fn State.session_to_miss(self, member: Member, id: Str, now: Moment) -> Session {
  session = @open_session(member, id)
  if not member.may_change_absences(session, now) {
    fail calls.forbidden(
      "“{session.details.title}” has started, so only a coach can change who's away."
    )
  }

  session
}

// ## Turns

pub fn Member.speaks_for(self, pair: Pair) -> Bool { @is_coach or @skates_in(pair) }

pub fn State.check_speaks_for(self, member: Member, pair_id: Str) {
  if not member.speaks_for(@active_pair(member, pair_id)) {
    fail calls.forbidden("You can only ask for or change your own pair's turns.")
  }
}

pub fn State.turns_in(self, _member: Member, session_id: Str) -> List<Turn> {
  claim if @is_valid() {
    every turn in result { @saved_turn(turn.id) == turn }
  }

  // A pair has no turn on the list of a session that it's away from.
  claim if @is_valid() and @saved_session(session_id) is not none {
    every turn in result { not @has_absence(session_id, turn.pair_id) }
  }

  @listed_turns(session_id)
}

// This leaves out carried turns that are waiting, since those don't belong to the session.
pub fn State.turns_of_pair_in(self, _member: Member, session_id: Str, pair_id: Str) -> List<Turn> {
  @own_turns(session_id, pair_id)
}

fn State.own_turns(self, session_id: Str, pair_id: Str) -> List<Turn> {
  @turns_under(session_id).filter(turn => turn.pair_id == pair_id)
}

// The ids of the pairs that were left unplayed last time, given a session's turns.
pub fn State.left_unplayed_ids(self, _member: Member, turns: [Turn]) -> Set<Text> {
  claim every session_id: Text {
    if @has_each_turn_once(session_id, turns) {
      every pair_id: Text {
        result.has(pair_id) == @was_left_unplayed(session_id, pair_id)
      }
    }
  }

  Set.of(@left_unplayed(turns).keys())
}

pub fn State.put_back_ids(self, _member: Member, session_id: Str) -> PutBackIds {
  @put_back_in(session_id)
}

// A session's turns: those that were carried into it, in the order in which they were left, and
// then its own as they were asked for. A later turn has a greater id.
fn State.turns_as_asked(self, session_id: Str) -> List<Turn> {
  claim has_carried_first(result)
  claim every j in 0..result.size {
    every i in 0..j {
      if (result[i].carried_from is none) == (result[j].carried_from is none) {
        result[i].id <= result[j].id
      }
    }
  }

  claim @has_each_turn_once(session_id, result)

  var turns = @turns_under(session_id)
  if @is_first_open(session_id) { turns += @carried_into(session_id) }
  turns.sorted_by(turn => (turn.carried_from is none, turn.id[..]))
}

// The turns that are owed, apart from those that are kept for pairs that are away from the session.
fn State.carried_into(self, session_id: Str) -> List<Turn> {
  claim every id: Text {
    if @turns.row(id) is some(saved)
        and (saved.session_id else next_session) == next_session
        and not @has_absence(session_id, saved.pair_id) {
      result.has(saved)
    }
  }

  claim every found in result {
    (found.session_id else next_session) == next_session
      and not @has_absence(session_id, found.pair_id)
      and any id: Text { @turns.row(id) == found }
  }

  claim if @is_valid() { has_no_repeats(result) }

  @turns_under(next_session).filter(it => not @absences.has((session_id, it.pair_id)))
}

// The turns that have this key in the index by session.
fn State.turns_under(self, key: Str) -> List<Turn> {
  claim every id: Text {
    if @turns.row(id) is some(saved) and (saved.session_id else next_session) == key {
      result.has(saved)
    }
  }

  claim every found in result {
    (found.session_id else next_session) == key and any id: Text { @turns.row(id) == found }
  }

  claim if @is_valid() { has_no_repeats(result) }

  // A proof knows that `to_list` has each row once, but not that `values` does.
  @turns.all_with_key(it => it.session, key).to_list().map(row => row.1)
}

// The list has each of the session's turns once, and no others.
pub spec fn State.has_each_turn_once(self, session_id: Str, turns: [Turn]) -> Bool {
  has_all = every id: Text {
    if @turns.row(id) is some(saved) and @is_listed_in(saved, session_id) { turns.has(saved) }
  }

  has_no_others = every found in turns {
    @is_listed_in(found, session_id) and any id: Text { @turns.row(id) == found }
  }

  has_all
    and has_no_others
    and if @is_valid() and session_id != next_session { has_no_repeats(turns) }
}

spec fn has_no_repeats(turns: [Turn]) -> Bool {
  every j in 0..turns.size {
    every i in 0..j { turns[i].id != turns[j].id }
  }
}

// A turn that has no session is listed in the next one, unless its pair is away from that.
pub spec fn State.is_listed_in(self, saved: Turn, session_id: Str) -> Bool {
  home = saved.session_id else next_session
  home == session_id
    or (home == next_session
      and @is_first_open(session_id)
      and not @has_absence(session_id, saved.pair_id))
}

pub fn State.carried_count(self, _member: Member) -> Int {
  @turns.count_by(it => it.session, next_session)
}

// The pair of each turn that's owed, whether it's on the next session's list or kept.
pub fn State.carried_pair_ids(self, _member: Member) -> List<Text> {
  @turns_under(next_session).map(turn => turn.pair_id)
}

pub fn State.latest_turns_of(self, _member: Member, pair_id: Str, limit: Int) -> List<Turn> {
  @turns.all_with_key(it => it.pair, pair_id).reversed().limit(limit).values()
}

pub fn State.turn(self, _member: Member, id: Str) -> Turn {
  @turns.get(id) else fail calls.not_found("That turn has been withdrawn.")
}

pub fn State.waiting_turn(self, member: Member, id: Str) -> Turn {
  saved = @turn(member, id)
  match saved.outcome {
    :waiting => saved
    :played | :passed => fail calls.invalid("That turn has already been {saved.outcome.name}.")
    :unplayed => fail calls.invalid("That turn has been carried into the next session.")
  }
}

pub fn State.turn_to_change(self, member: Member, id: Str) -> Turn {
  saved = @waiting_turn(member, id)
  @check_speaks_for(member, saved.pair_id)
  saved
}

// Otherwise a pair could skate and withdraw before the coach's mark, and that turn wouldn't count.
pub fn State.turn_to_withdraw(self, member: Member, id: Str, now: Moment) -> Turn {
  saved = @turn_to_change(member, id)
  if not member.is_coach and @called_turn_id(now) == id {
    fail calls.forbidden("That turn is being called. Ask the coach to mark it as passed.")
  }

  saved
}

// Otherwise a pair could skate, and then make its turn too long to mark, or too short to count.
pub fn State.check_may_change_length(self, member: Member, id: Str, now: Moment) {
  if not member.is_coach and @called_turn_id(now) == id {
    fail calls.forbidden("That turn is being called. Ask the coach to change its length.")
  }
}

// While a session's turns can be marked, the first waiting turn on its list is being called.
fn State.called_turn_id(self, now: Moment) -> Text? {
  claim if @is_valid() and result is some(id) and @saved_turn(id)?.session_id is some(home) {
    @open_start(home) is some(starts) and starts <= now
  }

  session_id = try @next_session_id()
  if now < (try @sessions.get(session_id)).details.time.starts { return none }
  in_rounds(@listed_turns(session_id)).filter(it => it.turn.outcome is :waiting).first()?.turn.id
}

pub spec fn State.is_being_called(self, turn_id: Str, now: Moment) -> Bool {
  @called_turn_id(now) == turn_id
}
