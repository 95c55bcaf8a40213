// Who may see and do what. The club's tables are private, so queries and mutations get their rows
// from these functions, and don't test the caller themselves.
part of state

// A coach, or a skater who is in a pair. Only this module can make one, and every row is read with
// one, so a query can't skip the check.
pub check Member { pub readonly id: Text, pub readonly is_coach: Bool }

fn State.has_skater(self, user_id: Str) -> Bool {
  @pairs.find(it => it.skater, user_id) is not none
}

pub fn State.is_member(self, user: User) -> Bool {
  claim result
    == (user.role >= 1 or any id: Text {
      @pairs.row(id) is some(pair) and not pair.is_retired and pair.skater_ids.has(user.id)
    })

  roles.is_coach(user.role) or @has_skater(user.id)
}

pub fn State.member(self, user: User) -> Member {
  claim succeeds == @is_member(user)
  claim if succeeds { result.id == user.id and result.is_coach == (user.role >= 1) }

  if not @is_member(user) {
    fail calls.forbidden("Ask your coach to put you in a pair first.")
  }

  Member { id: user.id, is_coach: roles.is_coach(user.role) }
}

pub fn State.coach(self, user: User) -> Member {
  if not roles.is_coach(user.role) { fail calls.forbidden("Only a coach can do that.") }
  @member(user)
}

// ## Pairs

pub fn State.is_in_a_pair(self, _member: Member, user_id: Str) -> Bool { @has_skater(user_id) }

pub fn State.own_pair_id(self, member: Member) -> Text? {
  @pairs.find(it => it.skater, member.id).map(row => row.0)
}

pub fn Member.skates_in(self, pair: Pair) -> Bool {
  not pair.is_retired and pair.skater_ids.has(@id)
}

// The pairs that haven't retired, with their ids, in order of name.
pub fn State.active_pairs(self, _member: Member) -> List<(Text, Pair)> {
  @pairs.all_by(it => it.name).to_list()
}

pub fn State.pair(self, _member: Member, id: Str) -> Pair {
  @pairs.get(id) else fail calls.not_found("There's no such pair.")
}

pub fn State.active_pair(self, member: Member, id: Str) -> Pair {
  pair = @pair(member, id)
  if pair.is_retired { fail calls.invalid("That pair has been retired.") }
  pair
}

pub fn State.usual_turns(self, _member: Member, pair_id: Str) -> UsualTurns {
  @usual.get(pair_id)?.turns else []
}

// ## Sessions

pub fn Member.runs(self, session: Session) -> Bool {
  @is_coach and session.coach_id == @id and not session.is_finished
}

// The sessions that haven't been finished, with their ids, soonest first.
pub fn State.open_sessions(self, _member: Member) -> List<(Text, Session)> {
  @sessions.all_by(it => it.open).to_list()
}

// The latest comes first.
pub fn State.finished_session_ids(self, _member: Member, limit: Int) -> List<Text> {
  @sessions.all_by(it => it.finished).reversed().limit(limit).keys()
}

pub fn State.session(self, _member: Member, id: Str) -> Session {
  @sessions.get(id) else fail calls.not_found("There's no such session. It may have been canceled.")
}

pub fn State.open_session(self, member: Member, id: Str) -> Session {
  session = @session(member, id)
  if session.is_finished { fail calls.invalid("That session has been finished.") }
  session
}

pub fn State.session_to_run(self, member: Member, id: Str) -> Session {
  session = @open_session(member, id)
  if not member.runs(session) {
    fail calls.forbidden("Only this session's coach can do that.")
  }

  session
}

pub fn State.session_under_way(self, member: Member, id: Str, now: Moment) -> Session {
  session = @session_to_run(member, id)
  if now < session.details.time.starts { fail calls.invalid("This session hasn't started yet.") }
  @check_is_next(member, id)
  session
}

pub fn State.is_next(self, _member: Member, id: Str) -> Bool { @is_next_session(id) }

// Sessions are run in order, or one could go by without the turns that it's owed.
pub fn State.check_is_next(self, member: Member, id: Str) {
  if not @is_next(member, id) {
    fail calls.invalid(
      "An earlier session has to be finished first, so that its unplayed turns carry over."
    )
  }
}

// ## Being away

pub fn State.is_away(self, _member: Member, session_id: Str, pair_id: Str) -> Bool {
  @absences.has((session_id, pair_id))
}

pub fn State.away_ids(self, _member: Member, session_id: Str) -> List<Text> {
  claim every pair_id: Text { result.has(pair_id) == @has_absence(session_id, pair_id) }

  @absences.all().under(session_id).keys().map(key => key.1)
}

// Otherwise a skater could get round the rule about the turn that's being called.
pub fn Member.may_change_absences(self, session: Session, now: Moment) -> Bool {
  @is_coach or now < session.details.time.starts
}

pub fn State.session_to_miss(self, member: Member, id: Str, now: Moment) -> Session {
  session = @open_session(member, id)
  if not member.may_change_absences(session, now) {
    fail calls.forbidden(
      "“{session.details.title}” has started, so only a coach can change who's away."
    )
  }

  session
}

// ## Turns

pub fn Member.speaks_for(self, pair: Pair) -> Bool { @is_coach or @skates_in(pair) }

pub fn State.check_speaks_for(self, member: Member, pair_id: Str) {
  if not member.speaks_for(@active_pair(member, pair_id)) {
    fail calls.forbidden("You can only ask for or change your own pair's turns.")
  }
}

// In order of priority. `as_listed` in order.stet makes that into the running order.
pub fn State.turns_in(self, _member: Member, session_id: Str) -> List<Turn> {
  claim if @is_valid() {
    every turn in result { @saved_turn(turn.id) == turn }
  }

  // A pair has no turn on the list of a session that it's away from.
  claim if @is_valid() and @saved_session(session_id) is not none {
    every turn in result { not @has_absence(session_id, turn.pair_id) }
  }

  @turns_by_priority(session_id)
}

// This leaves out carried turns that are waiting, since those don't belong to the session.
pub fn State.turns_of_pair_in(self, _member: Member, session_id: Str, pair_id: Str) -> List<Turn> {
  @own_turns(session_id, pair_id)
}

// The ids of the pairs that were left unplayed last time, given a session's turns.
pub fn State.left_unplayed_ids(self, _member: Member, turns: [Turn]) -> Set<Text> {
  claim every session_id: Text {
    if @has_each_turn_once(session_id, turns) {
      every pair_id: Text {
        result.has(pair_id) == @was_left_unplayed(session_id, pair_id)
      }
    }
  }

  Set.of(@left_unplayed(turns).keys())
}

pub fn State.put_back_ids(self, _member: Member, session_id: Str) -> PutBackIds {
  @put_back_in(session_id)
}

pub fn State.carried_count(self, _member: Member) -> Int {
  @turns.count_by(it => it.session, carried_key)
}

// The pair of each turn that's owed, whether it's on the next session's list or kept.
pub fn State.carried_pair_ids(self, _member: Member) -> List<Text> {
  @turns_under(carried_key).map(turn => turn.pair_id)
}

pub fn State.latest_turns_of(self, _member: Member, pair_id: Str, limit: Int) -> List<Turn> {
  @turns.all_with_key(it => it.pair, pair_id).reversed().limit(limit).values()
}

pub fn State.turn(self, _member: Member, id: Str) -> Turn {
  @turns.get(id) else fail calls.not_found("That turn has been withdrawn.")
}

pub fn State.waiting_turn(self, member: Member, id: Str) -> Turn {
  saved = @turn(member, id)
  match saved.outcome {
    :waiting => saved
    :played | :passed => fail calls.invalid("That turn has already been {saved.outcome.name}.")
    :unplayed => fail calls.invalid("That turn has been carried into the next session.")
  }
}

pub fn State.turn_to_change(self, member: Member, id: Str) -> Turn {
  saved = @waiting_turn(member, id)
  @check_speaks_for(member, saved.pair_id)
  saved
}

pub fn State.is_called(self, _member: Member, id: Str, now: Moment) -> Bool {
  @called_turn_id(now) == id
}

// Otherwise a pair could skate and withdraw before the coach's mark, and that turn wouldn't count.
pub fn State.turn_to_withdraw(self, member: Member, id: Str, now: Moment) -> Turn {
  saved = @turn_to_change(member, id)
  if not member.is_coach and @is_called(member, id, now) {
    fail calls.forbidden("That turn is being called. Ask the coach to mark it as passed.")
  }

  saved
}

// Otherwise a pair could skate, and then make its turn too long to mark, or too short to count.
pub fn State.check_may_change_length(self, member: Member, id: Str, now: Moment) {
  if not member.is_coach and @is_called(member, id, now) {
    fail calls.forbidden("That turn is being called. Ask the coach to change its length.")
  }
}
