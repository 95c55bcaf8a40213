// A session and its list, as one member sees them.
part board_claims

import server/backend { Now, User }
import ../share/music { Music }
import ../share/music_time { MusicTime }
import ../share/session_details { SessionDetails }
import ./account
import ./lineup { Lineup, line_up, total_seconds }
import ./order { Entry, in_rounds }
import ./state { Member, PutBackIds, Session, State }
import ./turn {
  Outcome, Turn, is_another_pair_waiting, is_last_marked_of_pair, is_next_of_pair, played_seconds,
}

// A turn as someone saw it when they chose to mark or withdraw it. Their screen may be out of date,
// so the page sends this back, and the mutation refuses if any of it has changed.
pub data TurnCard { key id: Text, music: Music, outcome: Outcome }

pub fn TurnCard.new(turn: Turn) -> TurnCard {
  TurnCard { id: turn.id, music: turn.music, outcome: turn.outcome }
}

// The same for a session that's being finished or canceled.
pub data SessionCard { key id: Text, details: SessionDetails, waiting_ids: List<Text> }

pub fn SessionCard.new(id: Str, session: Session, turns: [Turn]) -> SessionCard {
  waiting = turns.filter(turn => turn.outcome is :waiting)
  SessionCard { id, details: session.details, waiting_ids: waiting.map(turn => turn.id) }
}

pub data ListedTurn {
  card: TurnCard,
  pair: Text,
  round: Int,
  at: Moment?,  // when it's expected, or when it was marked
  is_carried: Bool,
  // It's waiting near the front because its pair had no turn last time.
  is_left_unplayed: Bool,
  is_put_back: Bool,
  is_mine: Bool,
  may_change: Bool,
  may_withdraw: Bool,
  may_mark: Bool,
  may_put_back: Bool,
  may_undo: Bool,
}

pub type Stage = upcoming | under_way | out_of_time | finished
pub data PairChoice { key id: Text, name: Text }

// Only the next session counts the carried turns that are kept for a pair.
pub data AwayPair { key id: Text, name: Text, kept_count: Int, is_mine: Bool }

pub data Board {
  session: SessionCard,
  coach: Text,
  stage: Stage,
  above: List<ListedTurn>,
  below: List<ListedTurn>,
  done: List<ListedTurn>,
  away: List<AwayPair>,
  seconds_gone: Int,
  may_request_for: List<PairChoice>,
  may_run: Bool,
  may_take_over: Bool,
  is_next: Bool,
}

export query of_session(user: User, db: State, now: Now, id: Text) -> Board {
  claim if db.is_valid() {
    succeeds == (db.is_member(user) and db.saved_session(id) is not none)
  }

  claim if succeeds { identical(result, board_of(db, db.member(user), id, now)) }

  board_of(db, db.member(user), id, now)
}

pub fn board_of(db: State, member: Member, id: Str, now: Moment) -> Board {
  // It shows the saved session, and the lineup of that session's turns.
  claim if db.is_valid() { succeeds == (db.saved_session(id) is not none) }
  claim if succeeds {
    result.session.id == id and db.saved_session(id)?.details == result.session.details
  }

  claim if succeeds {
    result.shows(
      db,
      line_up(
        db.turns_in(member, id),
        result.session.details.time,
        db.held_until(member, id, now),
        now,
      ),
    )
  }

  // These three look only at what's sent, so they'd notice a mistake in the lineup's own claims.
  claim if succeeds { result.has_rounds_in_order() }
  claim if succeeds { result.keeps_to_time(now) }
  claim if succeeds and not result.above.is_empty() {
    result.seconds_planned() <= result.session.details.time.minutes * 60
  }

  // No waiting turn is left off.
  claim every key: Text {
    if succeeds
        and db.is_valid()
        and db.saved_turn(key) is some(saved)
        and saved.outcome is :waiting
        and db.is_listed_in(saved, id) {
      result.has_waiting(saved)
    }
  }

  // Each round is in rotation. A pair that was left unplayed is at the front unless it has been
  // put back, and is shown as such.
  spec is_open = db.is_valid() and db.open_start(id) is not none
  claim if succeeds and is_open { result.is_in_rotation(db) }
  claim if succeeds and is_open { result.has_left_unplayed_first(db) }
  claim if succeeds and is_open { result.shows_who_was_left(db) }

  // The first waiting turn is the one that rules.stet keeps a skater from withdrawing.
  claim if succeeds
      and result.is_next
      and result.stage is not :upcoming
      and result.waiting().first() is some(front) {
    db.is_being_called(front.card.id, now)
  }

  session = db.session(member, id)
  (time, stage) = (session.details.time, stage_of(session, now))
  (turns, held_until) = (db.turns_in(member, id), db.held_until(member, id, now))
  prove if is_open {
    db.is_in_rotation(id, turns) and db.has_left_unplayed_first(id, turns)
  }

  lineup = line_up(turns, time, held_until, now)
  prove if db.is_valid() {
    every entry in in_rounds(turns) { db.saved_pair(entry.turn.pair_id) is not none }
  }

  can_be_marked = stage is not :upcoming and db.is_next(member, id)
  facts = RowFacts {
    member,
    turns,
    time,
    can_be_marked,
    is_marking: member.runs(session) and can_be_marked,
    left_ids: db.left_unplayed_ids(member, turns),
    put_back_ids: db.put_back_ids(member, id),
  }

  prove every pair_id: Text {
    facts.left_ids.has(pair_id) == db.was_left_unplayed(id, pair_id)
  }

  (above, below) = draw_line(db, facts, lineup)
  prove shows_groups(db, id, above + below, lineup.waiting)

  board = Board {
    session: SessionCard(id, session, turns),
    coach: account.name_of(db, session.coach_id),
    stage,
    above,
    below,
    done: lineup.done.map(entry => row_of(db, facts, entry)),
    away: away_pairs(db, member, id),
    seconds_gone: max(played_seconds(turns), time.seconds_at(now)).clamp(0, time.seconds()),
    may_request_for: if stage is :upcoming | :under_way {
      pair_choices(db, member, id)
    } else {
      []
    },
    may_run: member.runs(session),
    may_take_over: member.is_coach and not member.runs(session) and not session.is_finished,
    is_next: db.is_next(member, id),
  }

  prove board.shows(db, lineup)
  proof times_are_kept(db, board, turns, held_until, now)
  proof seconds_are_kept(db, board, lineup)
  proof rounds_are_kept(db, board, in_rounds(turns))
  proof waiting_turns_are_placed(db, board, turns, in_rounds(turns))
  prove if is_open {
    board.is_in_rotation(db) and board.has_left_unplayed_first(db)
  } by {
    if is_open {
      rounds_keep_rotation(db, id, turns)
      rounds_keep_the_front(db, id, turns)
      rotation_is_shown(db, board, in_rounds(turns))
    }
  }

  board
}

fn stage_of(session: Session, now: Moment) -> Stage {
  if session.is_finished { return :finished }
  if now < session.details.time.starts { return :upcoming }
  if now < session.details.time.ends() { :under_way } else { :out_of_time }
}

// What the rows of one board are worked out from. `turns` are in order of priority.
data RowFacts {
  member: Member,
  turns: [Turn],
  time: MusicTime,
  can_be_marked: Bool,
  is_marking: Bool,  // whether it's this member who can mark them
  left_ids: Set<Text>,
  put_back_ids: PutBackIds,
}

// The waiting turns' rows, above the line and below it.
fn draw_line(db: State, facts: RowFacts, lineup: Lineup) -> (List<ListedTurn>, List<ListedTurn>) {
  proved require lineup.starts.size <= lineup.waiting.size
  proved require every entry in lineup.waiting { entry.turn.outcome is :waiting }
  claim succeeds == every entry in lineup.waiting { db.saved_pair(entry.turn.pair_id) is not none }
  claim if succeeds { shows_all(db, result.0 + result.1, lineup.waiting) }
  claim if succeeds { shows_labels(facts, result.0 + result.1, lineup.waiting) }
  claim if succeeds {
    result.0.size == lineup.starts.size and every i in 0..result.0.size {
      result.0[i].at == facts.time.starts + 1s * lineup.starts[i]
    }
  }

  var above = List<ListedTurn>(), below = List<ListedTurn>()
  for i, entry in lineup.waiting {
    invariant above.size == min(i, lineup.starts.size)
    invariant shows_labels(facts, above + below, lineup.waiting[..i])

    expected = lineup.starts.get(i).map(start => facts.time.after(start))
    row = row_of(db, facts, entry, is_front: i == 0, expected: expected)
    if expected is none { below.push(row) } else { above.push(row) }
  }

  (above, below)
}

// Only a turn that's above the line is `expected` at some time.
fn row_of(
  db: State,
  facts: RowFacts,
  entry: Entry,
  is_front: Bool = false,
  expected: Moment? = none,
) -> ListedTurn {
  claim succeeds == (db.saved_pair(entry.turn.pair_id) is not none)
  claim if succeeds { result.shows(db, entry) }

  RowFacts { member, turns, is_marking, .. } = facts
  Entry { turn, round } = entry
  pair = db.pair(member, turn.pair_id)
  is_waiting = turn.outcome is :waiting
  is_called = is_front and facts.can_be_marked
  is_put_back = is_waiting and facts.put_back_ids.has(turn.id)
  is_at_back = is_put_back or turn.is_late(facts.time.starts)
  may_change = is_waiting and member.speaks_for(pair)
  ListedTurn {
    card: TurnCard(turn),
    pair: pair.name,
    round,
    at: if expected is none { turn.marked_at } else { expected },
    is_carried: turn.carried_from is not none,
    is_left_unplayed: is_waiting and not is_at_back and facts.left_ids.has(turn.pair_id),
    is_put_back,
    is_mine: member.skates_in(pair),
    may_change,
    may_withdraw: may_change and (member.is_coach or not is_called),
    may_mark: is_marking and is_next_of_pair(turns, turn),
    may_put_back: is_marking and is_called and is_another_pair_waiting(turns, turn.pair_id),
    may_undo: is_marking and is_last_marked_of_pair(turns, turn) and not pair.is_retired,
  }
}

fn away_pairs(db: State, member: Member, session_id: Str) -> List<AwayPair> {
  claim if db.is_valid() { succeeds }

  ids = db.away_ids(member, session_id)
  owed = if not ids.is_empty() and db.is_next(member, session_id) {
    db.carried_pair_ids(member)
  } else {
    []
  }

  ids.map(id => {
    pair = db.pair(member, id)
    AwayPair {
      id,
      name: pair.name,
      kept_count: owed.count(it => it == id),
      is_mine: member.skates_in(pair),
    }
  })
}

fn pair_choices(db: State, member: Member, session_id: Str) -> List<PairChoice> {
  db.active_pairs(member)
    .filter(((id, pair)) => member.speaks_for(pair) and not db.is_away(member, session_id, id))
    .map(((id, pair)) => PairChoice { id, name: pair.name })
}
