// What the claims on `board_of` mean. None of this is compiled.
part of board

// The running order, as the page draws it.
spec fn Board.waiting(self) -> [ListedTurn] { @above + @below }

// The board has the lineup's turns in the same order, with the same line and times.
spec fn Board.shows(self, db: State, lineup: Lineup) -> Bool {
  time = @session.details.time
  shows_all(db, @waiting(), lineup.waiting)
    and shows_all(db, @done, lineup.done)
    and @above.size == lineup.starts.size
    and every i in 0..@above.size { @above[i].at == time.starts + 1s * lineup.starts[i] }
}

spec fn shows_all(db: State, rows: [ListedTurn], entries: [Entry]) -> Bool {
  rows.size == entries.size and every i in 0..rows.size { rows[i].shows(db, entries[i]) }
}

spec fn ListedTurn.shows(self, db: State, entry: Entry) -> Bool {
  turn = entry.turn
  @card == TurnCard { id: turn.id, music: turn.music, outcome: turn.outcome }
    and db.saved_pair(turn.pair_id) is some(pair)
    and @pair == pair.name
    and @round == entry.round
    and @is_carried == (turn.carried_from is not none)
}

// ## What a skater relies on

// Each turn above the line has a time within the session, and the ice is clear by then. Times are
// in whole seconds, and none is for a turn that would be over already.
spec fn Board.keeps_to_time(self, now: Moment) -> Bool {
  time = @session.details.time
  every i in 0..@above.size {
    length = 1s * @above[i].seconds()
    @above[i].at is some(at)
      and time.starts <= at
      and now - 1s <= at + length <= time.starts + 1m * time.minutes
      and if @above.get(i + 1) is some(next) { next.at == at + length + 1s * time.changeover }
  }
}

spec fn Board.seconds_planned(self) -> Int {
  @done.sum(row => if row.card.outcome is :played { row.seconds() } else { 0 })
    + @above.sum(row => row.seconds())
}

spec fn ListedTurn.seconds(self) -> Int { @card.music.length.seconds }

spec fn Board.has_rounds_in_order(self) -> Bool {
  rows = @waiting()
  every j in 0..rows.size {
    every i in 0..j { rows[i].round <= rows[j].round }
  }
}

spec fn Board.has_waiting(self, turn: Turn) -> Bool {
  @waiting().any(row => row.card.id == turn.id)
}

// ## Lemmas

proof fn waiting_turns_are_placed(db: State, shown: Board, turns: [Turn], listed: [Entry]) {
  require is_permutation(listed.map(entry => entry.turn), turns)
  require shows_all(db, shown.waiting(), listed.filter(it => it.turn.outcome is :waiting))
  require if db.is_valid() {
    every turn in turns { db.saved_turn(turn.id) == turn }
  }

  claim every turn in turns {
    if db.is_valid() and turn.outcome is :waiting { shown.has_waiting(turn) }
  }
}

proof fn times_are_kept(db: State, shown: Board, turns: [Turn], held_until: Moment?, now: Moment) {
  spec time = shown.session.details.time
  claim if line_up(turns, time, held_until, now) returns lineup and shown.shows(db, lineup) {
    shown.keeps_to_time(now)
  }
}

proof fn seconds_are_kept(db: State, shown: Board, lineup: Lineup) {
  require shown.shows(db, lineup)

  claim shown.seconds_planned()
    == played_seconds(lineup.done.map(entry => entry.turn))
      + total_seconds(lineup.waiting[..lineup.starts.size])
}
