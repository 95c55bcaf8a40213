// What the claims on `board_of` mean. None of this is compiled.
part of board

// The running order, as the page draws it.
spec fn Board.waiting(self) -> [ListedTurn] { @above + @below }

// The board has the lineup's turns in the same order, with the same line and times.
spec fn Board.shows(self, db: State, lineup: Lineup) -> Bool {
  time = @session.details.time
  shows_all(db, @waiting(), lineup.waiting)
    and shows_all(db, @done, lineup.done)
    and @above.size == lineup.starts.size
    and every i in 0..@above.size { @above[i].at == time.starts + 1s * lineup.starts[i] }
}

spec fn shows_all(db: State, rows: [ListedTurn], entries: [Entry]) -> Bool {
  rows.size == entries.size and every i in 0..rows.size { rows[i].shows(db, entries[i]) }
}

spec fn ListedTurn.shows(self, db: State, entry: Entry) -> Bool {
  turn = entry.turn
  @card == TurnCard { id: turn.id, music: turn.music, outcome: turn.outcome }
    and db.saved_pair(turn.pair_id) is some(pair)
    and @pair == pair.name
    and @round == entry.round
    and @is_carried == (turn.carried_from is not none)
}

// ## What a skater relies on

// Each turn above the line has a time within the session, and the ice is clear by then. Times are
// in whole seconds, and none is for a turn that would be over already.
spec fn Board.keeps_to_time(self, now: Moment) -> Bool {
  time = @session.details.time
  every i in 0..@above.size {
    length = 1s * @above[i].seconds()
    @above[i].at is some(at)
      and time.starts <= at
      and now - 1s <= at + length <= time.starts + 1m * time.minutes
      and if @above.get(i + 1) is some(next) { next.at == at + length + 1s * time.changeover }
  }
}

spec fn Board.seconds_planned(self) -> Int {
  @done.sum(row => if row.card.outcome is :played { row.seconds() } else { 0 })
    + @above.sum(row => row.seconds())
}

spec fn ListedTurn.seconds(self) -> Int { @card.music.length.seconds }

spec fn Board.has_rounds_in_order(self) -> Bool {
  rows = @waiting()
  every j in 0..rows.size {
    every i in 0..j { rows[i].round <= rows[j].round }
  }
}

spec fn Board.has_waiting(self, turn: Turn) -> Bool {
  @waiting().any(row => row.card.id == turn.id)
}

spec fn Board.is_in_rotation(self, db: State) -> Bool {
  rows = @waiting()
  every j in 0..rows.size {
    every i in 0..j {
      if rows[i].round == rows[j].round {
        db.saved_turn(rows[i].card.id) is some(ahead)
          and db.saved_turn(rows[j].card.id) is some(behind)
          and db.may_lead(@session.id, ahead, behind)
      }
    }
  }
}

// Only first turns of pairs that were left unplayed are ahead of such a pair's first turn, unless
// it has been put back.
spec fn Board.has_left_unplayed_first(self, db: State) -> Bool {
  rows = @waiting()
  every j in 0..rows.size {
    if rows[j].round == 1 and @is_due_first(db, rows[j]) {
      every i in 0..j { rows[i].round == 1 and @was_left_unplayed(db, rows[i]) }
    }
  }
}

spec fn Board.was_left_unplayed(self, db: State, row: ListedTurn) -> Bool {
  db.saved_turn(row.card.id) is some(turn) and db.was_left_unplayed(@session.id, turn.pair_id)
}

spec fn Board.is_due_first(self, db: State, row: ListedTurn) -> Bool {
  db.saved_turn(row.card.id) is some(turn) and db.is_due_first(@session.id, turn.pair_id)
}

spec fn Board.shows_who_was_left(self, db: State) -> Bool {
  every row in @waiting() {
    db.saved_turn(row.card.id) is some(turn)
      and row.is_left_unplayed == (db.group_of(@session.id, turn) is :left_unplayed)
      and row.is_put_back == (db.put_back_id(@session.id, turn.id) is not none)
  }
}

spec fn shows_groups(db: State, session_id: Str, rows: [ListedTurn], entries: [Entry]) -> Bool {
  db.open_start(session_id) is none
    or (rows.size == entries.size and every i in 0..rows.size {
      rows[i].is_left_unplayed == (db.group_of(session_id, entries[i].turn) is :left_unplayed)
        and rows[i].is_put_back == (db.put_back_id(session_id, entries[i].turn.id) is not none)
    })
}

// The same, going by the facts that `board_of` has gathered.
spec fn shows_labels(facts: RowFacts, rows: [ListedTurn], entries: [Entry]) -> Bool {
  rows.size == entries.size and every i in 0..rows.size {
    (row, turn) = (rows[i], entries[i].turn)
    is_at_back = row.is_put_back or turn.is_late(facts.time.starts)
    row.is_put_back == facts.put_back_ids.has(turn.id)
      and row.is_left_unplayed == (facts.left_ids.has(turn.pair_id) and not is_at_back)
  }
}

// ## Lemmas

spec fn rounds_rotate(db: State, id: Str, entries: [Entry]) -> Bool {
  every j in 0..entries.size {
    every i in 0..j {
      if entries[i].round == entries[j].round { db.may_lead(id, entries[i].turn, entries[j].turn) }
    }
  }
}

spec fn left_unplayed_lead(db: State, id: Str, entries: [Entry]) -> Bool {
  every j in 0..entries.size {
    every i in 0..j {
      if entries[j].round == 1 and db.is_due_first(id, entries[j].turn.pair_id) {
        entries[i].round == 1 and db.was_left_unplayed(id, entries[i].turn.pair_id)
      }
    }
  }
}

proof fn rounds_keep_rotation(db: State, id: Str, turns: [Turn]) {
  require db.is_in_rotation(id, turns)

  claim if in_rounds(turns) returns listed { rounds_rotate(db, id, listed) }
}

proof fn rounds_keep_the_front(db: State, id: Str, turns: [Turn]) {
  require db.has_each_turn_once(id, turns), db.has_left_unplayed_first(id, turns)

  claim if in_rounds(turns) returns listed {
    every j in 0..listed.size {
      every i in 0..j {
        if listed[j].round == 1 and db.is_due_first(id, listed[j].turn.pair_id) {
          listed[i].round == 1 and db.was_left_unplayed(id, listed[i].turn.pair_id)
        }
      }
    }
  }

  if in_rounds(turns) returns listed {
    prove every j in 0..listed.size {
      every i in 0..j {
        if (listed[i].round == listed[j].round or listed[i].turn.pair_id == listed[j].turn.pair_id)
            and db.group_of(id, listed[j].turn) is :left_unplayed {
          db.group_of(id, listed[i].turn) is :left_unplayed
        }
      }
    }

    // Such a pair has a carried turn, so its first turn isn't a late one.
    prove every j in 0..listed.size {
      if db.was_left_unplayed(id, listed[j].turn.pair_id) {
        any k in 0..listed.size {
          listed[k].turn.pair_id == listed[j].turn.pair_id
            and listed[k].turn.carried_from is not none
        }
      }
    }

    prove every j in 0..listed.size {
      if listed[j].round == 1 and db.is_due_first(id, listed[j].turn.pair_id) {
        db.group_of(id, listed[j].turn) is :left_unplayed
      }
    }
  }
}

proof fn rotation_is_shown(db: State, shown: Board, listed: [Entry]) {
  require rounds_rotate(db, shown.session.id, listed),
    left_unplayed_lead(db, shown.session.id, listed)
  require shows_all(db, shown.waiting(), listed.filter(it => it.turn.outcome is :waiting))
  require every entry in listed { db.saved_turn(entry.turn.id) == entry.turn }

  claim shown.is_in_rotation(db) and shown.has_left_unplayed_first(db)

  spec waiting = listed.filter(it => it.turn.outcome is :waiting)
  prove left_unplayed_lead(db, shown.session.id, waiting)
  prove every i in 0..waiting.size { db.saved_turn(shown.waiting()[i].card.id) == waiting[i].turn }
}

proof fn rounds_are_kept(db: State, shown: Board, listed: [Entry]) {
  require shows_all(db, shown.waiting(), listed.filter(it => it.turn.outcome is :waiting))
  require every j in 0..listed.size {
    every i in 0..j { listed[i].round <= listed[j].round }
  }

  claim shown.has_rounds_in_order()
}

proof fn waiting_turns_are_placed(db: State, shown: Board, turns: [Turn], listed: [Entry]) {
  require is_permutation(listed.map(entry => entry.turn), turns)
  require shows_all(db, shown.waiting(), listed.filter(it => it.turn.outcome is :waiting))
  require if db.is_valid() {
    every turn in turns { db.saved_turn(turn.id) == turn }
  }

  claim every turn in turns {
    if db.is_valid() and turn.outcome is :waiting { shown.has_waiting(turn) }
  }
}

proof fn times_are_kept(db: State, shown: Board, turns: [Turn], held_until: Moment?, now: Moment) {
  spec time = shown.session.details.time
  claim if line_up(turns, time, held_until, now) returns lineup and shown.shows(db, lineup) {
    shown.keeps_to_time(now)
  }
}

proof fn seconds_are_kept(db: State, shown: Board, lineup: Lineup) {
  require shown.shows(db, lineup)

  claim shown.seconds_planned()
    == played_seconds(lineup.done.map(entry => entry.turn))
      + total_seconds(lineup.waiting[..lineup.starts.size])
}
