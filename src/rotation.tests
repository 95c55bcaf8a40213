import ./turn { Outcome, sample_turn }

// The pairs that have had a turn, starting with the one whose latest was longest ago.
fn longest_ago_first(db: State) -> Text {
  db.rotation.all().to_list().sorted_by(row => row.1).map(row => row.0).join(" ")
}

test "a pair goes to the back for a turn that it played or passed, and not for one that it missed" {
  var db = State {}
  db.rotate(["a1", "b1", "c1", "d1"].map(id => sample_turn(id, outcome: :played)))
  db.rotate([
    sample_turn("b1", outcome: :played),
    sample_turn("a1", outcome: each(:played, :passed)),
    sample_turn("c1"),
    sample_turn("e1"),
    sample_turn("b2", outcome: each(:played, :passed)),
    sample_turn("a2"),
  ])

  expect longest_ago_first(db) == "c d a b"
}

// Adds a finished session as it was saved before there was a rotation, with no `listed_ids`. Its
// turns are in the order in which they were asked for, and each has its outcome and the minute of
// its mark.
fn add_old_session(edit db: State, id: Str, start_minute: Int, turns: [(Str, Outcome, Int?)]) {
  time = MusicTime { starts: Moment.epoch() + 1m * start_minute, minutes: 60, changeover: 0 }
  details = SessionDetails { title: "Practice", time, note: "" }
  db.add_session(id, Session { coach_id: "cora", details, is_finished: true })
  for i, (name, outcome, minute) in turns {
    db.add_turn(Turn {
      ..sample_turn(name, outcome: outcome),
      id: "{id} {i} {name}",
      session_id: id,
      marked_at: minute.map(it => Moment.epoch() + 1m * it),
    })
  }
}

test "old sessions count in the order in which they were finished, whenever they started" {
  var db = State {}
  add_old_session(edit db, "z", 10, [("c1", :played, 11), ("d1", :played, 12)])
  add_old_session(edit db, "y", 0, [("b1", :played, 22), ("b2", :passed, 23), ("a1", :passed, 24)])
  add_old_session(edit db, "x", 30, [("c1", :unplayed, none), ("e1", :unplayed, none)])
  db.fill_in_rotation()
  expect longest_ago_first(db) == "c d a b"

  db.rotate([sample_turn("c1", outcome: :played)])
  db.fill_in_rotation()
  expect longest_ago_first(db) == "d a b c"
}

test "an old session keeps the order that it had, with second turns as they were asked for" {
  var db = State {}
  add_old_session(
    edit db,
    "x",
    0,
    ["a1", "b1", "b2", "a2"].map(name => (name, Outcome.played, some(1))),
  )
  db.fill_in_rotation()
  expect as_listed(db.turns_by_priority("x")).map(it => it.pair_id) == ["a", "b", "b", "a"]
  expect longest_ago_first(db) == "b a"
}
