// These tests break each rule in rules.stet on purpose. The mutations never do, so nothing else
// would notice if a rule were weakened or removed.

import ./club { usual_of }
import ./turn { sample_turn }

fn coras_session(is_finished: Bool = false) -> Session {
  time = MusicTime { starts: Moment.epoch(), minutes: 10, changeover: 0 }
  Session {
    coach_id: "cora",
    details: SessionDetails { title: "Practice", time, note: "" },
    is_finished,
  }
}

// Cora and Dan are coaches. Ann skates in the pair "a", and Bo in "b". Cora has finished Sunday's
// session, and is running Monday's, where Ann's turn is waiting. Bo has played two and passed one.
// Ann missed a turn on Sunday, and withdrew the one that was carried. Cy's pair "c" has retired.
fn sample_state() -> State {
  var sample = State {}
  sample.pairs.put("a", Pair { name: "Ann & Al", skater_ids: ["ann"] })
  sample.pairs.put("b", Pair { name: "Bo & Bea", skater_ids: ["bo"] })
  sample.pairs.put("c", Pair { name: "Cy & Cat", skater_ids: ["cy"], is_retired: true })
  sample.sessions.put("sunday", coras_session(is_finished: true))
  sample.sessions.put("monday", coras_session())
  sample.add_turn(Turn { ..sample_turn("a0", outcome: :unplayed), session_id: "sunday" })
  sample.add_turn(sample_turn("a1"))
  for id in ["b1", "b2"] { sample.add_turn(sample_turn(id, 180, :played)) }
  sample.add_turn(sample_turn("b3", 180, :passed))
  sample
}

// Returns the name of the rule that the edit breaks, if it breaks one.
fn broken_by(user_id: Str, make_edit: fn(edit State)) -> Text? {
  broken_in(sample_state(), user_id, make_edit)
}

fn broken_in(before: State, user_id: Str, make_edit: fn(edit State)) -> Text? {
  role: Role = if user_id is "cora" | "dan" { :coach } else { :skater }
  var after = copy before, tx = saved_state.fake_tx(user_id, Moment.epoch(), role.rank())
  make_edit(edit after)
  saved_state.run_rules(before, after, edit tx)
  tx.broken_rule.map(rule => "{rule.text()}")
}

test "only a coach can set someone else's name" {
  expect broken_by(each("ann", "cora"), db => db.names.put("ann", "Ann")) is none
  expect broken_by("bo", db => db.names.put("ann", "Ann"))
    == "only a coach can set someone else's name"
}

test "only a coach makes or changes a pair" {
  (id, pair) = (each("a", "new"), Pair { name: "Mal & Al", skater_ids: ["mal"] })
  expect broken_by("cora", db => db.pairs.put(id, pair)) is none
  expect broken_by(each("ann", "mal"), db => db.pairs.put(id, pair))
    == "only a coach makes or changes a pair"
}

test "only its coach changes a session" {
  rule = "only its coach changes a session"
  var dans = Session { ..coras_session(), coach_id: "dan" }
  expect broken_by("dan", db => db.sessions.put("monday", dans)) is none
  dans.details.title = "Renamed"
  expect broken_by("dan", db => db.sessions.put("monday", dans)) == rule
  expect broken_by("dan", db => db.sessions.put("new", coras_session())) == rule
  expect broken_by("ann", db => db.sessions.put("new", Session { ..dans, coach_id: "ann" })) == rule
}

test "a finished session never changes" {
  expect broken_by("cora", db => db.sessions.put("sunday", coras_session()))
    == "a finished session never changes"
}

fn before_the_start() -> State {
  var sample = sample_state(), monday = coras_session()
  monday.details.time.starts += 1ms
  sample.put_session("monday", monday)
  sample
}

test "only its pair or a coach changes a turn" {
  rule = "only its pair or a coach changes a turn"
  expect broken_in(before_the_start(), each("ann", "dan"), db => db.remove_turn("a1")) is none
  expect broken_by("bo", db => db.remove_turn("a1")) == rule
  expect broken_by("bo", db => db.add_turn(sample_turn("a2"))) == rule
  expect broken_by(each("ann", "bo"), db => db.put_turn("a1", sample_turn("b1"))) == rule
  expect broken_by("cy", db => db.add_turn(sample_turn("c1"))) == rule
}

test "only a coach withdraws the turn that's being called" {
  var before = sample_state()
  before.add_turn(sample_turn("a2"))
  expect broken_in(before, "ann", db => db.remove_turn("a1"))
    == "only a coach withdraws the turn that's being called"
  expect broken_in(before, "ann", db => db.remove_turn("a2")) is none
  expect broken_in(before, each("cora", "dan"), db => db.remove_turn("a1")) is none
}

test "only a coach changes the called turn's length" {
  var before = sample_state(), renamed = sample_turn("a1")
  before.add_turn(sample_turn("a2"))
  renamed.music.title = "Bolero"
  resized = sample_turn("a1", each(179, 200))
  expect broken_in(before, "ann", db => db.put_turn("a1", resized))
    == "only a coach changes the called turn's length"
  expect broken_in(before, "ann", db => db.put_turn("a1", renamed)) is none
  expect broken_in(before, "ann", db => db.put_turn("a2", sample_turn("a2", 200))) is none
  expect broken_in(before_the_start(), "ann", db => db.put_turn("a1", resized)) is none
  expect broken_in(before, each("cora", "dan"), db => db.put_turn("a1", resized)) is none
}

test "only an unfinished session's coach marks a turn" {
  rule = "only an unfinished session's coach marks a turn"
  marked = sample_turn("a1", outcome: each(:played, :passed))
  expect broken_by("cora", db => db.put_turn("a1", marked)) is none
  expect broken_by(each("ann", "dan"), db => db.put_turn("a1", marked)) == rule
  expect broken_by("cora", db => db.put_turn("a1", Turn { ..marked, session_id: "sunday" })) == rule
  expect broken_by("bo", db => db.put_turn("b1", sample_turn("b1"))) == rule
}

test "someone who is no longer a coach can't mark a turn in the session that they posted" {
  var before = sample_state()
  before.put_session("monday", Session { ..coras_session(), coach_id: "ann" })
  expect broken_in(before, "ann", db => db.put_turn("a1", sample_turn("a1", outcome: :played)))
    == "only an unfinished session's coach marks a turn"
}

test "the music that's played fits its session" {
  rule = "the music that's played fits its session"
  expect broken_by("cora", db => db.add_turn(sample_turn("a2", 240, :played))) is none
  expect broken_by("cora", db => db.add_turn(sample_turn("a2", 241, :played))) == rule
  var shorter = coras_session()
  shorter.details.time.minutes = 5
  expect broken_by("cora", db => db.put_session("monday", shorter)) == rule
}

fn carried_from(id: Str) -> Turn {
  Turn { ..sample_turn("{id} again"), session_id: none, carried_from: id }
}

// Finishes Monday's session, and carries this turn.
fn carry(edit db: State, id: Str) {
  db.put_session("monday", coras_session(is_finished: true))
  db.put_turn(id, sample_turn(id, outcome: :unplayed))
  db.add_turn(carried_from(id))
}

test "only a turn that was left unplayed is carried" {
  expect broken_by("cora", db => carry(edit db, "a1")) is none
  expect broken_by("cora", db => carry(edit db, "b3"))
    == "only a turn that was left unplayed is carried"
  source = each("a1", "b1", "b3", "missing")
  expect broken_by("cora", db => db.add_turn(carried_from(source)))
    == "only a turn that was left unplayed is carried"
}

test "a turn stays in the session that lists it" {
  rule = "a turn stays in the session that lists it"
  var before = sample_state(), dans = Session { ..coras_session(), coach_id: "dan" }
  dans.details.time.starts += 24h
  before.put_session("tuesday", dans)
  before.add_turn(carried_from("a0"))
  turn = each(sample_turn("a1"), carried_from("a0"))
  passed = Turn { ..turn, session_id: "monday", outcome: :passed }
  expect broken_in(before, "cora", db => db.put_turn(turn.id, passed)) is none
  expect broken_in(before, "dan", db => db.put_turn(turn.id, Turn {
    ..passed,
    session_id: "tuesday",
  })) == rule

  expect broken_in(before, "ann", db => db.put_turn(turn.id, Turn {
    ..turn,
    session_id: "tuesday",
  })) == rule
}

test "a carried turn belongs to the pair that missed it" {
  rule = "a carried turn belongs to the pair that missed it"
  given_to_bo = broken_by("cora", db => {
    carry(edit db, "a1")
    db.put_turn("a1 again", Turn { ..carried_from("a1"), pair_id: "b" })
  })

  expect given_to_bo == rule
  expect broken_by("cora", db => db.put_turn("a1", Turn { ..sample_turn("a1"), pair_id: "b" }))
    == rule
  reclaimed = Turn { ..carried_from("a0"), id: each("a1", "a2") }
  expect broken_by(each("ann", "cora"), db => db.put_turn(reclaimed.id, reclaimed)) == rule
}

test "only finishing leaves a turn unplayed" {
  broken = broken_by("cora", db => {
    carry(edit db, "a1")
    db.put_session("monday", coras_session())
  })

  expect broken == "only finishing leaves a turn unplayed"
}

test "finishing carries each waiting turn, once" {
  rule = "finishing carries each waiting turn, once"
  expect broken_by("cora", db => db.put_session("monday", coras_session(is_finished: true))) == rule
  never_carried = broken_by("cora", db => {
    carry(edit db, "a1")
    db.remove_turn("a1 again")
  })

  expect never_carried == rule
}

test "a finished session's turns never change" {
  rule = "a finished session's turns never change"
  late = Turn { ..sample_turn(each("a1", "a2")), session_id: "sunday" }
  expect broken_by(each("ann", "cora", "dan"), db => db.put_turn(late.id, late)) == rule
}

test "a waiting turn is carried, or is in an open session" {
  rule = "a waiting turn is carried, or is in an open session"
  lost = Turn { ..sample_turn("a2"), session_id: each(none, some("canceled")) }
  expect broken_by("ann", db => db.add_turn(sample_turn("a2"))) is none
  expect broken_by("ann", db => db.add_turn(lost)) == rule
  expect broken_by("ann", db => db.put_turn("a2", sample_turn("a3"))) == rule
  expect broken_by("cora", db => db.remove_session("monday")) is none
  expect broken_by("cora", db => db.sessions.remove("monday")) == rule
}

test "a turn's pair exists" {
  expect broken_by("cora", db => db.add_turn(sample_turn("z1"))) == "a turn's pair exists"
  expect broken_by("cora", db => db.pairs.remove("b")) == "a turn's pair exists"
  expect broken_by("cora", db => db.pairs.remove("c")) is none
}

test "only finishing a session changes the rotation" {
  rule = "only finishing a session changes the rotation"
  var before = sample_state()
  expect broken_in(before, "", db => db.rotation.put("b", 1)) is none
  expect broken_in(before, each("ann", "cora"), db => db.rotation.put("b", 1)) == rule
  before.rotation.put("b", 1)
  expect broken_in(before, each("", "cora"), db => db.rotation.remove("b")) == rule
  finishing = broken_in(before, "cora", db => {
    carry(edit db, "a1")
    db.rotation.put("b", 2)
  })

  expect finishing is none
}

test "only its pair or a coach changes usual turns" {
  expect broken_by(each("ann", "dan"), db => db.put_usual_turns("a", usual_of("free"))) is none
  expect broken_by("bo", db => db.put_usual_turns("a", usual_of("free")))
    == "only its pair or a coach changes usual turns"
}

test "a top-up never takes a pair above its usual number of a dance" {
  rule = "a top-up never takes a pair above its usual number of a dance"
  added = Turn { ..sample_turn("a2"), source: each(:pair_top_up, :session_top_up) }
  var before = sample_state()
  expect broken_in(before, "ann", db => db.add_turn(added)) == rule
  before.put_usual_turns("a", usual_of("free rhythm"))
  expect broken_in(before, "ann", db => db.add_turn(added)) == rule
  before.put_usual_turns("a", usual_of("free free"))
  expect broken_in(before, "ann", db => db.add_turn(added)) is none
  before.add_turn(carried_from("a0"))
  expect broken_in(before, "ann", db => db.add_turn(added)) == rule
}

test "only a coach, or its pair before the start, changes an absence" {
  rule = "only a coach, or its pair before the start, changes an absence"
  expect broken_in(before_the_start(), each("ann", "dan"), db => db.add_absence("monday", "a"))
    is none
  expect broken_by("dan", db => db.add_absence("monday", "a")) is none
  var (started, upcoming) = (sample_state(), before_the_start())
  started.add_absence("monday", "a")
  upcoming.add_absence("monday", "a")
  expect broken_in(upcoming, "bo", db => db.remove_absence("monday", "a")) == rule
  expect broken_in(started, "ann", db => db.remove_absence("monday", "a")) == rule
  expect broken_by("cora", db => db.add_absence("canceled", "a")) == rule
}

test "who was away from a finished session never changes" {
  rule = "who was away from a finished session never changes"
  expect broken_by("cora", db => db.add_absence("sunday", "b")) == rule
  var before = sample_state()
  before.add_absence("sunday", "b")
  expect broken_in(before, "cora", db => db.remove_absence("sunday", "b")) == rule
}

test "a pair that's away exists" {
  expect broken_by("cora", db => db.add_absence("monday", "z")) == "a pair that's away exists"
  var before = sample_state()
  before.add_absence("sunday", "c")
  expect broken_in(before, "cora", db => db.pairs.remove("c")) == "a pair that's away exists"
}

test "a pair has no turn in a session that it's away from" {
  rule = "a pair has no turn in a session that it's away from"
  expect broken_by("cora", db => db.absences.put(("monday", each("a", "b")), Absence {})) == rule
  var before = sample_state()
  before.add_absence("monday", "a")
  expect broken_in(before, "ann", db => db.add_turn(sample_turn("a2"))) == rule
}

test "only an unfinished session's coach puts a pair back" {
  rule = "only an unfinished session's coach puts a pair back"
  expect broken_by("cora", db => db.put_pair_back("monday", "a", "z")) is none
  expect broken_by(each("ann", "dan"), db => db.put_pair_back("monday", "a", "z")) == rule
  expect broken_by("cora", db => db.put_pair_back(each("sunday", "canceled"), "a", "z")) == rule
  var before = sample_state()
  before.put_session("monday", Session { ..coras_session(), coach_id: "ann" })
  expect broken_in(before, "ann", db => db.put_pair_back("monday", "a", "z")) == rule
}

test "putting a pair back changes no turn" {
  outcome = each("added", "dropped", "marked")
  broken = broken_by("cora", db => {
    db.put_pair_back("monday", "a", "z")
    match outcome {
      "added" => db.add_turn(sample_turn("a2"))
      "dropped" => db.remove_turn("a1")
      else => db.put_turn("a1", sample_turn("a1", outcome: :passed))
    }
  })

  expect broken == "putting a pair back changes no turn"
}

test "putting a pair back moves no other pair's turn down" {
  rule = "putting a pair back moves no other pair's turn down"
  var before = sample_state()
  for id in ["d", "e"] {
    before.put_pair(id, Pair { name: PairName(id), skater_ids: [] })
  }

  for id in ["a2", "d1", "e1"] { before.add_turn(sample_turn(id)) }
  expect broken_in(before, "cora", db => db.put_pair_back("monday", "a", "z")) is none
  expect broken_in(before, "cora", db => db.put_pair_back("monday", "d", "z")) == rule
}

test "finishing, moving or canceling forgets who was put back" {
  var before = sample_state(), monday = coras_session()
  before.put_pair_back("monday", "a", "z")
  monday.details.time.minutes += 1
  expect broken_in(before, "cora", db => db.put_session("monday", monday)) is none
  monday.details.time.starts += 1ms
  ending = each("finished", "moved", "canceled")
  broken = broken_in(before, "cora", db => match ending {
    "finished" => carry(edit db, "a1")
    "moved" => db.put_session("monday", monday)
    else => db.sessions.remove("monday")
  })

  expect broken == "finishing, moving or canceling forgets who was put back"
}

test "no session's id is the key of the carried turns" {
  expect broken_by("cora", db => db.add_session(carried_key, coras_session()))
    == "no session's id is the key of the carried turns"
}
