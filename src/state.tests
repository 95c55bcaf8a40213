// These tests break each rule in rules.stet on purpose. The mutations never do, so nothing else
// would notice if a rule were weakened or removed.

// Cora and Dan are coaches. Ann skates in the pair "a", and Bo in "b".
fn sample_state() -> State {
  var sample = State {}
  sample.pairs.put("a", Pair { name: "Ann & Al", skater_ids: ["ann"] })
  sample.pairs.put("b", Pair { name: "Bo & Bea", skater_ids: ["bo"] })
  sample
}

// Returns the name of the rule that the edit breaks, if it breaks one.
fn broken_by(user_id: Str, make_edit: fn(edit State)) -> Text? {
  before = sample_state()
  role: Role = if user_id is "cora" | "dan" { :coach } else { :skater }
  var after = copy before, tx = saved_state.fake_tx(user_id, Moment.epoch(), role.rank())
  make_edit(edit after)
  saved_state.run_rules(before, after, edit tx)
  tx.broken_rule.map(rule => "{rule.text()}")
}

test "only a coach can set someone else's name" {
  expect broken_by(each("ann", "cora"), db => db.names.put("ann", "Ann")) is none
  expect broken_by("bo", db => db.names.put("ann", "Ann"))
    == "only a coach can set someone else's name"
}

test "only a coach makes or changes a pair" {
  (id, pair) = (each("a", "new"), Pair { name: "Mal & Al", skater_ids: ["mal"] })
  expect broken_by("cora", db => db.pairs.put(id, pair)) is none
  expect broken_by(each("ann", "mal"), db => db.pairs.put(id, pair))
    == "only a coach makes or changes a pair"
}
