import ../share/music { Length, Seconds }

// The first letter of the id is the pair, so "a2" is a turn of the pair "a".
pub fn sample_turn(id: Str, seconds: Seconds = 180, outcome: Outcome = :waiting) -> Turn {
  Turn {
    id,
    pair_id: id.first_bytes(1),
    music: Music { dance: :free, title: "", length: Length { seconds } },
    requested_at: Moment.epoch(),
    session_id: "monday",
    outcome,
  }
}

test "only a turn that's played uses up time" {
  turns = [sample_turn("a1", 100, :played), sample_turn("b1", 20, :passed), sample_turn("c1", 3)]
  expect played_seconds(turns) == 100
}

test "a turn is late from the very start of its session, unless it was carried or came with it" {
  (turn, asked) = (sample_turn("a1"), Moment.epoch())
  expect turn.is_late(asked) and not turn.is_late(asked + 1ms)
  expect not Turn { ..turn, carried_from: "a0" }.is_late(asked)
  expect not Turn { ..turn, source: :session_top_up }.is_late(asked)
  expect Turn { ..turn, source: :pair_top_up }.is_late(asked)
}
