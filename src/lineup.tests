import ./turn { Outcome, sample_turn }

const ten_minutes = MusicTime { starts: Moment.epoch() + 24h, minutes: 10, changeover: 0 }
const with_gaps = MusicTime { ..ten_minutes, changeover: 20 }

fn starts_at(seconds: Int, turns: [Turn], time: MusicTime = ten_minutes) -> List<Int> {
  line_up(turns, time, none, time.after(seconds)).starts
}

// A turn of three minutes.
fn marked(id: Str, outcome: Outcome, seconds: Int) -> Turn {
  Turn { ..sample_turn(id, 180, outcome), marked_at: ten_minutes.after(seconds) }
}

test "a turn that ends on the last second fits, and one a second longer doesn't" {
  expect starts_at(-60, []).is_empty()
  expect starts_at(-60, [sample_turn("a"), sample_turn("b"), sample_turn("c", 240)])
    == [0, 180, 360]
  expect starts_at(-60, [sample_turn("a"), sample_turn("b"), sample_turn("c", 241)]) == [0, 180]
}

test "a short second turn doesn't jump a first turn that's below the line" {
  turns = [sample_turn("a1", 250), sample_turn("a2", 30), sample_turn("b", 250), sample_turn("c")]
  expect starts_at(0, turns) == [0, 250]
}

test "there's a changeover between turns, but none after the last" {
  turns = [sample_turn("a"), sample_turn("b"), sample_turn("c", 200)]
  expect starts_at(0, turns, with_gaps) == [0, 200, 400]
}

test "a played turn uses its whole length even if it's marked early, and a passed one uses none" {
  expect starts_at(5, [marked("a", :played, 5), sample_turn("b")], with_gaps) == [200]
  expect starts_at(5, [marked("a", :passed, 5), sample_turn("b")], with_gaps) == [5]
}

test "times hold while the front pair skates, and slip once they're overdue" {
  turns = [sample_turn("a"), sample_turn("b"), sample_turn("c")]
  expect starts_at(each(0, 90, 180), turns) == [0, 180, 360]
  expect starts_at(200, turns) == [20, 200, 380]
  expect starts_at(241, turns) == [61, 241]
  expect starts_at(each(601, 1_000_000_000), turns).is_empty()
}

test "the next turn follows a late mark" {
  expect starts_at(300, [marked("a", :played, 290), sample_turn("b")], with_gaps) == [310]
}

test "a turn that's played out of order holds up the front, but one that's passed doesn't" {
  expect starts_at(200, [sample_turn("a"), marked("b", :played, 200)]) == [200]
  expect starts_at(100, [sample_turn("a"), marked("b", :passed, 100)]) == [0]
}

test "a late request can't use time that has gone" {
  expect starts_at(420, [Turn { ..sample_turn("a"), requested_at: ten_minutes.after(420) }])
    == [420]
  expect starts_at(421, [Turn { ..sample_turn("a"), requested_at: ten_minutes.after(421) }])
    .is_empty()
}

test "a hold only delays the front turn if nothing else delays it for longer" {
  turns = [marked("a", :played, 200), sample_turn("b"), sample_turn("c")]
  (until, expected) = each((100, "200 380"), (241, "241"), (421, ""))
  held = line_up(turns, ten_minutes, ten_minutes.after(until), ten_minutes.after(max(until, 250)))
  expect held.starts.map(start => "{start}").join(" ") == expected
}
