import ./club { pieces }
import ./turn { Outcome, sample_turn }

fn turns_of(text: Str, outcome: Outcome = :waiting) -> List<Turn> {
  pieces(text).map(music => Turn { ..sample_turn("a1", outcome: outcome), music })
}

test "a turn stands for one usual turn of its dance, whatever became of it" {
  (usual, outcome) = (pieces("rhythm free rhythm"), each(Outcome.waiting, :played, :passed))
  expect turns_to_add(usual, []) == usual
  expect turns_to_add(usual, turns_of("rhythm:Other", outcome)) == pieces("free rhythm")
  expect turns_to_add(usual, turns_of("free free", outcome)) == pieces("rhythm rhythm")
  expect turns_to_add([], turns_of("free", outcome)).is_empty()
}

test "the same title is matched first, and the rest take the earliest left" {
  usual = pieces("pattern:Waltz pattern:Tango pattern:Blues")
  expect turns_to_add(usual, turns_of(each("pattern:Tango", "pattern:tango")))
    == pieces("pattern:Waltz pattern:Blues")
  expect turns_to_add(usual, turns_of("pattern:Polka pattern:Waltz")) == pieces("pattern:Blues")
  expect turns_to_add(usual, turns_of("pattern:Blues pattern:Blues")) == pieces("pattern:Tango")
  expect turns_to_add(usual, turns_of("pattern:Polka pattern:Tango")) == pieces("pattern:Blues")
  expect turns_to_add(usual, turns_of("free:Waltz")) == usual
}

test "turns are added until four are waiting, and marked ones don't count toward that" {
  usual = pieces("rhythm free")
  expect turns_to_add(usual, turns_of("pattern ".repeat(3))) == pieces("rhythm")
  expect turns_to_add(usual, turns_of("pattern ".repeat(each(4, 5)))).is_empty()
  expect turns_to_add(usual, turns_of("pattern ".repeat(4), :played)) == usual
}
