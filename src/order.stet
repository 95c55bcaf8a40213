// The order in which a session's turns are listed.
import ./turn { Turn }

// `round` is 1 for a pair's first turn of the session, 2 for its second, and so on.
pub data Entry { turn: Turn, round: Int }

// `turns` are in order of priority: those that were carried, and then the rest as they were asked
// for. A turn that has been marked still counts, so passing doesn't bring the next one forward.
pub fn in_rounds(turns: [Turn]) -> List<Entry> {
  // Every turn is listed once, and the rounds come in order.
  claim is_permutation(result.map(entry => entry.turn), turns)
  claim every j in 0..result.size {
    every i in 0..j { result[i].round <= result[j].round }
  }

  // No pair's second turn is ahead of another pair's first. This doesn't rely on `round`.
  claim every j in 0..result.size {
    every i in 0..j {
      if is_repeat(result, i) { is_repeat(result, j) }
    }
  }

  // Within a round, turns keep their order of priority.
  claim every j in 0..result.size {
    every i in 0..j {
      if result[i].round == result[j].round {
        appears_before(turns, result[i].turn, result[j].turn)
      }
    }
  }

  var listed = numbered(turns)
  spec unsorted = listed
  listed.sort_by(entry => entry.round)

  // A turn is a repeat exactly when its round is above 1, and the rounds are sorted.
  proof permutation_all_pairs(listed, unsorted, are_distinct)
  prove every i in 0..listed.size {
    if is_repeat(listed, i) { listed[i].round > 1 }
  }

  prove every entry in listed {
    if entry.round > 1 {
      any other in listed { precedes(other, entry) }
    }
  }

  prove every i in 0..listed.size {
    if listed[i].round > 1 { is_repeat(listed, i) }
  }

  listed
}

// Gives each turn its round. The claims here are what the proofs above rest on.
fn numbered(turns: [Turn]) -> List<Entry> {
  claim identical(result.map(entry => entry.turn), turns)
  claim every entry in result { entry.round >= 1 }
  claim every j in 0..result.size {
    every i in 0..j { are_distinct(result[i], result[j]) }
  }

  claim every entry in result {
    if entry.round > 1 {
      any other in result { precedes(other, entry) }
    }
  }

  var entries = List<Entry>()
  for turn in turns {
    invariant every j in 0..entries.size {
      every i in 0..j {
        if same_pair(entries[i], entries[j]) { precedes(entries[i], entries[j]) }
      }
    }

    previous = entries.last_where(entry => entry.turn.pair_id == turn.pair_id)?.round else 0
    entries.push(Entry { turn, round: previous + 1 })
  }

  entries
}

spec fn same_pair(a: Entry, b: Entry) -> Bool { a.turn.pair_id == b.turn.pair_id }
spec fn precedes(a: Entry, b: Entry) -> Bool { same_pair(a, b) and a.round < b.round }
spec fn are_distinct(a: Entry, b: Entry) -> Bool { not same_pair(a, b) or a.round != b.round }

// Whether the pair at this place in the list has a turn further up it.
spec fn is_repeat(entries: [Entry], at: Int) -> Bool {
  0 <= at < entries.size and any i in 0..at { same_pair(entries[i], entries[at]) }
}
