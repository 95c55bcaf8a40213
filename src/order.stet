// The order in which a session's turns are listed.
import ./turn { Turn }

// `round` is 1 for a pair's first turn of the session, 2 for its second, and so on.
pub data Entry { turn: Turn, round: Int }

// `turns` are in order of priority, which rotation.stet sets. A turn that has been marked still
// counts, so passing doesn't bring the next one forward.
pub fn in_rounds(turns: [Turn]) -> List<Entry> {
  // Every turn is listed once, and the rounds come in order.
  claim is_permutation(result.map(entry => entry.turn), turns)
  claim every j in 0..result.size {
    every i in 0..j { result[i].round <= result[j].round }
  }

  // No pair's second turn is ahead of another pair's first. This doesn't rely on `round`.
  claim every j in 0..result.size {
    every i in 0..j {
      if is_repeat(result, i) { is_repeat(result, j) }
    }
  }

  // A round is the count of the pair's turns so far, so the same goes for third turns and so on.
  claim every j in 0..result.size {
    result[j].round == count_of_pair(result[..j], result[j].turn.pair_id) + 1
  }

  // The turns of one round keep their order of priority, and so do those of one pair.
  claim every j in 0..result.size {
    every i in 0..j {
      if result[i].round == result[j].round or same_pair(result[i], result[j]) {
        appears_before(turns, result[i].turn, result[j].turn)
      }
    }
  }

  var listed = numbered(turns)
  spec unsorted = listed
  listed.sort_by(entry => entry.round)

  // A turn is a repeat exactly when its round is above 1, and the rounds are sorted.
  proof permutation_all_pairs(listed, unsorted, are_distinct)
  prove every i in 0..listed.size {
    if is_repeat(listed, i) { listed[i].round > 1 }
  }

  prove every i in 0..listed.size {
    if listed[i].round > 1 { is_repeat(listed, i) }
  }

  prove every j in 0..listed.size {
    listed[j].round == count_of_pair(listed[..j], listed[j].turn.pair_id) + 1
  } by {
    round_is_count(listed, j)
  }

  listed
}

pub fn as_listed(turns: [Turn]) -> List<Turn> { in_rounds(turns).map(entry => entry.turn) }

// Gives each turn its round. The claims here are what the proofs above rest on.
fn numbered(turns: [Turn]) -> List<Entry> {
  claim identical(result.map(entry => entry.turn), turns)
  claim every entry in result { entry.round >= 1 }
  claim skips_no_round(result)
  claim every j in 0..result.size {
    every i in 0..j {
      if same_pair(result[i], result[j]) { precedes(result[i], result[j]) }
    }
  }

  var entries = List<Entry>()
  for turn in turns {
    previous = entries.last_where(entry => entry.turn.pair_id == turn.pair_id)?.round else 0
    entries.push(Entry { turn, round: previous + 1 })
  }

  entries
}

spec fn same_pair(a: Entry, b: Entry) -> Bool { a.turn.pair_id == b.turn.pair_id }
spec fn precedes(a: Entry, b: Entry) -> Bool { same_pair(a, b) and a.round < b.round }
spec fn are_distinct(a: Entry, b: Entry) -> Bool { not same_pair(a, b) or a.round != b.round }

// Whether the pair at this place in the list has a turn further up it.
spec fn is_repeat(entries: [Entry], at: Int) -> Bool {
  0 <= at < entries.size and any i in 0..at { same_pair(entries[i], entries[at]) }
}

pub spec fn has_carried_first(turns: [Turn]) -> Bool {
  every j in 0..turns.size {
    every i in 0..j {
      if turns[j].carried_from is not none { turns[i].carried_from is not none }
    }
  }
}

spec fn count_of_pair(entries: [Entry], pair_id: Str) -> Int {
  entries.count(entry => entry.turn.pair_id == pair_id)
}

spec fn skips_no_round(entries: [Entry]) -> Bool {
  every entry in entries {
    if entry.round > 1 {
      any other in entries { same_pair(other, entry) and other.round == entry.round - 1 }
    }
  }
}

// By induction: a pair's previous turn in a sorted list is in the previous round.
proof fn round_is_count(entries: [Entry], at: Int) {
  require 0 <= at < entries.size
  require skips_no_round(entries), every entry in entries { entry.round >= 1 }
  require every j in 0..entries.size {
    every i in 0..j {
      entries[i].round <= entries[j].round and are_distinct(entries[i], entries[j])
    }
  }

  claim entries[at].round == count_of_pair(entries[..at], entries[at].turn.pair_id) + 1
  decreases at

  if entries[..at].find_last_where(other => same_pair(other, entries[at])) is some(previous) {
    round_is_count(entries, previous)
  }
}
