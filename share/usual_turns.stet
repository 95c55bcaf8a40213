// The turns that a pair wants in every session, in order.
import ./music { Music }

pub const max_usual_turns = 4

// The page makes up the id, by which it follows a row as two people edit the list.
pub data UsualTurn { key id: Int, music: Music }

pub type UsualTurns = List<UsualTurn>
  where it.size <= max_usual_turns and has_distinct_ids(it),
    "A pair can have up to four usual turns."

fn has_distinct_ids(turns: [UsualTurn]) -> Bool {
  turns.all(turn => turns.count(it => it.id == turn.id) == 1)
}
