// Putting back a pair that isn't ready. Its turns go to the end of the order of priority, so
// order.stet lists each at the end of its round, and no second turn gets ahead of a first.
part of state

// By turn id, an id that was made when that turn was last put back. Ids sort in the order that
// they're made, so this also says which late requests came first.
pub type PutBackIds = Map<Text, Text>

pub data PutBackRow { ids: PutBackIds }

fn State.put_back_in(self, session_id: Str) -> PutBackIds {
  @put_backs.get(session_id)?.ids else Map()
}

// `turns` are in rotation. Those that tie stay as they are, so a pair's turns keep their own order.
fn with_put_backs(turns: [Turn], starts: Moment, ids: PutBackIds) -> List<Turn> {
  if ids.is_empty() { return turns }
  turns.sorted_by(turn => place_at_back(turn, starts, ids))
}

// Whether a turn has gone to the back, and when.
fn place_at_back(turn: Turn, starts: Moment, ids: PutBackIds) -> (Bool, Text) {
  if ids.get(turn.id) is some(id) { return (true, id) }
  if turn.is_late(starts) { (true, turn.id) } else { (false, "") }
}

// `id` is a new one.
pub fn State.put_pair_back(edit self, session_id: Str, pair_id: Str, id: Str) {
  var ids = @put_back_in(session_id)
  for turn in @turns_as_asked(session_id) {
    if turn.pair_id == pair_id and turn.outcome is :waiting { ids[turn.id] = id }
  }

  @put_backs.put(session_id, PutBackRow { ids })
}

pub fn State.forget_put_backs(edit self, session_id: Str) { @put_backs.remove(session_id) }
