// Putting back a pair that isn't ready. This records it, and `rank` in rotation.stet then sends its
// turns to the back of their rounds.
part of state

// By turn id, an id that was made when that turn was last put back. Ids sort in the order that
// they're made, so this also says which late requests came first.
pub type PutBackIds = Map<Text, Text>

pub data PutBackRow { ids: PutBackIds }

fn State.put_back_in(self, session_id: Str) -> PutBackIds {
  claim every turn_id: Text { result.get(turn_id) == @put_back_id(session_id, turn_id) }

  @put_backs.get(session_id)?.ids else Map()
}

// `id` is a new one.
pub fn State.put_pair_back(edit self, session_id: Str, pair_id: Str, id: Str) {
  claim identical(self, State { ..old self, put_backs: @put_backs })
  claim if (old self).is_valid() { @has_put_back(old self, session_id, pair_id, id) }

  moved = @turns_as_asked(session_id).filter(it => it.pair_id == pair_id and it.outcome is :waiting)
  var ids = @put_back_in(session_id)
  for done, turn in moved {
    invariant every key: Text {
      ids.get(key)
        == if moved[..done].any(it => it.id == key) { id } else { @put_back_id(session_id, key) }
    }

    ids[turn.id] = id
  }

  @put_backs.put(session_id, PutBackRow { ids })
}

pub fn State.forget_put_backs(edit self, session_id: Str) { @put_backs.remove(session_id) }

// Each turn that the pair has waiting on that list has this id, and no other turn's has changed.
pub spec fn State.has_put_back(
  self,
  before: State,
  session_id: Str,
  pair_id: Str,
  id: Str,
) -> Bool {
  every turn_id: Text {
    if before.turns.row(turn_id) is some(saved)
        and before.is_listed_in(saved, session_id)
        and saved.pair_id == pair_id
        and saved.outcome is :waiting {
      @put_back_id(session_id, turn_id) == id
    } else {
      @put_back_id(session_id, turn_id) == before.put_back_id(session_id, turn_id)
    }
  }
}
