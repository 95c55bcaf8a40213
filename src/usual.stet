// Seeing and saving a pair's usual turns.
import calls { Edit }
import server/backend { Tx, User }
import ../share/usual_turns { UsualTurns }
import ./state { State }

pub data Usual { pair: Text, turns: UsualTurns, may_change: Bool }

export query of_pair(user: User, db: State, pair_id: Text) -> Usual {
  member = db.member(user)
  pair = db.active_pair(member, pair_id)
  Usual {
    pair: pair.name,
    turns: db.usual_turns(member, pair_id),
    may_change: member.speaks_for(pair),
  }
}

// This tops the pair up even if nothing has changed, which brings back a turn that it withdrew.
export mutation save(
  user: User,
  edit db: State,
  edit tx: Tx,
  pair_id: Text,
  edited: Edit<UsualTurns>,
) -> UsualTurns {
  member = db.member(user)
  db.check_speaks_for(member, pair_id)
  turns = edited.over(db.usual_turns(member, pair_id))
  db.put_usual_turns(pair_id, turns)
  db.top_up_pair(edit tx, pair_id)
  turns
}
