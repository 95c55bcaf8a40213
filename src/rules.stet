// The rules that every change has to follow, whichever mutation makes it. If one is broken, nothing
// is saved. Those with a `proved require` are also proved for every mutation.
part of state

pub State is saved_state.Stored {
  keeps_members = true
  keeps_jobs = true
  staff_role = Role.coach.rank()  // The lowest rank for an export that takes `Staff`.

  fn rules(before: State, after: State, edit tx: saved_state.Tx) {
    State { names, pairs } = after
    is_coach = roles.is_coach(tx.role)

    only_own_name = names.all_changes(before.names, (member_id, _, _) => member_id == tx.user_id)
    tx.guard_rule("only a coach can set someone else's name", only_own_name or is_coach)

    same_pairs = pairs.all_changes(before.pairs, (_, _, _) => false)
    kept_pairs = tx.keeps_rule("only a coach makes or changes a pair", same_pairs or is_coach)
    proved require kept_pairs
  }
}
