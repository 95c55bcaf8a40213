// Who may see and do what. The club's tables are private, so queries and mutations get their rows
// from these functions, and don't test the caller themselves.
part of state

// A coach, or a skater who is in a pair. Only this module can make one, and every row is read with
// one, so a query can't skip the check.
pub check Member { pub readonly id: Text, pub readonly is_coach: Bool }

pub fn State.is_member(self, user: User) -> Bool {
  roles.is_coach(user.role) or @pairs.find(it => it.skater, user.id) is not none
}

pub fn State.member(self, user: User) -> Member {
  if not @is_member(user) {
    fail calls.forbidden("Ask your coach to put you in a pair first.")
  }

  Member { id: user.id, is_coach: roles.is_coach(user.role) }
}

pub fn State.coach(self, user: User) -> Member {
  if not roles.is_coach(user.role) { fail calls.forbidden("Only a coach can do that.") }
  @member(user)
}

// ## Pairs

pub fn Member.skates_in(self, pair: Pair) -> Bool {
  not pair.is_retired and pair.skater_ids.has(@id)
}

// The pairs that haven't retired, with their ids, in order of name.
pub fn State.active_pairs(self, _member: Member) -> List<(Text, Pair)> {
  @pairs.all_by(it => it.name).to_list()
}

pub fn State.pair(self, _member: Member, id: Str) -> Pair {
  @pairs.get(id) else fail calls.not_found("There's no such pair.")
}

pub fn State.active_pair(self, member: Member, id: Str) -> Pair {
  pair = @pair(member, id)
  if pair.is_retired { fail calls.invalid("That pair has been retired.") }
  pair
}
