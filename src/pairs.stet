// The club's pairs. Putting someone in a pair is how a coach lets them in.
import calls { Edit, Seen }
import fields
import unicode
import server/backend { Staff, Tx, User }
import ./account
import ./roles
import ./state { database, Member, Pair, PairName, State }
import ./turn { Turn, played_seconds }

pub type SkaterIds = state.SkaterIds

pub data PairDetails { name: PairName, skater_ids: SkaterIds }
pub data Share { played: Int, passed: Int, unplayed: Int, seconds: Int }

pub data ListedPair {
  key id: Text,
  details: PairDetails,
  skaters: Text,
  share: Share,
  is_mine: Bool,
}

pub ListedPair is fields.Fields

pub fn Share.new(turns: [Turn]) -> Share {
  Share {
    played: turns.count(turn => turn.outcome is :played),
    passed: turns.count(turn => turn.outcome is :passed),
    unplayed: turns.count(turn => turn.outcome is :unplayed),
    seconds: played_seconds(turns),
  }
}

fn PairDetails.new(pair: Pair) -> PairDetails {
  PairDetails { name: pair.name, skater_ids: pair.skater_ids }
}

export query list(user: User, db: State) -> List<ListedPair> {
  member = db.member(user)
  recent = db.finished_session_ids(member, limit: 10).flat_map(id => db.turns_in(member, id))
  db.active_pairs(member).map(((id, pair)) => ListedPair {
    id,
    details: PairDetails(pair),
    skaters: pair.skater_ids.map(skater_id => account.name_of(db, skater_id)).join(" and "),
    share: Share(recent.filter(turn => turn.pair_id == id)),
    is_mine: member.skates_in(pair),
  })
}

pub data Unpaired { id: Text, name: Text, is_coach: Bool }

// Those who could be put in a pair.
export query unpaired(staff: Staff) -> List<Unpaired> {
  coach = database.state().coach(User.of_staff(staff))
  accounts = database.members().list().items
  free = accounts.filter(it => not it.disabled and not database.state().is_in_a_pair(coach, it.id))
  free.map(it => Unpaired {
    id: it.id,
    name: account.name_of(database.state(), it.id),
    is_coach: roles.is_coach(it.role),
  })
}

export mutation add(user: User, edit db: State, edit tx: Tx, details: PairDetails) -> Text {
  id = tx.new_id()
  save(edit db, db.coach(user), id, details)
  id
}

export mutation change(
  user: User,
  edit db: State,
  id: Text,
  edited: Edit<PairDetails>,
) -> PairDetails {
  coach = db.coach(user)
  details = edited.over(PairDetails(db.active_pair(coach, id)))
  save(edit db, coach, id, details)
  details
}

export mutation retire(user: User, edit db: State, id: Text, seen: Seen<PairDetails>) {
  coach = db.coach(user)
  pair = db.active_pair(coach, id)
  seen.check_unchanged(PairDetails(pair))
  db.put_pair(id, Pair { ..pair, is_retired: true })
  db.remove_plans_of(id)
}

fn save(edit db: State, coach: Member, id: Str, details: PairDetails) {
  PairDetails { name, skater_ids } = details
  if not skater_ids.all(skater_id => db.names.has(skater_id)) {
    fail calls.invalid("One of those skaters no longer has an account.")
  }

  if skater_ids is [first, second] and first == second {
    fail calls.invalid("Choose two different skaters.")
  }

  for (other_id, other) in db.active_pairs(coach) {
    if other_id != id { check_apart(db, details, other) }
  }

  db.put_pair(id, Pair { name, skater_ids })
}

fn check_apart(db: State, details: PairDetails, other: Pair) {
  if unicode.name_key(other.name) == unicode.name_key(details.name) {
    fail calls.invalid("Another pair has that name.")
  }

  if details.skater_ids.first_where(id => other.skater_ids.has(id)) is some(id) {
    fail calls.invalid("{account.name_of(db, id)} already skates in {other.name}.")
  }
}
