// What the server saves. rules.stet says how it may change, and access.stet who may see and do
// what.
part access
part next_session
part on_ice
part put_back
part rotation
part rotation_claims
part rules
part session_turns
part top_up

import calls
import unicode
import server/backend { User }
import server/members
import server/saved_state
import server/store
import ../share/music { Dance, Music }
import ../share/music_time { MusicTime }
import ../share/session_details { SessionDetails }
import ../share/usual_turns { UsualTurns }
import ./lineup { front_start }
import ./order { Entry, as_listed, has_carried_first, in_rounds }
import ./roles
import ./roles { Role }
import ./turn { Source, Turn, max_waiting_per_pair, played_seconds }

// A form shows the message that follows each `where`.
pub type UserName = Text
  where not it.is_blank() and it.char_count() <= 100, "Enter a name of up to 100 characters."

pub type PairName = Text
  where not it.is_blank() and it.char_count() <= 60, "Enter a name of up to 60 characters."

pub type SkaterIds = List<Text> where it.size <= 2, "A pair has at most two skaters."

// Young skaters may have no accounts, and a coach then makes their requests.
pub data Pair { name: PairName, skater_ids: SkaterIds, is_retired: Bool = false }

pub data PairIndexes { skater: store.Index<Text>, name: store.Index<Text> }

pub PairIndexes is store.Indexes<Text, Pair> {
  fn add_keys(edit self, _id: Text, pair: Pair) {
    if pair.is_retired { return }
    @name.add_unique(unicode.name_key(pair.name))
    if pair.skater_ids.get(0) is some(first) { @skater.add_unique(first) }
    if pair.skater_ids.get(1) is some(second) { @skater.add_unique(second) }
  }
}

pub data UsualRow { turns: UsualTurns }

pub data Absence {}

pub data Session {
  coach_id: Text,
  details: SessionDetails,
  is_finished: Bool = false,

  // Its turns' ids, as they were listed when it was finished. This is none if that was before there
  // was a rotation.
  listed_ids: List<Text>? = none,
}

pub data SessionIndexes { open: store.Index<Moment>, finished: store.Index<Moment> }

pub SessionIndexes is store.Indexes<Text, Session> {
  fn add_keys(edit self, _id: Text, session: Session) {
    starts = session.details.time.starts
    if session.is_finished { @finished.add(starts) } else { @open.add(starts) }
  }
}

pub data TurnIndexes {
  session: store.Index<Text>,
  pair: store.Index<Text>,
  carried_from: store.Index<Text>,
}

// A carried turn has no session while it waits, so it has this key in the index by session.
const carried_key = ""

pub TurnIndexes is store.Indexes<Text, Turn> {
  fn add_keys(edit self, _id: Text, turn: Turn) {
    @session.add(turn.session_id else carried_key)
    @pair.add(turn.pair_id)
    if turn.carried_from is some(source) { @carried_from.add_unique(source) }
  }
}

// The club's tables say where and when young people skate, so they're private to this module.
pub type State {
  // By user id. Others are shown these, and not email addresses.
  pub names: store.Table<Text, UserName> = store.Table(),
  pairs: store.Table<Text, Pair, store.InMemory, PairIndexes> = store.Table(),
  sessions: store.Table<Text, Session, store.InMemory, SessionIndexes> = store.Table(),
  turns: store.Table<Text, Turn, store.InMemory, TurnIndexes> = store.Table(),
  hold: Hold? = none,  // Only the next session needs one.

  // By pair id, for those that have had a turn played or passed in a finished session. The lower
  // the number, the longer ago the pair's latest turn was.
  rotation: store.Table<Text, Int> = store.Table(),
  usual: store.Table<Text, UsualRow> = store.Table(),            // by pair id
  absences: store.Table<(Text, Text), Absence> = store.Table(),  // by session id and pair id
  put_backs: store.Table<Text, PutBackRow> = store.Table(),      // by session id
}

pub State is store.Tables

pub const database = saved_state.Database<State>.new()

// Users sign in with an email address that they've shown is theirs. Their session is in a cookie.
pub const store_options: saved_state.Options = saved_state.Options {
  members: members.Options {
    token_transport: :cookie,
    names: :confirmed_emails,
    top_role: Role.admin.rank(),  // so that an admin who leaves can be removed by another
  },
}

// ## Rows for claims
// These are never compiled, so they show nothing to a query.

pub spec fn State.saved_pair(self, id: Str) -> Pair? { @pairs.row(id) }
pub spec fn State.saved_session(self, id: Str) -> Session? { @sessions.row(id) }
pub spec fn State.saved_turn(self, id: Str) -> Turn? { @turns.row(id) }

pub spec fn State.has_absence(self, session_id: Str, pair_id: Str) -> Bool {
  @absences.row((session_id, pair_id)) is not none
}

pub spec fn State.put_back_id(self, session_id: Str, turn_id: Str) -> Text? {
  row = @put_backs.row(session_id) else return none
  row.ids.get(turn_id)
}

pub spec fn State.has_only_waiting_turns(self, session_id: Str, pair_id: Str) -> Bool {
  every id: Text {
    if @turns.row(id) is some(saved)
        and saved.session_id == session_id
        and saved.pair_id == pair_id {
      saved.outcome is :waiting
    }
  }
}

pub spec fn State.has_same_turns_but(self, before: State, id: Str) -> Bool {
  @turns.differs_only_at(before.turns, id)
}

// ## Changing rows

pub fn State.put_pair(edit self, id: Str, take pair: Pair) { @pairs.put(id, pair) }
pub fn State.put_session(edit self, id: Str, take session: Session) { @sessions.put(id, session) }

pub fn State.add_session(edit self, id: Str, take session: Session) {
  @sessions.insert(id, session)
}

pub fn State.add_turn(edit self, turn: Turn) { @turns.insert(turn.id, turn) }
pub fn State.put_turn(edit self, id: Str, take turn: Turn) { @turns.put(id, turn) }
pub fn State.remove_turn(edit self, id: Str) { @turns.remove(id) }

pub fn State.put_usual_turns(edit self, pair_id: Str, take turns: UsualTurns) {
  @usual.put(pair_id, UsualRow { turns })
}

pub fn State.remove_from_pair(edit self, user_id: Str) {
  (id, pair) = @pairs.find(it => it.skater, user_id) else return
  @pairs.put(id, Pair { ..pair, skater_ids: pair.skater_ids.filter(other => other != user_id) })
}

pub fn State.remove_session(edit self, id: Str) {
  @remove_waiting_turns(@turns.all_with_key(it => it.session, id).keys())
  for key in @absences.all().under(id).keys() { @absences.remove(key) }
  @forget_put_backs(id)
  @sessions.remove(id)
}

pub fn State.add_absence(edit self, session_id: Str, pair_id: Str) {
  claim every id: Text {
    if (old @turns).row(id) is some(was)
        and was.session_id == session_id
        and was.outcome is :waiting
        and was.pair_id == pair_id {
      @turns.row(id) is none
    } else {
      @turns.row(id) == (old @turns).row(id)
    }
  }

  claim if old @is_valid()
      and @saved_pair(pair_id) is not none
      and (old self).has_only_waiting_turns(session_id, pair_id) {
    @is_valid()
  }

  @remove_waiting_turns(@turn_ids_where(session_id, turn => turn.pair_id == pair_id))
  @absences.put((session_id, pair_id), Absence {})
}

pub fn State.remove_absence(edit self, session_id: Str, pair_id: Str) {
  @absences.remove((session_id, pair_id))
}

// Removes all that a pair has yet to do. Its past stays.
pub fn State.remove_plans_of(edit self, pair_id: Str) {
  @usual.remove(pair_id)
  for id in @sessions.all_by(it => it.open).keys() { @remove_absence(id, pair_id) }
  @remove_waiting_turns(@turns.all_with_key(it => it.pair, pair_id).keys())
}

// This leaves out carried turns that are waiting, since those have no session.
fn State.turn_ids_where(self, session_id: Str, is_wanted: pure fn(Turn) -> Bool) -> List<Text> {
  claim every id: Text {
    result.has(id)
      == (@turns.row(id) is some(saved) and saved.session_id == session_id and is_wanted(saved))
  }

  @turns
    .all_with_key(it => it.session, session_id)
    .to_list()
    .filter(row => row.1.session_id == session_id and is_wanted(row.1))
    .map(row => row.0)
}

fn State.remove_waiting_turns(edit self, ids: [Text]) {
  claim every key: Text {
    if ids.has(key) and (old @turns).row(key)?.outcome == :waiting {
      @turns.row(key) is none
    } else {
      @turns.row(key) == (old @turns).row(key)
    }
  }

  spec original = self
  for done, id in ids {
    invariant every key: Text {
      if ids[..done].has(key) and original.turns.row(key)?.outcome == :waiting {
        @turns.row(key) is none
      } else {
        @turns.row(key) == original.turns.row(key)
      }
    }

    if @turns.get(id)?.outcome == :waiting { @turns.remove(id) }
  }
}
