// Short ways for a scene to make one call, as whoever it chooses. practice.tests builds a whole
// club from these.
import calls { Edit, Seen }
import time
import server/scenarios { TestClient }
import ../share/music { Dance, Length, Music, MusicTitle, Seconds }
import ../share/music_time { Minutes, MusicTime }
import ../share/session_details { SessionDetails }
import ../share/usual_turns { UsualTurn, UsualTurns }
import ./board { ListedTurn, SessionCard, TurnCard }
import ./closing
import ./marks { Mark }
import ./pairs { PairDetails }
import ./people { invited }
import ./requests
import ./sessions
import ./state { PairName }
import ./usual

pub data Skater { client: TestClient, id: Text, pair_id: Text }

pub fn new_coach(name: Str = "Cora") -> TestClient { invited(name, :coach).0 }

// Gives someone an account, and puts them in a new pair.
pub fn new_skater(coach: TestClient, name: Str, pair: PairName) -> Skater {
  (client, id) = invited(name)
  pair_id = coach.send(Server.pairs.add(PairDetails { name: pair, skater_ids: [id] }))
  Skater { client, id, pair_id }
}

// Adds a pair that has no accounts, and returns its id.
pub fn new_pair(coach: TestClient, name: PairName) -> Text {
  coach.send(Server.pairs.add(PairDetails { name, skater_ids: [] }))
}

pub fn retire_pair(coach: TestClient, id: Str) {
  listed = coach.send(Server.pairs.list()).first_where(it => it.id == id)
    else panic("that pair isn't listed")
  coach.send(Server.pairs.retire(id, Seen.of(listed.details)))
}

// `offset` is from 9:00 UTC on Monday, March 1, which is when a scene begins.
pub fn details_at(offset: Duration, minutes: Minutes = 10) -> SessionDetails {
  nine = time.parse("2027-03-01T09:00:00Z") else panic("that's a time")
  SessionDetails {
    title: "Practice",
    time: MusicTime { starts: nine + offset, minutes, changeover: 0 },
    note: "",
  }
}

pub fn new_session(coach: TestClient, offset: Duration, minutes: Minutes = 10) -> Text {
  coach.send(Server.sessions.post(details_at(offset, minutes), []))
}

pub fn free_dance(seconds: Seconds) -> Music {
  Music { dance: :free, title: "", length: Length { seconds } }
}

pub fn request(who: TestClient, session_id: Str, pair_id: Str, seconds: Seconds = 180) {
  who.send(Server.requests.add(session_id, pair_id, free_dance(seconds)))
}

// Reads "rhythm pattern:Waltz" as a rhythm dance with no title, and then a pattern dance.
pub fn pieces(text: Str) -> List<Music> {
  text.words().list().map(word => {
    (dance, title) = word.cut(':')
    Music {
      dance: Dance.from_name(dance) else panic("that's a dance"),
      title: MusicTitle(title else ""),
      length: Length { seconds: 180 },
    }
  })
}

pub fn usual_of(text: Str) -> UsualTurns { as_usual(pieces(text)) }

fn as_usual(chosen: [Music]) -> UsualTurns {
  var turns = List<UsualTurn>()
  for id, music in chosen { turns.push(UsualTurn { id, music }) }

  UsualTurns(turns)
}

pub fn save_usual(who: TestClient, pair_id: Str, text: Str) {
  save_music(who, pair_id, pieces(text))
}

pub fn save_music(who: TestClient, pair_id: Str, chosen: [Music]) {
  saved = who.send(Server.usual.of_pair(pair_id)).turns
  _ = who.send(Server.usual.save(pair_id, Edit.of(saved, as_usual(chosen))))
}

// The music of a pair's waiting turns, as `pieces` reads it.
pub fn music_in(who: TestClient, session_id: Str, pair: Str) -> Text {
  shown = who.send(Server.board.of_session(session_id))
  (shown.above + shown.below)
    .filter(it => it.pair == pair)
    .map(listed => {
      Music { dance, title, .. } = listed.card.music
      if title.is_empty() { Text(dance.name) } else { "{dance.name}:{title}" }
    })
    .join(" ")
}

// The second turn of the pair "A" is "A2".
pub fn label(listed: ListedTurn) -> Text { "{listed.pair}{listed.round}" }

// The waiting turns, with a bar for the line, as in "A1 B1 | A2".
pub fn list_of(who: TestClient, session_id: Str) -> Text {
  shown = who.send(Server.board.of_session(session_id))
  (shown.above.map(label) + ["|"] + shown.below.map(label)).join(" ")
}

// The turns that aren't waiting, which in a finished session is all of them.
pub fn done_of(who: TestClient, session_id: Str) -> Text {
  who.send(Server.board.of_session(session_id)).done.map(label).join(" ")
}

// The labels of the turns that pass this test, whether they're waiting or not.
pub fn turns_where(who: TestClient, session_id: Str, is_wanted: fn(ListedTurn) -> Bool) -> Text {
  shown = who.send(Server.board.of_session(session_id))
  (shown.above + shown.below + shown.done).filter(is_wanted).map(label).join(" ")
}

pub fn card_of(who: TestClient, session_id: Str, wanted: Str) -> TurnCard {
  shown = who.send(Server.board.of_session(session_id))
  (shown.above + shown.below + shown.done).first_where(it => label(it) == wanted)?.card
    else panic("that turn isn't listed")
}

pub fn withdraw_turn(who: TestClient, session_id: Str, wanted: Str) {
  who.send(Server.requests.withdraw(Seen.of(card_of(who, session_id, wanted))))
}

pub fn change_music(who: TestClient, id: Str, wanted: Str, music: Music) {
  card = card_of(who, id, wanted)
  _ = who.send(Server.requests.change(card.id, Edit.of(card.music, music)))
}

pub fn mark_as(who: TestClient, session_id: Str, wanted: Str, chosen: Mark) {
  who.send(Server.marks.mark(session_id, Seen.of(card_of(who, session_id, wanted)), chosen))
}

pub fn undo_mark(who: TestClient, session_id: Str, wanted: Str) {
  who.send(Server.marks.undo(session_id, Seen.of(card_of(who, session_id, wanted))))
}

pub fn not_ready(who: TestClient, session_id: Str, wanted: Str) {
  who.send(Server.marks.put_back(session_id, card_of(who, session_id, wanted).id))
}

pub fn seen_session(who: TestClient, id: Str) -> Seen<SessionCard> {
  Seen.of(who.send(Server.board.of_session(id)).session)
}

pub fn finish_session(who: TestClient, id: Str) {
  who.send(Server.closing.finish(seen_session(who, id)))
}

pub fn cancel_session(who: TestClient, id: Str) {
  who.send(Server.closing.cancel(seen_session(who, id)))
}
