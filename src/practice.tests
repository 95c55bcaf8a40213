// A session for scenes that go by the clock. Turns are three minutes.
import server/scenarios { TestClient, wait }
import ../share/music_time { Minutes }
import ./board { Board }
import ./club { details_at, list_of, mark_as, new_coach, new_pair, new_session, not_ready, request }
import ./state { PairName }

// One session of a club, which starts `offset` after the scene does.
pub data Practice { coach: TestClient, pair_ids: Map<Text, Text>, id: Text, offset: Duration }

// The pairs in `names` ask in that order, before a start at 9:00 on Tuesday. The club has A to D
// even if they don't ask.
pub fn Practice.new(names: Str, minutes: Minutes = 10) -> Practice {
  coach = new_coach()
  pairs = Set.of("A B C D {names}".words().list().map(name => Text(name))).into_list()
  pair_ids = Map.of(pairs, name => (name, new_pair(coach, PairName(name))))
  practice = Practice { id: new_session(coach, 24h, minutes), coach, pair_ids, offset: 24h }
  practice.ask(names)
  practice
}

// The same for a session on the following day.
pub fn Practice.following(self, names: Str) -> Practice {
  practice = Practice { ..self, id: new_session(@coach, @offset + 24h), offset: @offset + 24h }
  practice.ask(names)
  practice
}

pub fn Practice.pair(self, name: Str) -> Text { @pair_ids.get(name) else panic("no such pair") }

pub fn Practice.ask(self, names: Str) {
  for name in names.words() { request(@coach, @id, @pair(name)) }
}

pub fn Practice.time(self, elapsed: Duration) -> Moment {
  details_at(@offset + elapsed).time.starts
}

pub fn Practice.wait_until(self, elapsed: Duration) { wait(@time(elapsed) - Clock.now()) }
pub fn Practice.shown(self) -> Board { @coach.send(Server.board.of_session(@id)) }
pub fn Practice.list(self) -> Text { list_of(@coach, @id) }
pub fn Practice.put_back(self, wanted: Str) { not_ready(@coach, @id, wanted) }

pub fn Practice.play(self, labels: Str) {
  for wanted in labels.words() { mark_as(@coach, @id, wanted, :played) }
}

pub fn Practice.expects(self, times: [Duration]) -> Bool {
  @shown().above.map(it => it.at) == times.map(it => some(@time(it)))
}
