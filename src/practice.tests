// A club of lettered pairs, for scenes about the order and the times. Use this unless a scene has
// to choose who sends each call, for which club.tests has the parts. Add new methods here, and not
// in the file that needs them.
//
// Turns are three minutes. "A B" names two pairs, and "A1 B2" names A's first turn and B's second.
import calls { Edit }
import server/scenarios { TestClient, wait }
import ../share/music_time { Changeover, Minutes }
import ./away
import ./board { Board, ListedTurn }
import ./club {
  cancel_session, details_at, done_of, finish_session, label, list_of, mark_as, music_in, new_coach,
  new_pair, new_session, not_ready, pieces, request, save_usual, turns_where, undo_mark,
  withdraw_turn,
}
import ./pairs { PairDetails }
import ./people { invited }
import ./requests
import ./sessions
import ./state { PairName }

// One session of the club, which was posted to start `offset` after the scene does.
pub data Practice { coach: TestClient, pair_ids: Map<Text, Text>, id: Text, offset: Duration }

// ## Setting up

// A new club, and its session at 9:00 on Tuesday. The pairs in `names` ask in that order, before
// the start. The club has those in `pairs` even if they don't ask.
pub fn Practice.new(names: Str, minutes: Minutes = 10, pairs: Str = "A B C D") -> Practice {
  coach = new_coach()
  pair_ids = add_pairs(coach, "{pairs} {names}")
  practice = Practice { id: new_session(coach, 24h, minutes), coach, pair_ids, offset: 24h }
  practice.ask(names)
  practice
}

// The same club's session on the following day.
pub fn Practice.following(self, names: Str, minutes: Minutes = 10) -> Practice {
  offset = @offset + 24h
  practice = Practice { ..self, id: new_session(@coach, offset, minutes), offset }
  practice.ask(names)
  practice
}

// A new club of the pairs A to D, and its daily sessions from Tuesday on, which are all posted at
// once. Before that, the pairs in `names` save the same usual turns, in that order.
pub fn new_season(names: Str, usual: Str, sessions: Int = 4) -> List<Practice> {
  coach = new_coach()
  pair_ids = add_pairs(coach, "A B C D")
  for name in names.words() {
    save_usual(coach, pair_ids.get(name) else panic("no such pair"), usual)
  }

  List.filled_by(sessions, day => {
    offset = 24h * (day + 1)
    Practice { coach, pair_ids, id: new_session(coach, offset), offset }
  })
}

fn add_pairs(coach: TestClient, names: Str) -> Map<Text, Text> {
  distinct = Set.of(names.words().list().map(name => Text(name))).into_list()
  Map.of(distinct, name => (name, new_pair(coach, PairName(name))))
}

pub fn Practice.pair(self, name: Str) -> Text { @pair_ids.get(name) else panic("no such pair") }

// Gives someone an account, and makes them this pair's one skater.
pub fn Practice.add_skater(self, name: Str, pair: PairName) -> TestClient {
  (client, id) = invited(name)
  saved = PairDetails { name: pair, skater_ids: [] }
  edited = Edit.of(saved, PairDetails { ..saved, skater_ids: [id] })
  _ = @coach.send(Server.pairs.change(@pair(pair), edited))
  client
}

// ## Waiting

// `clock` is a time on the day that the session was posted for, such as "9:03" or "9:19:15".
pub fn Practice.wait_until(self, clock: Str) {
  parts = clock.split(':').list().map(part => part.to_int() else panic("that's a number"))
  elapsed = 1h * (parts[0] - 9) + 1m * parts[1] + 1s * (parts.get(2) else 0)
  wait(@nine_o_clock() + elapsed - Clock.now())
}

fn Practice.nine_o_clock(self) -> Moment { details_at(@offset).time.starts }

// ## What the coach does

pub fn Practice.ask(self, names: Str) {
  for name in names.words() { request(@coach, @id, @pair(name)) }
}

// `music` is as `pieces` in club.tests reads it, such as "rhythm pattern:Waltz".
pub fn Practice.ask_for(self, name: Str, music: Str) {
  for piece in pieces(music) { @coach.send(Server.requests.add(@id, @pair(name), piece)) }
}

pub fn Practice.save_usual(self, name: Str, music: Str) { save_usual(@coach, @pair(name), music) }

pub fn Practice.mark_away(self, names: Str) {
  for name in names.words() { @coach.send(Server.away.mark(@pair(name), [@id])) }
}

pub fn Practice.bring_back(self, names: Str) {
  for name in names.words() { @coach.send(Server.away.take_back(@pair(name), [@id])) }
}

pub fn Practice.withdraw(self, wanted: Str) { withdraw_turn(@coach, @id, wanted) }

pub fn Practice.play(self, labels: Str) {
  for wanted in labels.words() { mark_as(@coach, @id, wanted, :played) }
}

pub fn Practice.play_at(self, clock: Str, wanted: Str) {
  @wait_until(clock)
  @play(wanted)
}

pub fn Practice.pass(self, wanted: Str) { mark_as(@coach, @id, wanted, :passed) }
pub fn Practice.undo(self, wanted: Str) { undo_mark(@coach, @id, wanted) }

pub fn Practice.undo_at(self, clock: Str, wanted: Str) {
  @wait_until(clock)
  @undo(wanted)
}

pub fn Practice.put_back(self, wanted: Str) { not_ready(@coach, @id, wanted) }

// Edits the session, and keeps whatever isn't given. `offset` is from when the scene starts.
pub fn Practice.change(
  self,
  offset: Duration? = none,
  minutes: Minutes? = none,
  changeover: Changeover? = none,
) {
  saved = @shown().session.details
  var details = copy saved
  if offset is some(moved) { details.time.starts = details_at(moved).time.starts }
  details.time.minutes = minutes else saved.time.minutes
  details.time.changeover = changeover else saved.time.changeover
  _ = @coach.send(Server.sessions.change(@id, Edit.of(saved, details)))
}

pub fn Practice.start_now(self) { @coach.send(Server.sessions.start_now(@id)) }
pub fn Practice.finish(self) { finish_session(@coach, @id) }
pub fn Practice.cancel(self) { cancel_session(@coach, @id) }

// Starts the session, plays these turns, and finishes it.
pub fn Practice.run(self, played: Str) {
  @start_now()
  @play(played)
  @finish()
}

// The same for all that's above the line. Returns the list as it was.
pub fn Practice.run_to_the_line(self) -> Text {
  list = @list()
  @run(list.cut('|').0)
  list
}

// ## What the coach sees

pub fn Practice.shown(self) -> Board { @coach.send(Server.board.of_session(@id)) }

// The waiting turns, with a bar for the line, as in "A1 B1 | C1".
pub fn Practice.list(self) -> Text { list_of(@coach, @id) }

// The same with their times, as in "A1 9:00 B1 9:03:20 | C1".
pub fn Practice.timed_list(self) -> Text {
  shown = @shown()
  above = shown.above.map(row => {
    "{label(row)} {@clock_at(row.at else panic("it's above the line"))}"
  })

  (above + ["|"] + shown.below.map(label)).join(" ")
}

fn Practice.clock_at(self, moment: Moment) -> Text {
  seconds = (moment - @nine_o_clock()).ms() / 1000
  expect moment == @nine_o_clock() + 1s * seconds
  rest = if seconds % 60 == 0 { "" } else { ":{(seconds % 60).zero_pad(2)}" }
  "{9 + seconds / 3600}:{(seconds / 60 % 60).zero_pad(2)}{rest}"
}

// The turns that aren't waiting, which once the session is finished is all of them.
pub fn Practice.done(self) -> Text { done_of(@coach, @id) }

// The music of a pair's waiting turns, as `ask_for` takes it.
pub fn Practice.music(self, name: Str) -> Text { music_in(@coach, @id, name) }

// The waiting turns' lengths, as in "3:00 2:50".
pub fn Practice.lengths(self) -> Text {
  shown = @shown()
  (shown.above + shown.below).map(it => "{it.card.music.length}").join(" ")
}

// Who's away, each with the number of turns that are kept for it, as in "A:0 D:1".
pub fn Practice.away(self) -> Text {
  @shown().away.map(it => "{it.name}:{it.kept_count}").join(" ")
}

pub fn Practice.turns_where(self, is_wanted: fn(ListedTurn) -> Bool) -> Text {
  turns_where(@coach, @id, is_wanted)
}

pub fn Practice.carried(self) -> Text { @turns_where(it => it.is_carried) }
pub fn Practice.left_unplayed(self) -> Text { @turns_where(it => it.is_left_unplayed) }
pub fn Practice.labeled_put_back(self) -> Text { @turns_where(it => it.is_put_back) }
