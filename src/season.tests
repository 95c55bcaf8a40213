// Usual turns from one session to the next. Sessions have ten minutes, and turns are three.
import calls { Edit }
import server/scenarios { TestClient, kill, start, wait }
import ./board { ListedTurn }
import ./club {
  cancel_session, details_at, done_of, finish_session, label, list_of, mark_as, music_in, new_coach,
  new_pair, new_session, pieces, request, retire_pair, save_usual, withdraw_turn,
}
import ./main { play }
import ./requests
import ./sessions
import ./state { PairName }
import ./schedule

with scenarios

// The pairs are A to D, and `ids` are its sessions, a day apart.
pub data Season { coach: TestClient, pair_ids: Map<Text, Text>, ids: List<Text> }

// The pairs in `names` save the same usual turns, in that order, before any session is posted.
pub fn Season.new(names: Str, usual: Str, sessions: Int = 4) -> Season {
  coach = new_coach()
  pair_ids = Map.of("A B C D".words().list(), name => (Text(name), new_pair(coach, PairName(name))))
  var season = Season { coach, pair_ids, ids: [] }
  for name in names.words() { save_usual(season.coach, season.pair(name), usual) }
  for day in 1..=sessions { season.ids.push(new_session(season.coach, 24h * day)) }

  season
}

pub fn Season.pair(self, name: Str) -> Text { @pair_ids.get(name) else panic("no such pair") }
pub fn Season.list(self, at: Int) -> Text { list_of(@coach, @ids[at]) }
pub fn Season.music(self, at: Int, name: Str) -> Text { music_in(@coach, @ids[at], name) }
pub fn Season.start(self, at: Int) { @coach.send(Server.sessions.start_now(@ids[at])) }

pub fn Season.turns_where(self, at: Int, is_wanted: fn(ListedTurn) -> Bool) -> Text {
  shown = @coach.send(Server.board.of_session(@ids[at]))
  (shown.above + shown.below).filter(is_wanted).map(label).join(" ")
}

pub fn Season.ask(self, at: Int, name: Str, text: Str) {
  for music in pieces(text) {
    @coach.send(Server.requests.add(@ids[at], @pair(name), music))
  }
}

// Starts a session, plays these turns, and finishes it.
pub fn Season.run(self, at: Int, played: Str) {
  @start(at)
  for wanted in played.words() { mark_as(@coach, @ids[at], wanted, :played) }
  finish_session(@coach, @ids[at])
}

// Plays all that's above the line, and returns the list as it was.
pub fn Season.run_to_the_line(self, at: Int) -> Text {
  list = @list(at)
  @run(at, list.cut('|').0)
  list
}

pub fn Season.move(self, at: Int, starts: Duration) {
  details = @coach.send(Server.board.of_session(@ids[at])).session.details
  _ = @coach.send(Server.sessions.change(@ids[at], Edit.of(details, details_at(starts))))
}

test "four pairs go round with no request by hand, starting in the order they were added" {
  play(() => {
    season = Season("D C B A", "free")
    expect [1, 2, 3].map(at => season.list(at)) == ["|", "|", "|"]
    expect [0, 1, 2, 3].map(at => season.run_to_the_line(at))
      == ["A1 B1 C1 | D1", "D1 A1 B1 | C1", "C1 D1 A1 | B1", "B1 C1 D1 | A1"]
  })
}

test "a carried turn stands for the usual one with its music" {
  play(() => {
    (first, second) = each(("rhythm", "free"), ("pattern:Waltz", "pattern:Tango"))
    season = Season("A B", "{first} {second}")
    expect season.run_to_the_line(0) == "A1 B1 A2 | B2"
    expect season.list(1) == "B1 A1 B2 | A2" and season.music(1, "B") == "{second} {first}"
    expect season.turns_where(1, it => it.is_carried) == "B1"
  })
}

test "carried turns don't pile up over twenty sessions" {
  set_time_limit(2m)
  play(() => {
    season = Season("A B", "rhythm free", sessions: 20)
    var skated = ""
    for at in 0..20 { skated += season.run_to_the_line(at).cut('|').0 }

    expect ["A", "B"].map(name => skated.words().list().count(it => it.starts_with(name)))
      == [30, 30]
    expect season.coach.send(Server.schedule.upcoming()).carried_count == 1
  })
}

test "a request by hand stands for a usual turn, and a withdrawn one returns only on saving" {
  play(() => {
    season = Season("A", "rhythm free")
    season.ask(1, "A", "free:Bolero")
    _ = season.run_to_the_line(0)
    expect season.music(1, "A") == "free:Bolero rhythm"
    withdraw_turn(season.coach, season.ids[1], "A2")
    kill()
    start([])
    season.move(1, 30h)
    cancel_session(season.coach, season.ids[2])
    expect season.music(1, "A") == "free:Bolero"
    save_usual(season.coach, season.pair("A"), "rhythm free")
    expect season.music(1, "A") == "free:Bolero rhythm"
  })
}

test "a top-up stops once four are waiting" {
  play(() => {
    season = Season("A", "rhythm free")
    season.ask(1, "A", "pattern pattern pattern")
    _ = season.run_to_the_line(0)
    expect season.music(1, "A") == "pattern pattern pattern rhythm"
  })
}

// A and B have had a turn in the first session, which isn't finished when the second starts.
fn overrun() -> Season {
  season = Season("A B", "free")
  season.start(0)
  for wanted in ["A1", "B1"] { mark_as(season.coach, season.ids[0], wanted, :played) }
  season.move(1, 1h)
  wait(1h)
  season
}

test "turns that are added as a session becomes the next aren't late, unless its time is over" {
  play(() => {
    season = overrun()
    season.ask(1, "C", "free")
    (delay, expected) = each((0m, "A1 B1 C1 |"), (10m, "| C1"))
    wait(delay)
    finish_session(season.coach, season.ids[0])
    expect season.list(1) == expected
  })
}

test "such a turn goes ahead of one that its own pair asked for late" {
  play(() => {
    season = overrun()
    season.ask(1, "A", "pattern")
    finish_session(season.coach, season.ids[0])
    expect season.list(1) == "A1 B1 A2 |" and season.music(1, "A") == "free pattern"
  })
}

test "a session that stops being the next gives back its added turns" {
  play(() => {
    season = Season("A", "free", sessions: 0)
    (coach, thursday) = (season.coach, new_session(season.coach, 72h))
    request(coach, thursday, season.pair("B"))
    expect list_of(coach, thursday) == "A1 B1 |"
    tuesday = new_session(coach, 24h)
    expect list_of(coach, tuesday) == "A1 |" and list_of(coach, thursday) == "B1 |"
    cancel_session(coach, tuesday)
    expect list_of(coach, thursday) == "B1 A1 |"
  })
}

test "moving a session gives back all that was added, but not what was carried or asked for" {
  play(() => {
    season = Season("A B", "free")
    season.run(0, "A1")
    save_usual(season.coach, season.pair("C"), "rhythm")
    season.ask(1, "D", "free")
    expect season.list(1) == "B1 C1 D1 | A1"
    if each(true, false) { season.move(1, 80h) } else { season.move(2, 30h) }
    expect season.list(1) == "D1 |" and season.list(2) == "B1 C1 A1 |"
    expect season.turns_where(2, it => it.is_carried) == "B1"
    expect done_of(season.coach, season.ids[0]) == "A1 B1"
  })
}

test "only the earliest of a series is topped up, whichever is posted first" {
  play(() => {
    coach = Season("A", "free", sessions: 0).coach
    _ = coach.send(Server.sessions.post(details_at(48h), [details_at(24h).time.starts]))
    expect coach.send(Server.schedule.upcoming()).sessions.map(it => it.above.size) == [1, 0]
  })
}

test "a retired pair has no usual turns" {
  play(() => {
    season = Season("A B", "free")
    retire_pair(season.coach, season.pair("A"))
    expect [0, 1].map(at => season.run_to_the_line(at)) == ["B1 |", "B1 |"]
  })
}
