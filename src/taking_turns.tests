// The order of the list, from one session to the next. Each turn is three minutes long.
import calls { Edit }
import test_tabs { css }
import server/scenarios { TestClient, move_clock, wait }
import ../share/music_time { Minutes }
import ./board { ListedTurn }
import ./club {
  cancel_session, details_at, done_of, finish_session, label, list_of, mark_as, new_coach, new_pair,
  new_session, request, withdraw_turn,
}
import ./main { play }
import ./marks { Mark }
import ./sessions
import ./state { PairName }

with scenarios

// A club whose pairs are A to H, and the session that's next.
data Rink { coach: TestClient, pair_ids: Map<Text, Text>, minutes: Minutes, id: Text }

fn Rink.new(minutes: Minutes = 60) -> Rink {
  coach = new_coach()
  pair_ids =
    Map.of("A B C D E F G H".words().list(), name => (Text(name), new_pair(coach, PairName(name))))
  Rink { coach, pair_ids, minutes, id: new_session(coach, 24h, minutes) }
}

fn Rink.list(self) -> Text { list_of(@coach, @id) }

fn Rink.turns_where(self, is_wanted: fn(ListedTurn) -> Bool) -> Text {
  shown = @coach.send(Server.board.of_session(@id))
  (shown.above + shown.below).filter(is_wanted).map(label).join(" ")
}

fn Rink.carried(self) -> Text { @turns_where(it => it.is_carried) }
fn Rink.left_unplayed(self) -> Text { @turns_where(it => it.is_left_unplayed) }

fn Rink.ask(self, names: Str) {
  for name in names.words() {
    request(@coach, @id, @pair_ids.get(name) else panic("no such pair"))
  }
}

fn Rink.start(self) { @coach.send(Server.sessions.start_now(@id)) }

fn Rink.mark(self, labels: Str, chosen: Mark = :played) {
  for wanted in labels.words() { mark_as(@coach, @id, wanted, chosen) }
}

// Posts another in its place, and returns the id of the one that was finished.
fn Rink.finish(edit self) -> Text {
  finish_session(@coach, @id)
  replace(edit @id, new_session(@coach, 24h, @minutes))
}

fn Rink.run(edit self, played: Str) {
  @start()
  @mark(played)
  _ = @finish()
}

// Before each session, every pair asks until it has as many turns waiting as it wants, and then all
// that's above the line is played. Returns the lists.
fn Rink.run_season(edit self, sessions: Int, wanted: [(Str, Int)]) -> List<Text> {
  var lists = List<Text>()
  for _ in 0..sessions {
    for (name, count) in wanted {
      for _ in count_of(@list(), name)..count { @ask(name) }
    }

    list = @list()
    @run(list.cut('|').0)
    lists.push(list)
  }

  lists
}

fn count_of(list: Str, name: Str) -> Int { list.words().list().count(it => it.starts_with(name)) }
fn above_the_line(lists: [Text]) -> Text { lists.map(list => list.cut('|').0).join("") }

test "four pairs share three turns evenly, however many they ask for" {
  play(() => {
    var rink = Rink(minutes: 10)
    wanted = each(1, 2)
    lists = rink.run_season(12, [("A", wanted), ("B", wanted), ("C", wanted), ("D", 1)])
    if wanted == 1 {
      expect lists[..4] == ["A1 B1 C1 | D1", "D1 A1 B1 | C1", "C1 D1 A1 | B1", "B1 C1 D1 | A1"]
    }

    expect above_the_line(lists) == "A1 B1 C1 D1 ".repeat(9)
  })
}

test "eight pairs that each want two turns skate equally often, with room for eleven" {
  set_time_limit(2m)
  play(() => {
    var rink = Rink(minutes: 33)
    names = "A B C D E F G H".words().list()
    skated = above_the_line(rink.run_season(16, names.map(name => (name, 2))))
    expect names.map(name => count_of(skated, name)) == List.filled(8, 22)
  })
}

test "a pair that had its turn isn't put at the front by one that's carried" {
  play(() => {
    var rink = Rink()
    rink.ask("A A B B C")
    expect rink.list() == "A1 B1 C1 A2 B2 |"
    rink.run("A1 B1 C1 A2")
    rink.ask("A A C")
    expect rink.list() == "B1 C1 A1 A2 |"
    expect rink.carried() == "B1" and rink.left_unplayed() == ""
  })
}

test "a pass counts as a turn, in the place where it was listed, whenever it was marked" {
  play(() => {
    var rink = Rink()
    rink.ask("B A A")
    rink.start()
    rink.mark("A1", each(:passed, :played))
    rink.mark("B1")
    _ = rink.finish()
    rink.ask("B")
    expect rink.list() == "B1 A1 |"
  })
}

test "pairs left unplayed go first, then new pairs, and then the rest" {
  play(() => {
    var rink = Rink()
    rink.ask("A B C D A")
    expect rink.list() == "A1 B1 C1 D1 A2 |"
    rink.run("A1 B1 C1")
    rink.ask("C B E")
    expect rink.list() == "D1 E1 A1 B1 C1 |"
    expect rink.carried() == "D1 A1" and rink.left_unplayed() == "D1"
    withdraw_turn(rink.coach, rink.id, "D1")
    rink.ask("D")
    expect rink.list() == "E1 D1 A1 B1 C1 |" and rink.left_unplayed() == ""
  })
}

test "a pair that was left unplayed keeps its place until it withdraws all its carried turns" {
  play(() => {
    var rink = Rink()
    rink.ask("B A A B C")
    rink.run("")
    rink.ask("D B")
    withdraw_turn(rink.coach, rink.id, "B1")
    expect rink.list() == "B1 A1 C1 D1 B2 A2 |"
    withdraw_turn(rink.coach, rink.id, "B1")
    expect rink.list() == "A1 C1 D1 B1 A2 |"
  })
}

test "a turn that's asked for after the start goes to the back of its round" {
  play(() => {
    var rink = Rink()
    rink.ask("A B")
    rink.run("A1 B1")
    rink.ask("B B A")
    rink.start()
    rink.ask("C A")
    expect rink.list() == "A1 B1 C1 B2 A2 |"
  })
}

test "a turn that's carried into a session that has begun isn't late" {
  play(() => {
    var rink = Rink()
    rink.start()
    rink.ask("A A B")
    rink.mark("A1")
    next = new_session(rink.coach, 2h, 60)
    request(rink.coach, next, new_pair(rink.coach, "New"))
    wait(121m)
    request(rink.coach, next, new_pair(rink.coach, "Late"))
    _ = rink.finish()
    expect list_of(rink.coach, next) == "B1 New1 A1 Late1 |"
  })
}

test "whether a turn is late goes by the start that its session has now" {
  play(() => {
    var rink = Rink()
    rink.ask("A B")
    rink.run("A1 B1")
    rink.start()
    rink.ask("B A")
    expect rink.list() == "B1 A1 |"
    rink.start()
    expect rink.list() == "A1 B1 |"
  })
}

test "the session that was finished earlier is longer ago, whatever the clock said" {
  play(() => {
    var rink = Rink()
    wait(30m)
    rink.ask("A")
    rink.run("A1")
    if each(true, false) { move_clock(-20m) }
    rink.ask("B")
    _ = rink.coach.send(
      Server.sessions.change(rink.id, Edit.of(details_at(24h, 60), details_at(0m, 60)))
    )
    rink.mark("B1")
    _ = rink.finish()
    rink.ask("B A")
    expect rink.list() == "A1 B1 |"
  })
}

test "canceling a session changes nobody's place" {
  play(() => {
    var rink = Rink()
    rink.ask("A B C D B")
    rink.run("B1 A1")
    later = new_session(rink.coach, 48h, 60)
    rink.ask("A E")
    expect rink.list() == "C1 D1 E1 A1 B1 |"
    cancel_session(rink.coach, replace(edit rink.id, later))
    rink.ask("A E")
    expect rink.list() == "C1 D1 E1 A1 B1 |"
  })
}

test "a finished session keeps its list as the rotation moves on" {
  play(() => {
    var rink = Rink()
    rink.ask("A B")
    rink.run("A1 B1")
    rink.ask("B B A C")
    rink.start()
    rink.mark("B1 C1")
    id = rink.finish()
    expect done_of(rink.coach, id) == "C1 A1 B1 B2"
    rink.run("A1")
    expect done_of(rink.coach, id) == "C1 A1 B1 B2"
  })
}

// ## Through the page

test "the screen says who was left unplayed, what was carried, and how the order works"
    with test_tabs {
  play(() => {
    var rink = Rink()
    rink.ask("A A B")
    rink.run("A1")
    rink.ask("B")
    rink.start()
    rink.ask("B")
    tab = rink.coach.open_tab("/sessions/{rink.id}")
    expect tab.texts(css(".turns .name > *")) == [
      "B", "Left unplayed last time",
      "A", "Carried over",
      "B", "Second turn", "Left unplayed last time",
      "B", "Third turn",
    ]
    expect tab.has_text(
      css(".order"),
      "then new pairs, then whoever's last turn was longest ago. A turn",
    )

    (pair, is_warned) = each(("A", false), ("B", true))
    tab.click("More for {pair}, turn 1")
    tab.click("Withdraw the turn")
    expect tab.has_text(css("dialog"), "no longer put at the front") == is_warned
    tab.visit("/sessions/{new_session(rink.coach, 48h)}")
    expect tab.is_visible("This order may change as earlier sessions are finished.")
  })
}
