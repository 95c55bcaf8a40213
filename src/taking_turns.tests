// The order of the list, from one session to the next. Each turn is three minutes long.
import test_tabs { css }
import server/scenarios { move_clock, wait }
import ../share/music_time { Minutes }
import ./main { play }
import ./practice { Practice }

with scenarios

// Before each session of a new club, every pair asks until it has as many turns waiting as it
// wants, and then all that's above the line is played. Returns the lists.
fn lists_over(sessions: Int, minutes: Minutes, wanted: [(Str, Int)]) -> List<Text> {
  var practice = Practice("", minutes, pairs: "A B C D E F G H"), lists = List<Text>()
  for _ in 0..sessions {
    for (name, count) in wanted {
      for _ in count_of(practice.list(), name)..count { practice.ask(name) }
    }

    lists.push(practice.run_to_the_line())
    practice = practice.following("", minutes)
  }

  lists
}

fn count_of(list: Str, name: Str) -> Int { list.words().list().count(it => it.starts_with(name)) }
fn above_the_line(lists: [Text]) -> Text { lists.map(list => list.cut('|').0).join("") }

test "four pairs share three turns evenly, however many they ask for" {
  play(() => {
    wanted = each(1, 2)
    lists = lists_over(12, 10, [("A", wanted), ("B", wanted), ("C", wanted), ("D", 1)])
    if wanted == 1 {
      expect lists[..4] == ["A1 B1 C1 | D1", "D1 A1 B1 | C1", "C1 D1 A1 | B1", "B1 C1 D1 | A1"]
    }

    expect above_the_line(lists) == "A1 B1 C1 D1 ".repeat(9)
  })
}

test "eight pairs that each want two turns skate equally often, with room for eleven" {
  set_time_limit(2m)
  play(() => {
    names = "A B C D E F G H".words().list()
    skated = above_the_line(lists_over(16, 33, names.map(name => (name, 2))))
    expect names.map(name => count_of(skated, name)) == List.filled(8, 22)
  })
}

test "a pair that had its turn isn't put at the front by one that's carried" {
  play(() => {
    first = Practice("A A B B C", 60)
    expect first.list() == "A1 B1 C1 A2 B2 |"
    first.run("A1 B1 C1 A2")
    second = first.following("A A C", 60)
    expect second.list() == "B1 C1 A1 A2 |"
    expect second.carried() == "B1" and second.left_unplayed() == ""
  })
}

test "a pass counts as a turn, in the place where it was listed, whenever it was marked" {
  play(() => {
    first = Practice("B A A", 60)
    first.start_now()
    if each(true, false) { first.pass("A1") } else { first.play("A1") }
    first.play("B1")
    first.finish()
    expect first.following("B", 60).list() == "B1 A1 |"
  })
}

test "pairs left unplayed go first, then new pairs, and then the rest" {
  play(() => {
    first = Practice("A B C D A", 60, pairs: "A B C D E")
    expect first.list() == "A1 B1 C1 D1 A2 |"
    first.run("A1 B1 C1")
    second = first.following("C B E", 60)
    expect second.list() == "D1 E1 A1 B1 C1 |"
    expect second.carried() == "D1 A1" and second.left_unplayed() == "D1"
    second.withdraw("D1")
    second.ask("D")
    expect second.list() == "E1 D1 A1 B1 C1 |" and second.left_unplayed() == ""
  })
}

test "a pair that was left unplayed keeps its place until it withdraws all its carried turns" {
  play(() => {
    first = Practice("B A A B C", 60)
    first.run("")
    second = first.following("D B", 60)
    second.withdraw("B1")
    expect second.list() == "B1 A1 C1 D1 B2 A2 |"
    second.withdraw("B1")
    expect second.list() == "A1 C1 D1 B1 A2 |"
  })
}

test "a turn that's asked for after the start goes to the back of its round" {
  play(() => {
    first = Practice("A B", 60)
    first.run("A1 B1")
    second = first.following("B B A", 60)
    second.start_now()
    second.ask("C A")
    expect second.list() == "A1 B1 C1 B2 A2 |"
  })
}

test "a turn that's carried into a session that has begun isn't late" {
  play(() => {
    first = Practice("", 60, pairs: "A B New Late")
    first.start_now()
    first.ask("A A B")
    first.play("A1")
    second = first.following("New", 60)
    second.wait_until("9:01")
    second.ask("Late")
    first.finish()
    expect second.list() == "B1 New1 A1 Late1 |"
  })
}

test "whether a turn is late goes by the start that its session has now" {
  play(() => {
    first = Practice("A B", 60)
    first.run("A1 B1")
    second = first.following("", 60)
    second.start_now()
    second.ask("B A")
    expect second.list() == "B1 A1 |"
    second.start_now()
    expect second.list() == "A1 B1 |"
  })
}

test "the session that was finished earlier is longer ago, whatever the clock said" {
  play(() => {
    first = Practice("", 60)
    wait(30m)
    first.ask("A")
    first.run("A1")
    second = first.following("", 60)
    if each(true, false) { move_clock(-20m) }
    second.ask("B")
    second.change(offset: 0m)
    second.play("B1")
    second.finish()
    expect second.following("B A", 60).list() == "A1 B1 |"
  })
}

test "canceling a session changes nobody's place" {
  play(() => {
    first = Practice("A B C D B", 60, pairs: "A B C D E")
    first.run("B1 A1")
    second = first.following("A E", 60)
    third = second.following("", 60)
    expect second.list() == "C1 D1 E1 A1 B1 |"
    second.cancel()
    third.ask("A E")
    expect third.list() == "C1 D1 E1 A1 B1 |"
  })
}

test "a finished session keeps its list as the rotation moves on" {
  play(() => {
    first = Practice("A B", 60)
    first.run("A1 B1")
    second = first.following("B B A C", 60)
    second.run("B1 C1")
    third = second.following("", 60)
    expect second.done() == "C1 A1 B1 B2"
    third.run("A1")
    expect second.done() == "C1 A1 B1 B2"
  })
}

test "an undo can leave a pair five turns waiting, and all five are carried" {
  play(() => {
    first = Practice("A A A A", 30, pairs: "A")
    first.play_at("9:03", "A1")
    first.ask("A")
    first.undo("A1")
    expect first.list() == "A1 A2 A3 A4 A5 |"
    expect first.ask("A") fails e
      and e.message == "A pair can have up to 4 turns waiting in a session."
    first.finish()
    expect first.following("", 30).list() == "A1 A2 A3 A4 A5 |"
  })
}

// ## Through the page

test "the screen says who was left unplayed, what was carried, and how the order works"
    with test_tabs {
  play(() => {
    first = Practice("A A B", 60)
    first.run("A1")
    second = first.following("B", 60)
    second.start_now()
    second.ask("B")
    tab = second.coach.open_tab("/sessions/{second.id}")
    expect tab.texts(css(".turns .name > *")) == [
      "B", "Left unplayed last time",
      "A", "Carried over",
      "B", "Second turn", "Left unplayed last time",
      "B", "Third turn",
    ]
    expect tab.has_text(
      css(".order"),
      "then new pairs, then whoever's last turn was longest ago. A turn",
    )

    (pair, is_warned) = each(("A", false), ("B", true))
    tab.click("More for {pair}, turn 1")
    tab.click("Withdraw the turn")
    expect tab.has_text(css("dialog"), "no longer put at the front") == is_warned
    tab.visit("/sessions/{second.following("").id}")
    expect tab.is_visible("This order may change as earlier sessions are finished.")
  })
}
