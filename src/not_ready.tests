// Putting back a pair that isn't ready. Turns are three minutes.
import test_tabs { css }
import server/scenarios { TestClient, anonymous, becomes_true, kill, start, wait }
import ../share/music_time { Minutes }
import ./club {
  card_of, change_music, free_dance, list_of, mark_as, new_coach, new_pair, new_session, new_skater,
  not_ready, request, turns_where,
}
import ./main { play }
import ./marks
import ./practice { Practice }
import ./sessions

with scenarios

fn started(names: Str, minutes: Minutes = 30) -> Practice {
  practice = Practice(names, minutes)
  practice.wait_until("9:00")
  practice
}

// A1 B1 C1 | D1, in which A is put back at 9:00:30.
fn a_is_put_back() -> Practice {
  practice = Practice("A B C D")
  practice.wait_until("9:00:30")
  expect practice.list() == "A1 B1 C1 | D1"
  practice.put_back("A1")
  practice
}

test "the pair goes to the end, the times start afresh, and that survives a restart" {
  play(() => {
    practice = a_is_put_back()
    if each(false, true) {
      kill()
      start([])
    }

    expect practice.timed_list() == "B1 9:00:30 C1 9:03:30 D1 9:06:30 | A1"
    expect practice.labeled_put_back() == "A1" and practice.shown().done.is_empty()
  })
}

test "what's put back or asked for afterward goes behind, and latest turns go by that order" {
  play(() => {
    practice = started("A B C")
    for wanted in ["A1", "B1"] { practice.put_back(wanted) }
    expect practice.list() == "C1 A1 B1 |"
    practice.ask("D")
    expect practice.list() == "C1 A1 B1 D1 |" and practice.labeled_put_back() == "A1 B1"
    practice.play("C1 A1 B1 D1")
    practice.finish()
    expect practice.following("A B C D").list() == "C1 A1 B1 | D1"
  })
}

test "a pair goes behind the late requests that are already there, even if its own was late" {
  play(() => {
    (in_time, late) = each(("A", "B C"), ("", "A B C"))
    practice = started(in_time)
    practice.ask(late)
    practice.put_back("A1")
    practice.ask("D A")
    expect practice.list() == "B1 C1 A1 D1 A2 |" and practice.labeled_put_back() == "A1"
  })
}

test "a pair's marked turn stays where it was" {
  play(() => {
    practice = started("A A B B C C")
    practice.play("A1 B1 C1")
    practice.put_back("A2")
    expect practice.list() == "B2 C2 A2 |"
    practice.play("B2 C2 A2")
    practice.finish()
    expect practice.done() == "A1 B1 C1 B2 C2 A2" and practice.labeled_put_back() == ""
  })
}

test "it's for the session's own coach, after the start, while that turn is first of two pairs'" {
  play(() => {
    (cora, dan) = (new_coach(), new_coach("Dan"))
    (ann, id) = (new_skater(cora, "Ann", "A"), new_session(cora, 1h))
    for pair_id in [ann.pair_id, new_pair(cora, "B")] { request(cora, id, pair_id) }
    expect offered(cora, id) == ""
    expect not_ready(cora, id, "A1") fails e and e.message == "This session hasn't started yet."

    wait(1h)
    pressing = Server.marks.put_back(id, card_of(cora, id, "A1").id)
    for other in [copy ann.client, dan] {
      expect offered(other, id) == ""
      expect other.send(pressing) fails e and e.kind is :forbidden
    }

    expect anonymous().send(pressing) fails e and e.kind is :signed_out
    expect offered(cora, id) == "A1"
    cora.send(pressing)
    expect cora.send(pressing) fails e and e.message == "That turn is no longer first."
    expect list_of(cora, id) == "B1 A1 |"
    not_ready(cora, id, "B1")
    expect list_of(cora, id) == "A1 B1 |"
    not_ready(cora, id, "A1")
    expect list_of(cora, id) == "B1 A1 |"

    mark_as(cora, id, "B1", :played)
    request(cora, id, ann.pair_id)
    expect offered(cora, id) == ""
    expect not_ready(cora, id, "A1") fails e and e.message == "No other pair has a turn waiting."
  })
}

fn offered(who: TestClient, id: Str) -> Text { turns_where(who, id, it => it.may_put_back) }

test "it waits for earlier sessions to be finished, and works after the music time is over" {
  play(() => {
    first = Practice("")
    second = first.following("A B")
    second.wait_until("10:00")
    expect offered(second.coach, second.id) == ""
    expect second.put_back("A1") fails e and e.message.contains("An earlier session")
    first.finish()
    expect offered(second.coach, second.id) == "A1"
    second.put_back("A1")
    expect second.list() == "| B1 A1"
  })
}

test "no second turn gets ahead of a first, so each turn goes to the end of its own round" {
  play(() => {
    (names, expected, labeled) = each(
      ("A A A B", "B1 A1 A2 A3 |", "A1 A2 A3"),
      ("A B B", "B1 A1 B2 |", "A1"),
      ("A A B B C", "B1 C1 A1 B2 A2 |", "A1 A2"),
    )
    practice = started(names)
    practice.put_back("A1")
    expect practice.list() == expected and practice.labeled_put_back() == labeled
  })
}

test "the last turn of a round stays first, but its time starts afresh with each press" {
  play(() => {
    practice = started("A B B", 11)
    practice.pass("B1")
    for (pressed, a_minute_later, expected) in [
      ("9:00:30", "9:01:30", "A1 9:00:30 B2 9:03:30 |"),
      ("9:02", "9:03", "A1 9:02 B2 9:05 |"),
    ] {
      practice.wait_until(pressed)
      practice.put_back("A1")
      practice.wait_until(a_minute_later)
      expect practice.timed_list() == expected and practice.labeled_put_back() == "A1"
    }

    practice.ask("C")
    expect practice.timed_list() == "A1 9:02 C1 9:05 B2 9:08 |"
  })
}

test "the new front turn needs its whole length from the time that's left" {
  play(() => {
    practice = started("A B", 10)
    (pressed, expected) = each(("9:07", "B1 | A1"), ("9:07:01", "| B1 A1"))
    practice.wait_until(pressed)
    practice.put_back("A1")
    expect practice.list() == expected
  })
}

test "a pair's turns keep their own order, though its usual turn was added after its request" {
  play(() => {
    first = Practice("")
    second = first.following("B")
    first.save_usual("A", "rhythm")
    first.withdraw("A1")
    second.wait_until("9:00:01")
    second.ask("A")
    first.finish()
    second.put_back("B1")
    expect second.list() == "A1 B1 A2 |" and second.music("A") == "rhythm free"
    second.put_back("A1")
    expect second.list() == "B1 A1 A2 |" and second.music("A") == "rhythm free"
  })
}

test "a turn is still put back once its mark is undone, or the one before it is withdrawn" {
  play(() => {
    practice = started("A A B")
    practice.put_back("A1")
    practice.play("A1")
    expect practice.labeled_put_back() == "A2"
    practice.undo("A1")
    expect practice.list() == "B1 A1 A2 |" and practice.labeled_put_back() == "A1 A2"
    practice.withdraw("A1")
    expect practice.list() == "B1 A1 |" and practice.labeled_put_back() == "A1"
  })
}

test "the next pair is then being called, so it's theirs whose length is fixed" {
  play(() => {
    practice = Practice("A B")
    (ann, bo) = (practice.add_skater("Ann", "A"), practice.add_skater("Bo", "B"))
    practice.wait_until("9:00:30")
    practice.put_back("A1")
    expect change_music(bo, practice.id, "B1", free_dance(120)) fails e and e.kind is :forbidden
    change_music(ann, practice.id, "A1", free_dance(120))
    expect practice.timed_list() == "B1 9:00:30 A1 9:03:30 |"
    expect practice.lengths() == "3:00 2:00" and practice.labeled_put_back() == "A1"
  })
}

// ## Once the session is finished, moved or canceled

// A was put back and never reached, and B, C and D have asked in the next session.
fn a_is_carried() -> Practice {
  first = a_is_put_back()
  first.play("B1 C1 D1")
  first.finish()
  first.following("B C D")
}

fn has_a_left_unplayed(practice: Practice) -> Bool {
  practice.turns_where(it => it.is_carried and it.is_left_unplayed) == "A1"
    and practice.labeled_put_back() == ""
}

test "a turn that's put back and isn't reached is carried as any other is" {
  play(() => {
    second = a_is_carried()
    expect second.list() == "A1 B1 C1 | D1" and has_a_left_unplayed(second)
  })
}

test "a pair that was left unplayed is put back too, and has its place again after a cancel" {
  play(() => {
    second = a_is_carried()
    third = second.following("B")
    second.wait_until("9:00")
    second.put_back("A1")
    expect second.list() == "B1 C1 D1 | A1" and second.labeled_put_back() == "A1"
    expect second.left_unplayed() == ""
    second.cancel()
    expect third.list() == "A1 B1 |" and has_a_left_unplayed(third)
  })
}

test "a turn that's kept while its pair is away is put back only in that session" {
  play(() => {
    second = a_is_carried()
    second.wait_until("9:00")
    second.put_back("A1")
    second.mark_away("A")
    second.bring_back("A")
    expect second.list() == "B1 C1 D1 | A1" and second.labeled_put_back() == "A1"
    second.mark_away("A")
    second.finish()
    third = second.following("")
    expect third.list() == "A1 B1 C1 | D1" and third.labeled_put_back() == ""
  })
}

test "moving the session forgets it, even if it's moved back or only its clock is restarted" {
  play(() => {
    practice = a_is_put_back()
    offsets: List<Duration> = each([48h], [48h, 24h], [])
    for offset in offsets { practice.change(offset: offset) }
    if offsets.is_empty() { practice.start_now() }
    expect practice.list() == "A1 B1 C1 | D1" and practice.labeled_put_back() == ""
  })
}

test "adding minutes or taking the session over doesn't forget it" {
  play(() => {
    (practice, dan) = (a_is_put_back(), new_coach("Dan"))
    practice.change(minutes: 13)
    dan.send(Server.sessions.take_over(practice.id))
    expect practice.list() == "B1 C1 D1 A1 |" and practice.labeled_put_back() == "A1"
    expect practice.put_back("B1") fails e and e.kind is :forbidden
    not_ready(dan, practice.id, "B1")
    expect practice.list() == "C1 D1 A1 B1 |"
  })
}

// ## Through the page

test "the coach presses Not ready, and the rinkside shows the next pair" with test_tabs {
  play(() => {
    practice = Practice("A B C D")
    practice.wait_until("9:00:30")
    tab = practice.coach.open_tab("/sessions/{practice.id}")
    rinkside = practice.coach.open_tab("/rinkside")
    expect tab.texts(css(".marks button")) == ["Played", "Passed", "Not ready"]
    tab.double_click("Not ready: A, turn 1")
    expect tab.texts(css(".above .name > *")) == ["B", "C", "D"]
    expect tab.texts(css(".above .when")) == ["9:00 AM", "9:03 AM", "9:06 AM"]
    expect tab.texts(css(".below .name > *")) == ["A", "Put back"]
    expect tab.count(css(".done")) == 0
    expect becomes_true(3s, () => rinkside.texts(css("h1")) == ["B"])
  })
}

test "Put back is shown in place of the other labels" with test_tabs {
  play(() => {
    first = started("A B B")
    first.play("B1")
    first.finish()
    second = first.following("")
    second.wait_until("9:00")
    tab = second.coach.open_tab("/sessions/{second.id}")
    expect tab.texts(css(".name > *")) == ["A", "Left unplayed last time", "B", "Carried over"]
    tab.click("Not ready: A, turn 1")
    expect tab.texts(css(".name > *")) == ["B", "Carried over", "A", "Put back"]
    wait(1s)
    tab.click("Not ready: B, turn 1")
    expect tab.texts(css(".name > *")) == ["A", "Put back", "B", "Put back"]
    expect tab.count(css(".hint")) == 0
    wait(1s)
    tab.click("Played: A, turn 1")
    expect tab.texts(css(".done .name > *")) == ["A", "Played"]
    expect tab.texts(css(".marks button")) == ["Played", "Passed"]
  })
}

test "a press that's overtaken by one on another screen is refused, and the coach is told"
    with test_tabs {
  play(() => {
    practice = started("A B")
    tab = practice.coach.open_tab("/sessions/{practice.id}")
    tab.set_network(:late_request(2s))
    tab.click("Not ready: A, turn 1")
    practice.put_back("A1")
    expect becomes_true(5s, () => tab.has_text(css("body"), "That turn is no longer first."))
    expect practice.list() == "B1 A1 |" and practice.labeled_put_back() == "A1"
  })
}

test "the coach is told why the last turn of a round is still first" with test_tabs {
  play(() => {
    practice = started("A B B")
    practice.play("B1")
    tab = practice.coach.open_tab("/sessions/{practice.id}")
    expect tab.count(css(".hint")) == 0
    tab.click("Not ready: A, turn 1")
    expect tab.has_text(css(".hint"), "This pair can't go further back")
  })
}

test "the three buttons are side by side, and large enough to tap on a phone" with test_tabs {
  play(() => {
    practice = started("A B")
    tab = practice.coach.open_tab("/sessions/{practice.id}")
    for width in [320, 390, 680] {
      tab.resize(width, 900)
      (row, buttons) = (tab.bounding_box(css(".front")), tab.bounding_boxes(css(".marks button")))
      expect buttons.size == 3 and buttons.all(it => it.y == buttons[0].y)
      expect buttons.all(it => it.width >= 72.0 and it.height >= 48.0)
      expect buttons.all(it => it.x >= row.x and it.x + it.width <= row.x + row.width)
      expect not tab.overflows_horizontally("Not ready: A, turn 1")
    }
  })
}
