// Worked examples of when the front turn began, under each way that on_ice.stet says it can have
// got there. watcher.tests checks the same rules over drawn runs of changes.
import calls { Edit, Seen }
import server/scenarios { TestClient, kill, start, wait }
import ../share/music_time { Minutes }
import ./away
import ./board
import ./club {
  cancel_session, card_of, change_music, details_at, finish_session, free_dance, list_of, mark_as,
  new_coach, new_pair, new_session, request, retire_pair, save_usual, undo_mark,
}
import ./main { play }
import ./practice { Practice }
import ./requests
import ./sessions

with scenarios

// Ten minutes from 9:00, in which A and then B want three. Returns the session's id, and A's.
fn two_turns(coach: TestClient) -> (Text, Text) {
  (id, a) = (new_session(coach, 0m), new_pair(coach, "A"))
  for pair_id in [a, new_pair(coach, "B")] { request(coach, id, pair_id) }
  (id, a)
}

fn maybe_restart() {
  if each(false, true) {
    kill()
    start([])
  }
}

// B has been on the ice since 9:04, and is marked played by mistake at 9:06.
fn b_is_marked_by_mistake() -> Practice {
  practice = Practice("A B C D")
  practice.play_at("9:04", "A1")
  practice.play_at("9:06", "B1")
  practice
}

// ## A turn that has just arrived starts afresh

test "with two minutes left, three don't fit because the turn ahead has gone" {
  play(() => {
    cora = new_coach()
    (id, a) = two_turns(cora)
    wait(8m)
    expect list_of(cora, id) == "A1 | B1"
    if each(true, false) {
      cora.send(Server.requests.withdraw(Seen.of(card_of(cora, id, "A1"))))
    } else {
      retire_pair(cora, a)
    }

    expect list_of(cora, id) == "| B1"
  })
}

test "nor do they fit because the pair ahead is away, or for that pair once it's back" {
  play(() => {
    cora = new_coach()
    (id, a) = two_turns(cora)
    save_usual(cora, a, "free")
    wait(8m)
    cora.send(Server.away.mark(a, [id]))
    expect list_of(cora, id) == "| B1"
    cora.send(Server.away.take_back(a, [id]))
    expect list_of(cora, id) == "| B1 A1"
  })
}

test "a turn that's below the line needs its whole length to be added" {
  play(() => {
    cora = new_coach()
    (id, _) = two_turns(cora)
    wait(8m)
    mark_as(cora, id, "A1", :played)
    wait(150s)
    (minutes, expected) = each((Minutes(13), "| B1"), (Minutes(14), "B1 |"))
    _ = cora.send(Server.sessions.change(id, Edit.of(details_at(0m), details_at(0m, minutes))))
    expect list_of(cora, id) == expected
  })
}

test "a turn that's cut short has to fit the time that's left" {
  play(() => {
    cora = new_coach()
    (id, _) = two_turns(cora)
    wait(8m)
    mark_as(cora, id, "A1", :played)
    wait(1m)
    card = card_of(cora, id, "B1")
    _ = cora.send(Server.requests.change(card.id, Edit.of(card.music, free_dance(90))))
    expect list_of(cora, id) == "| B1"
  })
}

test "a pair that passed wasn't skating until that was undone" {
  play(() => {
    cora = new_coach()
    (id, _) = two_turns(cora)
    mark_as(cora, id, "A1", :passed)
    wait(8m)
    undo_mark(cora, id, "A1")
    expect list_of(cora, id) == "| A1 B1"
  })
}

test "nobody has begun in a session that an earlier one held up" {
  play(() => {
    cora = new_coach()
    earlier = new_session(cora, -5m, 10)
    id = new_session(cora, 5m)
    request(cora, id, new_pair(cora, "A"))
    wait(13m)
    expect list_of(cora, id) == "| A1"
    if each(true, false) { finish_session(cora, earlier) } else { cancel_session(cora, earlier) }
    expect list_of(cora, id) == "| A1"
  })
}

test "a turn that has only been at the front below the line hasn't begun when a mark is undone" {
  play(() => {
    practice = Practice("A B C", 5)
    practice.play_at("9:00:30", "C1")
    practice.wait_until("9:01")
    practice.put_back("A1")
    expect practice.timed_list() == "| B1 A1"
    (clock, expected) = each(("9:02", "B1 9:02 | C1 A1"), ("9:02:01", "| B1 C1 A1"))
    practice.undo_at(clock, "C1")
    expect practice.timed_list() == expected
  })
}

test "a turn that was marked played below the line has no time to get back" {
  play(() => {
    practice = Practice("A B")
    practice.play_at("9:08", "A1")
    practice.play_at("9:09", "B1")
    practice.change(minutes: 15)
    practice.undo_at("9:09:30", "B1")
    expect practice.timed_list() == "B1 9:09:30 |"
  })
}

test "a turn that's undone behind another starts afresh once it gets to the front" {
  play(() => {
    practice = b_is_marked_by_mistake()
    practice.undo_at("9:06:10", "A1")
    practice.undo_at("9:06:20", "B1")
    practice.wait_until("9:06:30")
    practice.put_back("A1")
    expect practice.timed_list() == "B1 9:06:30 | C1 D1 A1"
  })
}

// ## A turn that stays keeps its time

test "the pair at the front keep their time, unless a turn goes ahead of theirs" {
  play(() => {
    cora = new_coach()
    (id, a) = two_turns(cora)
    wait(30s)
    mark_as(cora, id, "A1", :passed)
    began = cora.send(Server.board.of_session(id)).above[0].at else panic("B is skating")
    wait(2m)
    request(cora, id, a)
    cora.send(Server.requests.withdraw(Seen.of(card_of(cora, id, "A2"))))
    _ = cora.send(Server.sessions.change(id, Edit.of(details_at(0m), details_at(0m, 12))))
    expect cora.send(Server.board.of_session(id)).above[0].at == began
    undo_mark(cora, id, "A1")
    expect cora.send(Server.board.of_session(id)).above.map(it => it.at)
      == [some(began + 2m), some(began + 5m)]
  })
}

test "a turn that came to the front stays above the line as it's skated, even after a restart" {
  play(() => {
    cora = new_coach()
    (id, a) = two_turns(cora)
    wait(6m)
    retire_pair(cora, a)
    kill()
    start([])
    wait(2m)
    expect cora.send(Server.board.of_session(id)).above.map(it => it.at)
      == [some(details_at(6m).time.starts)]
  })
}

test "undoing another turn's mark doesn't let the front turn begin before it got there" {
  play(() => {
    practice = Practice("A B C")
    practice.play_at("9:02", "C1")
    practice.wait_until("9:02:30")
    is_put_back = each(true, false)
    if is_put_back { practice.put_back("A1") } else { practice.withdraw("A1") }

    maybe_restart()
    practice.undo_at("9:02:40", "C1")
    expect practice.timed_list()
      == if is_put_back { "B1 9:02:30 C1 9:05:30 | A1" } else { "B1 9:02:30 C1 9:05:30 |" }
  })
}

test "a pair that's skating keeps its time if a mark that pushed it below the line is undone" {
  play(() => {
    practice = Practice("A B C D")
    practice.play_at("9:04", "A1")
    practice.play_at("9:07", "B1")
    practice.play_at("9:08", "D1")
    expect practice.timed_list() == "| C1"
    practice.ask("A")
    maybe_restart()
    practice.undo_at("9:08:30", "D1")
    expect practice.timed_list() == "C1 9:07 | D1 A2"
  })
}

test "if that mark came after time was up, it keeps it only if a change had found it on the ice" {
  play(() => {
    practice = Practice("A B C")
    practice.play_at("9:06", "A1")
    (late, expected) = each(("D", "B1 9:08 | C1 D1"), ("", "| B1 C1"))
    practice.ask(late)
    practice.play_at("9:10:30", "C1")
    practice.change(minutes: 12)
    practice.undo_at("9:11", "C1")
    expect practice.timed_list() == expected
  })
}

test "a time that's still to come moves up when the changeover is cut, but not into the past" {
  play(() => {
    practice = Practice("A B C")
    practice.change(changeover: 60)
    practice.play_at("9:03", "A1")
    expect practice.timed_list() == "B1 9:04 | C1"
    (clock, expected) = each(("9:03:30", "B1 9:03:30 C1 9:06:30 |"), ("9:05", "B1 9:04 C1 9:07 |"))
    practice.wait_until(clock)
    practice.change(changeover: 0)
    expect practice.timed_list() == expected
  })
}

// ## A turn that returns by undoing "Played" gets its time back

test "a turn gets its time back though the next was passed meanwhile, and slips if it's overdue" {
  play(() => {
    practice = b_is_marked_by_mistake()
    practice.wait_until("9:06:05")
    practice.pass("C1")
    practice.undo_at("9:06:10", "C1")
    maybe_restart()
    (clock, expected) = each(("9:06:20", "B1 9:04 C1 9:07 | D1"), ("9:07:30", "B1 9:04:30 | C1 D1"))
    practice.undo_at(clock, "B1")
    expect practice.timed_list() == expected
  })
}

test "a turn gets its time back though the next was put back meanwhile" {
  play(() => {
    practice = b_is_marked_by_mistake()
    practice.wait_until("9:06:10")
    practice.put_back("C1")
    maybe_restart()
    practice.undo_at("9:06:20", "B1")
    expect practice.timed_list() == "B1 9:04 D1 9:07 | C1"
  })
}

test "a mark holds up a turn that has returned only while it stands, whichever came first" {
  play(() => {
    practice = Practice("A B C")
    (first, second) = each(("A1", "C1"), ("C1", "A1"))
    practice.play_at("9:02", first)
    practice.play_at("9:02:10", second)
    if each(true, false) {
      practice.undo_at("9:02:20", "A1")
      expect practice.timed_list() == "A1 9:03 B1 9:06 |"
      practice.undo_at("9:02:30", "C1")
    } else {
      practice.undo_at("9:02:20", "C1")
      practice.undo_at("9:02:30", "A1")
    }

    expect practice.timed_list() == "A1 9:00 B1 9:03 C1 9:06 |"
  })
}

test "a turn that began after a changeover gets that time back, though there's now none" {
  play(() => {
    practice = Practice("A B C")
    practice.change(changeover: 60)
    practice.play_at("9:03", "A1")
    practice.play_at("9:05", "B1")
    practice.change(changeover: 0)
    practice.undo_at("9:05:30", "B1")
    expect practice.timed_list() == "B1 9:04 C1 9:07 |"
  })
}

test "a turn that was put back gets back the time that it had there, and keeps its label" {
  play(() => {
    practice = Practice("A B")
    practice.wait_until("9:00:30")
    practice.put_back("A1")
    practice.play_at("9:03:30", "B1")
    practice.play_at("9:05", "A1")
    practice.undo_at("9:05:10", "A1")
    expect practice.timed_list() == "A1 9:03:30 |" and practice.labeled_put_back() == "A1"
  })
}

test "a turn gets its time back from the coach who has taken the session over" {
  play(() => {
    (practice, dan) = (Practice("A B C"), new_coach("Dan"))
    practice.play_at("9:04", "A1")
    practice.play_at("9:06", "B1")
    dan.send(Server.sessions.take_over(practice.id))
    expect practice.undo_at("9:06:20", "B1") fails e and e.kind is :forbidden
    undo_mark(dan, practice.id, "B1")
    expect practice.timed_list() == "B1 9:04 C1 9:07 |"
  })
}

test "a carried turn is called, gets its time back, and is carried again as any other is" {
  play(() => {
    first = Practice("A")
    ann = first.add_skater("Ann", "A")
    first.run("")
    second = first.following("B")
    second.wait_until("9:01")
    expect change_music(ann, second.id, "A1", free_dance(120)) fails e and e.kind is :forbidden
    second.play("A1")
    second.undo_at("9:01:30", "A1")
    expect second.timed_list() == "A1 9:00 B1 9:03 |" and second.left_unplayed() == "A1"
    second.play_at("9:03", "B1")
    second.finish()
    third = second.following("")
    expect third.list() == "A1 |" and third.left_unplayed() == "A1"
  })
}
