import calls { Edit }
import test_tabs { css }
import server/scenarios { anonymous, becomes_true, wait }
import ./club {
  cancel_session, card_of, details_at, free_dance, list_of, mark_as, new_coach, new_pair,
  new_session, new_skater, request, retire_pair, undo_mark,
}
import ./main { play }
import ./requests
import ./sessions

with scenarios

test "only the session's coach can mark a turn, or undo a mark" {
  play(() => {
    (cora, dan) = (new_coach(), new_coach("Dan"))
    (ann, id) = (new_skater(cora, "Ann", "A"), new_session(cora, 0m))
    for _ in 0..2 { request(ann.client, id, ann.pair_id) }
    mark_as(cora, id, "A1", :played)
    for other in [copy ann.client, dan] {
      for chosen in Mark.all {
        expect mark_as(other, id, "A2", chosen) fails e and e.kind is :forbidden
      }

      expect undo_mark(other, id, "A1") fails e and e.kind is :forbidden
    }

    marking = Server.marks.mark(id, Seen.of(card_of(cora, id, "A2")), :played)
    expect anonymous().send(marking) fails e and e.kind is :signed_out
    expect ann.client.send(Server.requests.withdraw(Seen.of(card_of(cora, id, "A1")))) fails e
      and e.message == "That turn has already been played."
  })
}

test "a coach can't mark a turn of another's session by naming their own" {
  play(() => {
    (cora, dan) = (new_coach(), new_coach("Dan"))
    (coras, dans) = (new_session(cora, 0m), new_session(dan, 24h))
    request(dan, dans, new_pair(dan, "A"))
    marking = Server.marks.mark(coras, Seen.of(card_of(cora, dans, "A1")), each(:played, :passed))
    expect cora.send(marking) fails e
      and e.message == "That isn't this pair's next turn in this session."
    expect list_of(dan, dans) == "A1 |"
  })
}

test "a pass frees its time, a late first turn goes ahead, and undo restores a place" {
  play(() => {
    cora = new_coach()
    (a, b, id) = (new_pair(cora, "A"), new_pair(cora, "B"), new_session(cora, 0m))
    for pair_id in [a, a, b, b] { request(cora, id, pair_id) }
    expect list_of(cora, id) == "A1 B1 A2 | B2"
    mark_as(cora, id, "A1", :passed)
    expect list_of(cora, id) == "B1 A2 B2 |"
    mark_as(cora, id, "B1", :played)
    request(cora, id, new_pair(cora, "C"))
    expect list_of(cora, id) == "C1 A2 | B2"
    undo_mark(cora, id, "A1")
    expect list_of(cora, id) == "A1 C1 | A2 B2"
  })
}

test "a pair's turns are marked in order, and undone in reverse" {
  play(() => {
    cora = new_coach()
    (a, id) = (new_pair(cora, "A"), new_session(cora, 0m))
    for _ in 0..2 { request(cora, id, a) }
    expect mark_as(cora, id, "A2", :played) fails e and e.message.contains("this pair's next turn")
    for label in ["A1", "A2"] { mark_as(cora, id, label, :played) }
    expect undo_mark(cora, id, "A1") fails e and e.message.contains("latest mark")
  })
}

test "nothing is marked before the start, which then can't be moved" {
  play(() => {
    cora = new_coach()
    id = new_session(cora, 1h)
    request(cora, id, new_pair(cora, "A"))
    expect mark_as(cora, id, "A1", :played) fails e
      and e.message == "This session hasn't started yet."
    cora.send(Server.sessions.start_now(id))
    mark_as(cora, id, "A1", :played)
    expect cora.send(Server.sessions.start_now(id)) fails e and e.message.contains("can't be moved")
  })
}

test "no more is played than the session has minutes for" {
  play(() => {
    cora = new_coach()
    (a, id) = (new_pair(cora, "A"), new_session(cora, 0m))
    for _ in 0..3 { request(cora, id, a, 300) }
    for label in ["A1", "A2"] { mark_as(cora, id, label, :played) }
    expect mark_as(cora, id, "A3", :played) fails e and e.message.contains("Add minutes")
    expect cora.send(Server.sessions.change(id, Edit.of(details_at(0m), details_at(0m, 9)))) fails e
      and e.message == "More music than that has already been played."
    _ = cora.send(Server.sessions.change(id, Edit.of(details_at(0m), details_at(0m, 15))))
    mark_as(cora, id, "A3", :played)
  })
}

test "undoing a mark puts the expected times back" {
  play(() => {
    cora = new_coach()
    id = new_session(cora, 0m, 5)
    for pair_id in [new_pair(cora, "A"), new_pair(cora, "B")] { request(cora, id, pair_id) }
    expect list_of(cora, id) == "A1 | B1"
    before = cora.send(Server.board.of_session(id))
    wait(1m)
    label = each("A1", "B1")
    mark_as(cora, id, label, :played)
    undo_mark(cora, id, label)
    after = cora.send(Server.board.of_session(id))
    expect after.above == before.above and after.below == before.below
  })
}

test "a turn isn't marked, or a mark undone, from a screen that has missed a change to it" {
  play(() => {
    cora = new_coach()
    id = new_session(cora, 0m)
    request(cora, id, new_pair(cora, "A"))
    asked = card_of(cora, id, "A1")
    _ = cora.send(Server.requests.change(asked.id, Edit.of(asked.music, free_dance(240))))
    expect cora.send(Server.marks.mark(id, Seen.of(asked), :played)) fails e
      and e.code == "changed_elsewhere"

    mark_as(cora, id, "A1", :played)
    played = card_of(cora, id, "A1")
    undo_mark(cora, id, "A1")
    mark_as(cora, id, "A1", :passed)
    expect cora.send(Server.marks.undo(id, Seen.of(played))) fails e
      and e.code == "changed_elsewhere"
  })
}

test "a retired pair's mark stays, and can't be undone" {
  play(() => {
    cora = new_coach()
    (a, id) = (new_pair(cora, "A"), new_session(cora, 0m))
    request(cora, id, a)
    mark_as(cora, id, "A1", :played)
    retire_pair(cora, a)
    expect cora.send(Server.board.of_session(id)).done.map(it => it.may_undo) == [false]
    expect undo_mark(cora, id, "A1") fails e and e.message == "That pair has been retired."
  })
}

test "a pass is a mark too, so the session can't then be moved or canceled" {
  play(() => {
    cora = new_coach()
    id = new_session(cora, 0m)
    request(cora, id, new_pair(cora, "A"))
    mark_as(cora, id, "A1", :passed)
    expect cora.send(Server.sessions.start_now(id)) fails e and e.message.contains("can't be moved")
    expect cancel_session(cora, id) fails e and e.message.contains("finish it instead")
  })
}

// ## Through the page

test "a coach starts a session, marks turns, adds minutes and finishes it" with test_tabs {
  play(() => {
    cora = new_coach()
    (ann, id) = (new_skater(cora, "Ann", "A"), new_session(cora, 1h, 5))
    for pair_id in [ann.pair_id, new_pair(cora, "B"), new_pair(cora, "C")] {
      request(cora, id, pair_id)
    }

    wait(21s)
    tab = cora.open_tab("/sessions/{id}")
    expect not tab.is_visible("Played: A, turn 1")
    tab.click("Start now")
    tab.click("Start")
    expect not ann.client.open_tab("/sessions/{id}").is_visible("Played: A, turn 1")
    for button in [
      "Passed: A, turn 1", "Undo A, turn 1", "Played: A, turn 1", "More for C, turn 1",
      "Mark as passed",
    ] {
      wait(1s)
      tab.click(button)
    }

    expect tab.texts(css(".done .name > *")) == ["A", "Played", "C", "Passed"]
    expect list_of(cora, id) == "| B1"
    tab.click("More for this session")
    tab.click("Edit or add minutes")
    tab.type("Minutes for music", "6")
    tab.click("Save")
    expect list_of(cora, id) == "B1 |"

    tab.click("Finish")
    expect tab.has_text(css("dialog"), "1 turn will be carried")
    tab.click("Finish it")
    expect tab.is_visible("Left unplayed") and not tab.is_visible("Undo A, turn 1")
  })
}

test "a turn's menu saves the mark that it names" with test_tabs {
  play(() => {
    cora = new_coach()
    id = new_session(cora, 0m)
    for pair_id in [new_pair(cora, "A"), new_pair(cora, "B")] { request(cora, id, pair_id) }
    (item, badge) = each(("Mark as played", "Played"), ("Mark as passed", "Passed"))
    tab = cora.open_tab("/sessions/{id}")
    tab.click("More for B, turn 1")
    tab.click(item)
    expect tab.texts(css(".done .name > *")) == ["B", badge]
  })
}

test "a double click marks just one turn" with test_tabs {
  play(() => {
    cora = new_coach()
    id = new_session(cora, 0m)
    for pair_id in [new_pair(cora, "A"), new_pair(cora, "B")] { request(cora, id, pair_id) }
    tab = cora.open_tab("/sessions/{id}")
    tab.double_click("Passed: A, turn 1")
    expect tab.texts(css(".done .name > *")) == ["A", "Passed"]
  })
}

test "a mark that's overtaken by a withdrawal is refused, and the coach is told" with test_tabs {
  play(() => {
    (cora, dan) = (new_coach(), new_coach("Dan"))
    (ann, id) = (new_skater(cora, "Ann", "A"), new_session(cora, 0m))
    for _ in 0..2 { request(ann.client, id, ann.pair_id) }
    tab = cora.open_tab("/sessions/{id}")
    tab.set_network(:late_request(2s))
    tab.click("Played: A, turn 1")
    dan.send(Server.requests.withdraw(Seen.of(card_of(cora, id, "A1"))))
    expect becomes_true(5s, () => tab.has_text(css("body"), "That turn has been withdrawn."))
    expect list_of(cora, id) == "A1 |"
  })
}
