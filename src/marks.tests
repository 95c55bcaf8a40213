import calls { Edit }
import server/scenarios { anonymous }
import ./club {
  card_of, details_at, list_of, mark_as, new_coach, new_pair, new_session, new_skater, request,
  undo_mark,
}
import ./main { play }
import ./requests
import ./sessions

with scenarios

test "only the session's coach can mark a turn, or undo a mark" {
  play(() => {
    (cora, dan) = (new_coach(), new_coach("Dan"))
    (ann, id) = (new_skater(cora, "Ann", "A"), new_session(cora, 0m))
    for _ in 0..2 { request(ann.client, id, ann.pair_id) }
    mark_as(cora, id, "A1", :played)
    for other in [copy ann.client, dan] {
      for chosen in Mark.all {
        expect mark_as(other, id, "A2", chosen) fails e and e.kind is :forbidden
      }

      expect undo_mark(other, id, "A1") fails e and e.kind is :forbidden
    }

    marking = Server.marks.mark(id, Seen.of(card_of(cora, id, "A2")), :played)
    expect anonymous().send(marking) fails e and e.kind is :signed_out
    expect ann.client.send(Server.requests.withdraw(Seen.of(card_of(cora, id, "A1")))) fails e
      and e.message == "That turn has already been played."
  })
}

test "a pass frees its time, a late first turn goes ahead, and undo restores a place" {
  play(() => {
    cora = new_coach()
    (a, b, id) = (new_pair(cora, "A"), new_pair(cora, "B"), new_session(cora, 0m))
    for pair_id in [a, a, b, b] { request(cora, id, pair_id) }
    expect list_of(cora, id) == "A1 B1 A2 | B2"
    mark_as(cora, id, "A1", :passed)
    expect list_of(cora, id) == "B1 A2 B2 |"
    mark_as(cora, id, "B1", :played)
    request(cora, id, new_pair(cora, "C"))
    expect list_of(cora, id) == "C1 A2 | B2"
    undo_mark(cora, id, "A1")
    expect list_of(cora, id) == "A1 C1 | A2 B2"
  })
}

test "a pair's turns are marked in order, and undone in reverse" {
  play(() => {
    cora = new_coach()
    (a, id) = (new_pair(cora, "A"), new_session(cora, 0m))
    for _ in 0..2 { request(cora, id, a) }
    expect mark_as(cora, id, "A2", :played) fails e and e.message.contains("this pair's next turn")
    for label in ["A1", "A2"] { mark_as(cora, id, label, :played) }
    expect undo_mark(cora, id, "A1") fails e and e.message.contains("latest mark")
  })
}

test "nothing is marked before the start, which then can't be moved" {
  play(() => {
    cora = new_coach()
    id = new_session(cora, 1h)
    request(cora, id, new_pair(cora, "A"))
    expect mark_as(cora, id, "A1", :played) fails e
      and e.message == "This session hasn't started yet."
    cora.send(Server.sessions.start_now(id))
    mark_as(cora, id, "A1", :played)
    expect cora.send(Server.sessions.start_now(id)) fails e and e.message.contains("can't be moved")
  })
}

test "no more is played than the session has minutes for" {
  play(() => {
    cora = new_coach()
    (a, id) = (new_pair(cora, "A"), new_session(cora, 0m))
    for _ in 0..3 { request(cora, id, a, 300) }
    for label in ["A1", "A2"] { mark_as(cora, id, label, :played) }
    expect mark_as(cora, id, "A3", :played) fails e and e.message.contains("Add minutes")
    expect cora.send(Server.sessions.change(id, Edit.of(details_at(0m), details_at(0m, 9)))) fails e
      and e.message == "More music than that has already been played."
    _ = cora.send(Server.sessions.change(id, Edit.of(details_at(0m), details_at(0m, 15))))
    mark_as(cora, id, "A3", :played)
  })
}
