import server/scenarios { TestClient, wait }
import ./board
import ./club {
  cancel_session, finish_session, list_of, mark_as, new_coach, new_pair, new_session, new_skater,
  request, retire_pair, seen_session, undo_mark,
}
import ./main { play }

with scenarios

// A has played, and B has passed. C and D haven't had a turn, and A's second is waiting too.
// Returns the session's id, and the pairs'.
fn busy_session(coach: TestClient) -> (Text, List<Text>) {
  id = new_session(coach, 0m)
  pairs: List<Text> = [
    new_pair(coach, "A"),
    new_pair(coach, "B"),
    new_pair(coach, "C"),
    new_pair(coach, "D"),
  ]
  for i in [0, 0, 1, 3, 2] { request(coach, id, pairs[i]) }
  mark_as(coach, id, "A1", :played)
  mark_as(coach, id, "B1", :passed)
  (id, pairs)
}

test "pairs left unplayed go to the front, and a pair that passed doesn't" {
  play(() => {
    cora = new_coach()
    ((monday, pairs), tuesday) = (busy_session(cora), new_session(cora, 24h))
    for pair_id in [new_pair(cora, "E"), pairs[1], pairs[2]] { request(cora, tuesday, pair_id) }
    expect list_of(cora, tuesday) == "E1 B1 C1 |"
    finish_session(cora, monday)
    expect list_of(cora, monday) == "|"
    expect list_of(cora, tuesday) == "D1 C1 E1 | A1 B1 C2"
  })
}

test "a carried turn is carried again if it's missed, but not if it's passed" {
  play(() => {
    cora = new_coach()
    ((monday, _), tuesday, wednesday) =
      (busy_session(cora), new_session(cora, 24h), new_session(cora, 48h))
    finish_session(cora, monday)
    expect list_of(cora, wednesday) == "|"
    wait(24h)
    for label in ["D1", "C1"] { mark_as(cora, tuesday, label, :passed) }
    undo_mark(cora, tuesday, "C1")
    finish_session(cora, tuesday)
    expect list_of(cora, wednesday) == "C1 A1 |"
  })
}

test "carried turns are in whichever session is next, as sessions are posted and canceled" {
  play(() => {
    cora = new_coach()
    (monday, pairs) = busy_session(cora)
    finish_session(cora, monday)
    friday = new_session(cora, 96h)
    expect list_of(cora, friday) == "D1 C1 A1 |"

    tuesday = new_session(cora, 24h)
    request(cora, tuesday, pairs[1])
    expect list_of(cora, tuesday) == "D1 C1 A1 | B1" and list_of(cora, friday) == "|"
    cancel_session(cora, tuesday)
    expect list_of(cora, friday) == "D1 C1 A1 |"
  })
}

test "a session that was never finished holds up the next, so that no turn is lost" {
  play(() => {
    cora = new_coach()
    ((monday, pairs), tuesday) = (busy_session(cora), new_session(cora, 24h))
    request(cora, tuesday, pairs[1])
    wait(24h)
    expect cora.send(Server.board.of_session(tuesday)).above.map(it => it.may_mark) == [false]
    expect mark_as(cora, tuesday, "B1", :played) fails e and e.message.contains("earlier session")
    expect finish_session(cora, tuesday) fails e and e.message.contains("earlier session")
    expect cancel_session(cora, monday) fails e and e.message.contains("finish it instead")
  })
}

test "a finished session takes no more changes" {
  play(() => {
    cora = new_coach()
    (id, pairs) = busy_session(cora)
    finish_session(cora, id)
    refusal = "That session has been finished."
    expect finish_session(cora, id) fails e and e.message == refusal
    expect cancel_session(cora, id) fails e and e.message == refusal
    expect request(cora, id, pairs[0]) fails e and e.message == refusal
    expect undo_mark(cora, id, "B1") fails e and e.message == refusal
    expect mark_as(cora, id, "C1", :played) fails e and e.message == refusal
  })
}

test "only its coach ends a session, and not from a screen that has missed a request" {
  play(() => {
    cora = new_coach()
    (ann, id) = (new_skater(cora, "Ann", "A"), new_session(cora, 0m))
    seen = seen_session(cora, id)
    request(ann.client, id, ann.pair_id)
    expect cora.send(Server.closing.finish(seen)) fails e and e.code == "changed_elsewhere"
    expect cora.send(Server.closing.cancel(seen)) fails e and e.code == "changed_elsewhere"
    for other in [copy ann.client, new_coach("Dan")] {
      expect finish_session(other, id) fails e and e.kind is :forbidden
      expect cancel_session(other, id) fails e and e.kind is :forbidden
    }
  })
}

test "after marks are undone, canceling still keeps the carried turns and drops the rest" {
  play(() => {
    cora = new_coach()
    (monday, pairs) = busy_session(cora)
    finish_session(cora, monday)
    (extra, tuesday) = (new_session(cora, 0m), new_session(cora, 24h))
    request(cora, extra, pairs[1])
    for label in ["D1", "B1"] {
      mark_as(cora, extra, label, :played)
      undo_mark(cora, extra, label)
    }

    cancel_session(cora, extra)
    expect list_of(cora, tuesday) == "D1 C1 A1 |"
  })
}

test "retiring a pair withdraws its carried turns too" {
  play(() => {
    cora = new_coach()
    ((monday, pairs), tuesday) = (busy_session(cora), new_session(cora, 24h))
    finish_session(cora, monday)
    retire_pair(cora, pairs[2])
    expect list_of(cora, tuesday) == "D1 A1 |"
  })
}
