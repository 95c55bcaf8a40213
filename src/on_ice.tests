// The turn at the front is taken to be on the ice. One that has only just got there can't have used
// time that has already gone.
import calls { Edit, Seen }
import server/scenarios { TestClient, wait }
import ../share/music_time { Minutes }
import ./club {
  cancel_session, card_of, details_at, finish_session, free_dance, list_of, mark_as, new_coach,
  new_pair, new_session, request, retire_pair, undo_mark,
}
import ./main { play }
import ./requests
import ./sessions

with scenarios

// Ten minutes from 9:00, in which A and then B want three. Returns the session's id, and A's.
fn two_turns(coach: TestClient) -> (Text, Text) {
  (id, a) = (new_session(coach, 0m), new_pair(coach, "A"))
  for pair_id in [a, new_pair(coach, "B")] { request(coach, id, pair_id) }
  (id, a)
}

test "with two minutes left, three don't fit because the turn ahead has gone" {
  play(() => {
    cora = new_coach()
    (id, a) = two_turns(cora)
    wait(8m)
    expect list_of(cora, id) == "A1 | B1"
    if each(true, false) {
      cora.send(Server.requests.withdraw(Seen.of(card_of(cora, id, "A1"))))
    } else {
      retire_pair(cora, a)
    }

    expect list_of(cora, id) == "| B1"
  })
}

test "a turn that's below the line needs its whole length to be added" {
  play(() => {
    cora = new_coach()
    (id, _) = two_turns(cora)
    wait(8m)
    mark_as(cora, id, "A1", :played)
    wait(150s)
    (minutes, expected) = each((Minutes(13), "| B1"), (Minutes(14), "B1 |"))
    _ = cora.send(Server.sessions.change(id, Edit.of(details_at(0m), details_at(0m, minutes))))
    expect list_of(cora, id) == expected
  })
}

test "a turn that's cut short has to fit the time that's left" {
  play(() => {
    cora = new_coach()
    (id, _) = two_turns(cora)
    wait(8m)
    mark_as(cora, id, "A1", :played)
    wait(1m)
    card = card_of(cora, id, "B1")
    _ = cora.send(Server.requests.change(card.id, Edit.of(card.music, free_dance(90))))
    expect list_of(cora, id) == "| B1"
  })
}

test "a pair that passed wasn't skating until that was undone" {
  play(() => {
    cora = new_coach()
    (id, _) = two_turns(cora)
    mark_as(cora, id, "A1", :passed)
    wait(8m)
    undo_mark(cora, id, "A1")
    expect list_of(cora, id) == "| A1 B1"
  })
}

test "nobody has begun in a session that an earlier one held up" {
  play(() => {
    cora = new_coach()
    earlier = new_session(cora, -5m, 10)
    id = new_session(cora, 5m)
    request(cora, id, new_pair(cora, "A"))
    wait(13m)
    expect list_of(cora, id) == "| A1"
    if each(true, false) { finish_session(cora, earlier) } else { cancel_session(cora, earlier) }
    expect list_of(cora, id) == "| A1"
  })
}
