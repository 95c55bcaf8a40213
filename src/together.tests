// Several people acting at once, and the server crashing or restarting.
import calls { Edit, Seen }
import tasks
import server/scenarios { kill, start }
import ./away
import ./closing
import ./club {
  card_of, done_of, free_dance, list_of, mark_as, new_coach, new_pair, new_session, new_skater,
  request, save_usual, seen_session, usual_of,
}
import ./main { play }
import ./marks
import ./requests
import ./usual

with scenarios

test "of six requests that a pair sends at once, four are listed" {
  play(() => {
    cora = new_coach()
    (ann, id) = (new_skater(cora, "Ann", "A"), new_session(cora, 1h))
    asking = Server.requests.add(id, ann.pair_id, free_dance(180))
    replies = simulate(only: [], () => tasks.map_index(6, _ => ann.client.post_call(asking)))
    expect replies.count(reply => reply.status() == 200) == 4
    expect list_of(cora, id) == "A1 A2 A3 | A4"
  })
}

test "if a turn is played, passed, withdrawn and carried at once, just one of those happens" {
  play(() => {
    (cora, dan) = (new_coach(), new_coach("Dan"))
    (id, next) = (new_session(cora, 0m), new_session(cora, 24h))
    request(cora, id, new_pair(cora, "A"))
    (turn, session) = (Seen.of(card_of(cora, id, "A1")), seen_session(cora, id))
    replies = simulate(only: [], () => tasks.map_index(4, i => match i {
      0 => cora.post_call(Server.closing.finish(session))
      1 => cora.post_call(Server.marks.mark(id, turn, :played))
      2 => cora.post_call(Server.marks.mark(id, turn, :passed))
      else => dan.post_call(Server.requests.withdraw(turn))
    }))

    expect replies.count(reply => reply.status() == 200) == 1
    expect list_of(cora, next) == if replies[0].status() == 200 { "A1 |" } else { "|" }
  })
}

test "a skater who withdraws as the turn ahead is marked is either in time, or still listed" {
  play(() => {
    cora = new_coach()
    (bo, id) = (new_skater(cora, "Bo", "B"), new_session(cora, 0m))
    for pair_id in [new_pair(cora, "A"), bo.pair_id] { request(cora, id, pair_id) }
    (ahead, own) = (Seen.of(card_of(cora, id, "A1")), Seen.of(card_of(cora, id, "B1")))
    replies = simulate(only: [], () => tasks.map_index(2, i => match i {
      0 => cora.post_call(Server.marks.mark(id, ahead, :played))
      else => bo.client.post_call(Server.requests.withdraw(own))
    }))

    expect replies[0].status() == 200
    expect (replies[1].status(), list_of(cora, id)[..]) is (200, "|") | (403, "B1 |")
  })
}

test "a skater who changes a length as the turn ahead is marked is either in time, or refused" {
  play(() => {
    cora = new_coach()
    (bo, id) = (new_skater(cora, "Bo", "B"), new_session(cora, 0m))
    for pair_id in [new_pair(cora, "A"), bo.pair_id] { request(cora, id, pair_id) }
    (ahead, own) = (Seen.of(card_of(cora, id, "A1")), card_of(cora, id, "B1"))
    replies = simulate(only: [], () => tasks.map_index(2, i => match i {
      0 => cora.post_call(Server.marks.mark(id, ahead, :played))
      else => bo.client.post_call(Server.requests.change(own.id, Edit.of(own.music, free_dance(1))))
    }))

    expect replies[0].status() == 200
    expect (replies[1].status(), card_of(cora, id, "B1").music.length.seconds) is (200, 1)
      | (403, 180)
  })
}

test "a pair is topped up once if it saves and comes back as the session becomes the next" {
  play(() => {
    cora = new_coach()
    (ann, id, next) = (new_skater(cora, "Ann", "A"), new_session(cora, 0m), new_session(cora, 24h))
    save_usual(cora, ann.pair_id, "rhythm")
    mark_as(cora, id, "A1", :played)
    cora.send(Server.away.mark(ann.pair_id, [next]))
    (session, same) = (seen_session(cora, id), Edit.of(usual_of("rhythm"), usual_of("rhythm")))
    replies = simulate(only: [], () => tasks.map_index(3, i => match i {
      0 => cora.post_call(Server.closing.finish(session))
      1 => ann.client.post_call(Server.usual.save(ann.pair_id, same))
      else => ann.client.post_call(Server.away.take_back(ann.pair_id, [next]))
    }))

    expect replies.all(reply => reply.status() == 200) and list_of(cora, next) == "A1 |"
  })
}

test "if a pair is marked away as its turn is played and it asks for another, it's one or the other" {
  play(() => {
    cora = new_coach()
    (ann, id) = (new_skater(cora, "Ann", "A"), new_session(cora, 0m))
    request(cora, id, ann.pair_id)
    turn = Seen.of(card_of(cora, id, "A1"))
    replies = simulate(only: [], () => tasks.map_index(3, i => match i {
      0 => cora.post_call(Server.away.mark(ann.pair_id, [id]))
      1 => cora.post_call(Server.marks.mark(id, turn, :played))
      else => ann.client.post_call(Server.requests.add(id, ann.pair_id, free_dance(180)))
    }))

    expect (
      replies[0].status(),
      replies[1].status(),
      list_of(cora, id)[..],
      done_of(cora, id)[..],
    ) is (200, 404, "|", "") | (400, 200, "A2 |", "A1")
  })
}

test "if two screens put a pair back at once, just one press counts" {
  play(() => {
    cora = new_coach()
    id = new_session(cora, 0m)
    for pair_id in [new_pair(cora, "A"), new_pair(cora, "B")] { request(cora, id, pair_id) }
    pressing = Server.marks.put_back(id, card_of(cora, id, "A1").id)
    replies = simulate(only: [], () => tasks.map_index(2, _ => cora.post_call(pressing)))
    expect replies.map(reply => reply.status()).sorted() == [200, 400]
    expect list_of(cora, id) == "B1 A1 |"
  })
}

test "a skater who withdraws as the pair ahead is put back is either in time, or is called" {
  play(() => {
    cora = new_coach()
    (bo, id) = (new_skater(cora, "Bo", "B"), new_session(cora, 0m))
    for pair_id in [new_pair(cora, "A"), bo.pair_id] { request(cora, id, pair_id) }
    (ahead, own) = (card_of(cora, id, "A1").id, Seen.of(card_of(cora, id, "B1")))
    replies = simulate(only: [], () => tasks.map_index(2, i => match i {
      0 => cora.post_call(Server.marks.put_back(id, ahead))
      else => bo.client.post_call(Server.requests.withdraw(own))
    }))

    expect (replies[0].status(), replies[1].status(), list_of(cora, id)[..]) is (
      200,
      403,
      "B1 A1 |",
    ) | (400, 200, "A1 |")
  })
}

test "turns are carried and topped up once, even if the server crashes or its disk fails" {
  set_time_limit(5m)
  play(() => {
    cora = new_coach()
    (id, next) = (new_session(cora, 0m), new_session(cora, 240h))
    for pair_id in [new_pair(cora, "B"), new_pair(cora, "A")] { request(cora, id, pair_id) }
    save_usual(cora, new_pair(cora, "C"), "free")
    mark_as(cora, id, "C1", :played)
    finishing = Server.closing.finish(seen_session(cora, id))
    same_call = cora.with_header("idempotency-key", "finish")
    _ = simulate(() => same_call.post_call(finishing))
    same_call.send(finishing)
    expect list_of(cora, next) == "B1 A1 C1 |"
  })
}

test "a request that's made after a restart goes behind the earlier ones" {
  play(() => {
    cora = new_coach()
    id = new_session(cora, 1h)
    for pair_id in [new_pair(cora, "C"), new_pair(cora, "A"), new_pair(cora, "B")] {
      request(cora, id, pair_id)
      kill()
      start([])
    }

    expect list_of(cora, id) == "C1 A1 B1 |"
  })
}
