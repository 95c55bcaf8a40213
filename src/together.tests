// Several people at once, failures, and long runs of sessions.
import calls { Seen }
import tasks
import server/scenarios { kill, start }
import ./account { signed_in }
import ./closing
import ./club {
  card_of, finish_session, free_dance, list_of, mark_as, new_coach, new_pair, new_session,
  new_skater, request, seen_session,
}
import ./main { play }
import ./marks { Mark }
import ./requests

with scenarios

test "of six requests that a pair sends at once, four are listed" {
  play(() => {
    cora = new_coach()
    (ann, id) = (new_skater(cora, "Ann", "A"), new_session(cora, 1h))
    asking = Server.requests.add(id, ann.pair_id, free_dance(180))
    replies = simulate(only: [], () => tasks.map_index(6, _ => ann.client.post_call(asking)))
    expect replies.count(reply => reply.status() == 200) == 4
    expect list_of(cora, id) == "A1 A2 A3 | A4"
  })
}

test "if a turn is played, passed, withdrawn and carried at once, just one of those happens" {
  play(() => {
    (cora, dan) = (new_coach(), new_coach("Dan"))
    (id, next) = (new_session(cora, 0m), new_session(cora, 24h))
    request(cora, id, new_pair(cora, "A"))
    (turn, session) = (Seen.of(card_of(cora, id, "A1")), seen_session(cora, id))
    replies = simulate(only: [], () => tasks.map_index(4, i => match i {
      0 => cora.post_call(Server.closing.finish(session))
      1 => cora.post_call(Server.marks.mark(id, turn, :played))
      2 => cora.post_call(Server.marks.mark(id, turn, :passed))
      else => dan.post_call(Server.requests.withdraw(turn))
    }))

    expect replies.count(reply => reply.status() == 200) == 1
    expect list_of(cora, next) == if replies[0].status() == 200 { "A1 |" } else { "|" }
  })
}

test "a skater who withdraws as the turn ahead is marked is either in time, or still listed" {
  play(() => {
    cora = new_coach()
    (bo, id) = (new_skater(cora, "Bo", "B"), new_session(cora, 0m))
    for pair_id in [new_pair(cora, "A"), bo.pair_id] { request(cora, id, pair_id) }
    (ahead, own) = (Seen.of(card_of(cora, id, "A1")), Seen.of(card_of(cora, id, "B1")))
    replies = simulate(only: [], () => tasks.map_index(2, i => match i {
      0 => cora.post_call(Server.marks.mark(id, ahead, :played))
      else => bo.client.post_call(Server.requests.withdraw(own))
    }))

    expect replies[0].status() == 200
    expect (replies[1].status(), list_of(cora, id)[..]) is (200, "|") | (403, "B1 |")
  })
}

test "turns are carried once, even if the server crashes or its disk fails" {
  set_time_limit(5m)
  play(() => {
    cora = new_coach()
    (id, next) = (new_session(cora, 0m), new_session(cora, 240h))
    for pair_id in [new_pair(cora, "B"), new_pair(cora, "A")] { request(cora, id, pair_id) }
    finishing = Server.closing.finish(seen_session(cora, id))
    same_call = cora.with_header("idempotency-key", "finish")
    _ = simulate(() => same_call.post_call(finishing))
    same_call.send(finishing)
    expect list_of(cora, next) == "B1 A1 |"
  })
}

test "a request that's made after a restart goes behind the earlier ones" {
  play(() => {
    cora = new_coach()
    id = new_session(cora, 1h)
    for pair_id in [new_pair(cora, "C"), new_pair(cora, "A"), new_pair(cora, "B")] {
      request(cora, id, pair_id)
      kill()
      start([])
    }

    expect list_of(cora, id) == "C1 A1 B1 |"
  })
}

// ## Against a list that's kept on paper

type Letter = a | b | c
type Step = ask(Letter) | ask_twice(Letter) | mark(Letter, Mark) | finish
data Line { pair: Letter, number: Int, is_crossed_out: Bool = false }

fn Line.label(self) -> Text { "{@pair.name}{@number}" }

// A new turn is written under the last one that has the same number or a lower one.
fn write_in(edit paper: List<Line>, pair: Letter) {
  number = paper.count(line => line.pair == pair) + 1
  paper.insert(paper.count(line => line.number <= number), Line { pair, number })
}

test "a run of sessions matches the list on paper" (steps: List<Step>) {
  set_time_limit(5m)
  play(() => {
    coach = signed_in("admin")
    pair_ids = [new_pair(coach, "a"), new_pair(coach, "b"), new_pair(coach, "c")]
    var id = new_session(coach, 0m, 720), paper = List<Line>()
    for step in steps {
      match step {
        :ask(pair) | :ask_twice(pair) => for _ in 0..(if step is :ask(_) { 1 } else { 2 }) {
          if paper.count(line => line.pair == pair and not line.is_crossed_out) == 4 { break }
          request(coach, id, pair_ids[Int(pair)], 1)
          write_in(edit paper, pair)
        }
        :mark(pair, chosen) => {
          place =
            paper.find_where(line => line.pair == pair and not line.is_crossed_out) else continue
          mark_as(coach, id, paper[place].label(), chosen)
          paper[place].is_crossed_out = true
        }
        :finish => {
          finish_session(coach, id)
          id = new_session(coach, 0m, 720)
          left = paper.filter(line => not line.is_crossed_out)
          paper.clear()
          for line in left { write_in(edit paper, line.pair) }
        }
      }

      waiting = paper.filter(line => not line.is_crossed_out).map(line => line.label())
      expect list_of(coach, id) == (waiting + ["|"]).join(" ")
    }
  })
}
