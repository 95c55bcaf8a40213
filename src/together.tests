// Several people at once, failures, and long runs of sessions.
import calls { Seen }
import tasks
import server/scenarios { TestClient, kill, start }
import ./account { signed_in }
import ./closing
import ./club {
  cancel_session, card_of, done_of, finish_session, free_dance, list_of, mark_as, new_coach,
  new_pair, new_session, new_skater, request, seen_session, withdraw_turn,
}
import ./main { play }
import ./marks { Mark }
import ./requests
import ./sessions
import ./state { PairName }
import ./board

with scenarios

test "of six requests that a pair sends at once, four are listed" {
  play(() => {
    cora = new_coach()
    (ann, id) = (new_skater(cora, "Ann", "A"), new_session(cora, 1h))
    asking = Server.requests.add(id, ann.pair_id, free_dance(180))
    replies = simulate(only: [], () => tasks.map_index(6, _ => ann.client.post_call(asking)))
    expect replies.count(reply => reply.status() == 200) == 4
    expect list_of(cora, id) == "A1 A2 A3 | A4"
  })
}

test "if a turn is played, passed, withdrawn and carried at once, just one of those happens" {
  play(() => {
    (cora, dan) = (new_coach(), new_coach("Dan"))
    (id, next) = (new_session(cora, 0m), new_session(cora, 24h))
    request(cora, id, new_pair(cora, "A"))
    (turn, session) = (Seen.of(card_of(cora, id, "A1")), seen_session(cora, id))
    replies = simulate(only: [], () => tasks.map_index(4, i => match i {
      0 => cora.post_call(Server.closing.finish(session))
      1 => cora.post_call(Server.marks.mark(id, turn, :played))
      2 => cora.post_call(Server.marks.mark(id, turn, :passed))
      else => dan.post_call(Server.requests.withdraw(turn))
    }))

    expect replies.count(reply => reply.status() == 200) == 1
    expect list_of(cora, next) == if replies[0].status() == 200 { "A1 |" } else { "|" }
  })
}

test "a skater who withdraws as the turn ahead is marked is either in time, or still listed" {
  play(() => {
    cora = new_coach()
    (bo, id) = (new_skater(cora, "Bo", "B"), new_session(cora, 0m))
    for pair_id in [new_pair(cora, "A"), bo.pair_id] { request(cora, id, pair_id) }
    (ahead, own) = (Seen.of(card_of(cora, id, "A1")), Seen.of(card_of(cora, id, "B1")))
    replies = simulate(only: [], () => tasks.map_index(2, i => match i {
      0 => cora.post_call(Server.marks.mark(id, ahead, :played))
      else => bo.client.post_call(Server.requests.withdraw(own))
    }))

    expect replies[0].status() == 200
    expect (replies[1].status(), list_of(cora, id)[..]) is (200, "|") | (403, "B1 |")
  })
}

test "turns are carried once, even if the server crashes or its disk fails" {
  set_time_limit(5m)
  play(() => {
    cora = new_coach()
    (id, next) = (new_session(cora, 0m), new_session(cora, 240h))
    for pair_id in [new_pair(cora, "B"), new_pair(cora, "A")] { request(cora, id, pair_id) }
    finishing = Server.closing.finish(seen_session(cora, id))
    same_call = cora.with_header("idempotency-key", "finish")
    _ = simulate(() => same_call.post_call(finishing))
    same_call.send(finishing)
    expect list_of(cora, next) == "B1 A1 |"
  })
}

test "a request that's made after a restart goes behind the earlier ones" {
  play(() => {
    cora = new_coach()
    id = new_session(cora, 1h)
    for pair_id in [new_pair(cora, "C"), new_pair(cora, "A"), new_pair(cora, "B")] {
      request(cora, id, pair_id)
      kill()
      start([])
    }

    expect list_of(cora, id) == "C1 A1 B1 |"
  })
}

// ## Against a list that's kept on paper

type Letter = a | b | c | d

type Step =
  | ask(Letter)
  | ask_twice(Letter)
  | withdraw(Letter)
  | mark(Letter, Mark)
  | start
  | finish
  | cancel

// `left_at` is for a carried turn whose pair had none. It's where the pair was on the last list.
data Line {
  pair: Letter,
  is_late: Bool = false,
  is_carried: Bool = false,
  left_at: Int? = none,
  is_crossed_out: Bool = false,
}

// `lines` are as they were written down. `history` has the pair of each turn that was crossed out
// on the lists that have been finished.
data Paper { lines: List<Line> = [], history: List<Letter> = [], has_started: Bool = false }

fn Paper.pair_order(self) -> List<Letter> {
  left = @lines.filter(it => it.left_at is not none).sorted_by(it => it.left_at else 0)
  new = @lines.filter(it => not @history.has(it.pair))
  rest = Letter.all.sorted_by(pair => @history.find_last_where(it => it == pair) else 0)
  Set.of((left + new).map(it => it.pair) + rest).into_list()
}

// Goes round the pairs, taking one line from each. Returns each line with its label.
fn Paper.list(self) -> List<(Text, Line)> {
  var listed = List<(Text, Line)>()
  for round in 1..=@lines.size {
    for pair in @pair_order() {
      line = @lines.filter(it => it.pair == pair).get(round - 1) else continue
      if not line.is_late { listed.push(("{pair.name}{round}", line)) }
    }

    for i, line in @lines {
      if line.is_late and @lines[..=i].count(it => it.pair == line.pair) == round {
        listed.push(("{line.pair.name}{round}", line))
      }
    }
  }

  listed
}

fn Paper.is_at_front(self, line: Line) -> Bool {
  not line.is_late and @lines.any(it => it.pair == line.pair and it.left_at is not none)
}

// Where the pair's next turn is written, and its label.
fn Paper.next_of(self, pair: Letter) -> (Int, Text)? {
  at = try @lines.find_where(it => it.pair == pair and not it.is_crossed_out)
  (at, "{pair.name}{@lines[..=at].count(it => it.pair == pair)}")
}

fn Paper.finished(self) -> Paper {
  listed = @list().map(it => it.1)
  had_turns = listed.filter(it => it.is_crossed_out).map(it => it.pair)
  lines = listed.filter(it => not it.is_crossed_out).map(line => Line {
    pair: line.pair,
    is_carried: true,
    left_at: if had_turns.has(line.pair) {
      none
    } else {
      listed.find_where(it => it.pair == line.pair)
    },
  })

  Paper { lines, history: @history + had_turns }
}

fn start_if_needed(coach: TestClient, id: Str, edit paper: Paper) {
  if not paper.has_started { coach.send(Server.sessions.start_now(id)) }
  paper.has_started = true
}

test "a run of sessions matches the list on paper" (steps: List<Step>) {
  set_time_limit(5m)
  play(() => {
    coach = signed_in("admin")
    pair_ids = Letter.all.map(pair => new_pair(coach, PairName(pair.name)))
    var id = new_session(coach, 24h, 720), paper = Paper {}, past = Map<Text, List<Text>>()
    for step in steps {
      match step {
        :ask(pair) | :ask_twice(pair) => for _ in 0..(if step is :ask(_) { 1 } else { 2 }) {
          if paper.lines.count(line => line.pair == pair and not line.is_crossed_out) == 4 { break }
          request(coach, id, pair_ids[Int(pair)], 1)
          paper.lines.push(Line { pair, is_late: paper.has_started })
        }
        :withdraw(pair) => {
          (at, label) = paper.next_of(pair) else continue
          withdraw_turn(coach, id, label)
          paper.lines.remove(at)
        }
        :mark(pair, chosen) => {
          (at, label) = paper.next_of(pair) else continue
          start_if_needed(coach, id, edit paper)
          mark_as(coach, id, label, chosen)
          paper.lines[at].is_crossed_out = true
        }
        :start => start_if_needed(coach, id, edit paper)
        :finish => {
          start_if_needed(coach, id, edit paper)
          finish_session(coach, id)
          past[id] = paper.list().map(it => it.0)
          paper = paper.finished()
          id = new_session(coach, 24h, 720)
        }
        :cancel => {
          if paper.lines.any(line => line.is_crossed_out) { continue }
          cancel_session(coach, id)
          paper = Paper { lines: paper.lines.filter(it => it.is_carried), history: paper.history }
          id = new_session(coach, 24h, 720)
        }
      }

      waiting = paper.list().filter(it => not it.1.is_crossed_out)
      expect list_of(coach, id) == (waiting.map(it => it.0) + ["|"]).join(" ")
      expect coach.send(Server.board.of_session(id)).above
          .map(it => (it.is_carried, it.is_left_unplayed))
        == waiting.map(((_, line)) => (line.is_carried, paper.is_at_front(line)))
    }

    for past_id, labels in past { expect done_of(coach, past_id) == labels.join(" ") }
  })
}
