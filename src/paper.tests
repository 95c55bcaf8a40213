// A slow model of the order: a list that's kept on paper, which drawn runs of sessions have to
// match. It shares no code with the server, so that one slip can't change both.
import calls { Edit }
import server/scenarios { TestClient }
import ../share/music { Music, MusicTitle }
import ./account { signed_in }
import ./away
import ./club {
  cancel_session, details_at, done_of, finish_session, free_dance, list_of, mark_as, new_pair,
  new_session, not_ready, save_music, save_usual, withdraw_turn,
}
import ./main { play }
import ./marks { Mark }
import ./requests
import ./sessions
import ./state { PairName }
import ./board

with scenarios

type Letter = a | b | c | d
type Piece = free | waltz | tango
type Pieces = List<Piece> where it.size <= 4

type Step =
  | ask(Letter, Piece)
  | ask_twice(Letter, Piece)
  | ask_later(Letter, Piece)
  | withdraw(Letter)
  | mark(Letter, Mark)
  | put_back
  | put_back_twice
  | save_usual(Letter, Pieces)
  | switch_away(Letter)
  | switch_away_later(Letter)
  | start
  | finish
  | cancel
  | postpone

// Each is a second long, so that every turn fits.
fn music_of(piece: Piece) -> Music {
  Music {
    ..free_dance(1),
    dance: if piece is :free { :free } else { :pattern },
    title: MusicTitle(piece.name),
  }
}

// `left_at` is for a carried turn whose pair had none. It's how many sessions had been finished
// before that one, and where the pair was on its list. Late and put-back lines queue at the back by
// `number`.
data Line {
  pair: Letter,
  piece: Piece,
  is_late: Bool = false,
  is_added: Bool = false,
  is_carried: Bool = false,
  left_at: (Int, Int)? = none,
  is_crossed_out: Bool = false,
  is_put_back: Bool = false,
  number: Int = 0,
}

// `lines` are the next session's, as they were written down, and there's one session after it.
// `history` has the pair of each turn that was crossed out on the lists that have been finished.
data Paper {
  lines: List<Line> = [],
  away: List<Letter> = [],
  kept: List<Line> = [],
  later_lines: List<Line> = [],
  later_away: List<Letter> = [],
  usual: Map<Letter, Pieces> = Map(),
  history: List<Letter> = [],
  finished_count: Int = 0,
  has_started: Bool = false,
  last_number: Int = 0,
}

fn Paper.write(edit self, line: Line) {
  @last_number += 1
  @lines.push(Line { ..line, is_late: @has_started, number: @last_number })
}

fn Paper.pair_order(self) -> List<Letter> {
  left = @lines.filter(it => it.left_at is not none).sorted_by(it => it.left_at else (0, 0))
  new = @lines.filter(it => not @history.has(it.pair))
  rest = Letter.all.sorted_by(pair => @history.find_last_where(it => it == pair) else 0)
  Set.of((left + new).map(it => it.pair) + rest).into_list()
}

// Goes round the pairs, taking one line from each. Returns each line with its label.
fn Paper.list(self) -> List<(Text, Line)> {
  var listed = List<(Text, Line)>()
  for round in 1..=@lines.size {
    for pair in @pair_order() {
      line = @lines.filter(it => it.pair == pair).get(round - 1) else continue
      if not line.is_late and not line.is_put_back { listed.push(("{pair.name}{round}", line)) }
    }

    at_back = Letter.all
      .filter_map(pair => @lines.filter(it => it.pair == pair).get(round - 1).map(it => copy it))
      .filter(it => it.is_late or it.is_put_back)
    for line in at_back.sorted_by(it => it.number) {
      listed.push(("{line.pair.name}{round}", line))
    }
  }

  listed
}

fn Paper.is_at_front(self, line: Line) -> Bool {
  not line.is_late
    and not line.is_put_back
    and @lines.any(it => it.pair == line.pair and it.left_at is not none)
}

// Where the pair's next turn is written, and its label.
fn Paper.next_of(self, pair: Letter) -> (Int, Text)? {
  at = try @lines.find_where(it => it.pair == pair and not it.is_crossed_out)
  (at, "{pair.name}{@lines[..=at].count(it => it.pair == pair)}")
}

fn waiting_count(lines: [Line], pair: Letter) -> Int {
  lines.count(line => line.pair == pair and not line.is_crossed_out)
}

fn Paper.top_up(edit self, pair: Letter) {
  if @away.has(pair) { return }
  usual: List<Piece> = @usual.get(pair) else []
  have = @lines.filter(it => it.pair == pair).map(it => it.piece)
  var stand_ins = [0, 0]  // for free dances and pattern dances whose titles match nothing
  for piece in Piece.all {
    stand_ins[min(Int(piece), 1)] += max(
      0,
      have.count(it => it == piece) - usual.count(it => it == piece),
    )
  }

  for i, piece in usual {
    if usual[..=i].count(it => it == piece) <= have.count(it => it == piece) { continue }
    if stand_ins[min(Int(piece), 1)] > 0 {
      stand_ins[min(Int(piece), 1)] -= 1
    } else if waiting_count(@lines, pair) < 4 {
      @write(Line { pair, piece, is_added: true })
    }
  }
}

fn Paper.switch_away(edit self, pair: Letter) {
  if @away.has(pair) {
    @away.retain(it => it != pair)
    @lines = @kept.filter(it => it.pair == pair) + @lines
    @kept.retain(it => it.pair != pair)
    @top_up(pair)
  } else {
    @away.push(pair)
    @kept += @lines.filter(it => it.pair == pair and it.is_carried)
    @lines.retain(it => it.pair != pair)
  }
}

// Returns the label of the turn that was first, or none if there's nobody to go behind.
fn Paper.put_back(edit self) -> Text? {
  waiting = @list().filter(it => not it.1.is_crossed_out)
  (label, first) = try waiting.first()
  if waiting.all(it => it.1.pair == first.pair) { return none }
  @last_number += 1
  for edit line in @lines {
    if line.pair == first.pair and not line.is_crossed_out {
      line.is_put_back = true
      line.number = @last_number
    }
  }

  label
}

// The later session becomes the next.
fn Paper.move_on(edit self) {
  owed = (@kept + @lines.filter(it => it.is_carried)).map(it => Line { ..it, is_put_back: false })
  @away = replace(edit @later_away, [])
  @kept = owed.filter(it => @away.has(it.pair))
  @lines = owed.filter(it => not @away.has(it.pair)) + replace(edit @later_lines, [])
  @has_started = false
  for pair in Letter.all { @top_up(pair) }
}

fn Paper.finish(edit self) {
  listed = @list().map(it => it.1)
  had_turns = listed.filter(it => it.is_crossed_out).map(it => it.pair)
  @lines = listed.filter(it => not it.is_crossed_out).map(line => Line {
    pair: line.pair,
    piece: line.piece,
    is_carried: true,
    left_at: if had_turns.has(line.pair) {
      none
    } else {
      listed.find_where(it => it.pair == line.pair).map(place => (@finished_count, place))
    },
  })

  @history += had_turns
  @finished_count += 1
  @move_on()
}

// The next session is moved to after the later one.
fn Paper.postpone(edit self) {
  asked = @lines.filter(it => not it.is_carried and not it.is_added)
  away = copy @away
  @move_on()
  @later_lines = asked.map(line => Line { ..line, is_late: false, is_put_back: false })
  @later_away = away
}

fn send_away(coach: TestClient, id: Str, pair_id: Str, is_away: Bool) {
  coach.send(
    if is_away { Server.away.mark(pair_id, [id]) } else { Server.away.take_back(pair_id, [id]) }
  )
}

fn start_if_needed(coach: TestClient, id: Str, edit paper: Paper) {
  if not paper.has_started { coach.send(Server.sessions.start_now(id)) }
  paper.has_started = true
}

// Putting a pair back adds and drops no turn, keeps the other pairs' turns in their order, and
// moves none of them down. This checks that without the paper, which could share a mistake with the
// server. A label is a letter and a round.
fn check_put_back(list_before: Str, list_after: Str) {
  (before, after) = (list_before.cut('|').0.words().list(), list_after.cut('|').0.words().list())
  (own, others) =
    (before.filter(it => it[0] == before[0][0]), before.filter(it => it[0] != before[0][0]))
  expect after.sorted() == before.sorted() and after.filter(it => others.has(it)) == others
  for label in others {
    expect (after.find(label) else 0) <= (before.find(label) else 0)
  }

  // The pair goes to the very end, unless that would put the rounds out of order.
  rounds = (others + own).map(it => it[1..].to_int() else panic("that's a round"))
  if rounds == rounds.sorted() { expect after == others + own }
}

test "a run of sessions matches the list on paper" (steps: List<Step>) {
  set_time_limit(5m)
  play(() => {
    coach = signed_in("admin")
    pair_ids = Letter.all.map(pair => new_pair(coach, PairName(pair.name)))
    var id = new_session(coach, 24h, 720), later_id = new_session(coach, 48h, 720), free_day = 72h
    var paper = Paper {}, past = Map<Text, List<Text>>()
    for step in steps {
      match step {
        :ask(pair, piece) | :ask_twice(pair, piece) => for _ in 0..(if step is :ask(_, _) {
          1
        } else {
          2
        }) {
          if waiting_count(paper.lines, pair) >= 4 or paper.away.has(pair) { break }
          coach.send(Server.requests.add(id, pair_ids[Int(pair)], music_of(piece)))
          paper.write(Line { pair, piece })
        }
        :ask_later(pair, piece) => {
          if waiting_count(paper.later_lines, pair) == 4 or paper.later_away.has(pair) { continue }
          coach.send(Server.requests.add(later_id, pair_ids[Int(pair)], music_of(piece)))
          paper.later_lines.push(Line { pair, piece })
        }
        :save_usual(pair, chosen) => {
          save_music(coach, pair_ids[Int(pair)], chosen.map(music_of))
          paper.usual[pair] = chosen
          paper.top_up(pair)
        }
        :switch_away(pair) => {
          if paper.lines.any(line => line.pair == pair and line.is_crossed_out) { continue }
          paper.switch_away(pair)
          send_away(coach, id, pair_ids[Int(pair)], paper.away.has(pair))
        }
        :switch_away_later(pair) => {
          was_away = paper.later_away.has(pair)
          send_away(coach, later_id, pair_ids[Int(pair)], not was_away)
          paper.later_lines.retain(it => it.pair != pair)
          paper.later_away.retain(it => it != pair)
          if not was_away { paper.later_away.push(pair) }
        }
        :withdraw(pair) => {
          (at, label) = paper.next_of(pair) else continue
          withdraw_turn(coach, id, label)
          paper.lines.remove(at)
        }
        :mark(pair, chosen) => {
          (at, label) = paper.next_of(pair) else continue
          start_if_needed(coach, id, edit paper)
          mark_as(coach, id, label, chosen)
          paper.lines[at].is_crossed_out = true
        }
        :put_back | :put_back_twice => for _ in 0..(if step is :put_back { 1 } else { 2 }) {
          start_if_needed(coach, id, edit paper)
          before = list_of(coach, id)
          not_ready(coach, id, paper.put_back() else break)
          check_put_back(before, list_of(coach, id))
        }
        :start => start_if_needed(coach, id, edit paper)
        :finish => {
          start_if_needed(coach, id, edit paper)
          finish_session(coach, id)
          past[id] = paper.list().map(it => it.0)
          paper.finish()
          id = replace(edit later_id, new_session(coach, free_day, 720))
        }
        :cancel => {
          if paper.lines.any(line => line.is_crossed_out) { continue }
          cancel_session(coach, id)
          paper.move_on()
          id = replace(edit later_id, new_session(coach, free_day, 720))
        }
        :postpone => {
          if paper.lines.any(line => line.is_crossed_out) { continue }
          details = coach.send(Server.board.of_session(id)).session.details
          _ = coach.send(Server.sessions.change(id, Edit.of(details, details_at(free_day, 720))))
          paper.postpone()
          id = replace(edit later_id, copy id)
        }
      }

      free_day += 24h
      shown = coach.send(Server.board.of_session(id))
      waiting = paper.list().filter(it => not it.1.is_crossed_out)
      expect list_of(coach, id) == (waiting.map(it => it.0) + ["|"]).join(" ")
      expect shown.above.map(it => (it.card.music, it.is_carried, it.is_left_unplayed))
        == waiting.map(
          ((_, line)) => (music_of(line.piece), line.is_carried, paper.is_at_front(line))
        )
      expect shown.above.map(it => it.is_put_back) == waiting.map(it => it.1.is_put_back)
      expect shown.away.map(it => (it.name, it.kept_count))
        == Letter.all
          .filter(it => paper.away.has(it))
          .map(it => (Text(it.name), waiting_count(paper.kept, it)))
      expect coach.send(Server.board.of_session(later_id)).above.size == paper.later_lines.size
    }

    for past_id, labels in past { expect done_of(coach, past_id) == labels.join(" ") }
  })
}
