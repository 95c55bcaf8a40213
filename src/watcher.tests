// Drawn runs of changes, in which someone who sees only the lists checks each time that's shown.
// on_ice.tests has worked examples of the same rules.
import calls { Edit, Seen }
import random
import server/scenarios { TestClient, wait }
import ../share/music { Music }
import ./account { signed_in }
import ./away
import ./board { Board, ListedTurn }
import ./club {
  cancel_session, details_at, finish_session, free_dance, new_pair, new_session, request,
  retire_pair, save_usual,
}
import ./main { play }
import ./marks { Mark }
import ./requests
import ./schedule
import ./sessions
import ./state { PairName }

with scenarios

type Place = first | second | last
type Piece = short | long

// Each way to change a list. A turn is named by its place in the next session.
type Change =
  | ask(Place, Piece)
  | change_music(Place, Piece)
  | withdraw(Place)
  | retire(Place)
  | save_usual(Place)
  | mark_away(Place)
  | take_back_away(Place)
  | mark(Place, Mark)
  | undo(Place)
  | put_back
  | add_minutes
  | move_earlier
  | switch_changeover
  | finish
  | cancel
  | post_late

type Pause = Int where 20 <= it <= 200
data Step { seconds_before: Pause, change: Change }
type Steps = List<Step> where it.size <= 12

test "a change never says that a turn began earlier than it could have" (steps: Steps) {
  set_time_limit(5m)
  play(() => {
    coach = signed_in("admin")
    pair_ids = ["A", "B", "C"].map(name => new_pair(coach, PairName(name)))
    for id in [new_session(coach, -1m, 6), new_session(coach, 7m)] {
      for pair_id in pair_ids + pair_ids { request(coach, id, pair_id, 150) }
    }

    take_steps(coach, steps)
  })
}

// The steps above seldom put much between a mark and its undo, so these mostly mark and undo.
test "marks that are undone in any order leave each turn its own time" (seed: u32) {
  set_time_limit(5m)
  play(() => {
    coach = signed_in("admin")
    id = new_session(coach, 1m, 8)
    pair_ids = ["A", "B", "C", "D"].map(name => new_pair(coach, PairName(name)))
    for pair_id in pair_ids + pair_ids[..2] { request(coach, id, pair_id, 90) }
    wait(1m)

    var rng = random.new(seed), steps = List<Step>()
    for _ in 0..30 {
      place = Place.all[rng.below(3)]
      change: Change = match rng.below(20) {
        0..=3 => :mark(:first, :played)
        4..=5 => :mark(place, :played)
        6 => :mark(place, :passed)
        7..=13 => :undo(place)
        14..=15 => :put_back
        16 => :withdraw(:first)
        17 => :ask(place, :short)
        18 => :switch_changeover
        else => :add_minutes
      }

      steps.push(Step { seconds_before: Pause(20 + rng.below(10)), change })
    }

    take_steps(coach, steps)
  })
}

fn take_steps(coach: TestClient, steps: [Step]) {
  var watcher = Watcher { arrived: Clock.now() - 1s }
  for step in steps {
    wait(1s * step.seconds_before)
    (now, before) = (Clock.now(), coach.send(Server.schedule.upcoming()).sessions)
    var is_put_back = step.change is :put_back
    _ = make_change(coach, before.first(), step.change) catch refusal {
      expect refusal.kind is :invalid
      is_put_back = false
    }

    after = coach.send(Server.schedule.upcoming()).sessions
    if after.first() is some(next) { watcher.check(before.first(), next, is_put_back, now) }

    // An undo of "Played" may give time back, so the watcher has said what's right for that.
    is_undo = step.change is :undo(place)
      and pick(before.first()?.done else [], place)?.card.outcome == :played

    // A pair that isn't ready hadn't begun, so no turn keeps its time.
    front = if is_put_back { none } else { before.first()?.above.first() }
    for shown in after[(if is_undo { 1 } else { 0 })..] {
      for i, row in shown.above { check_time(row, i, front, step.change, now) }
    }
  }
}

// Someone who sees only the next session's list. They note when its first turn `arrived` there, and
// what they saw of each turn that was marked played at the front and above the line.
data Watcher { arrived: Moment, marked: Map<Text, Sighting> = Map() }
data Sighting { arrived: Moment, shown: Board }

fn played_ids(shown: Board) -> List<Text> {
  shown.done.filter(it => it.card.outcome is :played).map(it => it.card.id)
}

fn front_id(shown: read Board?) -> Text? {
  known = try shown
  (known.above + known.below).first()?.card.id
}

fn time_of(row: ListedTurn) -> Moment { row.at else panic("it's marked, or above the line") }

fn Watcher.check(edit self, before: read Board?, after: Board, is_put_back: Bool, now: Moment) {
  if before is some(was) and was.above.first() is some(row) and played_ids(after).has(row.card.id) {
    @marked[row.card.id] = Sighting { arrived: @arrived, shown: was }
  }

  if is_put_back or front_id(before) != front_id(after) { @arrived = now }
  if front_id(after) is some(id) and @marked.get(id) is some(seen) {
    @arrived = seen.arrived
    check_time_is_back(seen.shown, after, now)
  }

  @marked.retain((id, _) => played_ids(after).has(id))

  // No turn begins before it came to the front, and those behind have yet to.
  for i, row in after.above {
    expect time_of(row) >= (if i == 0 { @arrived } else { now }) - 1s
  }
}

// The turn that was at the front of `was` has just returned there.
fn check_time_is_back(was: Board, shown: Board, now: Moment) {
  (time, had) = (shown.session.details.time, time_of(was.above[0]))
  length = 1s * (shown.above + shown.below)[0].card.music.length.seconds

  // It's only later than it was if it's overdue, or a mark that still stands holds it up.
  var latest = max(had, now - length), music_ends = time.starts
  for row in shown.done {
    if row.card.outcome is :played {
      music_ends += 1s * row.card.music.length.seconds
      latest = max(latest, max(time_of(row), music_ends) + 1s * time.changeover)
    } else if not (was.above + was.below).any(
      it => (it.card.id, it.round) == (row.card.id, row.round)
    ) {
      latest = max(latest, time_of(row))  // A pass that's further down the list doesn't.
    }
  }

  front = shown.above.first() else {
    expect latest + length > time.ends()
    return
  }

  expect time_of(front) <= latest

  // It's only earlier if something that held it up has gone.
  if time.changeover >= was.session.details.time.changeover
      and played_ids(was).all(id => played_ids(shown).has(id)) {
    expect time_of(front) >= had
  }
}

// `front` is the turn that was first above the line, just before the change. Times are in whole
// seconds, so each may be up to one out.
fn check_time(row: ListedTurn, ahead: Int, front: read ListedTurn?, change: Change, now: Moment) {
  at = time_of(row)
  if front is some(was) and was.card.id == row.card.id and was.at is some(began) {
    expect at >= min(began, now) - 1s

    // Nor is a pair that's skating sent back to the start by a change that doesn't hold them up.
    if ahead == 0 and change is not :mark(_, :played) | :switch_changeover | :cancel {
      expect at <= max(began, now - 1s * row.card.music.length.seconds) + 1s
    }
  } else {
    expect at >= now - 1s
  }
}

fn pick<T>(items: [T], place: Place) -> read T? {
  match place {
    :first => items.first()
    :second => items.get(1)
    :last => items.last()
  }
}

fn music_of(piece: Piece) -> Music {
  free_dance(if piece is :short { 60 } else { 240 })
}

// This does nothing if there's no such session, turn or pair.
fn make_change(coach: TestClient, next: read Board?, change: Change) {
  if change is :post_late {
    var details = details_at(0m)
    details.time.starts = Clock.now() - 8m
    _ = coach.send(Server.sessions.post(details, []))
  }

  shown = next else return
  (id, waiting) = (shown.session.id, shown.above + shown.below)
  var details = shown.session.details
  match change {
    :ask(place, piece) => {
      pair = pick(shown.may_request_for, place) else return
      coach.send(Server.requests.add(id, pair.id, music_of(piece)))
    }
    :change_music(place, piece) => {
      card = pick(waiting, place)?.card else return
      _ = coach.send(Server.requests.change(card.id, Edit.of(card.music, music_of(piece))))
    }
    :withdraw(place) => {
      coach.send(Server.requests.withdraw(Seen.of(pick(waiting, place)?.card else return)))
    }
    :retire(place) => retire_pair(coach, pick(shown.may_request_for, place)?.id else return)
    :save_usual(place) =>
      save_usual(coach, pick(shown.may_request_for, place)?.id else return, "rhythm")
    :mark_away(place) => {
      coach.send(Server.away.mark(pick(shown.may_request_for, place)?.id else return, [id]))
    }
    :take_back_away(place) => {
      coach.send(Server.away.take_back(pick(shown.away, place)?.id else return, [id]))
    }
    :mark(place, chosen) => {
      coach.send(Server.marks.mark(id, Seen.of(pick(waiting, place)?.card else return), chosen))
    }
    :undo(place) => {
      coach.send(Server.marks.undo(id, Seen.of(pick(shown.done, place)?.card else return)))
    }
    :put_back => coach.send(Server.marks.put_back(id, waiting.first()?.card.id else return))
    :add_minutes => details.time.minutes += 2
    :move_earlier => details.time.starts -= 2m
    :switch_changeover => details.time.changeover = 60 - details.time.changeover
    :finish => finish_session(coach, id)
    :cancel => cancel_session(coach, id)
    :post_late => {}
  }

  if details != shown.session.details {
    _ = coach.send(Server.sessions.change(id, Edit.of(shown.session.details, details)))
  }
}
