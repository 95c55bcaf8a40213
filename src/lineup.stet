// When each waiting turn is expected, and where time runs out. Times here are in seconds from the
// start of the music.
import ../share/music_time { MusicTime }
import ./order { Entry, in_rounds }
import ./turn { Turn, played_seconds }

// `starts` has a time for each waiting turn that's above the line, so its size is the line's place.
pub data Lineup { done: List<Entry>, waiting: List<Entry>, starts: List<Int> }

// The front turn doesn't begin before `held_until`.
pub fn line_up(turns: [Turn], time: MusicTime, held_until: Moment?, now: Moment) -> Lineup {
  claim result.starts.size <= result.waiting.size

  // The turns above the line fit the session, along with those that have been played.
  claim result.starts.is_empty()
    or played_seconds(turns) + total_seconds(result.waiting[..result.starts.size])
      <= time.minutes * 60

  // Drawing the line doesn't drop a waiting turn, or move one.
  claim identical(result.waiting, in_rounds(turns).filter(it => it.turn.outcome is :waiting))
  claim identical(result.done, in_rounds(turns).filter(it => it.turn.outcome is not :waiting))
  claim played_seconds(result.done.map(entry => entry.turn)) == played_seconds(turns)

  // Each turn above the line is within the session, and begins a changeover after the one before.
  claim every i in 0..result.starts.size {
    result.starts[i] >= 0 and time.seconds_at(now) <= result.end_of(i) <= time.minutes * 60
  }

  claim every i in 1..result.starts.size {
    result.starts[i] == result.end_of(i - 1) + time.changeover
  }

  // The front turn begins as soon as it can.
  claim if result.starts.first() is some(start) {
    may_begin(turns, time, held_until, now, start)
      and not may_begin(turns, time, held_until, now, start - 1)
  }

  // The line is no higher than it has to be: the turn just below it couldn't end in time.
  spec line = result.starts.size
  claim if result.waiting.get(line) is some(missed) {
    latest = time.minutes * 60 - missed.turn.seconds()
    if line == 0 {
      not may_begin(turns, time, held_until, now, latest)
    } else {
      result.end_of(line - 1) + time.changeover > latest
    }
  }

  listed = in_rounds(turns)
  waiting = listed.filter(is_waiting)
  begins = earliest_start(listed, time, held_until, now)
  prove every start: Int {
    may_begin(turns, time, held_until, now, start) == (start >= begins)
  }

  prove if waiting.first() is some(front) { begins + front.turn.seconds() >= time.seconds_at(now) }
  proof done_has_all_played(listed)
  starts = start_times(waiting, time, begins)
  Lineup { done: listed.filter(entry => not is_waiting(entry)), waiting, starts }
}

// When the first waiting turn begins, or none if it's below the line. `listed` is a running order,
// and only the marks that are in it count.
pub fn front_start(listed: [Entry], time: MusicTime, held_until: Moment?, now: Moment) -> Int? {
  place = try listed.find_where(is_waiting)
  start_times(listed[place..=place], time, earliest_start(listed, time, held_until, now)).first()
}

// That's the time that the list shows.
pub proof fn front_start_is_shown(
  turns: [Turn],
  time: MusicTime,
  held_until: Moment?,
  now: Moment,
) {
  claim if line_up(turns, time, held_until, now) returns lineup
      and front_start(in_rounds(turns), time, held_until, now) returns start {
    start == lineup.starts.first()
  }
}

// However many turns have been played, the front turn waits for one changeover at most. If it
// would fit after that, it's above the line.
pub proof fn waits_for_one_changeover(
  turns: [Turn],
  time: MusicTime,
  held_until: Moment?,
  now: Moment,
) {
  claim if line_up(turns, time, held_until, now) returns lineup
      and line_up(turns, MusicTime { ..time, changeover: 0 }, held_until, now) returns without
      and without.starts.first() is some(soonest) {
    match lineup.starts.first() {
      some(start) => start <= soonest + time.changeover
      none => without.end_of(0) + time.changeover > time.minutes * 60
    }
  }
}

fn is_waiting(entry: Entry) -> Bool { entry.turn.outcome is :waiting }
fn is_played(entry: Entry) -> Bool { entry.turn.outcome is :played }

pub fn total_seconds(entries: [Entry]) -> Int { entries.sum(entry => entry.turn.seconds()) }

// The front turn waits for the music that has been played, for the clock, and for its hold.
fn earliest_start(listed: [Entry], time: MusicTime, held_until: Moment?, now: Moment) -> Int {
  start = max(ice_used(listed, time), start_by_the_clock(listed, time, now))
  if held_until is some(until) { max(start, time.seconds_at(until)) } else { start }
}

// Earlier changeovers aren't counted, since the marks show how long those really took.
fn ice_used(listed: [Entry], time: MusicTime) -> Int {
  claim result >= played_seconds(listed.map(entry => entry.turn))

  if listed.any(is_played) {
    listed.sum(entry => if is_played(entry) { entry.turn.seconds() } else { 0 }) + time.changeover
  } else {
    0
  }
}

// A coach marks a turn as it ends, so the one at the front is taken to have begun once the ice was
// free. If it should have ended by now, the session is running late.
fn start_by_the_clock(listed: [Entry], time: MusicTime, now: Moment) -> Int {
  claim every start: Int { clock_allows(listed, time, now, start) == (start >= result) }

  place = listed.find_where(is_waiting) else return 0
  front = listed[place].turn
  var start = max(time.seconds_at(front.requested_at), time.seconds_at(now) - front.seconds())
  for i, entry in listed {
    marked = time.seconds_at(entry.turn.marked_at else continue)
    if entry.turn.outcome is :played {
      start = max(start, marked + time.changeover)
    } else if i < place {  // A pass further down the list doesn't hold up the front.
      start = max(start, marked)
    }
  }

  start
}

// This stops at the first turn that doesn't fit. Letting a shorter one through could put a second
// turn ahead of a first.
fn start_times(waiting: [Entry], time: MusicTime, begins: Int) -> List<Int> {
  claim result.size <= waiting.size
  claim every i in 0..result.size {
    result[i] == start_of(waiting, time, begins, i)
      and result[i] + waiting[i].turn.seconds() <= time.minutes * 60
  }

  claim every i in 1..result.size {
    result[i] == result[i - 1] + waiting[i - 1].turn.seconds() + time.changeover
  }

  claim every i in 0..result.size {
    result[i] >= begins
      and result[i] + waiting[i].turn.seconds() >= begins + waiting[0].turn.seconds()
  }

  claim result.is_empty() or begins + total_seconds(waiting[..result.size]) <= time.minutes * 60

  // The line is no higher than it has to be.
  spec line = result.size
  claim if line < waiting.size {
    free = if line == 0 {
      begins
    } else {
      result[line - 1] + waiting[line - 1].turn.seconds() + time.changeover
    }

    free + waiting[line].turn.seconds() > time.minutes * 60
  }

  var starts = List<Int>(), start = begins
  for entry in waiting {
    if start + entry.turn.seconds() > time.seconds() { break }
    starts.push(start)
    start += entry.turn.seconds() + time.changeover
  }

  starts
}

// ## What the claims mean

spec fn Lineup.end_of(self, place: Int) -> Int {
  require 0 <= place < @starts.size <= @waiting.size

  @starts[place] + @waiting[place].turn.music.length.seconds
}

// Whether nothing stops the first waiting turn from beginning at `start`.
spec fn may_begin(
  turns: [Turn],
  time: MusicTime,
  held_until: Moment?,
  now: Moment,
  start: Int,
) -> Bool {
  follows_the_music(turns, time, start)
    and (if held_until is some(until) { start >= time.seconds_at(until) })
    and clock_allows(in_rounds(turns), time, now, start)
}

// One changeover follows all the music that has been played, each turn at its whole length.
spec fn follows_the_music(turns: [Turn], time: MusicTime, start: Int) -> Bool {
  if turns.any(it => it.outcome is :played) {
    start >= played_seconds(turns) + time.changeover
  } else {
    start >= 0
  }
}

// The turn has been asked for, isn't over already, and follows each mark that holds it up.
spec fn clock_allows(listed: [Entry], time: MusicTime, now: Moment, start: Int) -> Bool {
  place = listed.find_where(is_waiting) else return start >= 0
  front = listed[place].turn
  start >= time.seconds_at(front.requested_at)
    and start + front.music.length.seconds >= time.seconds_at(now)
    and every i in 0..listed.size { follows_mark(listed[i].turn, i < place, time, start) }
}

spec fn follows_mark(turn: Turn, is_ahead: Bool, time: MusicTime, start: Int) -> Bool {
  marked_at = turn.marked_at else return true
  marked = time.seconds_at(marked_at)
  if turn.outcome is :played {
    start >= marked + time.changeover
  } else {
    not is_ahead or start >= marked
  }
}

spec fn start_of(waiting: [Entry], time: MusicTime, begins: Int, place: Int) -> Int {
  require 0 <= place <= waiting.size

  begins + total_seconds(waiting[..place]) + place * time.changeover
}

proof fn done_has_all_played(listed: [Entry]) {
  spec done = listed.filter(it => it.turn.outcome is not :waiting)
  claim played_seconds(done.map(it => it.turn)) == played_seconds(listed.map(it => it.turn))

  if listed.size > 0 { done_has_all_played(listed[..listed.size - 1]) }
}
