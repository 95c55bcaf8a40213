// When each waiting turn is expected, and where time runs out. Times here are in seconds from the
// start of the music.
import ../share/music_time { MusicTime }
import ./order { Entry, in_rounds }
import ./turn { Turn, played_seconds }

// `starts` has a time for each waiting turn that's above the line, so its size is the line's place.
pub data Lineup { done: List<Entry>, waiting: List<Entry>, starts: List<Int> }

pub fn line_up(turns: [Turn], time: MusicTime, now: Moment) -> Lineup {
  claim result.starts.size <= result.waiting.size

  // The turns above the line fit the session, along with those that have been played.
  claim result.starts.is_empty()
    or played_seconds(turns) + total_seconds(result.waiting[..result.starts.size])
      <= time.minutes * 60

  // Drawing the line doesn't drop a waiting turn, or move one.
  claim identical(result.waiting, in_rounds(turns).filter(is_waiting))

  listed = in_rounds(turns)
  waiting = listed.filter(is_waiting)
  changeovers = turns.count(turn => turn.outcome is :played) * time.changeover
  begins = max(played_seconds(turns) + changeovers, start_by_the_clock(listed, time, now))
  starts = start_times(waiting, time, begins)
  Lineup { done: listed.filter(entry => not is_waiting(entry)), waiting, starts }
}

fn is_waiting(entry: Entry) -> Bool { entry.turn.outcome is :waiting }

pub fn total_seconds(entries: [Entry]) -> Int { entries.sum(entry => entry.turn.seconds()) }

// A coach marks a turn as it ends, so the one at the front is taken to have begun once the ice was
// free. If it should have ended by now, the session is running late.
fn start_by_the_clock(listed: [Entry], time: MusicTime, now: Moment) -> Int {
  place = listed.find_where(is_waiting) else return 0
  front = listed[place].turn
  var start = max(time.seconds_at(front.requested_at), time.seconds_at(now) - front.seconds())
  for i, entry in listed {
    marked = time.seconds_at(entry.turn.marked_at else continue)
    if entry.turn.outcome is :played {
      start = max(start, marked + time.changeover)
    } else if i < place {  // A pass further down the list doesn't hold up the front.
      start = max(start, marked)
    }
  }

  start
}

// This stops at the first turn that doesn't fit. Letting a shorter one through could put a second
// turn ahead of a first.
fn start_times(waiting: [Entry], time: MusicTime, begins: Int) -> List<Int> {
  claim result.size <= waiting.size
  claim every i in 0..result.size {
    result[i] == start_of(waiting, time, begins, i)
      and result[i] + waiting[i].turn.seconds() <= time.minutes * 60
  }

  // The line is no higher than it has to be.
  claim if result.size < waiting.size {
    start_of(waiting, time, begins, result.size) + waiting[result.size].turn.seconds()
      > time.minutes * 60
  }

  var starts = List<Int>(), start = begins
  for entry in waiting {
    if start + entry.turn.seconds() > time.seconds() { break }
    starts.push(start)
    start += entry.turn.seconds() + time.changeover
  }

  starts
}

spec fn start_of(waiting: [Entry], time: MusicTime, begins: Int, place: Int) -> Int {
  require 0 <= place <= waiting.size

  begins + total_seconds(waiting[..place]) + place * time.changeover
}
