// Whose turn it is: the order in which each round takes the pairs.
part of state

// A session's turns in order of priority. They aren't in rounds yet, so this isn't the running
// order.
fn State.turns_by_priority(self, session_id: Str) -> List<Turn> {
  claim @has_each_turn_once(session_id, result)
  claim if @open_start(session_id) is not none { @is_in_rotation(session_id, result) }
  claim if @open_start(session_id) is not none { @has_left_unplayed_first(session_id, result) }

  // A pair's carried turns come before its own new ones, unless they've been put back.
  claim every j in 0..result.size {
    every i in 0..j {
      if @open_start(session_id) is not none
          and result[i].pair_id == result[j].pair_id
          and result[j].carried_from is not none
          and @put_back_id(session_id, result[j].id) is none {
        result[i].carried_from is not none
      }
    }
  }

  // Putting a pair back doesn't reorder its turns.
  claim if @open_start(session_id) is not none { @keeps_each_pairs_order(session_id, result) }

  starts = @open_session_start(session_id) else return @finished_turns(session_id)
  turns = @turns_as_asked(session_id)
  (left, asked) = (@left_unplayed(turns), first_places(turns))
  prove every pair_id: Text { left.has(pair_id) == @was_left_unplayed(session_id, pair_id) }

  put_back_ids = @put_back_in(session_id)
  turns.sorted_by(turn => @rank(turn, starts, left, asked, put_back_ids))
}

// The parts of a round, in order. The claims have their own `Group`, so that they'd notice a slip.
type Part = left_unplayed | new | had_a_turn | at_back

// The lowest goes first, comparing field by field, and turns that tie stay as they were asked for.
// A field that doesn't matter to a turn's part has its default.
data Rank {
  part: Int,
  left_by: Int = 0,         // a number for the session that left the pair unplayed
  sent_back_at: Text = "",  // an id, since those sort in the order that they're made
  place: Int = 0,
  is_late: Bool = false,
}

Rank is Ordered

fn State.rank(
  self,
  turn: Turn,
  starts: Moment,
  left: LeftAt,
  asked: Places,
  put_back_ids: PutBackIds,
) -> Rank {
  // A pair's turns are put back together, so `is_late` keeps them in the order that they had.
  is_late = turn.is_late(starts)
  if put_back_ids.get(turn.id) is some(id) {
    return Rank { part: Int(Part.at_back), sent_back_at: id, is_late }
  }

  if is_late {
    return Rank { part: Int(Part.at_back), sent_back_at: turn.id, is_late }
  }

  if left.get(turn.pair_id) is some((left_by, place)) {
    return Rank { part: Int(Part.left_unplayed), left_by, place }
  }

  if @rotation.get(turn.pair_id) is some(latest) {
    return Rank { part: Int(Part.had_a_turn), place: latest }
  }

  place = asked.get(turn.pair_id) else panic("it's one of the session's turns")
  Rank { part: Int(Part.new), place }
}

// By pair id, where in a list each pair's first turn is.
type Places = Map<Text, Int>

fn first_places(turns: [Turn]) -> Places {
  claim every pair_id: Text { result.get(pair_id) == first_place(turns, pair_id) }

  var places = Places()
  for place, turn in turns { _ = places.get_or_insert(turn.pair_id, place) }

  places
}

// By pair id, a number for the session that left it unplayed, and then its place on that one's
// list.
type LeftAt = Map<Text, (Int, Int)>

// The pairs that have a carried turn among these, and had none played or passed in the session that
// it was carried from. Each has the place that it had there, whichever of its turns it has kept.
// Turns are carried as a session is finished, so sessions are numbered by their first one here.
fn State.left_unplayed(self, turns: [Turn]) -> LeftAt {
  claim @has_the_owed(result, turns)

  var left = LeftAt(), numbers = Map<Text, Int>(), by_session = Map<Text, Places>()
  for done, turn in turns {
    invariant @has_the_owed(left, turns[..done])
    invariant every id: Text { numbers.get(id) == @first_carried_from(turns[..done], id) }
    invariant every id, places in by_session { @has_those_without(places, id) }

    source = @carried_out_of(turn) else continue
    number: Int = numbers.get_or_insert(source, done)
    if not by_session.has(source) { by_session[source] = @without_a_turn(source) }
    left[turn.pair_id] = (number, by_session.get(source)?.get(turn.pair_id) else continue)
  }

  left
}

// The id of the session that a turn was carried from.
fn State.carried_out_of(self, turn: Turn) -> Text? { @turns.get(try turn.carried_from)?.session_id }

fn State.without_a_turn(self, session_id: Str) -> Places {
  claim @has_those_without(result, session_id)

  turns = @finished_turns(session_id)
  var places = first_places(turns)
  for turn in turns {
    if turn.is_marked() { _ = places.swap_remove(turn.pair_id) }
  }

  prove every pair_id: Text {
    places.get(pair_id)
      == if turns.any(it => is_turn_of(it, pair_id)) { none } else { first_place(turns, pair_id) }
  }

  places
}

// A finished session keeps the order that it had, though the rotation has moved on.
fn State.finished_turns(self, session_id: Str) -> List<Turn> {
  claim @has_each_turn_once(session_id, result)

  turns = @turns_as_asked(session_id)
  ids = @sessions.get(session_id)?.listed_ids else return turns
  var places = Map<Text, Int>()
  for place, id in ids { places[id] = place }

  turns.sorted_by(turn => places.get(turn.id) else panic("a finished session's turns never change"))
}

// `listed` is the list of a session that's being finished. Each pair that had a turn in it goes to
// the back of the rotation, by where its last one was listed.
pub fn State.rotate(edit self, listed: [Turn]) {
  claim @has_rotated(old self, listed)
  claim identical(self, State { ..old self, rotation: @rotation })

  next = (@rotation.all().values().max() else 0) + 1
  spec original = self
  for place, turn in listed {
    invariant @has_rotated_from(original, listed[..place], next)

    if turn.is_marked() { @rotation.put(turn.pair_id, next + place) }
  }
}

// Data from before there was a rotation doesn't say when a session was finished. But one that has a
// mark stays the next until it's finished, so the marks' times give the order.
pub fn State.fill_in_rotation(edit self) {
  if @rotation.size() > 0 { return }
  var marked = List<(Moment, Text)>()
  for id in @sessions.all_by(it => it.finished).keys() {
    marked.push((@turns_under(id).filter_map(it => it.marked_at).max() else continue, id))
  }

  for (_, id) in marked.sorted() { @rotate(as_listed(@finished_turns(id))) }
}
