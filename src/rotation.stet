// What the finished sessions say about whose turn it is.
part of state

// `listed` is the list of a session that's being finished. Each pair that had a turn in it goes to
// the back of the rotation, by where its last one was listed.
pub fn State.rotate(edit self, listed: [Turn]) {
  next = (@rotation.all().values().max() else 0) + 1
  for place, turn in listed {
    if turn.is_marked() { @rotation.put(turn.pair_id, next + place) }
  }
}

// Data from before there was a rotation doesn't say when a session was finished. But one that has a
// mark stays the next until it's finished, so the marks' times give the order.
pub fn State.fill_in_rotation(edit self) {
  if @rotation.size() > 0 { return }
  var marked = List<(Moment, Text)>()
  for id in @sessions.all_by(it => it.finished).keys() {
    marked.push((@turns_under(id).filter_map(it => it.marked_at).max() else continue, id))
  }

  for (_, id) in marked.sorted() { @rotate(as_listed(@listed_turns(id))) }
}
