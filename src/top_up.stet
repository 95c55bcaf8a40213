// Which of a pair's usual turns a session still lacks.
import unicode
import ../share/music { Dance, Music }
import ./turn { Turn, max_waiting_per_pair }

// `turns` are all that the pair has in the session, whether carried, requested or marked.
pub fn turns_to_add(usual: [Music], turns: [Turn]) -> List<Music> {
  spec waiting = turns.count(turn => turn.outcome is :waiting)

  // It never takes the pair above its usual number of any dance, or above four waiting turns.
  claim every dance: Dance {
    count_of(result, dance) == 0
      or had(turns, dance) + count_of(result, dance) <= count_of(usual, dance)
  }

  claim result.is_empty() or waiting + result.size <= 4

  // Only that limit leaves the pair short of a dance.
  claim waiting + result.size >= 4 or every dance: Dance {
    had(turns, dance) + count_of(result, dance) >= count_of(usual, dance)
  }

  claim every music in result { usual.has(music) }

  var left: List<Music> = usual, other_titles = List<Dance>()
  for turn in turns {
    match left.find_where(music => is_same_program(music, turn.music)) {
      some(at) => _ = left.remove(at)
      none => other_titles.push(turn.music.dance)
    }
  }

  for dance in other_titles {
    if left.find_where(music => music.dance == dance) is some(at) { _ = left.remove(at) }
  }

  // Undoing marks can leave a pair with more than the limit.
  left.truncate(max(0, max_waiting_per_pair - turns.count(turn => turn.outcome is :waiting)))
  left
}

fn is_same_program(a: Music, b: Music) -> Bool {
  a.dance == b.dance and unicode.name_key(a.title) == unicode.name_key(b.title)
}

spec fn count_of(pieces: [Music], dance: Dance) -> Int { pieces.count(it => it.dance == dance) }
spec fn had(turns: [Turn], dance: Dance) -> Int { turns.count(it => it.music.dance == dance) }
