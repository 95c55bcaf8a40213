// What a skater most wants to know: when their own music plays.
import locale
import ../../share/music { describe }
import ../../src/board { Board }

pub view MyTurns(shown: Board) {
  live waiting = shown.above + shown.below

  if @waiting.any(listed => listed.is_mine) {
    <ul class="my-turns" aria-label="Your turns">
      for ahead, listed in @waiting if listed.is_mine key listed.card.id {
        <li class.ice={listed.at is not none}>
          match listed.at {
            some(at) => {
              <small>
                if ahead == 0 {
                  "You're first"
                } else {
                  "{ahead.with_noun("turn", "turns")} before yours"
                }
              </small>
              <strong>{locale.moment_time(at)}</strong>
            }
            none => {
              <small>"May carry over"</small>
              <strong>"Below the line"</strong>
            }
          }
          <span>{describe(listed.card.music)}</span>
        </li>
      }
    </ul>
  }
}
