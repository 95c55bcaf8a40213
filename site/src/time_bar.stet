// The session's minutes as a bar, with a block for each turn above the line.
import ../../share/music { minutes_and_seconds }
import ../../src/board { Board, ListedTurn }

fn total_length(turns: [ListedTurn]) -> Text {
  minutes_and_seconds(turns.sum(listed => listed.card.music.length.seconds))
}

pub view TimeBar(shown: Board) {
  live time = shown.session.details.time
  live played = shown.done.filter(listed => listed.card.outcome is :played)

  <div class="stack tight">
    // The bar is drawn in seconds.
    <svg
      viewBox="0 0 {@time.seconds()} 1"
      preserveAspectRatio="none"
      role="img"
      aria-label="How the music time is filled"
    >
      <rect class="gone" width={shown.seconds_gone} height="1"/>
      for listed in shown.above key listed.card.id {
        expected = listed.at else continue
        <rect
          class="block"
          class.later={listed.round > 1}
          class.mine={listed.is_mine}
          x={@time.seconds_at(expected)}
          y="-1"
          width={listed.card.music.length.seconds}
          height="3"
        />
      }
    </svg>
    <dl class="totals">
      <div><dt>"Music time"</dt><dd>{minutes_and_seconds(@time.seconds())}</dd></div>
      <div><dt>"Played"</dt><dd>{total_length(@played)}</dd></div>
      <div><dt>"Above the line"</dt><dd>{total_length(shown.above)}</dd></div>
      <div><dt>"Below"</dt><dd>{total_length(shown.below)}</dd></div>
    </dl>
  </div>
}
