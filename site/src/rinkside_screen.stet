// The next session in large type, for a screen that can be read from the ice. It moves on to the
// following session by itself.
import icons { Icon }
import locale
import ../../share/music { describe }
import ../../src/board { Board }
import ../../src/schedule
import ./layout { Layout }
import ./wording { day_of, hours_of }

view RinksideScreen() at "/rinkside" in Layout {
  live upcoming = await Server.schedule.upcoming()

  task live { await Server.follow_changes() }

  <title>"Rinkside"</title>
  <main class="ice">
    <a href="/" aria-label="Back to the sessions"><Icon name={icons.x}/></a>
    match @upcoming.sessions.first() {
      some(next) => <Display shown={next}/>
      none => <h1>"No session is coming up."</h1>
    }
  </main>
}

const rows_that_fit = 5

view Display(shown: Board) {
  live time = shown.session.details.time
  live unseen = shown.above.size - 1 - rows_that_fit

  <div class="front">
    <p>"{shown.session.details.title} · {day_of(@time.starts)} · {hours_of(@time)}"</p>
    match shown.above.first() {
      some(front) => {
        <h1>{front.pair}</h1>
        <h2>"{describe(front.card.music)} · {front.card.music.length}"</h2>
      }
      none => <h1>
        if shown.below.is_empty() { "The ice is open" } else { "Out of time" }
      </h1>
    }
  </div>
  <ol>
    for i, listed in shown.above if 1 <= i <= rows_that_fit key listed.card.id {
      expected = listed.at else continue
      <li><span>{locale.moment_time(expected)}</span><strong>{listed.pair}</strong></li>
    }
    if @unseen > 0 { <li><span>"and {@unseen} more"</span></li> }
    <li class="line"><span>"Time runs out at {locale.moment_time(@time.ends())}"</span></li>
  </ol>
}
