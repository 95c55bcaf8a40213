// The first screen has the next session, and then the later ones.
import icons { Icon }
import locale
import ../../src/account
import ../../src/board { Board }
import ../../src/schedule
import ./layout { Shell }
import ./pairs_screen { Newcomers }
import ./session_form { PostSessionDialog }
import ./wording { StageBadge, day_of, hours_of }

view ScheduleScreen() at "/" in Shell {
  live me = await Server.account.me()
  live upcoming = await Server.schedule.upcoming()
  var is_posting = false

  <header>
    <h1>"Sessions"</h1>
    if @upcoming.own_pair_id is some(id) {
      <a class="button" href="/pairs/{id}">"Usual turns and absences"</a>
    }
    if @me.is_coach {
      <button class="primary" on.click={@is_posting = true}>
        <Icon name={icons.plus}/>"Post a session"
      </button>
    }
  </header>
  if @me.is_coach { <Newcomers/> }
  match @upcoming.sessions.first() {
    some(next) => <NextSession shown={next}/>
    none => <NoSessions carried_count={@upcoming.carried_count}/>
  }
  if @upcoming.sessions.size > 1 {
    <section>
      <h2>"After that"</h2>
      <ul class="list later">
        for shown in @upcoming.sessions[1..] key shown.session.id { <LaterSession shown={shown}/> }
      </ul>
    </section>
  }
  if @is_posting { <PostSessionDialog on.close={@is_posting = false}/> }
}

view NoSessions(carried_count: Int) {
  <div class="empty">
    <Icon name={icons.snowflake}/>
    <p>"No session is coming up."</p>
    if carried_count > 0 {
      <p>
        "{carried_count.with_noun("unplayed turn", "unplayed turns")} will be carried into the next one."
      </p>
    }
  </div>
}

view NextSession(shown: Board) {
  live details = shown.session.details

  <article class="next ice">
    <div class="about">
      <StageBadge stage={shown.stage}/>
      <h2>{@details.title}</h2>
      <p>"{day_of(@details.time.starts)} · {hours_of(@details.time)}"</p>
      <p class="fullness">{fullness(shown)}</p>
      <div class="row">
        <a class="button" href="/sessions/{shown.session.id}">
          "Open the list"<Icon name={icons.arrow_right}/>
        </a>
        <MyTime shown={shown}/>
      </div>
    </div>
    if not shown.above.is_empty() {
      <ol aria-label="First to skate">
        for i, listed in shown.above if i < 5 key listed.card.id {
          expected = listed.at else continue
          <li><span>{locale.moment_time(expected)}</span><strong>{listed.pair}</strong></li>
        }
      </ol>
    }
  </article>
}

view LaterSession(shown: Board) {
  live details = shown.session.details

  <li>
    <div class="two-lines">
      <a href="/sessions/{shown.session.id}">"{day_of(@details.time.starts)} · {@details.title}"</a>
      <small>"{hours_of(@details.time)} · {shown.coach} · {fullness(shown)}"</small>
    </div>
    <MyTime shown={shown}/>
  </li>
}

view MyTime(shown: Board) {
  if shown.above.first_where(listed => listed.is_mine)?.at is some(at) {
    <span class="badge you">"You skate at {locale.moment_time(at)}"</span>
  } else if shown.below.any(listed => listed.is_mine) {
    <span class="badge you">"You're below the line"</span>
  } else if shown.away.any(pair => pair.is_mine) {
    <span class="badge you">"You're away"</span>
  }
}

fn fullness(shown: Board) -> Text {
  waiting = shown.session.waiting_ids.size
  if waiting == 0 { return "No turns waiting" }
  turns = "{waiting.with_noun("turn", "turns")} waiting"
  if shown.below.is_empty() { turns } else { "{turns}, {shown.below.size} below the line" }
}
