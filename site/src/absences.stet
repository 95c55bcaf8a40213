// The sessions that a pair is away from, and ways to choose several at once.
import locale
import time
import widgets/dialog
import ../../src/away { Attendance }
import ./layout { Field }
import ./wording { day_of, hours_of }

pub view Absences(pair_id: Text, pair: Text, sessions: List<Attendance>) {
  var chosen_ids: List<Text> = []

  // A session may have started, or been canceled, since it was ticked.
  live chosen = sessions.filter(it => it.may_change and @chosen_ids.has(it.id))
  live leaving_ids = @chosen.filter(it => not it.is_away).map(it => it.id)
  live returning_ids = @chosen.filter(it => it.is_away).map(it => it.id)
  live may_change = sessions.any(it => it.may_change)

  action mark_away() {
    skip if running

    ids = @leaving_ids
    if await dialog.confirm(
      "Mark {pair} away from {ids.size.with_noun("session", "sessions")}?",
      "Any turns that they've asked for there are dropped. Turns that were carried over are kept until they're back.",
      accept: "Yes, away",
      is_destructive: true,
    ) {
      await Server.away.mark(pair_id, ids)
      @chosen_ids.clear()
    }
  }

  action take_back() {
    skip if running

    await Server.away.take_back(pair_id, @returning_ids)
    @chosen_ids.clear()
  }

  fn tick(id: Str, is_ticked: Bool) {
    @chosen_ids.retain(other => other != id)
    if is_ticked { @chosen_ids.push(id) }
  }

  <section>
    <hgroup>
      <h2>"Being away"</h2>
      <p>"Once a session has started, only a coach can change who's away from it."</p>
    </hgroup>
    if sessions.is_empty() { <p class="empty">"No session is coming up."</p> }
    if @may_change {
      <QuickChoice sessions={sessions} on.choose={for id in value { tick(id, true) }}/>
    }
    <ul class="list sessions" aria-label="Sessions to come">
      for session in sessions {
        <SessionRow
          session={session}
          has_box={@may_change}
          is_ticked={@chosen.any(it => it.id == session.id)}
          on.tick={tick(session.id, value)}
        />
      }
    </ul>
    if not @chosen.is_empty() {
      <div class="row decide">
        if not @leaving_ids.is_empty() {
          <button class="primary" on.click={mark_away()}>"Mark away ({@leaving_ids.size})"</button>
        }
        if not @returning_ids.is_empty() {
          <button on.click={take_back()}>"Not away ({@returning_ids.size})"</button>
        }
        <button class="ghost end" on.click={@chosen_ids.clear()}>"Clear"</button>
      </div>
    }
  </section>
}

view SessionRow(session: Attendance, has_box: Bool, is_ticked: Bool, on.tick: Bool) {
  live title = "{day_of(session.details.time.starts)} · {session.details.title}"

  <li>
    <label>
      if has_box {
        <input
          type="checkbox"
          checked={is_ticked}
          disabled={not session.may_change}
          on.change={on.tick(checked)}
        />
      }
      <span class="two-lines">
        <span>{@title}</span>
        <small>
          {hours_of(session.details.time)}
          if session.request_count > 0 {
            " · {session.request_count.with_noun("turn", "turns")} asked for"
          }
        </small>
      </span>
      if session.is_away { <span class="badge warning">"Away"</span> }
    </label>
  </li>
}

// Sends the ids of the sessions that fit all of the fields that are filled in.
view QuickChoice(sessions: List<Attendance>, on.choose: List<Text>) {
  var first: time.Date? = none
  var last: time.Date? = none
  var weekday = 0
  live ids =
    sessions.filter(it => it.may_change and falls_on(it, @first, @last, @weekday)).map(it => it.id)

  <details>
    <summary>"Choose by dates or weekday"</summary>
    <div class="quick">
      <Field label="From" type="date" value={edit @first}/>
      <Field label="To" type="date" value={edit @last}/>
      <label>
        "Weekday"
        <select value={edit @weekday}>
          <option value="0">"Any day"</option>
          for day in 1..=7 { <option value="{day}">{locale.weekday_name(day)}</option> }
        </select>
      </label>
      <button disabled={@ids.is_empty()} on.click={on.choose(@ids)}>
        "Choose {@ids.size.with_noun("session", "sessions")}"
      </button>
    </div>
  </details>
}

// A weekday of 0 is any day.
fn falls_on(session: Attendance, first: time.Date?, last: time.Date?, weekday: Int) -> Bool {
  day = locale.local_date(session.details.time.starts) else return false
  (first else day) <= day and day <= (last else day) and (weekday == 0 or day.weekday() == weekday)
}
