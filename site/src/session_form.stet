// The forms that post a session and edit one.
import calls
import editing { Draft }
import locale
import router
import time
import widgets/dialog
import ../../share/session_details { SessionDetails }
import ../../src/board { SessionCard }
import ../../src/sessions { Repeats }
import ./layout { Field, FormButtons }

type Weeks = Int where 1 <= it <= 12, "Choose from 1 to 12 weeks."

pub view PostSessionDialog(on.close) {
  var draft = Draft<SessionDetails>.blank().preset((edit new) => {
    new.time.minutes.set(30)
    new.time.changeover.set(0)
  })

  action post(details: SessionDetails, weeks: Weeks) {
    skip if running

    repeats = weekly_repeats(details.time.starts, weeks) else fail calls.invalid("Check the date.")
    id = await Server.sessions.post(details, repeats)
    router.push("/sessions/{id}")
  }

  <dialog.Dialog aria-label="New session" on.close={on.close()}>
    <h2>"New session"</h2>
    <form edits={edit @draft} key={1} on.submit={post(form)}>
      <SessionFields details={edit @draft}/>
      <label>
        "Repeat"
        <select name="weeks">
          <option value="1">"Just once"</option>
          for weeks in [2, 4, 8, 12] { <option value="{weeks}">"Weekly for {weeks} weeks"</option> }
        </select>
      </label>
      <FormButtons label="Post" on.cancel={on.close()}/>
    </form>
  </dialog.Dialog>
}

pub view EditSessionDialog(session: SessionCard, on.close) {
  var draft = Draft.of(session.details)

  <dialog.Dialog aria-label="Edit this session" on.close={on.close()}>
    <h2>"Edit this session"</h2>
    <form
      edits={edit @draft}
      key={session.id}
      on.submit={
        await Server.sessions.change(session.id, form)
        await on.close()
      }
    >
      <SessionFields details={edit @draft}/>
      <FormButtons label="Save" on.cancel={on.close()}/>
    </form>
  </dialog.Dialog>
}

view SessionFields(edit details: Draft<SessionDetails>) {
  <Field
    label="Name"
    placeholder="Morning dance ice"
    value={edit @details.title}
    required
    autofocus
  />
  <Field label="Music starts" type="datetime-local" value={edit @details.time.starts} required/>
  <div class="two-fields">
    <Field
      label="Minutes for music"
      inputmode="numeric"
      value={edit @details.time.minutes}
      required
    />
    <Field
      label="Seconds between turns"
      inputmode="numeric"
      value={edit @details.time.changeover}
      required
    />
  </div>
  <div><label>"Note for skaters" <textarea value={edit @details.note}></textarea></label></div>
}

// The same time on this device's clock, in each week after the first.
fn weekly_repeats(first: Moment, weeks: Weeks) -> Repeats? {
  on_the_clock = first + try locale.utc_offset(first)
  var repeats = List<Moment>()
  for week in 1..weeks {
    day = try time.date(on_the_clock).plus_days(7 * week)
    repeats.push(try locale.moment_at(day, time.time_of_day(on_the_clock)))
  }

  Repeats.of(repeats)
}
