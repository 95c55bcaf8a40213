// The buttons at the top of a session. The server says which ones this person may use.
import calls
import icons { Icon }
import router
import widgets/dialog
import widgets/menus
import ../../src/board { Board }
import ../../src/closing
import ../../src/sessions
import ./request_form { RequestDialog }
import ./session_form { EditSessionDialog }

pub view SessionActions(shown: Board) {
  var is_requesting = false

  action take_over() {
    skip if running

    detail = "You'll mark its turns, and {shown.coach} no longer can."
    if await dialog.confirm("Take over this session?", detail, accept: "Take it over") {
      await Server.sessions.take_over(shown.session.id)
    }
  }

  <div class="row">
    if not shown.may_request_for.is_empty() {
      <button class.primary={not shown.may_run} on.click={@is_requesting = true}>
        <Icon name={icons.plus}/>"Request a turn"
      </button>
    }
    if shown.may_take_over { <button on.click={take_over()}>"Take over"</button> }
    if shown.may_run { <CoachActions shown={shown}/> }
  </div>
  if @is_requesting {
    <RequestDialog
      session_id={shown.session.id}
      pairs={shown.may_request_for}
      is_anyone_away={not shown.away.is_empty()}
      on.close={@is_requesting = false}
    />
  }
}

view CoachActions(shown: Board) {
  live decision = calls.deciding_on(shown.session)
  var is_editing = false

  action start() {
    skip if running

    detail = "Its {shown.session.details.time.minutes} minutes will run from this moment."
    if await dialog.confirm("Start the music now?", detail, accept: "Start") {
      await Server.sessions.start_now(shown.session.id)
    }
  }

  action finish() {
    skip if running

    waiting = shown.session.waiting_ids.size.with_noun("turn", "turns")
    detail = "{waiting} will be carried into the next session. Marks can't be changed afterward."
    if await dialog.confirm("Finish this session?", detail, accept: "Finish it") {
      await Server.closing.finish(@decision.seen)
    }
  }

  action cancel() {
    skip if running

    detail = "Its requests are dropped. Turns that were carried into it move on to the next."
    if await dialog.confirm(
      "Cancel this session?",
      detail,
      accept: "Cancel it",
      decline: "Keep it",
      is_destructive: true,
    ) {
      await Server.closing.cancel(@decision.seen)
      router.push("/")
    }
  }

  if shown.is_next and shown.stage is :upcoming {
    <button on.click={start()}><Icon name={icons.play}/>"Start now"</button>
  } else if shown.is_next {
    <button class.primary={shown.stage is :out_of_time} on.click={finish()}>
      <Icon name={icons.flag}/>"Finish"
    </button>
  }
  <menus.Menu class="icon" aria-label="More for this session">
    view label() { <Icon name={icons.ellipsis}/> }
    <menus.MenuItem on.click={@is_editing = true}>"Edit or add minutes"</menus.MenuItem>
    if shown.done.is_empty() {
      if shown.is_next and shown.stage is :under_way {
        <menus.MenuItem on.click={start()}>"Restart the clock"</menus.MenuItem>
      }
      <menus.MenuItem on.click={cancel()}>"Cancel the session"</menus.MenuItem>
    }
  </menus.Menu>
  if @is_editing {
    <EditSessionDialog session={shown.session} on.close={@is_editing = false}/>
  }
}
