// The buttons at the top of a session. The server says which ones this person may use.
import icons { Icon }
import ../../src/board { Board }
import ./request_form { RequestDialog }

pub view SessionActions(shown: Board) {
  var is_requesting = false

  <div class="row">
    if not shown.may_request_for.is_empty() {
      <button class.primary={not shown.may_run} on.click={@is_requesting = true}>
        <Icon name={icons.plus}/>"Request a turn"
      </button>
    }
  </div>
  if @is_requesting {
    <RequestDialog
      session_id={shown.session.id}
      pairs={shown.may_request_for}
      on.close={@is_requesting = false}
    />
  }
}
