// The buttons on a turn's row. The server says which ones this person may use.
import calls
import icons { Icon }
import widgets/dialog
import widgets/menus
import ../../src/board { ListedTurn }
import ../../src/marks { Mark }
import ../../src/requests
import ./request_form { ChangeMusicDialog }

pub view TurnActions(session_id: Text, listed: ListedTurn, is_front: Bool) {
  live decision = calls.deciding_on(listed.card)
  live which = "{listed.pair}, turn {listed.round}"
  var is_changing = false

  action mark(chosen: Mark) {
    skip if running

    await Server.marks.mark(session_id, @decision.seen, chosen)
  }

  action put_back() {
    skip if running

    await Server.marks.put_back(session_id, listed.card.id)
  }

  action withdraw() {
    skip if running

    var detail = "It's taken off the list, and isn't carried over."
    if listed.is_left_unplayed and listed.is_carried {
      detail += " A pair that withdraws all its carried turns is no longer put at the front."
    }

    if await dialog.confirm(
      "Withdraw this turn for {listed.pair}?",
      detail,
      accept: "Withdraw",
      is_destructive: true,
    ) {
      await Server.requests.withdraw(@decision.seen)
    }
  }

  if listed.may_mark and is_front {
    <div class="marks">
      <button class="primary" aria-label="Played: {@which}" on.click={mark(:played)}>
        <Icon name={icons.check}/>"Played"
      </button>
      <button aria-label="Passed: {@which}" on.click={mark(:passed)}>
        <Icon name={icons.skip_forward}/>"Passed"
      </button>
      if listed.may_put_back {
        <button aria-label="Not ready: {@which}" on.click={put_back()}>
          <Icon name={icons.arrow_down_to_line}/>"Not ready"
        </button>
      }
    </div>
  }
  if listed.may_undo {
    <button
      class="ghost small"
      aria-label="Undo {@which}"
      on.click={await Server.marks.undo(session_id, @decision.seen)}
    >
      "Undo"
    </button>
  }
  if listed.may_change {
    <menus.Menu class="ghost icon" aria-label="More for {@which}">
      view label() { <Icon name={icons.ellipsis}/> }
      if listed.may_mark and not is_front {
        <menus.MenuItem on.click={mark(:played)}>"Mark as played"</menus.MenuItem>
        <menus.MenuItem on.click={mark(:passed)}>"Mark as passed"</menus.MenuItem>
      }
      <menus.MenuItem on.click={@is_changing = true}>"Change the music"</menus.MenuItem>
      if listed.may_withdraw {
        <menus.MenuItem on.click={withdraw()}>"Withdraw the turn"</menus.MenuItem>
      }
    </menus.Menu>
  }
  if @is_changing {
    <ChangeMusicDialog card={listed.card} on.close={@is_changing = false}/>
  }
}
