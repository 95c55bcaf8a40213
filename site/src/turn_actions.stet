// The buttons on a turn's row. The server says which ones this person may use.
import calls
import icons { Icon }
import widgets/dialog
import widgets/menus
import ../../src/board { ListedTurn }
import ../../src/requests
import ./request_form { ChangeMusicDialog }

pub view TurnActions(listed: ListedTurn) {
  live decision = calls.deciding_on(listed.card)
  live which = "{listed.pair}, turn {listed.round}"
  var is_changing = false

  action withdraw() {
    skip if running

    detail = "It loses its place in the list, and isn't carried over."
    if await dialog.confirm(
      "Withdraw this turn for {listed.pair}?",
      detail,
      accept: "Withdraw",
      is_destructive: true,
    ) {
      await Server.requests.withdraw(@decision.seen)
    }
  }

  if listed.may_change {
    <menus.Menu class="ghost icon" aria-label="More for {@which}">
      view label() { <Icon name={icons.ellipsis}/> }
      <menus.MenuItem on.click={@is_changing = true}>"Change the music"</menus.MenuItem>
      <menus.MenuItem on.click={withdraw()}>"Withdraw the turn"</menus.MenuItem>
    </menus.Menu>
  }
  if @is_changing {
    <ChangeMusicDialog card={listed.card} on.close={@is_changing = false}/>
  }
}
