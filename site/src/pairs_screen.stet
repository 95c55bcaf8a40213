// The club's pairs, and how the music has been shared between them.
import calls
import icons { Icon }
import locale
import extra/data_table
import widgets/dialog
import widgets/menus
import ../../share/music { minutes_and_seconds }
import ../../src/account
import ../../src/pairs { ListedPair }
import ./layout { Shell }
import ./pair_form { PairDialog }

view PairsScreen() at "/pairs" in Shell {
  live me = await Server.account.me()
  live listed = await Server.pairs.list()
  var is_adding = false

  <title>"Pairs"</title>
  <header>
    <hgroup>
      <h1>"Pairs"</h1>
      <p>
        "How the music was shared in the last ten finished sessions. Open a pair for its usual turns and absences."
      </p>
    </hgroup>
    if @me.is_coach {
      <button class="primary" on.click={@is_adding = true}>
        <Icon name={icons.plus}/>"Add a pair"
      </button>
    }
  </header>
  if @me.is_coach { <Newcomers/> }
  <PairTable listed={@listed} may_change={@me.is_coach}/>
  if @is_adding { <PairDialog pair={none} on.close={@is_adding = false}/> }
}

// Tells a coach who can't see anything yet.
pub view Newcomers() {
  live unpaired = Server.pairs.unpaired()
  live names = (@unpaired else []).filter(it => not it.is_coach).map(it => it.name)

  if not @names.is_empty() {
    <p class="alert primary">
      <Icon name={icons.user_plus}/>
      <span>"Waiting to be " <a href="/pairs">"put in a pair"</a> ": {locale.list(@names)}"</span>
    </p>
  }
}

view PairTable(listed: List<ListedPair>, may_change: Bool) {
  live columns: List<data_table.Column> = [
    data_table.column("details.name", "Pair", cell_class: "wrap"),
    data_table.column("share.played", "Played"),
    data_table.column("share.passed", "Passed"),
    data_table.column("share.unplayed", "Left unplayed"),
    data_table.column("share.seconds", "Music time"),
  ]
  live actions: List<data_table.Column> = if may_change {
    [data_table.actions_column("Actions")]
  } else {
    []
  }

  live table =
    data_table.table(listed, pair => pair.id, @columns + @actions, default_sort: "details.name")
  var editing_id = ""

  <data_table.Table table={@table} label="Pairs" empty="There are no pairs yet.">
    view cell(pair, field) {
      match field {
        "details.name" => <PairName pair={pair}/>
        "share.seconds" => "{minutes_and_seconds(pair.share.seconds)}"
        "actions" => <PairMenu pair={pair} on.change={@editing_id = pair.id}/>
        else => "{@table.cell_text(pair, field)}"
      }
    }
  </data_table.Table>
  if @table.page_count > 1 { <data_table.Footer table={@table}/> }
  if listed.first_where(it => it.id == @editing_id) is some(pair) {
    <PairDialog pair={pair} on.close={@editing_id = ""}/>
  }
}

view PairName(pair: ListedPair) {
  <div class="two-lines">
    <strong>
      <a href="/pairs/{pair.id}">{pair.details.name}</a> if pair.is_mine {
        " " <span class="badge you">"You"</span>
      }
    </strong>
    <small>
      if pair.skaters.is_empty() { "No accounts" } else { {pair.skaters} }
    </small>
  </div>
}

view PairMenu(pair: ListedPair, on.change) {
  live decision = calls.deciding_on(pair.details)

  action retire() {
    skip if running

    detail = "Their waiting turns, usual turns and coming absences are cleared, and their skaters can no longer see the lists."
    if await dialog.confirm(
      "Retire {pair.details.name}?",
      detail,
      accept: "Retire",
      is_destructive: true,
    ) {
      await Server.pairs.retire(pair.id, @decision.seen)
    }
  }

  <menus.Menu class="ghost icon" aria-label="More for {pair.details.name}">
    view label() { <Icon name={icons.ellipsis}/> }
    <menus.MenuItem on.click={on.change()}>"Edit pair"</menus.MenuItem>
    <menus.MenuItem on.click={retire()}>"Retire pair"</menus.MenuItem>
  </menus.Menu>
}
