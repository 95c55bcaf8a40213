// One pair's usual turns and absences.
import icons { Icon }
import ../../share/music { describe }
import ../../src/away
import ../../src/usual { Usual }
import ./absences { Absences }
import ./layout { Shell }
import ./usual_form { UsualDialog }

view PairScreen(id: Text) at "/pairs/{id}" in Shell {
  live shown = await Server.usual.of_pair(id)
  live sessions = await Server.away.of_pair(id)

  <title>{@shown.pair}</title>
  <header><h1>{@shown.pair}</h1></header>
  <UsualList pair_id={id} shown={@shown}/>
  <Absences pair_id={id} pair={@shown.pair} sessions={@sessions}/>
}

view UsualList(pair_id: Text, shown: Usual) {
  var is_editing = false

  <section>
    <header>
      <hgroup>
        <h2>"Usual turns"</h2>
        <p>"They're asked for in each session as it becomes the next."</p>
      </hgroup>
      if shown.may_change {
        <button on.click={@is_editing = true}><Icon name={icons.pencil}/>"Set usual turns"</button>
      }
    </header>
    if shown.turns.is_empty() {
      <p class="empty">"No usual turns."</p>
    } else {
      <ol class="list" aria-label="Usual turns">
        for turn in shown.turns {
          <li>
            <div class="two-lines">{describe(turn.music)}</div><span>"{turn.music.length}"</span>
          </li>
        }
      </ol>
    }
  </section>
  if @is_editing {
    <UsualDialog pair_id={pair_id} saved={shown.turns} on.close={@is_editing = false}/>
  }
}
