// The forms that ask for a run-through and change one.
import editing { Draft }
import widgets/dialog
import widgets/toasts
import ../../share/music { Dance, Music, describe }
import ../../src/board { PairChoice, TurnCard }
import ../../src/requests
import ./layout { Field, FormButtons }

// A skater has one pair to choose from, and a coach has them all. Those who are away are left
// out, so it then says whose turn this is even if there's no choice.
pub view RequestDialog(session_id: Text, pairs: [PairChoice], is_anyone_away: Bool, on.close) {
  var pair_id: Text = pairs.first()?.id else ""
  var draft = Draft<Music>.blank().preset((edit new) => new.dance.set(:rhythm))

  <dialog.Dialog aria-label="New request" on.close={on.close()}>
    <h2>"New request"</h2>
    if pairs.size > 1 or is_anyone_away {
      <label>
        "Pair"
        <select value={edit @pair_id}>
          for pair in pairs { <option value={pair.id}>{pair.name}</option> }
        </select>
      </label>
    }
    <form
      edits={edit @draft}
      key={session_id}
      on.submit={
        await Server.requests.add(session_id, @pair_id, form)
        toasts.show("Added to the list.", kind: :success)
        await on.close()
      }
    >
      <RecentMusic pair_id={@pair_id} on.pick={@draft.set(value)}/>
      <MusicFields piece={edit @draft}/>
      <FormButtons label="Add to the list" on.cancel={on.close()}/>
    </form>
  </dialog.Dialog>
}

pub view ChangeMusicDialog(card: TurnCard, on.close) {
  var draft = Draft.of(card.music)

  <dialog.Dialog aria-label="Change this turn" on.close={on.close()}>
    <h2>"Change this turn"</h2>
    <p class="muted">"It keeps its place in the list."</p>
    <form
      edits={edit @draft}
      key={card.id}
      on.submit={
        await Server.requests.change(card.id, form)
        await on.close()
      }
    >
      <MusicFields piece={edit @draft}/>
      <FormButtons label="Save" on.cancel={on.close()}/>
    </form>
  </dialog.Dialog>
}

view RecentMusic(pair_id: Text, on.pick: Music) {
  live recent = Server.requests.recent_music(pair_id)

  if @recent is some(pieces) and not pieces.is_empty() {
    <div class="stack tight">
      <small class="muted">"Same as before"</small>
      for i, piece in pieces key i {
        <button type="button" class="recent" on.click={on.pick(piece)}>
          "{describe(piece)} · {piece.length}"
        </button>
      }
    </div>
  }
}

pub view MusicFields(edit piece: Draft<Music>) {
  <div class="two-fields">
    <div>
      <label>
        "Dance"
        <select value={edit @piece.dance}>
          for dance in Dance.all { <option value={dance.name}>{dance.label}</option> }
        </select>
      </label>
    </div>
    <Field label="Length (min:sec)" placeholder="2:50" value={edit @piece.length} required/>
  </div>
  <Field label="Music" placeholder="So that your coach can find it" value={edit @piece.title}/>
}
