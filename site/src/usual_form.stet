// The form that sets a pair's usual turns.
import editing { Draft }
import icons { Icon }
import extra/sortable { Sortable }
import widgets/dialog
import widgets/toasts
import ../../share/usual_turns { UsualTurns, max_usual_turns }
import ../../src/usual
import ./layout { FormButtons }
import ./request_form { MusicFields }

pub view UsualDialog(pair_id: Text, saved: UsualTurns, on.close) {
  var draft = Draft.of(saved)
  live ids = @draft.filter_map(turn => turn.id.value())

  fn add_turn() {
    edit added = @draft.add()
    added.id.set(Random.below(1 << 50))
    added.music.dance.set(:rhythm)
  }

  <dialog.Dialog aria-label="Usual turns" on.close={on.close()}>
    <h2>"Usual turns"</h2>
    <p class="muted">
      "Saving adds any that the next session lacks. Turns that are already listed stay as they are."
    </p>
    <form
      edits={edit @draft}
      key={pair_id}
      on.submit={
        await Server.usual.save(pair_id, form)
        toasts.show("Usual turns saved.", kind: :success)
        await on.close()
      }
    >
      <Sortable
        items={@ids}
        id={id => id}
        name={id => "turn {(@ids.find(id) else 0) + 1}"}
        label="Usual turns, in order"
        by_handle_only
        on.move={
          moved = @draft.remove(value.from.index)
          @draft.insert(value.to.index, moved)
        }
      >
        view row(id) {
          at = @ids.find(id) else return
          <div class="usual stack" role="group" aria-label="Turn {at + 1}">
            <div class="row">
              <strong>"Turn {at + 1}"</strong>
              <button
                type="button"
                class="ghost end"
                aria-label="Remove turn {at + 1}"
                on.click={@draft.retain(turn => turn.id.value() != id)}
              >
                "Remove"
              </button>
            </div>
            <MusicFields piece={edit @draft[at].music}/>
          </div>
        }
      </Sortable>
      if @draft.size < max_usual_turns {
        <button type="button" on.click={add_turn()}><Icon name={icons.plus}/>"Add a turn"</button>
      }
      <FormButtons label="Save" on.cancel={on.close()}/>
    </form>
  </dialog.Dialog>
}
