// The form that adds a pair, or edits one.
import editing { Draft }
import text_search
import widgets/combobox { Option }
import widgets/dialog
import ../../src/pairs { ListedPair, PairDetails, SkaterIds }
import ../../src/people { Person }
import ./layout { Field, FormButtons }

pub view PairDialog(pair: read ListedPair?, on.close) {
  live heading = if pair is none { "Add a pair" } else { "Edit this pair" }

  <dialog.Dialog aria-label={@heading} on.close={on.close()}>
    <h2>{@heading}</h2>
    match pair {
      some(saved) => <PairEditor pair={saved} on.close={on.close()}/>
      none => <NewPairForm on.close={on.close()}/>
    }
  </dialog.Dialog>
}

view NewPairForm(on.close) {
  var draft = Draft<PairDetails>.blank()

  <form
    edits={edit @draft}
    key={1}
    on.submit={
      _ = await Server.pairs.add(form)
      await on.close()
    }
  >
    <PairFields pair={edit @draft} saved_ids={[]}/>
    <FormButtons label="Add pair" on.cancel={on.close()}/>
  </form>
}

view PairEditor(pair: ListedPair, on.close) {
  var draft = Draft.of(pair.details)

  <form
    edits={edit @draft}
    key={pair.id}
    on.submit={
      await Server.pairs.change(pair.id, form)
      await on.close()
    }
  >
    <PairFields pair={edit @draft} saved_ids={pair.details.skater_ids}/>
    <FormButtons label="Save" on.cancel={on.close()}/>
  </form>
}

view PairFields(edit pair: Draft<PairDetails>, saved_ids: [Text]) {
  live everyone = Server.people.list()
  live unpaired = Server.pairs.unpaired()
  live free_ids = (@unpaired else []).map(it => it.id) + saved_ids
  live options = (@everyone else []).map(as_option)
  live chosen_ids = @pair.skater_ids.value() else []
  live is_full = @chosen_ids.size == 2
  var search = ""
  live matches =
    @options.filter(it => @free_ids.has(it.value) and text_search.contains(it.label, @search))

  <Field
    label="Name on the list"
    placeholder="Maya & Theo"
    value={edit @pair.name}
    required
    autofocus
  />
  <div class="stack tight">
    <label for="skaters">"Their accounts"</label>
    <combobox.MultiSelect
      id="skaters"
      chosen={@options.filter(it => @chosen_ids.has(it.value))}
      options={if @is_full { [] } else { @matches }}
      no_options={if @is_full { "A pair has two skaters." } else { "Nobody by that name is free." }}
      on.search={@search = value}
      on.change={
        if SkaterIds.of(value.map(it => it.value)) is some(ids) { @pair.skater_ids.set(ids) }
      }
    />
    <small class="muted">"Up to two. If they have none, you can request turns for them."</small>
  </div>
}

// Anyone can join under any name, so a coach is shown the address too.
fn as_option(person: Person) -> Option {
  Option { value: person.id, label: "{person.name} ({person.email})" }
}
