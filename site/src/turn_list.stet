// A session's turns: those that are waiting, with the line between them, and those that are done.
import icons { Icon }
import locale
import ../../share/music { describe }
import ../../share/music_time { MusicTime }
import ../../src/board { Board, ListedTurn }
import ./turn_actions { TurnActions }
import ./wording { turn_name }

pub view WaitingList(shown: Board) {
  live time = shown.session.details.time
  live line_at = shown.above.size
  live is_playing = shown.stage is :under_way and shown.is_next and @line_at > 0

  <section class="wide">
    <h2>"Running order"</h2>
    <p class="order">
      "First turns go before second turns, and each round starts with pairs left unplayed last time, then new pairs, then whoever's last turn was longest ago. "
      "A turn that's asked for once the session has started goes to the back of its round, and so does one that's put back."
    </p>
    if shown.session.waiting_ids.is_empty() {
      <div class="empty"><Icon name={icons.music}/><p>"No turns are waiting."</p></div>
    } else {
      <div>
        // It's one list, so that a row keeps its open menu or form when the line moves past it.
        <ol class="turns">
          for i, listed in shown.above + shown.below key listed.card.id {
            if i == @line_at { <TheLine time={@time}/> }
            <TurnRow
              session_id={shown.session.id}
              listed={listed}
              class={if i < @line_at { "above" } else { "below" }}
              is_front={i == 0 and (@is_playing or listed.may_mark)}
            />
            if i == 0 and is_stuck(shown.above + shown.below) {
              <li class="hint">
                "This pair can't go further back, since the other turns are in later rounds. You can mark one of those from its menu."
              </li>
            }
          }
          if shown.below.is_empty() { <TheLine time={@time}/> }
        </ol>
        <p class="under-line">
          if shown.below.is_empty() {
            "Every turn fits."
          } else {
            "Turns that aren't reached are carried into the next session."
          }
        </p>
      </div>
    }
  </section>
}

// Whether the first turn has been put back, and pressing "Not ready" would leave it first.
fn is_stuck(waiting: [ListedTurn]) -> Bool {
  [front, next, ..] = waiting else return false
  front.may_put_back and front.is_put_back and next.round > front.round
}

view TheLine(time: MusicTime) {
  <li class="line">"Time runs out at {locale.moment_time(time.ends())}"</li>
}

pub view DoneList(shown: Board) {
  <section>
    <h2>
      if shown.stage is :finished { "How it went" } else { "Done" }
    </h2>
    if shown.done.is_empty() { <p class="empty">"Nobody asked for a turn."</p> }
    <ol class="turns done">
      for listed in shown.done key listed.card.id {
        <TurnRow session_id={shown.session.id} listed={listed}/>
      }
    </ol>
  </section>
}

view TurnRow(session_id: Text, listed: ListedTurn, is_front: Bool = false, ...li) {
  live piece = listed.card.music

  <li class.front={is_front} class.mine={listed.is_mine} tabindex="-1" ...>
    <span class="when">
      if listed.at is some(at) { {locale.moment_time(at)} } else { "–" }
    </span>
    <div class="two-lines">
      <div class="name"><strong>{listed.pair}</strong><Badges listed={listed}/></div>
      <small>"{describe(@piece)} · {@piece.length}"</small>
    </div>
    <TurnActions session_id={session_id} listed={listed} is_front={is_front}/>
  </li>
}

view Badges(listed: ListedTurn) {
  if listed.is_mine { <span class="badge you">"You"</span> }
  if listed.round > 1 { <span class="badge">{turn_name(listed.round)}</span> }
  match listed.card.outcome {
    :waiting => {
      if listed.is_put_back {
        <span class="badge warning">"Put back"</span>
      } else if listed.is_left_unplayed {
        <span class="badge primary">"Left unplayed last time"</span>
      } else if listed.is_carried {
        <span class="badge">"Carried over"</span>
      }
    }
    :played => <span class="badge success">"Played"</span>
    :passed => <span class="badge">"Passed"</span>
    :unplayed => <span class="badge warning">"Left unplayed"</span>
  }
}
