// One session: who skates when, where time runs out, and what has been played.
import icons { Icon }
import ../../src/board { Board, Stage }
import ./away_list { AwayList }
import ./layout { Shell }
import ./my_turns { MyTurns }
import ./session_actions { SessionActions }
import ./time_bar { TimeBar }
import ./turn_list { DoneList, WaitingList }
import ./wording { StageBadge, day_of, hours_of }

view SessionScreen(id: Text) at "/sessions/{id}" in Shell {
  live shown = await Server.board.of_session(id)
  live details = @shown.session.details

  <title>{@details.title}</title>
  <header>
    <hgroup>
      <h1>{@details.title} " " <StageBadge stage={@shown.stage}/></h1>
      <p>"{day_of(@details.time.starts)} · {hours_of(@details.time)} · {@shown.coach}"</p>
    </hgroup>
    <SessionActions shown={@shown}/>
  </header>
  <Notices shown={@shown}/>
  <MyTurns shown={@shown}/>
  if @shown.stage is :finished {
    <DoneList shown={@shown}/>
  } else {
    <TimeBar shown={@shown}/>
    <div class="columns">
      <WaitingList shown={@shown}/>
      if not @shown.done.is_empty() { <DoneList shown={@shown}/> }
    </div>
  }
  <AwayList shown={@shown}/>
}

view Notices(shown: Board) {
  live note = shown.session.details.note

  if not @note.is_blank() {
    <p class="alert"><Icon name={icons.megaphone}/><span class="note">{@note}</span></p>
  }
  if advice(shown.stage, shown.is_next) is some(text) {
    <p class="alert" class.warning={shown.stage is not :upcoming}>
      <Icon name={icons.info}/><span>{text}</span>
    </p>
  }
  if not shown.is_next and shown.stage is :upcoming | :under_way {
    <p class="alert">
      <Icon name={icons.repeat}/>
      <span>
        "Usual turns are still to come. They're added when this becomes the next session."
      </span>
    </p>
  }
}

table advice(stage: Stage, is_next: Bool) -> Str? {
  :finished    | _     => none
  :upcoming    | false => "This order may change as earlier sessions are finished."
  _            | false => "An earlier session has to be finished before turns can be marked here."
  :out_of_time | true  => "When the coach finishes this session, its waiting turns are carried over."
  _            | true  => none
}
