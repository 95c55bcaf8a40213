// How sessions and turns are put in words.
import locale
import ../../share/music_time { MusicTime }
import ../../src/board { Stage }

// Such as "Monday, Mar 1".
pub fn day_of(at: Moment) -> Text {
  "{locale.moment_date(at, :weekday)}, {locale.moment_date(at, :month_and_day)}"
}

pub fn hours_of(time: MusicTime) -> Text {
  "{locale.moment_time(time.starts)} to {locale.moment_time(time.ends())}"
}

pub fn turn_name(round: Int) -> Text {
  ordinal =
    ["First", "Second", "Third", "Fourth", "Fifth"].get(round - 1) else return "Turn {round}"
  "{ordinal} turn"
}

pub view StageBadge(stage: Stage) {
  match stage {
    :upcoming => <span class="badge primary">"Taking requests"</span>
    :under_way => <span class="badge success">"Under way"</span>
    :out_of_time => <span class="badge warning">"Time is up"</span>
    :finished => <span class="badge">"Finished"</span>
  }
}
