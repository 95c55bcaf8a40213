// The sessions that have been finished.
import locale
import extra/data_table
import ../../share/music { minutes_and_seconds }
import ../../src/schedule
import ./layout { Shell }

view HistoryScreen() at "/history" in Shell {
  live sessions = await Server.schedule.finished()
  live columns = [
    data_table.column("title", "Session"),
    data_table.column("starts", "When"),
    data_table.column("coach", "Coach"),
    data_table.column("share.played", "Played"),
    data_table.column("share.passed", "Passed"),
    data_table.column("share.unplayed", "Left unplayed"),
    data_table.column("share.seconds", "Music time"),
  ]
  live table = data_table.table(@sessions, session => session.id, @columns, default_sort: "-starts")

  <title>"History"</title>
  <header>
    <hgroup><h1>"History"</h1><p>"Finished sessions, up to the last hundred."</p></hgroup>
  </header>
  <data_table.Table
    table={@table}
    label="Finished sessions"
    empty="No session has been finished yet."
  >
    view cell(session, field) {
      match field {
        "title" => <a class="row-link" href="/sessions/{session.id}">{session.title}</a>
        "starts" => "{locale.date_time(session.starts)}"
        "share.seconds" => "{minutes_and_seconds(session.share.seconds)}"
        else => "{@table.cell_text(session, field)}"
      }
    }
  </data_table.Table>
  if @table.page_count > 1 { <data_table.Footer table={@table}/> }
}
