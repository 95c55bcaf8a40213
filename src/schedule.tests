import test_tabs { BrowserTab, css, open_blank_tab }
import server/scenarios { becomes_true }
import ./account { sign_in_by_form }
import ./club { finish_session, mark_as, new_coach, new_pair, new_session, new_skater, request }
import ./main { play }
import ./pairs { PairDetails }
import ./people { invited }

with scenarios, test_tabs

fn fill_in_session(tab: BrowserTab, starts: Str) {
  tab.click("Post a session")
  tab.type("Name", "Morning ice")
  tab.type("Music starts", starts)
}

test "a weekly session keeps its time of day when the clocks change" {
  play(() => {
    (_, tab) = (new_coach(), open_blank_tab())
    tab.set_time_zone("America/New_York")
    tab.visit("/")
    sign_in_by_form(tab, "cora", "a-password")
    fill_in_session(tab, "2027-03-09T06:30")
    tab.type("Minutes for music", "45")
    tab.type("Repeat", "Weekly for 2 weeks")
    tab.click("Post")
    expect tab.is_visible("Tuesday, Mar 9 · 6:30 AM to 7:15 AM · Cora")
    tab.click("Sessions")
    expect tab.texts(css(".later .two-lines > *"))
      == ["Tuesday, Mar 16 · Morning ice", "6:30 AM to 7:15 AM · Cora · No turns waiting"]
  })
}

test "a mistake in a new session is explained, and what was typed stays" {
  play(() => {
    tab = new_coach().open_tab("/")
    fill_in_session(tab, "2027-02-27T06:30")
    tab.click("Post")
    expect tab.is_visible("That time has already passed.") and tab.value("Name") == "Morning ice"
    tab.type("Minutes for music", "0")
    tab.click("Post")
    expect tab.is_visible("Enter from 5 to 720 minutes.")
  })
}

test "a skater sees the sessions by date, how full each is, and where they stand" {
  play(() => {
    cora = new_coach()
    (a, bo) = (new_pair(cora, "A"), new_skater(cora, "Bo", "B"))
    for id in [new_session(cora, 24h, 5), new_session(cora, 1h)] {
      for pair_id in [a, a, bo.pair_id] { request(cora, id, pair_id) }
    }

    tab = bo.client.open_tab("/")
    expect tab.texts(css(".next li > *")) == ["10:00 AM", "A", "10:03 AM", "B", "10:06 AM", "A"]
    expect tab.texts(css(".fullness")) == ["3 turns waiting"]
    expect tab.texts(css(".later small"))
      == ["9:00 AM to 9:05 AM · Cora · 3 turns waiting, 2 below the line"]
    expect tab.texts(css(".you")) == ["You skate at 10:03 AM", "You're below the line"]
    expect not tab.is_visible("Post a session")
  })
}

test "turns that have no session to go to are counted" {
  play(() => {
    cora = new_coach()
    id = new_session(cora, 0m)
    request(cora, id, new_pair(cora, "A"))
    finish_session(cora, id)
    expect cora.open_tab("/").is_visible("1 unplayed turn will be carried into the next one.")
  })
}

test "a newcomer is told what to do, and sees the sessions once they're in a pair" {
  play(() => {
    (ann, id) = invited("Ann")
    tab = ann.open_tab("/")
    expect tab.is_visible("Ask your coach to put you in a pair first.")
    _ = new_coach().send(Server.pairs.add(PairDetails { name: "A", skater_ids: [id] }))
    expect becomes_true(15s, () => tab.is_visible("No session is coming up."))
  })
}

test "the rinkside screen follows the list, and moves on to the next session" {
  play(() => {
    cora = new_coach()
    (a, b, id, _) =
      (new_pair(cora, "A"), new_pair(cora, "B"), new_session(cora, 0m, 22), new_session(cora, 24h))
    for pair_id in [a, a, a, a, b, b, b, b] { request(cora, id, pair_id) }
    tab = cora.open_tab("/rinkside")
    expect tab.texts(css("h1, li strong")) == ["A", "B", "A", "B", "A", "B"]
    expect tab.texts(css("li span")) == [
      "9:03 AM",
      "9:06 AM",
      "9:09 AM",
      "9:12 AM",
      "9:15 AM",
      "and 1 more",
      "Time runs out at 9:22 AM",
    ]
    mark_as(cora, id, "A1", :played)
    expect becomes_true(3s, () => tab.texts(css("h1")) == ["B"])
    finish_session(cora, id)
    expect becomes_true(3s, () => tab.has_text(css(".front"), "Tuesday, Mar 2"))
  })
}

test "the history has each finished session's totals, latest first" {
  play(() => {
    cora = new_coach()
    (a, first) = (new_pair(cora, "A"), new_session(cora, -5m))
    for _ in 0..3 { request(cora, first, a) }
    mark_as(cora, first, "A1", :played)
    finish_session(cora, first)
    second = new_session(cora, 0m)
    for label in ["A1", "A2"] { mark_as(cora, second, label, :passed) }
    finish_session(cora, second)
    tab = cora.open_tab("/history")
    expect tab.texts(css("tbody td")).chunks(7).map(row => row.join(" | ")) == [
      "Practice | Mar 1, 2027, 9:00 AM | Cora | 0 | 2 | 0 | 0:00",
      "Practice | Mar 1, 2027, 8:55 AM | Cora | 1 | 0 | 2 | 3:00",
    ]
  })
}
