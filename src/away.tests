import calls { Seen }
import test_tabs { css, open_blank_tab }
import server/scenarios { anonymous, becomes_true, wait }
import ./account { joined, sign_in_by_form }
import ./board
import ./club {
  cancel_session, card_of, done_of, finish_session, list_of, mark_as, new_coach, new_pair,
  new_session, new_skater, request, retire_pair, save_usual, undo_mark, withdraw_turn,
}
import ./main { play }
import ./marks
import ./pairs { PairDetails }
import ./people { invited }
import ./schedule
import ./season { Season }
import ./sessions

with scenarios

fn mark_away(season: Season, at: Int, names: Str) {
  for name in names.words() {
    season.coach.send(Server.away.mark(season.pair(name), [season.ids[at]]))
  }
}

fn bring_back(season: Season, at: Int, names: Str) {
  for name in names.words() {
    season.coach.send(Server.away.take_back(season.pair(name), [season.ids[at]]))
  }
}

// Who's away, each with the number of turns that are kept for it, as in "A:0 D:1".
fn away_from(season: Season, at: Int) -> Text {
  shown = season.coach.send(Server.board.of_session(season.ids[at]))
  shown.away.map(it => "{it.name}:{it.kept_count}").join(" ")
}

fn left_unplayed(season: Season, at: Int) -> Text {
  season.turns_where(at, it => it.is_left_unplayed)
}

// Each of four pairs has one usual turn, and D was left unplayed in the first session.
fn after_one_session() -> Season {
  season = Season("A B C D", "free")
  season.run(0, "A1 B1 C1")
  season
}

test "a pair that's away is off the list, can't ask, and has its carried turn kept" {
  play(() => {
    season = after_one_session()
    season.ask(1, "D", "pattern")
    kept = Seen.of(card_of(season.coach, season.ids[1], "D1"))
    mark_away(season, 1, "D")
    mark_away(season, 2, "D")
    expect season.list(1) == "A1 B1 C1 |"
    expect away_from(season, 1) == "D:1" and away_from(season, 2) == "D:0"
    expect season.ask(1, "D", "free") fails e
      and e.message == "That pair is away from this session."
    save_usual(season.coach, season.pair("D"), "free rhythm")
    season.start(1)
    expect season.coach.send(Server.marks.mark(season.ids[1], kept, :played)) fails _
    expect season.run_to_the_line(1) == "A1 B1 C1 |" and away_from(season, 2) == "D:1"
    expect season.run_to_the_line(2) == "A1 B1 C1 |"
    expect season.list(3) == "D1 A1 B1 | C1 D2" and left_unplayed(season, 3) == "D1 D2"
    expect season.music(3, "D") == "free rhythm"
  })
}

test "of pairs left unplayed in different sessions, those from the earlier go first" {
  play(() => {
    season = after_one_session()
    mark_away(season, 1, "D")
    season.run(1, "A1 B1")
    expect season.list(2) == "D1 C1 A1 | B1" and left_unplayed(season, 2) == "D1 C1"
  })
}

test "that goes by when the sessions were finished, whenever they started" {
  play(() => {
    season = after_one_session()
    mark_away(season, 1, "D")
    season.move(1, -5m)
    finish_session(season.coach, season.ids[1])
    expect season.list(2) == "D1 A1 B1 | C1" and left_unplayed(season, 2) == "D1 A1 B1 C1"
  })
}

test "being away doesn't make a pair left unplayed, or change its latest turn" {
  play(() => {
    season = Season("A B", "rhythm free")
    season.run(0, "A1 B1 A2")
    mark_away(season, 1, "B")
    expect season.run_to_the_line(1) == "A1 A2 |"
    season.ask(2, "C", "free")
    expect season.list(2) == "C1 B1 A1 | B2 A2" and season.music(2, "B") == "free rhythm"
    expect season.turns_where(2, it => it.is_carried) == "B1" and left_unplayed(season, 2) == ""
  })
}

test "a skater changes only their own pair's absences, and only before the start" {
  play(() => {
    season = after_one_session()
    (ann, ann_id) = invited("Ann")
    (a, b, ids) = (season.pair("A"), season.pair("B"), season.ids)
    details = PairDetails { name: "A", skater_ids: [] }
    _ = season.coach.send(Server.pairs.change(a, calls.Edit.of(details, PairDetails {
      ..details,
      skater_ids: [ann_id],
    })))

    season.start(1)
    mark_away(season, 2, "B")
    expect ann.send(Server.away.mark(b, [ids[3]])) fails e and e.kind is :forbidden
    expect ann.send(Server.away.take_back(b, [ids[2]])) fails e and e.kind is :forbidden
    expect ann.send(Server.away.mark(a, [ids[2], ids[1]])) fails e and e.kind is :forbidden
    expect away_from(season, 2) == "B:0"
    ann.send(Server.away.mark(a, [ids[2], ids[3]]))
    expect ann.send(Server.away.of_pair(a)).map(it => (it.is_away, it.may_change))
      == [(false, false), (true, true), (true, true)]
    expect ann.send(Server.away.of_pair(b)).map(it => (it.is_away, it.may_change))
      == [(false, false), (true, false), (false, false)]

    // Dan doesn't run this session.
    dan = new_coach("Dan")
    for pair_id in [a, season.pair("D")] { dan.send(Server.away.mark(pair_id, [ids[1]])) }
    expect season.list(1) == "B1 C1 |"
    expect ann.send(Server.away.take_back(a, [ids[1]])) fails e and e.kind is :forbidden
    bring_back(season, 1, "A D")
    expect season.list(1) == "D1 B1 C1 | A1"
  })
}

test "a pair can't be marked away once it has a marked turn" {
  play(() => {
    season = after_one_session()
    season.start(1)
    mark_as(season.coach, season.ids[1], "D1", each(:played, :passed))
    expect mark_away(season, 1, "D") fails e
      and e.message == "This pair already has a marked turn in “Practice”."
    expect not season.coach.send(Server.away.of_pair(season.pair("D")))[0].may_change
    undo_mark(season.coach, season.ids[1], "D1")
    mark_away(season, 1, "D")
    expect away_from(season, 1) == "D:1"
  })
}

test "only stopping being away from the next session tops a pair up" {
  play(() => {
    season = Season("A", "free")
    season.ask(1, "A", "pattern")
    withdraw_turn(season.coach, season.ids[0], "A1")
    for _ in 0..2 { mark_away(season, 1, "A") }
    season.coach.send(Server.away.take_back(season.pair("A"), season.ids))
    expect season.list(0) == "|" and season.list(1) == "|"
    mark_away(season, 0, "A")
    season.coach.send(Server.away.take_back(season.pair("A"), season.ids + season.ids))
    expect season.list(0) == "A1 |"
  })
}

test "moving a session keeps who's away, and the kept turns go to whichever is next" {
  play(() => {
    season = after_one_session()
    mark_away(season, 1, "D")
    season.move(1, 80h)
    expect away_from(season, 1) == "D:0" and season.list(2) == "D1 A1 B1 | C1"
    cancel_session(season.coach, season.ids[2])
    expect away_from(season, 1) == "D:1" and season.list(1) == "A1 B1 C1 |"
    cancel_session(season.coach, season.ids[1])
    expect season.list(3) == "D1 A1 B1 | C1" and left_unplayed(season, 3) == "D1"
  })
}

test "finishing fixes who was away, and retiring clears only what's still to come" {
  play(() => {
    season = after_one_session()
    season.coach.send(Server.away.mark(season.pair("D"), season.ids[1..]))
    season.run(1, "A1 B1 C1")
    expect bring_back(season, 1, "D") fails e and e.message == "That session has been finished."
    expect mark_away(season, 0, "D") fails e and e.message == "That session has been finished."
    retire_pair(season.coach, season.pair("D"))
    expect [1, 2, 3].map(at => away_from(season, at)) == ["D:0", "", ""]
    expect season.coach.send(Server.schedule.upcoming()).carried_count == 0
    expect done_of(season.coach, season.ids[1]) == "A1 B1 C1"
    expect mark_away(season, 2, "D") fails e and e.message == "That pair has been retired."
  })
}

test "someone who can't see the lists can't see who's away" {
  play(() => {
    seeing = Server.away.of_pair(new_pair(new_coach(), "A"))
    expect joined("mal").send(seeing) fails e and e.kind is :forbidden
    expect anonymous().send(seeing) fails e and e.kind is :signed_out
  })
}

// ## Through the page

test "a skater chooses sessions by dates and by weekday, as their device has them" with test_tabs {
  play(() => {
    cora = new_coach()
    ann = new_skater(cora, "Ann", "A")

    // In Honolulu these are late on Monday 1, Wednesday 3, Monday 8, Wednesday 10 and Monday 15.
    ids = [1, 3, 8, 10, 15].map(days => new_session(cora, 24h * days))
    request(cora, ids[1], ann.pair_id)
    tab = open_blank_tab()
    tab.set_time_zone("Pacific/Honolulu")
    tab.visit("/pairs/{ann.pair_id}")
    sign_in_by_form(tab, "ann", "a-password")
    expect tab.texts(css(".sessions small"))[1] == "11:00 PM to 11:10 PM · 1 turn asked for"
    tab.click("Choose by dates or weekday")
    tab.type("From", "2027-03-03")
    tab.type("To", "2027-03-10")
    tab.click("Choose 3 sessions")
    tab.click("Mark away (3)")
    expect tab.has_text(css("dialog"), "Any turns that they've asked for there are dropped.")
    tab.click("Cancel")
    expect list_of(cora, ids[1]) == "A1 |"
    tab.click("Mark away (3)")
    tab.click("Yes, away")
    expect list_of(cora, ids[1]) == "|" and tab.count(css(".sessions .badge")) == 3

    for field in ["From", "To"] { tab.type(field, "") }
    tab.type("Weekday", "Monday")
    tab.click("Choose 3 sessions")
    expect tab.is_visible("Mark away (2)")
    tab.click("Not away (1)")
    tab.click(css(".sessions li:first-child input"))
    tab.click("Mark away (1)")
    tab.click("Yes, away")
    tab.click("Sessions")
    expect tab.texts(css(".next .you")) == ["You're away"]
    expect [1, 2, 3, 4].map(n => tab.texts(css(".later li:nth-child({n}) .you")).join(""))
      == ["You're away", "", "You're away", ""]
  })
}

test "a session that starts after it was ticked is left out" with test_tabs {
  play(() => {
    cora = new_coach()
    (ann, id, _) = (new_skater(cora, "Ann", "A"), new_session(cora, 1h), new_session(cora, 24h))
    tab = ann.client.open_tab("/pairs/{ann.pair_id}")
    for n in [1, 2] { tab.click(css(".sessions li:nth-child({n}) input")) }
    expect tab.is_visible("Mark away (2)")
    cora.send(Server.sessions.start_now(id))
    expect becomes_true(3s, () => tab.is_visible("Mark away (1)"))
    expect tab.is_disabled(css(".sessions li:first-child input"))
  })
}

test "a session's screen shows who's away, and the next one's what is kept" with test_tabs {
  play(() => {
    season = after_one_session()
    mark_away(season, 1, "D A B")
    mark_away(season, 2, "D")
    rows = css("[aria-label=Away] .two-lines > *")
    tab = season.coach.open_tab("/sessions/{season.ids[1]}")
    expect tab.texts(rows) == ["A", "0 turns kept", "B", "0 turns kept", "D", "1 turn kept"]
    tab.click("Request a turn")
    expect tab.texts(css("dialog > label option")) == ["C"]
    tab.visit("/sessions/{season.ids[2]}")
    expect tab.texts(rows) == ["D"]
    season.run(1, "C1")
    tab.visit("/sessions/{season.ids[1]}")
    expect tab.texts(rows) == ["A", "B", "D"]
    tab.visit("/sessions/{season.ids[3]}")
    expect not tab.is_visible("Away")
  })
}
