import calls { Seen }
import test_tabs { css, open_blank_tab }
import server/scenarios { anonymous, becomes_true }
import ./account { joined, sign_in_by_form }
import ./club {
  card_of, list_of, new_coach, new_pair, new_session, new_skater, request, retire_pair,
}
import ./main { play }
import ./marks
import ./practice { Practice, new_season }
import ./schedule
import ./sessions

with scenarios

// Each of four pairs has one usual turn, and D was left unplayed in the first session.
fn after_one_session() -> List<Practice> {
  season = new_season("A B C D", "free")
  season[0].run("A1 B1 C1")
  season
}

test "a pair that's away is off the list, can't ask, and has its carried turn kept" {
  play(() => {
    season = after_one_session()
    season[1].ask_for("D", "pattern")
    kept = Seen.of(card_of(season[0].coach, season[1].id, "D1"))
    season[1].mark_away("D")
    season[2].mark_away("D")
    expect season[1].list() == "A1 B1 C1 |"
    expect season[1].away() == "D:1" and season[2].away() == "D:0"
    expect season[1].ask_for("D", "free") fails e
      and e.message == "That pair is away from this session."
    season[1].save_usual("D", "free rhythm")
    season[1].start_now()
    expect season[0].coach.send(Server.marks.mark(season[1].id, kept, :played)) fails _
    expect season[1].run_to_the_line() == "A1 B1 C1 |" and season[2].away() == "D:1"
    expect season[2].run_to_the_line() == "A1 B1 C1 |"
    expect season[3].list() == "D1 A1 B1 | C1 D2" and season[3].left_unplayed() == "D1 D2"
    expect season[3].music("D") == "free rhythm"
  })
}

test "of pairs left unplayed in different sessions, those from the earlier go first" {
  play(() => {
    season = after_one_session()
    season[1].mark_away("D")
    season[1].run("A1 B1")
    expect season[2].list() == "D1 C1 A1 | B1" and season[2].left_unplayed() == "D1 C1"
  })
}

test "that goes by when the sessions were finished, whenever they started" {
  play(() => {
    season = after_one_session()
    season[1].mark_away("D")
    season[1].change(offset: -5m)
    season[1].finish()
    expect season[2].list() == "D1 A1 B1 | C1" and season[2].left_unplayed() == "D1 A1 B1 C1"
  })
}

test "being away doesn't make a pair left unplayed, or change its latest turn" {
  play(() => {
    season = new_season("A B", "rhythm free")
    season[0].run("A1 B1 A2")
    season[1].mark_away("B")
    expect season[1].run_to_the_line() == "A1 A2 |"
    season[2].ask_for("C", "free")
    expect season[2].list() == "C1 B1 A1 | B2 A2" and season[2].music("B") == "free rhythm"
    expect season[2].carried() == "B1" and season[2].left_unplayed() == ""
  })
}

test "a skater changes only their own pair's absences, and only before the start" {
  play(() => {
    season = after_one_session()
    ann = season[0].add_skater("Ann", "A")
    (a, b, ids) = (season[0].pair("A"), season[0].pair("B"), season.map(it => it.id))
    season[1].start_now()
    season[2].mark_away("B")
    expect ann.send(Server.away.mark(b, [ids[3]])) fails e and e.kind is :forbidden
    expect ann.send(Server.away.take_back(b, [ids[2]])) fails e and e.kind is :forbidden
    expect ann.send(Server.away.mark(a, [ids[2], ids[1]])) fails e and e.kind is :forbidden
    expect season[2].away() == "B:0"
    ann.send(Server.away.mark(a, [ids[2], ids[3]]))
    expect ann.send(Server.away.of_pair(a)).map(it => (it.is_away, it.may_change))
      == [(false, false), (true, true), (true, true)]
    expect ann.send(Server.away.of_pair(b)).map(it => (it.is_away, it.may_change))
      == [(false, false), (true, false), (false, false)]

    // Dan doesn't run this session.
    dan = new_coach("Dan")
    for pair_id in [a, season[0].pair("D")] { dan.send(Server.away.mark(pair_id, [ids[1]])) }
    expect season[1].list() == "B1 C1 |"
    expect ann.send(Server.away.take_back(a, [ids[1]])) fails e and e.kind is :forbidden
    season[1].bring_back("A D")
    expect season[1].list() == "D1 B1 C1 | A1"
  })
}

test "a pair can't be marked away once it has a marked turn" {
  play(() => {
    season = after_one_session()
    season[1].start_now()
    if each(true, false) { season[1].play("D1") } else { season[1].pass("D1") }
    expect season[1].mark_away("D") fails e
      and e.message == "This pair already has a marked turn in “Practice”."
    expect not season[0].coach.send(Server.away.of_pair(season[0].pair("D")))[0].may_change
    season[1].undo("D1")
    season[1].mark_away("D")
    expect season[1].away() == "D:1"
  })
}

test "only stopping being away from the next session tops a pair up" {
  play(() => {
    season = new_season("A", "free")
    ids = season.map(it => it.id)
    season[1].ask_for("A", "pattern")
    season[0].withdraw("A1")
    for _ in 0..2 { season[1].mark_away("A") }
    season[0].coach.send(Server.away.take_back(season[0].pair("A"), ids))
    expect season[0].list() == "|" and season[1].list() == "|"
    season[0].mark_away("A")
    season[0].coach.send(Server.away.take_back(season[0].pair("A"), ids + ids))
    expect season[0].list() == "A1 |"
  })
}

test "moving a session keeps who's away, and the kept turns go to whichever is next" {
  play(() => {
    season = after_one_session()
    season[1].mark_away("D")
    season[1].change(offset: 80h)
    expect season[1].away() == "D:0" and season[2].list() == "D1 A1 B1 | C1"
    season[2].cancel()
    expect season[1].away() == "D:1" and season[1].list() == "A1 B1 C1 |"
    season[1].cancel()
    expect season[3].list() == "D1 A1 B1 | C1" and season[3].left_unplayed() == "D1"
  })
}

test "finishing fixes who was away, and retiring clears only what's still to come" {
  play(() => {
    season = after_one_session()
    season[0].coach.send(Server.away.mark(season[0].pair("D"), season[1..].map(it => it.id)))
    season[1].run("A1 B1 C1")
    expect season[1].bring_back("D") fails e and e.message == "That session has been finished."
    expect season[0].mark_away("D") fails e and e.message == "That session has been finished."
    retire_pair(season[0].coach, season[0].pair("D"))
    expect [1, 2, 3].map(at => season[at].away()) == ["D:0", "", ""]
    expect season[0].coach.send(Server.schedule.upcoming()).carried_count == 0
    expect season[1].done() == "A1 B1 C1"
    expect season[2].mark_away("D") fails e and e.message == "That pair has been retired."
  })
}

test "someone who can't see the lists can't see who's away" {
  play(() => {
    seeing = Server.away.of_pair(new_pair(new_coach(), "A"))
    expect joined("mal").send(seeing) fails e and e.kind is :forbidden
    expect anonymous().send(seeing) fails e and e.kind is :signed_out
  })
}

// ## Through the page

test "a skater chooses sessions by dates and by weekday, as their device has them" with test_tabs {
  play(() => {
    cora = new_coach()
    ann = new_skater(cora, "Ann", "A")

    // In Honolulu these are late on Monday 1, Wednesday 3, Monday 8, Wednesday 10 and Monday 15.
    ids = [1, 3, 8, 10, 15].map(days => new_session(cora, 24h * days))
    request(cora, ids[1], ann.pair_id)
    tab = open_blank_tab()
    tab.set_time_zone("Pacific/Honolulu")
    tab.visit("/pairs/{ann.pair_id}")
    sign_in_by_form(tab, "ann", "a-password")
    expect tab.texts(css(".sessions small"))[1] == "11:00 PM to 11:10 PM · 1 turn asked for"
    tab.click("Choose by dates or weekday")
    tab.type("From", "2027-03-03")
    tab.type("To", "2027-03-10")
    tab.click("Choose 3 sessions")
    tab.click("Mark away (3)")
    expect tab.has_text(css("dialog"), "Any turns that they've asked for there are dropped.")
    tab.click("Cancel")
    expect list_of(cora, ids[1]) == "A1 |"
    tab.click("Mark away (3)")
    tab.click("Yes, away")
    expect list_of(cora, ids[1]) == "|" and tab.count(css(".sessions .badge")) == 3

    for field in ["From", "To"] { tab.type(field, "") }
    tab.type("Weekday", "Monday")
    tab.click("Choose 3 sessions")
    expect tab.is_visible("Mark away (2)")
    tab.click("Not away (1)")
    tab.click(css(".sessions li:first-child input"))
    tab.click("Mark away (1)")
    tab.click("Yes, away")
    tab.click("Sessions")
    expect tab.texts(css(".next .you")) == ["You're away"]
    expect [1, 2, 3, 4].map(n => tab.texts(css(".later li:nth-child({n}) .you")).join(""))
      == ["You're away", "", "You're away", ""]
  })
}

test "a session that starts after it was ticked is left out" with test_tabs {
  play(() => {
    cora = new_coach()
    (ann, id, _) = (new_skater(cora, "Ann", "A"), new_session(cora, 1h), new_session(cora, 24h))
    tab = ann.client.open_tab("/pairs/{ann.pair_id}")
    for n in [1, 2] { tab.click(css(".sessions li:nth-child({n}) input")) }
    expect tab.is_visible("Mark away (2)")
    cora.send(Server.sessions.start_now(id))
    expect becomes_true(3s, () => tab.is_visible("Mark away (1)"))
    expect tab.is_disabled(css(".sessions li:first-child input"))
  })
}

test "a session's screen shows who's away, and the next one's what is kept" with test_tabs {
  play(() => {
    season = after_one_session()
    season[1].mark_away("D A B")
    season[2].mark_away("D")
    rows = css("[aria-label=Away] .two-lines > *")
    tab = season[0].coach.open_tab("/sessions/{season[1].id}")
    expect tab.texts(rows) == ["A", "0 turns kept", "B", "0 turns kept", "D", "1 turn kept"]
    tab.click("Request a turn")
    expect tab.texts(css("dialog > label option")) == ["C"]
    tab.visit("/sessions/{season[2].id}")
    expect tab.texts(rows) == ["D"]
    season[1].run("C1")
    tab.visit("/sessions/{season[1].id}")
    expect tab.texts(rows) == ["A", "B", "D"]
    tab.visit("/sessions/{season[3].id}")
    expect not tab.is_visible("Away")
  })
}
