import test_tabs { css }
import server/scenarios { anonymous, wait }
import ./account { joined }
import ./club {
  list_of, mark_as, music_in, new_coach, new_pair, new_session, new_skater, request, retire_pair,
  save_usual, usual_of, withdraw_turn,
}
import ./main { play }

with scenarios

test "saving usual turns tops up that pair, in the next session alone" {
  play(() => {
    cora = new_coach()
    (a, bo) = (new_pair(cora, "A"), new_skater(cora, "Bo", "B"))
    (later, next) = (new_session(cora, 48h), new_session(cora, 24h))
    save_usual(cora, a, "free")
    withdraw_turn(cora, next, "A1")
    save_usual(bo.client, bo.pair_id, "rhythm:Swing free:Bolero")
    expect list_of(cora, next) == "B1 B2 |" and list_of(cora, later) == "|"
    expect music_in(cora, next, "B") == "rhythm:Swing free:Bolero"
  })
}

test "editing usual turns alters no turn that's listed" {
  play(() => {
    cora = new_coach()
    (a, id) = (new_pair(cora, "A"), new_session(cora, 24h))
    save_usual(cora, a, "rhythm:Swing free:Bolero")
    save_usual(cora, a, "pattern free:Carmen")
    save_usual(cora, a, "")
    expect music_in(cora, id, "A") == "rhythm:Swing free:Bolero pattern"
  })
}

test "saving after the start adds a late turn, and nothing once it's marked or time is over" {
  play(() => {
    cora = new_coach()
    (a, b, id) = (new_pair(cora, "A"), new_pair(cora, "B"), new_session(cora, 0m))
    request(cora, id, b)
    save_usual(cora, a, "rhythm free")
    expect list_of(cora, id) == "B1 A1 A2 |"
    for label in ["A1", "A2"] { mark_as(cora, id, label, :played) }
    save_usual(cora, a, "rhythm free")
    wait(11m)
    save_usual(cora, b, "rhythm free")
    expect list_of(cora, id) == "| B1"
  })
}

test "members see a pair's usual turns, and only its skaters or a coach change them" {
  play(() => {
    cora = new_coach()
    (ann, bo) = (new_skater(cora, "Ann", "A"), new_skater(cora, "Bo", "B"))
    save_usual(ann.client, ann.pair_id, "free")
    seeing = Server.usual.of_pair(ann.pair_id)
    expect bo.client.send(seeing) == Usual { pair: "A", turns: usual_of("free"), may_change: false }
    expect save_usual(bo.client, ann.pair_id, "") fails e and e.kind is :forbidden
    expect joined("mal").send(seeing) fails e and e.kind is :forbidden
    expect anonymous().send(seeing) fails e and e.kind is :signed_out
    retire_pair(cora, ann.pair_id)
    expect cora.send(Server.usual.save(ann.pair_id, Edit.of([], usual_of("free")))) fails e
      and e.message == "That pair has been retired."
  })
}

test "five usual turns are refused, and so are two with one id" {
  play(() => {
    ann = new_skater(new_coach(), "Ann", "A")
    (ids, status) = each(("1 2 3 4", 200), ("1 2 3 4 5", 400), ("1 1", 400))
    music = `{"dance":"free","title":"","length":"3:00"}`
    rows = ids.words().list().map(id => "\{\"id\":{id},\"music\":{music}}").join(",")
    body = "\{\"pair_id\":\"{ann.pair_id}\",\"edited\":\{\"was\":[],\"now\":[{rows}]}}"
    expect ann.client.post("/_calls/usual/save", body).status() == status
  })
}

test "a save from an old screen doesn't undo another person's" {
  play(() => {
    cora = new_coach()
    a = new_pair(cora, "A")
    save_usual(cora, a, "free")
    expect cora.send(Server.usual.save(a, Edit.of([], usual_of("rhythm")))) fails _
    expect cora.send(Server.usual.of_pair(a)).turns == usual_of("free")
  })
}

// ## Through the page

test "a skater sets usual turns, puts them in order, and saves again to get one back"
    with test_tabs {
  play(() => {
    cora = new_coach()
    (ann, id, later) =
      (new_skater(cora, "Ann", "A"), new_session(cora, 24h), new_session(cora, 48h))
    tab = ann.client.open_tab("/")
    tab.click("Usual turns and absences")
    expect tab.is_visible("No usual turns.")
    tab.click("Set usual turns")
    for _ in 0..4 { tab.click("Add a turn") }
    expect not tab.is_visible("Add a turn")
    for (n, dance, title, length) in [
      (1, "Free dance", "Bolero", "4:00"), (3, "Pattern dance", "Waltz", "1:30"),
    ] {
      turn = css("[aria-label='Turn {n}'] select")
      tab.type(turn, dance)
      tab.type(css("[aria-label='Turn {n}'] [required]"), length)
      tab.type(css("[aria-label='Turn {n}'] input:not([required])"), title)
    }

    for n in [4, 2] { tab.click("Remove turn {n}") }
    tab.click("Move turn 2")
    tab.press("up")
    tab.press("enter")
    tab.click("Save")
    expect tab.texts(css("ol li > *"))
      == ["Pattern dance · Waltz", "1:30", "Free dance · Bolero", "4:00"]
    expect music_in(cora, id, "A") == "pattern:Waltz free:Bolero"

    withdraw_turn(ann.client, id, "A1")
    tab.click("Set usual turns")
    tab.click("Save")
    expect music_in(cora, id, "A") == "free:Bolero pattern:Waltz"

    notice = "Usual turns are still to come. They're added when this becomes the next session."
    tab.visit("/sessions/{id}")
    expect not tab.is_visible(notice)
    tab.visit("/sessions/{later}")
    expect tab.is_visible(notice)
  })
}

test "another pair's usual turns are shown, and only a coach is offered a change" with test_tabs {
  play(() => {
    cora = new_coach()
    save_usual(cora, new_pair(cora, "A"), "free:Bolero")
    is_coach = each(true, false)
    tab = (if is_coach { cora } else { new_skater(cora, "Bo", "B").client }).open_tab("/pairs")
    tab.click("A")
    expect tab.texts(css("ol li > *")) == ["Free dance · Bolero", "3:00"]
    expect tab.is_visible("Set usual turns") == is_coach
  })
}
