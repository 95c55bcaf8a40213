import test_tabs { css }
import server/scenarios { TestClient, becomes_true, wait }
import ./account { joined }
import ./club {
  Skater, card_of, change_music, finish_session, free_dance, list_of, mark_as, new_coach, new_pair,
  new_session, new_skater, request, retire_pair, withdraw_turn,
}
import ./main { play }
import ./pairs { PairDetails }
import ./people { invited }
import ./sessions

with scenarios

test "requests are listed in rounds, with a line where time runs out" {
  play(() => {
    cora = new_coach()
    (ann, bo, id) =
      (new_skater(cora, "Ann", "A"), new_skater(cora, "Bo", "B"), new_session(cora, 1h))
    for _ in 0..3 { request(ann.client, id, ann.pair_id) }
    request(bo.client, id, bo.pair_id)
    expect list_of(bo.client, id) == "A1 B1 A2 | A3"

    first = card_of(cora, id, "A1")
    _ = ann.client.send(Server.requests.change(first.id, Edit.of(first.music, free_dance(250))))
    expect list_of(bo.client, id) == "A1 B1 | A2 A3"
    expect cora.send(Server.requests.withdraw(Seen.of(first))) fails e
      and e.code == "changed_elsewhere"

    bo.client.send(Server.requests.withdraw(Seen.of(card_of(cora, id, "B1"))))
    expect list_of(bo.client, id) == "A1 A2 | A3"
  })
}

test "nobody but a pair and the coaches can touch its requests" {
  play(() => {
    cora = new_coach()
    (ann, bo, id) =
      (new_skater(cora, "Ann", "A"), new_skater(cora, "Bo", "B"), new_session(cora, 1h))
    request(new_coach("Dan"), id, ann.pair_id)
    card = card_of(cora, id, "A1")
    for other in [copy bo.client, joined("mal")] {
      expect request(other, id, ann.pair_id) fails e and e.kind is :forbidden
      expect other.send(Server.requests.withdraw(Seen.of(card))) fails e and e.kind is :forbidden
      expect other.send(Server.requests.change(card.id, Edit.of(card.music, free_dance(1)))) fails e
        and e.kind is :forbidden
    }
  })
}

test "a pair can't have a fifth turn waiting, or ask once the time is over" {
  play(() => {
    cora = new_coach()
    (ann, bo, id) =
      (new_skater(cora, "Ann", "A"), new_skater(cora, "Bo", "B"), new_session(cora, 0m))
    for _ in 0..4 { request(ann.client, id, ann.pair_id) }
    expect request(ann.client, id, ann.pair_id) fails e and e.message.contains("up to 4 turns")
    mark_as(cora, id, "A1", :played)
    expect request(ann.client, id, ann.pair_id) succeeds
    wait(10m)
    expect request(bo.client, id, bo.pair_id) fails e and e.message.contains("time is over")
  })
}

test "retiring a pair withdraws its waiting turns" {
  play(() => {
    cora = new_coach()
    (ann, bo, id) =
      (new_skater(cora, "Ann", "A"), new_skater(cora, "Bo", "B"), new_session(cora, 1h))
    for pair_id in [ann.pair_id, bo.pair_id] { request(cora, id, pair_id) }
    retire_pair(cora, ann.pair_id)
    expect list_of(cora, id) == "B1 |"
    expect request(cora, id, ann.pair_id) fails e and e.message == "That pair has been retired."
  })
}

test "either skater speaks for a pair, and one with a new partner has left the old pair" {
  play(() => {
    cora = new_coach()
    (ann, (bo, bo_id), id) = (new_skater(cora, "Ann", "A"), invited("Bo"), new_session(cora, 0m))
    request(ann.client, id, ann.pair_id)
    mark_as(cora, id, "A1", :played)
    retire_pair(cora, ann.pair_id)
    pair_id = cora.send(Server.pairs.add(PairDetails { name: "B", skater_ids: [bo_id, ann.id] }))
    for skater in [bo, copy ann.client] { request(skater, id, pair_id) }
    shown = ann.client.send(Server.board.of_session(id))
    expect (shown.done + shown.above).map(it => "{it.pair} {it.is_mine}")
      == ["A false", "B true", "B true"]
  })
}

test "a program is suggested once, with its latest length" {
  play(() => {
    cora = new_coach()
    (ann, id) = (new_skater(cora, "Ann", "A"), new_session(cora, 1h))
    request(ann.client, id, ann.pair_id, 200)
    request(ann.client, id, ann.pair_id, 240)
    expect ann.client.send(Server.requests.recent_music(ann.pair_id)) == [free_dance(240)]
  })
}

// ## The turn that's being called

const ask_the_coach = "That turn is being called. Ask the coach to mark it as passed."
const ask_about_length = "That turn is being called. Ask the coach to change its length."

// Ten minutes from 10:00, for which the requests are A, A, B. Returns A's skater, and its id.
fn a_then_b(coach: TestClient) -> (Skater, Text) {
  (ann, id) = (new_skater(coach, "Ann", "A"), new_session(coach, 1h))
  for pair_id in [ann.pair_id, ann.pair_id, new_pair(coach, "B")] { request(coach, id, pair_id) }
  (ann, id)
}

// The waiting turns that they're offered the withdrawal of.
fn may_withdraw(who: TestClient, id: Str) -> Text {
  shown = who.send(Server.board.of_session(id))
  (shown.above + shown.below)
    .filter(it => it.may_withdraw)
    .map(it => "{it.pair}{it.round}")
    .join(" ")
}

test "a skater can't withdraw the first waiting turn or change its length, above or below the line" {
  play(() => {
    cora = new_coach()
    (ann, id) = a_then_b(cora)
    (delay, list) = each((60m, "A1 B1 A2 |"), (2h, "| A1 B1 A2"))
    wait(delay)
    expect may_withdraw(ann.client, id) == "A2"
    expect withdraw_turn(ann.client, id, "A1") fails e and e.message == ask_the_coach
    expect list_of(cora, id) == list

    withdraw_turn(ann.client, id, "A2")
    expect change_music(ann.client, id, "A1", free_dance(200)) fails e
      and e.message == ask_about_length
    other_dance = Music { ..free_dance(180), dance: :rhythm }
    change_music(ann.client, id, "A1", other_dance)
    expect card_of(cora, id, "A1").music == other_dance

    coach = if each(true, false) { copy cora } else { new_coach("Dan") }
    change_music(coach, id, "A1", free_dance(200))
    expect card_of(cora, id, "A1").music == free_dance(200)
    expect may_withdraw(coach, id) == "A1 B1"
    withdraw_turn(coach, id, "A1")
    expect may_withdraw(coach, id) == "B1"
  })
}

test "a skater can withdraw the first turn before the start, or while an earlier session is open" {
  play(() => {
    cora = new_coach()
    (ann, id) = a_then_b(cora)
    if each(true, false) {
      _ = new_session(cora, 0m)
      wait(1h)
    }

    expect may_withdraw(ann.client, id) == "A1 A2"
    expect change_music(ann.client, id, "A1", free_dance(200)) succeeds
    withdraw_turn(ann.client, id, "A1")
    expect list_of(cora, id) == "A1 B1 |"
  })
}

test "a second turn is called once it's first on the list, and so is a carried one" {
  play(() => {
    cora = new_coach()
    (ann, id) = a_then_b(cora)
    wait(1h)
    mark_as(cora, id, "A1", :played)
    expect may_withdraw(ann.client, id) == "A2"
    mark_as(cora, id, "B1", :passed)
    expect withdraw_turn(ann.client, id, "A2") fails e and e.message == ask_the_coach

    finish_session(cora, id)
    next = new_session(cora, 2h)
    expect may_withdraw(ann.client, next) == "A1"
    cora.send(Server.sessions.start_now(next))
    expect may_withdraw(ann.client, next) == ""
    expect withdraw_turn(ann.client, next, "A1") fails e and e.message == ask_the_coach
  })
}

test "a skater can't change the length of a turn that they've skated, so it counts in full" {
  play(() => {
    cora = new_coach()
    (cy, id) = (new_skater(cora, "Cy", "C"), new_session(cora, 1h))
    for pair_id in [new_pair(cora, "A"), new_pair(cora, "B"), cy.pair_id] {
      request(cora, id, pair_id)
    }

    wait(1h)
    for wanted in ["A1", "B1"] {
      wait(3m)
      mark_as(cora, id, wanted, :played)
    }

    wait(170s)
    for music in [free_dance(300), Music { ..free_dance(1), title: "Bolero" }] {
      expect change_music(cy.client, id, "C1", music) fails e
        and e.kind is :forbidden
        and e.message == ask_about_length
      expect card_of(cora, id, "C1").music == free_dance(180)
    }

    renamed = Music { ..free_dance(180), title: "Bolero" }
    change_music(cy.client, id, "C1", renamed)
    mark_as(cora, id, "C1", :played)
    finish_session(cora, id)
    expect card_of(cora, id, "C1").music == renamed
    expect list_of(cora, new_session(cora, 24h)) == "|"
  })
}

// ## Through the page

test "a skater who saves a new length once their turn is called is told to ask the coach"
    with test_tabs {
  play(() => {
    cora = new_coach()
    (ann, bo, id) =
      (new_skater(cora, "Ann", "A"), new_skater(cora, "Bo", "B"), new_session(cora, 1h))
    for pair_id in [ann.pair_id, bo.pair_id, new_pair(cora, "C")] { request(cora, id, pair_id) }
    change_music(ann.client, id, "A1", free_dance(120))
    wait(61m)
    change_music(bo.client, id, "B1", free_dance(240))
    tab = bo.client.open_tab("/sessions/{id}")
    expect tab.texts(css(".above .when")) == ["10:00 AM", "10:02 AM", "10:06 AM"]
    change_music(cora, id, "A1", free_dance(180))
    wait(3s)
    expect tab.texts(css(".above .when")) == ["10:00 AM", "10:03 AM", "10:07 AM"]

    tab.click("More for B, turn 1")
    tab.click("Change the music")
    mark_as(cora, id, "A1", :played)
    wait(3s)
    tab.type("Length (min:sec)", "3:00")
    tab.click("Save")
    expect card_of(cora, id, "B1").music == free_dance(240)
    expect tab.has_text(css("dialog"), ask_about_length)

    tab.type("Length (min:sec)", "4:00")
    tab.type("Dance", "Exhibition")
    tab.click("Save")
    expect tab.texts(css(".above small"))[0] == "Exhibition · 4:00"
  })
}

test "a skater's menu has no withdrawal for the turn that's being called" with test_tabs {
  play(() => {
    (ann, id) = a_then_b(new_coach())
    wait(1h)
    tab = ann.client.open_tab("/sessions/{id}")
    (round, is_offered) = each((1, false), (2, true))
    tab.click("More for A, turn {round}")
    expect tab.is_visible("Change the music") and tab.is_visible("Withdraw the turn") == is_offered
  })
}

test "a skater who confirms a withdrawal after the start is told to ask the coach" with test_tabs {
  play(() => {
    cora = new_coach()
    (ann, id) = a_then_b(cora)
    tab = ann.client.open_tab("/sessions/{id}")
    tab.click("More for A, turn 1")
    tab.click("Withdraw the turn")
    cora.send(Server.sessions.start_now(id))
    wait(3s)
    tab.click("Withdraw")
    expect becomes_true(5s, () => tab.has_text(css("body"), ask_the_coach))
    expect list_of(cora, id) == "A1 B1 A2 |"
  })
}

test "a skater requests a turn, repeats it, changes one and withdraws the other" with test_tabs {
  play(() => {
    cora = new_coach()
    tab = new_skater(cora, "Ann", "A").client.open_tab("/sessions/{new_session(cora, 1h)}")
    expect tab.is_visible("No turns are waiting.")
    tab.click("Request a turn")
    tab.type("Music", "Bolero")
    tab.type("Length (min:sec)", "2.50")
    tab.click("Add to the list")
    expect tab.is_visible("This must be minutes and seconds, such as 2:50, up to 5:00.")
    tab.type("Length (min:sec)", "2:50")
    tab.click("Add to the list")

    tab.click("Request a turn")
    tab.click(css(".recent"))
    tab.click("Add to the list")
    tab.click("More for A, turn 2")
    tab.click("Change the music")
    tab.type("Dance", "Exhibition")
    tab.click("Save")
    expect tab.texts(css(".above small"))
      == ["Rhythm dance · Bolero · 2:50", "Exhibition · Bolero · 2:50"]

    tab.click("More for A, turn 1")
    tab.click("Withdraw the turn")
    tab.click("Withdraw")
    expect tab.texts(css(".above small")) == ["Exhibition · Bolero · 2:50"]
  })
}

test "a coach's request for a pair is added once, whatever the network does" with test_tabs {
  play(() => {
    cora = new_coach()
    (ann, _, id) =
      (new_skater(cora, "Ann", "A"), new_skater(cora, "Bo", "B"), new_session(cora, 1h))
    tab = cora.open_tab("/sessions/{id}")
    tab.click("Request a turn")
    tab.type("Pair", "B")
    tab.type("Length (min:sec)", "3")
    tab.set_network(each(:lost_request(1), :lost_reply(1), :repeat(5s)))
    tab.click("Add to the list")
    wait(45s)
    expect list_of(cora, id) == "B1 |" and tab.is_visible("More for B, turn 1")
    expect not ann.client.open_tab("/sessions/{id}").is_visible("More for B, turn 1")
  })
}
